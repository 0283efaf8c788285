#!/bin/bash
# Every claim has to be provable from the source alone, since `stet add` gives a program neither
# proofs/found/ nor this machine's cache. This leaves out --thorough, to keep a margin: a proof that
# needs the longer search is easily lost when the code around it changes.

set -euo pipefail

work=$(mktemp -d)
trap 'rm -rf "$work"' EXIT
cd "$(dirname "$0")/.."
cp -r ./*.stet rules lemmas "$work"
cd "$work"
stet prove --fresh
