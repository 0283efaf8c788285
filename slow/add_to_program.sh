#!/bin/bash
# Does what a new user does: adds a clean clone of the package to a new program, proves its claims
# there and runs README.md's examples. It checks what's committed.

set -euo pipefail

work=$(mktemp -d)
trap 'rm -rf "$work"' EXIT
git clone -q "$(dirname "$0")/.." "$work/package"

fail() {
  echo "FAILED: $1" >&2
  exit 1
}

# Each program has an empty cache, so that it can't borrow a proof that this machine found earlier.
enter_new_program() {
  export STET_CACHE="$work/$1-cache"
  cd "$work"
  stet new "$1" tool > /dev/null
  cd "$1"
}

passes() {
  stet "$@" 2>&1 | tee "$work/log" || fail "stet $1 didn't exit with 0"
  [[ $(tail -n 1 "$work/log") == "$1: passed"* ]] || fail "stet $1 didn't say that it passed"
  if grep -iE 'not proved|unproved' "$work/log"; then fail "stet $1 left something unproved"; fi
}

# Prints README.md's nth block in a language.
block() {
  awk -v fence="\`\`\`$1" -v n="$2" '/^```/ { is_inside = $0 == fence && ++seen == n; next } is_inside' \
    "$work/package/README.md"
}

# Makes README.md's nth example the program, in place of the starter's code and its tests.
use_example() {
  rm -rf src test
  mkdir src
  block stet "$1" > src/main.stet
}

prints() {
  stet run | diff <(printf '%s\n' "$@") - || fail "the example didn't print what it should"
}

echo "== A new program adds the package, and proves its claims"
enter_new_program new
passes add "$work/package" ui/overlays
passes prove deps

echo "== README.md's examples work there"
use_example 1
prints "$(block text 1)"
passes release
use_example 2
prints "focus edit" "focus title" "focus style" "focus bold" "hide styles" "focus style" \
  "hide form" "focus edit"

echo "== A program adds the package over the version that had no focus"
git -C "$work/package" worktree add -q --detach "$work/older" c29b5fa
enter_new_program upgraded
passes add "$work/older" ui/overlays
passes add "$work/package" ui/overlays

echo "All passed."
