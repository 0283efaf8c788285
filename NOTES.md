# Notes

## Open questions about the spec
- **Escape on a parent whose child ignores Escape.** Closing the parent would take the child with
  it, which is two overlays. So nothing closes, and the key goes no further.
- **Is back like Escape?** The spec limits only Escape to one overlay. Back has the same limit here.
- **A child that ignores outside presses, under a parent that doesn't.** It closes with its parent.
  To keep the parent open, the child has to be modal or have unsaved work.

## Rules that must always hold
1. One Escape closes at most one overlay, even if I hold the key down.
2. Children close before their parents, and none is left open without its parent.
3. A drag that I begin inside an overlay never dismisses it.
4. Pressing an open popup's own trigger closes it once, and doesn't reopen it.
5. I never lose unsaved work, unless the program discards it on purpose.
6. Nothing behind a modal gets my input, or is dismissed by it.
