# Notes

## Open questions about the spec
None.

## Rules that must always hold
1. One Escape or back closes at most one overlay, even if I hold the key down, and wherever the
   focus goes next.
2. Children close before their parents, and none is left open without its parent.
3. A drag that I begin inside an overlay never dismisses it, and never keeps another pointer's click
   from dismissing it.
4. Pressing an open popup's own trigger closes it once. A click on a trigger that I can see never
   reopens its popup, whichever layer opened first.
5. I never lose unsaved work, unless the program discards it or gives it up on purpose. Giving up
   work never loses work in an overlay that I wasn't asked about.
6. Nothing behind a modal gets my input, or is dismissed by it.
7. The focus is always in a layer that's open and isn't behind a modal.
8. Moving the focus never loses unsaved work, or dismisses what my pointer is down in.
9. Hiding a tooltip never costs me the character that I typed, unless unsaved work objects.
10. Typing in an overlay never closes it, or what it belongs to.
11. A quiet keystroke closes nothing, and never lets the repeats of a taken key through.
12. Opening an overlay that isn't modal, and whose parent is behind a modal, never moves my focus.

## Other rules that a user would notice
- Escape and back go to the top overlay that closes on them, passing over any that don't, but never
  past a modal. If that overlay has descendants, the key closes the topmost of them instead, whatever
  its policy. If that one has unsaved work, it objects, and it alone is in `kept_open`, unless
  the key also dismisses an overlay by `closes_on_outside_key`.
- Once an overlay has taken a key, that key's repeats reach nobody. An overlay that's dismissed by
  `closes_on_outside_key` doesn't take the key, even if it objects.
- An overlay that opens after a modal is above it and interactive, whoever its parent is.
- Where overlays overlap, a point is in the top one only.
- Only its backdrop is outside a modal. A press on an unrelated overlay above it doesn't dismiss it.
- One click on a backdrop dismisses the modal as well as the popups above it.
- A child that ignores outside presses closes with its parent. To keep the parent open, the child has
  to be modal or have unsaved work.
- A canceled drag lasts until the next press, by any pointer. Until then, even a wheel doesn't
  dismiss what it began in. A move of the focus or a keystroke may, unless it's quiet.
- `:close_on_release` needs both the press and the release to be outside, and the overlay to have
  been open since the press.
- A press on a trigger that counts is never outside its overlay's ancestors.
- Unsaved work keeps its overlay's ancestors open. Other overlays that the input dismisses still close.
- An input that raises an objection reaches nobody. One click raises all of its objections together:
  if anything objects to the press, what would object to the release does so at the press instead.
- A release goes to the layer that got the press, or to nobody if that has closed or been blocked. A
  release with no press closes nothing, and goes to the layer under it.
- A second press by a pointer that's already down starts over, as if its release had been lost.
- A scroll lock covers every layer below the overlay, including its ancestors. A scroll that a lock
  stops still closes the overlays that close on an outside scroll.
- A rectangle covers its left and top edges, and not its right and bottom ones.
- Giving an open overlay a policy that takes the focus doesn't take it.
- Only an overlay's own parent decides whether it takes the focus. So the child of a popover that
  opened above a modal takes it, even if that popover didn't.
- A move that closes the focus's layer goes straight to where it's headed. No other layer counts as
  having had the focus on the way.
