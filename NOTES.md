# Notes

## Rules that must always hold
1. One Escape or back closes at most one overlay, even if I hold the key down, and wherever the
   focus goes next.
2. Children close before their parents, and none is left open without its parent.
3. A drag that I begin inside an overlay never dismisses it, and nor does a move of the focus while
   my pointer is down. The drag never keeps another pointer's click from dismissing it.
4. Pressing an open popup's own trigger closes it once, and a click on a trigger that I can see never
   reopens its popup, whichever layer opened first. The trigger has to be registered in the popup's
   `triggers`. This doesn't cover one that sticks out of its layer's `regions`, or that names the
   wrong layer.
5. I never lose unsaved work, by any input or move of the focus, unless the program discards it or
   gives it up on purpose. Giving up work never loses work in an overlay that I wasn't asked about.
6. Nothing behind a modal gets my input, or is dismissed by it.
7. The focus is always in a layer that's open and isn't behind a modal. Opening an overlay that isn't
   modal, and whose parent is behind a modal, never moves it.
8. Typing in an overlay never closes it, or what it belongs to. If my typing closes another, such as
   a tooltip, that never costs me the character, unless unsaved work objects.
9. A quiet keystroke closes nothing, and never lets the repeats of a taken key through.

## Other rules that a user would notice
- A rectangle covers its left and top edges, and not its right and bottom ones.
- Where overlays overlap, a point is in the top one only.
- A child that ignores outside presses closes with its parent. To keep the parent open, the child has
  to be modal or have unsaved work.
- If anything objects to a press, what would object to its release does so at the press instead.
- A release goes to the layer that got the press, or to nobody if that has closed or been blocked. A
  release with no press closes nothing, and goes to the layer under it.
- A second press by a pointer that's already down starts over, as if its release had been lost.
- A scroll that a lock stops still closes the overlays that close on an outside scroll.
- An overlay that's dismissed by `closes_on_outside_key` doesn't take the key, even if it objects. So
  that key's repeats still get through.
- Only an overlay's own parent decides whether it takes the focus. So the child of a popover that
  opened above a modal takes it, even if that popover didn't.
- A move that closes the focus's layer goes straight to where it's headed. No other layer counts as
  having had the focus on the way.
