# Reviews

## 2027-01-07, at 20c9ab7
**No bug found.** I read the code and its claims, and called the package from a scratch clone:
- Sessions by hand: triggers at the edge of their layer, lost and canceled presses followed by the
  keyboard, held keys, objections that are answered in mid-click, and odd names such as "" and "page".
- 50,000 random stacks with overlapping regions, without the project's model. A press on a trigger
  in the top layer, released anywhere, never closed its popup and also reached the control.
  Discarding `kept_open` lost only the objectors' work. Turning `closes_on_outside_key` on changed a
  key's receiver only where something objected. With a scroll and a Tab before the release, 14 of
  8,591 trigger presses did reach the control with the popup closed. In the three that I read, the
  scroll closed a modal and the Tab then closed the popup, so the click wasn't at fault.
- NaN and infinite coordinates, which panic as README.md says.
- 10,000 overlays, flat and nested, with 1,000 lost pointers. The slowest input took 0.12 s.
- `slow/add_to_program.sh`, which passes.

### For the owner to decide
Each of these follows README.md or NOTES.md, but could hurt a user. I saw each one. The worst is first.

1. **A menu can stay open after Tab, with the page locked.** Open a `menu`, press in it and `cancel`,
   as a touch that scrolls it does. `tab_out` and later moves take the focus to the page and close
   nothing, and a scroll on the page reaches nobody. Escape or an outside press closes it. A lost
   right-click release does the same, even after a whole left click in the menu. Should a Tab end
   the sparing?
2. **A trigger that's registered wrongly reopens its popup, with no warning.** Open the toast "bar"
   at (0, 40, 70, 300), and its child popover with a trigger at (50, 50, 40, 20). A click at (80, 60),
   where the trigger sticks out, closes the popover, and the page gets both halves. If the popover
   has no parent and the trigger names no layer, a click at (60, 60) closes it, and "bar" gets both.
   Rule 4 in NOTES.md says "a trigger that I can see", with no such exception.
3. **Holding a key gets past an objection.** Open a tooltip with unsaved work. A key passed as
   `:other` raises the objection and reaches nobody, but its repeat reaches the page, as the ticket's
   case 5 asks. A held Enter could follow a link away from that work, unless the program has opened a
   modal by then.
4. **Shift or Ctrl alone hides a tooltip.** Every key but Escape and back is `:other`, and a press
   doesn't move the focus. Press in a tooltip, as to select its text, and pass `:other`: it closes in
   mid-drag. So Ctrl+C can't copy from it, unless the caller moves the focus there or leaves out
   modifier keys. README.md doesn't say to.
5. **Asking about unsaved work needs a modal, opened after the release.** With a popover that has
   unsaved work, ask in another popover: a click or a move into the question raises the objection
   again, and reaches nobody. Or open a drawer and then that unsaved popover, press outside both, and
   ask in a dialog at once: the release closes nothing, and the drawer stays after the work is given
   up. README.md says only "Ask the user".
6. **Escape hides only one tooltip.** With two open, it closes the top one. With a popover above a
   tooltip, it closes the popover and leaves the tooltip. This is the open question in NOTES.md.
