# Reviews

## 2027-01-07, at 20c9ab7
**No bug found.** I read the code and its claims, and called the package from a scratch clone:
- Sessions by hand: triggers at the edge of their layer, lost and canceled presses followed by the
  keyboard, held keys, objections that are answered in mid-click, and odd names such as "" and "page".
- 50,000 random stacks with overlapping regions, without the project's model. A press on a trigger
  in the top layer, released anywhere, never closed its popup and also reached the control.
  Discarding `kept_open` lost only the objectors' work. Turning `closes_on_outside_key` on changed a
  key's receiver only where something objected. With a scroll and a Tab before the release, 14 of
  8,591 trigger presses did reach the control with the popup closed. In the three that I read, the
  scroll closed a modal and the Tab then closed the popup, so the click wasn't at fault.
- NaN and infinite coordinates, which panic as README.md says.
- 10,000 overlays, flat and nested, with 1,000 lost pointers. The slowest input took 0.12 s.
- `slow/add_to_program.sh`, which passes.

### For the owner to decide
Each of these follows README.md or NOTES.md, but could hurt a user. I saw each one. The worst is first.

1. **A menu can stay open after Tab, with the page locked.** Open a `menu`, press in it and `cancel`,
   as a touch that scrolls it does. `tab_out` and later moves take the focus to the page and close
   nothing, and a scroll on the page reaches nobody. Escape or an outside press closes it. A lost
   right-click release does the same, even after a whole left click in the menu. Should a Tab end
   the sparing?
2. **A trigger that's registered wrongly reopens its popup, with no warning.** Open the toast "bar"
   at (0, 40, 70, 300), and its child popover with a trigger at (50, 50, 40, 20). A click at (80, 60),
   where the trigger sticks out, closes the popover, and the page gets both halves. If the popover
   has no parent and the trigger names no layer, a click at (60, 60) closes it, and "bar" gets both.
   Rule 4 in NOTES.md says "a trigger that I can see", with no such exception.
3. **Holding a key gets past an objection.** Open a tooltip with unsaved work. A key passed as
   `:other` raises the objection and reaches nobody, but its repeat reaches the page, as the ticket's
   case 5 asks. A held Enter could follow a link away from that work, unless the program has opened a
   modal by then.
4. **Shift or Ctrl alone hides a tooltip.** Every key but Escape and back is `:other`, and a press
   doesn't move the focus. Press in a tooltip, as to select its text, and pass `:other`: it closes in
   mid-drag. So Ctrl+C can't copy from it, unless the caller moves the focus there or leaves out
   modifier keys. README.md doesn't say to.
5. **Asking about unsaved work needs a modal, opened after the release.** With a popover that has
   unsaved work, ask in another popover: a click or a move into the question raises the objection
   again, and reaches nobody. Or open a drawer and then that unsaved popover, press outside both, and
   ask in a dialog at once: the release closes nothing, and the drawer stays after the work is given
   up. README.md says only "Ask the user".
6. **Escape hides only one tooltip.** With two open, it closes the top one. With a popover above a
   tooltip, it closes the popover and leaves the tooltip. This is the open question in NOTES.md.

## 2027-01-07, at 9ee3dc1 (a second review)
**One small bug found.** I looked where the review above didn't, from a new program and a new web
page that each added the package with `stet add`:
- README.md's advice to callers, followed by hand with the ready-made policies: submenus, Escapes
  that a control needs, questions about unsaved work, and overlays that open late.
- 2,000 random sessions of 300 steps, each replayed with one thing changed that shouldn't matter:
  odd or long names, extreme pointer numbers, scaled or swapped axes, rectangles split and repeated,
  Escape swapped with back, an extra empty toast, and calls that should do nothing or that edit a
  copy of the stack. No outcome changed. The web page gave the same outcomes for the first 20.
- Coordinates of -0 and the largest float, and an overlay that's its own parent.
- A million overlays opened and closed in turn, with new names and pointers: 3 s, at a steady pace
  and under 10 MB. A press on 100,000 regions took 2 ms. Discarding each of 10,000 in `kept_open`
  took 2.2 s. That's quadratic, but no screen holds so many.

### Bugs
1. **One Escape closes two overlays, if it's passed as README.md says.**
   - *Input:* Move to (page, "city"), and open the tooltips "tip" and "format". The user presses
     Escape once, to cancel a composition in the field. README.md says to pass that as `key(:other)`.
   - *Right answer:* At most one closes, and the key reaches the page. SPEC.md says "One Escape
     closes at most one overlay", and NOTES.md's rule 1 and its open question keep that for tooltips
     too. README.md calls it proved, with no exception.
   - *What happened:* `closed` is ["format", "tip"], and the key reaches the page. A tooltip with a
     child also closes both. `key(:escape)` closes only "format", but the field never gets it.
   - No work is lost. If the owner answers the open question with yes, this is no longer a bug.

### For the owner to decide
Each of these follows README.md or NOTES.md, but could hurt a user. I saw each one. The worst is first.

1. **Discarding `kept_open` can lose work that nobody was asked about.** Open the dialog "form" with
   unsaved work, and its child toast "upload". Click the backdrop: "form" alone objects, and
   `kept_open` is ["upload", "form"]. While the question is up, mark "upload" as unsaved. Discarding
   each, as README.md says, closes both with no warning. A child with unsaved work that opens
   meanwhile goes the same way. README.md doesn't say that the list can go stale.
2. **With a submenu open, a click in its parent menu is lost.** Open the `menu` "file" and its child
   `menu` "recent". A click on another item of "file" closes "recent", and nobody gets either half,
   so the user has to click again. Should a menu swallow a press that lands in its own ancestor?
3. **A late popover takes the typing from a dialog.** Open the dialog "login", and move to its
   "password". Then open a popover with no parent, as a slow request from the page might. It takes
   the focus, and the next letter reaches it.
4. **A held Escape can close a dialog and then reach the page.** Move to (page, "search"), and open a
   dialog. Escape closes it, and the focus returns. If that field needs Escape, as to clear itself,
   README.md says to pass the repeats as `:other`, and they reach the page. NOTES.md says that a
   taken key's repeats reach nobody, which holds only if they're passed as `:escape`.
5. **Closing a dialog can leave the focus in a toast.** Move to (page, "edit"), open a dialog and
   then the toast "mail", move to "mail" and back, and press Escape. The focus goes to "mail" and not
   to "edit", so what's typed next goes there.
