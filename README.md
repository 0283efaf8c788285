# overlays
Decides which popovers, drawers and dialogs an outside press, Escape or back action should close,
and whether that input also reaches the page. It also keeps track of the keyboard's focus. It draws
nothing. You tell it what's open and where, pass it each input, and do what the outcome says.

Add it to a Stet program with `stet add PATH/TO/THIS/FOLDER ui/overlays`.

```stet
import ui/overlays { Overlay, Point, Rect, Stack }

fn main() {
  var stack = Stack.new()
  stack.open(Overlay {
    name: "dialog",
    regions: [Rect(100.0, 100.0, 400.0, 300.0)],  // x, y, width and height
    policy: overlays.dialog,
  })

  stack.open(Overlay { name: "menu", parent: "dialog", regions: [Rect(420.0, 140.0, 160.0, 200.0)] })
  stack.open(Overlay { name: "color", parent: "menu", regions: [Rect(580.0, 160.0, 200.0, 200.0)] })

  // A click on the dialog's backdrop closes color, menu and dialog, in that order.
  backdrop = Point(20.0, 20.0)
  for outcome in [stack.press(backdrop), stack.release(backdrop)] {
    for name in outcome.closed { Console.print("hide {name}") }
    for name in outcome.objectors { Console.print("ask before closing {name}") }
    if outcome.reaches_page() { Console.print("pass the input to the page") }
  }
}
```

[demo/main.stet](demo/main.stet) is a longer session, with a drag, a trigger and unsaved work. Run
it with `stet run demo/main.stet`.

## Overlays
An `Overlay` has a `name`, a logical `parent`, the `regions` where it's drawn, the `triggers` that
toggle it, a `policy` and `has_unsaved_work`. Each opens on top of the others. A point in an overlay
is also inside all of its ancestors, wherever they're drawn.

| Call | What it does |
|-|-|
| `open(overlay)` | Opens it. Fails if the name is in use or the parent isn't open. |
| `set_regions`, `set_triggers`, `set_policy`, `set_unsaved_work` | Change an overlay, by name. They fail if it isn't open. |
| `close(name)` | Closes it and its descendants, unless one of them has unsaved work. |
| `discard(name)` | Closes them regardless. |
| `give_up(outcome)` | Gives up the [unsaved work](#unsaved-work) that objected in an earlier outcome. |
| `overlays`, `is_open(name)`, `layer_at(point)`, `interactive()`, `scroll_locked()`, `focus()` | Read the stack. Read the last three again after `open` or `set_policy`. |

A trigger is a `rect` and the `layer` that it's drawn in, which is `:page` or `:overlay(name)`, as
in `Trigger { rect, layer: :overlay("toolbar") }`. One that names none is drawn in its popup's
parent, or in the page if there's no parent. It counts at a point just when all of these are true:
- Its rectangle covers the point.
- Its layer is the top one drawn there. The page is drawn everywhere, and a modal's backdrop hides
  nothing for this purpose.
- Its layer is neither its popup nor a descendant of that popup.
- Its popup isn't behind a modal.

So **include each trigger in its layer's `regions`**, since it doesn't count where it sticks out of
them. It may name an overlay that isn't open, and counts only while one of that name is.

A press on a trigger that counts closes its overlay whatever the policy, and the control never gets
that click. So don't give triggers to a tooltip, or to a dialog that has to be answered.

| Policy | `is_modal` | `closes_on_escape`, `closes_on_back` | `outside_press` | `swallows_press` | `outside_scroll` | `takes_focus` | `closes_on_outside_focus` | `closes_on_outside_key` |
|-|-|-|-|-|-|-|-|-|
| `popover` (default) | no | yes | `:close_on_press` | no | `:allow` | yes | yes | no |
| `menu` | no | yes | `:close_on_press` | yes | `:lock` | yes | yes | no |
| `tooltip` | no | yes | `:close_on_press` | no | `:close` | no | yes | yes |
| `drawer` | no | yes | `:close_on_release` | no | `:allow` | yes | no | no |
| `dialog` | yes | yes | `:close_on_release` | no | `:allow` | yes | no | no |
| `toast` | no | no | `:ignore` | no | `:allow` | no | no | no |

A modal blocks all input to what's below it, scrolling included. To vary a policy, write
`Policy { ..overlays.drawer, is_modal: true }`.

An overlay with `swallows_press` keeps a click that dismisses it from anybody, unless the press
lands in one of its ancestors that has the setting too. So a click in a menu closes its submenu and
reaches the menu, if no trigger, objection or other overlay stops it. **Give a submenu its
trigger**, or a click on its item will close it and then open it again.

A keystroke is inside the focus's layer and that layer's ancestors, and outside every other overlay.
One that's neither a repeat nor [quiet](#quiet-keystrokes) dismisses each interactive overlay with
`closes_on_outside_key` that it's outside as it goes down, whatever the pointers are doing. A modal
ignores the setting. This doesn't use the key up, though if anything objects, the key reaches
nobody. **Leave the setting off for a list of suggestions under a field**, since the focus stays in
the field, and typing would close it.

One Escape or back still closes at most one overlay. Where the setting would make it more, the key
closes the one that it would without the setting, or if there's none, the topmost of them.

## Input
Pass in every input before you dispatch it, even while nothing is open, since the release of a press
that closed the last overlay may have to be swallowed.

| Call | For |
|-|-|
| `press(point, pointer = 0)`, `release(point, pointer = 0)` | A finger, a pen or a mouse button. Give each its own number. |
| `cancel(pointer = 0)` | A press that will have no release. It closes nothing. |
| `scroll(point)` | A wheel or a pan at that point. |
| `key(:escape or :back or :other, is_repeat = false, is_quiet = false)` | A key or the back action. Mark [some keystrokes](#quiet-keystrokes) as quiet. |
| `move_focus(to, is_quiet = false)` | A move of [the focus](#the-focus). Fails if it names an overlay that isn't open. |
| `tab_out()` | A Tab that runs off either end of the focus's layer. |

A press and its release close overlays, raise objections and are swallowed just as if no other
pointer were down or had been canceled. So a second finger can dismiss what the first is in, and the
first one's release then reaches nobody.

A scroll names no pointer, so it can't be told from a drag. It spares what any pointer is down in,
and what a canceled press began in until the next press. A move of the focus, or tabbing out, spares
only what a pointer is down in.

So **`cancel` a press whose release won't come**, as after a right click. Otherwise that pointer
counts as down until it's pressed again, and no scroll or move dismisses what it's in.

Coordinates have to be finite. All of these but `cancel` return an `Outcome`, as do `close`,
`discard` and `give_up`:

| Field | What to do with it |
|-|-|
| `closed` | Hide these, in this order. They're already off the stack. |
| `objectors` | These have unsaved work, and refused to close. Ask the user. |
| `kept_open` | These stay open for that work. If the user gives it up, pass this outcome to `give_up`. |
| `receiver` | Dispatch the input to this layer, `:page` or `:overlay(name)`, or to nobody if it's none. For a key, that's the focus's layer. `reaches_page()` is short for `receiver == :page`. |
| `interactive` | Make every other layer inert. |
| `scroll_locked` | Stop these layers from scrolling. |
| `focus` | Put your own focus here, if it's elsewhere. This is where it is after the closures. |

## Quiet keystrokes
No overlay takes a keystroke that's passed with `is_quiet: true`. It closes nothing, raises no
objection and reaches the focus's layer, unless it's a repeat of a keystroke that an overlay took.
Then it reaches nobody.

**Pass an Escape that the focused control needs as a quiet Escape**, as when it cancels a
composition: `key(:escape, is_quiet: true)`. Pass its repeats that way too, and never as `:other`.

**Mark a Tab, a copy or a modifier alone as quiet too.** The move that a Tab makes decides what
closes, and Ctrl or Ctrl+C would hide the tooltip that the user is copying from.

## Unsaved work
When an outcome has `objectors`, keep it and ask the user. **Ask after the release, in a dialog or a
child of the objector.** A dialog that opens in mid-click keeps the release from closing what's
behind it, and a click in any other overlay can raise the objection again. If several object, use a
dialog, since a child of one may be outside another.

If the user gives the work up, **call `give_up(outcome)`**. Don't `discard` what was kept open,
which would also lose any work that became unsaved while you asked.

`give_up` dismisses each overlay that the outcome kept open and that's still open, even behind a
modal, and the work of that outcome's objectors no longer holds anything open. Other unsaved work
keeps itself and its ancestors open, as ever. The new outcome lists all that stay in `kept_open`,
and all of those with unsaved work in `objectors`. So if it has any, ask once more, and give up the
new outcome. The call clears no mark, and reaches nobody.

**It goes by name.** Later edits to an objector are given up too, and so is the work in an overlay
that's opened again under an objector's name.

## The focus
A `Focus` is a `layer` and, optionally, your name for a `control` in it. It starts in the page. Each
layer remembers its own control, at first none, and an overlay that's opened again under an old name
is a new one. This session is [demo/keyboard.stet](demo/keyboard.stet):

```stet
import ui/overlays { Focus, Outcome, Overlay, Stack }

// A real program would hide what closed, and then put its own focus where the outcome says.
fn show(outcome: Outcome) {
  for name in outcome.closed { Console.print("hide {name}") }
  Console.print("focus {outcome.focus.control else "the layer itself"}")
}

fn main() {
  var stack = Stack.new()
  show(stack.move_focus(Focus(:page, "edit")))  // The user tabs to a button, and presses Enter.

  // The dialog takes the focus. The program picks its first control, so that move is quiet.
  stack.open(Overlay { name: "form", policy: overlays.dialog })
  show(stack.move_focus(Focus(:overlay("form"), "title"), is_quiet: true))
  show(stack.move_focus(Focus(:overlay("form"), "style")))  // The user tabs on, and opens a menu.

  stack.open(Overlay { name: "styles", parent: "form", policy: overlays.menu })
  show(stack.move_focus(Focus(:overlay("styles"), "bold"), is_quiet: true))

  show(stack.tab_out())     // Tab runs off the menu, which closes. The focus is back on "style".
  show(stack.key(:escape))  // The dialog closes. The focus is back on "edit".
}
```

**The package moves the focus** in two cases, and neither closes anything:
- A modal gets it as it opens. So does any other overlay with `takes_focus`, unless its parent is
  behind a modal. With no parent, that means the page. One that's denied the focus is still
  interactive, and a move can enter it. So **give a dialog's popups their `parent`**.
- When the focus's layer closes or falls behind a modal, by any call, the focus goes to the open,
  interactive layer that had it most recently, or else to the top modal. It lands on the control
  that this layer remembers. That's the only way that a press or a release moves it.

**You pass in each move** with `move_focus`. One to a layer behind a modal is refused: nothing
changes, and it reaches nobody. Any other dismisses each interactive overlay with
`closes_on_outside_focus`, whether or not that had the focus, unless the move is into it or a
descendant, it's modal, or a pointer is down in it. If nothing objects, the focus moves, the layer
remembers the control or that there's none, and the move reaches that layer. If anything objects,
the other overlays still close, but the move isn't made and reaches nobody, so put your own focus
back at the outcome's `focus`.

A move to just where the focus already is dismisses nothing, and nor does a quiet one. **Mark a move
as quiet** when what closes is already settled:

| The move | `is_quiet` |
|-|-|
| A pointer caused it, as when a click focuses a field. The press and the release decide what closes. | `true` |
| It carries out the package's decision: you focus what `focus` names, or pick a control in a layer that has just been given the focus. | `true` |
| The user made it by Tab, an arrow key, a shortcut or a screen reader, or your program chose to go elsewhere. | `false` |

**Call `tab_out`** when Tab runs off either end of the focus's layer. That's a move, not a quiet
one, to the layer's parent, or to the page if it has none, at the control remembered there. If that
layer is behind a modal, the move is to the top modal instead. From a modal or the page, the focus
stays where it is. Then wrap around, and pass that in as a move.

## What's proved
These hold for any stack and any policy. An overlay's *family* is itself and its descendants. To
*dismiss* an overlay is to close its family, unless one of them has unsaved work. Then those with
the work are listed in `objectors`, and all that stay open in `kept_open`.

- **Escape and back.** One closes at most one overlay. Unless it's quiet, the top overlay whose
  policy has that key takes it, passing over others but never a modal. The key dismisses the topmost
  of that overlay's family, whatever that one's policy. A key that an overlay takes reaches nobody,
  and nor do its repeats, quiet or not.
- **Any key.** Beyond that, a key dismisses just what `closes_on_outside_key` calls for, as
  [Overlays](#overlays) says. A key passed as `:other` never closes the focus's layer or an ancestor
  of it. A key that no overlay takes reaches the focus's layer, unless unsaved work objects. A held
  key's repeats close nothing and raise no objection, and nor does a quiet keystroke. A keystroke
  that isn't a repeat always closes an overlay, raises an objection or reaches a layer.
- **Order.** `closed` lists exactly the overlays that left the stack, once each, with children
  before their parents. Every open overlay's parent is open.
- **Unsaved work.** Only `discard` and `give_up` close an overlay that's marked as having it, and
  only `set_unsaved_work` clears the mark. `give_up` does just what [Unsaved work](#unsaved-work)
  says, and never loses work in an overlay that the outcome doesn't name as an objector. An input
  that raises an objection reaches nobody.
- **Drags.** The overlay that a press lands in, and its ancestors, are still open after the release,
  wherever that is, unless a key, `close`, `discard`, `give_up` or another pointer's press or
  release closed them. Any calls may come between, except another press by the same pointer. If the
  press is canceled instead, the same holds until any pointer's next press, except that a move of
  the focus that isn't quiet, or tabbing out, may close them too.
- **Triggers.** A trigger counts just where [Overlays](#overlays) says. A press on one that counts
  dismisses its popup, and nobody gets that press or its release. Any calls may come between, except
  another press or a `cancel` by that pointer. Only `open` brings the popup back. A trigger that's
  hidden doesn't take the press from the overlay that hides it.
- **No reopening.** A click on a trigger whose layer is the top one drawn there either leaves its
  popup open or reaches nobody, even if the trigger doesn't count. **That doesn't cover a trigger
  that sticks out of its layer's `regions`, or that's given the wrong layer.** A click there can
  close the popup and then reach the control, which opens it again.
- **Outside input.** A press, a release or a scroll dismisses just the overlays that it should, and
  goes to the right layer, which is still open. [rules/](rules/) has the
  exact rules. Only a scroll depends on other pointers, down or canceled. A click outside an overlay
  dismisses it, unless it ignores presses, or the click is on a trigger of its family that counts.
  Only its backdrop is outside a modal, and no point is outside an overlay that's behind one.
- **The focus.** It's always in a layer that's open and isn't behind a modal, and an outcome's
  `focus` is what `focus()` then returns. `open` gives it to a modal, and to an overlay that takes
  it and whose parent isn't behind a modal. Otherwise only a move changes it, until its layer closes
  or falls behind a modal. Then it returns just as [The focus](#the-focus) says. A layer's control
  is forgotten when it closes, and changed only by a move into it. So opening an overlay, moving
  quietly into it and discarding it puts the focus back where it was.
- **Moves.** `move_focus` and `tab_out` do just what [The focus](#the-focus) says. Neither closes an
  overlay that a pointer is down in, and neither spares one for a canceled press. A quiet move
  closes nothing. Tabbing out always reaches the layer that then has the focus, or raises an
  objection.
- **Modals.** A layer that's behind a modal gets no input, and no input closes it.
- **Layers.** `interactive()` lists just the layers with no modal above them, and `scroll_locked()`
  just those with a modal or a lock above them. So do an outcome's fields, for the stack as it is
  after the closures.
- **The program's calls.** `open` and the `set_` calls fail just when [Overlays](#overlays) says,
  and then change nothing. A `set_` call changes only that field of that overlay, and the focus if
  it falls behind a modal. `discard` closes just the named family, and `close` dismisses it.

A *click* here is a press and a release at one point, with no other call between. If you open a
modal between them, as to ask about unsaved work, the release closes nothing that's behind it.

The proofs stop at `covers`, which says whether a point is in a rectangle or a list of them. The
claims and the code share it, so it's only tested, on a grid and at the edges. These are only tested
too:
- The ready-made policies, which a test compares with the table above.
- The order of each list but `closed`.
- That one click raises all of its objections together, and that giving them up leaves just what
  the click would have left with no unsaved work.
- That one more question settles it: giving up `give_up`'s own outcome closes all that it kept open.
- That `Point(…)`, `Rect(…)` and `Focus(…)` put their arguments in the right fields.
- Which `Problem` a call fails with.

Besides examples, random sessions with three pointers and the focus are compared with a plain model,
random clicks are compared with the same clicks with no other pointers, and a script runs 10,000
nested overlays.

That a coordinate is finite is checked at run time: making a `Point` or a `Rect` from a NaN or an
infinity panics. `Coordinate.of(number)` returns none for those.

## Changing the package
`stet add` doesn't copy `proofs/found/`, so a program has to find each proof for itself.
`stet test --scripts` runs `test/prove_from_source.sh`, which proves the claims with nothing saved
and without `--thorough`. If one fails only there, give it a proof step, with a comment so that
`stet prove --prune` keeps it.

After any change to the code, its claims or proof steps, this page's examples or the version of Stet,
commit and then run `slow/add_to_program.sh`. It adds a clean clone to a new program, proves the
claims there, runs the examples, and adds the package over an older copy. That takes some minutes,
so `stet test --scripts` doesn't run it.
