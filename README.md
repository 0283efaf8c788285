# overlays
This package decides which popovers, drawers and dialogs an outside press, an Escape or the back
action should close, and whether that input also reaches the page. It keeps track of the keyboard's
focus too. It draws nothing. You tell it what's open and where, pass it each input, and do what the
outcome says.

## A first example
Add the package to a Stet program with `stet add PATH/TO/THIS/FOLDER ui/overlays`, put this in
src/main.stet, and run `stet run`. A color popup has opened from a menu inside a dialog, and the
user backs out of all three.

```stet
import ui/overlays { Outcome, Overlay, Point, Rect, Stack }

// A real program would hide what closed, ask about what objected, and dispatch the input.
fn show(input: Str, outcome: Outcome) {
  Console.print(input)
  for name in outcome.closed { Console.print("  close {name}") }
  for name in outcome.objectors { Console.print("  ask before closing {name}") }
  match outcome.receiver {
    some(:page) => Console.print("  pass it to the page")
    some(:overlay(name)) => Console.print("  pass it to {name}")
    none => Console.print("  pass it to nobody")
  }
}

fn main() {
  var stack = Stack.new()
  stack.open(Overlay {
    name: "dialog",
    regions: [Rect(100.0, 100.0, 400.0, 300.0)],  // x, y, width and height
    policy: overlays.dialog,
  })

  stack.open(Overlay {
    name: "menu",
    parent: "dialog",
    regions: [Rect(420.0, 140.0, 160.0, 200.0)],
  })

  stack.open(Overlay { name: "color", parent: "menu", regions: [Rect(580.0, 160.0, 200.0, 200.0)] })

  backdrop = Point(20.0, 20.0)
  show("Press in the color popup", stack.press(Point(600.0, 200.0)))
  show("Drag out, and release on the backdrop", stack.release(backdrop))
  show("Press on the backdrop", stack.press(backdrop))
  show("Release there", stack.release(backdrop))
  show("Escape", stack.key(:escape))
}
```

The drag closes nothing, since it began inside the popup. The click on the backdrop closes all
three, children first, and the page doesn't get it. So the program prints this:

```text
Press in the color popup
  pass it to color
Drag out, and release on the backdrop
  pass it to color
Press on the backdrop
  close color
  close menu
  pass it to nobody
Release there
  close dialog
  pass it to nobody
Escape
  pass it to the page
```

[demo/main.stet](demo/main.stet) is a longer session, with a trigger and unsaved work. Run it with
`stet run demo/main.stet`.

## What every caller does
This page uses three words in a special way:
- A *layer* is the page, written `:page`, or an open overlay, written `:overlay(name)`.
- An overlay's *family* is itself and its descendants.
- To *dismiss* an overlay is to close its family, unless one of them has unsaved work. Then the
  family is kept open, and those with the work *object*.

### Say what's open
An `Overlay` has a `name`, a logical `parent`, the `regions` where it's drawn, the
[`triggers`](#triggers) that toggle it, a [`policy`](#policies) and `has_unsaved_work`. Each opens on
top of the others. A point in an overlay is also inside all of its ancestors, wherever they're drawn.

| Call | What it does |
|-|-|
| `open(overlay)` | It opens the overlay, and fails if the name is in use or the parent isn't open. |
| `set_regions`, `set_triggers`, `set_policy`, `set_unsaved_work` | Each changes that field of the named overlay, and fails if that isn't open. |
| `close(name)` | It dismisses the overlay. |
| `discard(name)` | It closes the overlay's family, even if work is lost. |
| `give_up(outcome)` | It gives up the [unsaved work](#unsaved-work) that objected in an earlier outcome. |
| `overlays`, `is_open(name)`, `layer_at(point)`, `interactive()`, `scroll_locked()`, `focus()` | These read the stack. Read the last three again after `open` or `set_policy`. |

Coordinates have to be finite. Making a `Point` or a `Rect` from a NaN or an infinity panics, and
`Coordinate.of(number)` returns none for those.

### Pass in every input
Pass in each input before you dispatch it, even while nothing is open, since the release of a press
that closed the last overlay may have to be swallowed.

| Call | When to make it |
|-|-|
| `press(point, pointer = 0)`, `release(point, pointer = 0)` | A finger, a pen or a mouse button goes down or up. Give each its own number. |
| `cancel(pointer = 0)` | A press will have no release, as after a right click. This closes nothing. |
| `scroll(point)` | There's a wheel or a pan at that point. |
| `key(key, is_repeat = false, is_quiet = false)` | There's a [keystroke](#keys), which is `:escape`, `:back` or `:other`. |
| `move_focus(to, is_quiet = false)` | [The focus](#the-focus) moves. This fails if it names an overlay that isn't open. |
| `tab_out()` | A Tab runs off either end of the focus's layer. |

### Do what the outcome says
Each input but `cancel` returns an `Outcome`, and so do `close`, `discard` and `give_up`.

| Field | What to do with it |
|-|-|
| `closed` | Take these off the screen, in this order. They're already off the stack. |
| `objectors` | These have unsaved work, and refused to close. Ask the user. |
| `kept_open` | These stay open for that work. If the user gives it up, pass this outcome to `give_up`. |
| `receiver` | Dispatch the input to this layer, or to nobody if it's none. `reaches_page()` is short for `receiver == :page`. |
| `interactive` | Make every other layer inert. |
| `scroll_locked` | Stop these layers from scrolling. |
| `focus` | Put your own focus here, if it's elsewhere. This is where it is after the closures. |

## Policies
An overlay's `Policy` says how it responds to input. It has these settings:
- `is_modal` blocks all input to what's below the overlay, scrolling included, and no input closes
  what's there. The layers with no modal above them are *interactive*. Only its backdrop is outside
  a modal.
- `closes_on_escape` and `closes_on_back` let it take those [keys](#keys).
- `outside_press` says when a click outside dismisses it. That's at once for `:close_on_press`, and
  never for `:ignore`. With `:close_on_release`, both the press and the release have to be outside,
  and the overlay has to have been open since the press.
- `swallows_press` keeps a click that dismisses it from reaching anybody, except in a
  [submenu's menu](#presses-drags-and-scrolls).
- `outside_scroll` says what a scroll outside does. `:close` dismisses the overlay, `:lock` stops
  every layer below it from scrolling, its ancestors included, and `:allow` does neither.
- `takes_focus` gives it [the focus](#the-focus) as it opens.
- `closes_on_outside_focus` dismisses it when the focus moves to outside its family.
- `closes_on_outside_key` dismisses it when a key goes down while the focus is outside its family.

The package has six ready-made policies. To vary one, write
`Policy { ..overlays.drawer, is_modal: true }`.

| Policy | `is_modal` | `closes_on_escape`, `closes_on_back` | `outside_press` | `swallows_press` | `outside_scroll` | `takes_focus` | `closes_on_outside_focus` | `closes_on_outside_key` |
|-|-|-|-|-|-|-|-|-|
| `popover` (default) | no | yes | `:close_on_press` | no | `:allow` | yes | yes | no |
| `menu` | no | yes | `:close_on_press` | yes | `:lock` | yes | yes | no |
| `tooltip` | no | yes | `:close_on_press` | no | `:close` | no | yes | yes |
| `drawer` | no | yes | `:close_on_release` | no | `:allow` | yes | no | no |
| `dialog` | yes | yes | `:close_on_release` | no | `:allow` | yes | no | no |
| `toast` | no | no | `:ignore` | no | `:allow` | no | no | no |

## Presses, drags and scrolls
A drag that begins inside an overlay never dismisses it or its ancestors, wherever it's released.

A press and its release close overlays, raise objections and are swallowed just as if no other
pointer were down or had been canceled. So a second finger can dismiss what the first is in, and the
first one's release then reaches nobody.

A scroll names no pointer, so it can't be told from a drag. It spares what any pointer is down in,
and what a canceled press began in until any pointer's next press. A move of the focus, or tabbing
out, spares only what a pointer is down in.

So **`cancel` a press whose release won't come**, as after a right click. Otherwise that pointer
counts as down until it's pressed again, and no scroll or move dismisses what it's in.

An overlay with `swallows_press` lets a press through if it lands in one of its ancestors that has
the setting too. So a click in a menu closes its submenu and reaches the menu, if no trigger,
objection or other overlay stops it. **Give a submenu its trigger**, or a click on its item will
close it and then open it again.

## Triggers
A trigger is a control that toggles a popup. Register it in the popup's `triggers`, as a `rect` and
the `layer` that it's drawn in, as in `Trigger { rect, layer: :overlay("toolbar") }`. One that names
no layer is drawn in its popup's parent, or in the page if there's no parent.

A press on a trigger that counts dismisses its popup whatever the policy, and isn't outside the
popup's ancestors. Nobody gets that press or its release, so the control can't open the popup again.
**Don't give triggers to a tooltip, or to a dialog that has to be answered.**

A trigger counts at a point just when all of these are true:
- Its rectangle covers the point.
- Its layer is the top one drawn there. The page is drawn everywhere, and a modal's backdrop hides
  nothing for this purpose.
- Its layer isn't in its popup's family.
- Its popup isn't behind a modal.

It may name an overlay that isn't open, and counts only while one of that name is.

**Include each trigger in its layer's `regions`, and name the right layer.** Where it sticks out of
them, or if it's given the wrong layer, it doesn't count. A click there can close the popup and then
reach the control, which opens it again.

## Keys
**Escape and back** are taken by the top overlay whose policy has that key, passing over others but
never a modal. The key dismisses the topmost of that overlay's family, whatever that one's policy. A
key that an overlay takes reaches nobody, and nor do its repeats. A key that no overlay takes
reaches the focus's layer, unless something objects.

**A repeat** is a keystroke that's sent by holding a key down. Pass it with `is_repeat: true`. It
closes nothing, and raises no objection.

**A keystroke that's neither a repeat nor quiet** also dismisses each interactive overlay with
`closes_on_outside_key`, if the focus is outside that overlay's family as the key goes down, whatever
the pointers are doing. A modal ignores the setting. This doesn't use the key up, though if anything
objects, the key reaches nobody. **Leave the setting off for a list of suggestions under a field**,
since the focus stays in the field, and typing would close it.

One Escape or back still closes at most one overlay. Where the setting would make it more, the key
closes the one that it would without the setting, or if there's none, the topmost of them.

**A quiet keystroke** is one that's passed with `is_quiet: true`. No overlay takes it, and it
dismisses nothing. It reaches the focus's layer, unless it's a repeat of a keystroke that an overlay
took, which reaches nobody. Use it in two cases:
- **Pass an Escape that the focused control needs as a quiet Escape**, as when it cancels a
  composition: `key(:escape, is_quiet: true)`. Pass its repeats that way too, and never as `:other`.
- **Mark a Tab, a copy or a modifier alone as quiet too.** The move that a Tab makes decides what
  closes, and Ctrl or Ctrl+C would close the tooltip that the user is copying from.

## Unsaved work
Unsaved work keeps its overlay and that overlay's ancestors open, and an input that raises an
objection reaches nobody. The other overlays that the input dismisses still close.

When an outcome has `objectors`, keep it and ask the user. **Ask after the release, in a dialog or a
child of the objector.** A dialog that opens in mid-click keeps the release from closing what's
behind it, and a click in any other overlay can raise the objection again. If several object, use a
dialog, since a child of one may be outside another.

If the user gives the work up, **call `give_up(outcome)`**. Don't `discard` what was kept open,
which would also lose any work that became unsaved while you asked.

`give_up` dismisses each overlay that the outcome kept open and that's still open, even behind a
modal, and the work of that outcome's objectors no longer holds anything open. Other unsaved work
keeps itself and its ancestors open, as ever. The new outcome lists all that stay in `kept_open`,
and all of those with unsaved work in `objectors`. So if it has any, ask once more, and give up the
new outcome. The call clears no mark, and reaches nobody.

**It goes by name.** Later edits to an objector are given up too, and so is the work in an overlay
that's opened again under an objector's name.

## The focus
A `Focus` is a `layer` and, optionally, your name for a `control` in it. It starts in the page. Each
layer remembers its own control, at first none, and an overlay that's opened again under an old name
is a new one. This session is [demo/keyboard.stet](demo/keyboard.stet):

```stet
import ui/overlays { Focus, Outcome, Overlay, Stack }

// A real program would hide what closed, and then put its own focus where the outcome says.
fn show(outcome: Outcome) {
  for name in outcome.closed { Console.print("hide {name}") }
  Console.print("focus {outcome.focus.control else "the layer itself"}")
}

fn main() {
  var stack = Stack.new()
  show(stack.move_focus(Focus(:page, "edit")))  // The user tabs to a button, and presses Enter.

  // The dialog takes the focus. The program picks its first control, so that move is quiet.
  stack.open(Overlay { name: "form", policy: overlays.dialog })
  show(stack.move_focus(Focus(:overlay("form"), "title"), is_quiet: true))
  show(stack.move_focus(Focus(:overlay("form"), "style")))  // The user tabs on, and opens a menu.

  stack.open(Overlay { name: "styles", parent: "form", policy: overlays.menu })
  show(stack.move_focus(Focus(:overlay("styles"), "bold"), is_quiet: true))

  show(stack.tab_out())     // Tab runs off the menu, which closes. The focus is back on "style".
  show(stack.key(:escape))  // The dialog closes. The focus is back on "edit".
}
```

**The package moves the focus** in two cases, and neither closes anything:
- A modal gets it as it opens. So does any other overlay with `takes_focus`, unless its parent is
  behind a modal. With no parent, that means the page. One that's denied the focus is still
  interactive, and a move can enter it. So **give a dialog's popups their `parent`**.
- When the focus's layer closes or falls behind a modal, by any call, the focus goes to the open,
  interactive layer that had it most recently, or else to the top modal. It lands on the control
  that this layer remembers. That's the only way that a press or a release moves it.

**You pass in each move** with `move_focus`. One to a layer behind a modal is refused: nothing
changes, and it reaches nobody. Any other dismisses each interactive overlay with
`closes_on_outside_focus`, whether or not that had the focus, unless the move is into it or a
descendant, it's modal, or a pointer is down in it. If nothing objects, the focus moves, the layer
remembers the control or that there's none, and the move reaches that layer. If anything objects,
the other overlays still close, but the move isn't made and reaches nobody, so put your own focus
back at the outcome's `focus`.

A move to just where the focus already is dismisses nothing, and nor does a quiet one. **Mark a move
as quiet** when what closes is already settled:

| The move | `is_quiet` |
|-|-|
| A pointer caused it, as when a click focuses a field. The press and the release decide what closes. | `true` |
| It carries out the package's decision: you focus what `focus` names, or pick a control in a layer that has just been given the focus. | `true` |
| The user made it by Tab, an arrow key, a shortcut or a screen reader, or your program chose to go elsewhere. | `false` |

**Call `tab_out`** when Tab runs off either end of the focus's layer. That's a move, not a quiet
one, to the layer's parent, or to the page if it has none, at the control remembered there. If that
layer is behind a modal, the move is to the top modal instead. From a modal or the page, the focus
stays where it is. Then wrap around, and pass that in as a move.

## What's proved
The compiler proves the following for any stack and any policy. The exact terms are in
[rules/](rules/), and the laws about several calls in a row are in [proved.stet](proved.stet).

**These are exactly as this page says:**
- What each press, release, scroll, key, move and `tab_out` dismisses, and which layer gets it.
- Where a trigger counts.
- What `close`, `discard` and `give_up` close, keep open and report.
- Where the focus goes, and which control each layer remembers.
- Which layers `interactive()` and `scroll_locked()` list, and that an outcome has the same layers
  and focus as the stack has after the closures.
- When `open` and the `set_` calls fail, and that they then change nothing. Otherwise a `set_` call
  changes only its field, and the focus if that falls behind a modal.

**These promises are proved as well,** in case one of those rules is itself mistaken:
- `closed` lists exactly the overlays that left the stack, once each, with children before their
  parents. Every open overlay's parent is open.
- Only `discard` and `give_up` close an overlay that has unsaved work, and only `set_unsaved_work`
  clears the mark. `give_up` never loses work in an overlay that the outcome doesn't name as an
  objector.
- No input reaches or closes a layer that's behind a modal. The focus is always in a layer that's
  open and isn't behind one.
- One Escape or back closes at most one overlay, and a key passed as `:other` never closes the
  focus's layer or an ancestor of it.
- A keystroke that isn't a repeat always closes an overlay, raises an objection or reaches a layer.
  Tabbing out always reaches the layer that then has the focus, or raises an objection.
- The overlay that a press lands in, and its ancestors, are still open after the release, unless a
  key, `close`, `discard`, `give_up` or another pointer's press or release closed them. Any calls may
  come between, except another press by the same pointer. If the press is canceled instead, the same
  holds until any pointer's next press, except that a move that isn't quiet, or tabbing out, may
  close them too.
- Nobody gets a press on a trigger that counts, or its release, and only `open` brings its popup
  back. Any calls may come between, except another press or a `cancel` by that pointer. A trigger
  that's hidden doesn't take the press from the overlay that hides it.
- A click on a trigger whose layer is the top one drawn there either leaves its popup open or
  reaches nobody, even if the trigger doesn't count. **That doesn't cover a trigger that sticks out
  of its layer's `regions`, or that's given the wrong layer.**
- A click outside an interactive overlay dismisses it, unless it ignores presses, or the click is on
  a trigger of its family that counts.
- Opening an overlay, moving quietly into it and discarding it puts the focus back where it was.

A *click* here is a press and a release at one point, with no other call between. If you open a
modal between them, as to ask about unsaved work, the release closes nothing that's behind it.

## What's only tested
The proofs stop at `covers`, which says whether a point is in a rectangle or a list of them. The
claims and the code share it, so it's only tested, on a grid and at the edges. These are only tested
too:
- The ready-made policies are as the table says.
- Each list but `closed` is in the right order.
- One click raises all of its objections together, and giving them up leaves just what the click
  would have left with no unsaved work.
- One more question settles it: giving up `give_up`'s own outcome closes all that it kept open.
- `Point(…)`, `Rect(…)` and `Focus(…)` put their arguments in the right fields.
- A call that fails gives the right `Problem`.

Besides examples, random sessions with three pointers and the focus are compared with a plain model,
random clicks are compared with the same clicks with no other pointers, and a script runs 10,000
nested overlays. Tests also hold this page's two examples to the programs in demo/. That a
coordinate is finite is checked at run time.

## Changing the package
Each subject has a file of code, such as keys.stet, with its claims. The terms that those claims use
are in the file of the same name in rules/, and any lemmas are in lemmas/. The tests are in tests/ by
subject, and share the helpers in tests/scene.tests. Keep rules/ and the slow model in
tests/model.tests apart from the code that they check. [NOTES.md](NOTES.md) has the rules that must
always hold, and the small ones that this page leaves out.

`stet add` doesn't copy `proofs/found/`, so a program has to find each proof for itself.
`stet test --scripts` runs `test/prove_from_source.sh`, which proves the claims with nothing saved
and without `--thorough`. If one fails only there, give it a proof step, with a comment so that
`stet prove --prune` keeps it.

After any change to the code, its claims or proof steps, this page's examples or the version of Stet,
commit and then run `slow/add_to_program.sh`. It adds a clean clone to a new program, proves the
claims there, runs the examples, and adds the package over an older copy. That takes some minutes,
so `stet test --scripts` doesn't run it.
