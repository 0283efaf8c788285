// Runs each input through far more overlays than a screen holds, to catch work that's quadratic or
// that recurses for each generation.

import overlays { Focus, Overlay, Point, Policy, Rect, Stack, Trigger }

const depth = 10_000
const first_cell: Rect = Rect(0.0, 0.0, 1.0, 1.0)

fn check(holds: Bool, what: Str) {
  if not holds { panic("wrong outcome for {what}") }
}

// Opens the overlays "0", "1" and so on, each a child of the one before. `vary` is given each one's
// number and a plain popover, and returns what to open.
fn open_chain(edit stack: Stack, vary: fn(Int, Overlay) -> Overlay) {
  for n in 0..depth {
    parent: Text? = if n == 0 { none } else { "{n - 1}" }
    stack.open(vary(n, Overlay { name: "{n}", parent }))
  }
}

// Nested toasts in a dialog, each with a trigger at the same point of its parent.
fn check_toasts() {
  var stack = Stack.new()
  open_chain(edit stack, (n, plain) => if n == 0 {
    Overlay { ..plain, regions: [first_cell], policy: overlays.dialog }
  } else {
    Overlay { ..plain, triggers: [Trigger { rect: first_cell }], policy: overlays.toast }
  })

  for n in 1..=20 {
    check(stack.key(:escape).closed == ["{depth - n}"], "Escape over toasts")
  }

  check(stack.press(Point(0.0, 0.0)).closed.size == depth - 21, "a press on a trigger")
}

// Nested popovers, each of which has had the focus.
fn check_focus() {
  var stack = Stack.new()
  _ = stack.move_focus(Focus(:page, "start"))
  open_chain(edit stack, (_, plain) => plain)

  for n in 1..=20 {
    check(stack.tab_out().closed == ["{depth - n}"], "tabbing out")
  }

  check(
    stack.move_focus(Focus(:overlay("0"), "x"), is_quiet: true).closed.is_empty(),
    "a quiet move",
  )
  stack.set_policy("1", Policy { ..overlays.popover, is_modal: true })
  check(stack.focus() == Focus(:overlay("{depth - 21}")), "falling behind a modal")
  check(stack.move_focus(Focus(:overlay("1"))).closed.size == depth - 22, "a move to a modal")
  check(stack.close("0").focus == Focus(:page, "start"), "the return to the page")
}

// Nested overlays that close on an outside key, with the focus halfway up.
fn check_outside_keys() {
  var stack = Stack.new()
  policy = Policy { ..overlays.toast, closes_on_outside_key: true }
  open_chain(edit stack, (_, plain) => Overlay { ..plain, policy })

  half = depth / 2
  _ = stack.move_focus(Focus(:overlay("{half - 1}")))
  for n in 1..=20 {
    check(stack.key(:escape).closed == ["{depth - n}"], "an Escape that no overlay takes")
  }

  check(stack.key(:escape, is_quiet: true).receiver == :overlay("{half - 1}"), "a quiet Escape")
  stack.set_unsaved_work("{depth - 21}", true)
  check(stack.key(:other).kept_open.size == half - 20, "an objection to a letter")
  stack.set_unsaved_work("{depth - 21}", false)
  check(stack.key(:other).closed.size == half - 20, "a letter")
  for _ in 0..20 {
    check(stack.key(:other).receiver == :overlay("{half - 1}"), "typing inside")
  }
}

// Nested popovers that all object, and whose topmost only gets its work after the question.
fn check_giving_up() {
  var stack = Stack.new()
  open_chain(edit stack, (n, plain) => Overlay { ..plain, has_unsaved_work: n < depth - 1 })

  refused = stack.close("0")
  stack.set_unsaved_work("{depth - 1}", true)
  for _ in 0..20 {
    check(stack.give_up(refused).objectors.size == depth, "giving up some of the work")
  }

  check(stack.give_up(stack.close("0")).closed.size == depth, "giving up all of it")
}

// Nested menus, with a click in the lowest.
fn check_submenus() {
  var stack = Stack.new()
  open_chain(edit stack, (_, plain) => Overlay { ..plain, policy: overlays.menu })
  stack.set_regions("0", [first_cell])

  pressed = stack.press(Point(0.0, 0.0))
  check(pressed.closed.size == depth - 1 and pressed.receiver == :overlay("0"), "a press in a menu")
}

// Nested popovers side by side, with drags out of the topmost and presses outside them all.
fn check_pointers() {
  var stack = Stack.new()
  open_chain(edit stack, (n, plain) => Overlay { ..plain, regions: [Rect(F64(n), 0.0, 1.0, 1.0)] })

  in_top = Point(F64(depth - 1), 0.0)
  nowhere = Point(-1.0, -1.0)
  for _ in 0..20 {
    check(stack.press(in_top).closed.is_empty(), "a press inside")
    check(stack.scroll(nowhere).reaches_page(), "a scroll")
    check(stack.release(nowhere).closed.is_empty(), "a drag out")
  }

  check(stack.key(:escape).closed == ["{depth - 1}"], "Escape")
  stack.set_unsaved_work("{depth - 2}", true)
  check(stack.press(nowhere).kept_open.size == depth - 1, "an objection")
  check(stack.discard("{depth - 2}").closed.size == 1, "a discard")
  check(
    stack.press(nowhere).closed == List.filled_by(depth - 2, n => "{depth - 3 - n}"),
    "a press outside",
  )
}

fn main() {
  check_toasts()
  check_focus()
  check_outside_keys()
  check_giving_up()
  check_submenus()
  check_pointers()
}
