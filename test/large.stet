// Runs each input through far more overlays than a screen holds, to catch work that's quadratic or
// that recurses for each generation.

import overlays { Overlay, Point, Rect, Stack }

const depth = 10_000

fn check(holds: Bool, what: Str) {
  if not holds { panic("wrong outcome for {what}") }
}

fn main() {
  var stack = Stack.new()
  for n in 0..depth {
    parent: Text? = if n == 0 { none } else { "{n - 1}" }
    stack.open(Overlay { name: "{n}", parent, regions: [Rect(F64(n), 0.0, 1.0, 1.0)] })
  }

  in_top = Point(F64(depth - 1), 0.0)
  nowhere = Point(-1.0, -1.0)
  for _ in 0..20 {
    check(stack.press(in_top).closed.is_empty(), "a press inside")
    check(stack.scroll(nowhere).reaches_page(), "a scroll")
    check(stack.release(nowhere).closed.is_empty(), "a drag out")
  }

  check(stack.key(:escape).closed == ["{depth - 1}"], "Escape")
  stack.set_unsaved_work("{depth - 2}", true)
  check(stack.press(nowhere).kept_open.size == depth - 1, "an objection")
  check(stack.discard("{depth - 2}").closed.size == 1, "a discard")
  check(
    stack.press(nowhere).closed == List.filled_by(depth - 2, n => "{depth - 3 - n}"),
    "a press outside",
  )
}
