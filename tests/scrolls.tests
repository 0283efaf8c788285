import overlays { Overlay, Point, Policy, Rect, Stack, dialog, menu, popover, tooltip }
import ./scene { in_color, in_dialog, in_menu, nested, nowhere }

test "a scroll closes only the overlays that ask for that, and only from outside" {
  var stack = nested(popover)
  stack.set_policy("menu", tooltip)
  expect stack.scroll(in_color).closed == []
  outcome = stack.scroll(nowhere)
  expect outcome.closed == ["color", "menu"] and outcome.reaches_page()
}

test "what's below a lock doesn't scroll, and what's above it does" {
  var stack = nested(popover)
  stack.set_policy("menu", each(menu, dialog))
  expect stack.scroll(nowhere).receiver is none and stack.scroll(in_dialog).receiver is none
  expect stack.scroll(in_menu).receiver == :overlay("menu")
  expect stack.scroll(in_color).receiver == :overlay("color")
}

test "a drag that scrolls the page doesn't dismiss the overlay that it began in" {
  var stack = nested(tooltip)
  _ = stack.press(in_color)
  expect stack.scroll(nowhere).closed == []
  _ = stack.release(nowhere)
  expect stack.scroll(nowhere).closed == ["color", "menu", "dialog"]
}

test "an objection stops the scroll" {
  var stack = nested(tooltip)
  stack.set_unsaved_work("color", true)
  outcome = stack.scroll(nowhere)
  expect outcome.closed == [] and outcome.objectors == ["color"] and outcome.receiver is none
}

test "a touch that's canceled as it turns into a pan doesn't dismiss the overlay that it began in" {
  var stack = nested(popover)
  stack.set_policy(each("dialog", "menu", "color"), tooltip)
  _ = stack.press(in_color)
  stack.cancel()
  for point in [in_color, in_menu, in_dialog, nowhere] { expect stack.scroll(point).closed == [] }
}

test "the next touch can dismiss what a canceled one began in" {
  var stack = nested(Policy { ..overlays.toast, outside_scroll: :close })
  _ = stack.press(in_dialog, 1)
  stack.cancel(1)
  _ = stack.press(nowhere, 2)
  stack.cancel(2)
  expect stack.scroll(nowhere).closed == ["dialog"]
}

test "a canceled touch spares only what it began in, and not a later overlay of that name" {
  var stack = nested(popover)
  _ = stack.press(in_color)
  stack.cancel()
  _ = stack.close("color")
  for name in ["color", "tip"] {
    stack.open(Overlay { name, parent: "menu", policy: tooltip })
  }

  expect stack.scroll(nowhere).closed == ["tip", "color"]
}

test "a scroll that a menu's lock stops still closes the menu's tooltip" {
  var stack = Stack.new()
  stack.open(Overlay { name: "list", regions: [Rect(100.0, 100.0, 200.0, 200.0)], policy: menu })
  stack.open(Overlay { name: "tip", parent: "list", policy: tooltip })
  outside = stack.scroll(nowhere)
  expect outside.closed == ["tip"] and outside.receiver is none and outside.scroll_locked == [:page]
  inside = stack.scroll(Point(150.0, 150.0))
  expect inside.closed == [] and inside.receiver == :overlay("list")
}
