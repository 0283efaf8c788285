// One pointer's press or release while another is down, as a second finger or a right click leaves
// it.

import overlays { Overlay, Point, Policy, Rect, Stack, dialog, drawer, popover, tooltip }
import ./scene { Click, click, in_color, in_menu, nested, nowhere }

test "a second finger dismisses what the first is dragging in, whose release then reaches nobody" {
  var stack = nested(dialog)
  _ = stack.press(in_menu, 1)
  second = click(edit stack, nowhere, 2)
  expect second.pressed.closed == ["menu"] and second.released.closed == ["dialog"]
  released = stack.release(nowhere, 1)
  expect released.closed == [] and released.receiver is none
}

test "unsaved work that one finger is down in objects to another's press, and swallows it" {
  var stack = nested(popover)
  stack.set_unsaved_work("menu", true)
  _ = stack.press(in_color, 1)
  outcome = stack.press(nowhere, 2)
  expect outcome.closed == ["color"] and outcome.objectors == ["menu"] and outcome.receiver is none
}

test "a pointer that's down in a tooltip spares it from a scroll, but not from another's press" {
  var stack = Stack.new()
  stack.open(Overlay { name: "tip", regions: [Rect(100.0, 100.0, 200.0, 200.0)], policy: tooltip })
  _ = stack.press(Point(150.0, 150.0), 1)
  scrolled = stack.scroll(nowhere)
  expect scrolled.closed == [] and scrolled.reaches_page()
  pressed = stack.press(nowhere)
  expect pressed.closed == ["tip"] and pressed.reaches_page()
}

test "a touch that's canceled in a drawer doesn't spare it from another pointer's release" {
  var stack = Stack.new()
  stack.open(Overlay { name: "shelf", regions: [Rect(100.0, 100.0, 200.0, 200.0)], policy: drawer })
  _ = stack.press(Point(150.0, 150.0), 1)
  _ = stack.press(nowhere)
  stack.cancel(1)
  released = stack.release(nowhere)
  expect released.closed == ["shelf"] and released.reaches_page()
}

// The system's menu keeps the release of a right click.
fn right_clicked(policy: Policy) -> Stack {
  var stack = Stack.new()
  stack.open(Overlay { name: "form", regions: [Rect(100.0, 100.0, 400.0, 300.0)], policy })
  _ = stack.press(Point(150.0, 150.0), 2)
  stack
}

test "a click on the backdrop closes a dialog after a right click in it" {
  var stack = right_clicked(dialog)
  Click { pressed, released } = click(edit stack, nowhere)
  expect pressed.closed == [] and released.closed == ["form"]
  expect stack.release(Point(150.0, 150.0), 2).receiver is none
}

test "a dialog's unsaved work objects to a click on the backdrop after a right click in it" {
  var stack = right_clicked(dialog)
  stack.set_unsaved_work("form", true)
  Click { pressed, released } = click(edit stack, nowhere)
  expect pressed.objectors == []
  expect released.closed == [] and released.objectors == ["form"] and released.kept_open == ["form"]
}

test "the first outside click closes a menu after a right click in it" {
  var stack = right_clicked(overlays.menu)
  pressed = stack.press(nowhere)
  expect pressed.closed == ["form"] and pressed.receiver is none and pressed.scroll_locked == []
}
