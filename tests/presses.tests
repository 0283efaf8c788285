// What a press or a click is outside, and what that closes.

import overlays { Overlay, Point, Rect, Stack, dialog, drawer, popover }
import ./scene { Click, around, click, in_color, in_dialog, in_menu, in_toast, nested, nowhere }

test "a press in a popup is inside everything that the popup belongs to" {
  var stack = nested(dialog)
  outcome = stack.press(in_color)
  expect outcome.closed == [] and outcome.receiver == :overlay("color")
  expect not outcome.reaches_page()
}

test "a press in a dialog closes its popups, and goes on to the dialog" {
  var stack = nested(dialog)
  outcome = stack.press(in_dialog)
  expect outcome.closed == ["color", "menu"] and outcome.receiver == :overlay("dialog")
}

test "a press doesn't reach or dismiss what's behind a modal" {
  var stack = nested(popover)
  stack.open(Overlay {
    name: "confirm",
    parent: "color",
    policy: overlays.Policy { is_modal: true },
  })

  outcome = stack.press(in_dialog)
  expect outcome.closed == ["confirm"] and outcome.receiver is none
}

test "a press on a toast closes popups, but not the modal below" {
  var stack = nested(overlays.Policy { is_modal: true })
  stack.open(Overlay { name: "toast", regions: around(in_toast), policy: overlays.toast })
  outcome = stack.press(in_toast)
  expect outcome.closed == ["color", "menu"] and outcome.receiver == :overlay("toast")
}

test "a child that ignores presses still closes with its parent" {
  var stack = nested(popover)
  stack.set_policy("color", overlays.toast)
  expect stack.press(in_menu).closed == []
  expect stack.press(in_dialog).closed == ["color", "menu"]
}

test "where overlays overlap, the press is in the top one" {
  var stack = nested(popover)
  stack.open(Overlay { name: "other", regions: around(in_menu) })
  expect stack.press(in_menu).closed == ["color", "menu", "dialog"]
}

test "a click on the backdrop closes the popups at its press, and the dialog at its release" {
  var stack = nested(dialog)
  Click { pressed, released } = click(edit stack, nowhere)
  expect pressed.closed == ["color", "menu"] and pressed.receiver is none
  expect released.closed == ["dialog"] and released.receiver is none
  expect released.interactive == [:page] and released.scroll_locked == []
}

test "a click outside a drawer closes it, and the page gets both halves" {
  var stack = nested(drawer)
  Click { pressed, released } = click(edit stack, nowhere)
  expect pressed.reaches_page()
  expect released.closed == ["dialog"] and released.reaches_page()
}

test "a release with no press closes nothing, and reaches the layer under it" {
  var stack = Stack.new()
  stack.open(Overlay { name: "form", regions: [Rect(100.0, 100.0, 400.0, 300.0)], policy: dialog })
  stack.open(Overlay { name: "pick", parent: "form", regions: [Rect(200.0, 200.0, 100.0, 100.0)] })
  in_form = stack.release(Point(110.0, 110.0))
  expect in_form.closed == [] and in_form.receiver == :overlay("form")
  on_backdrop = stack.release(nowhere)
  expect on_backdrop.closed == [] and on_backdrop.receiver is none
}
