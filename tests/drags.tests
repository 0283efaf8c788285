// A press and its release, when the pointer moves or something happens between them.

import overlays { Overlay, Point, Policy, Rect, Stack, dialog, drawer, popover, tooltip }
import ./scene { Click, around, click, in_color, in_dialog, in_menu, nested, nowhere }

test "a drag out of a popup dismisses neither it nor what it belongs to" {
  var stack = nested(each(popover, drawer, dialog))
  stack.set_policy("color", each(popover, drawer))
  expect stack.press(in_color).closed == []
  released = stack.release(nowhere)
  expect released.closed == [] and released.receiver == :overlay("color")
}

test "a dialog that's dragged by its title bar stays open, even if it lags behind the pointer" {
  var stack = nested(Policy { ..each(popover, drawer, dialog), outside_scroll: :close })
  _ = stack.press(in_dialog)
  stack.set_regions("dialog", around(in_menu))
  stack.open(Overlay { name: "guides", policy: overlays.toast })
  stack.set_regions("dialog", around(in_color))
  expect stack.scroll(nowhere).closed == []
  released = stack.release(nowhere)
  expect released.closed == [] and released.receiver == :overlay("dialog")
}

test "an open that's refused doesn't end a drag in the overlay of that name" {
  var stack = nested(popover)
  stack.set_policy("color", tooltip)
  _ = stack.press(in_color)
  expect stack.open(Overlay { name: "color" }) fails :already_open("color")
  expect stack.scroll(nowhere).closed == []
  expect stack.release(nowhere).receiver == :overlay("color")
}

test "a drag still spares the dialog if the popup that it began in has closed" {
  var stack = nested(dialog)
  _ = stack.press(in_color)
  expect stack.key(:escape).closed == ["color"]
  released = stack.release(nowhere)
  expect released.closed == [] and released.receiver is none
}

test "a press that's dragged back in, or canceled, doesn't close a dialog" {
  var stack = nested(dialog)
  _ = stack.press(nowhere)
  if each(true, false) { expect stack.release(in_dialog).closed == [] } else { stack.cancel() }
  expect stack.release(nowhere).closed == [] and stack.is_open("dialog")
}

test "a lost release doesn't make an overlay stick" {
  var stack = nested(popover)
  _ = stack.press(in_color)
  expect stack.press(nowhere).closed == ["color", "menu", "dialog"]
}

test "the release of the press that opened a dialog doesn't close it" {
  var stack = Stack.new()
  expect stack.press(nowhere).reaches_page()
  stack.open(Overlay { name: "dialog", regions: around(in_dialog), policy: dialog })
  released = stack.release(nowhere)
  expect released.closed == [] and released.receiver is none
}

test "an overlay that's opened again during a press isn't the one that the press fell outside" {
  var stack = nested(dialog)
  _ = stack.press(nowhere)
  _ = stack.close("dialog")
  stack.open(Overlay { name: "dialog", policy: dialog })
  expect stack.release(nowhere).closed == []
}

test "a release closes only what had a policy of waiting for it at the press, and still has" {
  var stack = Stack.new()
  stack.open(Overlay { name: "cart", policy: drawer })
  stack.open(Overlay { name: "mail", policy: overlays.toast })
  _ = stack.press(nowhere)
  stack.set_policy("cart", overlays.toast)
  stack.set_policy("mail", drawer)
  first = stack.release(nowhere)
  expect first.closed == [] and first.reaches_page()

  Click { pressed, released } = click(edit stack, nowhere)
  expect pressed.closed == [] and released.closed == ["mail"]
  expect pressed.reaches_page() and released.reaches_page()
}

test "an overlay that's opened again during a press doesn't get that press's release" {
  var stack = Stack.new()
  pick = Overlay { name: "pick", regions: [Rect(100.0, 100.0, 200.0, 200.0)] }
  in_pick = Point(150.0, 150.0)
  stack.open(pick)
  _ = stack.press(in_pick)
  _ = stack.close("pick")
  stack.open(pick)
  first = stack.release(in_pick)
  expect first.closed == [] and first.receiver is none

  Click { pressed, released } = click(edit stack, in_pick)
  expect pressed.receiver == :overlay("pick") and released.receiver == :overlay("pick")
}
