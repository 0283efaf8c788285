import overlays { Overlay, Point, Policy, Rect, Stack, dialog, drawer, popover, tooltip }
import ./scene { Click, around, click, in_color, in_dialog, in_menu, nested, nowhere }

test "a click on the backdrop closes the popups at its press, and the dialog at its release" {
  var stack = nested(dialog)
  Click { pressed, released } = click(edit stack, nowhere)
  expect pressed.closed == ["color", "menu"] and pressed.receiver is none
  expect released.closed == ["dialog"] and released.receiver is none
  expect released.interactive == [:page] and released.scroll_locked == []
}

test "a click outside a drawer closes it, and the page gets both halves" {
  var stack = nested(drawer)
  Click { pressed, released } = click(edit stack, nowhere)
  expect pressed.reaches_page()
  expect released.closed == ["dialog"] and released.reaches_page()
}

test "a drag out of a popup dismisses neither it nor what it belongs to" {
  var stack = nested(each(popover, drawer, dialog))
  stack.set_policy("color", each(popover, drawer))
  expect stack.press(in_color).closed == []
  released = stack.release(nowhere)
  expect released.closed == [] and released.receiver == :overlay("color")
}

test "a dialog that's dragged by its title bar stays open, even if it lags behind the pointer" {
  var stack = nested(Policy { ..each(popover, drawer, dialog), outside_scroll: :close })
  _ = stack.press(in_dialog)
  stack.set_regions("dialog", around(in_menu))
  stack.open(Overlay { name: "guides", policy: overlays.toast })
  stack.set_regions("dialog", around(in_color))
  expect stack.scroll(nowhere).closed == []
  released = stack.release(nowhere)
  expect released.closed == [] and released.receiver == :overlay("dialog")
}

test "an open that's refused doesn't end a drag in the overlay of that name" {
  var stack = nested(popover)
  stack.set_policy("color", tooltip)
  _ = stack.press(in_color)
  expect stack.open(Overlay { name: "color" }) fails :already_open("color")
  expect stack.scroll(nowhere).closed == []
  expect stack.release(nowhere).receiver == :overlay("color")
}

test "a drag still spares the dialog if the popup that it began in has closed" {
  var stack = nested(dialog)
  _ = stack.press(in_color)
  expect stack.key(:escape).closed == ["color"]
  released = stack.release(nowhere)
  expect released.closed == [] and released.receiver is none
}

test "a press that's dragged back in, or canceled, doesn't close a dialog" {
  var stack = nested(dialog)
  _ = stack.press(nowhere)
  if each(true, false) { expect stack.release(in_dialog).closed == [] } else { stack.cancel() }
  expect stack.release(nowhere).closed == [] and stack.is_open("dialog")
}

test "a second finger dismisses what the first is dragging in, whose release then reaches nobody" {
  var stack = nested(dialog)
  _ = stack.press(in_menu, 1)
  second = click(edit stack, nowhere, 2)
  expect second.pressed.closed == ["menu"] and second.released.closed == ["dialog"]
  released = stack.release(nowhere, 1)
  expect released.closed == [] and released.receiver is none
}

test "a lost release doesn't make an overlay stick" {
  var stack = nested(popover)
  _ = stack.press(in_color)
  expect stack.press(nowhere).closed == ["color", "menu", "dialog"]
}

test "the release of the press that opened a dialog doesn't close it" {
  var stack = Stack.new()
  expect stack.press(nowhere).reaches_page()
  stack.open(Overlay { name: "dialog", regions: around(in_dialog), policy: dialog })
  released = stack.release(nowhere)
  expect released.closed == [] and released.receiver is none
}

test "an overlay that's opened again during a press isn't the one that the press fell outside" {
  var stack = nested(dialog)
  _ = stack.press(nowhere)
  _ = stack.close("dialog")
  stack.open(Overlay { name: "dialog", policy: dialog })
  expect stack.release(nowhere).closed == []
}

test "one click raises an objection only once, and none of it reaches the page" {
  var stack = nested(drawer)
  unsaved = each("dialog", "color")
  stack.set_unsaved_work(unsaved, true)
  Click { pressed, released } = click(edit stack, nowhere)
  expect pressed.objectors + released.objectors == [unsaved]
  expect pressed.receiver is none and released.receiver is none and stack.is_open(unsaved)
}

test "a dialog's unsaved work objects to a click on the backdrop, even if its popup's does too" {
  var stack = nested(each(popover, drawer, dialog))
  for name in ["dialog", "color"] { stack.set_unsaved_work(name, true) }
  Click { pressed, released } = click(edit stack, nowhere)
  expect pressed.objectors + released.objectors == ["color", "dialog"]
}

test "giving up a popup's work finishes the click on the backdrop that it objected to" {
  var stack = nested(each(popover, drawer, dialog))
  stack.set_unsaved_work("color", true)
  pressed = stack.press(nowhere)
  expect pressed.objectors == ["color"] and pressed.kept_open == ["color", "menu", "dialog"]

  // The program asks at once, so its question is in the way of the release.
  stack.open(Overlay { name: "confirm", policy: dialog })
  expect stack.release(nowhere).closed == []
  _ = stack.give_up(pressed)
  expect stack.close("confirm").interactive == [:page]
}

test "one click's objections all come together, and a drawer with no work waits for the release" {
  var stack = Stack.new()
  stack.open(Overlay { name: "notes", policy: drawer, has_unsaved_work: true })
  stack.open(Overlay { name: "help", policy: drawer })
  stack.open(Overlay { name: "rename", has_unsaved_work: true })
  Click { pressed, released } = click(edit stack, nowhere)
  expect pressed.closed == [] and pressed.objectors == ["rename", "notes"]
  expect released.closed == ["help"] and released.objectors == []
}

test "unsaved work that one finger is down in objects to another's press, and swallows it" {
  var stack = nested(popover)
  stack.set_unsaved_work("menu", true)
  _ = stack.press(in_color, 1)
  outcome = stack.press(nowhere, 2)
  expect outcome.closed == ["color"] and outcome.objectors == ["menu"] and outcome.receiver is none
}

// The system's menu keeps the release of a right click.
fn right_clicked(policy: Policy) -> Stack {
  var stack = Stack.new()
  stack.open(Overlay { name: "form", regions: [Rect(100.0, 100.0, 400.0, 300.0)], policy })
  _ = stack.press(Point(150.0, 150.0), 2)
  stack
}

test "a click on the backdrop closes a dialog after a right click in it" {
  var stack = right_clicked(dialog)
  Click { pressed, released } = click(edit stack, nowhere)
  expect pressed.closed == [] and released.closed == ["form"]
  expect stack.release(Point(150.0, 150.0), 2).receiver is none
}

test "a dialog's unsaved work objects to a click on the backdrop after a right click in it" {
  var stack = right_clicked(dialog)
  stack.set_unsaved_work("form", true)
  Click { pressed, released } = click(edit stack, nowhere)
  expect pressed.objectors == []
  expect released.closed == [] and released.objectors == ["form"] and released.kept_open == ["form"]
}

test "the first outside click closes a menu after a right click in it" {
  var stack = right_clicked(overlays.menu)
  pressed = stack.press(nowhere)
  expect pressed.closed == ["form"] and pressed.receiver is none and pressed.scroll_locked == []
}

test "a pointer that's down in a tooltip spares it from a scroll, but not from another's press" {
  var stack = Stack.new()
  stack.open(Overlay { name: "tip", regions: [Rect(100.0, 100.0, 200.0, 200.0)], policy: tooltip })
  _ = stack.press(Point(150.0, 150.0), 1)
  scrolled = stack.scroll(nowhere)
  expect scrolled.closed == [] and scrolled.reaches_page()
  pressed = stack.press(nowhere)
  expect pressed.closed == ["tip"] and pressed.reaches_page()
}

test "a touch that's canceled in a drawer doesn't spare it from another pointer's release" {
  var stack = Stack.new()
  stack.open(Overlay { name: "shelf", regions: [Rect(100.0, 100.0, 200.0, 200.0)], policy: drawer })
  _ = stack.press(Point(150.0, 150.0), 1)
  _ = stack.press(nowhere)
  stack.cancel(1)
  released = stack.release(nowhere)
  expect released.closed == ["shelf"] and released.reaches_page()
}

test "a release with no press closes nothing, and reaches the layer under it" {
  var stack = Stack.new()
  stack.open(Overlay { name: "form", regions: [Rect(100.0, 100.0, 400.0, 300.0)], policy: dialog })
  stack.open(Overlay { name: "pick", parent: "form", regions: [Rect(200.0, 200.0, 100.0, 100.0)] })
  in_form = stack.release(Point(110.0, 110.0))
  expect in_form.closed == [] and in_form.receiver == :overlay("form")
  on_backdrop = stack.release(nowhere)
  expect on_backdrop.closed == [] and on_backdrop.receiver is none
}

test "a release closes only what had a policy of waiting for it at the press, and still has" {
  var stack = Stack.new()
  stack.open(Overlay { name: "cart", policy: drawer })
  stack.open(Overlay { name: "mail", policy: overlays.toast })
  _ = stack.press(nowhere)
  stack.set_policy("cart", overlays.toast)
  stack.set_policy("mail", drawer)
  first = stack.release(nowhere)
  expect first.closed == [] and first.reaches_page()

  Click { pressed, released } = click(edit stack, nowhere)
  expect pressed.closed == [] and released.closed == ["mail"]
  expect pressed.reaches_page() and released.reaches_page()
}

test "an overlay that's opened again during a press doesn't get that press's release" {
  var stack = Stack.new()
  pick = Overlay { name: "pick", regions: [Rect(100.0, 100.0, 200.0, 200.0)] }
  in_pick = Point(150.0, 150.0)
  stack.open(pick)
  _ = stack.press(in_pick)
  _ = stack.close("pick")
  stack.open(pick)
  first = stack.release(in_pick)
  expect first.closed == [] and first.receiver is none

  Click { pressed, released } = click(edit stack, in_pick)
  expect pressed.receiver == :overlay("pick") and released.receiver == :overlay("pick")
}
