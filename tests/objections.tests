// How unsaved work objects to the program's closures, and to presses and clicks.

import overlays { Overlay, Stack, dialog, drawer, popover }
import ./scene { Click, click, nested, nowhere }

test "unsaved work keeps an overlay and its ancestors open, until it's saved" {
  var stack = nested(dialog)
  stack.set_unsaved_work("menu", true)
  refused = stack.close("dialog")
  expect refused.closed == [] and refused.objectors == ["menu"]
  expect refused.kept_open == ["color", "menu", "dialog"]

  stack.set_unsaved_work("menu", false)
  expect stack.close("dialog").closed == ["color", "menu", "dialog"]
  expect stack.set_unsaved_work("menu", true) fails :not_open("menu")
}

test "a parent's unsaved work doesn't keep its children open" {
  var stack = nested(dialog)
  stack.set_unsaved_work("dialog", true)
  outcome = stack.close("menu")
  expect outcome.closed == ["color", "menu"] and outcome.objectors == []
}

test "discarding overrules an objection" {
  var stack = nested(dialog)
  stack.set_unsaved_work("color", true)
  expect stack.discard("menu").closed == ["color", "menu"]
}

test "an objection swallows the press, and overlays with nothing to lose still close" {
  var stack = nested(popover)
  stack.set_unsaved_work("menu", true)
  outcome = stack.press(nowhere)
  expect outcome.closed == ["color"] and outcome.receiver is none
  expect outcome.objectors == ["menu"] and outcome.kept_open == ["menu", "dialog"]
}

test "one click raises an objection only once, and none of it reaches the page" {
  var stack = nested(drawer)
  unsaved = each("dialog", "color")
  stack.set_unsaved_work(unsaved, true)
  Click { pressed, released } = click(edit stack, nowhere)
  expect pressed.objectors + released.objectors == [unsaved]
  expect pressed.receiver is none and released.receiver is none and stack.is_open(unsaved)
}

test "a dialog's unsaved work objects to a click on the backdrop, even if its popup's does too" {
  var stack = nested(each(popover, drawer, dialog))
  for name in ["dialog", "color"] { stack.set_unsaved_work(name, true) }
  Click { pressed, released } = click(edit stack, nowhere)
  expect pressed.objectors + released.objectors == ["color", "dialog"]
}

test "one click's objections all come together, and a drawer with no work waits for the release" {
  var stack = Stack.new()
  stack.open(Overlay { name: "notes", policy: drawer, has_unsaved_work: true })
  stack.open(Overlay { name: "help", policy: drawer })
  stack.open(Overlay { name: "rename", has_unsaved_work: true })
  Click { pressed, released } = click(edit stack, nowhere)
  expect pressed.closed == [] and pressed.objectors == ["rename", "notes"]
  expect released.closed == ["help"] and released.objectors == []
}
