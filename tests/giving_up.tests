// Giving up the work that objected in an earlier outcome.

import overlays { Focus, Overlay, Rect, Stack, dialog, drawer, popover, toast }
import ./scene { around, click, in_dialog, nested, nowhere }

test "work that becomes unsaved while the user is being asked isn't given up" {
  var stack = Stack.new()
  stack.open(Overlay {
    name: "form",
    regions: [Rect(100.0, 100.0, 400.0, 300.0)],
    policy: dialog,
    has_unsaved_work: true,
  })

  stack.open(Overlay { name: "upload", parent: "form", policy: toast })
  released = click(edit stack, nowhere).released
  expect released.objectors == ["form"] and released.kept_open == ["upload", "form"]

  stack.set_unsaved_work("upload", true)
  refused = stack.give_up(released)
  expect refused.closed == []
  expect refused.objectors == ["upload", "form"] and refused.kept_open == ["upload", "form"]
  expect stack.give_up(refused).closed == ["upload", "form"]
  again = stack.give_up(refused)
  expect again.closed == [] and again.objectors == []
}

test "giving up works behind the question, and a new child's work keeps its parent open" {
  var stack = Stack.new()
  for name in ["a", "b"] { stack.open(Overlay { name, has_unsaved_work: true }) }
  pressed = click(edit stack, nowhere).pressed
  expect pressed.objectors == ["b", "a"]

  stack.open(Overlay { name: "draft", parent: "a", policy: toast, has_unsaved_work: true })
  stack.open(Overlay { name: "ask", policy: dialog })
  outcome = stack.give_up(pressed)
  expect outcome.closed == ["b"] and outcome.receiver is none
  expect outcome.objectors == ["draft", "a"] and outcome.kept_open == ["draft", "a"]
  expect outcome.focus == Focus(:overlay("ask"))
  expect stack.overlays.filter(overlay => overlay.has_unsaved_work).size == 2
}

test "a question in a child of the objector can be clicked, and closes with it" {
  var stack = Stack.new()
  stack.open(Overlay { name: "note", has_unsaved_work: true })
  pressed = click(edit stack, nowhere).pressed
  stack.open(Overlay { name: "ask", parent: "note", regions: around(in_dialog) })
  answer = click(edit stack, in_dialog)
  for half in [answer.pressed, answer.released] {
    expect half.objectors == [] and half.receiver == :overlay("ask")
  }

  expect stack.give_up(pressed).closed == ["ask", "note"]
}

test "giving up goes by name, so it closes an objector that has been opened again" {
  var stack = Stack.new()
  note = Overlay { name: "note", has_unsaved_work: true }
  stack.open(note)
  refused = stack.key(:escape)
  _ = stack.discard("note")
  stack.open(note)
  expect stack.give_up(refused).closed == ["note"]
}

test "saving the work doesn't finish the move that it stopped, and giving up only closes" {
  var stack = Stack.new()
  _ = stack.move_focus(Focus(:page, "add"))
  stack.open(Overlay { name: "note", has_unsaved_work: true })
  moved = stack.move_focus(Focus(:page, "title"))
  expect moved.receiver is none and moved.objectors == ["note"]

  stack.set_unsaved_work("note", false)
  expect stack.is_open("note")
  outcome = stack.give_up(moved)
  expect outcome.closed == ["note"] and outcome.objectors == [] and outcome.receiver is none
  expect outcome.focus == Focus(:page, "add") and stack.focus() == outcome.focus
}

test "giving up a popup's work finishes the click on the backdrop that it objected to" {
  var stack = nested(each(popover, drawer, dialog))
  stack.set_unsaved_work("color", true)
  pressed = stack.press(nowhere)
  expect pressed.objectors == ["color"] and pressed.kept_open == ["color", "menu", "dialog"]

  // The program asks at once, so its question is in the way of the release.
  stack.open(Overlay { name: "confirm", policy: dialog })
  expect stack.release(nowhere).closed == []
  _ = stack.give_up(pressed)
  expect stack.close("confirm").interactive == [:page]
}
