// The moves of the focus that the caller passes in.

import overlays { Focus, Overlay, Point, Policy, Rect, Stack, dialog, drawer, menu, popover, toast }
import ./scene { in_dialog, in_menu, nested, nowhere }

test "each Escape closes one overlay, and returns to the control that opened it" {
  var stack = Stack.new()
  _ = stack.move_focus(Focus(:page, "edit"))
  stack.open(Overlay { name: "form", policy: dialog })
  expect stack.focus() == Focus(:overlay("form"))
  _ = stack.move_focus(Focus(:overlay("form"), "style"))
  stack.open(Overlay { name: "styles", parent: "form", policy: menu })
  _ = stack.move_focus(Focus(:overlay("styles"), "color"))
  stack.open(Overlay { name: "colors", parent: "styles" })
  expect stack.key(:other).receiver == :overlay("colors")

  outcomes = [stack.key(:escape), stack.key(:escape), stack.key(:escape)]
  expect outcomes.map(outcome => outcome.closed) == [["colors"], ["styles"], ["form"]]
  expect outcomes.map(outcome => outcome.focus)
    == [Focus(:overlay("styles"), "color"), Focus(:overlay("form"), "style"), Focus(:page, "edit")]
}

test "the focus returns past a menu that has closed, whose name then remembers nothing" {
  var stack = Stack.new()
  _ = stack.move_focus(Focus(:page, "file"))
  stack.open(Overlay { name: "files", policy: menu })
  _ = stack.move_focus(Focus(:overlay("files"), "rename"))
  stack.open(Overlay { name: "ask", policy: dialog })
  expect stack.close("files").focus == Focus(:overlay("ask"))
  escaped = stack.key(:escape)
  expect escaped.closed == ["ask"] and escaped.focus == Focus(:page, "file")
  stack.open(Overlay { name: "files", policy: menu })
  expect stack.focus() == Focus(:overlay("files"))
}

test "suggestions close when the focus leaves their field, unless the move is quiet" {
  var stack = Stack.new()
  _ = stack.move_focus(Focus(:page, "city"))
  stack.open(Overlay { name: "hints", policy: Policy { ..popover, takes_focus: false } })
  expect stack.key(:other).reaches_page()
  stack.open(Overlay { name: "help" })
  escaped = stack.key(:escape)
  expect escaped.closed == ["help"] and escaped.focus == Focus(:page, "city")

  stayed = stack.move_focus(Focus(:page, "city"))
  expect stayed.closed == [] and stayed.reaches_page()
  quiet = stack.move_focus(Focus(:page, "zip"), is_quiet: true)
  expect quiet.closed == [] and quiet.reaches_page() and quiet.focus == Focus(:page, "zip")
  left = stack.move_focus(Focus(:page, "phone"))
  expect left.closed == ["hints"] and left.reaches_page()
}

test "a move spares what a pointer is down in, until the release" {
  var stack = Stack.new()
  stack.open(Overlay { name: "colors", regions: [Rect(100.0, 100.0, 200.0, 200.0)] })
  _ = stack.press(Point(150.0, 150.0))
  moved = stack.move_focus(Focus(:page, "canvas"))
  expect moved.closed == [] and moved.reaches_page()
  released = stack.release(nowhere)
  expect released.closed == [] and released.receiver == :overlay("colors")
  expect released.focus == Focus(:page, "canvas")
  expect stack.move_focus(Focus(:page, "title")).closed == ["colors"]
}

test "a move ignores a canceled press, but not another pointer that's still down" {
  var stack = nested(popover)
  for name in ["dialog", "menu", "color"] {
    stack.set_policy(name, Policy { ..popover, outside_press: :ignore })
  }

  _ = stack.press(in_menu, 1)
  _ = stack.press(in_dialog, 2)
  stack.cancel(1)
  expect stack.move_focus(Focus(:page, "canvas")).closed == ["color", "menu"]
  stack.cancel(2)
  expect stack.move_focus(Focus(:page, "title")).closed == ["dialog"]
}

test "a toast that turns modal takes the focus, and keeps it until it closes" {
  var stack = Stack.new()
  stack.open(Overlay { name: "cart", policy: drawer })
  _ = stack.move_focus(Focus(:overlay("cart"), "pay"))
  stack.open(Overlay { name: "alert", policy: toast })
  stack.set_policy("alert", Policy { ..toast, is_modal: true })
  expect stack.focus() == Focus(:overlay("alert"))
  stack.set_policy("alert", toast)
  expect stack.focus() == Focus(:overlay("alert"))
  expect stack.close("alert").focus == Focus(:overlay("cart"), "pay")
}

test "a move that's refused or fails changes nothing, even if it's quiet" {
  is_quiet = each(false, true)
  var stack = nested(popover)
  stack.set_policy("menu", dialog)
  refused = stack.move_focus(each(Focus(:page, "x"), Focus(:overlay("dialog"), "x")), is_quiet)
  expect refused.closed == [] and refused.receiver is none
  expect stack.move_focus(Focus(:overlay("gone")), is_quiet) fails :not_open("gone")
  expect stack.focus() == Focus(:overlay("color"))
  expect stack.close("menu").focus == Focus(:overlay("dialog"))
  expect stack.close("dialog").focus == Focus(:page)
}

test "a move that meets an objection isn't made, though the focus's own layer may close" {
  var stack = nested(popover)
  stack.set_unsaved_work("menu", true)
  outcome = stack.move_focus(Focus(:page, "title"))
  expect outcome.closed == ["color"] and outcome.receiver is none
  expect outcome.objectors == ["menu"] and outcome.kept_open == ["menu", "dialog"]
  expect outcome.focus == Focus(:overlay("menu"))
  expect stack.discard("dialog").focus == Focus(:page)
}

test "a move with no control makes its layer forget the last one" {
  var stack = Stack.new()
  _ = stack.move_focus(Focus(:page, "title"))
  _ = stack.move_focus(Focus(:page))
  stack.open(Overlay { name: "help" })
  expect stack.close("help").focus == Focus(:page)
}

test "a move that closes the focus's layer gives it to no other on the way" {
  var stack = Stack.new()
  stack.open(Overlay { name: "alert", policy: toast })
  stack.open(Overlay { name: "mail", policy: toast })
  stack.open(Overlay { name: "help" })
  stack.set_policy("alert", Policy { ..toast, is_modal: true })
  expect stack.move_focus(Focus(:overlay("mail"))).closed == ["help"]
  stack.set_policy("alert", toast)
  expect stack.close("mail").focus == Focus(:page)
}
