// The keystrokes that are for the focused control, and not for the overlays.

import overlays { Focus, Keystroke, Overlay, Stack, dialog, tooltip }

test "a quiet keystroke closes no tooltip, and raises no objection" {
  var stack = Stack.new()
  _ = stack.move_focus(Focus(:page, "city"))
  for name in ["tip", "format"] { stack.open(Overlay { name, policy: tooltip }) }
  for key in Keystroke.all {
    outcome = stack.key(key, is_quiet: true)
    expect outcome.closed == [] and outcome.reaches_page()
  }

  escaped = stack.key(:escape)
  expect escaped.closed == ["format"] and escaped.receiver is none

  stack.set_unsaved_work("tip", true)
  typed = stack.key(:other, is_quiet: true)
  expect typed.objectors == [] and typed.reaches_page()
}

test "a quiet repeat reaches the focus's layer, unless an overlay took the key" {
  key = each(Keystroke.escape, Keystroke.back)
  var stack = Stack.new()
  _ = stack.move_focus(Focus(:page, "search"))
  stack.open(Overlay { name: "find", policy: dialog })
  for is_repeat in [false, true] {
    outcome = stack.key(key, is_repeat, is_quiet: true)
    expect outcome.closed == [] and outcome.receiver == :overlay("find")
  }

  expect stack.key(key).closed == ["find"]
  expect stack.key(key, is_repeat: true, is_quiet: true).receiver is none
  for is_repeat in [false, true] {
    expect stack.key(key, is_repeat, is_quiet: true).reaches_page()
  }
}
