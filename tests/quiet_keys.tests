// The keystrokes that are for the focused control, and not for the overlays.

import overlays { Focus, Keystroke, Outcome, Overlay, Stack, dialog, tooltip }

// This is how README.md says to pass a key that the control needs.
fn quiet(edit stack: Stack, _key: Keystroke, is_repeat: Bool = false) -> Outcome {
  stack.key(:other, is_repeat)
}

test "a quiet keystroke hides no tooltip, and raises no objection" {
  var stack = Stack.new()
  _ = stack.move_focus(Focus(:page, "city"))
  for name in ["tip", "format"] { stack.open(Overlay { name, policy: tooltip }) }
  for key in Keystroke.all {
    outcome = quiet(edit stack, key)
    expect outcome.closed == [] and outcome.reaches_page()
  }

  escaped = stack.key(:escape)
  expect escaped.closed == ["format"] and escaped.receiver is none

  stack.set_unsaved_work("tip", true)
  typed = quiet(edit stack, :other)
  expect typed.objectors == [] and typed.reaches_page()
}

test "a quiet repeat reaches the focus's layer, unless an overlay took the key" {
  key = each(Keystroke.escape, Keystroke.back)
  var stack = Stack.new()
  _ = stack.move_focus(Focus(:page, "search"))
  stack.open(Overlay { name: "find", policy: dialog })
  for is_repeat in [false, true] {
    outcome = quiet(edit stack, key, is_repeat)
    expect outcome.closed == [] and outcome.receiver == :overlay("find")
  }

  expect stack.key(key).closed == ["find"]
  expect quiet(edit stack, key, is_repeat: true).receiver is none
  for is_repeat in [false, true] { expect quiet(edit stack, key, is_repeat).reaches_page() }
}
