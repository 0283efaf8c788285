// The overlays that close on an outside key.

import overlays {
  Focus, Keystroke, Overlay, Point, Policy, Rect, Stack, dialog, popover, toast, tooltip,
}

const shy_toast: Policy = Policy { ..toast, closes_on_outside_key: true }

test "a letter closes the tooltips, and leaves the suggestions and the focus alone" {
  var stack = Stack.new()
  _ = stack.move_focus(Focus(:page, "city"))
  stack.open(Overlay { name: "hints", policy: Policy { ..popover, takes_focus: false } })
  for name in ["tip", "format"] { stack.open(Overlay { name, policy: tooltip }) }

  typed = stack.key(:other)
  expect typed.closed == ["format", "tip"] and typed.reaches_page()
  expect typed.focus == Focus(:page, "city")
  expect stack.key(:other).closed == [] and stack.is_open("hints")
}

test "a repeat closes nothing" {
  var stack = Stack.new()
  expect stack.key(:other).reaches_page()
  stack.open(Overlay { name: "tip", policy: tooltip })
  held = stack.key(:other, is_repeat: true)
  expect held.closed == [] and held.reaches_page()
  typed = stack.key(:other)
  expect typed.closed == ["tip"] and typed.reaches_page()
}

test "typing in a tooltip's child keeps both open, and typing elsewhere closes both" {
  var stack = Stack.new()
  stack.open(Overlay { name: "card", policy: tooltip })
  stack.open(Overlay { name: "reply", parent: "card" })
  inside = stack.key(:other)
  expect inside.closed == [] and inside.receiver == :overlay("reply")

  _ = stack.move_focus(Focus(:page, "search"), is_quiet: true)
  outside = stack.key(:other)
  expect outside.closed == ["reply", "card"] and outside.reaches_page()
}

test "a letter closes neither a modal nor what's behind one" {
  var stack = Stack.new()
  stack.open(Overlay { name: "old", policy: tooltip })
  stack.open(Overlay { name: "form", policy: dialog })
  stack.open(Overlay { name: "tip", parent: "form", policy: tooltip })
  in_form = stack.key(:other)
  expect in_form.closed == ["tip"] and in_form.receiver == :overlay("form")

  stack.open(Overlay { name: "alert", policy: Policy { ..dialog, closes_on_outside_key: true } })
  stack.open(Overlay { name: "mail", policy: toast })
  _ = stack.move_focus(Focus(:overlay("mail")))
  in_mail = stack.key(:other)
  expect in_mail.closed == [] and in_mail.receiver == :overlay("mail")
}

test "unsaved work objects to a letter, but not to its repeats, and other tooltips still close" {
  var stack = Stack.new()
  stack.open(Overlay { name: "card", policy: tooltip })
  stack.open(Overlay { name: "draft", parent: "card", policy: toast, has_unsaved_work: true })
  stack.open(Overlay { name: "tip", policy: tooltip })
  typed = stack.key(:other)
  expect typed.closed == ["tip"] and typed.receiver is none
  expect typed.objectors == ["draft"] and typed.kept_open == ["draft", "card"]

  held = stack.key(:other, is_repeat: true)
  expect held.closed == [] and held.objectors == [] and held.reaches_page()
}

test "a letter closes a tooltip that a pointer is down in, or was canceled in" {
  var stack = Stack.new()
  stack.open(Overlay { name: "tip", regions: [Rect(100.0, 100.0, 200.0, 50.0)], policy: tooltip })
  in_tip = Point(150.0, 120.0)
  _ = stack.press(in_tip)
  is_canceled = each(false, true)
  if is_canceled { stack.cancel() }
  typed = stack.key(:other)
  expect typed.closed == ["tip"] and typed.reaches_page()

  if not is_canceled {
    released = stack.release(in_tip)
    expect released.closed == [] and released.receiver is none
  }
}

test "an Escape is used up by a tooltip that takes it, but not by a toast that it dismisses" {
  key = each(Keystroke.escape, Keystroke.back)
  var stack = Stack.new()
  stack.open(Overlay { name: "tip", policy: tooltip })
  taken = stack.key(key)
  expect taken.closed == ["tip"] and taken.receiver is none
  expect stack.key(key, is_repeat: true).receiver is none

  stack.open(Overlay { name: "saved", policy: shy_toast })
  passed = stack.key(key)
  expect passed.closed == ["saved"] and passed.reaches_page()
  expect stack.key(key, is_repeat: true).reaches_page()
}

test "an Escape that closes the overlay that takes it closes no other" {
  key = each(Keystroke.escape, Keystroke.back)
  var stack = Stack.new()
  for name in ["tip", "format"] { stack.open(Overlay { name, policy: tooltip }) }
  stack.open(Overlay { name: "picker" })
  stack.open(Overlay { name: "saved", policy: shy_toast })
  for name in ["picker", "format", "tip"] {
    outcome = stack.key(key)
    expect outcome.closed == [name] and outcome.receiver is none
  }

  expect stack.key(key).closed == ["saved"]
}

test "Escapes that no overlay takes close one each, from the top down, and reach the page" {
  key = each(Keystroke.escape, Keystroke.back)
  var stack = Stack.new()
  for name in ["saved", "synced"] { stack.open(Overlay { name, policy: shy_toast }) }
  stack.open(Overlay { name: "details", parent: "saved", policy: toast })
  for name in ["details", "synced", "saved"] {
    outcome = stack.key(key)
    expect outcome.closed == [name] and outcome.reaches_page()
    expect stack.key(key, is_repeat: true).closed == []
  }
}

test "an Escape that meets unsaved work still closes one overlay" {
  var stack = Stack.new()
  for name in ["tip", "format"] { stack.open(Overlay { name, policy: tooltip }) }
  stack.open(Overlay { name: "note", has_unsaved_work: true })
  for name in ["format", "tip"] {
    outcome = stack.key(:escape)
    expect outcome.closed == [name] and outcome.receiver is none
    expect outcome.objectors == ["note"] and outcome.kept_open == ["note"]
  }
}

test "what an Escape would close objects in the same outcome, and doesn't take its repeats" {
  var stack = Stack.new()
  stack.open(Overlay { name: "card", policy: shy_toast })
  stack.open(Overlay { name: "draft", parent: "card", policy: toast, has_unsaved_work: true })
  stack.open(Overlay { name: "tip", policy: tooltip })
  outcomes = [stack.key(:escape), stack.key(:escape)]
  expect outcomes.map(outcome => outcome.closed) == [["tip"], []]
  for outcome in outcomes {
    expect outcome.objectors == ["draft"] and outcome.kept_open == ["draft", "card"]
    expect outcome.receiver is none
  }

  expect stack.key(:escape, is_repeat: true).reaches_page()
}

test "an Escape is judged before it closes a modal or moves the focus" {
  var stack = Stack.new()
  stack.open(Overlay { name: "card", policy: shy_toast, has_unsaved_work: true })
  if each(true, false) {
    stack.open(Overlay { name: "top", policy: dialog })
  } else {
    stack.open(Overlay { name: "top", parent: "card" })
  }

  outcome = stack.key(:escape)
  expect outcome.closed == ["top"] and outcome.objectors == [] and outcome.focus == Focus(:page)
}
