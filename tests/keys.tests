// Which overlay takes a key, and who gets one that none takes.

import overlays { Overlay, Policy, Stack }
import ./scene { dialog_with_menu }

test "each Escape or back closes one overlay, and only then reaches the page" {
  key = each(overlays.Keystroke.escape, overlays.Keystroke.back)
  var stack = dialog_with_menu()
  for name in ["menu", "dialog"] {
    outcome = stack.key(key)
    expect outcome.closed == [name] and outcome.receiver is none
  }

  expect stack.key(key).reaches_page()
  expect stack.key(key, is_repeat: true).reaches_page()
}

test "holding Escape down closes nothing more, and doesn't leak to the page" {
  var stack = dialog_with_menu()
  for name in ["menu", "dialog"] {
    expect stack.key(:escape).closed == [name]
    held = stack.key(:escape, is_repeat: true)
    expect held.closed == [] and held.receiver is none
  }
}

test "Escape and back pass over a toast" {
  var stack = dialog_with_menu()
  stack.open(Overlay { name: "toast", policy: overlays.toast })
  expect stack.key(each(overlays.Keystroke.escape, overlays.Keystroke.back)).closed == ["menu"]
}

test "a modal that ignores Escape shields what's behind it" {
  var stack = dialog_with_menu()
  stack.open(Overlay {
    name: "busy",
    policy: Policy { ..overlays.dialog, closes_on_escape: false },
  })

  outcome = stack.key(:escape)
  expect outcome.closed == [] and outcome.receiver == :overlay("busy")
  expect stack.key(:back).closed == ["busy"]
}

test "Escape closes its overlay's topmost descendant, of any generation and whatever its policy" {
  var stack = dialog_with_menu()
  for (name, parent) in [
    ("pinned", "menu"),
    ("status", "menu"),
    ("hint", "pinned"),
    ("saved", "dialog"),
  ] {
    stack.open(Overlay { name, parent, policy: overlays.toast })
  }

  for name in ["hint", "status", "pinned", "menu", "saved", "dialog"] {
    outcome = stack.key(:escape)
    expect outcome.closed == [name] and outcome.receiver is none
  }
}

test "a dialog's unsaved work doesn't object to the Escape that closes its toast" {
  var stack = Stack.new()
  stack.open(Overlay { name: "form", policy: overlays.dialog, has_unsaved_work: true })
  stack.open(Overlay { name: "saved", parent: "form", policy: overlays.toast })
  outcome = stack.key(:escape)
  expect outcome.closed == ["saved"] and outcome.objectors == [] and outcome.kept_open == []
  expect stack.key(:escape).objectors == ["form"]
}

test "an objection uses the key up, and isn't repeated while it's held" {
  var stack = dialog_with_menu()
  stack.set_unsaved_work("menu", true)
  outcome = stack.key(:back)
  expect outcome.closed == [] and outcome.objectors == ["menu"] and outcome.receiver is none
  expect stack.key(:back, is_repeat: true).objectors == []
}

test "other keys close no dialog or popover, and reach the focus's layer" {
  var stack = dialog_with_menu()
  expect stack.key(:other).receiver == :overlay("menu")
  stack.set_policy("dialog", overlays.popover)
  expect stack.key(:other).receiver == :overlay("menu") and stack.overlays.size == 2
}

test "a key passes by an overlay that doesn't have the focus" {
  var stack = Stack.new()
  stack.open(Overlay { name: "tip", policy: overlays.tooltip })
  expect stack.key(:other).reaches_page()
  stack.open(Overlay { name: "form", policy: overlays.dialog })
  stack.open(Overlay { name: "hint", parent: "form", policy: overlays.tooltip })
  expect stack.key(:other).receiver == :overlay("form")
}

test "an Escape or back that no overlay takes reaches the focus's layer" {
  var stack = Stack.new()
  stack.open(Overlay { name: "pinned", policy: Policy { ..overlays.toast, takes_focus: true } })
  outcome = stack.key(each(overlays.Keystroke.escape, overlays.Keystroke.back))
  expect outcome.closed == [] and outcome.receiver == :overlay("pinned")
}

test "a tooltip doesn't leave its dialog deaf to Escape or back" {
  key = each(overlays.Keystroke.escape, overlays.Keystroke.back)
  var stack = dialog_with_menu()
  stack.open(Overlay { name: "tip", parent: "dialog", policy: overlays.tooltip })
  for name in ["tip", "menu", "dialog"] { expect stack.key(key).closed == [name] }
}

test "Escape and back close a dialog's toasts from the top down, and then the dialog" {
  var stack = Stack.new()
  stack.open(Overlay { name: "form", policy: overlays.dialog })
  for name in ["saved", "synced"] {
    stack.open(Overlay { name, parent: "form", policy: overlays.toast })
  }

  stack.open(Overlay { name: "mail", policy: overlays.toast })
  outcomes = [
    stack.key(:escape),
    stack.key(:escape, is_repeat: true),
    stack.key(:back),
    stack.key(:escape),
  ]

  expect outcomes.map(outcome => outcome.closed) == [["synced"], [], ["saved"], ["form"]]
  expect outcomes.all(outcome => outcome.receiver is none)
  expect stack.key(:escape).reaches_page() and stack.is_open("mail")
}

test "a toast's unsaved work objects to its dialog's Escape, unless a modal shields them" {
  var stack = Stack.new()
  stack.open(Overlay { name: "form", policy: overlays.dialog })
  stack.open(Overlay {
    name: "note",
    parent: "form",
    policy: overlays.toast,
    has_unsaved_work: true,
  })

  refused = stack.key(:escape)
  expect refused.closed == [] and refused.receiver is none
  expect refused.objectors == ["note"] and refused.kept_open == ["note"]

  stack.open(Overlay {
    name: "busy",
    parent: "form",
    policy: Policy { ..overlays.dialog, closes_on_escape: false },
  })

  shielded = stack.key(:escape)
  expect shielded.closed == []
    and shielded.objectors == []
    and shielded.receiver == :overlay("busy")
}

test "a letter that's typed while Escape is held gets through, and Escape's repeats still don't" {
  var stack = Stack.new()
  stack.open(Overlay { name: "form", policy: overlays.dialog })
  stack.open(Overlay { name: "pick", parent: "form" })
  expect stack.key(:escape).closed == ["pick"]
  expect stack.key(:other).receiver == :overlay("form")
  held = stack.key(:escape, is_repeat: true)
  expect held.closed == [] and held.receiver is none
  expect stack.key(:other, is_repeat: true).receiver == :overlay("form")
}
