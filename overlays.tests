import ./tests/scene { nested }

test "a name can't be open twice, and a parent has to be open" {
  var stack = nested(dialog)
  expect stack.open(Overlay { name: "menu" }) fails :already_open("menu")
  expect stack.open(Overlay { name: "tip", parent: "help" }) fails :not_open("help")
  expect stack.open(Overlay { name: "tip", parent: "tip" }) fails :not_open("tip")
  expect stack.overlays.size == 3
}

expect "{Problem.already_open("menu")}" == `the overlay "menu" is already open`
expect "{Problem.not_open("menu")}" == `the overlay "menu" isn't open`

test "children close before their parents, and other overlays stay" {
  var stack = nested(dialog)
  stack.open(Overlay { name: "toast" })
  stack.open(Overlay { name: "tip", parent: "dialog" })
  expect stack.discard("dialog").closed == ["tip", "color", "menu", "dialog"]
  expect stack.is_open("toast") and not stack.is_open("color")
}

test "an overlay closes only once, and its name can be used again" {
  var stack = nested(dialog)
  expect stack.discard("color").closed == ["color"]
  expect stack.discard("color").closed == []
  stack.open(Overlay { name: "color" })
  expect stack.discard("dialog").closed == ["menu", "dialog"]
}

test "unsaved work keeps an overlay and its ancestors open, until it's saved" {
  var stack = nested(dialog)
  stack.set_unsaved_work("menu", true)
  refused = stack.close("dialog")
  expect refused.closed == [] and refused.objectors == ["menu"]
  expect refused.kept_open == ["color", "menu", "dialog"]

  stack.set_unsaved_work("menu", false)
  expect stack.close("dialog").closed == ["color", "menu", "dialog"]
  expect stack.set_unsaved_work("menu", true) fails :not_open("menu")
}

test "changing an overlay leaves its unsaved work marked" {
  var stack = nested(dialog)
  stack.set_unsaved_work("menu", true)
  stack.set_regions("menu", [Rect(0.0, 0.0, 1.0, 1.0)])
  stack.set_triggers("menu", [Trigger { rect: Rect(1.0, 0.0, 1.0, 1.0) }])
  stack.set_policy("menu", tooltip)
  expect stack.close("menu").objectors == ["menu"]
}

test "an overlay that isn't open can't be changed" {
  var stack = nested(dialog)
  expect stack.set_regions("tip", []) fails :not_open("tip")
  expect stack.set_triggers("tip", []) fails :not_open("tip")
  expect stack.set_policy("tip", toast) fails :not_open("tip")
  expect stack.overlays == nested(dialog).overlays
}

test "a parent's unsaved work doesn't keep its children open" {
  var stack = nested(dialog)
  stack.set_unsaved_work("dialog", true)
  outcome = stack.close("menu")
  expect outcome.closed == ["color", "menu"] and outcome.objectors == []
}

test "discarding overrules an objection" {
  var stack = nested(dialog)
  stack.set_unsaved_work("color", true)
  expect stack.discard("menu").closed == ["color", "menu"]
}

test "only the top modal and what's above it are interactive" {
  var stack = nested(dialog)
  expect stack.interactive() == [:overlay("dialog"), :overlay("menu"), :overlay("color")]
  stack.open(Overlay { name: "confirm", parent: "menu", policy: dialog })
  expect stack.interactive() == [:overlay("confirm")]
  expect stack.close("menu").interactive == [:overlay("dialog")]
  expect stack.close("dialog").interactive == [:page]
}

test "the page stays locked until the last overlay that locks it has closed" {
  var stack = nested(dialog)
  expect stack.scroll_locked() == [:page]
  stack.set_policy("menu", menu)
  expect stack.scroll_locked() == [:page, :overlay("dialog")]
  expect stack.close("menu").scroll_locked == [:page]
  expect stack.close("dialog").scroll_locked == []
}

test "a menu locks scrolling, but leaves the page interactive" {
  var stack = Stack.new()
  stack.open(Overlay { name: "menu", policy: menu })
  expect stack.scroll_locked() == [:page] and stack.interactive() == [:page, :overlay("menu")]
}
