// Opening an overlay, and changing one. The other tests are in tests/, by subject.

import ./tests/scene { nested }

test "a name can't be open twice, and a parent has to be open" {
  var stack = nested(dialog)
  expect stack.open(Overlay { name: "menu" }) fails :already_open("menu")
  expect stack.open(Overlay { name: "tip", parent: "help" }) fails :not_open("help")
  expect stack.open(Overlay { name: "tip", parent: "tip" }) fails :not_open("tip")
  expect stack.overlays.size == 3
}

expect "{Problem.already_open("menu")}" == `the overlay "menu" is already open`
expect "{Problem.not_open("menu")}" == `the overlay "menu" isn't open`

test "changing an overlay leaves its unsaved work marked" {
  var stack = nested(dialog)
  stack.set_unsaved_work("menu", true)
  stack.set_regions("menu", [Rect(0.0, 0.0, 1.0, 1.0)])
  stack.set_triggers("menu", [Trigger { rect: Rect(1.0, 0.0, 1.0, 1.0) }])
  stack.set_policy("menu", tooltip)
  expect stack.close("menu").objectors == ["menu"]
}

test "an overlay that isn't open can't be changed" {
  var stack = nested(dialog)
  expect stack.set_regions("tip", []) fails :not_open("tip")
  expect stack.set_triggers("tip", []) fails :not_open("tip")
  expect stack.set_policy("tip", toast) fails :not_open("tip")
  expect stack.overlays == nested(dialog).overlays
}
