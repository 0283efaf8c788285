// The closures that the program asks for.

import overlays { Overlay, dialog }
import ./scene { nested }

test "children close before their parents, and other overlays stay" {
  var stack = nested(dialog)
  stack.open(Overlay { name: "toast" })
  stack.open(Overlay { name: "tip", parent: "dialog" })
  expect stack.discard("dialog").closed == ["tip", "color", "menu", "dialog"]
  expect stack.is_open("toast") and not stack.is_open("color")
}

test "an overlay closes only once, and its name can be used again" {
  var stack = nested(dialog)
  expect stack.discard("color").closed == ["color"]
  expect stack.discard("color").closed == []
  stack.open(Overlay { name: "color" })
  expect stack.discard("dialog").closed == ["menu", "dialog"]
}
