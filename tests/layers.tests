// Which layers take input, and which may scroll.

import overlays { Overlay, Stack, dialog, menu }
import ./scene { nested }

test "only the top modal and what's above it are interactive" {
  var stack = nested(dialog)
  expect stack.interactive() == [:overlay("dialog"), :overlay("menu"), :overlay("color")]
  stack.open(Overlay { name: "confirm", parent: "menu", policy: dialog })
  expect stack.interactive() == [:overlay("confirm")]
  expect stack.close("menu").interactive == [:overlay("dialog")]
  expect stack.close("dialog").interactive == [:page]
}

test "the page stays locked until the last overlay that locks it has closed" {
  var stack = nested(dialog)
  expect stack.scroll_locked() == [:page]
  stack.set_policy("menu", menu)
  expect stack.scroll_locked() == [:page, :overlay("dialog")]
  expect stack.close("menu").scroll_locked == [:page]
  expect stack.close("dialog").scroll_locked == []
}

test "a menu locks scrolling, but leaves the page interactive" {
  var stack = Stack.new()
  stack.open(Overlay { name: "menu", policy: menu })
  expect stack.scroll_locked() == [:page] and stack.interactive() == [:page, :overlay("menu")]
}
