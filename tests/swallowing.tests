// Which presses `swallows_press` keeps from what they land on.

import overlays { Overlay, Point, Policy, Rect, Stack, Trigger, dialog, menu, popover, toast }
import ./scene { click, nested, nowhere }

const in_file: Point = Point(150.0, 250.0)

fn recent() -> Overlay {
  Overlay {
    name: "recent",
    parent: "file",
    regions: [Rect(300.0, 100.0, 200.0, 200.0)],
    triggers: [Trigger { rect: Rect(100.0, 100.0, 200.0, 30.0) }],
    policy: menu,
  }
}

fn file_with_recent() -> Stack {
  var stack = Stack.new()
  stack.open(Overlay { name: "file", regions: [Rect(100.0, 100.0, 200.0, 200.0)], policy: menu })
  stack.open(recent())
  stack
}

test "an outside press reaches the page, unless an overlay that it dismisses swallows it" {
  swallows = each(false, true)
  var stack = nested(popover)
  if swallows { stack.set_policy("menu", overlays.menu) }
  outcome = stack.press(nowhere)
  expect outcome.closed == ["color", "menu", "dialog"] and outcome.reaches_page() == not swallows
  expect stack.press(nowhere).reaches_page()
}

test "a click in a menu closes its submenu and reaches the menu, unless it's on the trigger" {
  var stack = file_with_recent()
  expect click(edit stack, in_file).effect() == (["recent"], :overlay("file"))
  stack.open(recent())
  expect click(edit stack, Point(150.0, 110.0)).effect() == (["recent"], none)
  stack.open(recent())
  expect click(edit stack, nowhere).effect() == (["recent", "file"], none)
}

test "a click reaches a menu from any depth, even if its submenus wait for the release" {
  var stack = file_with_recent()
  stack.set_policy("recent", each(menu, popover))
  policy = Policy { ..menu, outside_press: each(:close_on_press, :close_on_release) }
  stack.open(Overlay { name: "older", parent: "recent", policy })
  expect click(edit stack, in_file).effect() == (["older", "recent"], :overlay("file"))
}

test "a menu still swallows a click in its dialog, or in another menu of that dialog" {
  var stack = Stack.new()
  stack.open(Overlay { name: "form", regions: [Rect(100.0, 100.0, 400.0, 300.0)], policy: dialog })
  styles = Overlay {
    name: "styles",
    parent: "form",
    regions: [Rect(200.0, 200.0, 100.0, 100.0)],
    policy: menu,
  }

  stack.open(styles)
  expect click(edit stack, Point(110.0, 110.0)).effect() == (["styles"], none)
  stack.open(styles)
  stack.open(Overlay { name: "other", parent: "form", policy: menu })
  expect click(edit stack, Point(250.0, 250.0)).effect() == (["other"], none)
}

test "an objection or an unrelated menu still keeps a click from a submenu's parent" {
  var stack = file_with_recent()
  stack.set_unsaved_work("recent", true)
  expect click(edit stack, in_file).effect() == ([], none)
  stack.set_unsaved_work("recent", false)
  stack.open(Overlay { name: "edit", policy: menu })
  expect click(edit stack, in_file).effect() == (["edit", "recent"], none)
}

test "a submenu still swallows a click in another child of its parent" {
  var stack = file_with_recent()
  stack.open(Overlay {
    name: "preview",
    parent: "file",
    regions: [Rect(140.0, 240.0, 20.0, 20.0)],
    policy: each(menu, toast),
  })

  expect click(edit stack, in_file).effect() == (["recent"], none)
}
