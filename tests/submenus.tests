// The presses that a popup swallows, when they land in what it belongs to.

import overlays {
  Layer, Overlay, Point, Policy, Rect, Stack, Trigger, dialog, menu, popover, toast,
}

const in_file: Point = Point(150.0, 250.0)

fn recent() -> Overlay {
  Overlay {
    name: "recent",
    parent: "file",
    regions: [Rect(300.0, 100.0, 200.0, 200.0)],
    triggers: [Trigger { rect: Rect(100.0, 100.0, 200.0, 30.0) }],
    policy: menu,
  }
}

fn file_with_recent() -> Stack {
  var stack = Stack.new()
  stack.open(Overlay { name: "file", regions: [Rect(100.0, 100.0, 200.0, 200.0)], policy: menu })
  stack.open(recent())
  stack
}

// Returns what closed, and who got the click, which has to be the same for both halves.
fn click(edit stack: Stack, point: Point) -> (List<Text>, Layer?) {
  pressed = stack.press(point)
  released = stack.release(point)
  expect pressed.receiver == released.receiver
  (pressed.closed + released.closed, pressed.receiver)
}

test "a click in a menu closes its submenu and reaches the menu, unless it's on the trigger" {
  var stack = file_with_recent()
  expect click(edit stack, in_file) == (["recent"], :overlay("file"))
  stack.open(recent())
  expect click(edit stack, Point(150.0, 110.0)) == (["recent"], none)
  stack.open(recent())
  expect click(edit stack, Point(10.0, 10.0)) == (["recent", "file"], none)
}

test "a click reaches a menu from any depth, even if its submenus wait for the release" {
  var stack = file_with_recent()
  stack.set_policy("recent", each(menu, popover))
  policy = Policy { ..menu, outside_press: each(:close_on_press, :close_on_release) }
  stack.open(Overlay { name: "older", parent: "recent", policy })
  expect click(edit stack, in_file) == (["older", "recent"], :overlay("file"))
}

test "a menu still swallows a click in its dialog, or in another menu of that dialog" {
  var stack = Stack.new()
  stack.open(Overlay { name: "form", regions: [Rect(100.0, 100.0, 400.0, 300.0)], policy: dialog })
  styles = Overlay {
    name: "styles",
    parent: "form",
    regions: [Rect(200.0, 200.0, 100.0, 100.0)],
    policy: menu,
  }

  stack.open(styles)
  expect click(edit stack, Point(110.0, 110.0)) == (["styles"], none)
  stack.open(styles)
  stack.open(Overlay { name: "other", parent: "form", policy: menu })
  expect click(edit stack, Point(250.0, 250.0)) == (["other"], none)
}

test "an objection or an unrelated menu still keeps a click from a submenu's parent" {
  var stack = file_with_recent()
  stack.set_unsaved_work("recent", true)
  expect click(edit stack, in_file) == ([], none)
  stack.set_unsaved_work("recent", false)
  stack.open(Overlay { name: "edit", policy: menu })
  expect click(edit stack, in_file) == (["edit", "recent"], none)
}

test "a submenu still swallows a click in another child of its parent" {
  var stack = file_with_recent()
  stack.open(Overlay {
    name: "preview",
    parent: "file",
    regions: [Rect(140.0, 240.0, 20.0, 20.0)],
    policy: each(menu, toast),
  })

  expect click(edit stack, in_file) == (["recent"], none)
}
