// What the tests share. The scene is a color popup, opened from a menu inside a dialog. Each is
// drawn apart from the others.

import overlays { Layer, Outcome, Overlay, Point, Policy, Rect, Stack }

pub const in_dialog: Point = Point(150.0, 150.0)
pub const in_menu: Point = Point(350.0, 150.0)
pub const in_color: Point = Point(550.0, 150.0)
pub const in_toast: Point = Point(750.0, 150.0)

// A point that's outside every overlay.
pub const nowhere: Point = Point(10.0, 10.0)

pub fn around(point: Point) -> List<Rect> { [Rect(point.x - 50.0, point.y - 50.0, 100.0, 100.0)] }

// The scene before the color popup opens.
pub fn dialog_with_menu(root_policy: Policy = overlays.dialog) -> Stack {
  var stack = Stack.new()
  stack.open(Overlay { name: "dialog", regions: around(in_dialog), policy: root_policy })
  stack.open(Overlay { name: "menu", parent: "dialog", regions: around(in_menu) })
  stack
}

pub fn nested(root_policy: Policy) -> Stack {
  var stack = dialog_with_menu(root_policy)
  stack.open(Overlay { name: "color", parent: "menu", regions: around(in_color) })
  stack
}

pub data Click { pressed: Outcome, released: Outcome }

pub fn click(edit stack: Stack, point: Point, pointer: Int = 0) -> Click {
  pressed = stack.press(point, pointer)
  Click { pressed, released: stack.release(point, pointer) }
}

// What closed, and who got the click, which has to be the same for both halves.
pub fn Click.effect(self) -> (List<Text>, Layer?) {
  expect @pressed.receiver == @released.receiver
  (@pressed.closed + @released.closed, @pressed.receiver)
}
