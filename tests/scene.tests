// A color popup, opened from a menu inside a dialog. Each is drawn apart from the others.

import overlays { Overlay, Point, Policy, Rect, Stack }

pub const in_dialog: Point = Point(150.0, 150.0)
pub const in_menu: Point = Point(350.0, 150.0)
pub const in_color: Point = Point(550.0, 150.0)
pub const in_toast: Point = Point(750.0, 150.0)
pub const nowhere: Point = Point(5.0, 5.0)

pub fn around(point: Point) -> List<Rect> { [Rect(point.x - 50.0, point.y - 50.0, 100.0, 100.0)] }

pub fn nested(root_policy: Policy) -> Stack {
  var stack = Stack.new()
  stack.open(Overlay { name: "dialog", regions: around(in_dialog), policy: root_policy })
  stack.open(Overlay { name: "menu", parent: "dialog", regions: around(in_menu) })
  stack.open(Overlay { name: "color", parent: "menu", regions: around(in_color) })
  stack
}

pub fn toast() -> Overlay {
  Overlay { name: "toast", regions: around(in_toast), policy: overlays.toast }
}
