// A user backs out of a color popup, a menu and a dialog. This is README.md's first example.

import overlays { Outcome, Overlay, Point, Rect, Stack }

// A real program would hide what closed, ask about what objected, and dispatch the input.
fn show(input: Str, outcome: Outcome) {
  Console.print(input)
  for name in outcome.closed { Console.print("  close {name}") }
  for name in outcome.objectors { Console.print("  ask before closing {name}") }
  match outcome.receiver {
    some(:page) => Console.print("  pass it to the page")
    some(:overlay(name)) => Console.print("  pass it to {name}")
    none => Console.print("  pass it to nobody")
  }
}

fn main() {
  var stack = Stack.new()
  stack.open(Overlay {
    name: "dialog",
    regions: [Rect(100.0, 100.0, 400.0, 300.0)],  // x, y, width and height
    policy: overlays.dialog,
  })

  stack.open(Overlay {
    name: "menu",
    parent: "dialog",
    regions: [Rect(420.0, 140.0, 160.0, 200.0)],
  })

  stack.open(Overlay { name: "color", parent: "menu", regions: [Rect(580.0, 160.0, 200.0, 200.0)] })

  backdrop = Point(20.0, 20.0)
  show("Press in the color popup", stack.press(Point(600.0, 200.0)))
  show("Drag out, and release on the backdrop", stack.release(backdrop))
  show("Press on the backdrop", stack.press(backdrop))
  show("Release there", stack.release(backdrop))
  show("Escape", stack.key(:escape))
}
