// A program that uses the package. A user opens a color popup from a menu inside a dialog, and then
// backs out of all three.

import overlays { Layer, Outcome, Overlay, Point, Rect, Stack, Trigger }

fn describe(layer: Layer) -> Text {
  match layer {
    :page => "the page"
    :overlay(name) => name
  }
}

// A real program would hide what closed, ask about what objected, and dispatch the input.
fn show(action: Str, outcome: Outcome) {
  Console.print(action)
  for name in outcome.closed { Console.print("  close {name}") }
  for name in outcome.objectors { Console.print("  {name} has unsaved work") }
  if outcome.receiver is some(layer) { Console.print("  pass it to {describe(layer)}") }
}

fn show_layers(stack: Stack) {
  Console.print("Interactive: [{stack.interactive().map(describe).join(", ")}]")
  Console.print("Scroll locked: [{stack.scroll_locked().map(describe).join(", ")}]")
}

fn main() {
  var stack = Stack.new()
  stack.open(Overlay {
    name: "dialog",
    regions: [Rect(100.0, 100.0, 400.0, 300.0)],
    policy: overlays.dialog,
    has_unsaved_work: true,
  })

  stack.open(Overlay {
    name: "menu",
    parent: "dialog",
    regions: [Rect(420.0, 140.0, 160.0, 200.0)],
    triggers: [Trigger { rect: Rect(420.0, 110.0, 60.0, 30.0) }],
    policy: overlays.menu,
  })

  stack.open(Overlay { name: "color", parent: "menu", regions: [Rect(580.0, 160.0, 200.0, 200.0)] })
  show_layers(stack)

  backdrop = Point(20.0, 20.0)
  show("Press the color slider", stack.press(Point(600.0, 200.0)))
  show("Drag out, and release on the backdrop", stack.release(backdrop))
  show("Escape", stack.key(:escape))

  menu_button = Point(430.0, 120.0)
  show("Press the menu's button", stack.press(menu_button))
  show("Release it", stack.release(menu_button))

  show("Press the backdrop", stack.press(backdrop))
  refused = stack.release(backdrop)
  show("Release it", refused)
  show("Choose to give the work up", stack.give_up(refused))

  show_layers(stack)
  show("Back", stack.key(:back))
}
