// A user opens a dialog and a menu by keyboard, and gets back to where they began. README.md shows
// this session.

import overlays { Focus, Outcome, Overlay, Stack }

// A real program would hide what closed, and then put its own focus where the outcome says.
fn show(outcome: Outcome) {
  for name in outcome.closed { Console.print("hide {name}") }
  Console.print("focus {outcome.focus.control else "the layer itself"}")
}

fn main() {
  var stack = Stack.new()
  show(stack.move_focus(Focus(:page, "edit")))  // The user tabs to a button, and presses Enter.

  // The dialog takes the focus. The program picks its first control, so that move is quiet.
  stack.open(Overlay { name: "form", policy: overlays.dialog })
  show(stack.move_focus(Focus(:overlay("form"), "title"), is_quiet: true))
  show(stack.move_focus(Focus(:overlay("form"), "style")))  // The user tabs on, and opens a menu.

  stack.open(Overlay { name: "styles", parent: "form", policy: overlays.menu })
  show(stack.move_focus(Focus(:overlay("styles"), "bold"), is_quiet: true))

  show(stack.tab_out())     // Tab runs off the menu, which closes. The focus is back on "style".
  show(stack.key(:escape))  // The dialog closes. The focus is back on "edit".
}
