// Giving up the work that objected in an earlier outcome.

import overlays { Outcome, Overlay, Point, Rect, Stack, dialog, toast }

const corner: Point = Point(10.0, 10.0)

// This is what README.md says to do. Returns what closed.
fn give_up(edit stack: Stack, earlier: Outcome) -> List<Text> {
  var closed = List<Text>()
  for name in earlier.kept_open { closed += stack.discard(name).closed }
  closed
}

test "work that becomes unsaved while the user is being asked isn't given up" {
  var stack = Stack.new()
  stack.open(Overlay {
    name: "form",
    regions: [Rect(100.0, 100.0, 400.0, 300.0)],
    policy: dialog,
    has_unsaved_work: true,
  })

  stack.open(Overlay { name: "upload", parent: "form", policy: toast })
  _ = stack.press(corner)
  released = stack.release(corner)
  expect released.objectors == ["form"] and released.kept_open == ["upload", "form"]

  stack.set_unsaved_work("upload", true)
  expect give_up(edit stack, released) == []
}
