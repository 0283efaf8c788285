// Giving up the work that objected in an earlier outcome.

import overlays { Overlay, Point, Rect, Stack, dialog, toast }

const corner: Point = Point(10.0, 10.0)

test "work that becomes unsaved while the user is being asked isn't given up" {
  var stack = Stack.new()
  stack.open(Overlay {
    name: "form",
    regions: [Rect(100.0, 100.0, 400.0, 300.0)],
    policy: dialog,
    has_unsaved_work: true,
  })

  stack.open(Overlay { name: "upload", parent: "form", policy: toast })
  _ = stack.press(corner)
  released = stack.release(corner)
  expect released.objectors == ["form"] and released.kept_open == ["upload", "form"]

  stack.set_unsaved_work("upload", true)
  expect stack.give_up(released).closed == []
}
