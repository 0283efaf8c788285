import overlays { Overlay, Point, Rect, dialog, popover }
import ./scene { around, in_color, in_dialog, in_menu, in_toast, nested, nowhere }

test "a press in a popup is inside everything that the popup belongs to" {
  var stack = nested(dialog)
  outcome = stack.press(in_color)
  expect outcome.closed == [] and outcome.receiver == :overlay("color")
  expect not outcome.reaches_page()
}

test "a press in a dialog closes its popups, and goes on to the dialog" {
  var stack = nested(dialog)
  outcome = stack.press(in_dialog)
  expect outcome.closed == ["color", "menu"] and outcome.receiver == :overlay("dialog")
}

test "an outside press reaches the page, unless an overlay that it dismisses swallows it" {
  swallows = each(false, true)
  var stack = nested(popover)
  if swallows { stack.set_policy("menu", overlays.menu) }
  outcome = stack.press(nowhere)
  expect outcome.closed == ["color", "menu", "dialog"] and outcome.reaches_page() == not swallows
  expect stack.press(nowhere).reaches_page()
}

test "a press doesn't reach or dismiss what's behind a modal" {
  var stack = nested(popover)
  stack.open(Overlay {
    name: "confirm",
    parent: "color",
    policy: overlays.Policy { is_modal: true },
  })

  outcome = stack.press(in_dialog)
  expect outcome.closed == ["confirm"] and outcome.receiver is none
}

test "a press on a toast closes popups, but not the modal below" {
  var stack = nested(overlays.Policy { is_modal: true })
  stack.open(Overlay { name: "toast", regions: around(in_toast), policy: overlays.toast })
  outcome = stack.press(in_toast)
  expect outcome.closed == ["color", "menu"] and outcome.receiver == :overlay("toast")
}

test "a child that ignores presses still closes with its parent" {
  var stack = nested(popover)
  stack.set_policy("color", overlays.toast)
  expect stack.press(in_menu).closed == []
  expect stack.press(in_dialog).closed == ["color", "menu"]
}

test "an objection swallows the press, and overlays with nothing to lose still close" {
  var stack = nested(popover)
  stack.set_unsaved_work("menu", true)
  outcome = stack.press(nowhere)
  expect outcome.closed == ["color"] and outcome.receiver is none
  expect outcome.objectors == ["menu"] and outcome.kept_open == ["menu", "dialog"]
}

test "where overlays overlap, the press is in the top one" {
  var stack = nested(popover)
  stack.open(Overlay { name: "other", regions: around(in_menu) })
  expect stack.press(in_menu).closed == ["color", "menu", "dialog"]
}

test "an overlay is where its latest regions are, up to their right and bottom edges" {
  var stack = nested(popover)
  stack.set_regions("color", [
    Rect(-10.0, 0.5, 10.0, 2.0),
    Rect(20.0, 20.0, 0.0, 9.0),
    Rect(40.0, 40.0, 1.0, 1.0),
  ])
  for point in [Point(-10.0, 0.5), Point(-0.1, 2.4), Point(40.5, 40.5)] {
    expect stack.layer_at(point) == :overlay("color")
  }

  for point in [
    in_color,
    Point(0.0, 1.0),
    Point(-5.0, 2.5),
    Point(-5.0, 0.4),
    Point(-10.1, 1.0),
    Point(20.0, 20.0),
  ] {
    expect stack.layer_at(point) == :page
  }
}
