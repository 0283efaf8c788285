import overlays { Layer, Overlay, Point, Rect, Stack, Trigger, dialog, drawer, popover, toast }
import ./scene { Click, around, click, in_color, in_dialog, in_menu, nested, nowhere }

const on_button: Point = Point(150.0, 450.0)

fn triggers_at(point: Point, layer: Layer? = none) -> List<Trigger> {
  around(point).map(rect => Trigger { rect, layer })
}

// Acts as a page would, whose button opens the popup on any half of a click that reaches it.
fn click_button(edit stack: Stack, policy: overlays.Policy) -> List<Text> {
  var closed = List<Text>()
  for is_press in [true, false] {
    outcome = if is_press { stack.press(on_button) } else { stack.release(on_button) }
    closed += outcome.closed
    if outcome.reaches_page() and not stack.is_open("popup") {
      stack.open(Overlay {
        name: "popup",
        regions: around(in_menu),
        triggers: triggers_at(on_button),
        policy,
      })
    }
  }

  closed
}

test "a trigger toggles its popup, whatever the policy" {
  policy = each(popover, overlays.menu, drawer, dialog, toast)
  var stack = Stack.new()
  for _ in 0..2 {
    expect click_button(edit stack, policy) == [] and stack.is_open("popup")
    expect click_button(edit stack, policy) == ["popup"] and not stack.is_open("popup")
  }
}

test "a submenu's trigger closes only the submenu, even if it's drawn outside its parent" {
  var stack = nested(dialog)
  point = each(in_menu, on_button)
  stack.set_triggers("color", triggers_at(in_menu) + triggers_at(on_button, :page))
  Click { pressed, released } = click(edit stack, point)
  expect pressed.closed == ["color"] and pressed.receiver is none
  expect released.closed == [] and released.receiver is none
}

test "another popup's trigger closes this one and works, in one click" {
  var stack = nested(popover)
  stack.set_triggers("dialog", triggers_at(nowhere))
  expect click_button(edit stack, popover) == ["color", "menu", "dialog"] and stack.is_open("popup")
}

test "a trigger doesn't count in its popup or a descendant, whichever layer it names" {
  var stack = nested(popover)
  point = each(in_menu, in_color)
  layer: Layer? = each(none, :page, :overlay("menu"), :overlay("color"))
  stack.set_triggers("menu", triggers_at(point, layer))
  expect stack.press(point).receiver is some(:overlay(_)) and stack.is_open("menu")
}

test "a trigger doesn't work through another overlay's backdrop" {
  var stack = nested(popover)
  stack.set_triggers("menu", triggers_at(in_dialog))
  stack.open(Overlay { name: "confirm", policy: dialog })
  expect stack.press(in_dialog).closed == []
}

test "a popup with unsaved work objects to its trigger" {
  var stack = nested(popover)
  stack.set_triggers("color", triggers_at(in_menu))
  stack.set_unsaved_work("color", true)
  outcome = stack.press(in_menu)
  expect outcome.closed == [] and outcome.objectors == ["color"] and outcome.receiver is none
}

test "a trigger closes its popup even if an unrelated overlay objects to the same press" {
  var stack = nested(popover)
  stack.set_unsaved_work("color", true)
  stack.open(Overlay { name: "popup", triggers: triggers_at(on_button) })
  Click { pressed, released } = click(edit stack, on_button)
  expect pressed.closed == ["popup"] and pressed.objectors == ["color"]
  expect pressed.receiver is none and released.receiver is none
}

test "a second finger's click on a trigger closes the popup, wherever the first is down" {
  first = each(nowhere, in_dialog, in_menu, in_color)
  var stack = nested(toast)
  for name in ["menu", "color"] { stack.set_policy(name, toast) }
  stack.set_triggers("menu", triggers_at(on_button, :page))
  _ = stack.press(first, 1)
  Click { pressed, released } = click(edit stack, on_button, 2)
  expect pressed.closed == ["color", "menu"]
  expect pressed.receiver is none and released.receiver is none and released.closed == []

  began_in_popup = first == in_menu or first == in_color
  expect (stack.release(first, 1).receiver is none) == began_in_popup
}

test "a popup with unsaved work objects to its trigger while another finger is down in it" {
  var stack = nested(popover)
  stack.set_triggers("color", triggers_at(in_menu))
  stack.set_unsaved_work("color", true)
  _ = stack.press(in_color, 1)
  outcome = stack.press(in_menu, 2)
  expect outcome.closed == [] and outcome.objectors == ["color"] and outcome.receiver is none
}

test "a press on a trigger also closes what it's outside, even from under another finger" {
  var stack = nested(popover)
  stack.open(Overlay { name: "popup", triggers: triggers_at(on_button), policy: toast })
  _ = stack.press(in_color, 1)
  expect stack.press(on_button, 2).closed == ["popup", "color", "menu", "dialog"]
}

const button: Rect = Rect(50.0, 50.0, 40.0, 20.0)
const body: Rect = Rect(100.0, 100.0, 200.0, 200.0)

test "a trigger in a toolbar that opened after its popup doesn't reopen the popup" {
  var stack = Stack.new()
  trigger = Trigger { rect: button, layer: :overlay("toolbar") }
  stack.open(Overlay { name: "colors", regions: [body], triggers: [trigger] })
  stack.open(Overlay { name: "toolbar", regions: [Rect(0.0, 40.0, 95.0, 300.0)], policy: toast })
  Click { pressed, released } = click(edit stack, Point(60.0, 60.0))
  expect pressed.closed == ["colors"] and released.closed == []
  expect pressed.receiver is none and released.receiver is none
}

test "a toast that hides part of a trigger gets the clicks on that part" {
  var stack = Stack.new()
  stack.open(Overlay { name: "undo", regions: [Rect(0.0, 40.0, 70.0, 300.0)], policy: toast })
  stack.open(Overlay { name: "colors", regions: [body], triggers: [Trigger { rect: button }] })
  is_hidden = each(true, false)
  point = Point(if is_hidden { 60.0 } else { 80.0 }, 60.0)
  receiver: Layer? = if is_hidden { :overlay("undo") } else { none }
  Click { pressed, released } = click(edit stack, point)
  expect pressed.closed == ["colors"] and released.closed == []
  expect pressed.receiver == receiver and released.receiver == receiver
}

test "a dialog's trigger works through its own backdrop, and one that's drawn in it doesn't count" {
  var stack = Stack.new()
  stack.open(Overlay {
    name: "nav",
    regions: [body],
    triggers: [
      Trigger { rect: button },
      Trigger { rect: Rect(110.0, 110.0, 20.0, 20.0), layer: :overlay("nav") },
    ],
    policy: overlays.Policy { ..dialog, outside_press: :ignore },
  })

  in_nav = click(edit stack, Point(115.0, 115.0))
  for outcome in [in_nav.pressed, in_nav.released] {
    expect outcome.closed == [] and outcome.receiver == :overlay("nav")
  }

  Click { pressed, released } = click(edit stack, Point(60.0, 60.0))
  expect pressed.closed == ["nav"] and released.closed == []
  expect pressed.receiver is none and released.receiver is none
}

test "a trigger counts in a layer that's behind a modal, and is hidden by one too" {
  var stack = nested(popover)
  stack.open(Overlay {
    name: "confirm",
    triggers: triggers_at(in_menu, :overlay("menu")) + triggers_at(in_color, :page),
    policy: overlays.Policy { ..dialog, outside_press: :ignore },
  })

  expect stack.press(in_color).closed == []
  expect stack.press(in_menu).closed == ["confirm"]
}

test "a trigger counts only while an overlay of the name that it gives is open" {
  var stack = Stack.new()
  stack.open(Overlay {
    name: "popup",
    triggers: triggers_at(on_button, :overlay("bar")),
    policy: toast,
  })

  bar = Overlay { name: "bar", regions: around(on_button), policy: toast }
  expect stack.press(on_button).reaches_page()
  stack.open(bar)
  _ = stack.close("bar")
  expect stack.press(on_button).reaches_page()
  stack.open(bar)
  expect stack.press(on_button).closed == ["popup"]
}

test "a trigger doesn't count where it sticks out of its layer" {
  var stack = nested(toast)
  for name in ["menu", "color"] { stack.set_policy(name, toast) }
  stack.set_triggers("color", triggers_at(on_button))
  expect stack.press(on_button).reaches_page()
  stack.set_regions("menu", around(in_menu) + around(on_button))
  expect stack.press(on_button).closed == ["color"]
}
