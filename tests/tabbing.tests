import overlays { Focus, Overlay, Point, Policy, Rect, Stack, dialog, drawer, menu, toast, tooltip }
import ./scene { nowhere }

test "a modal keeps the focus in, and never closes by its moves" {
  var stack = Stack.new()
  stack.open(Overlay { name: "form", policy: Policy { ..dialog, closes_on_outside_focus: true } })
  in_name = Focus(:overlay("form"), "name")
  _ = stack.move_focus(in_name)
  stack.open(Overlay { name: "mail", policy: toast })
  refused = stack.move_focus(Focus(:page))
  expect refused.receiver is none and refused.focus == in_name
  expect stack.move_focus(Focus(:overlay("gone"))) fails :not_open("gone")
  expect stack.move_focus(Focus(:overlay("mail"))).receiver == :overlay("mail")
  for _ in 0..2 {
    outcome = stack.tab_out()
    expect outcome.receiver == :overlay("form") and outcome.focus == in_name
  }

  expect stack.is_open("form") and stack.is_open("mail")
}

test "unsaved work keeps the focus from tabbing out, but other overlays close" {
  var stack = Stack.new()
  _ = stack.move_focus(Focus(:page, "add"))
  stack.open(Overlay { name: "note", has_unsaved_work: true })
  stack.open(Overlay { name: "tip", policy: tooltip })
  outcome = stack.tab_out()
  expect outcome.closed == ["tip"] and outcome.receiver is none
  expect outcome.objectors == ["note"] and outcome.kept_open == ["note"]
  expect outcome.focus == Focus(:overlay("note"))
  expect stack.discard("note").focus == Focus(:page, "add")
}

test "tabbing out closes a menu's family, and leaves a drawer open" {
  var stack = Stack.new()
  stack.open(Overlay { name: "cart", policy: drawer })
  _ = stack.move_focus(Focus(:overlay("cart"), "size"))
  stack.open(Overlay { name: "sizes", parent: "cart", policy: menu })
  stack.open(Overlay { name: "chart", parent: "sizes", policy: toast })
  first = stack.tab_out()
  expect first.closed == ["chart", "sizes"] and first.receiver == :overlay("cart")
  expect first.focus == Focus(:overlay("cart"), "size")
  second = stack.tab_out()
  expect second.closed == [] and second.reaches_page() and second.focus == Focus(:page)
}

test "tabbing out of the page or a modal stays put, and closes nothing" {
  var stack = Stack.new()
  if each(false, true) { stack.open(Overlay { name: "form", policy: dialog }) }
  here = Focus(stack.focus().layer, "last")
  _ = stack.move_focus(here)
  stack.open(Overlay { name: "tip", policy: tooltip })
  outcome = stack.tab_out()
  expect outcome.closed == [] and outcome.receiver == here.layer and outcome.focus == here
}

test "tabbing out goes to the parent, even if that has never had the focus" {
  var stack = Stack.new()
  stack.open(Overlay { name: "mail", policy: toast })
  stack.open(Overlay { name: "cart", policy: drawer })
  stack.open(Overlay { name: "actions", parent: "mail", policy: menu })
  expect stack.tab_out().focus == Focus(:overlay("mail"))
}

test "a canceled press spares an overlay from a scroll, but not from tabbing out or a move" {
  regions: List<Rect> = [Rect(100.0, 100.0, 200.0, 200.0)]
  inside = Point(150.0, 150.0)
  var stack = Stack.new()
  _ = stack.move_focus(Focus(:page, "edit"))
  stack.open(Overlay { name: "list", regions, policy: menu })
  _ = stack.press(inside)
  stack.cancel()
  tabbed = stack.tab_out()
  expect tabbed.closed == ["list"] and tabbed.focus == Focus(:page, "edit")
  expect stack.scroll(nowhere).reaches_page()

  stack.open(Overlay { name: "card", regions, policy: tooltip })
  _ = stack.press(inside)
  expect stack.move_focus(Focus(:page, "next")).closed == []
  stack.cancel()
  expect stack.scroll(nowhere).closed == []
  expect stack.move_focus(Focus(:page, "last")).closed == ["card"]
}
