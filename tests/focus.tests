// The moves that the package makes by itself.

import overlays { Focus, Overlay, Policy, Stack, dialog, drawer, popover, toast, tooltip }
import ./scene { click, in_dialog, in_menu, nested, nowhere }

const modal_toast: Policy = Policy { ..toast, is_modal: true }

expect Stack.new().focus() == Focus { layer: :page, control: none }

test "an overlay gets the focus as it opens if it takes it or is modal, and not later" {
  var stack = Stack.new()
  stack.open(Overlay { name: "cart", policy: drawer })
  stack.open(Overlay { name: "tip", policy: tooltip })
  stack.set_policy("tip", popover)
  expect stack.focus() == Focus(:overlay("cart"))
  stack.open(Overlay { name: "alert", policy: modal_toast })
  expect stack.focus() == Focus(:overlay("alert"))
}

test "an open that's refused leaves the focus where it was" {
  var stack = nested(dialog)
  expect stack.open(Overlay { name: "menu" }) fails :already_open("menu")
  expect stack.open(Overlay { name: "tip", parent: "gone" }) fails :not_open("gone")
  expect stack.focus() == Focus(:overlay("color"))
}

test "the focus goes back whichever call closes its layer" {
  var stack = nested(dialog)
  stack.set_policy("color", Policy { ..each(popover, drawer), outside_scroll: :close })
  outcome = match each(0..5) {
    0 => stack.key(:escape)
    1 => stack.close("color")
    2 => stack.discard("color")
    3 => stack.scroll(in_menu)
    else => click(edit stack, in_menu).released
  }

  expect outcome.focus == Focus(:overlay("menu")) and stack.focus() == outcome.focus
}

test "a click that closes nothing leaves the focus where it was" {
  var stack = nested(dialog)
  stack.set_policy("color", toast)
  stack.set_policy("menu", toast)
  expect stack.press(in_dialog).focus == Focus(:overlay("color"))
  expect stack.release(nowhere).focus == Focus(:overlay("color"))
}

test "the focus goes to the top modal if no interactive layer has had it" {
  var stack = Stack.new()
  stack.open(Overlay { name: "alert", policy: toast })
  stack.open(Overlay { name: "mail", policy: toast })
  stack.open(Overlay { name: "help" })
  stack.set_policy("alert", modal_toast)
  expect stack.focus() == Focus(:overlay("help"))
  expect stack.close("help").focus == Focus(:overlay("alert"))
}

test "an overlay that's opened again under an old name has never had the focus" {
  var stack = Stack.new()
  stack.open(Overlay { name: "hint" })
  stack.open(Overlay { name: "help" })
  _ = stack.close("hint")
  stack.open(Overlay { name: "hint", policy: tooltip })
  expect stack.close("help").focus == Focus(:page)
}

test "a popover that the page opens late doesn't take the typing from a dialog" {
  var stack = Stack.new()
  stack.open(Overlay { name: "login", policy: dialog })
  password = Focus(:overlay("login"), "password")
  _ = stack.move_focus(password)
  stack.open(Overlay { name: "news" })
  expect stack.interactive().has(:overlay("news")) and stack.focus() == password
  expect stack.key(:other).receiver == :overlay("login")

  stack.open(Overlay { name: "help", parent: "login" })
  expect stack.focus() == Focus(:overlay("help"))
  stack.open(Overlay { name: "alert", policy: dialog })
  expect stack.focus() == Focus(:overlay("alert"))
}

test "a popover whose parent is behind a modal gets the focus only by a move" {
  var stack = Stack.new()
  stack.open(Overlay { name: "cart", policy: each(drawer, dialog) })
  stack.open(Overlay { name: "login", parent: "cart", policy: dialog })
  stack.open(Overlay { name: "offer", parent: "cart" })
  expect stack.focus() == Focus(:overlay("login"))
  expect stack.move_focus(Focus(:overlay("offer"))).focus == Focus(:overlay("offer"))
}
