// Holds the ready-made policies to the table in README.md.

import overlays { Overlay, Policy, Stack }
import ./scene { around, click, in_menu, nowhere }

const readme: [u8] = embed "../README.md"

const policies: List<(Text, Policy)> = [
  ("`popover` (default)", overlays.popover),
  ("`menu`", overlays.menu),
  ("`tooltip`", overlays.tooltip),
  ("`drawer`", overlays.drawer),
  ("`dialog`", overlays.dialog),
  ("`toast`", overlays.toast),
]

fn yes_or_no(is_so: Bool) -> Str {
  if is_so { "yes" } else { "no" }
}

fn row(title: Str, policy: Policy) -> Text {
  "| {title} | {yes_or_no(policy.is_modal)} | {yes_or_no(policy.closes_on_escape)} "
    + "| `:{policy.outside_press.name}` | {yes_or_no(policy.swallows_press)} "
    + "| `:{policy.outside_scroll.name}` | {yes_or_no(policy.takes_focus)} "
    + "| {yes_or_no(policy.closes_on_outside_focus)} | {yes_or_no(policy.closes_on_outside_key)} |"
}

test "each ready-made policy is as README.md's table says" {
  (title, policy) = policies[each(0..policies.size)]
  expect readme.utf8_lossy().lines().has(row(title, policy))

  // The table has one column for both keys.
  expect policy.closes_on_back == policy.closes_on_escape
}

expect Overlay { name: "plain" }.policy == overlays.popover

type Input = escape | back | letter | press | click | scroll

// Gives an input from outside to a lone overlay. Returns whether that closed, and whether the page
// got the input.
fn respond(policy: Policy, input: Input) -> (Bool, Bool) {
  var stack = Stack.new()
  stack.open(Overlay { name: "lone", regions: around(in_menu), policy })
  outcome = match input {
    :escape => stack.key(:escape)
    :back => stack.key(:back)
    :letter => stack.key(:other)
    :press => stack.press(nowhere)
    :click => click(edit stack, nowhere).released
    :scroll => stack.scroll(nowhere)
  }

  (not stack.is_open("lone"), outcome.reaches_page())
}

fn closes_on(policy: Policy) -> List<Input> { Input.all.filter(input => respond(policy, input).0) }

test closes_on {
  overlays.popover => [:escape, :back, :press, :click]
  overlays.menu    => [:escape, :back, :press, :click]
  overlays.tooltip => [:escape, :back, :letter, :press, :click, :scroll]
  overlays.drawer  => [:escape, :back, :click]
  overlays.dialog  => [:escape, :back, :click]
  overlays.toast   => []
}

fn lets_through(policy: Policy) -> List<Input> {
  Input.all.filter(input => respond(policy, input).1)
}

test lets_through {
  overlays.popover => [:press, :click, :scroll]
  overlays.menu    => []
  overlays.tooltip => [:letter, :press, :click, :scroll]
  overlays.drawer  => [:press, :click, :scroll]
  overlays.dialog  => []
  overlays.toast   => [:escape, :back, :letter, :press, :click, :scroll]
}
