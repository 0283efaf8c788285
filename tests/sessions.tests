// Random sessions, in which every outcome has to be the model's.

import overlays {
  Focus, Keystroke, Layer, OutsidePress, OutsideScroll, Overlay, Point, Policy, Rect, Stack,
  Trigger,
}
import random
import ./model { Button, Model, Pane }
import ./scene { Click, click }

const names: List<Text> = ["a", "b", "c", "d", "e", "f"]
const cell_count = 6

fn rect_of(cell: Int) -> Rect { Rect(F64(cell), 0.0, 1.0, 1.0) }

fn trigger_of(button: Button) -> Trigger {
  Trigger { rect: rect_of(button.cell), layer: button.layer }
}

fn any_point(edit rng: random.Rng) -> Point { Point(F64(rng.below(cell_count)) + 0.5, 0.5) }

fn any_cells(edit rng: random.Rng) -> List<Int> {
  List.filled_by(rng.below(3), _ => rng.below(cell_count))
}

// This may name any overlay, even the trigger's own or one that isn't open.
fn any_layer(edit rng: random.Rng) -> Layer? {
  match rng.below(4) {
    0 => none
    1 => :page
    else => :overlay(names[rng.below(names.size)])
  }
}

fn any_triggers(edit rng: random.Rng) -> List<Button> {
  List.filled_by(rng.below(4), _ => Button {
    cell: rng.below(cell_count),
    layer: any_layer(edit rng),
  })
}

fn any_policy(edit rng: random.Rng) -> Policy {
  Policy {
    is_modal: rng.below(5) == 0,
    closes_on_escape: rng.below(3) > 0,
    closes_on_back: rng.below(3) > 0,
    outside_press: OutsidePress.all[rng.below(3)],
    swallows_press: rng.below(4) == 0,
    outside_scroll: OutsideScroll.all[rng.below(3)],
    takes_focus: rng.below(3) > 0,
    closes_on_outside_focus: rng.below(2) == 0,
    closes_on_outside_key: rng.below(2) == 0,
  }
}

fn open_one(edit stack: Stack, edit model: Model, edit rng: random.Rng, id: Int, name: Str) {
  parent = model.panes.get(rng.below(model.panes.size + 1))
  pane = Pane {
    id,
    name,
    parent: parent?.id,
    cells: any_cells(edit rng),
    triggers: any_triggers(edit rng),
    policy: any_policy(edit rng),
  }

  stack.open(Overlay {
    name,
    parent: parent?.name,
    regions: pane.cells.map(rect_of),
    triggers: pane.triggers.map(trigger_of),
    policy: pane.policy,
  })

  model.open(pane)
}

fn change_one(edit stack: Stack, edit pane: Pane, edit rng: random.Rng) {
  match rng.below(5) {
    0 => {
      pane.cells = any_cells(edit rng)
      stack.set_regions(pane.name, pane.cells.map(rect_of))
    }
    1 => {
      pane.triggers = any_triggers(edit rng)
      stack.set_triggers(pane.name, pane.triggers.map(trigger_of))
    }
    2 => {
      pane.policy = any_policy(edit rng)
      stack.set_policy(pane.name, pane.policy)
    }
    else => {
      pane.is_unsaved = not pane.is_unsaved
      stack.set_unsaved_work(pane.name, pane.is_unsaved)
    }
  }
}

fn move_once(edit stack: Stack, edit model: Model, edit rng: random.Rng) {
  controls: List<Text?> = [none, "x", "y"]
  to = Focus(any_layer(edit rng) else model.focus().layer, controls[rng.below(3)])
  is_quiet = rng.below(3) == 0
  if model.move_focus(to, is_quiet) is some(outcome) {
    expect stack.move_focus(to, is_quiet) == outcome
  } else {
    expect stack.move_focus(to, is_quiet) fails :not_open(_)
  }
}

test "a session with three pointers goes as the model says" (seed: u32) {
  var rng = random.new(seed), stack = Stack.new(), model = Model {}
  for step in 0..405 {
    name = names[rng.below(names.size)]
    cell = rng.below(cell_count)
    point = Point(F64(cell) + 0.5, 0.5)
    pointer = rng.below(3)
    match rng.below(27) {
      0..=7 => if edit model.panes.first_where(pane => pane.name == name) is some(pane) {
        change_one(edit stack, edit pane, edit rng)
        model.settle()
      } else {
        open_one(edit stack, edit model, edit rng, step, name)
      }
      8..=10 => expect stack.press(point, pointer) == model.press(cell, pointer)
      11..=14 => expect stack.release(point, pointer) == model.release(cell, pointer)
      15 => {
        stack.cancel(pointer)
        model.cancel(pointer)
      }
      16 => expect stack.scroll(point) == model.scroll(cell)
      17 | 18 => {
        key = Keystroke.all[rng.below(3)]
        is_repeat = rng.below(3) == 0
        is_quiet = rng.below(4) == 0
        expect stack.key(key, is_repeat, is_quiet) == model.key(key, is_repeat, is_quiet)
      }
      19..=22 => move_once(edit stack, edit model, edit rng)
      23 | 24 => expect stack.tab_out() == model.tab_out()
      25 => if rng.choice(model.questions.last_items(3)) is some(earlier) {
        outcome = stack.give_up(earlier)
        expect outcome == model.give_up(earlier)

        // One more question settles it.
        var asked_again = copy stack
        expect asked_again.give_up(outcome).closed == outcome.kept_open
      }
      else => if rng.below(2) == 0 {
        expect stack.close(name) == model.close(name, is_forced: false)
      } else {
        expect stack.discard(name) == model.close(name, is_forced: true)
      }
    }

    expect stack.overlays.map(overlay => overlay.name) == model.panes.map(pane => pane.name)
    expect stack.focus() == model.focus()
  }
}

// Clicks, and gives up any work that objects. Returns who objected.
fn insist(edit stack: Stack, point: Point) -> List<Text> {
  Click { pressed, released } = click(edit stack, point)
  expect pressed.objectors.is_empty() or released.objectors.is_empty()
  for outcome in [pressed, released] { expect stack.give_up(outcome).kept_open.is_empty() }
  pressed.objectors + released.objectors
}

// This doesn't ask the model, which could share a mistake in the rules.
test "giving up the work that objects to a click ends as if there had been none" (seed: u32) {
  var rng = random.new(seed), clean = Stack.new(), model = Model {}
  for id, name in names { open_one(edit clean, edit model, edit rng, id, name) }
  unsaved = names.filter(_ => rng.below(3) == 0)
  var stack = copy clean
  for name in unsaved { stack.set_unsaved_work(name, true) }

  point = any_point(edit rng)
  expect insist(edit clean, point) == []
  objectors = insist(edit stack, point)
  expect names.all(name => stack.is_open(name) == clean.is_open(name))
  expect objectors.sorted() == unsaved.filter(name => not stack.is_open(name))
}

// Other pointers go down and are canceled, and are never released. Returns what that closed.
fn meddle(edit stack: Stack, edit rng: random.Rng) -> List<Text> {
  var closed = List<Text>()
  for _ in 0..rng.below(4) {
    pointer = 1 + rng.below(2)
    if rng.below(2) == 0 {
      closed += stack.press(any_point(edit rng), pointer).closed
    } else {
      stack.cancel(pointer)
    }
  }

  closed
}

// This doesn't ask the model either.
test "a press and its release go as if no other pointer were down or had been canceled" (
  seed: u32,
) {
  var rng = random.new(seed)
  for _ in 0..30 {
    var stack = Stack.new(), model = Model {}
    for id, name in names {
      open_one(edit stack, edit model, edit rng, id, name)
      stack.set_unsaved_work(name, rng.below(6) == 0)
    }

    var alone = copy stack
    for name in meddle(edit stack, edit rng) { _ = alone.discard(name) }

    (from, to) = (any_point(edit rng), any_point(edit rng))
    expect stack.press(from) == alone.press(from)
    for name in meddle(edit stack, edit rng) { _ = alone.discard(name) }
    expect stack.release(to) == alone.release(to)
  }
}
