// Laws about several calls in a row. This file is only here for its proofs, and the package's users
// can't import it.

part of overlays

// Each call that may be made while a pointer is down.
type Meanwhile =
  | press(Point, Pointer)
  | release(Point, Pointer)
  | cancel(Pointer)
  | scroll(Point)
  | key(key: Keystroke, is_repeat: Bool, is_quiet: Bool)
  | move_focus(to: Focus, is_quiet: Bool)
  | tab_out
  | open(Overlay)
  | set_regions(Text, List<Rect>)
  | set_triggers(Text, List<Trigger>)
  | set_policy(Text, Policy)
  | set_unsaved_work(name: Text, has_unsaved_work: Bool)
  | close(Text)
  | discard(Text)
  | give_up(Outcome)

spec fn Meanwhile.opens(self, name: Text) -> Bool {
  self is :open(overlay) and overlay.name == name
}

// A move of the focus that isn't quiet.
fn Meanwhile.is_loud_move(self) -> Bool {
  self is :tab_out or self is :move_focus(_, is_quiet: false)
}

spec fn Meanwhile.strikes(self, key: Keystroke) -> Bool {
  self is :key(struck, is_repeat, _) and struck == key and not is_repeat
}

// Makes the call, unless it would end the pointer's press. Returns what was closed on purpose, by a
// key, another pointer's click or the program.
fn happen(edit stack: Stack, event: Meanwhile, pointer: Pointer) -> List<Text> {
  claim every name: Text {
    if (old stack).is_open(name) and (old stack).is_dragging(pointer, name) {
      stack.is_dragging(pointer, name) and (stack.is_open(name) or result.has(name))
    }
  }

  claim every name: Text {
    if (old stack).is_open(name) and (old stack).pans.has(name) and event is not :press(_, _) {
      stack.pans.has(name) and (stack.is_open(name) or result.has(name) or event.is_loud_move())
    }
  }

  claim every name: Text {
    if stack.is_open(name) { (old stack).is_open(name) or event.opens(name) }
  }

  claim if (old stack).is_swallowing(pointer) { stack.is_swallowing(pointer) }
  claim every key in (old stack).taken_keys { stack.taken_keys.has(key) or event.strikes(key) }

  match event {
    :press(point, other) => if other != pointer { return stack.press(point, other).closed }
    :release(point, other) => if other != pointer { return stack.release(point, other).closed }
    :cancel(other) => if other != pointer { stack.cancel(other) }
    :scroll(point) => _ = stack.scroll(point)
    :key(key, is_repeat, is_quiet) => return stack.key(key, is_repeat, is_quiet).closed
    :move_focus(to, is_quiet) => _ = stack.move_focus(to, is_quiet) catch _ {}
    :tab_out => _ = stack.tab_out()
    :open(overlay) => stack.open(overlay) catch _ {}
    :set_regions(name, regions) => stack.set_regions(name, regions) catch _ {}
    :set_triggers(name, triggers) => stack.set_triggers(name, triggers) catch _ {}
    :set_policy(name, policy) => stack.set_policy(name, policy) catch _ {}
    :set_unsaved_work(name, is_unsaved) => stack.set_unsaved_work(name, is_unsaved) catch _ {}
    :close(name) => return stack.close(name).closed
    :discard(name) => return stack.discard(name).closed
    :give_up(earlier) => return stack.give_up(earlier).closed
  }

  []
}

// Everything that a press was inside is still open after its release, wherever that is and whatever
// calls came between, unless a key, another pointer's press or release, or the program closed it.
// Returns whether one of those did.
fn drag(
  edit stack: Stack,
  at: Size,
  pointer: Pointer,
  from: Point,
  events: [Meanwhile],
  to: Point,
) -> Bool {
  require at < stack.overlays.size
  proved require is_inside(stack.overlays, at, from)
  claim result or stack.is_open((old stack).overlays[at].name)

  name = stack.overlays[at].name
  _ = stack.press(from, pointer)
  for event in events {
    invariant stack.is_open(name) and stack.is_dragging(pointer, name)

    if happen(edit stack, event, pointer).has(name) { return true }
  }

  _ = stack.release(to, pointer)
  false
}

// The same holds if the press is canceled and the drag goes on, as a touch does when it turns into
// a pan, except that a move of the focus may then close it too. Only the next press shows that the
// drag is over.
fn canceled_drag(
  edit stack: Stack,
  at: Size,
  pointer: Pointer,
  from: Point,
  before_cancel: [Meanwhile],
  after_cancel: [Meanwhile],
) -> Bool {
  require at < stack.overlays.size
  proved require is_inside(stack.overlays, at, from)
  proved require every event in after_cancel { event is not :press(_, _) }
  claim result or stack.is_open((old stack).overlays[at].name)

  name = stack.overlays[at].name
  _ = stack.press(from, pointer)
  for event in before_cancel {
    invariant stack.is_open(name) and stack.is_dragging(pointer, name)

    if happen(edit stack, event, pointer).has(name) { return true }
  }

  stack.cancel(pointer)
  for event in after_cancel {
    invariant stack.is_open(name) and stack.pans.has(name)

    if happen(edit stack, event, pointer).has(name) { return true }
    if event.is_loud_move() and not stack.is_open(name) { return true }
  }

  false
}

// Nobody gets either half of a click on an open popup's trigger, so nobody opens the popup again.
// It closes at the press, whatever other pointers are doing, unless its own family has unsaved
// work, which then objects. It stays closed, whatever calls come before the release, unless the
// program opens it.
fn click_trigger(
  edit stack: Stack,
  at: Size,
  pointer: Pointer,
  point: Point,
  events: [Meanwhile],
  to: Point,
) -> (Outcome, Outcome) {
  proved require is_on_trigger(stack.overlays, at, point)
  spec name = (old stack).overlays[at].name
  spec is_free = not has_work_at_stake((old stack).overlays, at)
  claim result.0.receiver is none and result.1.receiver is none
  claim if is_free { result.0.closed.has(name) } else { not result.0.objectors.is_empty() }
  claim if is_free and not events.any(event => event.opens(name)) {
    not result.1.closed.has(name) and not stack.is_open(name)
  }

  pressed = stack.press(point, pointer)
  for event in events {
    // The release goes to whoever got the press, and no call can make that somebody.
    invariant stack.is_swallowing(pointer)

    // Only `open` brings the popup back.
    invariant if is_free and not events.any(each => each.opens(name)) { not stack.is_open(name) }

    _ = happen(edit stack, event, pointer)
  }

  (pressed, stack.release(to, pointer))
}

// A click on a trigger that the user can see never reopens its popup, even where the trigger
// doesn't count. Either the popup is open throughout, or nobody gets either half.
fn click_visible_trigger(
  edit stack: Stack,
  at: Size,
  pointer: Pointer,
  point: Point,
) -> (Outcome, Outcome) {
  proved require shows_trigger(stack.overlays, at, point)
  claim stack.is_open((old stack).overlays[at].name)
    or (result.0.receiver is none and result.1.receiver is none)

  spec before = stack.overlays
  spec name = before[at].name
  shielded = names_where(stack.overlays[..stack.floor()], _ => true)
  prove every i, overlay in before { shielded.has(overlay.name) == is_behind_modal(before, i) }
  pressed = stack.press(point, pointer)
  prove is_on_trigger(before, at, point) or stack.is_open(name)

  // What was behind a modal doesn't wait for the release, even if the press closed that modal.
  prove every still in stack.overlays {
    if shielded.has(still.name) { not stack.is_waiting(pointer, still.name) }
  }

  proof keeps_parents(before, stack.overlays, pressed.closed, shielded)
  proof includes_ancestors(stack.overlays, shielded, stack.overlays.size)
  spec between = stack
  released = stack.release(point, pointer)

  // The release closes only the families of what waited for it.
  prove every still in between.overlays {
    if shielded.has(still.name) { not released.closed.has(still.name) }
  }

  prove if shielded.has(name) { not released.closed.has(name) }
  prove if is_inside(before, at, point) { not released.closed.has(name) }
  (pressed, released)
}

// A trigger that's hidden never steals a press. If no policy or unsaved work can swallow it, it
// goes to the overlay that it lands in, whatever triggers are drawn in other layers.
fn press_over_triggers(edit stack: Stack, at: Size, pointer: Pointer, point: Point) -> Outcome {
  proved require lands_in(stack.overlays, at, point)
  proved require every popup in stack.overlays {
    not popup.policy.swallows_press and not popup.has_unsaved_work
  }

  proved require every popup in stack.overlays {
    every trigger in popup.triggers { not is_drawn_in(popup, trigger, stack.overlays[at].name) }
  }

  claim result.receiver is some(:overlay(name)) and name == (old stack).overlays[at].name

  stack.press(point, pointer)
}

// A menu's own submenus never cost the user a press in it, however many are open. Only a trigger,
// unsaved work or an unrelated menu can.
fn press_in_menu(edit stack: Stack, at: Size, pointer: Pointer, point: Point) -> Outcome {
  proved require lands_in(stack.overlays, at, point) and stack.overlays[at].policy.swallows_press
  proved require every i, popup in stack.overlays {
    is_related = belongs_to(stack.overlays, i, at) or belongs_to(stack.overlays, at, i)
    (is_related or not popup.policy.swallows_press)
      and not popup.has_unsaved_work
      and not is_on_trigger(stack.overlays, i, point)
  }

  claim result.receiver is some(:overlay(name)) and name == (old stack).overlays[at].name

  stack.press(point, pointer)
}

// A click outside an overlay is never lost on it, unless it ignores presses, wherever other
// pointers are down. It closes, at the press or at the release, unless its family has unsaved work.
// Then the caller is told that it was kept open, and it objects if it has such work itself.
fn click_outside(
  edit stack: Stack,
  at: Size,
  pointer: Pointer,
  point: Point,
) -> (Outcome, Outcome) {
  proved require is_pressed_away(stack.overlays, at, point)
  spec overlay = (old stack).overlays[at]
  spec heeds_presses = overlay.policy.outside_press is not :ignore
  claim if heeds_presses and not has_work_at_stake((old stack).overlays, at) {
    not stack.is_open(overlay.name)
  }

  claim if heeds_presses and stack.is_open(overlay.name) {
    result.0.kept_open.has(overlay.name) or result.1.kept_open.has(overlay.name)
  }

  claim if heeds_presses and overlay.has_unsaved_work {
    result.0.objectors.has(overlay.name) or result.1.objectors.has(overlay.name)
  }

  spec before = stack.overlays
  spec is_at_press = press_dismisses(before, at, point)
  spec hit = stack.hit(point)
  prove hit is some(top) and lands_in(before, top, point) or not is_covered(before, at, point)
  prove belongs_to(before, at, at)
  pressed = stack.press(point, pointer)

  // What the press landed in is still open, so the point is still in it.
  prove if hit is some(top) {
    belongs_to(before, top, top)
      and is_inside(before, top, point)
      and not pressed.closed.has(before[top].name)
  }

  prove if heeds_presses and not is_at_press {
    stack.is_waiting(pointer, overlay.name) and overlay.policy.outside_press is :close_on_release
  }

  prove every k, still in stack.overlays {
    if still.name == overlay.name {
      identical(still, overlay)
        and is_outside(stack.overlays, k, point)
        and (has_work_at_stake(before, at) or not has_work_at_stake(stack.overlays, k))
    }
  } by {
    if still.name == overlay.name {
      stays_outside(before, stack.overlays, pressed.closed, at, k, point)
    }
  }

  prove every k, still in stack.overlays {
    if still.name == overlay.name and heeds_presses and not is_at_press {
      stack.release_dismisses(k, point, pointer) and belongs_to(stack.overlays, k, k)
    }
  }

  spec between = stack.overlays
  released = stack.release(point, pointer)
  prove every still in between {
    if still.name == overlay.name and heeds_presses and not is_at_press {
      is_answered(overlay, has_work_at_stake(before, at), released)
    }
  }

  prove every left in stack.overlays {
    not released.closed.has(left.name) and any still in between { still.name == left.name }
  }

  (pressed, released)
}

// The overlay closed, or was reported as kept open, and it objected if it has unsaved work.
spec fn is_answered(overlay: Overlay, may_stay: Bool, outcome: Outcome) -> Bool {
  (outcome.closed.has(overlay.name) or (may_stay and outcome.kept_open.has(overlay.name)))
    and if overlay.has_unsaved_work { outcome.objectors.has(overlay.name) }
}

// Once an overlay has taken a key, holding it down does nothing more, even if a repeat is quiet,
// and whatever calls come between. Only a new stroke of that key ends this.
//
// `pointer` is only here for `happen`, which skips one pointer's calls. That leaves nothing out,
// since the law holds for any pointer, including one that no event names.
fn hold_key(
  edit stack: Stack,
  key: Keystroke,
  events: [Meanwhile],
  is_quiet: Bool,
  pointer: Pointer,
) -> Outcome {
  proved require any i in 0..stack.overlays.size { takes_key(stack.overlays, i, key) }
  proved require every event in events { not event.strikes(key) }
  claim result.receiver is none and result.closed.is_empty() and result.objectors.is_empty()

  _ = stack.key(key)
  for event in events {
    invariant stack.taken_keys.has(key)

    _ = happen(edit stack, event, pointer)
  }

  stack.key(key, is_repeat: true, is_quiet)
}

// A user who opens an overlay, goes to a control in it and closes it is back where they were.
fn look_in(edit stack: Stack, overlay: Overlay, control: Text?) fails Problem {
  claim if succeeds { stack.focus() == (old stack).focus() }

  spec before = stack
  inside = Focus(:overlay(overlay.name), control)
  stack.open(overlay)
  spec opened = stack
  moved = stack.move_focus(inside, is_quiet: true)
  proof filter_all(opened.overlays, each => not moved.closed.has(each.name))
  prove identical(stack.overlays, opened.overlays)
  prove takes_input(opened.overlays, inside.layer)
  proof filter_all(before.visits, visit => visit.layer != inside.layer)
  prove identical(after_visit(opened.visits, inside), before.visits + [inside])
  proof filter_all(before.visits + [inside], visit => is_layer(stack.overlays, visit.layer))
  prove identical(stack.visits, before.visits + [inside])
  discarded = stack.discard(overlay.name)
  prove every i, each in before.overlays {
    each.name == opened.overlays[i].name and not discarded.closed.has(each.name)
  }

  proof filter_all(before.overlays, each => not discarded.closed.has(each.name))
  prove identical(stack.overlays, before.overlays)
  proof filter_all(before.visits, visit => is_layer(stack.overlays, visit.layer))
  prove identical(open_visits(stack.overlays, before.visits + [inside]), before.visits)
}
