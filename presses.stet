// What a press and its release close, and who gets them.

part of overlays

// Closes the overlays that the press falls outside, as their policies say, and those whose trigger
// it's on, wherever other pointers are down. If this one was already down, its release is taken to
// have been lost.
pub fn Stack.press(edit self, point: Point, pointer: Pointer = 0) -> Outcome {
  claim closes_safely(old @overlays, @overlays, result.closed)
  claim @is_described_by(result)
  claim respects_modals(old @overlays, result)
  claim @can_dispatch(result)
  claim @continues_other_drags(old self, pointer)
  claim @drags.get(pointer) is some(drag) and drag.receiver == result.receiver
  claim @pans.is_empty()

  // A press never closes what it lands in.
  claim every i, overlay in old @overlays {
    if result.closed.has(overlay.name) { not is_inside(old @overlays, i, point) }
  }

  claim dismisses(old @overlays, result, root => press_dismisses(old @overlays, root, point))
  claim every i, overlay in old @overlays {
    if is_on_trigger(old @overlays, i, point) {
      result.receiver is none
        and (result.closed.has(overlay.name) or has_work_at_stake(old @overlays, i))
    }
  }

  claim every i, overlay in old @overlays {
    @is_dragging(pointer, overlay.name) == is_inside(old @overlays, i, point)
  }

  claim every i, overlay in old @overlays {
    @is_waiting(pointer, overlay.name)
      == (is_due_at_release(old @overlays, i, point) and not objects_early(old @overlays, i, point))
  }

  claim if swallows_press_at(old @overlays, point) {
    result.receiver is none
  } else {
    is_under(old @overlays, point, result.receiver)
  }

  plan = @plan_press(point)
  receiver = plan.drag.receiver
  @pans.clear()
  @drags[pointer] = plan.drag
  outcome = @dismiss(plan.wanted)
  proof press_spares(old @overlays, point, outcome)
  proof only_closes(old @overlays, @overlays, outcome.closed)
  Outcome { ..outcome, receiver }
}

// The overlays that a press wants closed at once, and the drag that it begins.
type PressPlan { wanted: Set<Text>, drag: Drag }

fn Stack.plan_press(self, point: Point) -> PressPlan {
  claim includes_parents(@overlays, result.drag.inside)
  claim every i, overlay in @overlays {
    result.wanted.has(overlay.name) == press_dismisses(@overlays, i, point)
      and result.drag.inside.has(overlay.name) == is_inside(@overlays, i, point)
      and result.drag.pending.has(overlay.name)
        == (is_due_at_release(@overlays, i, point) and not objects_early(@overlays, i, point))
  }

  claim every overlay in @overlays {
    not (result.drag.inside.has(overlay.name) and result.drag.pending.has(overlay.name))
  }

  claim every i, overlay in @overlays {
    if result.wanted.has(overlay.name) {
      not is_inside(@overlays, i, point)
        and (result.drag.receiver is none or not has_work_at_stake(@overlays, i))
    }
  }

  claim if swallows_press_at(@overlays, point) {
    result.drag.receiver is none
  } else {
    is_under(@overlays, point, result.drag.receiver)
  }

  claim if result.drag.receiver is some(:overlay(name)) {
    result.drag.inside.has(name)
      and any i, overlay in @overlays { overlay.name == name and is_inside(@overlays, i, point) }
  }

  // A trigger is part of its popup's parent, even if it's drawn outside that parent's regions.
  triggered = @triggered(point)
  outside = @outside(point).difference(with_ancestors(@overlays, triggered))
  due = @closing_on(:close_on_press, outside).union(triggered)
  later = @closing_on(:close_on_release, outside)
  prove every i, overlay in @overlays {
    due.has(overlay.name) == is_due_at_press(@overlays, i, point)
      and later.has(overlay.name) == is_due_at_release(@overlays, i, point)
  }

  // If anything objects to the press, what would object to the release does so now, so that the
  // user is asked once, about all of it.
  leaving = due.union(later)
  opposed = opposed_among(@overlays, leaving)
  early = if opposed.has_any(due) { later.intersection(opposed) } else { Set<Text>() }
  prove every i, overlay in @overlays {
    early.has(overlay.name) == objects_early(@overlays, i, point)
  }

  // A press that meets unsaved work is swallowed whatever the policy, since it might follow a link
  // away from that work.
  prove triggered.is_empty()
    == not any i in 0..@overlays.size { is_on_trigger(@overlays, i, point) }
  is_swallowed =
    not triggered.is_empty() or not opposed.is_empty() or @is_swallowed_by_policy(leaving, point)

  PressPlan {
    wanted: due.union(early),
    drag: Drag {
      inside: @inside(point),
      pending: later.difference(early),
      receiver: if is_swallowed { none } else { @layer_at(point) },
    },
  }
}

// Whether one of the overlays that are leaving has `swallows_press`. If the press lands in an
// overlay that has it too, as a menu does, then that one's family lets the press through.
fn Stack.is_swallowed_by_policy(self, leaving: Set<Text>, point: Point) -> Bool {
  claim result == any i, overlay in @overlays {
    leaving.has(overlay.name)
      and overlay.policy.swallows_press
      and not lands_in_swallower_of(@overlays, i, point)
  }

  excused = if @hit(point) is some(at) and @overlays[at].policy.swallows_press {
    with_descendants(@overlays, Set<Text>.of([@overlays[at].name]))
  } else {
    Set<Text>()
  }

  @overlays.any(
    overlay => overlay.policy.swallows_press
      and leaving.has(overlay.name)
      and not excused.has(overlay.name)
  )
}

// Closes the overlays that wait for a release, if both it and its press were outside them.
//
// The release goes to whoever got the press. If that layer has since closed or been blocked, or if
// an overlay objects, then nobody gets it, and the caller should cancel what the press began.
pub fn Stack.release(edit self, point: Point, pointer: Pointer = 0) -> Outcome {
  claim closes_safely(old @overlays, @overlays, result.closed)
  claim @is_described_by(result)
  claim respects_modals(old @overlays, result)
  claim @can_dispatch(result)
  claim @continues_other_drags(old self, pointer)
  claim every name in result.closed { not (old self).is_dragging(pointer, name) }
  claim dismisses(old @overlays, result, root => (old self).release_dismisses(root, point, pointer))
  claim not @drags.has(pointer)
  claim if (old @drags).get(pointer) is some(drag) {
    gets_through = drag.receiver is some(layer)
      and takes_input(old @overlays, layer)
      and result.objectors.is_empty()

    result.receiver == if gets_through { drag.receiver } else { none }
  } else {
    is_under(old @overlays, point, result.receiver)
  }

  drag = @drags.get(pointer) else return Outcome { ..@outcome(), receiver: @layer_at(point) }
  wanted = @closing_on(:close_on_release, @outside(point).intersection(drag.pending))
  prove every i, overlay in @overlays {
    wanted.has(overlay.name) == @release_dismisses(i, point, pointer)
  }

  is_still_interactive = drag.receiver is some(layer) and @interactive().has(layer)
  proof includes_ancestors(@overlays, drag.inside, @overlays.size)
  outcome = @dismiss(wanted)
  receiver = if is_still_interactive and outcome.objectors.is_empty() {
    drag.receiver
  } else {
    none
  }

  @drags.swap_remove(pointer)
  Outcome { ..outcome, receiver }
}

fn Stack.closing_on(self, timing: OutsidePress, outside: Set<Text>) -> Set<Text> {
  claim every overlay in @overlays {
    result.has(overlay.name)
      == (outside.has(overlay.name) and overlay.policy.outside_press == timing)
  }

  names_where(
    @overlays,
    overlay => outside.has(overlay.name) and overlay.policy.outside_press == timing,
  )
}
