// Facts about families that the proofs need, most of them by induction over the stack.

part of overlays

proof fn finds_descendants(overlays: [Overlay], names: Set<Text>, family: Set<Text>, end: Int) {
  require is_well_formed(overlays), 0 <= end <= overlays.size
  require every overlay in overlays {
    family.has(overlay.name) == (names.has(overlay.name) or overlay.has_parent_in(family))
  }

  claim every i in 0..end {
    family.has(overlays[i].name) == any root, ancestor in overlays {
      names.has(ancestor.name) and belongs_to(overlays, i, root)
    }
  }

  if end > 0 { finds_descendants(overlays, names, family, end - 1) }
}

proof fn includes_ancestors(overlays: [Overlay], family: Set<Text>, end: Int) {
  require includes_parents(overlays, family), 0 <= end <= overlays.size
  claim every i in 0..end {
    every root, ancestor in overlays {
      if family.has(overlays[i].name) and belongs_to(overlays, i, root) {
        family.has(ancestor.name)
      }
    }
  }

  if end > 0 { includes_ancestors(overlays, family, end - 1) }
}

proof fn finds_only_ancestors(
  overlays: [Overlay],
  names: Set<Text>,
  family: Set<Text>,
  start: Int,
) {
  require is_well_formed(overlays), 0 <= start <= overlays.size
  require every name in family {
    names.has(name) or any child in overlays { child.parent == name and family.has(child.name) }
  }

  claim every root in start..overlays.size {
    if family.has(overlays[root].name) {
      any i, member in overlays { names.has(member.name) and belongs_to(overlays, i, root) }
    }
  }

  decreases overlays.size - start

  if start < overlays.size {
    finds_only_ancestors(overlays, names, family, start + 1)

    prove every child in 0..overlays.size {
      every i in 0..overlays.size {
        if belongs_to(overlays, i, child) and belongs_to(overlays, child, start) {
          belongs_to(overlays, i, start)
        }
      }
    }
  }
}

// Closing other overlays leaves a point outside an overlay, if the one that it lands in stays open.
proof fn stays_outside(
  before: [Overlay],
  after: [Overlay],
  closed: [Text],
  was: Int,
  now: Int,
  point: Point,
) {
  require is_well_formed(before), is_well_formed(after), closes_in_order(before, after, closed)
  require is_outside(before, was, point), 0 <= now < after.size, after[now].name == before[was].name
  require not is_covered(before, was, point) or any top, overlay in before {
    lands_in(before, top, point) and not closed.has(overlay.name)
  }

  claim identical(after[now], before[was]) and is_outside(after, now, point)
  claim if has_work_at_stake(after, now) { has_work_at_stake(before, was) }

  keeps_families(before, after, was, now, after.size)
}

proof fn keeps_families(before: [Overlay], after: [Overlay], was: Int, now: Int, end: Int) {
  require is_well_formed(before),
    every overlay in after {
      any original in before { identical(original, overlay) }
    }

  require 0 <= was < before.size, 0 <= now < after.size, after[now].name == before[was].name
  require 0 <= end <= after.size
  claim every k in 0..end {
    every i, overlay in before {
      if overlay.name == after[k].name and belongs_to(after, k, now) { belongs_to(before, i, was) }
    }
  }

  if end > 0 { keeps_families(before, after, was, now, end - 1) }
}

proof fn keeps_parents(before: [Overlay], after: [Overlay], closed: [Text], names: Set<Text>) {
  require closes_in_order(before, after, closed), includes_parents(before, names)
  claim includes_parents(after, names)
}

proof fn only_closes(before: [Overlay], after: [Overlay], closed: [Text]) {
  require closes_in_order(before, after, closed)
  claim opens_nothing(before, after)
}

proof fn objects_for_work(overlays: [Overlay], objectors: [Text]) {
  require are_distinct_overlays(overlays, objectors), objectors.size > 0
  require every overlay in overlays {
    if objectors.has(overlay.name) { overlay.has_unsaved_work }
  }

  claim any overlay in overlays { overlay.has_unsaved_work and objectors.has(overlay.name) }
}

proof fn lists_nothing(overlays: [Overlay], names: [Text]) {
  require are_distinct_overlays(overlays, names),
    every overlay in overlays { not names.has(overlay.name) }
  claim names.is_empty()
}

// The families that a move dismisses have in them no modal, no drag, and not its layer.
proof fn leaves_alone(stack: Stack, layer: Layer, wanted: Set<Text>) {
  require every i, overlay in stack.overlays {
    if wanted.has(overlay.name) { stack.is_left_behind(i, layer) }
  }

  claim every i, overlay in stack.overlays {
    every root, ancestor in stack.overlays {
      if wanted.has(ancestor.name) and belongs_to(stack.overlays, i, root) {
        (every _, drag in stack.drags { not drag.inside.has(overlay.name) })
          and not is_behind_modal(stack.overlays, i)
          and not overlay.policy.is_modal
          and layer != :overlay(overlay.name)
      }
    }
  }
}

proof fn stays_interactive(before: [Overlay], after: [Overlay], closed: [Text], layer: Layer) {
  require is_well_formed(before), closes_in_order(before, after, closed), takes_input(before, layer)
  require if layer is :overlay(name) { not closed.has(name) }
  claim takes_input(after, layer)
}

proof fn belongs_through(overlays: [Overlay], at: Int, middle: Int, root: Int) {
  require belongs_to(overlays, at, middle), belongs_to(overlays, middle, root)
  claim belongs_to(overlays, at, root)
  decreases max(at, 0)

  prove every up in 0..at {
    if belongs_to(overlays, up, middle) { belongs_to(overlays, up, root) }
  } by {
    if belongs_to(overlays, up, middle) { belongs_through(overlays, up, middle, root) }
  }
}

proof fn families_nest(overlays: [Overlay]) {
  claim every at in 0..overlays.size {
    every middle in 0..overlays.size {
      every root in 0..overlays.size {
        if belongs_to(overlays, at, middle) and belongs_to(overlays, middle, root) {
          belongs_to(overlays, at, root)
        }
      }
    }
  } by {
    if belongs_to(overlays, at, middle) and belongs_to(overlays, middle, root) {
      belongs_through(overlays, at, middle, root)
    }
  }
}

// A key closes nothing behind a modal. Unless an overlay takes it, it closes nothing that the focus
// is in.
proof fn key_spares(overlays: [Overlay], key: Keystroke, focus: Layer, outcome: Outcome) {
  require is_well_formed(overlays)
  require dismisses(overlays, outcome, root => key_dismisses(overlays, root, key, focus))
  claim every i, overlay in overlays {
    if is_behind_modal(overlays, i) { not outcome.closed.has(overlay.name) }
  }

  claim every i, overlay in overlays {
    if is_in_family(overlays, focus, i) and outcome.closed.has(overlay.name) {
      any root in 0..overlays.size { takes_key(overlays, root, key) }
    }
  }

  families_nest(overlays)
}

// Whichever overlay Escape or back picks is the top of its family, so it closes alone.
proof fn escape_closes_one(overlays: [Overlay], key: Keystroke, focus: Layer, outcome: Outcome) {
  require is_well_formed(overlays),
    key is not :other,
    are_distinct_overlays(overlays, outcome.closed)
  require dismisses(overlays, outcome, root => key_dismisses(overlays, root, key, focus))
  claim outcome.closed.size <= 1

  families_nest(overlays)
  prove every root in 0..overlays.size {
    every i in 0..overlays.size {
      if belongs_to(overlays, i, root)
          and (is_asked_by(overlays, root, key) or is_top_hidden(overlays, root, focus)) {
        i == root
      }
    }
  }

  prove every i, one in overlays {
    every j, other in overlays {
      if outcome.closed.has(one.name) and outcome.closed.has(other.name) { i == j }
    }
  }
}

// A press closes nothing that it's inside or that's behind a modal, and only unsaved work saves an
// overlay that it dismisses.
proof fn press_spares(overlays: [Overlay], point: Point, outcome: Outcome) {
  require is_well_formed(overlays)
  require dismisses(overlays, outcome, root => press_dismisses(overlays, root, point))
  claim every i, overlay in overlays {
    if outcome.closed.has(overlay.name) {
      not is_inside(overlays, i, point) and not is_behind_modal(overlays, i)
    }
  }

  claim every i, overlay in overlays {
    if press_dismisses(overlays, i, point) {
      outcome.closed.has(overlay.name) or has_work_at_stake(overlays, i)
    }
  }

  claim outcome.objectors.is_empty() or any i in 0..overlays.size {
    press_dismisses(overlays, i, point) and has_work_at_stake(overlays, i)
  }

  families_nest(overlays)
  prove if outcome.objectors.size > 0 {
    any overlay in overlays { overlay.name == outcome.objectors[0] }
  }
}

// A scroll closes nothing that it lands in, that's behind a modal, or that a drag began in.
proof fn scroll_spares(stack: Stack, point: Point, outcome: Outcome) {
  require are_distinct_overlays(stack.overlays, outcome.closed)
  require dismisses(stack.overlays, outcome, root => stack.scroll_dismisses(root, point))
  claim stack.spares_drags(outcome.closed) and stack.spares_pans(outcome.closed)
  claim every i, overlay in stack.overlays {
    if outcome.closed.has(overlay.name) {
      not lands_in(stack.overlays, i, point) and not is_behind_modal(stack.overlays, i)
    }
  }

  includes_ancestors(stack.overlays, stack.pans, stack.overlays.size)
  prove every _, drag in stack.drags {
    every overlay in stack.overlays {
      if outcome.closed.has(overlay.name) { not drag.inside.has(overlay.name) }
    }
  } by {
    includes_ancestors(stack.overlays, drag.inside, stack.overlays.size)
  }
}
