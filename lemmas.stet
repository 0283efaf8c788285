// Facts about families that the proofs need, most of them by induction over the stack.

part of overlays

proof fn finds_descendants(overlays: [Overlay], names: Set<Text>, family: Set<Text>, end: Int) {
  require is_well_formed(overlays), 0 <= end <= overlays.size
  require every overlay in overlays {
    family.has(overlay.name) == (names.has(overlay.name) or overlay.has_parent_in(family))
  }

  claim every i in 0..end {
    family.has(overlays[i].name) == any root, ancestor in overlays {
      names.has(ancestor.name) and belongs_to(overlays, i, root)
    }
  }

  if end > 0 { finds_descendants(overlays, names, family, end - 1) }
}

proof fn includes_ancestors(overlays: [Overlay], family: Set<Text>, end: Int) {
  require includes_parents(overlays, family), 0 <= end <= overlays.size
  claim every i in 0..end {
    every root, ancestor in overlays {
      if family.has(overlays[i].name) and belongs_to(overlays, i, root) {
        family.has(ancestor.name)
      }
    }
  }

  if end > 0 { includes_ancestors(overlays, family, end - 1) }
}

proof fn finds_only_ancestors(
  overlays: [Overlay],
  names: Set<Text>,
  family: Set<Text>,
  start: Int,
) {
  require is_well_formed(overlays), 0 <= start <= overlays.size
  require every name in family {
    names.has(name) or any child in overlays { child.parent == name and family.has(child.name) }
  }

  claim every root in start..overlays.size {
    if family.has(overlays[root].name) {
      any i, member in overlays { names.has(member.name) and belongs_to(overlays, i, root) }
    }
  }

  decreases overlays.size - start

  if start < overlays.size {
    finds_only_ancestors(overlays, names, family, start + 1)

    prove every child in 0..overlays.size {
      every i in 0..overlays.size {
        if belongs_to(overlays, i, child) and belongs_to(overlays, child, start) {
          belongs_to(overlays, i, start)
        }
      }
    }
  }
}

proof fn childless_is_alone(overlays: [Overlay], root: Int, end: Int) {
  require 0 <= root < overlays.size, 0 <= end <= overlays.size
  require every overlay in overlays { overlay.parent != overlays[root].name }
  claim every i in 0..end { belongs_to(overlays, i, root) == (i == root) }

  if end > 0 { childless_is_alone(overlays, root, end - 1) }
}

// Closing other overlays leaves a point outside an overlay, if the one that it lands in stays open.
proof fn stays_outside(
  before: [Overlay],
  after: [Overlay],
  closed: [Text],
  was: Int,
  now: Int,
  point: Point,
) {
  require is_well_formed(before), is_well_formed(after), closes_in_order(before, after, closed)
  require is_outside(before, was, point), 0 <= now < after.size, after[now].name == before[was].name
  require not is_covered(before, was, point) or any top, overlay in before {
    lands_in(before, top, point) and not closed.has(overlay.name)
  }

  claim identical(after[now], before[was]) and is_outside(after, now, point)
  claim if has_work_at_stake(after, now) { has_work_at_stake(before, was) }

  keeps_families(before, after, was, now, after.size)
}

proof fn keeps_families(before: [Overlay], after: [Overlay], was: Int, now: Int, end: Int) {
  require is_well_formed(before),
    every overlay in after {
      any original in before { identical(original, overlay) }
    }

  require 0 <= was < before.size, 0 <= now < after.size, after[now].name == before[was].name
  require 0 <= end <= after.size
  claim every k in 0..end {
    every i, overlay in before {
      if overlay.name == after[k].name and belongs_to(after, k, now) { belongs_to(before, i, was) }
    }
  }

  if end > 0 { keeps_families(before, after, was, now, end - 1) }
}

proof fn keeps_parents(before: [Overlay], after: [Overlay], closed: [Text], names: Set<Text>) {
  require closes_in_order(before, after, closed), includes_parents(before, names)
  claim includes_parents(after, names)
}

proof fn lists_nothing(overlays: [Overlay], names: [Text]) {
  require are_distinct_overlays(overlays, names),
    every overlay in overlays { not names.has(overlay.name) }
  claim names.is_empty()
}

// The families that a move dismisses have in them no modal, nothing that's held, and not its layer.
proof fn leaves_alone(stack: Stack, layer: Layer, wanted: Set<Text>) {
  require every i, overlay in stack.overlays {
    if wanted.has(overlay.name) { stack.is_left_behind(i, layer) }
  }

  claim every i, overlay in stack.overlays {
    every root, ancestor in stack.overlays {
      if wanted.has(ancestor.name) and belongs_to(stack.overlays, i, root) {
        not stack.pans.has(overlay.name)
          and (every _, drag in stack.drags { not drag.inside.has(overlay.name) })
          and not is_behind_modal(stack.overlays, i)
          and not overlay.policy.is_modal
          and layer != :overlay(overlay.name)
      }
    }
  }
}

proof fn stays_interactive(before: [Overlay], after: [Overlay], closed: [Text], layer: Layer) {
  require is_well_formed(before), closes_in_order(before, after, closed), takes_input(before, layer)
  require if layer is :overlay(name) { not closed.has(name) }
  claim takes_input(after, layer)
}
