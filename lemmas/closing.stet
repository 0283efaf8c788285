// Facts about closures and objections that the proofs need.

part of overlays

proof fn only_closes(before: [Overlay], after: [Overlay], closed: [Text]) {
  require closes_in_order(before, after, closed)
  claim opens_nothing(before, after)
}

proof fn keeps_parents(before: [Overlay], after: [Overlay], closed: [Text], names: Set<Text>) {
  require closes_in_order(before, after, closed), includes_parents(before, names)
  claim includes_parents(after, names)
}

proof fn stays_interactive(before: [Overlay], after: [Overlay], closed: [Text], layer: Layer) {
  require is_well_formed(before), closes_in_order(before, after, closed), takes_input(before, layer)
  require if layer is :overlay(name) { not closed.has(name) }
  claim takes_input(after, layer)
}

// Closing other overlays leaves a point outside an overlay, if the one that it lands in stays open.
proof fn stays_outside(
  before: [Overlay],
  after: [Overlay],
  closed: [Text],
  was: Int,
  now: Int,
  point: Point,
) {
  require is_well_formed(before), is_well_formed(after), closes_in_order(before, after, closed)
  require is_outside(before, was, point), 0 <= now < after.size, after[now].name == before[was].name
  require not is_covered(before, was, point) or any top, overlay in before {
    lands_in(before, top, point) and not closed.has(overlay.name)
  }

  claim identical(after[now], before[was]) and is_outside(after, now, point)
  claim if has_work_at_stake(after, now) { has_work_at_stake(before, was) }

  keeps_families(before, after, was, now, after.size)
}

proof fn keeps_families(before: [Overlay], after: [Overlay], was: Int, now: Int, end: Int) {
  require is_well_formed(before),
    every overlay in after {
      any original in before { identical(original, overlay) }
    }

  require 0 <= was < before.size, 0 <= now < after.size, after[now].name == before[was].name
  require 0 <= end <= after.size
  claim every k in 0..end {
    every i, overlay in before {
      if overlay.name == after[k].name and belongs_to(after, k, now) { belongs_to(before, i, was) }
    }
  }

  if end > 0 { keeps_families(before, after, was, now, end - 1) }
}

proof fn objects_for_work(overlays: [Overlay], objectors: [Text]) {
  require are_distinct_overlays(overlays, objectors), objectors.size > 0
  require every overlay in overlays {
    if objectors.has(overlay.name) { overlay.has_unsaved_work }
  }

  claim any overlay in overlays { overlay.has_unsaved_work and objectors.has(overlay.name) }
}

proof fn lists_nothing(overlays: [Overlay], names: [Text]) {
  require are_distinct_overlays(overlays, names),
    every overlay in overlays { not names.has(overlay.name) }
  claim names.is_empty()
}
