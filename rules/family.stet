// The terms for the claims in family.stet.

part of overlays

// Names are unique, and each overlay's parent is open and below it.
spec fn is_well_formed(overlays: [Overlay]) -> Bool {
  overlays.all_distinct(overlay => overlay.name) and every i, overlay in overlays {
    if overlay.parent is some(parent) {
      any j in 0..i { overlays[j].name == parent }
    }
  }
}

// Whether the overlay at a position is the one at `root`, or a descendant of it.
spec fn belongs_to(overlays: [Overlay], at: Int, root: Int) -> Bool {
  claim if result { 0 <= root <= at < overlays.size }
  decreases max(at, 0)

  0 <= at < overlays.size
    and (at == root or any up in 0..at {
      overlays[at].parent == overlays[up].name and belongs_to(overlays, up, root)
    })
}

// The layer is the overlay at `root`, or a descendant of it.
spec fn is_in_family(overlays: [Overlay], layer: Layer, root: Int) -> Bool {
  layer is :overlay(name)
    and any i, overlay in overlays { overlay.name == name and belongs_to(overlays, i, root) }
}

// Whether the overlay at `root`, or a descendant of it, has unsaved work that isn't given up.
spec fn has_work_besides(overlays: [Overlay], root: Int, given_up: [Text]) -> Bool {
  any i, overlay in overlays {
    overlay.has_unsaved_work and not given_up.has(overlay.name) and belongs_to(overlays, i, root)
  }
}

// The same with no work given up.
spec fn has_work_at_stake(overlays: [Overlay], root: Int) -> Bool {
  has_work_besides(overlays, root, [])
}

// The overlay at a position is the topmost of the one at `root` and its descendants.
spec fn is_top_of_family(overlays: [Overlay], at: Int, root: Int) -> Bool {
  belongs_to(overlays, at, root) and every i in 0..overlays.size {
    if i > at { not belongs_to(overlays, i, root) }
  }
}

spec fn includes_children(overlays: [Overlay], names: Set<Text>) -> Bool {
  every overlay in overlays {
    if overlay.parent is some(parent) and names.has(parent) { names.has(overlay.name) }
  }
}

spec fn includes_parents(overlays: [Overlay], names: Set<Text>) -> Bool {
  every overlay in overlays {
    if names.has(overlay.name) and overlay.parent is some(parent) { names.has(parent) }
  }
}
