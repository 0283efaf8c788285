// Who belongs to whom. A parent is always below its children, so one pass over the stack finds
// every generation.

part of overlays

// Names are unique, and each overlay's parent is open and below it.
spec fn is_well_formed(overlays: [Overlay]) -> Bool {
  overlays.all_distinct(overlay => overlay.name) and every i, overlay in overlays {
    if overlay.parent is some(parent) {
      any j in 0..i { overlays[j].name == parent }
    }
  }
}

fn Overlay.has_parent_in(self, names: Set<Text>) -> Bool {
  @parent is some(parent) and names.has(parent)
}

spec fn includes_children(overlays: [Overlay], names: Set<Text>) -> Bool {
  every overlay in overlays {
    if overlay.has_parent_in(names) { names.has(overlay.name) }
  }
}

fn with_descendants(overlays: [Overlay], names: Set<Text>) -> Set<Text> {
  proved require is_well_formed(overlays)
  claim includes_children(overlays, result)
  claim every overlay in overlays {
    result.has(overlay.name) == (names.has(overlay.name) or overlay.has_parent_in(result))
  }

  var family = Set<Text>()
  for at, overlay in overlays {
    invariant every i in at..overlays.size { not family.has(overlays[i].name) }
    invariant every i in 0..at {
      family.has(overlays[i].name)
        == (names.has(overlays[i].name) or overlays[i].has_parent_in(family))
    }

    if names.has(overlay.name) or overlay.has_parent_in(family) { family.add(overlay.name) }
  }

  family
}
