// Who belongs to whom. A parent is always below its children, so one pass over the stack finds
// every generation.

part of overlays

// Names are unique, and each overlay's parent is open and below it.
spec fn is_well_formed(overlays: [Overlay]) -> Bool {
  overlays.all_distinct(overlay => overlay.name) and every i, overlay in overlays {
    if overlay.parent is some(parent) {
      any j in 0..i { overlays[j].name == parent }
    }
  }
}

fn Overlay.has_parent_in(self, names: Set<Text>) -> Bool {
  @parent is some(parent) and names.has(parent)
}

fn has_children(overlays: [Overlay], name: Str) -> Bool {
  overlays.any(overlay => overlay.parent == name)
}

spec fn includes_children(overlays: [Overlay], names: Set<Text>) -> Bool {
  every overlay in overlays {
    if overlay.has_parent_in(names) { names.has(overlay.name) }
  }
}

fn with_descendants(overlays: [Overlay], names: Set<Text>) -> Set<Text> {
  proved require is_well_formed(overlays)
  claim includes_children(overlays, result)
  claim every overlay in overlays {
    result.has(overlay.name) == (names.has(overlay.name) or overlay.has_parent_in(result))
  }

  var family = Set<Text>()
  for at, overlay in overlays {
    invariant every i in at..overlays.size { not family.has(overlays[i].name) }
    invariant every i in 0..at {
      family.has(overlays[i].name)
        == (names.has(overlays[i].name) or overlays[i].has_parent_in(family))
    }

    if names.has(overlay.name) or overlay.has_parent_in(family) { family.add(overlay.name) }
  }

  family
}

spec fn includes_parents(overlays: [Overlay], names: Set<Text>) -> Bool {
  every overlay in overlays {
    if names.has(overlay.name) and overlay.parent is some(parent) { names.has(parent) }
  }
}

fn with_ancestors(overlays: [Overlay], names: Set<Text>) -> Set<Text> {
  proved require is_well_formed(overlays)
  claim every name in names { result.has(name) }
  claim includes_parents(overlays, result)
  claim every name in result {
    names.has(name) or any child in overlays { child.parent == name and result.has(child.name) }
  }

  var family = copy names
  for overlay in reverse overlays {
    if family.has(overlay.name) and overlay.parent is some(parent) { family.add(parent) }
  }

  family
}

// An overlay that's kept open, with all its ancestors, isn't closed as someone's descendant.
proof fn kept_are_not_descendants(
  overlays: [Overlay],
  kept: Set<Text>,
  roots: Set<Text>,
  family: Set<Text>,
  end: Int,
) {
  require is_well_formed(overlays), includes_parents(overlays, kept), 0 <= end <= overlays.size
  require every overlay in overlays {
    if family.has(overlay.name) { roots.has(overlay.name) or overlay.has_parent_in(family) }
  }

  require every overlay in overlays { not (roots.has(overlay.name) and kept.has(overlay.name)) }
  claim every i in 0..end {
    not (family.has(overlays[i].name) and kept.has(overlays[i].name))
  }

  if end > 0 {
    kept_are_not_descendants(overlays, kept, roots, family, end - 1)
  }
}

// If nobody in a family objects, nobody in it is kept open as an objector's ancestor.
proof fn no_ancestors_without_roots(
  overlays: [Overlay],
  family: Set<Text>,
  roots: Set<Text>,
  kept: Set<Text>,
  start: Int,
) {
  require is_well_formed(overlays), includes_children(overlays, family), 0 <= start <= overlays.size
  require every name in kept {
    roots.has(name) or any child in overlays { child.parent == name and kept.has(child.name) }
  }

  require every overlay in overlays { not (roots.has(overlay.name) and family.has(overlay.name)) }
  claim every i in start..overlays.size {
    not (family.has(overlays[i].name) and kept.has(overlays[i].name))
  }

  decreases overlays.size - start

  if start < overlays.size {
    no_ancestors_without_roots(overlays, family, roots, kept, start + 1)
  }
}

proof fn ancestors_are_below(overlays: [Overlay], roots: Set<Text>, family: Set<Text>, start: Int) {
  require is_well_formed(overlays), 0 <= start <= overlays.size
  require every name in family {
    roots.has(name) or any child in overlays { child.parent == name and family.has(child.name) }
  }

  require every i in start..overlays.size { not roots.has(overlays[i].name) }
  claim every i in start..overlays.size { not family.has(overlays[i].name) }
  decreases overlays.size - start

  if start < overlays.size { ancestors_are_below(overlays, roots, family, start + 1) }
}

fn names_where(overlays: [Overlay], matches: pure fn(Overlay) -> Bool) -> Set<Text> {
  claim every overlay in overlays {
    if matches(overlay) { result.has(overlay.name) }
  }

  claim every name in result {
    any overlay in overlays { overlay.name == name and matches(overlay) }
  }

  var names = Set<Text>()
  for overlay in overlays {
    if matches(overlay) { names.add(overlay.name) }
  }

  names
}
