// Who belongs to whom. A parent is always below its children, so one pass over the stack finds
// every generation.

part of overlays

fn Overlay.has_parent_in(self, names: Set<Text>) -> Bool {
  @parent is some(parent) and names.has(parent)
}

// The position of the topmost of the named overlays and their descendants.
fn top_of_families(overlays: [Overlay], names: Set<Text>) -> Int? {
  proved require is_well_formed(overlays)
  claim if result is some(top) {
    0 <= top < overlays.size and any root, ancestor in overlays {
      names.has(ancestor.name) and belongs_to(overlays, top, root)
    }
  }

  claim every i in 0..overlays.size {
    every root, ancestor in overlays {
      if names.has(ancestor.name) and belongs_to(overlays, i, root) {
        result is some(top) and i <= top
      }
    }
  }

  if names.is_empty() { return none }
  families = with_descendants(overlays, names)
  overlays.find_last_where(overlay => families.has(overlay.name))
}

fn with_descendants(overlays: [Overlay], names: Set<Text>) -> Set<Text> {
  proved require is_well_formed(overlays)
  claim includes_children(overlays, result)
  claim every overlay in overlays {
    result.has(overlay.name) == (names.has(overlay.name) or overlay.has_parent_in(result))
  }

  claim every i, overlay in overlays {
    result.has(overlay.name) == any root, ancestor in overlays {
      names.has(ancestor.name) and belongs_to(overlays, i, root)
    }
  }

  var family = Set<Text>()
  for at, overlay in overlays {
    invariant every i in at..overlays.size { not family.has(overlays[i].name) }

    // A parent is below its children, so each overlay is settled as soon as it's reached.
    invariant every i in 0..at {
      family.has(overlays[i].name)
        == (names.has(overlays[i].name) or overlays[i].has_parent_in(family))
    }

    if names.has(overlay.name) or overlay.has_parent_in(family) { family.add(overlay.name) }
  }

  proof finds_descendants(overlays, names, family, overlays.size)
  family
}

fn with_ancestors(overlays: [Overlay], names: Set<Text>) -> Set<Text> {
  proved require is_well_formed(overlays)
  claim every name in names { result.has(name) }
  claim includes_parents(overlays, result)
  claim every name in result {
    names.has(name) or any child in overlays { child.parent == name and result.has(child.name) }
  }

  claim every root, overlay in overlays {
    result.has(overlay.name)
      == any i, member in overlays { names.has(member.name) and belongs_to(overlays, i, root) }
  }

  var family = copy names
  for overlay in reverse overlays {
    if family.has(overlay.name) and overlay.parent is some(parent) { family.add(parent) }
  }

  proof finds_only_ancestors(overlays, names, family, 0)
  proof includes_ancestors(overlays, family, overlays.size)
  family
}

// A layer's own overlay and its ancestors. The page has none.
fn Stack.around(self, layer: Layer) -> Set<Text> {
  claim includes_parents(@overlays, result)
  claim every i, overlay in @overlays {
    result.has(overlay.name) == is_in_family(@overlays, layer, i)
  }

  :overlay(name) = layer else return Set()
  with_ancestors(@overlays, Set<Text>.of([name]))
}

// The overlays that have unsaved work that isn't given up, and their ancestors.
fn with_work_at_stake(overlays: [Overlay], given_up: [Text] = []) -> Set<Text> {
  proved require is_well_formed(overlays)
  claim includes_parents(overlays, result)
  claim every root, overlay in overlays {
    result.has(overlay.name) == has_work_besides(overlays, root, given_up)
  }

  waived = Set<Text>.of(given_up)
  unsaved =
    names_where(overlays, overlay => overlay.has_unsaved_work and not waived.has(overlay.name))
  if unsaved.is_empty() { unsaved } else { with_ancestors(overlays, unsaved) }
}

// Those of the wanted overlays that unsaved work will keep open.
fn opposed_among(overlays: [Overlay], wanted: Set<Text>) -> Set<Text> {
  proved require is_well_formed(overlays)
  claim every i, overlay in overlays {
    result.has(overlay.name) == (wanted.has(overlay.name) and has_work_at_stake(overlays, i))
  }

  claim result.is_empty() == not any i, overlay in overlays {
    wanted.has(overlay.name) and has_work_at_stake(overlays, i)
  }

  claim every name in result {
    any overlay in overlays { overlay.name == name }
  }

  // Most inputs want nothing closed, and needn't look for unsaved work.
  if wanted.is_empty() { return Set() }
  with_work_at_stake(overlays).intersection(wanted)
}

fn names_where(overlays: [Overlay], matches: pure fn(Overlay) -> Bool) -> Set<Text> {
  claim every overlay in overlays {
    if matches(overlay) { result.has(overlay.name) }
  }

  claim every name in result {
    any overlay in overlays { overlay.name == name and matches(overlay) }
  }

  var names = Set<Text>()
  for overlay in overlays {
    if matches(overlay) { names.add(overlay.name) }
  }

  names
}
