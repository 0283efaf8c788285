// Facts about families that the proofs need, most of them by induction over the stack.

part of overlays

proof fn finds_descendants(overlays: [Overlay], names: Set<Text>, family: Set<Text>, end: Int) {
  require is_well_formed(overlays), 0 <= end <= overlays.size
  require every overlay in overlays {
    family.has(overlay.name) == (names.has(overlay.name) or overlay.has_parent_in(family))
  }

  claim every i in 0..end {
    family.has(overlays[i].name) == any root, ancestor in overlays {
      names.has(ancestor.name) and belongs_to(overlays, i, root)
    }
  }

  if end > 0 { finds_descendants(overlays, names, family, end - 1) }
}

proof fn includes_ancestors(overlays: [Overlay], family: Set<Text>, end: Int) {
  require includes_parents(overlays, family), 0 <= end <= overlays.size
  claim every i in 0..end {
    every root, ancestor in overlays {
      if family.has(overlays[i].name) and belongs_to(overlays, i, root) {
        family.has(ancestor.name)
      }
    }
  }

  if end > 0 { includes_ancestors(overlays, family, end - 1) }
}

proof fn finds_only_ancestors(
  overlays: [Overlay],
  names: Set<Text>,
  family: Set<Text>,
  start: Int,
) {
  require is_well_formed(overlays), 0 <= start <= overlays.size
  require every name in family {
    names.has(name) or any child in overlays { child.parent == name and family.has(child.name) }
  }

  claim every root in start..overlays.size {
    if family.has(overlays[root].name) {
      any i, member in overlays { names.has(member.name) and belongs_to(overlays, i, root) }
    }
  }

  decreases overlays.size - start

  if start < overlays.size {
    finds_only_ancestors(overlays, names, family, start + 1)

    prove every child in 0..overlays.size {
      every i in 0..overlays.size {
        if belongs_to(overlays, i, child) and belongs_to(overlays, child, start) {
          belongs_to(overlays, i, start)
        }
      }
    }
  }
}

proof fn belongs_through(overlays: [Overlay], at: Int, middle: Int, root: Int) {
  require belongs_to(overlays, at, middle), belongs_to(overlays, middle, root)
  claim belongs_to(overlays, at, root)
  decreases max(at, 0)

  prove every up in 0..at {
    if belongs_to(overlays, up, middle) { belongs_to(overlays, up, root) }
  } by {
    if belongs_to(overlays, up, middle) { belongs_through(overlays, up, middle, root) }
  }
}

proof fn families_nest(overlays: [Overlay]) {
  claim every at in 0..overlays.size {
    every middle in 0..overlays.size {
      every root in 0..overlays.size {
        if belongs_to(overlays, at, middle) and belongs_to(overlays, middle, root) {
          belongs_to(overlays, at, root)
        }
      }
    }
  } by {
    if belongs_to(overlays, at, middle) and belongs_to(overlays, middle, root) {
      belongs_through(overlays, at, middle, root)
    }
  }
}
