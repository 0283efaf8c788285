// Takes overlays off the stack.

part of overlays

// What a call decided.
pub data Outcome {
  // These are off the stack now. Take them off the screen in this order, which has children first.
  closed: List<Text>,
}

// Closes an overlay and all that belongs to it. Does nothing if it isn't open.
pub fn Stack.discard(edit self, name: Str) -> Outcome {
  claim closes_in_order(old @overlays, @overlays, result.closed)
  claim not @is_open(name)

  Outcome { closed: @remove(with_descendants(@overlays, Set<Text>.of([name]))) }
}

// This is the only function that takes an overlay off the stack.
fn Stack.remove(edit self, names: Set<Text>) -> List<Text> {
  proved require includes_children(@overlays, names)
  claim closes_in_order(old @overlays, @overlays, result)
  claim every overlay in old @overlays { result.has(overlay.name) == names.has(overlay.name) }

  closed = top_first(@overlays, names)
  proof filter_same(
    @overlays,
    overlay => not names.has(overlay.name),
    overlay => not closed.has(overlay.name),
  )
  @overlays.retain(overlay => not names.has(overlay.name))
  closed
}

// Lists the named overlays from the top of the stack down, which puts children before parents.
fn top_first(overlays: [Overlay], names: Set<Text>) -> List<Text> {
  proved require is_well_formed(overlays)
  claim every overlay in overlays { result.has(overlay.name) == names.has(overlay.name) }
  claim are_distinct_overlays(overlays, result)
  claim if includes_children(overlays, names) { has_children_first(overlays, result) }

  var listed = List<Text>()
  for at, overlay in reverse overlays {
    invariant every i, each in overlays {
      listed.has(each.name) == (i >= at and names.has(each.name))
    }

    invariant are_distinct_overlays(overlays, listed)
    invariant if includes_children(overlays, names) { has_children_first(overlays, listed) }

    if names.has(overlay.name) { listed.push(overlay.name) }
  }

  listed
}

// `closed` lists just the overlays that left, once each, and each comes after all of its children.
spec fn closes_in_order(before: [Overlay], after: [Overlay], closed: [Text]) -> Bool {
  identical(after, before.filter(overlay => not closed.has(overlay.name)))
    and are_distinct_overlays(before, closed)
    and has_children_first(before, closed)
}

spec fn are_distinct_overlays(overlays: [Overlay], names: [Text]) -> Bool {
  names.all_distinct(name => name) and every name in names {
    any overlay in overlays { overlay.name == name }
  }
}

spec fn has_children_first(overlays: [Overlay], names: [Text]) -> Bool {
  every i, name in names {
    every child in overlays {
      if child.parent == name {
        any j in 0..i { names[j] == child.name }
      }
    }
  }
}
