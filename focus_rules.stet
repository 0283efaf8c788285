// The terms that the claims about the focus use. They call none of the package's code, so that a
// slip in that code can't change the claims too.

part of overlays

// The focus is in a layer that's open and isn't behind a modal.
spec fn has_usable_focus(overlays: [Overlay], visits: [Focus]) -> Bool {
  visits.last() is some(focus) and takes_input(overlays, focus.layer)
}

// Only an open layer remembers a control, and it remembers just one.
spec fn are_open_visits(overlays: [Overlay], visits: [Focus]) -> Bool {
  visits.all_distinct(visit => visit.layer)
    and every visit in visits { is_layer(overlays, visit.layer) }
}

spec fn is_layer(overlays: [Overlay], layer: Layer) -> Bool {
  match layer {
    :page => true
    :overlay(name) => any overlay in overlays { overlay.name == name }
  }
}

// The layer is the top modal, or the page if there's none.
spec fn is_base(overlays: [Overlay], layer: Layer) -> Bool {
  match layer {
    :page => not has_modal(overlays)
    :overlay(name) => any i, overlay in overlays {
      overlay.name == name and overlay.policy.is_modal and not is_behind_modal(overlays, i)
    }
  }
}

spec fn open_visits(overlays: [Overlay], visits: [Focus]) -> [Focus] {
  visits.filter(visit => is_layer(overlays, visit.layer))
}

// The focus has gone to a new place, and every other layer keeps its control and its turn.
spec fn after_visit(visits: [Focus], focus: Focus) -> [Focus] {
  visits.filter(visit => visit.layer != focus.layer) + [focus]
}

// This is where the focus last was in an interactive layer. If it never was in one, it's the top
// modal, with no control.
spec fn is_return_point(overlays: [Overlay], visits: [Focus], focus: Focus) -> Bool {
  if visits.find_last_where(visit => takes_input(overlays, visit.layer)) is some(at) {
    focus == visits[at]
  } else {
    is_base(overlays, focus.layer) and focus.control is none
  }
}

// The focus stays where it is if it can, and otherwise returns.
spec fn recovers(overlays: [Overlay], before: [Focus], after: [Focus]) -> Bool {
  if has_usable_focus(overlays, before) {
    identical(after, before)
  } else {
    after.last() is some(focus)
      and is_return_point(overlays, before, focus)
      and identical(after, after_visit(before, focus))
  }
}

// The layers that have closed are forgotten, and the focus moves only if it has to.
spec fn follows(overlays: [Overlay], before: [Focus], after: [Focus]) -> Bool {
  opaque

  recovers(overlays, open_visits(overlays, before), after)
}
