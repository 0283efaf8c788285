// The terms for the claims in focus.stet.

part of overlays

// The focus is in a layer that's open and isn't behind a modal.
spec fn has_usable_focus(overlays: [Overlay], visits: [Focus]) -> Bool {
  visits.last() is some(focus) and takes_input(overlays, focus.layer)
}

// Only an open layer remembers a control, and it remembers just one.
spec fn are_open_visits(overlays: [Overlay], visits: [Focus]) -> Bool {
  visits.all_distinct(visit => visit.layer)
    and every visit in visits { is_layer(overlays, visit.layer) }
}

// The overlay gets the focus as it opens on top of the others.
spec fn gets_focus(overlays: [Overlay], overlay: Overlay) -> Bool {
  parent = layer_of_parent(overlay)
  overlay.policy.is_modal or (overlay.policy.takes_focus and takes_input(overlays, parent))
}

spec fn open_visits(overlays: [Overlay], visits: [Focus]) -> [Focus] {
  visits.filter(visit => is_layer(overlays, visit.layer))
}

// The focus has gone to a new place, and every other layer keeps its control and its turn.
spec fn after_visit(visits: [Focus], focus: Focus) -> [Focus] {
  visits.filter(visit => visit.layer != focus.layer) + [focus]
}

// This is where the focus last was in an interactive layer. If it never was in one, it's the top
// modal, with no control.
spec fn is_return_point(overlays: [Overlay], visits: [Focus], focus: Focus) -> Bool {
  if visits.find_last_where(visit => takes_input(overlays, visit.layer)) is some(at) {
    focus == visits[at]
  } else {
    is_base(overlays, focus.layer) and focus.control is none
  }
}

// The focus stays where it is if it can, and otherwise returns.
spec fn recovers(overlays: [Overlay], before: [Focus], after: [Focus]) -> Bool {
  if has_usable_focus(overlays, before) {
    identical(after, before)
  } else {
    after.last() is some(focus)
      and is_return_point(overlays, before, focus)
      and identical(after, after_visit(before, focus))
  }
}

// The layers that have closed are forgotten, and the focus moves only if it has to.
spec fn follows(overlays: [Overlay], before: [Focus], after: [Focus]) -> Bool {
  opaque

  recovers(overlays, open_visits(overlays, before), after)
}

// A move into the layer dismisses the overlay at a position, if it dismisses anything.
spec fn Stack.is_left_behind(self, at: Int, layer: Layer) -> Bool {
  @overlays.get(at) is some(overlay)
    and overlay.policy.closes_on_outside_focus
    and not overlay.policy.is_modal
    and not is_behind_modal(@overlays, at)
    and not is_in_family(@overlays, layer, at)
    and not (any _, drag in @drags { drag.inside.has(overlay.name) })
}

// This is what a move to an interactive layer does.
spec fn Stack.has_moved(self, before: Stack, to: Focus, is_quiet: Bool, outcome: Outcome) -> Bool {
  may_dismiss = not is_quiet and before.visits.last() != to
  dismisses(before.overlays, outcome, root => may_dismiss and before.is_left_behind(root, to.layer))
    and if outcome.objectors.is_empty() {
      outcome.receiver == to.layer
        and outcome.focus == to
        and identical(@visits, open_visits(@overlays, after_visit(before.visits, to)))
    } else {
      outcome.receiver is none and follows(@overlays, before.visits, @visits)
    }
}

// Tabbing out goes to this layer, at the control that it remembers.
spec fn is_tab_stop(overlays: [Overlay], visits: [Focus], to: Focus) -> Bool {
  visits.last() is some(focus)
    and is_tab_target(overlays, focus.layer, to.layer)
    and (visits.has(to)
      or (to.control is none and every visit in visits { visit.layer != to.layer }))
}

spec fn is_tab_target(overlays: [Overlay], from: Layer, to: Layer) -> Bool {
  :overlay(name) = from else return to is :page
  any overlay in overlays {
    parent = layer_of_parent(overlay)
    overlay.name == name
      and if overlay.policy.is_modal {
        to == from
      } else if takes_input(overlays, parent) {
        to == parent
      } else {
        is_base(overlays, to)
      }
  }
}
