// Facts about keys that the proofs need.

part of overlays

// A key closes nothing behind a modal. Unless an overlay takes it, it closes nothing that the focus
// is in.
proof fn key_spares(overlays: [Overlay], key: Keystroke, focus: Layer, outcome: Outcome) {
  require is_well_formed(overlays)
  require dismisses(overlays, outcome, root => key_dismisses(overlays, root, key, focus))
  claim every i, overlay in overlays {
    if is_behind_modal(overlays, i) { not outcome.closed.has(overlay.name) }
  }

  claim every i, overlay in overlays {
    if is_in_family(overlays, focus, i) and outcome.closed.has(overlay.name) {
      any root in 0..overlays.size { takes_key(overlays, root, key) }
    }
  }

  families_nest(overlays)
}

// Whichever overlay Escape or back picks is the top of its family, so it closes alone.
proof fn escape_closes_one(overlays: [Overlay], key: Keystroke, focus: Layer, outcome: Outcome) {
  require is_well_formed(overlays),
    key is not :other,
    are_distinct_overlays(overlays, outcome.closed)
  require dismisses(overlays, outcome, root => key_dismisses(overlays, root, key, focus))
  claim outcome.closed.size <= 1

  families_nest(overlays)
  prove every root in 0..overlays.size {
    every i in 0..overlays.size {
      if belongs_to(overlays, i, root)
          and (is_picked_by(overlays, root, key)
            or is_top_closed_by_letter(overlays, root, focus)) {
        i == root
      }
    }
  }

  prove every i, one in overlays {
    every j, other in overlays {
      if outcome.closed.has(one.name) and outcome.closed.has(other.name) { i == j }
    }
  }
}
