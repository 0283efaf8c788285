// The terms for the claims in keys.stet. `focus` is the focus's layer as the key goes down.

part of overlays

// A new keystroke dismisses the overlay at a position.
spec fn key_dismisses(overlays: [Overlay], at: Int, key: Keystroke, focus: Layer) -> Bool {
  opaque

  if key is :other {
    is_typed_away(overlays, at, focus)
  } else {
    opposes_escape(overlays, at, key, focus) or is_closed_by_escape(overlays, at, key, focus)
  }
}

// Escape or back dismisses the overlay at a position, and unsaved work keeps it open.
spec fn opposes_escape(overlays: [Overlay], at: Int, key: Keystroke, focus: Layer) -> Bool {
  (is_picked_by(overlays, at, key) and overlays[at].has_unsaved_work)
    or (is_typed_away(overlays, at, focus) and has_work_at_stake(overlays, at))
}

// The overlay at a position is the one that Escape or back closes. That's the one that the key
// picks, or if that doesn't close, the topmost of those that a letter would close.
spec fn is_closed_by_escape(overlays: [Overlay], at: Int, key: Keystroke, focus: Layer) -> Bool {
  (is_picked_by(overlays, at, key) and not overlays[at].has_unsaved_work)
    or (is_top_closed_by_letter(overlays, at, focus) and every i, overlay in overlays {
      if is_picked_by(overlays, i, key) { overlay.has_unsaved_work }
    })
}

// The overlay at a position closes on an outside key, and a keystroke is outside it.
spec fn is_typed_away(overlays: [Overlay], at: Int, focus: Layer) -> Bool {
  overlays.get(at) is some(overlay)
    and overlay.policy.closes_on_outside_key
    and not overlay.policy.is_modal
    and not is_behind_modal(overlays, at)
    and not is_in_family(overlays, focus, at)
}

// A letter would close the overlay at a position.
spec fn is_closed_by_letter(overlays: [Overlay], at: Int, focus: Layer) -> Bool {
  any root in 0..overlays.size {
    is_typed_away(overlays, root, focus)
      and belongs_to(overlays, at, root)
      and not has_work_at_stake(overlays, root)
  }
}

spec fn is_top_closed_by_letter(overlays: [Overlay], at: Int, focus: Layer) -> Bool {
  is_closed_by_letter(overlays, at, focus) and every i in 0..overlays.size {
    if i > at { not is_closed_by_letter(overlays, i, focus) }
  }
}

// The overlay at a position is the topmost in the family of the one that takes the key.
spec fn is_picked_by(overlays: [Overlay], at: Int, key: Keystroke) -> Bool {
  any root in 0..overlays.size {
    takes_key(overlays, root, key) and is_top_of_family(overlays, at, root)
  }
}

// The overlay at a position closes on the key, and all those above it let the key pass.
spec fn takes_key(overlays: [Overlay], at: Int, key: Keystroke) -> Bool {
  0 <= at < overlays.size and is_bound_to(overlays[at].policy, key) and every i, above in overlays {
    if i > at {
      not is_bound_to(above.policy, key) and not above.policy.is_modal
    }
  }
}

// This is kept apart from `closes_on`, so that a slip there can't change the claims too.
spec fn is_bound_to(policy: Policy, key: Keystroke) -> Bool {
  (key is :escape and policy.closes_on_escape) or (key is :back and policy.closes_on_back)
}
