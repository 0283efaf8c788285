// Facts about presses that the proofs need.

part of overlays

// A press closes nothing that it's inside or that's behind a modal, and only unsaved work saves an
// overlay that it dismisses.
proof fn press_spares(overlays: [Overlay], point: Point, outcome: Outcome) {
  require is_well_formed(overlays)
  require dismisses(overlays, outcome, root => press_dismisses(overlays, root, point))
  claim every i, overlay in overlays {
    if outcome.closed.has(overlay.name) {
      not is_inside(overlays, i, point) and not is_behind_modal(overlays, i)
    }
  }

  claim every i, overlay in overlays {
    if press_dismisses(overlays, i, point) {
      outcome.closed.has(overlay.name) or has_work_at_stake(overlays, i)
    }
  }

  claim outcome.objectors.is_empty() or any i in 0..overlays.size {
    press_dismisses(overlays, i, point) and has_work_at_stake(overlays, i)
  }

  families_nest(overlays)
  prove if outcome.objectors.size > 0 {
    any overlay in overlays { overlay.name == outcome.objectors[0] }
  }
}
