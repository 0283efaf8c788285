// Facts about scrolls that the proofs need.

part of overlays

// A scroll closes nothing that it lands in, that's behind a modal, or that a drag began in.
proof fn scroll_spares(stack: Stack, point: Point, outcome: Outcome) {
  require are_distinct_overlays(stack.overlays, outcome.closed)
  require dismisses(stack.overlays, outcome, root => stack.scroll_dismisses(root, point))
  claim stack.spares_drags(outcome.closed) and stack.spares_pans(outcome.closed)
  claim every i, overlay in stack.overlays {
    if outcome.closed.has(overlay.name) {
      not lands_in(stack.overlays, i, point) and not is_behind_modal(stack.overlays, i)
    }
  }

  includes_ancestors(stack.overlays, stack.pans, stack.overlays.size)
  prove every _, drag in stack.drags {
    every overlay in stack.overlays {
      if outcome.closed.has(overlay.name) { not drag.inside.has(overlay.name) }
    }
  } by {
    includes_ancestors(stack.overlays, drag.inside, stack.overlays.size)
  }
}
