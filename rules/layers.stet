// The terms for the claims in layers.stet.

part of overlays

// The layer is the page or an open overlay.
spec fn is_layer(overlays: [Overlay], layer: Layer) -> Bool {
  match layer {
    :page => true
    :overlay(name) => any overlay in overlays { overlay.name == name }
  }
}

// This is kept apart from `Overlay.parent_layer`, so that a slip there can't change the claims too.
spec fn layer_of_parent(overlay: Overlay) -> Layer {
  if overlay.parent is some(parent) { :overlay(parent) } else { :page }
}

spec fn has_modal(overlays: [Overlay]) -> Bool {
  any overlay in overlays { overlay.policy.is_modal }
}

spec fn is_behind_modal(overlays: [Overlay], at: Int) -> Bool {
  any i, above in overlays { i > at and above.policy.is_modal }
}

spec fn takes_input(overlays: [Overlay], layer: Layer) -> Bool {
  match layer {
    :page => not has_modal(overlays)
    :overlay(name) => any i, overlay in overlays {
      overlay.name == name and not is_behind_modal(overlays, i)
    }
  }
}

// The layer is the top modal, or the page if there's none.
spec fn is_base(overlays: [Overlay], layer: Layer) -> Bool {
  match layer {
    :page => not has_modal(overlays)
    :overlay(name) => any i, overlay in overlays {
      overlay.name == name and overlay.policy.is_modal and not is_behind_modal(overlays, i)
    }
  }
}

// The page is at position -1.
spec fn is_below_lock(overlays: [Overlay], at: Int) -> Bool {
  any i, above in overlays {
    i > at and (above.policy.is_modal or above.policy.outside_scroll is :lock)
  }
}

spec fn lists_interactive(overlays: [Overlay], layers: [Layer]) -> Bool {
  are_open(overlays, layers)
    and layers.has(:page) == not has_modal(overlays)
    and every i, overlay in overlays {
      layers.has(:overlay(overlay.name)) == not is_behind_modal(overlays, i)
    }
}

spec fn lists_scroll_locked(overlays: [Overlay], layers: [Layer]) -> Bool {
  are_open(overlays, layers)
    and layers.has(:page) == is_below_lock(overlays, -1)
    and every i, overlay in overlays {
      layers.has(:overlay(overlay.name)) == is_below_lock(overlays, i)
    }
}

spec fn are_open(overlays: [Overlay], layers: [Layer]) -> Bool {
  every layer in layers { is_layer(overlays, layer) }
}

// Nothing that's behind a modal gets the input, or is closed by it.
spec fn respects_modals(overlays: [Overlay], outcome: Outcome) -> Bool {
  not (has_modal(overlays) and outcome.receiver == :page) and every i, overlay in overlays {
    if is_behind_modal(overlays, i) {
      not outcome.closed.has(overlay.name)
        and not (outcome.receiver is some(:overlay(name)) and name == overlay.name)
    }
  }
}
