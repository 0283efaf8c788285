// Which layers still take input, and which may scroll.

part of overlays

pub type Layer = page | overlay(Text)

// Lists the layers that take input, from the bottom up. Make all the others inert.
pub fn Stack.interactive(self) -> List<Layer> {
  claim lists_interactive(@overlays, result)

  interactive_layers(@overlays)
}

// Lists the layers that mustn't scroll, from the bottom up.
pub fn Stack.scroll_locked(self) -> List<Layer> {
  claim lists_scroll_locked(@overlays, result)

  lock = @overlays.find_last_where(overlay => overlay.policy.locks_scrolling()) else return []
  [Layer.page] + as_layers(@overlays[..lock])
}

fn top_modal(overlays: [Overlay]) -> Int? {
  overlays.find_last_where(overlay => overlay.policy.is_modal)
}

// The position of the lowest overlay that takes input.
fn Stack.floor(self) -> Int { top_modal(@overlays) else 0 }

fn lowest_interactive(overlays: [Overlay]) -> Layer {
  claim is_base(overlays, result)

  modal = top_modal(overlays) else return :page
  :overlay(overlays[modal].name)
}

fn interactive_layers(overlays: [Overlay]) -> List<Layer> {
  proved require is_well_formed(overlays)
  claim lists_interactive(overlays, result)

  modal = top_modal(overlays) else return [Layer.page] + as_layers(overlays)
  as_layers(overlays[modal..])
}

fn is_interactive(overlays: [Overlay], layer: Layer) -> Bool {
  claim result == takes_input(overlays, layer)

  :overlay(name) = layer else return top_modal(overlays) is none
  overlays.last_where(overlay => overlay.name == name or overlay.policy.is_modal)?.name == name
}

fn as_layers(overlays: [Overlay]) -> List<Layer> {
  overlays.map(overlay => Layer.overlay(overlay.name))
}

spec fn has_modal(overlays: [Overlay]) -> Bool {
  any overlay in overlays { overlay.policy.is_modal }
}

spec fn is_behind_modal(overlays: [Overlay], at: Int) -> Bool {
  any i, above in overlays { i > at and above.policy.is_modal }
}

// The page is at position -1.
spec fn is_below_lock(overlays: [Overlay], at: Int) -> Bool {
  any i, above in overlays {
    i > at and (above.policy.is_modal or above.policy.outside_scroll is :lock)
  }
}

spec fn lists_interactive(overlays: [Overlay], layers: [Layer]) -> Bool {
  are_open(overlays, layers)
    and layers.has(:page) == not has_modal(overlays)
    and every i, overlay in overlays {
      layers.has(:overlay(overlay.name)) == not is_behind_modal(overlays, i)
    }
}

spec fn lists_scroll_locked(overlays: [Overlay], layers: [Layer]) -> Bool {
  are_open(overlays, layers)
    and layers.has(:page) == is_below_lock(overlays, -1)
    and every i, overlay in overlays {
      layers.has(:overlay(overlay.name)) == is_below_lock(overlays, i)
    }
}

spec fn are_open(overlays: [Overlay], layers: [Layer]) -> Bool {
  every layer in layers {
    if layer is :overlay(name) {
      any overlay in overlays { overlay.name == name }
    }
  }
}

// Nothing that's behind a modal gets the input, or is closed by it.
spec fn respects_modals(overlays: [Overlay], outcome: Outcome) -> Bool {
  not (has_modal(overlays) and outcome.receiver == :page) and every i, overlay in overlays {
    if is_behind_modal(overlays, i) {
      not outcome.closed.has(overlay.name)
        and not (outcome.receiver is some(:overlay(name)) and name == overlay.name)
    }
  }
}
