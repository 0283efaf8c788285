// Which layers still take input, and which may scroll.

part of overlays

pub type Layer = page | overlay(Text)

// Lists the layers that take input, from the bottom up. Make all the others inert.
pub fn Stack.interactive(self) -> List<Layer> {
  claim result.has(:page) == not has_modal(@overlays)
  claim every i, overlay in @overlays {
    result.has(:overlay(overlay.name)) == not is_behind_modal(@overlays, i)
  }

  modal = @top_modal() else return [Layer.page] + as_layers(@overlays)
  as_layers(@overlays[modal..])
}

// Lists the layers that mustn't scroll, from the bottom up.
pub fn Stack.scroll_locked(self) -> List<Layer> {
  claim result.has(:page)
    == @overlays.any(overlay => overlay.policy.is_modal or overlay.policy.outside_scroll is :lock)

  lock = @overlays.find_last_where(overlay => overlay.policy.locks_scrolling()) else return []
  [Layer.page] + as_layers(@overlays[..lock])
}

fn Stack.top_modal(self) -> Int? {
  @overlays.find_last_where(overlay => overlay.policy.is_modal)
}

// The position of the lowest overlay that takes input.
fn Stack.floor(self) -> Int { @top_modal() else 0 }

fn Stack.lowest_interactive(self) -> Layer {
  modal = @top_modal() else return :page
  :overlay(@overlays[modal].name)
}

fn as_layers(overlays: [Overlay]) -> List<Layer> {
  overlays.map(overlay => Layer.overlay(overlay.name))
}

spec fn has_modal(overlays: [Overlay]) -> Bool {
  any overlay in overlays { overlay.policy.is_modal }
}

spec fn is_behind_modal(overlays: [Overlay], at: Int) -> Bool {
  any i, above in overlays { i > at and above.policy.is_modal }
}

// Nothing that's behind a modal gets the input, or is closed by it.
spec fn respects_modals(overlays: [Overlay], outcome: Outcome) -> Bool {
  not (has_modal(overlays) and outcome.receiver == :page) and every i, overlay in overlays {
    if is_behind_modal(overlays, i) {
      not outcome.closed.has(overlay.name)
        and not (outcome.receiver is some(:overlay(name)) and name == overlay.name)
    }
  }
}
