// Which layers still take input, and which may scroll.

part of overlays

pub type Layer = page | overlay(Text)

// Lists the layers that take input, from the bottom up. Make all the others inert.
pub fn Stack.interactive(self) -> List<Layer> {
  claim lists_interactive(@overlays, result)

  interactive_layers(@overlays)
}

// Lists the layers that mustn't scroll, from the bottom up.
pub fn Stack.scroll_locked(self) -> List<Layer> {
  claim lists_scroll_locked(@overlays, result)

  lock = @overlays.find_last_where(overlay => overlay.policy.locks_scrolling()) else return []
  [Layer.page] + as_layers(@overlays[..lock])
}

fn top_modal(overlays: [Overlay]) -> Int? {
  overlays.find_last_where(overlay => overlay.policy.is_modal)
}

// The position of the lowest overlay that takes input.
fn Stack.floor(self) -> Int { top_modal(@overlays) else 0 }

fn lowest_interactive(overlays: [Overlay]) -> Layer {
  claim is_base(overlays, result)

  modal = top_modal(overlays) else return :page
  :overlay(overlays[modal].name)
}

fn interactive_layers(overlays: [Overlay]) -> List<Layer> {
  proved require is_well_formed(overlays)
  claim lists_interactive(overlays, result)

  modal = top_modal(overlays) else return [Layer.page] + as_layers(overlays)
  as_layers(overlays[modal..])
}

fn is_interactive(overlays: [Overlay], layer: Layer) -> Bool {
  claim result == takes_input(overlays, layer)

  :overlay(name) = layer else return top_modal(overlays) is none
  overlays.last_where(overlay => overlay.name == name or overlay.policy.is_modal)?.name == name
}

fn as_layers(overlays: [Overlay]) -> List<Layer> {
  overlays.map(overlay => Layer.overlay(overlay.name))
}

fn Overlay.parent_layer(self) -> Layer {
  if @parent is some(parent) { :overlay(parent) } else { :page }
}
