// Where the keyboard's focus is, and where it goes back to.

part of overlays

// A layer, and perhaps the caller's name for a control in it.
pub data Focus { layer: Layer, control: Text? }

pub fn Focus.new(take layer: Layer, take control: Text? = none) -> Focus {
  Focus { layer, control }
}

pub fn Stack.focus(self) -> Focus { @visits[@visits.size - 1] }

// Gives the focus to the interactive layer that had it most recently, or else to the top modal.
fn recover_focus(edit visits: List<Focus>, overlays: [Overlay]) {
  if visits.last() is some(focus) and is_interactive(overlays, focus.layer) { return }

  interactive = Set<Layer>.of(interactive_layers(overlays))
  latest = visits.last_where(visit => interactive.has(visit.layer))
  record_visit(edit visits, latest else Focus(lowest_interactive(overlays)))
}

fn record_visit(edit visits: List<Focus>, take focus: Focus) {
  visits.retain(visit => visit.layer != focus.layer)
  visits.push(focus)
}
