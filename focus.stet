// Where the keyboard's focus is, what its moves close, and where it goes back to.

part of overlays

// A layer, and perhaps the caller's name for a control in it.
pub data Focus { layer: Layer, control: Text? }

pub fn Focus.new(take layer: Layer, take control: Text? = none) -> Focus {
  Focus { layer, control }
}

pub fn Stack.focus(self) -> Focus {
  claim @visits.last() == result
  claim takes_input(@overlays, result.layer)

  @visits[@visits.size - 1]
}

// Moves the focus, and dismisses the overlays that close when it goes outside them. If one objects,
// or the layer is behind a modal, the move isn't made and reaches nobody. Fails if the layer isn't
// open.
//
// Set `is_quiet` for a move that a pointer caused, or that carries out this package's own decision.
// It dismisses nothing, and nor does a move to just where the focus is.
pub fn Stack.move_focus(edit self, to: Focus, is_quiet: Bool = false) -> Outcome fails Problem {
  if to.layer is :overlay(name) and not @is_open(name) { fail :not_open(name) }
  if not is_interactive(@overlays, to.layer) { return @outcome() }
  @move_to(to, is_quiet)
}

// Call this when Tab runs off either end of the focus's layer. It's a move to that layer's parent,
// or to the top modal if the parent is behind it, at the control remembered there. From a modal or
// the page, the focus stays where it is, and the caller wraps around.
pub fn Stack.tab_out(edit self) -> Outcome {
  layer = @tab_target()
  to = @visits.last_where(visit => visit.layer == layer) else Focus(layer)
  @move_to(to, is_quiet: false)
}

// A modal's parent is behind it, so the focus never tabs out of one.
fn Stack.tab_target(self) -> Layer {
  claim takes_input(@overlays, result)

  :overlay(name) = @focus().layer else return :page
  overlay =
    @overlays.first_where(overlay => overlay.name == name) else panic("the focus's layer is open")
  parent = overlay.parent_layer()
  if is_interactive(@overlays, parent) { parent } else { lowest_interactive(@overlays) }
}

fn Stack.move_to(edit self, to: Focus, is_quiet: Bool) -> Outcome {
  proved require takes_input(@overlays, to.layer)

  wanted = if is_quiet or to == @focus() { Set<Text>() } else { @left_behind(to.layer) }
  if wanted.has_any(with_work_at_stake(@overlays)) { return @dismiss(wanted) }

  // This comes first, or closing the focus's layer would send it to a third layer on the way.
  record_visit(edit @visits, to)
  Outcome { ..@dismiss(wanted), receiver: to.layer }
}

// The overlays that a move into a layer wants closed.
fn Stack.left_behind(self, layer: Layer) -> Set<Text> {
  inside = match layer {
    :page => Set<Text>()
    :overlay(name) => with_ancestors(@overlays, Set<Text>.of([name]))
  }

  names_where(
    @overlays[@floor()..],
    overlay => overlay.policy.closes_on_outside_focus
      and not overlay.policy.is_modal
      and not inside.has(overlay.name)
      and not @is_held(overlay.name),
  )
}

// Gives the focus to the interactive layer that had it most recently, or else to the top modal.
fn recover_focus(edit visits: List<Focus>, overlays: [Overlay]) {
  proved require is_well_formed(overlays) and are_open_visits(overlays, visits)
  claim recovers(overlays, old visits, visits)
  claim has_usable_focus(overlays, visits) and are_open_visits(overlays, visits)

  if visits.last() is some(focus) and is_interactive(overlays, focus.layer) { return }

  interactive = Set<Layer>.of(interactive_layers(overlays))
  latest = visits.last_where(visit => interactive.has(visit.layer))
  record_visit(edit visits, latest else Focus(lowest_interactive(overlays)))
}

fn record_visit(edit visits: List<Focus>, take focus: Focus) {
  claim identical(visits, after_visit(old visits, old focus))

  visits.retain(visit => visit.layer != focus.layer)
  visits.push(focus)
}
