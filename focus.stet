// Where the keyboard's focus is, what its moves close, and where it goes back to.

part of overlays

// A layer, and perhaps the caller's name for a control in it.
pub data Focus { layer: Layer, control: Text? }

pub fn Focus.new(take layer: Layer, take control: Text? = none) -> Focus {
  Focus { layer, control }
}

pub fn Stack.focus(self) -> Focus {
  claim @visits.last() == result
  claim takes_input(@overlays, result.layer)

  @visits[@visits.size - 1]
}

// Moves the focus, and dismisses the overlays that close when it goes outside them. If one objects,
// or the layer is behind a modal, the move isn't made and reaches nobody. Fails if the layer isn't
// open.
//
// Set `is_quiet` for a move that a pointer caused, or that carries out this package's own decision.
// It dismisses nothing, and nor does a move to just where the focus is.
pub fn Stack.move_focus(edit self, to: Focus, is_quiet: Bool = false) -> Outcome fails Problem {
  claim fails == not is_layer(old @overlays, to.layer)
  claim if not takes_input(old @overlays, to.layer) { identical(self, old self) }
  claim identical(@drags, old @drags)
  claim if succeeds {
    closes_safely(old @overlays, @overlays, result.closed)
      and @is_described_by(result)
      and respects_modals(old @overlays, result)
      and @can_dispatch(result)
      and @spares_drags(result.closed)
  }

  claim if succeeds {
    if takes_input(old @overlays, to.layer) {
      @has_moved(old self, to, is_quiet, result)
    } else {
      result.receiver is none and dismisses(old @overlays, result, _ => false)
    }
  }

  // Carrying out the package's own decision, or a pointer's, never closes anything more.
  claim if succeeds and (is_quiet or to == (old self).focus()) {
    result.closed.is_empty() and result.objectors.is_empty()
  } by {
    lists_nothing(old @overlays, result.closed)
  }

  if to.layer is :overlay(name) and not @is_open(name) { fail :not_open(name) }
  if not is_interactive(@overlays, to.layer) { return @outcome() }
  @move_to(to, is_quiet)
}

// Call this when Tab runs off either end of the focus's layer. It's a move to that layer's parent,
// or to the top modal if the parent is behind it, at the control remembered there. From a modal or
// the page, the focus stays where it is, and the caller wraps around.
pub fn Stack.tab_out(edit self) -> Outcome {
  claim closes_safely(old @overlays, @overlays, result.closed)
  claim @is_described_by(result)
  claim respects_modals(old @overlays, result)
  claim @can_dispatch(result)
  claim identical(@drags, old @drags) and @spares_drags(result.closed)
  claim any to: Focus {
    is_tab_stop(old @overlays, old @visits, to) and @has_moved(old self, to, false, result)
  }

  // With no pointer down, a Tab never leaves a menu open behind it, unless unsaved work objects.
  claim every overlay in old @overlays {
    if (old self).focus().layer == :overlay(overlay.name)
        and overlay.policy.closes_on_outside_focus
        and not overlay.policy.is_modal
        and @drags.is_empty() {
      result.closed.has(overlay.name) or not result.objectors.is_empty()
    }
  }

  // A Tab is never lost. It reaches the layer that then has the focus, or raises an objection.
  claim result.receiver == result.focus.layer or not result.objectors.is_empty()

  layer = @tab_target()
  to = @visits.last_where(visit => visit.layer == layer) else Focus(layer)

  // A parent is below its child, so the move is out of the family of the layer that it leaves.
  prove every i, overlay in @overlays {
    if @focus().layer == :overlay(overlay.name) and not overlay.policy.is_modal {
      belongs_to(@overlays, i, i) and not is_in_family(@overlays, to.layer, i) and to != @focus()
    }
  }

  @move_to(to, is_quiet: false)
}

// A modal's parent is behind it, so the focus never tabs out of one.
fn Stack.tab_target(self) -> Layer {
  claim takes_input(@overlays, result) and is_tab_target(@overlays, @focus().layer, result)

  :overlay(name) = @focus().layer else return :page
  overlay =
    @overlays.first_where(overlay => overlay.name == name) else panic("the focus's layer is open")
  parent = overlay.parent_layer()
  if is_interactive(@overlays, parent) { parent } else { lowest_interactive(@overlays) }
}

fn Stack.move_to(edit self, to: Focus, is_quiet: Bool) -> Outcome {
  proved require takes_input(@overlays, to.layer)
  claim closes_safely(old @overlays, @overlays, result.closed)
  claim @is_described_by(result)
  claim respects_modals(old @overlays, result)
  claim @can_dispatch(result)
  claim identical(@drags, old @drags) and @spares_drags(result.closed)
  claim @has_moved(old self, to, is_quiet, result)

  wanted = if is_quiet or to == @focus() { Set<Text>() } else { @left_behind(to.layer) }
  prove every i, overlay in @overlays {
    wanted.has(overlay.name)
      == (not is_quiet and @visits.last() != to and @is_left_behind(i, to.layer))
  }

  is_opposed = wanted.has_any(with_work_at_stake(@overlays))
  prove is_opposed
    == any i, overlay in @overlays { wanted.has(overlay.name) and has_work_at_stake(@overlays, i) }
  proof leaves_alone(self, to.layer, wanted)

  // This comes first, or closing the focus's layer would send it to a third layer on the way.
  if not is_opposed { record_visit(edit @visits, to) }
  spec before = self
  outcome = @dismiss(wanted)
  prove if outcome.objectors.size > 0 {
    any overlay in before.overlays { overlay.name == outcome.objectors[0] }
  }

  prove is_opposed == not outcome.objectors.is_empty()
  proof stays_interactive(before.overlays, @overlays, outcome.closed, to.layer)

  Outcome { ..outcome, receiver: if is_opposed { none } else { to.layer } }
}

// The overlays that a move into a layer wants closed.
fn Stack.left_behind(self, layer: Layer) -> Set<Text> {
  claim every i, overlay in @overlays { result.has(overlay.name) == @is_left_behind(i, layer) }
  claim every name in result {
    any overlay in @overlays { overlay.name == name }
  }

  inside = @around(layer)
  names_where(
    @overlays[@floor()..],
    overlay => overlay.policy.closes_on_outside_focus
      and not overlay.policy.is_modal
      and not inside.has(overlay.name)
      and not @has_pointer_in(overlay.name),
  )
}

// Gives the focus to the interactive layer that had it most recently, or else to the top modal.
fn recover_focus(edit visits: List<Focus>, overlays: [Overlay]) {
  proved require is_well_formed(overlays) and are_open_visits(overlays, visits)
  claim recovers(overlays, old visits, visits)
  claim has_usable_focus(overlays, visits) and are_open_visits(overlays, visits)

  if visits.last() is some(focus) and is_interactive(overlays, focus.layer) { return }

  interactive = Set<Layer>.of(interactive_layers(overlays))
  latest = visits.last_where(visit => interactive.has(visit.layer))
  record_visit(edit visits, latest else Focus(lowest_interactive(overlays)))
}

fn record_visit(edit visits: List<Focus>, take focus: Focus) {
  claim identical(visits, after_visit(old visits, old focus))

  visits.retain(visit => visit.layer != focus.layer)
  visits.push(focus)
}
