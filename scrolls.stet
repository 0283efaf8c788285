// What a scroll closes, and who gets it.

part of overlays

// Closes the overlays that a scroll falls outside, as their policies say. Nobody gets the scroll if
// the layer under it is locked, or if an overlay objects.
pub fn Stack.scroll(edit self, point: Point) -> Outcome {
  claim closes_safely(old @overlays, @overlays, result.closed)
  claim @is_described_by(result)
  claim respects_modals(old @overlays, result)
  claim @can_dispatch(result)
  claim identical(@drags, old @drags)
    and @spares_drags(result.closed)
    and @spares_pans(result.closed)
  claim dismisses(old @overlays, result, root => (old self).scroll_dismisses(root, point))
  claim if result.receiver is some(layer) { not (old self).scroll_locked().has(layer) }
  claim if is_locked_at(old @overlays, point) or not result.objectors.is_empty() {
    result.receiver is none
  } else {
    is_under(old @overlays, point, result.receiver)
  }

  wanted = @scrolled_away(point)
  under = @layer_at(point)
  is_locked = under is some(layer) and @scroll_locked().has(layer)
  prove every i in 0..@overlays.size {
    if lands_in(@overlays, i, point) {
      is_below_lock(@overlays, i) == is_locked_at(@overlays, point)
    }
  }

  outcome = @dismiss(wanted)
  proof scroll_spares(old self, point, outcome)
  proof only_closes(old @overlays, @overlays, outcome.closed)
  receiver = if is_locked or not outcome.objectors.is_empty() { none } else { under }
  Outcome { ..outcome, receiver }
}

// The overlays that a scroll wants closed. A scroll names no pointer, so this leaves out any that a
// pointer is down in, or that a canceled press may be panning from.
fn Stack.scrolled_away(self, point: Point) -> Set<Text> {
  claim every i, overlay in @overlays { result.has(overlay.name) == @scroll_dismisses(i, point) }

  outside = @outside(point)
  names_where(
    @overlays,
    overlay => overlay.policy.outside_scroll is :close
      and outside.has(overlay.name)
      and not @has_pointer_in(overlay.name)
      and not @pans.has(overlay.name),
  )
}
