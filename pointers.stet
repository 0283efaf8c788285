// Input that has a position.

part of overlays

// Closes the overlays that the press falls outside, as their policies say.
pub fn Stack.press(edit self, point: Point) -> Outcome {
  claim closes_safely(old @overlays, @overlays, result.closed)
  claim respects_modals(old @overlays, result)

  outside = @outside(point)
  wanted = names_where(
    @overlays,
    overlay => outside.has(overlay.name) and overlay.policy.outside_press is :close_on_press,
  )
  receiver = if @swallows_press(wanted) { none } else { @layer_at(point) }
  Outcome { ..@dismiss_by_pointer(wanted), receiver }
}

// A press that meets unsaved work is swallowed whatever the policy, since it might follow a link
// away from that work.
fn Stack.swallows_press(self, wanted: Set<Text>) -> Bool {
  at_stake = with_descendants(@overlays, wanted)
  @overlays.any(
    overlay => (wanted.has(overlay.name) and overlay.policy.swallows_press)
      or (at_stake.has(overlay.name) and overlay.has_unsaved_work)
  )
}

fn Stack.dismiss_by_pointer(edit self, wanted: Set<Text>) -> Outcome {
  proved require every i, overlay in @overlays {
    if is_behind_modal(@overlays, i) { not wanted.has(overlay.name) }
  }

  claim closes_safely(old @overlays, @overlays, result.closed)
  claim respects_modals(old @overlays, result)

  spec before = @overlays
  spec floor = @floor()
  outcome = @dismiss(wanted)
  proof closes_nothing_below(before, wanted, outcome.closed, floor)
  outcome
}

proof fn closes_nothing_below(overlays: [Overlay], wanted: Set<Text>, closed: [Text], end: Int) {
  require is_well_formed(overlays), closes_only_families(overlays, wanted, closed)
  require 0 <= end <= overlays.size, every i in 0..end { not wanted.has(overlays[i].name) }
  claim every i in 0..end { not closed.has(overlays[i].name) }

  if end > 0 { closes_nothing_below(overlays, wanted, closed, end - 1) }
}
