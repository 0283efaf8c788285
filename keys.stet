// Escape, the back action and other keys.

part of overlays

// Pass an Escape that the focused control needs, as when it cancels a composition, as `:other`.
pub type Keystroke = escape | back | other

// Gives Escape or back to the top overlay that closes on it. A key that no overlay takes is
// received by the top modal, or else by the page, and should go to whatever has the focus.
//
// Set `is_repeat` for the keystrokes that holding a key down sends. They close nothing.
pub fn Stack.key(edit self, key: Keystroke, is_repeat: Bool = false) -> Outcome {
  claim closes_safely(old @overlays, @overlays, result.closed)
  claim @is_described_by(result)
  claim result.closed.size <= 1
  claim if is_repeat or key is :other { result.closed.is_empty() }
  claim if not result.closed.is_empty() or not result.objectors.is_empty() {
    result.receiver is none
  }

  claim respects_modals(old @overlays, result)
  claim if key is :escape
      and not is_repeat
      and (old @overlays).last() is some(top)
      and top.policy.closes_on_escape
      and not top.has_unsaved_work {
    result.closed.has(top.name)
  }

  if not is_repeat { @taken_keys.swap_remove(key) }
  at = @key_taker(key) else {
    // The rest of a keystroke that closed the last overlay mustn't leak to the page.
    if @taken_keys.has(key) { return @outcome() }
    return Outcome { ..@outcome(), receiver: @lowest_interactive() }
  }

  @taken_keys.add(key)
  name = @overlays[at].name

  // Any children are ones that ignore this key, and they'd have to close too.
  if is_repeat or has_children(@overlays, name) { return @outcome() }
  wanted = Set<Text>.of([name])
  spec before = @overlays
  outcome = @dismiss(wanted)
  proof childless_closes_alone(before, before[at].name, wanted, outcome.closed, before.size)
  prove if outcome.closed.size > 1 { outcome.closed[0] != outcome.closed[1] }
  outcome
}

proof fn childless_closes_alone(
  overlays: [Overlay],
  name: Text,
  wanted: Set<Text>,
  closed: [Text],
  end: Int,
) {
  require is_well_formed(overlays),
    closes_only_families(overlays, wanted, closed),
    0 <= end <= overlays.size
  require every each in wanted { each == name }
  require every overlay in overlays { overlay.parent != name }
  claim every i in 0..end {
    if closed.has(overlays[i].name) { overlays[i].name == name }
  }

  if end > 0 {
    childless_closes_alone(overlays, name, wanted, closed, end - 1)
  }
}

fn Stack.key_taker(self, key: Keystroke) -> Int? {
  at = try @overlays.find_last_where(
    overlay => overlay.policy.closes_on(key) or overlay.policy.is_modal
  )
  if @overlays[at].policy.closes_on(key) { at } else { none }
}

fn Policy.closes_on(self, key: Keystroke) -> Bool {
  match key {
    :escape => @closes_on_escape
    :back => @closes_on_back
    :other => false
  }
}
