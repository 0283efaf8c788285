// Escape, the back action and other keys.

part of overlays

// Pass an Escape that the focused control needs, as when it cancels a composition, as `:other`.
pub type Keystroke = escape | back | other

// Gives Escape or back to the top overlay that closes on it. If that has descendants, the topmost
// of them closes instead, whatever its policy. A key that no overlay takes is received by the
// focus's layer, unless an overlay objects.
//
// Any key also dismisses the overlays that close on an outside key, if the focus is outside them,
// and that doesn't use it up. But Escape and back close at most one overlay in all: the one above,
// or if that doesn't close, the topmost of those that another key would close.
//
// Set `is_repeat` for the keystrokes that holding a key down sends. They close nothing.
pub fn Stack.key(edit self, key: Keystroke, is_repeat: Bool = false) -> Outcome {
  claim closes_safely(old @overlays, @overlays, result.closed)
  claim @is_described_by(result)
  claim result.closed.size <= 1
  claim if is_repeat or key is :other { result.closed.is_empty() }
  claim if not result.closed.is_empty() or not result.objectors.is_empty() {
    result.receiver is none
  }

  // A keystroke is never lost. If nobody gets it, it has closed an overlay or raised an objection.
  claim if not is_repeat and result.receiver is none {
    not result.closed.is_empty() or not result.objectors.is_empty()
  }

  claim respects_modals(old @overlays, result)
  claim @can_dispatch(result)
  claim every i, overlay in old @overlays {
    is_asked = not is_repeat and any root in 0..(old @overlays).size {
      takes_key(old @overlays, root, key) and is_top_of_family(old @overlays, i, root)
    }

    result.closed.has(overlay.name) == (is_asked and not overlay.has_unsaved_work)
      and result.objectors.has(overlay.name) == (is_asked and overlay.has_unsaved_work)
      and result.kept_open.has(overlay.name) == result.objectors.has(overlay.name)
  }

  claim are_distinct_overlays(old @overlays, result.objectors)
  claim are_distinct_overlays(old @overlays, result.kept_open)

  // A keystroke that an overlay takes reaches nobody, and nor do its repeats. Any other gets
  // through.
  spec is_taken = (is_repeat and (old @taken_keys).has(key))
    or any i in 0..(old @overlays).size { takes_key(old @overlays, i, key) }
  claim (result.receiver is none) == is_taken and @taken_keys.has(key) == is_taken
  claim every other: Keystroke {
    other == key or @taken_keys.has(other) == (old @taken_keys).has(other)
  }

  claim if result.receiver is some(layer) { layer == (old self).focus().layer }
  claim identical(@drags, old @drags)

  if not is_repeat { @taken_keys.swap_remove(key) }
  taker = @key_taker(key)
  if taker is not none { @taken_keys.add(key) }

  // The rest of a keystroke that closed the last overlay mustn't leak to the page.
  receiver: Layer? = if @taken_keys.has(key) { none } else { @focus().layer }
  wanted = if is_repeat { Set<Text>() } else { @wanted_by_key(key, taker) }
  if wanted.is_empty() { return Outcome { ..@outcome(), receiver } }

  outcome = @dismiss(wanted)
  Outcome { ..outcome, receiver: if outcome.objectors.is_empty() { receiver } else { none } }
}

// The overlays that a new keystroke wants closed.
fn Stack.wanted_by_key(self, key: Keystroke, taker: Int?) -> Set<Text> {
  outside = @outside_keystroke()
  if key is :other { return outside }

  // Escape and back close at most one overlay, but ask all of those that will object.
  kept = if outside.is_empty() { Set<Text>() } else { with_work_at_stake(@overlays) }
  var wanted = outside.intersection(kept)
  if taker is some(root) {
    // This has no children, so it closes alone.
    top = @overlays[top_of_family(@overlays, root)]
    wanted.add(top.name)
    if not top.has_unsaved_work { return wanted }
  }

  // Nothing has closed, so the topmost of those that a letter would close can. It has no children.
  if outside.is_empty() { return wanted }
  closing = with_descendants(@overlays, outside.difference(kept))
  if @overlays.last_where(overlay => closing.has(overlay.name)) is some(top) {
    wanted.add(top.name)
  }

  wanted
}

// The overlays that close on an outside key, and that a keystroke would now be outside.
fn Stack.outside_keystroke(self) -> Set<Text> {
  willing = names_where(
    @overlays[@floor()..],
    overlay => overlay.policy.closes_on_outside_key and not overlay.policy.is_modal,
  )

  // Most keystrokes have nothing to hide, and needn't look for the focus's ancestors.
  if willing.is_empty() { willing } else { willing.difference(@around(@focus().layer)) }
}

// The overlay at a position closes on the key, and all those above it let the key pass.
spec fn takes_key(overlays: [Overlay], at: Int, key: Keystroke) -> Bool {
  0 <= at < overlays.size and is_bound_to(overlays[at].policy, key) and every i, above in overlays {
    if i > at {
      not is_bound_to(above.policy, key) and not above.policy.is_modal
    }
  }
}

// This is kept apart from `closes_on`, so that a slip there can't change the claims too.
spec fn is_bound_to(policy: Policy, key: Keystroke) -> Bool {
  (key is :escape and policy.closes_on_escape) or (key is :back and policy.closes_on_back)
}

fn Stack.key_taker(self, key: Keystroke) -> Int? {
  claim every i in 0..@overlays.size { takes_key(@overlays, i, key) == (result == i) }

  at = try @overlays.find_last_where(
    overlay => overlay.policy.closes_on(key) or overlay.policy.is_modal
  )
  if @overlays[at].policy.closes_on(key) { at } else { none }
}

fn Policy.closes_on(self, key: Keystroke) -> Bool {
  match key {
    :escape => @closes_on_escape
    :back => @closes_on_back
    :other => false
  }
}
