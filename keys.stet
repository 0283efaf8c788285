// Escape, the back action and other keys.

part of overlays

pub type Keystroke = escape | back | other

// Gives Escape or back to the top overlay that closes on it. If that has descendants, the topmost
// of them closes instead, whatever its policy. A key that no overlay takes is received by the
// focus's layer, unless an overlay objects.
//
// Any key also dismisses the overlays that close on an outside key, if the focus is outside them,
// and that doesn't use it up. But Escape and back close at most one overlay in all: the one above,
// or if that doesn't close, the topmost of those that another key would close.
//
// Set `is_repeat` for the keystrokes that holding a key down sends. They close nothing.
//
// Set `is_quiet` for a keystroke that's meant for the focused control, such as the Escape that
// cancels a composition, and for a Tab, a copy or a modifier alone. No overlay takes it and it
// dismisses nothing, but if it repeats one that an overlay took, it still reaches nobody.
pub fn Stack.key(
  edit self,
  key: Keystroke,
  is_repeat: Bool = false,
  is_quiet: Bool = false,
) -> Outcome {
  claim closes_safely(old @overlays, @overlays, result.closed)
  claim @is_described_by(result)
  claim key is :other or result.closed.size <= 1
  claim if is_repeat or is_quiet { result.closed.is_empty() and result.objectors.is_empty() }

  // Closing an overlay never costs the user a character, unless unsaved work objects.
  claim if key is :other and not is_repeat {
    result.receiver == (old self).focus().layer or any overlay in old @overlays {
      overlay.has_unsaved_work and result.objectors.has(overlay.name)
    }
  }

  // Typing in an overlay never closes it, or what it belongs to.
  claim every i, overlay in old @overlays {
    if key is :other and is_in_family(old @overlays, (old self).focus().layer, i) {
      not result.closed.has(overlay.name)
    }
  }

  // A keystroke is never lost. If nobody gets it, it has closed an overlay or raised an objection.
  claim if not is_repeat and result.receiver is none {
    not result.closed.is_empty() or not result.objectors.is_empty()
  }

  claim respects_modals(old @overlays, result)
  claim @can_dispatch(result)
  claim dismisses(
    old @overlays,
    result,
    root => not is_repeat
      and not is_quiet
      and key_dismisses(old @overlays, root, key, (old self).focus().layer),
  )

  // A keystroke that an overlay takes reaches nobody, and nor do its repeats. Any other gets
  // through, unless something objects.
  spec is_taken = (is_repeat and (old @taken_keys).has(key))
    or (not is_quiet and any i in 0..(old @overlays).size { takes_key(old @overlays, i, key) })
  claim (result.receiver is none) == (is_taken or not result.objectors.is_empty())
  claim @taken_keys.has(key) == is_taken
  claim every other: Keystroke {
    other == key or @taken_keys.has(other) == (old @taken_keys).has(other)
  }

  claim if result.receiver is some(layer) { layer == (old self).focus().layer }
  claim identical(@drags, old @drags)

  if not is_repeat { @taken_keys.swap_remove(key) }
  taker = if is_quiet { none } else { @key_taker(key) }
  if taker is not none { @taken_keys.add(key) }

  // The rest of a keystroke that closed the last overlay mustn't leak to the page.
  receiver: Layer? = if @taken_keys.has(key) { none } else { @focus().layer }
  wanted = if is_repeat or is_quiet { Set<Text>() } else { @wanted_by_key(key, taker) }
  prove every i, overlay in @overlays {
    wanted.has(overlay.name)
      == (not is_repeat and not is_quiet and key_dismisses(@overlays, i, key, @focus().layer))
  }

  if wanted.is_empty() { return Outcome { ..@outcome(), receiver } }

  outcome = @dismiss(wanted)
  proof {
    (before, focus) = (old @overlays, (old self).focus().layer)
    only_closes(before, @overlays, outcome.closed)
    prove dismisses(before, outcome, root => key_dismisses(before, root, key, focus))
    key_spares(before, key, focus, outcome)
    if key is not :other { escape_closes_one(before, key, focus, outcome) }
    if outcome.objectors.size > 0 { objects_for_work(before, outcome.objectors) }
  }

  Outcome { ..outcome, receiver: if outcome.objectors.is_empty() { receiver } else { none } }
}

// The position of the overlay that takes the key, which is the top one that closes on it, unless a
// modal is above that.
fn Stack.key_taker(self, key: Keystroke) -> Int? {
  claim every i in 0..@overlays.size { takes_key(@overlays, i, key) == (result == i) }

  at = try @overlays.find_last_where(
    overlay => overlay.policy.closes_on(key) or overlay.policy.is_modal
  )
  if @overlays[at].policy.closes_on(key) { at } else { none }
}

// The overlays that a new keystroke wants closed.
fn Stack.wanted_by_key(self, key: Keystroke, taker: Int?) -> Set<Text> {
  proved require every i in 0..@overlays.size { takes_key(@overlays, i, key) == (taker == i) }
  proved require if taker is some(root) { takes_key(@overlays, root, key) }
  claim every i, overlay in @overlays {
    result.has(overlay.name) == key_dismisses(@overlays, i, key, @focus().layer)
  }

  claim if taker is not none {
    any overlay in @overlays { result.has(overlay.name) }
  }

  outside = @outside_keystroke()
  if key is :other { return outside }

  // Escape and back close at most one overlay, but raise every objection.
  picked = @picked_from(taker)
  var wanted = @opposing_escape(picked, outside)
  closing = @closed_by_escape(picked, outside, opposed: wanted)
  if closing is some(at) { wanted.add(@overlays[at].name) }
  wanted
}

// Escape and back pick the topmost of the taker's family. That has no children, so it closes alone.
fn Stack.picked_from(self, taker: Int?) -> Int? {
  proved require if taker is some(root) { 0 <= root < @overlays.size }
  claim (result is none) == (taker is none)
  claim if taker is some(root) and result is some(at) { is_top_of_family(@overlays, at, root) }

  root = try taker
  top_of_families(@overlays, Set<Text>.of([@overlays[root].name]))
}

// Of the picked overlay and those that the keystroke is outside, the ones that unsaved work keeps
// open.
fn Stack.opposing_escape(self, picked: Int?, outside: Set<Text>) -> Set<Text> {
  proved require if picked is some(at) { 0 <= at < @overlays.size }
  claim every i, overlay in @overlays {
    result.has(overlay.name)
      == ((picked == i and overlay.has_unsaved_work)
        or (outside.has(overlay.name) and has_work_at_stake(@overlays, i)))
  }

  var opposed = opposed_among(@overlays, outside)
  if picked is some(at) and @overlays[at].has_unsaved_work { opposed.add(@overlays[at].name) }
  opposed
}

// The one overlay that Escape or back closes. That's the picked one if it can close, and otherwise
// the topmost of those that a letter would close.
fn Stack.closed_by_escape(self, picked: Int?, outside: Set<Text>, opposed: Set<Text>) -> Int? {
  spec focus = @focus().layer
  proved require if picked is some(at) { 0 <= at < @overlays.size }
  proved require every i, overlay in @overlays {
    (outside.has(overlay.name) and not opposed.has(overlay.name))
      == (is_typed_away(@overlays, i, focus) and not has_work_at_stake(@overlays, i))
  }

  claim if picked is some(at) and not @overlays[at].has_unsaved_work {
    result == at
  } else {
    every i in 0..@overlays.size {
      is_top_closed_by_letter(@overlays, i, focus) == (result == i)
    }
  }

  if picked is some(at) and not @overlays[at].has_unsaved_work { return at }
  top_of_families(@overlays, outside.difference(opposed))
}

// The overlays that close on an outside key, and that a keystroke would now be outside.
fn Stack.outside_keystroke(self) -> Set<Text> {
  claim every i, overlay in @overlays {
    result.has(overlay.name) == is_typed_away(@overlays, i, @focus().layer)
  }

  willing = names_where(
    @overlays[@floor()..],
    overlay => overlay.policy.closes_on_outside_key and not overlay.policy.is_modal,
  )

  // Most keystrokes have nothing to close, and needn't look for the focus's ancestors.
  if willing.is_empty() { willing } else { willing.difference(@around(@focus().layer)) }
}

fn Policy.closes_on(self, key: Keystroke) -> Bool {
  match key {
    :escape => @closes_on_escape
    :back => @closes_on_back
    :other => false
  }
}
