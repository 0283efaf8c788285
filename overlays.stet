// Decides which popovers, drawers and dialogs an input should close, and who else gets that input.
// It draws nothing, and knows only what its caller tells it.

pub module

part geometry, policy, family, layers, hits, closing, drags, presses, scrolls, keys, focus

// The terms that each file's claims use are in the file of the same name in rules/. They call none
// of the package's code but `covers`, so that a slip in that code can't change the claims too.
part rules/overlays, rules/family, rules/layers, rules/hits, rules/closing, rules/drags
part rules/presses, rules/scrolls, rules/keys, rules/focus

// The lemmas are filed in the same way.
part lemmas/family, lemmas/closing, lemmas/presses, lemmas/scrolls, lemmas/keys, lemmas/focus

part proved

must only panic explicitly

pub data Overlay {
  // No two open overlays have the same name.
  name: Text,
  // The overlay that this one belongs to, wherever it's drawn. With none, it belongs to the page.
  parent: Text? = none,
  // Where it's drawn, such as its body and its arrow. A modal's backdrop isn't part of this.
  regions: List<Rect> = [],
  // The controls that toggle it. A press on one closes it whatever its policy says, and is kept
  // from the control, which would open it again.
  triggers: List<Trigger> = [],
  policy: Policy = popover,
  // While this is true, the overlay objects to being closed, and that keeps its ancestors open too.
  has_unsaved_work: Bool = false,
}

pub data Trigger {
  rect: Rect,
  // The layer that it's drawn in. With none, that's its popup's parent, or the page if there's no
  // parent. It counts only where that layer is on top, so an overlay's regions have to include it.
  layer: Layer? = none,
}

pub type Stack {
  // The open overlays, from the bottom up. Each opens on top of the others.
  pub readonly overlays: List<Overlay>,
  // The keys whose latest press went to an overlay.
  taken_keys: Set<Keystroke>,
  // The pointers that are down.
  drags: Map<Pointer, Drag>,
  // What the presses that were canceled since the latest press began in. They may be panning now.
  pans: Set<Text>,
  // Each open layer that has had the focus, with the control that it remembers, from the least
  // recent to the one that has it now.
  visits: List<Focus>,
}
  claim is_well_formed(@overlays)
  claim every _, drag in @drags { includes_parents(@overlays, drag.inside) }
  claim every _, drag in @drags {
    if drag.receiver is some(:overlay(name)) { drag.inside.has(name) }
  }
  claim every _, drag in @drags {
    every overlay in @overlays {
      not (drag.inside.has(overlay.name) and drag.pending.has(overlay.name))
    }
  }
  claim includes_parents(@overlays, @pans)
  claim has_usable_focus(@overlays, @visits)
  claim are_open_visits(@overlays, @visits)
  claim every pub method except [open, move_focus, tab_out] {
    follows(@overlays, old @visits, @visits)
  }
  // The user doesn't lose their place while they can still use it.
  claim every pub method except [open, move_focus, tab_out] {
    if has_usable_focus(@overlays, old @visits) { @visits.last() == (old @visits).last() }
  }
  claim every pub method except [open] { opens_nothing(old @overlays, @overlays) }
  claim every pub method except [open, press, cancel] { identical(@pans, old @pans) }
  claim every pub method except [key] { identical(@taken_keys, old @taken_keys) }
  claim every pub method except [discard, give_up, set_unsaved_work] {
    keeps_unsaved_work(old @overlays, @overlays)
  }

pub type Problem = already_open(Text) | not_open(Text)

Problem is Shown {
  fn text(self) -> Text {
    match self {
      :already_open(name) => "the overlay \"{name}\" is already open"
      :not_open(name) => "the overlay \"{name}\" isn't open"
    }
  }
}

pub fn Stack.new() -> Stack {
  claim result.overlays.is_empty() and result.taken_keys.is_empty()
  claim result.drags.is_empty() and result.pans.is_empty()
  claim result.visits == [Focus { layer: :page, control: none }]

  Stack { overlays: [], taken_keys: Set(), drags: Map(), pans: Set(), visits: [Focus(:page)] }
}

pub fn Stack.is_open(self, name: Str) -> Bool {
  claim result == any overlay in @overlays { overlay.name == name }

  @overlays.any(overlay => overlay.name == name)
}

// Puts an overlay on top. It gets the focus if it's modal, or if it takes it and its parent isn't
// behind a modal. Fails if its name is in use, or if its parent isn't open.
pub fn Stack.open(edit self, take overlay: Overlay) fails Problem {
  claim fails
    == ((old self).is_open(old overlay.name)
      or (old overlay.parent is some(parent) and not (old self).is_open(parent)))
  claim identical(@overlays, if succeeds { old @overlays + [old overlay] } else { old @overlays })
  claim if fails { identical(self, old self) }

  claim if succeeds and gets_focus(old @overlays, old overlay) {
    identical(@visits, old @visits + [Focus { layer: :overlay(old overlay.name), control: none }])
  } else {
    identical(@visits, old @visits)
  }

  // What's behind a modal can't take the user's typing from it, except by opening another modal.
  claim if @focus() != (old self).focus() and not old overlay.policy.is_modal {
    every i, modal in old @overlays {
      if modal.policy.is_modal {
        any at, parent in old @overlays { at >= i and old overlay.parent == parent.name }
      }
    }
  }

  // The drags that are under way go on, and the new overlay has no part in them.
  claim every pointer: Pointer {
    every name: Text {
      is_new = succeeds and name == old overlay.name
      @is_dragging(pointer, name) == ((old self).is_dragging(pointer, name) and not is_new)
        and @is_waiting(pointer, name) == ((old self).is_waiting(pointer, name) and not is_new)
    }
  }

  claim every name: Text {
    @pans.has(name) == ((old @pans).has(name) and not (succeeds and name == old overlay.name))
  }

  claim every pointer, was in old @drags {
    is_new = succeeds and was.receiver is some(:overlay(name)) and name == old overlay.name
    @drags.get(pointer) is some(drag) and drag.receiver == if is_new { none } else { was.receiver }
  }

  if @is_open(overlay.name) { fail :already_open(overlay.name) }
  if overlay.parent is some(parent) and not @is_open(parent) { fail :not_open(parent) }
  for _, edit drag in @drags { drag.forget(overlay.name) }
  @pans.swap_remove(overlay.name)

  // A new modal is the only interactive layer, so it gets the focus whatever its policy says.
  if overlay.policy.is_modal
      or (overlay.policy.takes_focus and is_interactive(@overlays, overlay.parent_layer())) {
    @visits.push(Focus(:overlay(overlay.name)))
  }

  @overlays.push(overlay)
}

// Call this when an overlay moves or changes its size.
pub fn Stack.set_regions(edit self, name: Str, take regions: List<Rect>) fails Problem {
  claim fails == not (old self).is_open(name)
  claim @changes_only(old self, name, overlay => Overlay { ..overlay, regions: old regions })

  at = @position(name)
  @replace_at(at, Overlay { ..@overlays[at], regions })
}

pub fn Stack.set_triggers(edit self, name: Str, take triggers: List<Trigger>) fails Problem {
  claim fails == not (old self).is_open(name)
  claim @changes_only(old self, name, overlay => Overlay { ..overlay, triggers: old triggers })

  at = @position(name)
  @replace_at(at, Overlay { ..@overlays[at], triggers })
}

// If this puts the focus behind a modal, the focus moves.
pub fn Stack.set_policy(edit self, name: Str, policy: Policy) fails Problem {
  claim fails == not (old self).is_open(name)
  claim @changes_only(old self, name, overlay => Overlay { ..overlay, policy })

  at = @position(name)
  @overlays[at].policy = policy
  if policy.is_modal { recover_focus(edit @visits, @overlays) }
}

pub fn Stack.set_unsaved_work(edit self, name: Str, has_unsaved_work: Bool) fails Problem {
  claim fails == not (old self).is_open(name)
  claim @changes_only(old self, name, overlay => Overlay { ..overlay, has_unsaved_work })

  at = @position(name)
  @replace_at(at, Overlay { ..@overlays[at], has_unsaved_work })
}

fn Stack.position(self, name: Str) -> Int fails Problem {
  @overlays.find_where(overlay => overlay.name == name) else fail :not_open(name)
}

fn Stack.replace_at(edit self, at: Int, take overlay: Overlay) {
  require 0 <= at < @overlays.size
  proved require overlay.name == @overlays[at].name and overlay.parent == @overlays[at].parent
  proved require overlay.policy == @overlays[at].policy

  @overlays[at] = overlay
}
