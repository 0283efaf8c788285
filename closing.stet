// Takes overlays off the stack.

part of overlays

// What a call decided.
pub data Outcome {
  // These are off the stack now. Take them off the screen in this order, which has children first.
  closed: List<Text>,
  // These would have closed, but they have unsaved work.
  objectors: List<Text>,
  // All that the objections kept open, children first. If the user gives the work up, pass this
  // outcome to `give_up`.
  kept_open: List<Text>,
  // Who gets the input. If it's none, the input has been used up, and nobody may act on it.
  receiver: Layer?,
  // What the stack's methods of the same names return, now that the closures are done.
  interactive: List<Layer>,
  scroll_locked: List<Layer>,
  focus: Focus,
}

pub fn Outcome.reaches_page(self) -> Bool {
  claim result == (@receiver is some(:page))

  @receiver == :page
}

// Closes an overlay and all that belongs to it, unless any of them objects. Does nothing if it
// isn't open.
pub fn Stack.close(edit self, name: Str) -> Outcome {
  claim closes_safely(old @overlays, @overlays, result.closed)
  claim @is_described_by(result)
  claim identical(@drags, old @drags)
  claim result.receiver is none
  claim if result.objectors.is_empty() { not @is_open(name) }
  claim dismisses(old @overlays, result, root => (old @overlays)[root].name == name)

  @dismiss(Set<Text>.of([name]))
}

// Closes an overlay and all that belongs to it, even if work is lost. Does nothing if it isn't
// open.
pub fn Stack.discard(edit self, name: Str) -> Outcome {
  claim closes_in_order(old @overlays, @overlays, result.closed)
  claim @is_described_by(result)
  claim identical(@drags, old @drags)
  claim result.receiver is none and result.objectors.is_empty() and result.kept_open.is_empty()
  claim not @is_open(name)
  claim every i, overlay in old @overlays {
    result.closed.has(overlay.name) == any root, ancestor in old @overlays {
      ancestor.name == name and belongs_to(old @overlays, i, root)
    }
  }

  closed = @remove(with_descendants(@overlays, Set<Text>.of([name])))
  Outcome { ..@outcome(), closed }
}

// Gives up the work that objected in an earlier outcome, and dismisses what that outcome kept open,
// even behind a modal. Other unsaved work still keeps itself and its ancestors open. Then all that
// stay with unsaved work object, so giving up the new outcome closes the rest.
//
// It goes by name, so it also gives up later edits to an objector, and an overlay that has since
// opened under an objector's name.
pub fn Stack.give_up(edit self, earlier: Outcome) -> Outcome {
  claim closes_in_order(old @overlays, @overlays, result.closed)
  claim @is_described_by(result)
  claim identical(@drags, old @drags)
  claim result.receiver is none
  claim dismisses_giving_up(
    old @overlays,
    result,
    earlier.objectors,
    root => earlier.kept_open.has((old @overlays)[root].name),
  )

  // The user never loses work in an overlay that they weren't asked about.
  claim every was in old @overlays {
    if was.has_unsaved_work and not earlier.objectors.has(was.name) {
      any now in @overlays { identical(now, was) }
    }
  }

  @dismiss(Set<Text>.of(earlier.kept_open), given_up: earlier.objectors)
}

// Closes each of the wanted overlays with its descendants, unless one of those has unsaved work
// that isn't given up. What's left of those families is kept open, and objects if it has unsaved
// work.
fn Stack.dismiss(edit self, wanted: Set<Text>, given_up: [Text] = []) -> Outcome {
  claim closes_in_order(old @overlays, @overlays, result.closed)
  claim if given_up.is_empty() { closes_safely(old @overlays, @overlays, result.closed) }
  claim @is_described_by(result)
  claim dismisses_giving_up(
    old @overlays,
    result,
    given_up,
    root => wanted.has((old @overlays)[root].name),
  )
  claim every overlay in old @overlays {
    if wanted.has(overlay.name) and result.objectors.is_empty() { result.closed.has(overlay.name) }
  }

  claim every overlay in old @overlays {
    if result.objectors.has(overlay.name) { overlay.has_unsaved_work }
  }

  claim result.receiver is none and identical(@drags, old @drags)
  claim follows(@overlays, old @visits, @visits)

  at_stake = with_work_at_stake(@overlays, given_up)
  closing = with_descendants(@overlays, wanted.difference(at_stake))
  staying = with_descendants(@overlays, wanted).difference(closing)
  objecting =
    names_where(@overlays, overlay => overlay.has_unsaved_work and staying.has(overlay.name))
  objectors = top_first(@overlays, objecting)
  kept_open = top_first(@overlays, staying)

  // Work that isn't given up is at stake for each of its ancestors, so none of them closes it.
  prove every overlay in @overlays {
    if overlay.has_unsaved_work and not given_up.has(overlay.name) { not closing.has(overlay.name) }
  }

  closed = @remove(closing)
  Outcome { ..@outcome(), closed, objectors, kept_open }
}

// The outcome of a call that closes nothing.
fn Stack.outcome(self) -> Outcome {
  claim @is_described_by(result)

  Outcome {
    closed: [],
    objectors: [],
    kept_open: [],
    receiver: none,
    interactive: @interactive(),
    scroll_locked: @scroll_locked(),
    focus: @focus(),
  }
}

// This is the only function that takes an overlay off the stack.
fn Stack.remove(edit self, names: Set<Text>) -> List<Text> {
  proved require includes_children(@overlays, names)
  claim closes_in_order(old @overlays, @overlays, result)
  claim every overlay in old @overlays { result.has(overlay.name) == names.has(overlay.name) }
  claim follows(@overlays, old @visits, @visits)

  closed = top_first(@overlays, names)
  proof filter_same(
    @overlays,
    overlay => not names.has(overlay.name),
    overlay => not closed.has(overlay.name),
  )
  @overlays.retain(overlay => not names.has(overlay.name))
  proof filter_same(
    @visits,
    visit => not (visit.layer is :overlay(name) and names.has(name)),
    visit => is_layer(@overlays, visit.layer),
  )
  @visits.retain(visit => not (visit.layer is :overlay(name) and names.has(name)))
  recover_focus(edit @visits, @overlays)
  closed
}

// Lists the named overlays from the top of the stack down, which puts children before parents.
fn top_first(overlays: [Overlay], names: Set<Text>) -> List<Text> {
  proved require is_well_formed(overlays)
  claim every overlay in overlays { result.has(overlay.name) == names.has(overlay.name) }
  claim are_distinct_overlays(overlays, result)
  claim if includes_children(overlays, names) { has_children_first(overlays, result) }

  var listed = List<Text>()
  for at, overlay in reverse overlays {
    invariant every i, each in overlays {
      listed.has(each.name) == (i >= at and names.has(each.name))
    }

    if names.has(overlay.name) { listed.push(overlay.name) }
  }

  listed
}
