// The terms for the claims in closing.stet.

part of overlays

spec fn Stack.is_described_by(self, outcome: Outcome) -> Bool {
  lists_interactive(@overlays, outcome.interactive)
    and lists_scroll_locked(@overlays, outcome.scroll_locked)
    and @visits.last() == outcome.focus
}

// The caller is never told to give an input to an overlay that has closed, or to anyone while it
// has to ask about unsaved work.
spec fn Stack.can_dispatch(self, outcome: Outcome) -> Bool {
  (outcome.objectors.is_empty() or outcome.receiver is none)
    and if outcome.receiver is some(:overlay(name)) {
      any overlay in @overlays { overlay.name == name }
    }
}

// Each wanted overlay closes with its descendants, unless one of them has unsaved work that isn't
// given up. What's left of those families is kept open, and objects if it has any unsaved work.
// Nothing else closes or objects.
spec fn dismisses_giving_up(
  overlays: [Overlay],
  outcome: Outcome,
  given_up: [Text],
  is_wanted: pure fn(Int) -> Bool,
) -> Bool {
  are_distinct_overlays(overlays, outcome.objectors)
    and are_distinct_overlays(overlays, outcome.kept_open)
    and every i, overlay in overlays {
      is_affected = any root in 0..overlays.size {
        is_wanted(root) and belongs_to(overlays, i, root)
      }

      closes = any root in 0..overlays.size {
        is_wanted(root)
          and belongs_to(overlays, i, root)
          and not has_work_besides(overlays, root, given_up)
      }

      stays = is_affected and not closes
      outcome.closed.has(overlay.name) == closes
        and outcome.kept_open.has(overlay.name) == stays
        and outcome.objectors.has(overlay.name) == (stays and overlay.has_unsaved_work)
    }
}

// The same with no work given up, as for every call but `give_up`.
spec fn dismisses(overlays: [Overlay], outcome: Outcome, is_wanted: pure fn(Int) -> Bool) -> Bool {
  dismisses_giving_up(overlays, outcome, [], is_wanted)
}

spec fn closes_safely(before: [Overlay], after: [Overlay], closed: [Text]) -> Bool {
  closes_in_order(before, after, closed) and every overlay in before {
    if overlay.has_unsaved_work { not closed.has(overlay.name) }
  }
}

// `closed` lists just the overlays that left, once each, and each comes after all of its children.
spec fn closes_in_order(before: [Overlay], after: [Overlay], closed: [Text]) -> Bool {
  identical(after, before.filter(overlay => not closed.has(overlay.name)))
    and are_distinct_overlays(before, closed)
    and has_children_first(before, closed)
}

spec fn are_distinct_overlays(overlays: [Overlay], names: [Text]) -> Bool {
  names.all_distinct(name => name) and every name in names {
    any overlay in overlays { overlay.name == name }
  }
}

spec fn has_children_first(overlays: [Overlay], names: [Text]) -> Bool {
  every i, name in names {
    every child in overlays {
      if child.parent == name {
        any j in 0..i { names[j] == child.name }
      }
    }
  }
}
