// The terms for the claims in overlays.stet.

part of overlays

// The named overlay has had this change, if it's open, and all else but the focus is as it was.
spec fn Stack.changes_only(
  self,
  before: Stack,
  name: Str,
  change: pure fn(Overlay) -> Overlay,
) -> Bool {
  identical(@drags, before.drags)
    and identical(@taken_keys, before.taken_keys)
    and @overlays.size == before.overlays.size
    and every i, overlay in before.overlays {
      identical(@overlays[i], if overlay.name == name { change(overlay) } else { overlay })
    }
}

// Each overlay that had unsaved work is still open, and still marked.
spec fn keeps_unsaved_work(before: [Overlay], after: [Overlay]) -> Bool {
  every was in before {
    if was.has_unsaved_work {
      any now in after { now.name == was.name and now.has_unsaved_work }
    }
  }
}

spec fn opens_nothing(before: [Overlay], after: [Overlay]) -> Bool {
  every now in after {
    any was in before { was.name == now.name }
  }
}
