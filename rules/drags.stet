// The terms for the claims in drags.stet.

part of overlays

spec fn Stack.is_dragging(self, pointer: Pointer, name: Text) -> Bool {
  @drags.get(pointer) is some(drag) and drag.inside.has(name)
}

// The pointer's press fell outside the overlay, which is waiting for the release.
spec fn Stack.is_waiting(self, pointer: Pointer, name: Text) -> Bool {
  @drags.get(pointer) is some(drag) and drag.pending.has(name)
}

// Nobody got the pointer's press.
spec fn Stack.is_swallowing(self, pointer: Pointer) -> Bool {
  @drags.get(pointer) is some(drag) and drag.receiver is none
}

spec fn Stack.spares_drags(self, closed: [Text]) -> Bool {
  every name in closed {
    every _, drag in @drags { not drag.inside.has(name) }
  }
}

spec fn Stack.spares_pans(self, closed: [Text]) -> Bool {
  every name in closed { not @pans.has(name) }
}

spec fn Stack.continues_other_drags(self, before: Stack, pointer: Pointer) -> Bool {
  every other: Pointer {
    other == pointer or identical(@drags.get(other), before.drags.get(other))
  }
}
