// The terms that the claims about drags, presses and scrolls use. They call none of the package's
// code but `covers`, so that a slip in that code can't change the claims too.

part of overlays

spec fn Stack.is_dragging(self, pointer: Pointer, name: Text) -> Bool {
  @drags.get(pointer) is some(drag) and drag.inside.has(name)
}

// The pointer's press fell outside the overlay, which is waiting for the release.
spec fn Stack.is_waiting(self, pointer: Pointer, name: Text) -> Bool {
  @drags.get(pointer) is some(drag) and drag.pending.has(name)
}

// Nobody got the pointer's press.
spec fn Stack.is_swallowing(self, pointer: Pointer) -> Bool {
  @drags.get(pointer) is some(drag) and drag.receiver is none
}

// The point is outside the overlay at a position, and isn't on a trigger of anything in its family.
spec fn is_pressed_away(overlays: [Overlay], at: Int, point: Point) -> Bool {
  is_outside(overlays, at, point) and not any i in 0..overlays.size {
    is_on_trigger(overlays, i, point) and belongs_to(overlays, i, at)
  }
}

// The overlay at a position is to close at the press, without waiting for its release.
spec fn is_due_at_press(overlays: [Overlay], at: Int, point: Point) -> Bool {
  is_on_trigger(overlays, at, point)
    or (is_pressed_away(overlays, at, point)
      and overlays[at].policy.outside_press is :close_on_press)
}

spec fn is_due_at_release(overlays: [Overlay], at: Int, point: Point) -> Bool {
  is_pressed_away(overlays, at, point) and overlays[at].policy.outside_press is :close_on_release
}

// Something objects to the press, and the overlay at a position would object to its release.
spec fn objects_early(overlays: [Overlay], at: Int, point: Point) -> Bool {
  is_due_at_release(overlays, at, point)
    and has_work_at_stake(overlays, at)
    and any root in 0..overlays.size {
      is_due_at_press(overlays, root, point) and has_work_at_stake(overlays, root)
    }
}

spec fn press_dismisses(overlays: [Overlay], at: Int, point: Point) -> Bool {
  is_due_at_press(overlays, at, point) or objects_early(overlays, at, point)
}

spec fn Stack.release_dismisses(self, at: Int, point: Point, pointer: Pointer) -> Bool {
  @overlays.get(at) is some(overlay)
    and @is_waiting(pointer, overlay.name)
    and is_outside(@overlays, at, point)
    and overlay.policy.outside_press is :close_on_release
}

spec fn Stack.scroll_dismisses(self, at: Int, point: Point) -> Bool {
  @overlays.get(at) is some(overlay)
    and not (any _, drag in @drags { drag.inside.has(overlay.name) })
    and not @pans.has(overlay.name)
    and is_outside(@overlays, at, point)
    and overlay.policy.outside_scroll is :close
}

spec fn swallows_press_at(overlays: [Overlay], point: Point) -> Bool {
  any i, overlay in overlays {
    is_on_trigger(overlays, i, point)
      or (is_pressed_away(overlays, i, point)
        and overlay.policy.outside_press is not :ignore
        and ((overlay.policy.swallows_press and not lands_in_swallower_of(overlays, i, point))
          or has_work_at_stake(overlays, i)))
  }
}

// The point lands in an overlay that swallows presses, and that the one at a position belongs to.
spec fn lands_in_swallower_of(overlays: [Overlay], at: Int, point: Point) -> Bool {
  any top, overlay in overlays {
    lands_in(overlays, top, point)
      and overlay.policy.swallows_press
      and belongs_to(overlays, at, top)
  }
}

// Some overlay locks scrolling, and the point is in neither it nor one above it.
spec fn is_locked_at(overlays: [Overlay], point: Point) -> Bool {
  any i, overlay in overlays {
    (overlay.policy.is_modal or overlay.policy.outside_scroll is :lock)
      and not is_covered(overlays, i, point)
  }
}

spec fn takes_input(overlays: [Overlay], layer: Layer) -> Bool {
  match layer {
    :page => not has_modal(overlays)
    :overlay(name) => any i, overlay in overlays {
      overlay.name == name and not is_behind_modal(overlays, i)
    }
  }
}

spec fn Stack.spares_drags(self, closed: [Text]) -> Bool {
  every name in closed {
    every _, drag in @drags { not drag.inside.has(name) }
  }
}

spec fn Stack.spares_pans(self, closed: [Text]) -> Bool {
  every name in closed { not @pans.has(name) }
}

spec fn Stack.continues_other_drags(self, before: Stack, pointer: Pointer) -> Bool {
  every other: Pointer {
    other == pointer or identical(@drags.get(other), before.drags.get(other))
  }
}
