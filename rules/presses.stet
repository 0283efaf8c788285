// The terms for the claims in presses.stet.

part of overlays

// The point is outside the overlay at a position, and isn't on a trigger of anything in its family.
spec fn is_pressed_away(overlays: [Overlay], at: Int, point: Point) -> Bool {
  is_outside(overlays, at, point) and not any i in 0..overlays.size {
    is_on_trigger(overlays, i, point) and belongs_to(overlays, i, at)
  }
}

// The overlay at a position is to close at the press, without waiting for its release.
spec fn is_due_at_press(overlays: [Overlay], at: Int, point: Point) -> Bool {
  is_on_trigger(overlays, at, point)
    or (is_pressed_away(overlays, at, point)
      and overlays[at].policy.outside_press is :close_on_press)
}

spec fn is_due_at_release(overlays: [Overlay], at: Int, point: Point) -> Bool {
  is_pressed_away(overlays, at, point) and overlays[at].policy.outside_press is :close_on_release
}

// Something objects to the press, and the overlay at a position would object to its release.
spec fn objects_early(overlays: [Overlay], at: Int, point: Point) -> Bool {
  is_due_at_release(overlays, at, point)
    and has_work_at_stake(overlays, at)
    and any root in 0..overlays.size {
      is_due_at_press(overlays, root, point) and has_work_at_stake(overlays, root)
    }
}

spec fn press_dismisses(overlays: [Overlay], at: Int, point: Point) -> Bool {
  is_due_at_press(overlays, at, point) or objects_early(overlays, at, point)
}

spec fn Stack.release_dismisses(self, at: Int, point: Point, pointer: Pointer) -> Bool {
  @overlays.get(at) is some(overlay)
    and @is_waiting(pointer, overlay.name)
    and is_outside(@overlays, at, point)
    and overlay.policy.outside_press is :close_on_release
}

spec fn swallows_press_at(overlays: [Overlay], point: Point) -> Bool {
  any i, overlay in overlays {
    is_on_trigger(overlays, i, point)
      or (is_pressed_away(overlays, i, point)
        and overlay.policy.outside_press is not :ignore
        and ((overlay.policy.swallows_press and not lands_in_swallower_of(overlays, i, point))
          or has_work_at_stake(overlays, i)))
  }
}

// The point lands in an overlay that swallows presses, and that the one at a position belongs to.
spec fn lands_in_swallower_of(overlays: [Overlay], at: Int, point: Point) -> Bool {
  any top, overlay in overlays {
    lands_in(overlays, top, point)
      and overlay.policy.swallows_press
      and belongs_to(overlays, at, top)
  }
}
