// The terms for the claims in hits.stet.

part of overlays

// The overlay at a position is the top one at the point, and no modal is above it.
spec fn lands_in(overlays: [Overlay], at: Int, point: Point) -> Bool {
  is_on_top(overlays, at, point) and not is_behind_modal(overlays, at)
}

// The point lands in the overlay at a position, or in a descendant of it.
spec fn is_inside(overlays: [Overlay], at: Int, point: Point) -> Bool {
  any top in 0..overlays.size {
    lands_in(overlays, top, point) and belongs_to(overlays, top, at)
  }
}

spec fn is_outside(overlays: [Overlay], at: Int, point: Point) -> Bool {
  0 <= at < overlays.size
    and not is_behind_modal(overlays, at)
    and if overlays[at].policy.is_modal {
      not is_covered(overlays, at, point)
    } else {
      not is_inside(overlays, at, point)
    }
}

spec fn is_under(overlays: [Overlay], point: Point, layer: Layer?) -> Bool {
  if layer is some(:overlay(name)) {
    any i, overlay in overlays { overlay.name == name and lands_in(overlays, i, point) }
  } else {
    (layer is none) == has_modal(overlays)
      and every i in 0..overlays.size { not lands_in(overlays, i, point) }
  }
}

// A trigger of the overlay at a position counts at the point.
spec fn is_on_trigger(overlays: [Overlay], at: Int, point: Point) -> Bool {
  shows_trigger(overlays, at, point)
    and not is_inside(overlays, at, point)
    and not is_behind_modal(overlays, at)
}

// The overlay at a position has a trigger at the point, in the top layer that's drawn there.
spec fn shows_trigger(overlays: [Overlay], at: Int, point: Point) -> Bool {
  0 <= at < overlays.size and any trigger in overlays[at].triggers {
    trigger.rect.covers(point)
      and if is_covered(overlays, 0, point) {
        any top, overlay in overlays {
          is_on_top(overlays, top, point) and is_drawn_in(overlays[at], trigger, overlay.name)
        }
      } else {
        trigger.layer is some(:page) or (trigger.layer is none and overlays[at].parent is none)
      }
  }
}

// The popup's trigger is drawn in the overlay of that name.
spec fn is_drawn_in(popup: Overlay, trigger: Trigger, name: Text) -> Bool {
  (trigger.layer is some(:overlay(layer)) and layer == name)
    or (trigger.layer is none and popup.parent == name)
}

// The overlay at a position is the top one that's drawn at the point, even if it's behind a modal.
spec fn is_on_top(overlays: [Overlay], at: Int, point: Point) -> Bool {
  0 <= at < overlays.size
    and covers(overlays[at].regions, point)
    and not is_covered(overlays, at + 1, point)
}

// Whether the overlay at a position, or one above it, covers the point.
spec fn is_covered(overlays: [Overlay], from: Int, point: Point) -> Bool {
  any i, overlay in overlays { i >= from and covers(overlay.regions, point) }
}
