// What a point is inside, and what it falls outside.

part of overlays

// Returns the layer that's under a point, or none if the point is on a modal's backdrop.
pub fn Stack.layer_at(self, point: Point) -> Layer? {
  claim is_under(@overlays, point, result)
  claim if result == :page { not is_covered(@overlays, 0, point) }

  if @hit(point) is some(at) { return :overlay(@overlays[at].name) }
  if top_modal(@overlays) is none { :page } else { none }
}

// The position of the top interactive overlay that covers the point.
fn Stack.hit(self, point: Point) -> Int? {
  claim every i in 0..@overlays.size { lands_in(@overlays, i, point) == (result == i) }

  at = try @overlays.find_last_where(overlay => covers(overlay.regions, point))
  if at >= @floor() { at } else { none }
}

// A point that's in an overlay is also inside all that it belongs to, wherever those are drawn.
fn Stack.inside(self, point: Point) -> Set<Text> {
  claim includes_parents(@overlays, result)
  claim every i, overlay in @overlays { result.has(overlay.name) == is_inside(@overlays, i, point) }
  claim every i, overlay in @overlays {
    if not is_covered(@overlays, i, point) { not result.has(overlay.name) }
  }

  at = @hit(point) else return Set()
  with_ancestors(@overlays, Set<Text>.of([@overlays[at].name]))
}

// The interactive overlays that a point falls outside. Only its backdrop is outside a modal, so a
// press on a toast above it isn't.
fn Stack.outside(self, point: Point) -> Set<Text> {
  claim every i, overlay in @overlays {
    result.has(overlay.name) == is_outside(@overlays, i, point)
  }

  inside = @inside(point)
  is_on_backdrop = @layer_at(point) is none
  names_where(@overlays[@floor()..], overlay => if overlay.policy.is_modal {
    is_on_backdrop
  } else {
    not inside.has(overlay.name)
  })
}

// The interactive overlays that have a trigger at the point, in the top layer that's drawn there. A
// trigger doesn't count inside its own overlay.
fn Stack.triggered(self, point: Point) -> Set<Text> {
  claim every i, overlay in @overlays {
    result.has(overlay.name) == is_on_trigger(@overlays, i, point)
  }

  claim every name in result {
    any overlay in @overlays { overlay.name == name }
  }

  top = @top_layer(point)
  inside = @inside(point)
  names_where(
    @overlays[@floor()..],
    overlay => overlay.has_trigger_at(point, top) and not inside.has(overlay.name),
  )
}

// Unlike `layer_at`, this sees through a modal's backdrop.
fn Stack.top_layer(self, point: Point) -> Layer {
  at = @overlays.find_last_where(overlay => covers(overlay.regions, point)) else return :page
  :overlay(@overlays[at].name)
}

fn Overlay.has_trigger_at(self, point: Point, layer: Layer) -> Bool {
  @triggers.any(
    trigger => trigger.rect.covers(point) and (trigger.layer else @parent_layer()) == layer
  )
}

// The overlay at a position is the top one at the point, and no modal is above it.
spec fn lands_in(overlays: [Overlay], at: Int, point: Point) -> Bool {
  is_on_top(overlays, at, point) and not is_behind_modal(overlays, at)
}

// The point lands in the overlay at a position, or in a descendant of it.
spec fn is_inside(overlays: [Overlay], at: Int, point: Point) -> Bool {
  any top in 0..overlays.size {
    lands_in(overlays, top, point) and belongs_to(overlays, top, at)
  }
}

spec fn is_outside(overlays: [Overlay], at: Int, point: Point) -> Bool {
  0 <= at < overlays.size
    and not is_behind_modal(overlays, at)
    and if overlays[at].policy.is_modal {
      not is_covered(overlays, at, point)
    } else {
      not is_inside(overlays, at, point)
    }
}

spec fn is_under(overlays: [Overlay], point: Point, layer: Layer?) -> Bool {
  if layer is some(:overlay(name)) {
    any i, overlay in overlays { overlay.name == name and lands_in(overlays, i, point) }
  } else {
    (layer is none) == has_modal(overlays)
      and every i in 0..overlays.size { not lands_in(overlays, i, point) }
  }
}

// A trigger of the overlay at a position counts at the point.
spec fn is_on_trigger(overlays: [Overlay], at: Int, point: Point) -> Bool {
  shows_trigger(overlays, at, point)
    and not is_inside(overlays, at, point)
    and not is_behind_modal(overlays, at)
}

// The overlay at a position has a trigger at the point, in the top layer that's drawn there.
spec fn shows_trigger(overlays: [Overlay], at: Int, point: Point) -> Bool {
  0 <= at < overlays.size and any trigger in overlays[at].triggers {
    trigger.rect.covers(point)
      and if is_covered(overlays, 0, point) {
        any top, overlay in overlays {
          is_on_top(overlays, top, point) and is_drawn_in(overlays[at], trigger, overlay.name)
        }
      } else {
        trigger.layer is some(:page) or (trigger.layer is none and overlays[at].parent is none)
      }
  }
}

// The popup's trigger is drawn in the overlay of that name.
spec fn is_drawn_in(popup: Overlay, trigger: Trigger, name: Text) -> Bool {
  (trigger.layer is some(:overlay(layer)) and layer == name)
    or (trigger.layer is none and popup.parent == name)
}

// The overlay at a position is the top one that's drawn at the point, even if it's behind a modal.
spec fn is_on_top(overlays: [Overlay], at: Int, point: Point) -> Bool {
  0 <= at < overlays.size
    and covers(overlays[at].regions, point)
    and not is_covered(overlays, at + 1, point)
}

// Whether the overlay at a position, or one above it, covers the point.
spec fn is_covered(overlays: [Overlay], from: Int, point: Point) -> Bool {
  any i, overlay in overlays { i >= from and covers(overlay.regions, point) }
}
