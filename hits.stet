// What a point is inside, and what it falls outside.

part of overlays

// Returns the layer that's under a point, or none if the point is on a modal's backdrop.
pub fn Stack.layer_at(self, point: Point) -> Layer? {
  if @hit(point) is some(at) { return :overlay(@overlays[at].name) }
  if @top_modal() is none { :page } else { none }
}

// The position of the top interactive overlay that covers the point.
fn Stack.hit(self, point: Point) -> Int? {
  at = try @overlays.find_last_where(overlay => covers(overlay.regions, point))
  if at >= @floor() { at } else { none }
}

// A point that's in an overlay is also inside all that it belongs to, wherever those are drawn.
fn Stack.inside(self, point: Point) -> Set<Text> {
  claim includes_parents(@overlays, result)
  claim every i, overlay in @overlays {
    if covers(overlay.regions, point)
        and not is_covered(@overlays, i + 1, point)
        and not is_behind_modal(@overlays, i) {
      result.has(overlay.name)
    }
  }

  claim every i, overlay in @overlays {
    if not is_covered(@overlays, i, point) { not result.has(overlay.name) }
  }

  at = @hit(point) else return Set()
  with_ancestors(@overlays, Set<Text>.of([@overlays[at].name]))
}

// The interactive overlays that a point falls outside. Only its backdrop is outside a modal, so a
// press on a toast above it isn't.
fn Stack.outside(self, point: Point) -> Set<Text> {
  claim every i, overlay in @overlays {
    if is_behind_modal(@overlays, i) { not result.has(overlay.name) }
  }

  inside = @inside(point)
  is_on_backdrop = @layer_at(point) is none
  names_where(@overlays[@floor()..], overlay => if overlay.policy.is_modal {
    is_on_backdrop
  } else {
    not inside.has(overlay.name)
  })
}

// The interactive overlays that have a trigger at the point. A trigger doesn't count where its own
// overlay covers it, or one above that does.
fn Stack.triggered(self, point: Point) -> Set<Text> {
  claim every i, overlay in @overlays {
    result.has(overlay.name) == is_on_trigger(@overlays, i, point)
  }

  first = if @hit(point) is some(at) { at + 1 } else { @floor() }
  names_where(@overlays[first..], overlay => covers(overlay.triggers, point))
}

spec fn is_on_trigger(overlays: [Overlay], at: Int, point: Point) -> Bool {
  0 <= at < overlays.size
    and covers(overlays[at].triggers, point)
    and not is_behind_modal(overlays, at)
    and not is_covered(overlays, at, point)
}

// Whether the overlay at a position, or one above it, covers the point.
spec fn is_covered(overlays: [Overlay], from: Int, point: Point) -> Bool {
  any i, overlay in overlays { i >= from and covers(overlay.regions, point) }
}
