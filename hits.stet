// What a point is inside, and what it falls outside.

part of overlays

// Returns the layer that's under a point, or none if the point is on a modal's backdrop.
pub fn Stack.layer_at(self, point: Point) -> Layer? {
  claim is_under(@overlays, point, result)
  claim if result == :page { not is_covered(@overlays, 0, point) }

  if @hit(point) is some(at) { return :overlay(@overlays[at].name) }
  if top_modal(@overlays) is none { :page } else { none }
}

// The position of the top interactive overlay that covers the point.
fn Stack.hit(self, point: Point) -> Int? {
  claim every i in 0..@overlays.size { lands_in(@overlays, i, point) == (result == i) }

  at = try @overlays.find_last_where(overlay => covers(overlay.regions, point))
  if at >= @floor() { at } else { none }
}

// A point that's in an overlay is also inside all that it belongs to, wherever those are drawn.
fn Stack.inside(self, point: Point) -> Set<Text> {
  claim includes_parents(@overlays, result)
  claim every i, overlay in @overlays { result.has(overlay.name) == is_inside(@overlays, i, point) }
  claim every i, overlay in @overlays {
    if not is_covered(@overlays, i, point) { not result.has(overlay.name) }
  }

  layer = @layer_at(point) else return Set()
  @around(layer)
}

// The interactive overlays that a point falls outside. Only its backdrop is outside a modal, so a
// press on a toast above it isn't.
fn Stack.outside(self, point: Point) -> Set<Text> {
  claim every i, overlay in @overlays {
    result.has(overlay.name) == is_outside(@overlays, i, point)
  }

  inside = @inside(point)
  is_on_backdrop = @layer_at(point) is none
  names_where(@overlays[@floor()..], overlay => if overlay.policy.is_modal {
    is_on_backdrop
  } else {
    not inside.has(overlay.name)
  })
}

// The interactive overlays that have a trigger at the point, in the top layer that's drawn there. A
// trigger doesn't count inside its own overlay.
fn Stack.triggered(self, point: Point) -> Set<Text> {
  claim every i, overlay in @overlays {
    result.has(overlay.name) == is_on_trigger(@overlays, i, point)
  }

  claim every name in result {
    any overlay in @overlays { overlay.name == name }
  }

  top = @top_layer(point)
  shown = names_where(@overlays[@floor()..], overlay => overlay.has_trigger_at(point, top))

  // Most presses are on no trigger, and needn't look for the ancestors of what they land in.
  if shown.is_empty() { shown } else { shown.difference(@inside(point)) }
}

// Unlike `layer_at`, this sees through a modal's backdrop.
fn Stack.top_layer(self, point: Point) -> Layer {
  at = @overlays.find_last_where(overlay => covers(overlay.regions, point)) else return :page
  :overlay(@overlays[at].name)
}

fn Overlay.has_trigger_at(self, point: Point, layer: Layer) -> Bool {
  @triggers.any(
    trigger => trigger.rect.covers(point) and (trigger.layer else @parent_layer()) == layer
  )
}
