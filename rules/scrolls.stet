// The terms for the claims in scrolls.stet.

part of overlays

spec fn Stack.scroll_dismisses(self, at: Int, point: Point) -> Bool {
  @overlays.get(at) is some(overlay)
    and not (any _, drag in @drags { drag.inside.has(overlay.name) })
    and not @pans.has(overlay.name)
    and is_outside(@overlays, at, point)
    and overlay.policy.outside_scroll is :close
}

// Some overlay locks scrolling, and the point is in neither it nor one above it.
spec fn is_locked_at(overlays: [Overlay], point: Point) -> Bool {
  any i, overlay in overlays {
    (overlay.policy.is_modal or overlay.policy.outside_scroll is :lock)
      and not is_covered(overlays, i, point)
  }
}
