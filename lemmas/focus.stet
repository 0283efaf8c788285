// Facts about moves of the focus that the proofs need.

part of overlays

// The families that a move dismisses have in them no modal, no drag, and not its layer.
proof fn leaves_alone(stack: Stack, layer: Layer, wanted: Set<Text>) {
  require every i, overlay in stack.overlays {
    if wanted.has(overlay.name) { stack.is_left_behind(i, layer) }
  }

  claim every i, overlay in stack.overlays {
    every root, ancestor in stack.overlays {
      if wanted.has(ancestor.name) and belongs_to(stack.overlays, i, root) {
        (every _, drag in stack.drags { not drag.inside.has(overlay.name) })
          and not is_behind_modal(stack.overlays, i)
          and not overlay.policy.is_modal
          and layer != :overlay(overlay.name)
      }
    }
  }
}
