// What's remembered of a pointer from its press until its release, or after it's canceled.

part of overlays

// The caller's number for a finger, a pen or a mouse button.
pub type Pointer = Int

// What's remembered from a press until its release.
type Drag {
  // The overlay that the press landed in, and its ancestors.
  inside: Set<Text>,
  // The overlays that the press fell outside, which wait for the release.
  pending: Set<Text>,
  receiver: Layer?,
}

// Ends a press that will have no release, as after a right click, or when a touch turns into a
// scroll or the window loses the pointer. It closes nothing. The drag may be going on, so until the
// next press, no scroll dismisses what it began in. A move of the focus may.
pub fn Stack.cancel(edit self, pointer: Pointer = 0) {
  claim identical(@overlays, old @overlays)
  claim @continues_other_drags(old self, pointer) and not @drags.has(pointer)
  claim every name: Text {
    @pans.has(name) == ((old @pans).has(name) or (old self).is_dragging(pointer, name))
  }

  drag = @drags.swap_remove(pointer) else return
  @pans.add_all(drag.inside)
}

// Whether a pointer is down in the overlay or a descendant. A canceled press doesn't count.
fn Stack.has_pointer_in(self, name: Str) -> Bool { @drags.any((_, drag) => drag.inside.has(name)) }

// A new overlay has no part in a drag that's under way, even if it has the name of one that did.
fn Drag.forget(edit self, name: Str) {
  @inside.swap_remove(name)
  @pending.swap_remove(name)
  if @receiver is some(:overlay(receiver)) and receiver == name { @receiver = none }
}
