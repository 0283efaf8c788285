// Laws about several calls in a row. This file is only here for its proofs, and the package's users
// can't import it.

part of overlays

// What may happen while a pointer is down.
type Meanwhile = press(Point, Pointer) | release(Point, Pointer) | cancel(Pointer) | scroll(Point)

// Everything that a press was inside is still open after its release, wherever that is, and
// whatever scrolls and other pointers came between.
fn drag(
  edit stack: Stack,
  name: Text,
  pointer: Pointer,
  from: Point,
  events: [Meanwhile],
  to: Point,
) {
  claim if (old stack).is_open(name) and (old stack).inside(from).has(name) { stack.is_open(name) }

  if not (stack.is_open(name) and stack.inside(from).has(name)) { return }
  _ = stack.press(from, pointer)
  for event in events {
    invariant stack.is_open(name) and stack.is_dragging(pointer, name)

    match event {
      :press(point, other) => if other != pointer { _ = stack.press(point, other) }
      :release(point, other) => if other != pointer { _ = stack.release(point, other) }
      :cancel(other) => if other != pointer { stack.cancel(other) }
      :scroll(point) => _ = stack.scroll(point)
    }
  }

  _ = stack.release(to, pointer)
}

// A click on an open popup's trigger closes the popup at its press. Nobody gets either half of the
// click, so nobody opens it again.
fn click_trigger(edit stack: Stack, at: Size, point: Point, to: Point) -> (Outcome, Outcome) {
  proved require is_on_trigger(stack.overlays, at, point) and stack.drags.is_empty()
  spec name = (old stack).overlays[at].name
  claim result.0.receiver is none and result.1.receiver is none
  claim if result.0.objectors.is_empty() {
    result.0.closed.has(name) and not result.1.closed.has(name) and not stack.is_open(name)
  }

  pressed = stack.press(point)
  (pressed, stack.release(to))
}
