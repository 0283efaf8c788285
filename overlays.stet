// Decides which popovers, drawers and dialogs an input should close, and who else gets that input.
// It draws nothing, and knows only what its caller tells it.

pub module

part family, closing

must only panic explicitly

pub data Overlay {
  // No two open overlays have the same name.
  name: Text,
  // The overlay that this one belongs to, wherever it's drawn. With none, it belongs to the page.
  parent: Text? = none,
}

// The open overlays, from the bottom up. Each opens on top of the others.
pub type Stack { pub readonly overlays: List<Overlay> }
  claim is_well_formed(@overlays)

pub type Problem = already_open(Text) | not_open(Text)

Problem is Shown {
  fn text(self) -> Text {
    match self {
      :already_open(name) => "the overlay \"{name}\" is already open"
      :not_open(name) => "the overlay \"{name}\" isn't open"
    }
  }
}

pub fn Stack.new() -> Stack {
  claim result.overlays.is_empty()

  Stack { overlays: [] }
}

pub fn Stack.is_open(self, name: Str) -> Bool { @overlays.any(overlay => overlay.name == name) }

// Puts an overlay on top. Fails if its name is in use, or if its parent isn't open.
pub fn Stack.open(edit self, take overlay: Overlay) fails Problem {
  claim fails
    == ((old self).is_open(old overlay.name)
      or (old overlay.parent is some(parent) and not (old self).is_open(parent)))
  claim identical(@overlays, if succeeds { old @overlays + [old overlay] } else { old @overlays })

  if @is_open(overlay.name) { fail :already_open(overlay.name) }
  if overlay.parent is some(parent) and not @is_open(parent) { fail :not_open(parent) }
  @overlays.push(overlay)
}
