// How an overlay responds to input.

part of overlays

pub type OutsidePress =
  | ignore
  | close_on_press
  // The release has to be outside too, so the user can back out, and a canceled touch is harmless.
  | close_on_release

pub type OutsideScroll =
  | allow
  // For a popup that would be left behind when its anchor moves.
  | close
  // Nothing below the overlay scrolls while it's open.
  | lock

pub data Policy {
  // Nothing below a modal overlay gets input, scrolls or is dismissed by input.
  is_modal: Bool = false,
  closes_on_escape: Bool = true,
  closes_on_back: Bool = true,
  outside_press: OutsidePress = :close_on_press,
  // Whether a press that dismisses the overlay is kept from what it landed on. It isn't kept from
  // an ancestor that has this setting too, as a submenu's menu does.
  swallows_press: Bool = false,
  outside_scroll: OutsideScroll = :allow,
  // Whether it gets the focus as it opens, unless its parent is behind a modal. A modal always
  // does.
  takes_focus: Bool = true,
  // Whether a move of the focus to outside it and its descendants dismisses it. A modal ignores
  // this.
  closes_on_outside_focus: Bool = true,
  // Whether a keystroke dismisses it while the focus is outside it and its descendants. That
  // doesn't use the key up. A modal ignores this.
  closes_on_outside_key: Bool = false,
}

fn Policy.locks_scrolling(self) -> Bool { @is_modal or @outside_scroll is :lock }

// These are the usual policies. To vary one, write `Policy { ..dialog, outside_scroll: :lock }`.

pub const popover: Policy = Policy {}
pub const menu: Policy = Policy { swallows_press: true, outside_scroll: :lock }

pub const tooltip: Policy = Policy {
  outside_scroll: :close,
  takes_focus: false,
  closes_on_outside_key: true,
}

pub const drawer: Policy = Policy {
  outside_press: :close_on_release,
  closes_on_outside_focus: false,
}

pub const dialog: Policy = Policy {
  is_modal: true,
  outside_press: :close_on_release,
  closes_on_outside_focus: false,
}

pub const toast: Policy = Policy {
  closes_on_escape: false,
  closes_on_back: false,
  outside_press: :ignore,
  takes_focus: false,
  closes_on_outside_focus: false,
}
