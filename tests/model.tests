// A slow, plain version of the rules, which follows parent links one by one and calls none of the
// package's code. The screen is a row of cells, and each opening gets a number that's never reused.

import overlays { Focus, Keystroke, Layer, Outcome, Policy }

pub data Pane {
  id: Int,
  name: Text,
  parent: Int?,
  cells: List<Int>,
  triggers: List<Button>,
  policy: Policy,
  is_unsaved: Bool = false,
}

pub data Button { cell: Int, layer: Layer? }

type Target = page | pane(Int) | nobody
type Press { began_in: List<Int>, waiting: List<Int>, target: Target }
type Spot { target: Target, control: Text? }

pub data Model {
  panes: List<Pane> = [],
  presses: Map<Int, Press> = Map(),
  canceled: List<Press> = [],
  used_keys: List<Keystroke> = [],
  // Every outcome that has had an objection, in order.
  questions: List<Outcome> = [],
  // Every place that the focus has ever been, in order.
  trail: List<Spot> = [Spot { target: :page, control: none }],
}

// A pane's id, its parent's, and so on up.
fn Model.line(self, id: Int) -> List<Int> {
  pane = @panes.first_where(pane => pane.id == id) else panic("an open pane's parent is open")
  if pane.parent is some(parent) { @line(parent) + [id] } else { [id] }
}

fn Model.family(self, id: Int) -> List<Pane> { @panes.filter(pane => @line(pane.id).has(id)) }

fn Model.has_unsaved(self, id: Int) -> Bool { @family(id).any(pane => pane.is_unsaved) }

fn Model.targets(self) -> List<Target> { [Target.page] + @panes.map(pane => Target.pane(pane.id)) }

fn Model.above(self, target: Target) -> List<Pane> {
  @panes.filter(pane => target is not :pane(_) or (target is :pane(id) and pane.id > id))
}

fn Model.is_live(self, target: Target) -> Bool {
  @targets().has(target) and not @above(target).any(pane => pane.policy.is_modal)
}

fn Model.is_locked(self, target: Target) -> Bool {
  @above(target).any(pane => pane.policy.is_modal or pane.policy.outside_scroll is :lock)
}

fn Model.layer(self, target: Target) -> Layer? {
  if target is :page { return :page }
  :overlay((try @panes.first_where(pane => target == :pane(pane.id))).name)
}

fn Model.top(self, cell: Int) -> Target {
  if @panes.last_where(pane => pane.cells.has(cell)) is some(pane) { :pane(pane.id) } else { :page }
}

fn Model.under(self, cell: Int) -> Target {
  if @is_live(@top(cell)) { @top(cell) } else { :nobody }
}

fn Model.counts(self, popup: Pane, button: Button, cell: Int) -> Bool {
  parent = if popup.parent is some(id) { Target.pane(id) } else { Target.page }
  layer = button.layer else @layer(parent)
  button.cell == cell
    and layer == @layer(@top(cell))
    and not @family(popup.id).any(member => layer == :overlay(member.name))
    and @is_live(:pane(popup.id))
}

fn Model.is_outside(self, pane: Pane, cell: Int) -> Bool {
  is_inside = @under(cell) is :pane(id) and (pane.policy.is_modal or @line(id).has(pane.id))
  @is_live(:pane(pane.id)) and not is_inside
}

fn not_held(panes: [Pane], holding: [Press]) -> List<Pane> {
  panes.filter(pane => not holding.any(press => press.began_in.has(pane.id)))
}

fn Model.spot(self) -> Spot { @trail[@trail.size - 1] }

pub fn Model.focus(self) -> Focus {
  layer = @layer(@spot().target) else panic("the focus's layer is open")
  Focus { layer, control: @spot().control }
}

fn Model.remembered(self, target: Target) -> Spot {
  @trail.last_where(spot => spot.target == target) else Spot { target, control: none }
}

fn Model.top_modal(self) -> Target {
  :pane((@panes.last_where(pane => pane.policy.is_modal) else panic("a modal is open")).id)
}

// Moves the focus, if its layer has closed or fallen behind a modal.
pub fn Model.settle(edit self) {
  if @is_live(@spot().target) { return }
  target = @trail.last_where(spot => @is_live(spot.target))?.target else @top_modal()
  @trail.push(@remembered(target))
}

pub fn Model.open(edit self, pane: Pane) {
  @panes.push(pane)
  parent = if pane.parent is some(id) { Target.pane(id) } else { Target.page }
  if pane.policy.takes_focus and @is_live(parent) { @trail.push(@remembered(:pane(pane.id))) }
  @settle()
}

// Tries to close each wanted pane's family. If nobody objects, the target gets the input, and the
// focus goes to `arrival`.
fn Model.finish(
  edit self,
  wanted: [Pane],
  target: Target,
  given_up: [Text] = [],
  arrival: Spot? = none,
) -> Outcome {
  affected = @panes.reversed().filter(pane => wanted.any(root => @line(pane.id).has(root.id)))
  free = wanted.filter(
    root => @family(root.id).all(pane => not pane.is_unsaved or given_up.has(pane.name))
  )
  closed = affected.filter(pane => free.any(root => @line(pane.id).has(root.id)))
  kept_open = affected.filter(pane => not closed.has(pane))
  @panes.retain(pane => not closed.has(pane))
  if kept_open.is_empty() and arrival is some(spot) { @trail.push(spot) }
  @settle()
  outcome = Outcome {
    closed: closed.map(pane => pane.name),
    objectors: kept_open.filter(pane => pane.is_unsaved).map(pane => pane.name),
    kept_open: kept_open.map(pane => pane.name),
    receiver: if kept_open.is_empty() { @layer(target) } else { none },
    interactive: @targets().filter(each => @is_live(each)).filter_map(each => @layer(each)),
    scroll_locked: @targets().filter(each => @is_locked(each)).filter_map(each => @layer(each)),
    focus: @focus(),
  }

  if not kept_open.is_empty() { @questions.push(outcome) }
  outcome
}

pub fn Model.close(edit self, name: Str, is_forced: Bool) -> Outcome {
  given_up: List<Text> = if is_forced { @panes.map(pane => pane.name) } else { [] }
  @finish(@panes.filter(pane => pane.name == name), :nobody, given_up)
}

pub fn Model.give_up(edit self, earlier: Outcome) -> Outcome {
  @finish(@panes.filter(pane => earlier.kept_open.has(pane.name)), :nobody, earlier.objectors)
}

fn Model.is_typed_away(self, pane: Pane) -> Bool {
  is_inside = @spot().target is :pane(id) and @line(id).has(pane.id)
  pane.policy.closes_on_outside_key
    and not pane.policy.is_modal
    and @is_live(:pane(pane.id))
    and not is_inside
}

pub fn Model.key(edit self, key: Keystroke, is_repeat: Bool, is_quiet: Bool) -> Outcome {
  if not is_repeat { @used_keys.retain(used => used != key) }
  if is_quiet {
    return @finish([], if @used_keys.has(key) { :nobody } else { @spot().target })
  }

  live = @targets().filter(target => @is_live(target))
  taker = @panes.last_where(
    pane => live.has(:pane(pane.id))
      and ((key is :escape and pane.policy.closes_on_escape)
        or (key is :back and pane.policy.closes_on_back))
  )

  if taker is not none { @used_keys.push(key) }
  target = if @used_keys.has(key) { Target.nobody } else { @spot().target }
  if is_repeat { return @finish([], target) }

  picked: List<Pane> = if taker is some(pane) { @family(pane.id).last_items(1) } else { [] }
  wanted = picked + @panes.filter(pane => @is_typed_away(pane))
  closing = @panes.filter(
    pane => wanted.any(root => @line(pane.id).has(root.id) and not @has_unsaved(root.id))
  )

  if key is :other or closing.size <= 1 { return @finish(wanted, target) }

  // One Escape or back closes at most one overlay.
  one = picked.first_where(pane => closing.has(pane)) else closing[closing.size - 1]
  @finish(wanted.filter(root => @has_unsaved(root.id)) + [one], target)
}

fn Model.swallows(self, pane: Pane, under: Target) -> Bool {
  ancestors = @panes.filter(other => other.id != pane.id and @line(pane.id).has(other.id))
  pane.policy.swallows_press
    and not ancestors.any(
      ancestor => under == :pane(ancestor.id) and ancestor.policy.swallows_press
    )
}

pub fn Model.press(edit self, cell: Int, pointer: Int) -> Outcome {
  @canceled.clear()
  under = @under(cell)
  began_in: List<Int> = if under is :pane(id) { @line(id) } else { [] }
  toggled = @panes.filter(pane => pane.triggers.any(button => @counts(pane, button, cell)))
  leaving = @panes.filter(
    pane => @is_outside(pane, cell)
      and pane.policy.outside_press is not :ignore
      and not toggled.any(popup => @line(popup.id).has(pane.id))
  )

  is_swallowed =
    not toggled.is_empty() or leaving.any(pane => @swallows(pane, under) or @has_unsaved(pane.id))
  target = if is_swallowed { Target.nobody } else { under }
  due = toggled + leaving.filter(pane => pane.policy.outside_press is :close_on_press)
  later = leaving.filter(pane => pane.policy.outside_press is :close_on_release)
  early = later.filter(pane => @has_unsaved(pane.id) and due.any(root => @has_unsaved(root.id)))
  waiting = later.filter(pane => not early.has(pane))
  @presses[pointer] = Press { began_in, waiting: waiting.map(pane => pane.id), target }
  @finish(due + early, target)
}

pub fn Model.release(edit self, cell: Int, pointer: Int) -> Outcome {
  press = @presses.swap_remove(pointer) else return @finish([], @under(cell))
  leaving = @panes.filter(
    pane => press.waiting.has(pane.id)
      and @is_outside(pane, cell)
      and pane.policy.outside_press is :close_on_release
  )
  @finish(leaving, if @is_live(press.target) { press.target } else { :nobody })
}

pub fn Model.cancel(edit self, pointer: Int) {
  if @presses.swap_remove(pointer) is some(press) { @canceled.push(press) }
}

pub fn Model.scroll(edit self, cell: Int) -> Outcome {
  leaving = @panes.filter(pane => @is_outside(pane, cell) and pane.policy.outside_scroll is :close)
  wanted = not_held(leaving, @presses.values() + @canceled)
  @finish(wanted, if @is_locked(@under(cell)) { :nobody } else { @under(cell) })
}

// Returns none if the layer isn't open.
pub fn Model.move_focus(edit self, to: Focus, is_quiet: Bool) -> Outcome? {
  target = try @targets().first_where(each => @layer(each) == to.layer)
  @move(Spot { target, control: to.control }, is_quiet)
}

pub fn Model.tab_out(edit self) -> Outcome {
  pane = @panes.first_where(pane => @spot().target == :pane(pane.id) and not pane.policy.is_modal)
    else return @move(@spot(), is_quiet: false)
  parent = if pane.parent is some(id) { Target.pane(id) } else { Target.page }
  @move(@remembered(if @is_live(parent) { parent } else { @top_modal() }), is_quiet: false)
}

fn Model.move(edit self, to: Spot, is_quiet: Bool) -> Outcome {
  if not @is_live(to.target) { return @finish([], :nobody) }
  if is_quiet or to == @spot() { return @finish([], to.target, arrival: to) }
  leaving = @panes.filter(
    pane => @is_live(:pane(pane.id))
      and pane.policy.closes_on_outside_focus
      and not pane.policy.is_modal
      and not @family(pane.id).any(member => to.target == :pane(member.id))
  )
  @finish(not_held(leaving, @presses.values()), to.target, arrival: to)
}
