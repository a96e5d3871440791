// The state of the interface, and what the planner can do to it. Nothing here uses the terminal.
import ./board { Blade, Board, Place, Position, Refusal, Turbine }
import ./fixes { Fix }
import ./quotes { FixedFarm }
import ./survey { Survey }
import ./wording

pub type Pane = rotors | yard | shop

// Each pane remembers its own row.
pub data Cursor {
  pane: Pane = :rotors,
  turbine: Size = 0,
  position: Position = :a,
  yard_row: Size = 0,
  shop_row: Size = 0,
}

// What the last key did. `effect` says what that means for the crane and the rotors.
pub data Notice { text: Text = "", effect: Text = "", is_warning: Bool = false }

pub type App {
  pub readonly survey: Frozen<Survey>,
  pub readonly cursor: Cursor = Cursor {},
  // The blade that's been picked up. It keeps its place on the board until it's put down.
  pub readonly held: Size? = none,
  pub readonly notice: Notice = Notice {},
  past: List<Frozen<Survey>> = [],
  undone: List<Frozen<Survey>> = [],
}
  // **Always a way back.** Whatever changes the board keeps the old one for undo. `switch_to` is
  // only half of a change, so its callers answer for it.
  claim every method except [undo, switch_to] {
    (@survey == old @survey and @past == old @past) or @past == old @past + [old @survey]
  }
  // A change may renumber the blades, so none is still held after one.
  claim every method { @survey == old @survey or @held is none }

pub fn App.new(take farm: Board) -> App { App { survey: Frozen.of(Survey.new(farm)) } }

pub fn App.point_at(edit self, cursor: Cursor) {
  if cursor == @cursor { return }
  @cursor = cursor
  @notice = Notice {}
  if @held is some(blade) { @preview(blade) }
}

// Moves the cursor round the rotor.
pub fn App.turn(edit self, steps: Int) {
  position = Position.all[(Int(@cursor.position) + steps).floor_mod(3)]
  @point_at(Cursor { ..@cursor, position })
}

// The index of the turbine that the cursor is on.
pub fn App.turbine_here(self) -> Size? {
  is_on_one = @cursor.pane is :rotors and @cursor.turbine < @survey.farm.turbines.size
  if is_on_one { @cursor.turbine } else { none }
}

// It's none if the cursor is among the rotors, and there aren't any.
pub fn App.place_here(self) -> Place? {
  match @cursor.pane {
    :rotors => @survey.farm.turbines[try @turbine_here()].place(@cursor.position)
    :yard => Place.yard
    :shop => Place.shop
  }
}

// The index of the blade that the cursor is on.
pub fn App.blade_here(self) -> Size? {
  match @cursor.pane {
    :rotors => @survey.farm.find_planned(try @place_here())
    :yard => @survey.yard.get(@cursor.yard_row)
    :shop => @survey.shop.get(@cursor.shop_row)
  }
}

pub fn App.warn(edit self, text: Str) { @notice = Notice { text, is_warning: true } }

// Changes the board, with `done` as the notice. A change that's refused changes nothing.
pub fn App.change(edit self, done: Str, apply: fn(edit Board) fails Refusal) {
  claim if fails { self == old self }

  var farm = copy @survey.farm
  apply(edit farm)
  if farm == @survey.farm {
    (@held, @notice) = (none, Notice { text: "Nothing changed." })
    return
  }

  next = Frozen.of(Survey.new(farm))
  @advance_to(next, @notice_of(done, next.value))
}

// Says what was done, and how `next` differs from the board that's shown.
fn App.notice_of(self, done: Str, next: Survey) -> Notice {
  Notice { text: done, effect: wording.effect(@survey.value, next) }
}

// Every new board comes through here, so each can be undone.
fn App.advance_to(edit self, take next: Frozen<Survey>, take notice: Notice) {
  claim @survey == old next

  @past.push(@survey)
  @undone.clear()
  @switch_to(next, notice)
}

fn App.switch_to(edit self, take next: Frozen<Survey>, take notice: Notice) {
  @notice = notice
  @cursor.turbine = nearest_row(@cursor.turbine, next.rotors.size)
  @cursor.yard_row =
    follow_blade(@cursor.yard_row, @survey.farm, @survey.yard, next.farm, next.yard)
  @cursor.shop_row =
    follow_blade(@cursor.shop_row, @survey.farm, @survey.shop, next.farm, next.shop)
  @survey = next
  @held = none
}

// A change can reorder the yard or the shop. This returns the new row of the blade that was in
// `row`, so that the next key still acts on it.
fn follow_blade(row: Size, before: Board, listed: [Size], after: Board, relisted: [Size]) -> Size {
  fallback = nearest_row(row, relisted.size)
  pointed = listed.get(row) else return fallback

  // One change may renumber the blades or correct a serial, but not both.
  if before.blades.size == after.blades.size { return relisted.find(pointed) else fallback }
  serial = before.blades[pointed].serial
  relisted.find_where(index => after.blades[index].serial == serial) else fallback
}

// A list would pull a cursor that's past its end back in, and that move would clear the notice.
fn nearest_row(row: Size, count: Size) -> Size {
  if count == 0 { 0 } else { min(row, count - 1) }
}

pub fn App.undo(edit self) {
  claim if (old @past).is_empty() {
    @survey == old @survey and @past == old @past and @undone == old @undone
  } else {
    @past + [@survey] == old @past and @undone == old @undone + [old @survey]
  }

  previous = @past.pop() else return @warn("There's nothing to undo.")
  @undone.push(@survey)
  @switch_to(previous, @notice_of("Undone.", previous.value))
}

pub fn App.redo(edit self) {
  claim if (old @undone).is_empty() {
    @survey == old @survey and @past == old @past and @undone == old @undone
  } else {
    @undone + [@survey] == old @undone and @past == old @past + [old @survey]
  }

  next = @undone.pop() else return @warn("There's nothing to redo.")
  @past.push(@survey)
  @switch_to(next, @notice_of("Redone.", next.value))
}

// The cursor goes to the new turbine, ready for its blades.
pub fn App.add_turbine(edit self, turbine: Turbine) {
  row = @survey.farm.turbines.size
  @change(
    "Added {turbine.name}. Press b to enter each of its blades.",
    (edit farm) => farm.add_turbine(turbine),
  )
  @cursor = Cursor { ..@cursor, pane: :rotors, turbine: row, position: :a }
}

// On a rotor, the cursor goes on to the next position.
pub fn App.add_blade(edit self, blade: Blade) {
  @change("Added {blade.serial}.", (edit farm) => farm.add_blade(blade))
  if blade.now is :rotor(slot) and slot.position is not :c {
    @cursor.position = Position.all[Int(slot.position) + 1]
  }
}

fn App.change_or_warn(edit self, done: Str, apply: fn(edit Board) fails Refusal) {
  @change(done, apply) catch refusal { @warn(wording.refusal(refusal)) }
}

pub fn App.delete_blade(edit self) {
  blade = @blade_here() else return @warn(wording.no_blade)
  done = "Deleted {@survey.farm.blades[blade].serial}. Press u to undo."
  @change_or_warn(done, (edit farm) => farm.remove_blade(blade))
}

pub fn App.delete_turbine(edit self) {
  turbine = @turbine_here() else return @warn(wording.no_turbine)
  done = "Deleted {@survey.farm.turbines[turbine].name}. Press u to undo."
  @change_or_warn(done, (edit farm) => farm.remove_turbine(turbine))
}

pub fn App.settle_blade(edit self) {
  // The record reaches the board that's shown and saved.
  claim if (old self).blade_here() is some(pointed) {
    @survey.farm.blades[pointed].now == (old @survey).farm.blades[pointed].planned
  }

  index = @blade_here() else return @warn(wording.no_blade)
  done = "Recorded that {wording.arrival(@survey.farm, index)}."
  @change_or_warn(done, (edit farm) => farm.settle(index))
}

pub fn App.settle_all(edit self) {
  @change_or_warn(
    "Recorded the whole plan as done. Press u to undo.",
    (edit farm) => farm.settle_all(),
  )
}

pub fn App.discard_plan(edit self) {
  @change_or_warn("Discarded the plan. Press u to undo.", (edit farm) => farm.discard_plan())
}

pub fn App.move(edit self, blade: Size, to: Place) {
  // The move reaches the board that's shown and saved.
  claim board.is_move((old @survey).farm, @survey.farm, blade, to)

  done = "Moved {wording.move(@survey.farm, blade, to)}."

  // allow(slow-guard): it passes over the turbines once for a key.
  @change_or_warn(done, (edit farm) => farm.move(blade, to))
}

pub fn App.apply_fix(edit self, fix: Fix) {
  // The fix reaches the board that's shown and saved.
  claim @survey.farm == fix.applied_to((old @survey).farm)

  done = "Planned a fix for {@survey.farm.turbines[fix.here.row].name}. Press u to undo."
  @change_or_warn(done, (edit farm) => farm = fix.applied_to(farm))
}

pub fn App.fix_farm(edit self) {
  // The fixes reach the board that's shown and saved.
  claim @survey.farm == quotes.fix_farm((old @survey).farm).farm

  FixedFarm { farm, may_miss_cheaper } = quotes.fix_farm(@survey.farm)
  if farm == @survey.farm { return @warn("Found no fixes, so nothing changed.") }
  next = Frozen.of(Survey.new(farm))
  caveat = if may_miss_cheaper { "\n{wording.tangled}" } else { "" }
  @advance_to(next, Notice {
    text: wording.farm_fixed(@survey.value, next.value) + caveat,
    effect: wording.extra_work(@survey.work, next.work),
  })
}

pub fn App.send_to(edit self, place: Place) {
  blade = @held else @blade_here() else return @warn(wording.no_blade)
  @move(blade, place)
}

pub fn App.pick_up_or_put_down(edit self) {
  if @held is some(blade) {
    if @place_here() is some(place) { @move(blade, place) }
    return
  }

  blade = @blade_here() else return @warn(wording.no_blade)
  @held = blade
  @preview(blade)
}

pub fn App.let_go(edit self) { (@held, @notice) = (none, Notice {}) }

// Says what putting the blade down at the cursor would do.
fn App.preview(edit self, blade: Size) {
  held = copy @survey.farm.blades[blade]
  @notice = if @place_here() is some(place) and place != held.planned {
    Notice {
      text: "Space would move {wording.move(@survey.farm, blade, place)}.",
      effect: wording.effect(@survey.value, @survey.after_move(blade, place)),
    }
  } else {
    Notice { text: "Holding {held.serial}. Point to its new place, or press Esc to let go." }
  }
}
