// The wind farm's turbines and blades, with where each blade is now and where the plan puts it.
import json { Json }
import ./units { BalancePoint, Mass, Name, Tolerance }

pub table Position | letter: Str {
  a                | "A"
  b                | "B"
  c                | "C"
}

// One position on one turbine's rotor.
pub data Slot { turbine: Name, position: Position }

pub type Place = yard | shop | rotor(Slot)

pub data Turbine { name: Name, blade_type: Name, tolerance: Tolerance }

pub data Blade {
  serial: Name,
  blade_type: Name,
  mass: Mass,
  balance_point: BalancePoint,
  now: Place,
  planned: Place,
}

// A blade for each position of a rotor, as indexes into the board's.
pub data BladeSet { a: Size, b: Size, c: Size }

pub type Board { pub readonly turbines: List<Turbine> = [], pub readonly blades: List<Blade> = [] }
  // **One place.** A blade has one record, so it has one place now and one in the plan.
  // allow(slow-guard): it's tested once, when one farm's file is opened.
  claim every i, one in @blades {
    every j, other in @blades { i == j or one.serial != other.serial }
  }
  // **One blade.** No position holds two blades, either now or in the plan.
  // allow(slow-guard): it's tested once, when one farm's file is opened.
  claim every i, one in @blades {
    every j, other in @blades { i == j or one.now is not :rotor(_) or one.now != other.now }
  }
  // allow(slow-guard): it's tested once, when one farm's file is opened.
  claim every i, one in @blades {
    every j, other in @blades {
      i == j or one.planned is not :rotor(_) or one.planned != other.planned
    }
  }
  // **Real places.** A blade is never on a turbine that's missing, or that shares its name.
  // allow(slow-guard): it's tested once, when one farm's file is opened.
  claim every blade in @blades {
    is_real(blade.now, @turbines) and is_real(blade.planned, @turbines)
  }
  // allow(slow-guard): it's tested once, when one farm's file is opened.
  claim every i, one in @turbines {
    every j, other in @turbines { i == j or one.name != other.name }
  }
  // **Kept in the shop.** `move` has its own claim, since it's how the planner lets a blade out.
  claim every method except [move] {
    @blades.size != old @blades.size or keeps_shop_blades(old self, self, none)
  }

pub Board is Json { is_saved = true }

// No blade that's now in the repair shop has become bound for the yard, unless it's `sent`.
pub spec fn keeps_shop_blades(before: Board, after: Board, sent: Size?) -> Bool {
  after.blades.size == before.blades.size and every i, blade in after.blades {
    if blade.now is :shop and blade.planned is :yard {
      before.blades[i].planned is :yard or sent == i
    }
  }
}

fn is_real(place: Place, turbines: [Turbine]) -> Bool {
  :rotor(slot) = place else return true
  turbines.any(turbine => turbine.name == slot.turbine)
}

// Why a change to the board was refused.
pub type Refusal =
  | serial_taken(Name)
  | name_taken(Name)
  | no_such_turbine
  | occupied(by: Name)
  | has_blades

pub fn Board.new() -> Board { Board {} }

pub fn Turbine.place(self, position: Position) -> Place {
  :rotor(Slot { turbine: @name, position })
}

pub fn Place.label(self) -> Text {
  match self {
    :yard => "the yard"
    :shop => "the repair shop"
    :rotor(slot) => "{slot.turbine} {slot.position.letter}"
  }
}

// Where the plan puts this blade when another pushes it off a rotor, toward that place.
pub fn Blade.pushed_to(self, place: Place) -> Place {
  if place is :yard and @now is :shop { :shop } else { place }
}

pub fn BladeSet.at(self, position: Position) -> Size {
  match position {
    :a => @a
    :b => @b
    :c => @c
  }
}

// Whether these are three different blades, on a board that has this many.
pub fn BladeSet.is_among(self, count: Size) -> Bool {
  @a < count and @b < count and @c < count and @a != @b and @a != @c and @b != @c
}

// Returns the index of the first blade that the plan puts in that place.
pub fn Board.find_planned(self, place: Place) -> Size? {
  @blades.find_where(blade => blade.planned == place)
}

// Returns the blade that's in this position now or in the plan, and so keeps a new one out.
pub fn Board.blocker(self, place: Place) -> read Blade? {
  if place is not :rotor(_) { return none }
  @blades.first_where(blade => blade.now == place or blade.planned == place)
}

pub fn Board.add_turbine(edit self, turbine: Turbine) {
  claim fails == (old @turbines).any(other => other.name == turbine.name)
  claim @turbines == if succeeds { old @turbines + [turbine] } else { old @turbines }
  claim @blades == old @blades

  if @turbines.any(other => other.name == turbine.name) { fail Refusal.name_taken(turbine.name) }
  @turbines.push(turbine)
}

// The yard and the shop always have room. A position has to exist, and be empty both now and in the
// plan.
spec fn has_room(farm: Board, place: Place) -> Bool {
  :rotor(slot) = place else return true
  (any turbine in farm.turbines { turbine.name == slot.turbine })
    and every blade in farm.blades { blade.now != place and blade.planned != place }
}

pub fn Board.add_blade(edit self, blade: Blade) {
  claim succeeds
    == (has_room(old self, blade.now)
      and has_room(old self, blade.planned)
      and every other in old @blades { other.serial != blade.serial })
  claim @blades == if succeeds { old @blades + [blade] } else { old @blades }
  claim @turbines == old @turbines

  if @blades.any(other => other.serial == blade.serial) { fail Refusal.serial_taken(blade.serial) }
  if not is_real(blade.now, @turbines) or not is_real(blade.planned, @turbines) {
    fail Refusal.no_such_turbine
  }

  if @blocker(blade.now) is some(holder) { fail Refusal.occupied(holder.serial) }
  if @blocker(blade.planned) is some(holder) { fail Refusal.occupied(holder.serial) }
  @blades.push(blade)
}

// Whether all that has changed is the plan for this blade, and for the one that it swaps with.
pub spec fn is_move(before: Board, after: Board, index: Size, to: Place) -> Bool {
  moved = before.blades.get(index) else return false
  after.turbines == before.turbines
    and after.blades.size == before.blades.size
    and every i, blade in before.blades {
      after.blades[i] == Blade {
        ..blade,
        planned: if i == index {
          to
        } else if to is :rotor(_) and blade.planned == to {
          if moved.planned is :yard and blade.now is :shop { :shop } else { moved.planned }
        } else {
          blade.planned
        },
      }
    }
}

// Plans for a blade to go to another place. If that's a position with a blade in it, the two swap,
// except that a shop blade goes back to the shop and not to the yard.
pub fn Board.move(edit self, index: Size, to: Place) {
  require index < @blades.size, is_real(to, @turbines)

  claim is_move(old self, self, index, to)
  claim keeps_shop_blades(old self, self, index)

  if to is :rotor(_) and @find_planned(to) is some(displaced) {
    @blades[displaced].planned = @blades[displaced].pushed_to(@blades[index].planned)
  }

  @blades[index].planned = to
}

// Where the plan has a blade once this turbine has been given that set.
pub spec fn place_after_refit(blade: Blade, index: Int, turbine: Turbine, set: BladeSet) -> Place {
  if index == set.a { return turbine.place(:a) }
  if index == set.b { return turbine.place(:b) }
  if index == set.c { return turbine.place(:c) }
  if not blade.planned.is_on(turbine) { return blade.planned }
  if blade.now is :shop { :shop } else { :yard }
}

// Plans for a turbine to have these three blades. Any others that it had go to the yard, or back to
// the shop.
pub fn Board.refit(edit self, row: Size, set: BladeSet) {
  require row < @turbines.size, set.is_among(@blades.size)

  claim @turbines == old @turbines and @blades.size == old @blades.size
  claim every i, before in old @blades {
    @blades[i] == Blade { ..before, planned: place_after_refit(before, i, @turbines[row], set) }
  }

  for edit blade in @blades {
    if blade.planned.is_on(@turbines[row]) { blade.planned = blade.pushed_to(:yard) }
  }

  @blades[set.a].planned = @turbines[row].place(:a)
  @blades[set.b].planned = @turbines[row].place(:b)
  @blades[set.c].planned = @turbines[row].place(:c)
}

// Corrects a blade's details, as after it's weighed again. It stays where it is.
pub fn Board.revise_blade(edit self, index: Size, revised: Blade) {
  require index < @blades.size
  require revised.now == @blades[index].now and revised.planned == @blades[index].planned

  claim fails == any i, other in old @blades { i != index and other.serial == revised.serial }
  claim @turbines == old @turbines and @blades.size == old @blades.size
  claim every i, before in old @blades {
    @blades[i] == if succeeds and i == index { revised } else { before }
  }

  if @blades.find_where(other => other.serial == revised.serial) is some(holder)
      and holder != index {
    fail Refusal.serial_taken(revised.serial)
  }

  @blades[index] = revised
}

// Whether these are the same place, given that the turbine `from` is now called `to`.
spec fn is_same_place(before: Place, after: Place, from: Name, to: Name) -> Bool {
  :rotor(was) = before else return after == before
  after is :rotor(slot)
    and slot.position == was.position
    and slot.turbine == if was.turbine == from { to } else { was.turbine }
}

// Corrects a turbine's details. It keeps its blades if its name changes.
pub fn Board.revise_turbine(edit self, index: Size, revised: Turbine) {
  require index < @turbines.size

  claim fails == any i, other in old @turbines { i != index and other.name == revised.name }
  claim if fails { self == old self }
  claim if succeeds { @turbines == (old @turbines).with_item_at(index, revised) }

  // Every blade keeps its details, and its places both now and in the plan.
  claim @blades.size == old @blades.size
  claim every i, before in old @blades {
    @blades[i] == Blade { ..before, now: @blades[i].now, planned: @blades[i].planned }
  }

  claim if succeeds {
    every i, before in old @blades {
      is_same_place(before.now, @blades[i].now, (old @turbines)[index].name, revised.name)
        and is_same_place(
          before.planned,
          @blades[i].planned,
          (old @turbines)[index].name,
          revised.name,
        )
    }
  }

  if @turbines.find_where(other => other.name == revised.name) is some(holder) and holder != index {
    fail Refusal.name_taken(revised.name)
  }

  old_name = copy @turbines[index].name
  @turbines[index] = revised
  @blades = @blades.map(blade => Blade {
    ..blade,
    now: blade.now.renamed(old_name, revised.name),
    planned: blade.planned.renamed(old_name, revised.name),
  })
}

fn Place.renamed(self, from: Name, to: Name) -> Place {
  if self is :rotor(slot) and slot.turbine == from {
    :rotor(Slot { ..slot, turbine: to })
  } else {
    self
  }
}

pub fn Place.is_on(self, turbine: Turbine) -> Bool {
  self is :rotor(slot) and slot.turbine == turbine.name
}

pub fn Board.remove_blade(edit self, index: Size) {
  require index < @blades.size

  claim @blades == (old @blades)[..index] + (old @blades)[index + 1..]
  claim @turbines == old @turbines

  @blades.remove(index)
}

pub fn Board.remove_turbine(edit self, index: Size) {
  require index < @turbines.size

  claim succeeds == every position: Position {
    has_room(old self, :rotor(Slot { turbine: (old @turbines)[index].name, position }))
  }

  claim @turbines == if succeeds { (old @turbines).without(index) } else { old @turbines }
  claim @blades == old @blades

  if @blades.any(
    blade => blade.now.is_on(@turbines[index]) or blade.planned.is_on(@turbines[index])
  ) {
    fail Refusal.has_blades
  }

  @turbines.remove(index)
}

// Returns the index of another blade that still hangs in the position that's planned for this one.
pub fn Board.find_in_way_of(self, index: Size) -> Size? {
  blade = @blades[index]
  if blade.planned is not :rotor(_) or blade.now == blade.planned { return none }
  @blades.find_where(other => other.now == blade.planned)
}

// Records that one blade has reached its planned place. A blade that was in its way must have come
// down, so that one is now in the yard.
pub fn Board.settle(edit self, index: Size) {
  require index < @blades.size

  // **Always recorded.** Any move can be marked as done, whatever else the plan has.
  claim @blades[index].now == (old @blades)[index].planned

  // **No other work.** No blade's plan changes, and no other blade is recorded as fitted.
  claim every i, before in old @blades {
    @blades[i].planned == before.planned
      and (i == index or @blades[i].now == before.now or @blades[i].now is not :rotor(_))
  }

  claim @turbines == old @turbines and @blades.size == old @blades.size
  claim every i, before in old @blades {
    @blades[i] == Blade {
      ..before,
      now: if i == index {
        before.planned
      } else if before.now is :rotor(_) and before.now == (old @blades)[index].planned {
        :yard
      } else {
        before.now
      },
    }
  }

  if @find_in_way_of(index) is some(lowered) { @blades[lowered].now = :yard }
  @blades[index].now = @blades[index].planned
}

// Records that the whole plan has been carried out.
pub fn Board.settle_all(edit self) {
  claim @blades == (old @blades).map(blade => Blade { ..blade, now: blade.planned })
  claim @turbines == old @turbines

  @blades = @blades.map(blade => Blade { ..blade, now: blade.planned })
}

pub fn Board.discard_plan(edit self) {
  claim @blades == (old @blades).map(blade => Blade { ..blade, planned: blade.now })
  claim @turbines == old @turbines

  @blades = @blades.map(blade => Blade { ..blade, planned: blade.now })
}
