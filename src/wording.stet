// The sentences that describe blades, rotors and crane work.
import ./balance { Rotor }
import ./board { Blade, Board, Place, Refusal, Turbine }
import ./lifts { CraneWork }
import ./survey { Survey }

pub const no_blade = "There's no blade here."
pub const no_turbine = "There's no turbine here. Press t to add one."
pub const tangled = "A tangled plan: cheaper fixes may be missing."

pub fn crane_work(work: CraneWork) -> Text {
  bound = if work.is_fewest { "" } else { " (fewer may do)" }
  "{work.lifts.with_noun("lift", "lifts")} in {work.visits.with_noun("visit", "visits")}{bound}"
}

pub fn imbalance(rotor: Rotor) -> Text {
  if rotor.imbalance is some(net) { "{net}" } else { "-" }
}

pub fn turbine(described: Turbine) -> Text {
  "{described.name} takes {described.blade_type} blades, within {described.tolerance} kg·m."
}

pub fn blade(described: Blade) -> Text {
  measures = "{described.mass} kg × {described.balance_point} m"
  moment = "{balance.rounded_moment(described)} kg·m"
  origin = if described.now == described.planned { "" } else { ", from {described.now.label()}" }
  "{described.serial}: {described.blade_type}, {measures} = {moment}{origin}."
}

pub fn move(farm: Board, index: Size, to: Place) -> Text {
  text = "{farm.blades[index].serial} to {to.label()}"
  if to is not :rotor(_) { return text }
  displaced = farm.blades[farm.find_planned(to) else return text]
  "{text}, and {displaced.serial} to {displaced.pushed_to(farm.blades[index].planned).label()}"
}

// Says where each blade is once this one's move has been marked as done.
pub fn arrival(farm: Board, index: Size) -> Text {
  text = "{farm.blades[index].serial} is now {at(farm.blades[index].planned)}"
  lowered = farm.find_in_way_of(index) else return text
  "{text} and {farm.blades[lowered].serial} in the yard"
}

// As in "+2 lifts, +1 visit".
pub fn extra_work(before: CraneWork, after: CraneWork) -> Text {
  lifts = signed(after.lifts - before.lifts, "lift", "lifts")
  visits = signed(after.visits - before.visits, "visit", "visits")
  if before.is_fewest and after.is_fewest { "{lifts}, {visits}" } else { "{lifts}, about {visits}" }
}

fn signed(count: Int, one: Str, many: Str) -> Text {
  "{if count < 0 { "-" } else { "+" }}{count.abs().with_noun(one, many)}"
}

// Lists the change in crane work, and each rotor that comes out differently.
pub fn effect(before: Survey, after: Survey) -> Text {
  var parts = List<Text>()
  if before.work != after.work { parts.push(extra_work(before.work, after.work)) }

  // Rotors are matched by their rows, which shift when a turbine is removed.
  if before.rotors.size == after.rotors.size {
    for row, rotor in after.rotors {
      if rotor == before.rotors[row] { continue }
      figure = if rotor.imbalance is some(net) { " {net}" } else { "" }
      parts.push("{after.farm.turbines[row].name}{figure} {rotor.verdict.label}")
    }
  }

  parts.join(" · ")
}

pub fn farm_fixed(before: Survey, after: Survey) -> Text {
  gained = (after.passing() - before.passing()).with_noun("more rotor passes", "more rotors pass")
  failing = after.rotors.size - after.passing()
  left = if failing == 0 {
    "none is left"
  } else {
    failing.with_noun("still doesn't", "still don't")
  }

  "{gained}, and {left}. Press u to undo."
}

pub fn at(place: Place) -> Text {
  "{if place is :rotor(_) { "on" } else { "in" }} {place.label()}"
}

pub fn refusal(reason: Refusal) -> Text {
  match reason {
    :serial_taken(serial) => "There's already a blade {serial}."
    :name_taken(name) => "There's already a turbine {name}."
    :no_such_turbine => "There's no such turbine."
    :occupied(serial) => "{serial} is in that position, either now or in the plan."
    :has_blades => "That turbine has blades, either now or in the plan."
  }
}
