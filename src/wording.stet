// The sentences that describe blades, rotors and crane work.
import ./balance { Rotor }
import ./board { Blade, Turbine }
import ./lifts { CraneWork }

pub fn crane_work(work: CraneWork) -> Text {
  bound = if work.is_fewest { "" } else { " (fewer may do)" }
  "{work.lifts.with_noun("lift", "lifts")} in {work.visits.with_noun("visit", "visits")}{bound}"
}

pub fn imbalance(rotor: Rotor) -> Text {
  if rotor.imbalance is some(net) { "{net}" } else { "-" }
}

pub fn turbine(described: Turbine) -> Text {
  "{described.name} takes {described.blade_type} blades, within {described.tolerance} kg·m."
}

pub fn blade(described: Blade) -> Text {
  measures = "{described.mass} kg × {described.balance_point} m"
  moment = "{balance.rounded_moment(described)} kg·m"
  origin = if described.now == described.planned { "" } else { ", from {described.now.label()}" }
  "{described.serial}: {described.blade_type}, {measures} = {moment}{origin}."
}
