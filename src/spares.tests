import ./farms { blade, full_farm, move, slot, turbine }
import ./units { Mass }

fn serials(farm: Board) -> List<Text> {
  rank(farm, turbine("T1"), :a).map(spare => "{farm.blades[spare.blade].serial}")
}

// T1 has 6,000 kg blades, apart from these gaps, and the spares are S0, S1 and so on.
fn farm_with(gaps: [Position], spare_masses: [Mass]) -> Board {
  var farm = full_farm(1)
  for gap in gaps { move(edit farm, "1{gap.letter}", :shop) }
  for number, mass in spare_masses { farm.add_blade(blade("S{number}", mass, :yard)) }
  farm
}

test "spares are ranked by the imbalance that they'd leave" {
  farm = farm_with([:a], [6020, 5997, 6001])
  expect serials(farm) == ["S2", "S1", "S0"]
  expect rank(farm, turbine("T1"), :a).map(spare => spare.rotor) == [
    Rotor { verdict: :passes, imbalance: 10 },
    Rotor { verdict: :passes, imbalance: 30 },
    Rotor { verdict: :over_tolerance, imbalance: 200 },
  ]
}

test "blades of another type, in the shop or on another rotor aren't offered" {
  var farm = full_farm(2)
  move(edit farm, "1A", :shop)
  farm.add_blade(Blade { ..blade("X", 6000, :yard), blade_type: "V90" })
  expect serials(farm).is_empty()
}

test "of equal spares, the one that needs the least crane work is first" {
  var farm = full_farm(2)
  farm.add_blade(blade("S0", 6000, :yard))
  for serial in ["2A", "1A"] { move(edit farm, serial, :yard) }
  expect serials(farm) == ["1A", "S0", "2A"]
}

test "spares tie if they show the same figure, so a lift isn't spent on less than 0.1 kg·m" {
  var farm = farm_with([:a], [])

  // S0 is 0.0024 kg·m short of the others, and 1A is 0.0054 short.
  farm.add_blade(Blade { ..blade("S0", 6001.2, :yard), balance_point: 9.998 })
  farm.revise_blade(0, Blade { ..farm.blades[0], mass: 6001.8, balance_point: 9.997 })
  move(edit farm, "1A", :yard)
  expect serials(farm) == ["1A", "S0"]
  expect rank(farm, turbine("T1"), :a).all(spare => spare.rotor.imbalance == 0.1)
}

test "no spare passes beside a blade of the wrong type, but one can take its place" {
  var farm = farm_with([], [6000])
  farm.revise_blade(1, Blade { ..farm.blades[1], blade_type: "V90" })
  verdicts = Position.all.map(position => rank(farm, turbine("T1"), position)[0].rotor.verdict)
  expect verdicts == [:wrong_type, :passes, :wrong_type]
}

test "a spare isn't its own partner" {
  expect rank(farm_with([:a, :b], [6000]), turbine("T1"), :a)
    == [Spare { blade: 3, rotor: balance.incomplete, partners: [] }]
}

test "the blade that a spare replaces can fill another gap" {
  expect serials(farm_with([:c], [6002, 5900, 5900])) == ["S0", "S1", "S2"]
  expect rank(farm_with([:c], [6002]), turbine("T1"), :a)
    == [Spare { blade: 3, rotor: Rotor { verdict: :passes, imbalance: 20 }, partners: [0] }]
}

// The least imbalance that any way of filling T1's remaining gaps from the yard leaves.
fn best_completion(farm: Board) -> Int {
  gap = Position.all.first_where(position => farm.find_planned(slot("T1", position)) is none)
    else return shortfall(balance.judge(farm, turbine("T1")))
  var best = Int.max_value()
  for index, each in farm.blades {
    if each.planned is not :yard { continue }
    var trial = copy farm
    trial.move(index, slot("T1", gap))
    best = min(best, best_completion(trial))
  }

  best
}

type Offsets = List<u8> where it.size <= 9

test "each spare's figure is the best that it can reach" (
  offsets: Offsets,
  is_a_empty: Bool,
  is_b_empty: Bool,
  is_c_empty: Bool,
) {
  var gaps = List<Position>()
  if is_b_empty { gaps.push(:b) }
  if is_c_empty { gaps.push(:c) }
  if is_a_empty { gaps.push(:a) }
  farm = farm_with(gaps, offsets.map(offset => Mass.units(59_950 + Int(offset))))

  ranked = rank(farm, turbine("T1"), :a)
  expect ranked.size == offsets.size
  for spare in ranked {
    var trial = copy farm
    trial.move(spare.blade, slot("T1", :a))
    expect shortfall(spare.rotor) == best_completion(trial)
    for at, partner in spare.partners { trial.move(partner, slot("T1", gaps[at])) }
    expect balance.judge(trial, turbine("T1")) == spare.rotor
  }
}
