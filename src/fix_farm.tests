// Fixing the whole farm with F.
import random
import ./board { Board }
import ./desk { Desk }
import ./farms { example_farm, find, full_farm, move, slot }
import ./fixes
import ./quotes
import ./refits { IndexedBoard }
import ./wording

fn imbalances(desk: Desk) -> Text {
  desk.screen.app.survey.rotors.map(rotor => wording.imbalance(rotor)).join(" ")
}

test "F fixes the whole farm from any pane, and one undo takes it all back" {
  var desk = Desk.new(example_farm())
  desk.press("\t".repeat(each(0..3)) + "F")
  expect desk.shows("4 more rotors pass, and none is left.") and desk.shows("+7 lifts, +5 visits")
  expect imbalances(desk) == "28.7 23.9 19.1 19.5 25.6 27.8" and not desk.reads("cheaper fixes")
  desk.press("F")
  expect desk.shows("Found no fixes")
  desk.press("u")
  expect desk.shows("2 of 6 Crane: 0 lifts in 0 visits") and desk.farm() == example_farm()
}

test "F uses a blade that an earlier fix has freed" {
  var desk = Desk.new(farms.farm_with_each_fix())
  desk.press("F")
  expect desk.shows("T1 1A 1B *S1")
    and desk.shows("T2 2A 2B *1C")
    and desk.shows("4 lifts in 2 visits")
  expect imbalances(desk) == "50.0 0.0 40.0" and find(desk.farm(), "2C").planned == :yard
}

test "F comes back to a rotor that had no fix at first" {
  var desk = Desk.new(farms.farm_of([[6100], [6100, 6101, 6000], [5000, 5200, 5400]], [6001, 6002]))
  desk.press("f")
  expect desk.shows("T1 has no fix")
  desk.press("F")
  expect desk.shows("T1 1A *2A *2B 10.0")
    and desk.shows("T2 *S1 *S2 2C 17.4")
    and desk.shows("T3 3A 3B 3C")
  expect desk.shows("2 more rotors pass, and 1 still doesn't.")
    and desk.shows("+6 lifts, +2 visits")
}

test "F leaves nothing to undo if it finds no fix" {
  var desk = Desk.new(each(farms.farm_with_one_chain(49.9), full_farm(0), full_farm(1)))
  desk.press("F")
  expect desk.shows("Found no fixes, so nothing changed.")
  desk.press("u")
  expect desk.shows("There's nothing to undo.")
}

test "F gives its extra crane work even if there's none" {
  var farm = farms.farm_of([[6000, 6000]], [6100, 6000])
  move(edit farm, "S1", slot("T1", :c))
  var desk = Desk.new(farm)
  desk.press("F")
  expect desk.shows("1 more rotor passes") and desk.shows("+0 lifts, +0 visits")
}

test "F gives the plan that f and Enter do where 17 turbines exchange blades" {
  var desk = Desk.new(farms.farm_with_a_tangle(List.filled_by(51, at => (7 * at + 4) % 51), [0]))
  desk.press("f\r")
  by_hand = desk.farm()
  expect desk.shows("100 lifts in 22 visits")
  desk.press("uF")
  expect desk.shows("100 lifts in 22 visits") and desk.farm() == by_hand
  expect not desk.reads("cheaper fixes")
}

// Presses f and Enter on each rotor, round after round. Returns whether any list had a warning.
fn fix_by_hand(edit farm: Board) -> Bool {
  var was_warned = false
  loop {
    before = copy farm
    for row in 0..farm.turbines.size {
      if fixes.passes(farm, row) { continue }
      listed = quotes.shortlist(IndexedBoard.new(farm), row)
      if listed.may_miss_cheaper { was_warned = true }
      if listed.quotes.first() is some(first) { farm = first.fix.applied_to(farm) }
    }

    if farm == before { return was_warned }
  }
}

test "on any tangle, F takes the fixes that f is sure of, or says that it may have missed some" {
  set_time_limit(120s)
  tangled = each(8, 16, 20, 40)
  var rng = random.new(each(1, 2)), origins = List.filled_by(3 * tangled, at => Int(at))
  rng.shuffle(edit origins)
  var farm = farms.farm_with_a_tangle(origins, List.filled_by(each(1, 3), _ => Int(rng.below(24))))
  var desk = Desk.new(farm)
  desk.press("F")
  if desk.reads("cheaper fixes may be missing") {
    expect tangled > 16
  } else {
    was_warned = fix_by_hand(edit farm)
    expect not was_warned and desk.farm() == farm
  }
}
