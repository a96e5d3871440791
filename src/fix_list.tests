import ./board { Turbine }
import ./desk { Desk, down, escape, right, squeeze }
import ./farms {
  example_farm, farm_of, farm_with_each_fix, farm_with_one_chain, find, random_farm, slot,
  tangled_farm,
}
import ./trials
import ./balance

// The list's rows as the screen shows them, without their padding.
fn fix_rows(edit desk: Desk) -> List<Text> {
  lines = desk.rows().map(row => squeeze(row.replace("│", " ")))
  lines.filter(line => fixes.Kind.all.any(kind => line.starts_with(kind.label)))
}

fn changed_positions(before: Board, after: Board, turbine: Turbine) -> List<Position> {
  Position.all.filter(
    position => before.find_planned(turbine.place(position))
      != after.find_planned(turbine.place(position))
  )
}

// This rotor's changed positions and its imbalance, and then the name and imbalance of any other.
fn changes(before: Board, after: Board, row: Size) -> Text {
  own = after.turbines[row]
  var words = changed_positions(before, after, own).map(position => "{position.letter}")
  words.push(wording.imbalance(balance.judge(after, own)))
  for other in after.turbines {
    if other == own or changed_positions(before, after, other).is_empty() { continue }
    words.push("{other.name} {wording.imbalance(balance.judge(after, other))}")
  }

  words.join(" ")
}

test "a swap is listed from any position, Esc changes nothing, and Enter applies it" {
  var desk = Desk.new(example_farm())
  desk.press(down + down + right.repeat(each(0..3)) + "f")
  expect desk.shows("Fixes for WTG-03")
  expect fix_rows(edit desk) == ["Swap C 19.1 WTG-04 19.5 +4 lifts, +3 visits"]
  expect desk.shows("L-1190 to WTG-04 B") and desk.shows("L-1165 to WTG-03 C")
  desk.press(escape)
  expect desk.shows("0 lifts in 0 visits") and desk.farm() == example_farm()

  desk.press("f\r")
  expect desk.shows("4 lifts in 3 visits")
  expect desk.shows("19.1 60.0 passes") and desk.shows("19.5 60.0 passes")
  desk.press("f")
  expect desk.shows("WTG-03 already passes.") and desk.screen.dialog is none
}

test "two spares are one fix, which one undo takes back" {
  var desk = Desk.new(example_farm())
  desk.press(down.repeat(5) + "f")
  expect fix_rows(edit desk) == ["Spares B C 27.8 +2 lifts, +1 visit"]
  expect desk.shows("V-2118 to WTG-06 B") and desk.shows("V-2119 to WTG-06 C")
  desk.press("\r")
  expect desk.shows("WTG-06 V-2310 *V-2118 *V-2119 27.8")
  desk.press("u")
  expect desk.farm() == example_farm()
}

test "putting blades back where they hang saves crane work" {
  var desk = Desk.new(example_farm())
  desk.press(("y" + right).repeat(3))
  expect desk.shows("3 lifts in 1 visit")
  desk.press("f")
  expect fix_rows(edit desk) == ["Spares A B C 28.7 -3 lifts, -1 visit"]
  expect desk.reads("L-1041 to WTG-01 A L-1042 to WTG-01 B L-1043 to WTG-01 C")
}

test "fewer visits come before less imbalance, and a chain starts at the other rotor" {
  var desk = Desk.new(farm_with_each_fix())
  desk.press("f")
  expect fix_rows(edit desk) == [
    "Spares C 50.0 +2 lifts, +1 visit",
    "Chain C 40.0 T3 20.0 +4 lifts, +2 visits",
    "Swap C 20.0 T2 0.0 +4 lifts, +3 visits",
  ]
  expect desk.reads("1C to the yard S1 to T1 C")
  desk.press(down)
  expect desk.reads("1C to the yard 3A to T1 C S2 to T3 A")
  expect desk.highlighted().lines().last() == "Chain"
  desk.press("\rl")
  expect desk.shows("Visit 1: T3") and desk.reads("Visit 2: T1 3. Remove 1C from C, for the yard")
}

test "a chain has to leave the other rotor within its own tolerance" {
  var desk = Desk.new(farm_with_one_chain(50))
  desk.press("f")
  expect fix_rows(edit desk) == ["Chain C 50.0 T2 50.0 +3 lifts, +2 visits"]
  expect desk.reads("2A to T1 C S1 to T2 A")

  desk = Desk.new(farm_with_one_chain(49.9))
  desk.press("f")
  expect desk.shows("T1 has no fix") and desk.screen.dialog is none
}

test "it says so if the cursor isn't on a rotor" {
  (farm, keys): (Board, Str) =
    each((example_farm(), "\tf"), (example_farm(), "\t\tf"), (Board.new(), "f"))
  var desk = Desk.new(farm)
  desk.press(keys)
  expect desk.shows("Point to a rotor") and desk.screen.dialog is none and desk.farm() == farm
}

test "ten fixes and six moves fit 80 by 24, and long names show their ends" {
  var farm = farm_of([[6000, 6004, 6008], [6004, 6004, 6004]], [6004, 6004, 6004])
  prefix = each("X", "風").repeat(90)
  for row in 0..2 {
    farm.revise_turbine(row, farms.turbine("{prefix}-T{row + 1}"))
  }

  for index, each in copy farm.blades {
    farm.revise_blade(index, Blade { ..each, serial: "{prefix}-{each.serial}" })
  }

  var desk = Desk.new(farm)
  desk.press("f" + down.repeat(5))
  listed = fix_rows(edit desk)
  expect listed.size == 10 and listed[5] == "Spares A B C 0.0 +6 lifts, +1 visit"
  expect listed[9].starts_with("Chain C 40.0 …")
    and listed[9].ends_with("-T2 0.0 +4 lifts, +2 visits")
  expect desk.shows("-T1, best first") and desk.shows("Enter apply Esc cancel")
  for at, position in Position.all {
    expect desk.shows("-1{position.letter} to the yard")
    expect desk.shows("-S{at + 1} to …") and desk.shows("-T1 {position.letter} │")
  }
}

test "it says so if the plan is too tangled to compare every fix" {
  var desk = Desk.new(tangled_farm())
  desk.press("f")
  expect desk.shows("cheaper fixes may be missing.") and fix_rows(edit desk).size == 10
}

test "each row shows the imbalances and the crane work that Enter then gives" (
  seed: u64,
  steps: u8,
) {
  farm = random_farm(seed)
  var desk = Desk.new(farm)
  before = desk.screen.app.survey.work
  for row in 0..farm.turbines.size {
    expected = trials.ranked(farm, row)
    desk.press("f")
    listed = fix_rows(edit desk)
    expect listed.size == min(expected.size, 10)
    if not listed.is_empty() {
      chosen = steps % listed.size
      desk.press(down.repeat(chosen) + "\r")
      expect desk.farm() == expected[chosen].after
      expect listed[chosen]
        == "{expected[chosen].kind.label} {changes(farm, desk.farm(), row)} {wording.extra_work(before, desk.screen.app.survey.work)}"
      desk.press("u")
    }

    expect desk.farm() == farm
    desk.press(down)
  }
}
