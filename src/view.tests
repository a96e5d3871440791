import ./board { Blade, Place, Turbine }
import ./lifts
import ./desk { Desk, down, escape, left, right, up }
import ./farms { Few, Move, blade, example_farm, find, full_farm, mixed_farm, move, slot }

test "each rotor shows its blades, its imbalance and its verdict" {
  var farm = full_farm(3)
  farm.add_blade(blade("S1", 6010, :yard))
  move(edit farm, "S1", slot("T2", :b))
  move(edit farm, "3C", :shop)
  var desk = Desk.new(farm)
  expect desk.shows("T1 1A 1B 1C 0.0 50.0 passes")
  expect desk.shows("T2 2A *S1 2C 100.0 50.0 over limit")
  expect desk.shows("T3 3A 3B (empty) - 50.0 incomplete")
  expect desk.shows("*2B LM37 60000.0 │") and desk.shows("│ *3C LM37 60000.0")
  expect desk.shows("Rotors that pass: 1 of 3 Crane: 3 lifts in 2 visits")
}

test "the arrows and Tab move the cursor, and the blade under it is described" {
  var desk = Desk.new(mixed_farm([]))
  desk.press(down + right)
  expect desk.highlighted() == "B4" and desk.shows("B4: LM37, 6001.2 kg × 10.000 m = 60012.0 kg·m.")
  expect desk.shows("T2 takes LM37 blades, within 50.0 kg·m.")
  desk.press(left + left)
  expect desk.highlighted() == "B5"
  desk.press("\t" + down)
  expect desk.highlighted() == "B8"
  desk.press("\t")
  expect desk.highlighted() == "B11"
}

test "a held blade's effect and crane work are shown before it's put down" {
  var desk = Desk.new(mixed_farm([]))
  desk.press(" " + down + right)
  expect desk.shows("T1 [B0] B1 B2") and desk.shows("Space would move B0 to T2 B, and B4 to T1 A.")
  effect = "+4 lifts, +3 visits · T1 19.0 passes · T2 69.8 over limit"
  expect desk.shows(effect) and desk.farm() == mixed_farm([])

  desk.press(" ")
  expect desk.shows("T2 B3 *B0 B5 69.8") and desk.shows(effect)
  expect desk.shows("B0: LM37, 6000.0 kg × 10.000 m = 60000.0 kg·m, from T1 A.")
}

test "Esc lets go of a blade, and so does putting it back" {
  var desk = Desk.new(full_farm(2))
  desk.press(each(" " + down + escape, "  ") + "u")
  expect desk.screen.app.held is none and desk.farm() == full_farm(2)
  expect desk.shows("There's nothing to undo.")
}

test "a blade goes to the yard or the shop by its key, or by being carried there" {
  var desk = Desk.new(full_farm(1))
  desk.press("y" + right + "r" + right + " \t\t ")
  expect desk.farm().blades.map(each => each.planned) == [:yard, :shop, :shop]
  desk.press("\ty")
  expect desk.shows("There's no blade here.")
}

test "y sends the blade that's held, and not the one under the cursor" {
  var desk = Desk.new(full_farm(1))
  desk.press(" " + right + "y")
  expect find(desk.farm(), "1A").planned == :yard and find(desk.farm(), "1B").planned != :yard
}

test "moves are undone and redone, until there's a new one" {
  var desk = Desk.new(full_farm(1))
  desk.press("y" + right + "ruu")
  expect desk.farm() == full_farm(1) and desk.shows("-1 lift, -1 visit · T1 0.0 passes")
  desk.press("U")
  expect find(desk.farm(), "1A").planned == :yard
  desk.press("yU")
  expect desk.shows("There's nothing to redo.")
}

test "work that's marked as done leaves the lift list" {
  var desk = Desk.new(mixed_farm([]))
  desk.press("\r\r")
  expect desk.shows("2 lifts")
  desk.press("\tm")
  expect desk.shows("Recorded that B0 is now in the yard.") and desk.shows("1 lift in 1 visit")
  desk.press("M")
  expect desk.shows("0 lifts") and find(desk.farm(), "B10").now == slot("T1", :a)
}

test "a swap is marked as done one blade at a time" {
  var desk = Desk.new(example_farm())
  desk.press(down + left + "\r\r" + down + " " + down + left + " ")
  (before, rotors) = (desk.farm(), copy desk.screen.app.survey.rotors)
  expect desk.shows("5 lifts in 4 visits")

  desk.press("m")
  expect desk.shows("Recorded that L-1190 is now on WTG-04 B and L-1165 in the yard.")
  expect desk.shows("WTG-03 L-1163 L-1164 *L-1165") and desk.screen.app.survey.rotors == rotors
  desk.press("l")
  expect desk.shows("2 lifts in 2 visits")
  expect desk.reads("WTG-02 1. Fit L-0977 at C, from the yard")
  expect desk.reads("WTG-03 2. Fit L-1165 at C, from the yard")

  desk.press("lu")
  expect desk.shows("5 lifts in 4 visits") and desk.farm() == before
  desk.press("U" + up + right + "m")
  expect desk.shows("Recorded that L-1165 is now on WTG-03 C.") and desk.shows("1 lift in 1 visit")
}

test "half of a swap on one rotor can be marked as done" {
  var desk = Desk.new(example_farm())
  desk.press(" " + right + " ")
  expect desk.shows("4 lifts in 1 visit")
  desk.press("ml")
  expect desk.shows("1 lift in 1 visit") and desk.shows("Fit L-1042 at A, from the yard")
}

test "a blade that made way for another has still to be taken to the shop" {
  var farm = example_farm()
  move(edit farm, "L-1041", :shop)
  move(edit farm, "L-0990", slot("WTG-01", :a))
  var desk = Desk.new(farm)
  expect desk.shows("2 lifts in 1 visit")
  desk.press("ml")
  expect desk.shows("0 lifts in 0 visits")
  expect desk.reads("With no crane Take L-1041 from the yard to the repair shop")
}

test "m names each blade whose place it changes, and one undo takes it all back" (
  moves: List<Move>,
  place: Few,
) {
  before = mixed_farm(moves)
  var desk = Desk.new(before)
  desk.press(
    if place < 9 {
      down.repeat(place / 3) + right.repeat(place % 3)
    } else {
      "\t".repeat(place - 9)
    }
  )
  desk.press("m")
  for index, after in desk.farm().blades {
    if after == before.blades[index] { continue }
    at = wording.at(after.now)
    expect desk.shows("that {after.serial} is now {at}") or desk.shows("and {after.serial} {at}.")
  }

  desk.press("u")
  expect desk.farm() == before
}

fn imbalances(desk: Desk) -> Text {
  desk.screen.app.survey.rotors.map(rotor => wording.imbalance(rotor)).join(" ")
}

test "F fixes the whole farm from any pane, and one undo takes it all back" {
  var desk = Desk.new(example_farm())
  desk.press("\t".repeat(each(0..3)) + "F")
  expect desk.shows("4 more rotors pass, and none is left.") and desk.shows("+7 lifts, +5 visits")
  expect imbalances(desk) == "28.7 23.9 19.1 19.5 25.6 27.8" and not desk.reads("cheaper fixes")
  desk.press("F")
  expect desk.shows("Found no fixes")
  desk.press("u")
  expect desk.shows("2 of 6 Crane: 0 lifts in 0 visits") and desk.farm() == example_farm()
}

test "F uses a blade that an earlier fix has freed" {
  var desk = Desk.new(farms.farm_with_each_fix())
  desk.press("F")
  expect desk.shows("T1 1A 1B *S1")
    and desk.shows("T2 2A 2B *1C")
    and desk.shows("4 lifts in 2 visits")
  expect imbalances(desk) == "50.0 0.0 40.0" and find(desk.farm(), "2C").planned == :yard
}

test "F comes back to a rotor that had no fix at first" {
  var desk = Desk.new(farms.farm_of([[6100], [6100, 6101, 6000], [5000, 5200, 5400]], [6001, 6002]))
  desk.press("f")
  expect desk.shows("T1 has no fix")
  desk.press("F")
  expect desk.shows("T1 1A *2A *2B 10.0")
    and desk.shows("T2 *S1 *S2 2C 17.4")
    and desk.shows("T3 3A 3B 3C")
  expect desk.shows("2 more rotors pass, and 1 still doesn't.")
    and desk.shows("+6 lifts, +2 visits")
}

test "F leaves nothing to undo if it finds no fix" {
  var desk = Desk.new(each(farms.farm_with_one_chain(49.9), full_farm(0), full_farm(1)))
  desk.press("F")
  expect desk.shows("Found no fixes, so nothing changed.")
  desk.press("u")
  expect desk.shows("There's nothing to undo.")
}

test "F gives its extra crane work even if there's none" {
  var farm = farms.farm_of([[6000, 6000]], [6100, 6000])
  move(edit farm, "S1", slot("T1", :c))
  var desk = Desk.new(farm)
  desk.press("F")
  expect desk.shows("1 more rotor passes") and desk.shows("+0 lifts, +0 visits")
}

test "X discards the plan, and u brings it back" {
  var desk = Desk.new(full_farm(1))
  desk.press("yX")
  expect desk.farm() == full_farm(1)
  desk.press("u")
  expect find(desk.farm(), "1A").planned == :yard
}

test "the effect of discarding a large plan leaves room for the board" {
  var farm = full_farm(99)
  for row in 0..99 { farm.move(3 * row, :yard) }
  var desk = Desk.new(farm)
  desk.press("X")
  expect desk.shows("-99 lifts, -99 visits") and desk.shows("T5 5A 5B 5C") and desk.shows("q quit")
}

test "a turbine can be deleted once its blades are gone" {
  var desk = Desk.new(full_farm(2))
  desk.press(down + "D")
  expect desk.shows("That turbine has blades")
  desk.press(("d" + right).repeat(3) + "D")
  expect desk.farm() == full_farm(1) and desk.highlighted() == "1A"
}

test "the notice stays when the last row of a pane goes" {
  var desk = Desk.new(mixed_farm([]))
  desk.press("\t" + down + down + "d")
  expect desk.shows("Deleted B9.") and desk.highlighted() == "B8"
}

test "a turbine that's added from the yard gets the cursor" {
  var desk = Desk.new(full_farm(1))
  desk.press("\tt" + "T2\r\r\r")
  expect desk.shows("Added T2.") and desk.screen.app.place_here() == slot("T2", :a)
}

test "? lists the keys" {
  var desk = Desk.new(full_farm(1))
  desk.press("?")
  expect desk.shows("u, U undo, redo") and desk.shows("f list the fixes")
  expect desk.shows("F apply the first fix")
  expect desk.shows("L show the lift list, starting at this turbine") and desk.shows("Esc close")
  desk.press(escape)
  expect desk.screen.dialog is none
}

test "the bottom line fits the main keys" {
  var desk = Desk.new(full_farm(1))
  expect desk.shows(
    "space move enter spares f fixes l lifts u undo t turbine b blade ? help q quit"
  )
}

type Choices = List<u8> where it.size <= 60

test "whatever keys are pressed, undoing them all restores the board" (choices: Choices) {
  var desk = Desk.new(mixed_farm([]))
  _ = desk.frame()
  for choice in choices {
    events = desk.session.active_events().filter(event => event is not :key(:char('q'), _))
    desk.session.send_event(events[choice % events.size])
    _ = desk.frame()
  }

  desk.press(escape + "u".repeat(choices.size))
  expect desk.farm() == mixed_farm([])
}

fn marked(shown: Blade) -> Text {
  "{if shown.now == shown.planned { "" } else { "*" }}{shown.serial}"
}

// Reads the screen against the board alone, and not against the survey that it was drawn from.
fn expect_true_to_board(edit desk: Desk) {
  farm = desk.farm()
  rows = desk.rows()
  screen = rows.join("\n")
  var passing = 0
  for turbine in farm.turbines {
    cells = Position.all.map(position => {
      found = farm.blades.first_where(each => each.planned == slot(turbine.name, position))
      if found is some(fitted) { marked(fitted) } else { "(empty)" }
    })

    rotor = balance.judge(farm, turbine)
    figure = if rotor.imbalance is some(net) { "{net}" } else { "-" }
    expect rows.has(
      "│ {turbine.name} {cells.join(" ")} {figure} {turbine.tolerance} {rotor.verdict.label} │"
    )
    if rotor.verdict is :passes { passing += 1 }
  }

  work = wording.crane_work(lifts.plan(farm).work())
  expect rows[0] == "Rotors that pass: {passing} of {farm.turbines.size} Crane: {work}"

  // The yard and the shop are side by side, below their headings.
  stock_rows =
    rows.map(row => row.split_text("│").map(cell => "{cell}")).filter(cells => cells.size == 5)
  for (place, title, column) in [(Place.yard, "Yard", 1), (Place.shop, "Repair shop", 3)] {
    listed =
      stock_rows[1..].filter_map(cells => cells[column].words().first().map(word => "{word}"))
    kept = farm.blades.filter(each => each.planned == place).map(each => marked(each))
    expect listed.sorted() == kept.sorted() and screen.contains("{title} ({kept.size})")
  }
}

table Job            | keys: Text {
  go_up              | up
  go_down            | down
  go_right           | right
  next_pane          | "\t"
  carry_down         | " {down} "
  carry_to_next_pane | " \t "
  fit_best_spare     | "\r\r"
  apply_best_fix     | "f\r"
  fix_farm           | "F"
  send_to_yard       | "y"
  send_to_shop       | "r"
  weigh_again        | "e\r\r\x156009\r\r"
  change_turbine     | "E\x15N1\r\x15V90\r\r"
  delete_blade       | "d"
  settle             | "m"
  settle_all         | "M"
  discard            | "X"
  undo               | "u"
  redo               | "U"
}

type Jobs = List<Job> where it.size <= 20

test "whatever is done, the screen shows each blade once, with true verdicts and counts" (
  jobs: Jobs,
) {
  var desk = Desk.new(mixed_farm([]), (80, 44))  // That's tall enough for every blade in one pane.
  expect_true_to_board(edit desk)
  for job in jobs {
    desk.press(job.keys + escape)
    expect_true_to_board(edit desk)
  }
}

fn blade_in_stock(desk: Desk) -> Blade? {
  if desk.screen.app.cursor.pane is :rotors { return none }
  desk.farm().blades[try desk.screen.app.blade_here()]
}

test "the cursor keeps to a blade for as long as that stays in the yard or the shop" (jobs: Jobs) {
  var desk = Desk.new(mixed_farm([]))
  desk.press("y\t")
  for job in jobs {
    before = blade_in_stock(desk)
    desk.press(job.keys + escape)
    if job is :go_up | :go_down | :next_pane | :carry_down | :carry_to_next_pane { continue }
    pointed = before else continue
    if desk.farm().blades
        .any(each => each.serial == pointed.serial and each.planned == pointed.planned) {
      expect blade_in_stock(desk)?.serial == pointed.serial
    }
  }
}

test "every screen can be drawn at any size" (columns: u8, rows: u8) {
  var desk = Desk.new(mixed_farm([]), (Int(columns), Int(rows)))
  for keys in ["", "\r", "e", "l", "L", "?", "yf"] { desk.press(escape + keys) }
}
