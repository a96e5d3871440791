import ./board { Blade, Place, Turbine }
import ./lifts
import ./desk { Desk, down, escape, left, right, up }
import ./farms { Few, Move, blade, example_farm, find, full_farm, mixed_farm, move, slot }

test "each rotor shows its blades, its imbalance and its verdict" {
  var farm = full_farm(3)
  farm.add_blade(blade("S1", 6010, :yard))
  move(edit farm, "S1", slot("T2", :b))
  move(edit farm, "3C", :shop)
  var desk = Desk.new(farm)
  expect desk.shows("T1 1A 1B 1C 0.0 50.0 passes")
  expect desk.shows("T2 2A *S1 2C 100.0 50.0 over limit")
  expect desk.shows("T3 3A 3B (empty) - 50.0 incomplete")
  expect desk.shows("*2B LM37 60000.0 │") and desk.shows("│ *3C LM37 60000.0")
  expect desk.shows("Rotors that pass: 1 of 3 Crane: 3 lifts in 2 visits")
}

test "the arrows and Tab move the cursor, and the blade under it is described" {
  var desk = Desk.new(mixed_farm([]))
  desk.press(down + right)
  expect desk.highlighted() == "B4" and desk.shows("B4: LM37, 6001.2 kg × 10.000 m = 60012.0 kg·m.")
  expect desk.shows("T2 takes LM37 blades, within 50.0 kg·m.")
  desk.press(left + left)
  expect desk.highlighted() == "B5"
  desk.press("\t" + down)
  expect desk.highlighted() == "B8"
  desk.press("\t")
  expect desk.highlighted() == "B11"
}

test "a held blade's effect and crane work are shown before it's put down" {
  var desk = Desk.new(mixed_farm([]))
  desk.press(" " + down + right)
  expect desk.shows("T1 [B0] B1 B2") and desk.shows("Space would move B0 to T2 B, and B4 to T1 A.")
  effect = "+4 lifts, +3 visits · T1 19.0 passes · T2 69.8 over limit"
  expect desk.shows(effect) and desk.farm() == mixed_farm([])

  desk.press(" ")
  expect desk.shows("T2 B3 *B0 B5 69.8") and desk.shows(effect)
  expect desk.shows("B0: LM37, 6000.0 kg × 10.000 m = 60000.0 kg·m, from T1 A.")
}

test "Esc lets go of a blade, and so does putting it back" {
  var desk = Desk.new(full_farm(2))
  desk.press(each(" " + down + escape, "  ") + "u")
  expect desk.screen.app.held is none and desk.farm() == full_farm(2)
  expect desk.shows("There's nothing to undo.")
}

test "a blade goes to the yard or the shop by its key, or by being carried there" {
  var desk = Desk.new(full_farm(1))
  desk.press("y" + right + "r" + right + " \t\t ")
  expect desk.farm().blades.map(each => each.planned) == [:yard, :shop, :shop]
  desk.press("\ty")
  expect desk.shows("There's no blade here.")
}

test "y sends the blade that's held, and not the one under the cursor" {
  var desk = Desk.new(full_farm(1))
  desk.press(" " + right + "y")
  expect find(desk.farm(), "1A").planned == :yard and find(desk.farm(), "1B").planned != :yard
}

test "moves are undone and redone, until there's a new one" {
  var desk = Desk.new(full_farm(1))
  desk.press("y" + right + "ruu")
  expect desk.farm() == full_farm(1) and desk.shows("-1 lift, -1 visit · T1 0.0 passes")
  desk.press("U")
  expect find(desk.farm(), "1A").planned == :yard
  desk.press("yU")
  expect desk.shows("There's nothing to redo.")
}

test "a key that has nothing to act on says so, and leaves nothing to undo" {
  (keys, notice): (Text, Str) = each(
    (each("m", "M", "X"), "Nothing changed."),
    (down + left + "e", "There's no blade here."),
    (each("\tE", "\t\tD"), "There's no turbine here. Press t to add one."),
  )
  var desk = Desk.new(example_farm())
  desk.press(keys)
  expect desk.shows(notice)
  desk.press("u")
  expect desk.shows("There's nothing to undo.") and desk.farm() == example_farm()
}

test "X discards the plan, and u brings it back" {
  var desk = Desk.new(full_farm(1))
  desk.press("yX")
  expect desk.farm() == full_farm(1)
  desk.press("u")
  expect find(desk.farm(), "1A").planned == :yard
}

test "the effect of discarding a large plan leaves room for the board" {
  var farm = full_farm(99)
  for row in 0..99 { farm.move(3 * row, :yard) }
  var desk = Desk.new(farm)
  desk.press("X")
  expect desk.shows("-99 lifts, -99 visits") and desk.shows("T5 5A 5B 5C") and desk.shows("q quit")
}

test "a turbine can be deleted once its blades are gone" {
  var desk = Desk.new(full_farm(2))
  desk.press(down + "D")
  expect desk.shows("That turbine has blades")
  desk.press(("d" + right).repeat(3) + "D")
  expect desk.farm() == full_farm(1) and desk.highlighted() == "1A"
}

test "the notice stays when the last row of a pane goes" {
  var desk = Desk.new(mixed_farm([]))
  desk.press("\t" + down + down + "d")
  expect desk.shows("Deleted B9.") and desk.highlighted() == "B8"
}

test "a turbine that's added from the yard gets the cursor" {
  var desk = Desk.new(full_farm(1))
  desk.press("\tt" + "T2\r\r\r")
  expect desk.shows("Added T2.") and desk.screen.app.place_here() == slot("T2", :a)
}

test "? lists the keys" {
  var desk = Desk.new(full_farm(1))
  desk.press("?")
  expect desk.shows("u, U undo, redo") and desk.shows("f list the fixes")
  expect desk.shows("F apply the first fix")
  expect desk.shows("L show the lift list, starting at this turbine") and desk.shows("Esc close")
  desk.press(escape)
  expect desk.screen.dialog is none
}

test "the bottom line fits the main keys" {
  var desk = Desk.new(full_farm(1))
  expect desk.shows(
    "space move enter spares f fixes l lifts u undo t turbine b blade ? help q quit"
  )
}

type Choices = List<u8> where it.size <= 60

test "whatever keys are pressed, undoing them all restores the board" (choices: Choices) {
  var desk = Desk.new(mixed_farm([]))
  _ = desk.frame()
  for choice in choices {
    events = desk.session.active_events().filter(event => event is not :key(:char('q'), _))
    desk.session.send_event(events[choice % events.size])
    _ = desk.frame()
  }

  desk.press(escape + "u".repeat(choices.size))
  expect desk.farm() == mixed_farm([])
}

fn marked(shown: Blade) -> Text {
  "{if shown.now == shown.planned { "" } else { "*" }}{shown.serial}"
}

// Reads the screen against the board alone, and not against the survey that it was drawn from.
fn expect_true_to_board(edit desk: Desk) {
  farm = desk.farm()
  rows = desk.rows()
  screen = rows.join("\n")
  var passing = 0
  for turbine in farm.turbines {
    cells = Position.all.map(position => {
      found = farm.blades.first_where(each => each.planned == slot(turbine.name, position))
      if found is some(fitted) { marked(fitted) } else { "(empty)" }
    })

    rotor = balance.judge(farm, turbine)
    figure = if rotor.imbalance is some(net) { "{net}" } else { "-" }
    expect rows.has(
      "│ {turbine.name} {cells.join(" ")} {figure} {turbine.tolerance} {rotor.verdict.label} │"
    )
    if rotor.verdict is :passes { passing += 1 }
  }

  work = wording.crane_work(lifts.plan(farm).work())
  expect rows[0] == "Rotors that pass: {passing} of {farm.turbines.size} Crane: {work}"

  // The yard and the shop are side by side, below their headings.
  stock_rows =
    rows.map(row => row.split_text("│").map(cell => "{cell}")).filter(cells => cells.size == 5)
  for (place, title, column) in [(Place.yard, "Yard", 1), (Place.shop, "Repair shop", 3)] {
    listed =
      stock_rows[1..].filter_map(cells => cells[column].words().first().map(word => "{word}"))
    kept = farm.blades.filter(each => each.planned == place).map(each => marked(each))
    expect listed.sorted() == kept.sorted() and screen.contains("{title} ({kept.size})")
  }
}

table Job            | keys: Text {
  go_up              | up
  go_down            | down
  go_right           | right
  next_pane          | "\t"
  carry_down         | " {down} "
  carry_to_next_pane | " \t "
  fit_best_spare     | "\r\r"
  apply_best_fix     | "f\r"
  fix_farm           | "F"
  send_to_yard       | "y"
  send_to_shop       | "r"
  weigh_again        | "e\r\r\x156009\r\r"
  change_turbine     | "E\x15N1\r\x15V90\r\r"
  delete_blade       | "d"
  settle             | "m"
  settle_all         | "M"
  discard            | "X"
  undo               | "u"
  redo               | "U"
}

type Jobs = List<Job> where it.size <= 20

test "whatever is done, the screen shows each blade once, with true verdicts and counts" (
  jobs: Jobs,
) {
  var desk = Desk.new(mixed_farm([]), (80, 44))  // That's tall enough for every blade in one pane.
  expect_true_to_board(edit desk)
  for job in jobs {
    desk.press(job.keys + escape)
    expect_true_to_board(edit desk)
  }
}

fn blade_in_stock(desk: Desk) -> Blade? {
  if desk.screen.app.cursor.pane is :rotors { return none }
  desk.farm().blades[try desk.screen.app.blade_here()]
}

test "the cursor keeps to a blade for as long as that stays in the yard or the shop" (jobs: Jobs) {
  var desk = Desk.new(mixed_farm([]))
  desk.press("y\t")
  for job in jobs {
    before = blade_in_stock(desk)
    desk.press(job.keys + escape)
    if job is :go_up | :go_down | :next_pane | :carry_down | :carry_to_next_pane { continue }
    pointed = before else continue
    if desk.farm().blades
        .any(each => each.serial == pointed.serial and each.planned == pointed.planned) {
      expect blade_in_stock(desk)?.serial == pointed.serial
    }
  }
}

test "every screen can be drawn at any size" (columns: u8, rows: u8) {
  var desk = Desk.new(mixed_farm([]), (Int(columns), Int(rows)))
  for keys in ["", "\r", "e", "l", "L", "?", "yf"] { desk.press(escape + keys) }
}
