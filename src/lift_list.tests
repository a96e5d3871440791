// The lift list on the screen, as l and L open it.
import ./desk { Desk, down, escape, left, right, up }
import ./farms { example_farm, full_farm, move, slot }

test "l shows the lift list, which scrolls" {
  var farm = full_farm(12)
  for index in 0..36 { farm.move(index, :yard) }
  var desk = Desk.new(farm)
  desk.press("l")
  expect desk.shows("36 lifts in 12 visits") and desk.shows("1. Remove 1A from A, for the yard")
  desk.press(down.repeat(80))
  expect desk.shows("36. Remove 12C from C, for the yard")
  desk.press(each(escape, "l", "q"))
  expect desk.screen.dialog is none and not desk.session.has_quit()
}

test "L starts the list at the cursor's turbine, and leaves l, the board and undo as they were" {
  var desk = Desk.new(example_farm())
  desk.press("F" + down.repeat(5) + right.repeat(each(0..3)))
  fixed = desk.farm()
  desk.press("L")
  expect desk.reads(farms.fixed_example_from_wtg_06)
  desk.press(escape)
  expect desk.farm() == fixed and desk.shows("Crane: 7 lifts in 5 visits")
  desk.press("l")
  expect desk.reads("7 lifts in 5 visits Visit 1: WTG-02")
  desk.press("lu")
  expect desk.farm() == example_farm()
}

test "L shows the usual list, and says why, where it can't start" {
  var desk = Desk.new(example_farm())
  desk.press("FL")
  expect desk.reads("7 lifts in 5 visits Can't start at WTG-01: it has no lifts. Visit 1: WTG-02")
  desk.press("L" + down.repeat(3) + "L")
  expect desk.reads(
    "Can't start at WTG-04: it can't be finished until L-1190 is off WTG-03 C. Visit 1: WTG-02"
  )
}

test "the reason that L can't start is shown whole, with long names too" {
  var farm = full_farm(2)
  move(edit farm, "1A", slot("T2", :a))
  for row in 0..2 {
    farm.revise_turbine(row, farms.turbine("NORTH RIDGE FARM WTG-0{row + 1}"))
  }

  var desk = Desk.new(farm)
  desk.press("L")
  expect desk.reads("WTG-01: it can't be finished until 2A is off NORTH RIDGE FARM WTG-02 A.")
}

test "L follows a plan that's made by hand" {
  var desk = Desk.new(example_farm())
  desk.press("F" + down.repeat(4) + " " + right + " L")
  expect desk.reads("11 lifts in 6 visits Visit 1: WTG-05 1. Remove V-2201 from A")

  desk = Desk.new(example_farm(), (80, 30))
  desk.press("y" + down.repeat(4) + left + " " + down + left + " " + up + "L")
  expect desk.reads("3 lifts in 3 visits WTG-01 won't pass afterward")
  expect desk.reads("Visit 1: WTG-05 1. Remove V-2203 from C, for WTG-06 B Visit 2: WTG-01")
}

test "L's list scrolls and closes like the usual one, and L closes it too" {
  var farm = full_farm(12)
  for index in 0..36 { farm.move(index, :yard) }
  var desk = Desk.new(farm)
  desk.press(down.repeat(11) + "L")
  expect desk.shows("1. Remove 12A from A, for the yard")
  desk.press(down.repeat(80))
  expect desk.shows("36. Remove 11C from C, for the yard")
  desk.press(each(escape, "l", "q", "L"))
  expect desk.screen.dialog is none and not desk.session.has_quit()

  // The next list opens at its top.
  desk.press(each("l", "L"))
  expect desk.shows("36 lifts in 12 visits")
}

test "L does nothing while the usual list is open" {
  var desk = Desk.new(example_farm())
  desk.press("F" + down.repeat(5) + "lL")
  expect desk.shows("Visit 1: WTG-02")
}

test "L gives a notice, and no list, if the cursor isn't on a rotor" {
  (turbine_count, keys): (Int, Str) = each((1, "\tL"), (1, "\t\tL"), (0, "L"))
  var desk = Desk.new(full_farm(turbine_count))
  desk.press(keys)
  expect desk.shows("Point to a rotor to start the lift list there.") and desk.screen.dialog is none
}
