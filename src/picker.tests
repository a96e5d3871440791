import ./desk { Desk, down, escape, right }
import ./farms { Move, blade, find, full_farm, mixed_farm, move, slot }

// The board's cursor stays lit above the dialog, unless that's tall enough to cover it.
fn selected_spare(edit desk: Desk) -> Text {
  "{desk.highlighted().lines().last() else panic("nothing is lit")}"
}

test "spares are listed best first, with their crane work, and Enter fits one" {
  var desk = Desk.new(mixed_farm([]))
  desk.press("y" + down + down + right + right + "\r")
  expect desk.shows("Spares for T3 C") and selected_spare(edit desk) == "B8"
  expect desk.shows("B8 60048.0 7.9 passes +1 lift, +1 visit")
  expect desk.shows("B9 60067.0 21.0 passes +1 lift, +1 visit")
  desk.press(down + "\r")
  expect find(desk.farm(), "B9").planned == slot("T3", :c) and desk.screen.dialog is none
  expect desk.highlighted() == "*B9"
}

test "a spare can replace a blade, which goes to the yard" {
  var desk = Desk.new(mixed_farm([]))
  desk.press("\r")
  expect desk.shows("+2 lifts, +1 visit")
  desk.press(escape)
  expect desk.farm() == mixed_farm([])
  desk.press("\r\r")
  expect find(desk.farm(), "B0").planned == :yard
}

test "putting a blade back where it hangs saves its lift" {
  var desk = Desk.new(full_farm(1))
  desk.press("y\r")
  expect desk.shows("1A 60000.0 0.0 passes -1 lift, -1 visit")
}

test "with two gaps, it says which other spare the figure assumes" {
  var farm = full_farm(1)
  for serial in ["1A", "1B"] { move(edit farm, serial, :shop) }
  farm.add_blade(blade("S1", 6001, :yard))
  var desk = Desk.new(farm)
  desk.press("\r")
  expect desk.shows("S1 60010.0 - incomplete") and desk.shows("aren't enough spares")

  farm.add_blade(blade("S2", 6001, :yard))
  desk = Desk.new(farm)
  desk.press("\r")
  expect desk.shows("S1 60010.0 10.0 could pass") and desk.shows("is with S2 fitted too")
}

test "the last of many spares can be chosen" {
  var farm = full_farm(4)
  for index in 0..12 { farm.move(index, :yard) }
  var desk = Desk.new(farm)
  desk.press("\r" + down.repeat(11))
  expect desk.shows("Spares for T1 A") and selected_spare(edit desk) == "4C"
  desk.press("\r")
  expect find(desk.farm(), "4C").planned == slot("T1", :a)
}

test "it says so if there's nothing to rank" {
  var desk = Desk.new(full_farm(1))
  desk.press("\r")
  expect desk.shows("There are no LM37 blades in the yard.")
  desk.press("\t\r")
  expect desk.shows("Point to a position on a rotor")
}

test "the crane work that's shown for a spare is what choosing it adds" (
  moves: List<Move>,
  row: u8,
) {
  var desk = Desk.new(mixed_farm(moves))
  before = desk.screen.app.survey.work
  desk.press("\r")
  if desk.screen.dialog is none { return }
  desk.press(down.repeat(Int(row % 4)))
  serial = selected_spare(edit desk)
  screen = desk.frame().text()
  line = screen.lines().first_where(each => each.contains("│ {serial} ") and each.contains(" lift"))
    else panic("the selected spare isn't shown")
  desk.press("\r")
  expect line.contains(wording.extra_work(before, desk.screen.app.survey.work))
}
