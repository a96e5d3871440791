// Marking moves as done, with m and M.
import ./desk { Desk, down, left, right, up }
import ./farms { Few, Move, example_farm, find, mixed_farm, move, slot }
import ./wording

test "work that's marked as done leaves the lift list" {
  var desk = Desk.new(mixed_farm([]))
  desk.press("\r\r")
  expect desk.shows("2 lifts")
  desk.press("\tm")
  expect desk.shows("Recorded that B0 is now in the yard.") and desk.shows("1 lift in 1 visit")
  desk.press("M")
  expect desk.shows("0 lifts") and find(desk.farm(), "B10").now == slot("T1", :a)
}

test "a swap is marked as done one blade at a time" {
  var desk = Desk.new(example_farm())
  desk.press(down + left + "\r\r" + down + " " + down + left + " ")
  (before, rotors) = (desk.farm(), copy desk.screen.app.survey.rotors)
  expect desk.shows("5 lifts in 4 visits")

  desk.press("m")
  expect desk.shows("Recorded that L-1190 is now on WTG-04 B and L-1165 in the yard.")
  expect desk.shows("WTG-03 L-1163 L-1164 *L-1165") and desk.screen.app.survey.rotors == rotors
  desk.press("l")
  expect desk.shows("2 lifts in 2 visits")
  expect desk.reads("WTG-02 1. Fit L-0977 at C, from the yard")
  expect desk.reads("WTG-03 2. Fit L-1165 at C, from the yard")

  desk.press("lu")
  expect desk.shows("5 lifts in 4 visits") and desk.farm() == before
  desk.press("U" + up + right + "m")
  expect desk.shows("Recorded that L-1165 is now on WTG-03 C.") and desk.shows("1 lift in 1 visit")
}

test "half of a swap on one rotor can be marked as done" {
  var desk = Desk.new(example_farm())
  desk.press(" " + right + " ")
  expect desk.shows("4 lifts in 1 visit")
  desk.press("ml")
  expect desk.shows("1 lift in 1 visit") and desk.shows("Fit L-1042 at A, from the yard")
}

test "a blade that made way for another has still to be taken to the shop" {
  var farm = example_farm()
  move(edit farm, "L-1041", :shop)
  move(edit farm, "L-0990", slot("WTG-01", :a))
  var desk = Desk.new(farm)
  expect desk.shows("2 lifts in 1 visit")
  desk.press("ml")
  expect desk.shows("0 lifts in 0 visits")
  expect desk.reads("With no crane Take L-1041 from the yard to the repair shop")
}

test "m names each blade whose place it changes, and one undo takes it all back" (
  moves: List<Move>,
  place: Few,
) {
  before = mixed_farm(moves)
  var desk = Desk.new(before)
  desk.press(
    if place < 9 {
      down.repeat(place / 3) + right.repeat(place % 3)
    } else {
      "\t".repeat(place - 9)
    }
  )
  desk.press("m")
  for index, after in desk.farm().blades {
    if after == before.blades[index] { continue }
    at = wording.at(after.now)
    expect desk.shows("that {after.serial} is now {at}") or desk.shows("and {after.serial} {at}.")
  }

  desk.press("u")
  expect desk.farm() == before
}
