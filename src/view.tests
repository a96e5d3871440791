import ./desk { Desk, down, left, right }
import ./farms { blade, full_farm, mixed_farm, move, slot }

test "each rotor shows its blades, its imbalance and its verdict" {
  var farm = full_farm(3)
  farm.add_blade(blade("S1", 6010, :yard))
  move(edit farm, "S1", slot("T2", :b))
  move(edit farm, "3C", :shop)
  var desk = Desk.new(farm)
  expect desk.shows("T1 1A 1B 1C 0.0 50.0 passes")
  expect desk.shows("T2 2A *S1 2C 100.0 50.0 over limit")
  expect desk.shows("T3 3A 3B (empty) - 50.0 incomplete")
  expect desk.shows("*2B LM37 60000.0 │") and desk.shows("│ *3C LM37 60000.0")
  expect desk.shows("Rotors that pass: 1 of 3 Crane: 3 lifts in 2 visits")
}

test "the arrows and Tab move the cursor, and the blade under it is described" {
  var desk = Desk.new(mixed_farm([]))
  desk.press(down + right)
  expect desk.highlighted() == "B4" and desk.shows("B4: LM37, 6001.2 kg × 10.000 m = 60012.0 kg·m.")
  expect desk.shows("T2 takes LM37 blades, within 50.0 kg·m.")
  desk.press(left + left)
  expect desk.highlighted() == "B5"
  desk.press("\t" + down)
  expect desk.highlighted() == "B8"
  desk.press("\t")
  expect desk.highlighted() == "B11"
}

test "a screen of any size can be drawn" (columns: u8, rows: u8) {
  var desk = Desk.new(mixed_farm([]), (Int(columns), Int(rows)))
  _ = desk.frame()
}
