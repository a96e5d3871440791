// A blade that's now in the repair shop only goes to the yard if the planner sends it there.
import ./board { Blade, Position }
import ./desk { Desk, down, escape, left, right, up }
import ./farms { blade, example_farm, farm_of, find, move, random_farm, slot }

// The cursor is at WTG-02 C, where the plan has the shop's L-1109.
fn desk_with_a_shop_blade_tried() -> Desk {
  var farm = example_farm()
  move(edit farm, "L-1109", slot("WTG-02", :c))
  var desk = Desk.new(farm)
  desk.press(down + left)
  desk
}

test "a shop blade goes back to the shop when a spare, Space or a fix takes its place" {
  moves = "L-0977 to WTG-02 C, and L-1109 to the repair shop."
  (keys, preview, last_key, notice): (Text, Text, Str, Text) = each(
    ("\r", "Spares for WTG-02 C", "\r", "Moved {moves}"),
    ("\t{down} \t\t", "Space would move {moves}", " ", "Moved {moves}"),
    ("f", "L-0977 to WTG-02 C L-1109 to the repair shop", "\r", "Planned a fix for WTG-02."),
  )
  var desk = desk_with_a_shop_blade_tried()
  desk.press(keys)
  expect desk.reads(preview)
  desk.press(last_key)
  expect desk.reads(notice) and find(desk.farm(), "L-1109").planned == :shop
  expect desk.shows("│ L-1109 LM37")
  desk.press("l")
  expect desk.shows("1 lift in 1 visit") and not desk.shows("With no crane")
  desk.press("l\r")
  expect desk.shows("L-0981 72596.8") and desk.shows("L-0990 71300.4")
  expect not desk.shows("L-1109 73243.8")
  desk.press(escape + "u")
  expect find(desk.farm(), "L-1109").planned == slot("WTG-02", :c)
}

test "a shop blade that was fitted by way of the yard goes back to the shop too" {
  var desk = Desk.new(example_farm())
  desk.press("\t\ty\t" + down + left + "\r" + down + down)
  expect desk.highlighted().lines().last() == "L-1109" and desk.shows("L-1109 73243.8 788.4")
  desk.press("\r" + "\r\r")
  expect desk.shows("Moved L-0977 to WTG-02 C, and L-1109 to the repair shop.")
  desk.press("l")
  expect desk.shows("1 lift in 1 visit") and not desk.shows("With no crane")
}

test "a shop blade swaps as usual with one from another rotor" {
  var desk = desk_with_a_shop_blade_tried()
  desk.press(up + right + " " + down + left + " ")
  expect desk.shows("Moved L-1041 to WTG-02 C, and L-1109 to WTG-01 A.")
  desk.press("l")
  expect desk.shows("3 lifts in 2 visits") and desk.shows("Fit L-1109 at A, from the repair shop")
}

test "a shop blade can still be sent from a rotor to the yard by hand" {
  var desk = desk_with_a_shop_blade_tried()
  desk.press(each("y", " \t ") + "l")
  expect desk.shows("Take L-1109 from the repair shop to the yard")
}

test "a shop blade isn't a partner for the spare that replaces it" {
  var farm = example_farm()
  move(edit farm, "V-2311", slot("WTG-06", :b))
  for serial in ["V-2119", "V-2140"] { move(edit farm, serial, :shop) }
  var desk = Desk.new(farm)
  desk.press(down.repeat(5) + right + "\r")
  expect desk.shows("V-2118 98333.6 - incomplete") and desk.shows("aren't enough spares")
}

test "F doesn't fit a shop blade that an earlier fix has replaced" {
  var farm = farm_of([[6000, 6000], [6100, 6100]], [])
  farm.add_blade(blade("Y1", 6000, :yard))
  farm.add_blade(blade("S1", 6100, :shop))
  move(edit farm, "S1", slot("T1", :c))
  var desk = Desk.new(farm)
  desk.press("F")
  expect desk.shows("T1 1A 1B *Y1") and desk.shows("T2 2A 2B (empty) - 60.0 incomplete")
  expect find(desk.farm(), "S1").planned == :shop and desk.shows("1 lift in 1 visit")
}

test "whatever takes a shop blade's place on any farm, it doesn't end up in the yard" (seed: u64) {
  var farm = random_farm(seed)
  for row, turbine in copy farm.turbines {
    farm.add_blade(blade("R{row}", 6010, :shop))
    move(edit farm, "R{row}", turbine.place(Position.all[row % 3]))
  }

  var desk = Desk.new(farm)
  for _ in farm.turbines {
    for keys in ["\r\r", "\t \t\t ", "f\r", "F"] {
      desk.press(keys + escape)
      for index, after in desk.farm().blades {
        if after.now is :shop and after.planned is :yard { expect after == farm.blades[index] }
      }

      desk.press("u")
    }

    desk.press(down + right)
  }
}
