import ./farms { blade, find, full_farm, move, slot, turbine }

test "a move changes the plan, and not where the blade is now" {
  var farm = full_farm(1)
  move(edit farm, "1A", :shop)
  expect find(farm, "1A").planned == :shop and find(farm, "1A").now == slot("T1", :a)
  expect farm.find_planned(slot("T1", :a)) is none
}

test "a blade that's moved onto another swaps with it" {
  var farm = full_farm(2)
  move(edit farm, "1A", slot("T2", :c))
  expect find(farm, "1A").planned == slot("T2", :c) and find(farm, "2C").planned == slot("T1", :a)
}

test "the yard holds any number of blades" {
  var farm = full_farm(1)
  for serial in ["1A", "1B", "1C"] { move(edit farm, serial, :yard) }
  expect farm.blades.all(each => each.planned == :yard)
}

test "a serial or a turbine's name can't be used twice" {
  var farm = full_farm(1)
  expect farm.add_blade(blade("1A", 6000, :yard)) fails :serial_taken("1A")
  expect farm.add_turbine(turbine("T1")) fails :name_taken("T1")
}

test "a new blade needs a real position that's free both now and in the plan" {
  var farm = full_farm(1)
  farm.add_turbine(turbine("T2"))
  move(edit farm, "1A", slot("T2", :a))
  expect farm.add_blade(blade("S1", 6000, slot("T1", :a))) fails :occupied("1A")
  expect farm.add_blade(blade("S1", 6000, slot("T2", :a))) fails :occupied("1A")
  expect farm.add_blade(blade("S1", 6000, slot("T3", :a))) fails :no_such_turbine
  farm.add_blade(blade("S1", 6000, slot("T2", :b)))
}
