import ./farms { blade, find, full_farm, index_of, move, slot, turbine }

test "a move changes the plan, and not where the blade is now" {
  var farm = full_farm(1)
  move(edit farm, "1A", :shop)
  expect find(farm, "1A").planned == :shop and find(farm, "1A").now == slot("T1", :a)
  expect farm.find_planned(slot("T1", :a)) is none
}

test "a blade that's moved onto another swaps with it" {
  var farm = full_farm(2)
  move(edit farm, "1A", slot("T2", :c))
  expect find(farm, "1A").planned == slot("T2", :c) and find(farm, "2C").planned == slot("T1", :a)
}

test "the yard holds any number of blades" {
  var farm = full_farm(1)
  for serial in ["1A", "1B", "1C"] { move(edit farm, serial, :yard) }
  expect farm.blades.all(each => each.planned == :yard)
}

test "a serial or a turbine's name can't be used twice" {
  var farm = full_farm(1)
  expect farm.add_blade(blade("1A", 6000, :yard)) fails :serial_taken("1A")
  expect farm.add_turbine(turbine("T1")) fails :name_taken("T1")
}

test "a new blade needs a real position that's free both now and in the plan" {
  var farm = full_farm(1)
  farm.add_turbine(turbine("T2"))
  move(edit farm, "1A", slot("T2", :a))
  expect farm.add_blade(blade("S1", 6000, slot("T1", :a))) fails :occupied("1A")
  expect farm.add_blade(blade("S1", 6000, slot("T2", :a))) fails :occupied("1A")
  expect farm.add_blade(blade("S1", 6000, slot("T3", :a))) fails :no_such_turbine
  expect farm.add_blade(Blade {
    ..blade("S1", 6000, :yard),
    planned: slot("T1", :b),
  }) fails :occupied("1B")

  farm.add_blade(blade("S1", 6000, slot("T2", :b)))
}

test "a blade can be weighed again, but can't take another's serial" {
  var farm = full_farm(1)
  farm.revise_blade(0, Blade { ..farm.blades[0], mass: 6012 })
  expect find(farm, "1A").mass == 6012
  expect farm.revise_blade(0, Blade { ..farm.blades[0], serial: "1B" }) fails :serial_taken("1B")
}

test "a turbine that's renamed keeps its blades and its plan" {
  var farm = full_farm(2)
  move(edit farm, "1A", slot("T2", :a))
  farm.revise_turbine(0, turbine("NORTH"))
  expect find(farm, "1A").now == slot("NORTH", :a) and find(farm, "1A").planned == slot("T2", :a)
  expect find(farm, "2A").planned == slot("NORTH", :a)
  expect farm.revise_turbine(0, turbine("T2")) fails :name_taken("T2")
}

test "a turbine can't be removed until its blades have really left" {
  var farm = full_farm(1)
  for serial in ["1A", "1B", "1C"] { move(edit farm, serial, :yard) }
  expect farm.remove_turbine(0) fails :has_blades
  farm.settle_all()
  farm.remove_turbine(0)
  expect farm.turbines.is_empty() and farm.blades.size == 3
}

test "a blade that's recorded as fitted leaves the one in its way in the yard" {
  var farm = full_farm(1)
  farm.add_blade(blade("S1", 6000, :yard))
  move(edit farm, "S1", slot("T1", :a))
  is_removal_recorded = each(false, true)
  if is_removal_recorded { farm.settle(index_of(farm, "1A")) }
  farm.settle(index_of(farm, "S1"))
  expect find(farm, "S1").now == slot("T1", :a) and find(farm, "1A").now == :yard
}

test "discarding the plan puts every blade back" {
  var farm = full_farm(2)
  move(edit farm, "1A", slot("T2", :b))
  move(edit farm, "1C", :shop)
  farm.discard_plan()
  expect farm == full_farm(2)
}
