import ./farms { blade, full_farm, move, slot }

const yard = Sources { a: :yard, b: :yard, c: :yard }

fn chosen(farm: Board, sources: Sources) -> Text {
  best = IndexedBoard.new(farm).best_refit(0, sources) else return "none"
  Position.all.map(position => "{farm.blades[best.set.at(position)].serial}").join(" ")
}

test "the three closest spares are chosen, in the order that they were entered" {
  var farm = full_farm(1)
  farm.add_blade(blade("S1", 5003, :yard))
  farm.add_blade(blade("S2", 5000, :yard))
  farm.add_blade(Blade { ..blade("W1", 5000, :yard), blade_type: "V90" })
  expect chosen(farm, yard) == "none"
  farm.add_blade(blade("S3", 5005, :yard))
  expect chosen(farm, yard) == "S1 S2 S3"
  farm.add_blade(blade("S4", 5001, :yard))
  expect chosen(farm, yard) == "S1 S2 S4"
}

test "a spare that still hangs in a position that's to be filled keeps it" {
  var farm = full_farm(1)
  for serial in ["1A", "1B"] { move(edit farm, serial, :shop) }
  move(edit farm, "1C", :yard)
  farm.add_blade(blade("S1", 6001, :yard))
  farm.add_blade(blade("S2", 6002, :yard))
  expect chosen(farm, yard) == "S1 S2 1C"
}

test "of equal spares, the one that hangs there is chosen, and then one on the ground" {
  var farm = full_farm(2)
  farm.add_blade(blade("S1", 6000, :yard))
  for serial in ["2A", "1A"] { move(edit farm, serial, :yard) }
  sources = Sources { a: :yard, b: slot("T1", :b), c: slot("T1", :c) }
  expect chosen(farm, sources) == "1A 1B 1C"
  move(edit farm, "1A", :shop)
  expect chosen(farm, sources) == "S1 1B 1C"
}
