import ./farms { blade, full_farm, move, slot }

test "the list numbers the lifts, groups them by visit and warns of rotors that won't pass" {
  var farm = full_farm(3)
  farm.add_blade(blade("S1", 6000, :yard))
  farm.add_blade(blade("S2", 6000, :shop))
  move(edit farm, "1A", slot("T2", :c))
  move(edit farm, "3B", :shop)
  move(edit farm, "S2", :yard)
  move(edit farm, "S1", slot("T1", :b))
  expect text(Survey.new(farm)) == """
    7 lifts in 4 visits
    T3 won't pass afterward: incomplete

    Visit 1: T2
       1. Remove 2C from C, for T1 A

    Visit 2: T1
       2. Remove 1A from A, for T2 C
       3. Remove 1B from B, for the yard
       4. Fit 2C at A, from T2 C
       5. Fit S1 at B, from the yard

    Visit 3: T2
       6. Fit 1A at C, from T1 A

    Visit 4: T3
       7. Remove 3B from B, for the repair shop

    With no crane
          Take S2 from the repair shop to the yard
    """
}

expect text(Survey.new(full_farm(1))) == "0 lifts in 0 visits"
