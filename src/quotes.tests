import ./farms { random_farm, tangled_farm }
import ./trials

test "the list has the best ten of the fixes that trying every move finds" (seed: u64) {
  farm = random_farm(seed)
  for row in 0..farm.turbines.size {
    if fixes.passes(farm, row) { continue }
    listed = shortlist(IndexedBoard.new(farm), row)
    expected = trials.ranked(farm, row).first_items(10).map(trial => copy trial.after)
    expect listed.quotes.map(each => each.fix.applied_to(farm)) == expected
      and not listed.may_miss_cheaper
  }
}

test "a very tangled plan still gets ten fixes in order, with true prices" {
  farm = tangled_farm()
  listed = shortlist(IndexedBoard.new(farm), 0)
  expect listed.quotes.size == 10 and listed.may_miss_cheaper
  expect listed.quotes.map(each => (each.work.visits, each.work.lifts)).is_sorted()
  for each in listed.quotes {
    expect each.work == lifts.plan(each.fix.applied_to(farm)).work()
  }
}

test "fixing the farm is taking each rotor's first fix, round after round" (seed: u64) {
  farm = random_farm(seed)
  var expected = copy farm

  // Each round that changes anything makes another rotor pass.
  for _ in farm.turbines {
    for row in 0..farm.turbines.size {
      if trials.ranked(expected, row).first() is some(first) { expected = first.after }
    }
  }

  expect fix_farm(farm) == FixedFarm { farm: expected, may_miss_cheaper: false }
}

test "a very tangled plan is fixed too" {
  farm = tangled_farm()
  expected = shortlist(IndexedBoard.new(farm), 0).quotes[0].fix.applied_to(farm)
  expect fix_farm(farm) == FixedFarm { farm: expected, may_miss_cheaper: true }
}
