import ./farms { random_farm, tangled_farm }
import ./trials

test "the list has the best ten of the fixes that trying every move finds" (seed: u64) {
  farm = random_farm(seed)
  for row in 0..farm.turbines.size {
    if fixes.passes(farm, row) { continue }
    listed = shortlist(farm, row)
    expected = trials.ranked(farm, row).first_items(10).map(trial => copy trial.after)
    expect listed.quotes.map(each => each.fix.applied_to(farm)) == expected and listed.is_certain
  }
}

test "a very tangled plan still gets ten fixes in order, with true prices" {
  farm = tangled_farm()
  listed = shortlist(farm, 0)
  expect listed.quotes.size == 10 and not listed.is_certain
  expect listed.quotes.map(each => (each.work.visits, each.work.lifts)).is_sorted()
  for each in listed.quotes {
    expect each.work == lifts.plan(each.fix.applied_to(farm)).work()
  }
}
