import ./farms { farm_with_each_fix, random_farm }
import ./lifts
import ./refits { IndexedBoard }

fn expect_true_estimates(farm: Board, row: Size, edit estimator: Estimator) {
  before = lifts.plan(farm).work()
  for fix in fixes.find(IndexedBoard.new(farm), row) {
    after = lifts.plan(fix.applied_to(farm)).work()
    expect estimator.extra_work(fix)
      == Extra { visits: after.visits - before.visits, lifts: after.lifts - before.lifts }
  }
}

test "each fix's estimate is the change in the lift list" (seed: u64) {
  farm = random_farm(seed)
  var estimator = Estimator.new(farm, Int.max_value())
  for row in 0..farm.turbines.size { expect_true_estimates(farm, row, edit estimator) }
  expect not estimator.has_guessed
}

test "a guess says that it's one, and is right for rotors that had no work planned" {
  farm = farm_with_each_fix()
  var estimator = Estimator.new(farm, 0)
  expect_true_estimates(farm, 0, edit estimator)
  expect estimator.has_guessed
}
