test "a count of visits that may not be the fewest says so" {
  exact = CraneWork { lifts: 2, visits: 1, is_fewest: true }
  rough = CraneWork { lifts: 6, visits: 4, is_fewest: false }
  expect crane_work(exact) == "2 lifts in 1 visit"
  expect crane_work(rough) == "6 lifts in 4 visits (fewer may do)"
  expect extra_work(exact, rough) == "+4 lifts, about +3 visits"
  expect extra_work(rough, exact) == "-4 lifts, about -3 visits"
}
