import random

fn visit_count(route: Route) -> Int {
  Set.of(route.stops.flat_map(stops => [stops.remove, stops.fit])).size
}

fn expect_workable(route: Route, transfers: [Transfer]) {
  for stops in route.stops { expect stops.remove <= stops.fit }
  for (from, to) in transfers {
    expect from == to or route.stops[from].remove < route.stops[to].fit
  }
}

// Every turbine gives its three blades away at random.
fn shuffled_farm(turbine_count: Size, seed: u64) -> List<Transfer> {
  var rng = random.new(seed), recipients = List.filled_by(3 * turbine_count, blade => blade / 3)
  rng.shuffle(edit recipients)
  List.filled_by(recipients.size, blade => (blade / 3, recipients[blade]))
}

// Tries every set of turbines to strip first, and sees whether the rest can then be done in turn.
fn fewest_visits(turbine_count: Size, transfers: [Transfer]) -> Int {
  var fewest = 2 * turbine_count
  for choice in 0..1 << turbine_count {
    var is_stripped = List.filled_by(turbine_count, turbine => ((choice >> turbine) & 1) == 1)
    visits = turbine_count + is_stripped.count(each => each)
    for _ in 0..turbine_count {
      for turbine in 0..turbine_count {
        if transfers.all(((from, to)) => to != turbine or from == to or is_stripped[from]) {
          is_stripped[turbine] = true
        }
      }
    }

    if is_stripped.all(each => each) { fewest = min(fewest, visits) }
  }

  fewest
}

test "a chain takes one visit for each turbine, and a cycle takes one more" {
  expect visit_count(find(0, [])) == 0
  expect visit_count(find(1, [(0, 0)])) == 1
  expect visit_count(find(3, [(2, 1), (1, 0)])) == 3
  expect visit_count(find(3, [(2, 1), (1, 0), (0, 2)])) == 4
}

test "a turbine that swaps with three others is the only one visited twice" {
  route = find(4, [(0, 3), (3, 0), (1, 3), (3, 1), (2, 3), (3, 2)])
  expect visit_count(route) == 5 and route.stops[3] == Stops { remove: 0, fit: 4 }
}

type SmallFarm = Int where 1 <= it <= 9

test "the route is workable, and as short as any" (turbine_count: SmallFarm, seed: u64) {
  transfers = shuffled_farm(turbine_count, seed)
  route = find(turbine_count, transfers)
  expect_workable(route, transfers)
  expect route.is_fewest and visit_count(route) == fewest_visits(turbine_count, transfers)
}

test "the search finishes when twenty turbines exchange all their blades" {
  for seed in 0..10 { expect find(20, shuffled_farm(20, u64(seed))).is_fewest }
}

test "a search that's cut short says so, and its route is still workable" {
  transfers = shuffled_farm(40, 1)
  route = find(40, transfers, effort: 0)
  expect_workable(route, transfers)
  expect not route.is_fewest
}

type MediumFarm = Int where 1 <= it <= 20

test "the second visits that are counted are those of the route, as a plan grows" (
  turbine_count: MediumFarm,
  seed: u64,
) {
  var rng = random.new(seed), transfers = shuffled_farm(turbine_count, seed)
  rng.shuffle(edit transfers)
  var counter = ReturnCounter.new(turbine_count, Int.max_value())
  for size in 0..=transfers.size {
    visits = visit_count(find(turbine_count, transfers[..size]))
    expect counter.count(transfers[..size]) == visits - turbine_count
  }
}

test "swaps and rings are counted with no effort, however many turbines they join" {
  var counter = ReturnCounter.new(200, 1)
  ring = List.filled_by(200, turbine => (Int(turbine), (turbine + 1) % 200))
  expect counter.count(ring) == 1
  expect counter.count(ring[1..].flat_map(((from, to)) => [(from, to), (to, from)])) == 100
  expect counter.count([]) == 0
}

test "a counter gives up for good when its effort is spent, or a search is cut short" {
  var counter = ReturnCounter.new(20, 1)
  expect counter.count(shuffled_farm(20, 1)) is not none
  expect counter.count([]) is none

  counter = ReturnCounter.new(60, Int.max_value())
  expect counter.count(shuffled_farm(60, 1)) is none
  expect counter.count([]) is none
}
