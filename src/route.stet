// The order in which the crane visits turbines.
//
// A turbine can be done in one visit if the crane has already been to every turbine that gives it a
// blade. Where turbines give each other blades in a cycle, one of them has to be visited twice:
// once to remove blades, and again to fit them. So the shortest route visits twice the fewest
// turbines that break every cycle, which is a minimum feedback vertex set.
import graph

// A blade goes from the first turbine to the second. Turbines are numbered from 0.
pub type Transfer = (Int, Int)

// When the crane removes a turbine's blades and when it fits them, as positions in the route.
pub data Stops { remove: Size, fit: Size }

// `stops` has an item for each turbine. `is_fewest` is false if the search was cut short, so that
// another route might need fewer visits.
pub data Route { stops: List<Stops>, is_fewest: Bool }

// The exact search takes exponential time, and runs after every move. So once it has looked at this
// many transfers in one tangle, it keeps to its first guesses.
const usual_effort = 300_000

type Search { effort_left: Int, is_fewest: Bool = true }

pub fn find(turbine_count: Size, transfers: [Transfer], effort: Int = usual_effort) -> Route {
  between = transfers.filter(((from, to)) => from != to)
  var visited_twice = Set<Int>(), is_fewest = true
  for tangle in tangles(Set.of(between).keys()) {
    var search = Search { effort_left: effort }
    visited_twice.extend(search.break_cycles(tangle))
    if not search.is_fewest { is_fewest = false }
  }

  var tour = Tour {
    donors: List.filled(turbine_count, List<Int>()),
    visited_twice,
    removed_at: Map(),
    fitted_at: Map(),
  }

  for (from, to) in between { tour.donors[to].push(from) }
  for turbine in 0..turbine_count { tour.finish(turbine) }

  stops = List.filled_by(turbine_count, turbine => {
    Stops { remove: tour.removed_at[turbine], fit: tour.fitted_at[turbine] }
  })

  Route { stops, is_fewest }
}

// A route that's being laid out. `donors` lists the turbines that give each one a blade.
type Tour {
  donors: List<List<Int>>,
  visited_twice: Set<Int>,
  removed_at: Map<Int, Size>,
  fitted_at: Map<Int, Size>,
  length: Size = 0,
}

// Visits a turbine's donors and then the turbine itself. The recursion ends because every cycle has
// a turbine that's visited twice.
fn Tour.finish(edit self, turbine: Int) {
  if @fitted_at.has(turbine) { return }
  for donor in copy @donors[turbine] {
    if not @visited_twice.has(donor) {
      @finish(donor)
    } else if not @removed_at.has(donor) {
      @removed_at[donor] = @length
      @length += 1
    }
  }

  if not @removed_at.has(turbine) { @removed_at[turbine] = @length }
  @fitted_at[turbine] = @length
  @length += 1
}

// How long a list has to be to have an item for each of these turbines.
fn span(transfers: [Transfer]) -> Size {
  var size = 0
  for (from, to) in transfers { size = max(size, max(from, to) + 1) }
  size
}

// Returns the transfers that are on cycles, in groups that have no turbine in common.
fn tangles(transfers: [Transfer]) -> List<List<Transfer>> {
  links = graph.Graph.from_edges(span(transfers), transfers) else panic("turbines count from 0")
  groups = links.strongly_connected_components()
  if groups.count == 1 { return [copy transfers] }
  on_cycles = transfers.filter(((from, to)) => groups.labels[from] == groups.labels[to])
  on_cycles.group_by(((from, _)) => groups.labels[from]).values()
}

// Numbers the turbines afresh, with no gaps, to keep the search's lists short. Also returns the old
// number of each.
fn renumber(transfers: [Transfer]) -> (List<Transfer>, List<Int>) {
  var numbers = List.filled(span(transfers), -1), old_numbers = List<Int>()
  for (from, to) in transfers {
    for turbine in [from, to] {
      if numbers[turbine] >= 0 { continue }
      numbers[turbine] = old_numbers.size
      old_numbers.push(turbine)
    }
  }

  (transfers.map(((from, to)) => (numbers[from], numbers[to])), old_numbers)
}

// Returns turbines that break all the cycles, and as few as it can find.
fn Search.break_cycles(edit self, transfers: [Transfer]) -> List<Int> {
  @effort_left -= transfers.size
  (renumbered, old_numbers) = renumber(transfers)
  var chosen = List<Int>()
  for tangle in tangles(renumbered) { chosen.append(@break_tangle(tangle)) }
  for edit turbine in chosen { turbine = old_numbers[turbine] }
  chosen
}

fn Search.break_tangle(edit self, tangle: [Transfer]) -> List<Int> {
  if tangle.first_where(((from, to)) => from == to) is some((looped, _)) {
    return @break_at(tangle, looped)
  }

  var given = List.filled(span(tangle), 0), received = List.filled(given.size, 0)
  for (from, to) in tangle {
    given[from] += 1
    received[to] += 1
  }

  // If a turbine has only one donor or one recipient, that one is on all of its cycles, and so is
  // at least as good a choice.
  turbines = tangle.map(((from, _)) => from)
  if turbines.first_where(turbine => min(given[turbine], received[turbine]) == 1) is some(minor) {
    return @break_cycles(bypass(tangle, minor))
  }

  busiest = turbines.max_by(turbine => given[turbine] * received[turbine])
    else panic("a tangle isn't empty")
  with_busiest = @break_at(tangle, busiest)
  if @effort_left <= 0 {
    @is_fewest = false
    return with_busiest
  }

  without_busiest = @break_cycles(bypass(tangle, busiest))
  if without_busiest.size < with_busiest.size { without_busiest } else { with_busiest }
}

fn Search.break_at(edit self, tangle: [Transfer], turbine: Int) -> List<Int> {
  var chosen = @break_cycles(without(tangle, turbine))
  chosen.push(turbine)
  chosen
}

fn without(transfers: [Transfer], turbine: Int) -> List<Transfer> {
  transfers.filter(((from, to)) => from != turbine and to != turbine)
}

// Rules a turbine out as a choice, but keeps its cycles, by joining its donors to its recipients.
fn bypass(transfers: [Transfer], turbine: Int) -> List<Transfer> {
  var joined = without(transfers, turbine)
  outgoing = transfers.filter(((from, _)) => from == turbine)
  for (donor, _) in transfers.filter(((_, to)) => to == turbine) {
    for (_, recipient) in outgoing { joined.push_unique((donor, recipient)) }
  }

  joined
}

// Counts the second visits that a route needs, for many plans that differ only a little. They share
// one allowance of effort, and a tangle that several of them have is searched once.
pub type ReturnCounter {
  turbine_count: Size,
  effort_left: Int,
  known: Map<List<Transfer>, Size> = Map(),
}

pub fn ReturnCounter.new(turbine_count: Size, effort: Int) -> ReturnCounter {
  ReturnCounter { turbine_count, effort_left: effort }
}

// Returns none from the time that the effort runs out, or that any search is cut short.
pub fn ReturnCounter.count(edit self, transfers: [Transfer]) -> Int? {
  if @effort_left <= 0 { return none }
  var rest = transfers.filter(((from, to)) => from != to), returns = 0
  while not rest.is_empty() {
    size_before = rest.size
    for _ in 0..2 { returns += simplify_and_reverse(@turbine_count, edit rest) }
    if rest.size == size_before { break }
  }

  @effort_left -= rest.size
  for tangle in tangles(Set.of(rest).keys().sorted()) { returns += try @count_in_tangle(tangle) }
  returns
}

fn ReturnCounter.count_in_tangle(edit self, tangle: [Transfer]) -> Size? {
  if @known.get(tangle) is some(returns) { return returns }
  var search = Search { effort_left: usual_effort }
  returns = search.break_cycles(tangle).size
  if not search.is_fewest {
    @effort_left = 0
    return none
  }

  @effort_left -= usual_effort - search.effort_left
  @known[tangle] = returns
  returns
}

type Donors = nobody | only(Int) | several

// Takes the steps of `break_tangle` that need no search, for all the turbines at once, and returns
// how many second visits that settles. Reversing the transfers keeps their cycles, and has the next
// call do for recipients what this one does for donors.
fn simplify_and_reverse(turbine_count: Size, edit transfers: List<Transfer>) -> Int {
  var is_looped = List.filled(turbine_count, false)
  for (from, to) in transfers {
    if from == to { is_looped[to] = true }
  }

  transfers.retain(((from, to)) => not is_looped[from] and not is_looped[to])

  var donors = List.filled(turbine_count, Donors.nobody)
  for (from, to) in transfers {
    donors[to] = if donors[to] is :nobody or donors[to] == :only(from) {
      :only(from)
    } else {
      :several
    }
  }

  // A turbine with one donor is merged into it. The last transfer of a ring is left as a loop.
  var merged_into = List.filled_by(turbine_count, turbine => Int(turbine))
  for turbine, found in donors {
    if found is :only(donor) { merged_into[turbine] = survivor(merged_into, donor) }
  }

  transfers.retain(((from, to)) => donors[from] is not :nobody and merged_into[to] == to)
  for edit transfer in transfers { transfer = (transfer.1, survivor(merged_into, transfer.0)) }
  is_looped.count(each => each)
}

fn survivor(merged_into: [Int], turbine: Int) -> Int {
  var found = turbine
  while merged_into[found] != found { found = merged_into[found] }
  found
}
