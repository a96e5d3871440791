// Prices a rotor's fixes, and chooses the best.
import ./board { Board }
import ./estimates { Estimator }
import ./fixes { Fix, does_no_harm, has_fix, is_passing, is_true_fix }
import ./lifts { CraneWork }
import ./refits { IndexedBoard }
import ./balance

const listed_count = 10

// What a ranking may spend on searching for routes, for each fix that's to be listed. That takes
// some 40 ms, and only a very tangled plan spends any.
const effort_per_quote = 400_000

// On such a plan, a quote itself takes nearly as long. So the farm's failing rotors share this
// many.
const quotes_per_farm = 70

// How many of those rotors can get a whole list after all, if their share leaves any doubt.
const second_tries_per_farm = 7

// `work` is that of the whole plan, once it has the fix.
pub data Quote { fix: Fix, work: CraneWork }

// `may_miss_cheaper` is true if a fix that's left out might need fewer visits.
pub data Shortlist { quotes: List<Quote>, may_miss_cheaper: Bool }

spec fn is_better(one: Quote, other: Quote) -> Bool {
  if one.work.visits != other.work.visits { return one.work.visits < other.work.visits }
  if one.work.lifts != other.work.lifts { return one.work.lifts < other.work.lifts }
  one.fix.higher_imbalance() < other.fix.higher_imbalance()
}

// Returns the rotor's best fixes, in order.
pub fn shortlist(indexed: IndexedBoard, row: Size, count: Size = listed_count) -> Shortlist {
  require count > 0

  claim every each in result.quotes { is_true_fix(indexed.farm, row, each.fix) }

  // **None overlooked.**
  claim result.quotes.is_empty() == not has_fix(indexed.farm, row)

  // **True prices.** Each is the crane work of the board that the fix gives.
  claim every each in result.quotes {
    each.work == lifts.plan(each.fix.applied_to(indexed.farm)).work()
  }

  // **In order.**
  claim every i, earlier in result.quotes {
    every j, later in result.quotes {
      if i < j { not is_better(later, earlier) }
    }
  }

  farm = indexed.farm
  found = fixes.find(indexed, row)
  if found.is_empty() { return Shortlist { quotes: [], may_miss_cheaper: false } }
  (order, has_guessed) = rank(farm, found, count * effort_per_quote)

  // The ranking may have guessed, so the true figures decide the order of those that it chose.
  chosen = order.first_items(count).sorted()
  quotes = chosen
    .map(index => quote(farm, found[index]))
    .sorted_by(each => (each.work.visits, each.work.lifts, each.fix.higher_imbalance()))
  may_miss_cheaper =
    quotes.size != found.size and (has_guessed or quotes.any(each => not each.work.is_fewest))
  Shortlist { quotes, may_miss_cheaper }
}

fn quote(farm: Board, fix: Fix) -> Quote {
  Quote { fix, work: lifts.plan(fix.applied_to(farm)).work() }
}

// Returns the indexes of the fixes, best first, and whether the visits of any were guessed.
fn rank(farm: Board, found: [Fix], effort: Int) -> (List<Size>, Bool) {
  claim result.0.size == found.size and every index in result.0 { index < found.size }

  var estimator = Estimator.new(farm, effort)
  extras = found.map(fix => estimator.extra_work(fix))
  order = List
    .filled_by(found.size, index => Size(index))
    .sorted_by(
      index => (extras[index].visits, extras[index].lifts, found[index].higher_imbalance())
    )
  (order, estimator.has_guessed)
}

spec fn has_no_fix_left(farm: Board) -> Bool {
  every row, _ in farm.turbines { is_passing(farm, row) or not has_fix(farm, row) }
}

// `may_miss_cheaper` is true if any of the fixes may not have been its rotor's cheapest.
pub data FixedFarm { farm: Board, may_miss_cheaper: Bool }

// Goes down the board and applies each rotor's first fix, until a round changes nothing.
pub fn fix_farm(farm: Board) -> FixedFarm {
  claim does_no_harm(farm, result.farm)

  // **Nothing left.**
  claim has_no_fix_left(result.farm)

  failing = farm.turbines.count(turbine => balance.judge(farm, turbine).verdict is not :passes)
  var chooser = Chooser { share: (quotes_per_farm / max(failing, 1)).clamp(1, listed_count) }
  var indexed = IndexedBoard.new(farm)
  loop {
    invariant does_no_harm(farm, indexed.farm)

    has_changed = fix_each_rotor(edit indexed, edit chooser)
    if not has_changed {
      return FixedFarm { farm: indexed.farm, may_miss_cheaper: chooser.may_miss_cheaper }
    }
  }
}

// Chooses fixes for a whole farm in a limited time. `share` is how many quotes each rotor gets.
type Chooser {
  share: Size,
  second_tries: Int = second_tries_per_farm,
  may_miss_cheaper: Bool = false,
}

fn Chooser.first_fix(edit self, indexed: IndexedBoard, row: Size) -> Fix? {
  claim if result is some(fix) {
    is_true_fix(indexed.farm, row, fix)
  } else {
    not has_fix(indexed.farm, row)
  }

  var listed = shortlist(indexed, row, @share)
  if listed.may_miss_cheaper and @share < listed_count and @second_tries > 0 {
    listed = shortlist(indexed, row)

    // If even that leaves a doubt, the plan is too tangled for more tries to be worth their time.
    @second_tries = if listed.may_miss_cheaper { 0 } else { @second_tries - 1 }
  }

  if listed.may_miss_cheaper { @may_miss_cheaper = true }
  listed.quotes.first()?.fix
}

// Returns whether it changed anything.
fn fix_each_rotor(edit indexed: IndexedBoard, edit chooser: Chooser) -> Bool {
  claim does_no_harm((old indexed).farm, indexed.farm)
  claim result or has_no_fix_left(indexed.farm)

  var has_changed = false
  for row in 0..indexed.farm.turbines.size {
    invariant has_changed or every done, _ in indexed.farm.turbines {
      done >= row or is_passing(indexed.farm, done) or not has_fix(indexed.farm, done)
    }

    if fixes.passes(indexed.farm, row) { continue }
    first = chooser.first_fix(indexed, row) else continue
    fixed = first.applied_to(indexed.farm)
    proof fixes.harmless_in_turn((old indexed).farm, indexed.farm, fixed)
    indexed = IndexedBoard.new(fixed)
    has_changed = true
  }

  has_changed
}
