// Prices a rotor's fixes, and chooses the best.
import ./board { Board }
import ./estimates { Estimator }
import ./fixes { Fix }
import ./lifts { CraneWork }
import ./refits { Stock }

const listed_count = 10

// What one rotor's fixes may spend on searching for routes. It takes about 0.4 seconds, and only a
// very tangled plan spends any.
const rotor_effort = 4_000_000

// `work` is that of the whole plan, once it has the fix.
pub data Quote { fix: Fix, work: CraneWork }

// `is_certain` is false if a fix that's left out might need fewer visits.
pub data Shortlist { quotes: List<Quote>, is_certain: Bool }

// Returns the rotor's best fixes, in order.
pub fn shortlist(farm: Board, row: Size) -> Shortlist {
  found = fixes.find(Stock.new(farm), row)
  (order, is_exact) = rank(farm, found, rotor_effort)

  // The ranking may have guessed, so the true figures decide the order of those that it chose.
  chosen = order.first_items(listed_count).sorted()
  quotes = chosen
    .map(index => quote(farm, found[index]))
    .sorted_by(each => (each.work.visits, each.work.lifts, each.fix.higher_imbalance()))
  is_certain = quotes.size == found.size or (is_exact and quotes.all(each => each.work.is_fewest))
  Shortlist { quotes, is_certain }
}

fn quote(farm: Board, fix: Fix) -> Quote {
  Quote { fix, work: lifts.plan(fix.applied_to(farm)).work() }
}

// Returns the indexes of the fixes, best first, and whether it could count the visits of each.
fn rank(farm: Board, found: [Fix], effort: Int) -> (List<Size>, Bool) {
  var estimator = Estimator.new(farm, effort)
  extras = found.map(fix => estimator.extra_work(fix))
  order = List
    .filled_by(found.size, index => Size(index))
    .sorted_by(
      index => (extras[index].visits, extras[index].lifts, found[index].higher_imbalance())
    )
  (order, estimator.is_exact)
}
