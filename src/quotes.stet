// Prices a rotor's fixes, and chooses the best.
import ./board { Board }
import ./estimates { Estimator }
import ./fixes { Fix }
import ./lifts { CraneWork }
import ./refits { Stock }
import ./balance

const listed_count = 10

// What a ranking may spend on searching for routes, for each fix that's to be listed. That takes
// some 40 ms, and only a very tangled plan spends any.
const effort_per_quote = 400_000

// On such a plan, a quote itself takes nearly as long. So the farm's failing rotors share this
// many.
const quotes_per_farm = 70

// `work` is that of the whole plan, once it has the fix.
pub data Quote { fix: Fix, work: CraneWork }

// `is_certain` is false if a fix that's left out might need fewer visits.
pub data Shortlist { quotes: List<Quote>, is_certain: Bool }

// Returns the rotor's best fixes, in order.
pub fn shortlist(stock: Stock, row: Size, count: Size = listed_count) -> Shortlist {
  farm = stock.farm
  found = fixes.find(stock, row)
  if found.is_empty() { return Shortlist { quotes: [], is_certain: true } }
  (order, is_exact) = rank(farm, found, count * effort_per_quote)

  // The ranking may have guessed, so the true figures decide the order of those that it chose.
  chosen = order.first_items(count).sorted()
  quotes = chosen
    .map(index => quote(farm, found[index]))
    .sorted_by(each => (each.work.visits, each.work.lifts, each.fix.higher_imbalance()))
  is_certain = quotes.size == found.size or (is_exact and quotes.all(each => each.work.is_fewest))
  Shortlist { quotes, is_certain }
}

fn quote(farm: Board, fix: Fix) -> Quote {
  Quote { fix, work: lifts.plan(fix.applied_to(farm)).work() }
}

// Returns the indexes of the fixes, best first, and whether it could count the visits of each.
fn rank(farm: Board, found: [Fix], effort: Int) -> (List<Size>, Bool) {
  var estimator = Estimator.new(farm, effort)
  extras = found.map(fix => estimator.extra_work(fix))
  order = List
    .filled_by(found.size, index => Size(index))
    .sorted_by(
      index => (extras[index].visits, extras[index].lifts, found[index].higher_imbalance())
    )
  (order, estimator.is_exact)
}

// Goes down the board and applies each rotor's first fix, until a round changes nothing.
pub fn fix_farm(farm: Board) -> Board {
  failing = farm.turbines.count(turbine => balance.judge(farm, turbine).verdict is not :passes)
  count = (quotes_per_farm / max(failing, 1)).clamp(1, listed_count)
  var stock = Stock.new(farm)
  while fix_each_rotor(edit stock, count) {}
  stock.farm
}

// Returns whether it changed anything.
fn fix_each_rotor(edit stock: Stock, count: Size) -> Bool {
  var has_changed = false
  for row in 0..stock.farm.turbines.size {
    if fixes.passes(stock.farm, row) { continue }
    listed = shortlist(stock, row, count)
    first = listed.quotes.first() else continue
    stock = Stock.new(first.fix.applied_to(stock.farm))
    has_changed = true
  }

  has_changed
}
