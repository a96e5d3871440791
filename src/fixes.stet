// The ways to make a rotor pass.
import ./balance
import ./board { Blade, BladeSet, Board, Place, Position, Turbine }
import ./refits { Refit, Sources, Stock, comes_from, is_sound, would_pass }
import ./units { KilogramMetres }

pub table Kind | label: Str {
  spares       | "Spares"
  swap         | "Swap"
  chain        | "Chain"
}

// `here` is the rotor that's being fixed, and `there` the other one in a swap or a chain.
pub data Fix { kind: Kind, here: Refit, there: Refit? = none }

pub fn Fix.refits(self) -> List<Refit> {
  if @there is some(there) { [@here, there] } else { [@here] }
}

pub fn Fix.higher_imbalance(self) -> KilogramMetres {
  if @there is some(there) { max(@here.imbalance, there.imbalance) } else { @here.imbalance }
}

pub fn passes(farm: Board, row: Size) -> Bool {
  farm.turbines.get(row) is some(turbine) and balance.judge(farm, turbine).verdict is :passes
}

// The positions that spares can fill, in the order that settles ties.
const spare_positions: List<List<Position>> = [
  [:a],
  [:b],
  [:c],
  [:a, :b],
  [:a, :c],
  [:b, :c],
  [:a, :b, :c],
]

// Returns one fix for each kind and choice of positions that has any, in the order that settles
// ties.
pub fn find(stock: Stock, row: Size) -> List<Fix> {
  var found = List<Fix>()
  for positions in spare_positions {
    here = refill(stock, row, positions, :yard) else continue
    found.push(Fix { kind: :spares, here })
  }

  for position in Position.all {
    for other in 0..stock.farm.turbines.size {
      if other == row { continue }
      for theirs in Position.all { found.append(trades(stock, row, position, other, theirs)) }
    }
  }

  found
}

// The swap and the chain that bring the other rotor's blade from `theirs` to this position.
fn trades(stock: Stock, row: Size, position: Position, other: Size, theirs: Position) -> List<Fix> {
  turbines = stock.farm.turbines
  here = refill(stock, row, [position], turbines[other].place(theirs)) else return []
  var found = List<Fix>()
  if refill(stock, other, [theirs], turbines[row].place(position)) is some(there) {
    found.push(Fix { kind: :swap, here, there })
  }

  if refill(stock, other, [theirs], :yard) is some(there) {
    found.push(Fix { kind: :chain, here, there })
  }

  found
}

// Fills these positions from `source`, and leaves the rotor's other blades where they are.
fn refill(stock: Stock, row: Size, positions: [Position], source: Place) -> Refit? {
  turbine = stock.farm.turbines[row]
  stock.best_refit(row, Sources {
    a: if positions.has(:a) { source } else { turbine.place(:a) },
    b: if positions.has(:b) { source } else { turbine.place(:b) },
    c: if positions.has(:c) { source } else { turbine.place(:c) },
  })
}

// In a swap, this rotor's old blade passes through the yard on its way to the other.
pub fn Fix.applied_to(self, farm: Board) -> Board {
  var after = copy farm
  after.refit(@here.row, @here.set)
  if @there is some(there) { after.refit(there.row, there.set) }
  after
}

// The positions on the fixed rotor that get another blade.
pub fn Fix.positions(self, farm: Board) -> List<Position> {
  turbine = farm.turbines[@here.row]
  Position.all.filter(
    position => farm.blades[@here.set.at(position)].planned != turbine.place(position)
  )
}

// The blades whose plan it changes, with their new places.
pub fn Fix.moved_blades(self, farm: Board) -> List<Blade> {
  var moved = List<Blade>()
  for index, blade in @applied_to(farm).blades {
    if blade.planned != farm.blades[index].planned { moved.push(blade) }
  }

  moved
}
