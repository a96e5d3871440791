// The ways to make a rotor pass.
part proofs/fixes

import ./balance
import ./board { Blade, BladeSet, Board, Place, Position, Turbine }
import ./refits { Refit, Sources, IndexedBoard, comes_from, is_sound, would_pass }
import ./units { KilogramMetres }

pub table Kind | label: Str {
  spares       | "Spares"
  swap         | "Swap"
  chain        | "Chain"
}

// `here` is the rotor that's being fixed, and `there` the other one in a swap or a chain.
pub data Fix { kind: Kind, here: Refit, there: Refit? = none }

pub fn Fix.refits(self) -> List<Refit> {
  if @there is some(there) { [@here, there] } else { [@here] }
}

pub fn Fix.higher_imbalance(self) -> KilogramMetres {
  claim result == @here.imbalance or result == @there?.imbalance
  claim result >= @here.imbalance and if @there is some(there) { result >= there.imbalance }

  if @there is some(there) { max(@here.imbalance, there.imbalance) } else { @here.imbalance }
}

spec fn has_set(farm: Board, row: Size, set: BladeSet) -> Bool {
  turbine = farm.turbines.get(row) else return false
  comes_from(farm, set, Sources {
    a: turbine.place(:a),
    b: turbine.place(:b),
    c: turbine.place(:c),
  })
}

pub spec fn is_passing(farm: Board, row: Size) -> Bool {
  opaque
  any set: BladeSet { would_pass(farm, row, set) and has_set(farm, row, set) }
}

pub fn passes(farm: Board, row: Size) -> Bool {
  claim result == is_passing(farm, row)

  proof passing_is_judged(farm, row)
  farm.turbines.get(row) is some(turbine) and balance.judge(farm, turbine).verdict is :passes
}

// Whether the set has the rotor's own blades, apart from one or more from the yard.
spec fn uses_spares(farm: Board, row: Size, set: BladeSet) -> Bool {
  would_pass(farm, row, set)
    and (any position: Position { farm.blades[set.at(position)].planned is :yard })
    and every position: Position {
      from = farm.blades[set.at(position)].planned
      from is :yard or from == farm.turbines[row].place(position)
    }
}

// Whether the set has the rotor's own blades, apart from these, which come from `source`.
spec fn replaces(
  farm: Board,
  row: Size,
  set: BladeSet,
  replaced: [Position],
  source: Place,
) -> Bool {
  would_pass(farm, row, set) and every position: Position {
    from = farm.blades[set.at(position)].planned
    from == if replaced.has(position) { source } else { farm.turbines[row].place(position) }
  }
}

// Whether it's a swap or a chain that brings the other rotor's blade from `theirs` to this
// position.
spec fn is_trade(farm: Board, fix: Fix, position: Position, theirs: Position) -> Bool {
  there = fix.there else return false
  own = farm.turbines.get(fix.here.row) else return false
  other = farm.turbines.get(there.row) else return false
  in_return: Place = if fix.kind is :swap { own.place(position) } else { :yard }
  fix.kind is not :spares
    and there.row != fix.here.row
    and replaces(farm, fix.here.row, fix.here.set, [position], other.place(theirs))
    and replaces(farm, there.row, there.set, [theirs], in_return)
}

// Whether its blades make a fix of its kind for this rotor, whatever figures it gives.
pub spec fn is_fix(farm: Board, row: Size, fix: Fix) -> Bool {
  opaque
  fix.here.row == row
    and if fix.kind is :spares {
      fix.there is none and uses_spares(farm, row, fix.here.set)
    } else {
      any position: Position {
        any theirs: Position { is_trade(farm, fix, position, theirs) }
      }
    }
}

pub spec fn has_fix(farm: Board, row: Size) -> Bool {
  any fix: Fix { is_fix(farm, row, fix) }
}

// It's a fix, and its figures are those of its blades.
pub spec fn is_true_fix(farm: Board, row: Size, fix: Fix) -> Bool {
  opaque
  is_fix(farm, row, fix)
    and is_sound(farm, fix.here)
    and if fix.there is some(there) { is_sound(farm, there) } else { true }
}

// The positions that spares can fill, in the order that settles ties.
const spare_positions: List<List<Position>> = [
  [:a],
  [:b],
  [:c],
  [:a, :b],
  [:a, :c],
  [:b, :c],
  [:a, :b, :c],
]

// Returns one fix for each kind and choice of positions that has any, in the order that settles
// ties.
pub fn find(indexed: IndexedBoard, row: Size) -> List<Fix> {
  // **Only fixes.**
  claim every fix in result { is_true_fix(indexed.farm, row, fix) }

  // **None overlooked.** It only finds nothing if no choice of blades makes a fix.
  claim if result.is_empty() { not has_fix(indexed.farm, row) }

  var found = with_spares(indexed, row)
  for position in Position.all { found.append(trades_at(indexed, row, position)) }
  found
}

fn with_spares(indexed: IndexedBoard, row: Size) -> List<Fix> {
  claim every fix in result { is_true_fix(indexed.farm, row, fix) }
  claim if result.is_empty() {
    every set: BladeSet { not uses_spares(indexed.farm, row, set) }
  }

  var found = List<Fix>()
  for positions in spare_positions {
    invariant every fix in found { is_true_fix(indexed.farm, row, fix) }

    here = refill(indexed, row, positions, :yard) else continue
    found.push(Fix { kind: :spares, here })
  }

  found
}

fn trades_at(indexed: IndexedBoard, row: Size, position: Position) -> List<Fix> {
  claim every fix in result { is_true_fix(indexed.farm, row, fix) }
  claim if result.is_empty() {
    has_no_trade_before(indexed.farm, row, position, indexed.farm.turbines.size)
  }

  var found = List<Fix>()
  for other in 0..indexed.farm.turbines.size {
    invariant if found.is_empty() { has_no_trade_before(indexed.farm, row, position, other) }

    if other == row { continue }
    for theirs in Position.all { found.append(trades(indexed, row, position, other, theirs)) }
  }

  found
}

spec fn has_no_trade_before(farm: Board, row: Size, position: Position, end: Int) -> Bool {
  every fix: Fix {
    every theirs: Position {
      not (fix.here.row == row
        and fix.there is some(there)
        and there.row < end
        and is_trade(farm, fix, position, theirs))
    }
  }
}

// The swap and the chain that bring the other rotor's blade from `theirs` to this position.
fn trades(
  indexed: IndexedBoard,
  row: Size,
  position: Position,
  other: Size,
  theirs: Position,
) -> List<Fix> {
  require other != row

  claim every fix in result { is_true_fix(indexed.farm, row, fix) }
  claim if result.is_empty() {
    every fix: Fix {
      not (fix.here.row == row
        and fix.there?.row == other
        and is_trade(indexed.farm, fix, position, theirs))
    }
  }

  turbines = indexed.farm.turbines
  here = refill(indexed, row, [position], turbines[other].place(theirs)) else return []
  var found = List<Fix>()
  if refill(indexed, other, [theirs], turbines[row].place(position)) is some(there) {
    fix = Fix { kind: :swap, here, there }
    prove is_trade(indexed.farm, fix, position, theirs)
    prove is_true_fix(indexed.farm, row, fix)
    found.push(fix)
  }

  if refill(indexed, other, [theirs], :yard) is some(there) {
    fix = Fix { kind: :chain, here, there }
    prove is_trade(indexed.farm, fix, position, theirs)
    found.push(fix)
  }

  found
}

// Fills these positions from `source`, and leaves the rotor's other blades where they are.
fn refill(indexed: IndexedBoard, row: Size, positions: [Position], source: Place) -> Refit? {
  claim if result is some(best) {
    best.row == row
      and is_sound(indexed.farm, best)
      and replaces(indexed.farm, row, best.set, positions, source)
  } else {
    every set: BladeSet { not replaces(indexed.farm, row, set, positions, source) }
  }

  turbine = indexed.farm.turbines[row]
  indexed.best_refit(row, Sources {
    a: if positions.has(:a) { source } else { turbine.place(:a) },
    b: if positions.has(:b) { source } else { turbine.place(:b) },
    c: if positions.has(:c) { source } else { turbine.place(:c) },
  })
}

// Only the plan has changed. It lets no blade out of the repair shop, and only sends one there that
// is there now.
pub spec fn changes_only_plan(before: Board, after: Board) -> Bool {
  after.turbines == before.turbines
    and after.blades.size == before.blades.size
    and board.keeps_shop_blades(before, after, none)
    and every i, blade in before.blades {
      after.blades[i] == Blade { ..blade, planned: after.blades[i].planned }
        and if after.blades[i].planned is :shop {
          blade.planned is :shop or blade.now is :shop
        } else {
          blade.planned is not :shop
        }
    }
}

// Whether the rotor has the same blades in the same positions.
spec fn is_left_alone(before: Board, after: Board, turbine: Turbine) -> Bool {
  after.blades.size == before.blades.size and every i, blade in before.blades {
    blade.planned == after.blades[i].planned
      or not (blade.planned.is_on(turbine) or after.blades[i].planned.is_on(turbine))
  }
}

// No blade has really moved, and each rotor that has changed, or that passed before, passes.
pub spec fn does_no_harm(before: Board, after: Board) -> Bool {
  opaque
  changes_only_plan(before, after) and every row, turbine in before.turbines {
    is_passing(after, row)
      or (is_left_alone(before, after, turbine) and not is_passing(before, row))
  }
}

// Whether the board judges that rotor to pass, with just that imbalance.
pub spec fn bears_out(farm: Board, refit: Refit) -> Bool {
  farm.turbines.get(refit.row) is some(turbine)
    and balance.judge(farm, turbine)
      == balance.Rotor { verdict: :passes, imbalance: refit.imbalance }
}

// In a swap, this rotor's old blade passes through the yard or the shop on its way to the other.
pub fn Fix.applied_to(self, farm: Board) -> Board {
  // **No harm.**
  claim if is_true_fix(farm, @here.row, self) { does_no_harm(farm, result) }

  // **True imbalances.**
  claim if is_true_fix(farm, @here.row, self) {
    bears_out(result, @here) and if @there is some(there) { bears_out(result, there) }
  }

  var after = copy farm
  after.refit(@here.row, @here.set)
  if @there is some(there) { after.refit(there.row, there.set) }
  prove if is_true_fix(farm, @here.row, self) { is_applied(farm, after, self) } by {
    is_self_contained(farm, self)
  }

  prove if is_true_fix(farm, @here.row, self) {
    does_no_harm(farm, after)
      and bears_out(after, @here)
      and if @there is some(there) { bears_out(after, there) }
  } by {
    applying_is_harmless(farm, after, self)
  }

  after
}

// The positions on the fixed rotor that get another blade.
pub fn Fix.positions(self, farm: Board) -> List<Position> {
  turbine = farm.turbines[@here.row]
  Position.all.filter(
    position => farm.blades[@here.set.at(position)].planned != turbine.place(position)
  )
}

// The blades whose plan it changes, with their new places.
pub fn Fix.moved_blades(self, farm: Board) -> List<Blade> {
  var moved = List<Blade>()
  for index, blade in @applied_to(farm).blades {
    if blade.planned != farm.blades[index].planned { moved.push(blade) }
  }

  moved
}
