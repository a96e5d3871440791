// Chooses the best three blades for one rotor, given the place that each is to come from.
import ./balance { moment_of, static_moment }
import ./board { Blade, BladeSet, Board, Place, Position }
import ./spares
import ./units { KilogramMetres, Tolerance }

// The blades that the turbine in this row is to have, and the imbalance that they leave.
pub data Refit { row: Size, set: BladeSet, imbalance: KilogramMetres }

// For each position, where the plan has the blade that's to fill it.
pub data Sources { a: Place, b: Place, c: Place }

// Whether these are three different blades with which the turbine in this row would pass.
pub spec fn would_pass(farm: Board, row: Size, set: BladeSet) -> Bool {
  row < farm.turbines.size
    and set.is_among(farm.blades.size)
    and balance.is_good_set(
      farm.turbines[row],
      farm.blades[set.a],
      farm.blades[set.b],
      farm.blades[set.c],
    )
}

pub spec fn is_within(farm: Board, set: BladeSet, tenths: Int) -> Bool {
  set.is_among(farm.blades.size)
    and balance.is_within(
      moment_of(farm.blades[set.a]),
      moment_of(farm.blades[set.b]),
      moment_of(farm.blades[set.c]),
      tenths,
    )
}

// The rotor would pass, and show this imbalance.
pub spec fn is_sound(farm: Board, refit: Refit) -> Bool {
  would_pass(farm, refit.row, refit.set)
    and is_within(farm, refit.set, refit.imbalance.units)
    and not is_within(farm, refit.set, refit.imbalance.units - 1)
}

pub spec fn comes_from(farm: Board, set: BladeSet, sources: Sources) -> Bool {
  set.is_among(farm.blades.size)
    and farm.blades[set.a].planned == sources.a
    and farm.blades[set.b].planned == sources.b
    and farm.blades[set.c].planned == sources.c
}

// A board, with the indexes of the blades that its plan has in each place.
pub type IndexedBoard { pub readonly farm: Board, by_place: Map<Place, List<Size>> }
  claim every place, listed in @by_place {
    every index in listed {
      index < @farm.blades.size and @farm.blades[index].planned == place
    }
  }
  claim every index, blade in @farm.blades {
    @by_place.get(blade.planned) is some(listed) and listed.has(index)
  }

pub fn IndexedBoard.new(take farm: Board) -> IndexedBoard {
  claim result.farm == old farm

  var by_place = Map<Place, List<Size>>()
  for index, blade in farm.blades { by_place.get_or_insert(blade.planned, []).push(index) }
  IndexedBoard { farm, by_place }
}

// A blade that could fill one position.
data Candidate { index: Size, moment: balance.StaticMoment, handling: Int }

fn IndexedBoard.candidates(self, row: Size, position: Position, source: Place) -> List<Candidate> {
  claim row < @farm.turbines.size
  claim every each in result {
    each.index < @farm.blades.size
      and @farm.blades[each.index].planned == source
      and balance.suits(@farm.blades[each.index], @farm.turbines[row])
      and each.moment == moment_of(@farm.blades[each.index])
  }

  claim every index, blade in @farm.blades {
    if blade.planned == source and balance.suits(blade, @farm.turbines[row]) {
      any each in result { each.index == index }
    }
  }

  turbine = @farm.turbines[row]
  target = turbine.place(position)
  listed = @by_place.get(source) else return []
  listed.filter(index => balance.suits(@farm.blades[index], turbine)).map(index => {
    blade = @farm.blades[index]
    Candidate { index, moment: static_moment(blade), handling: spares.handling(blade, target) }
  })
}

// Of sets with one figure, this takes the one with the least handling. So a blade that hangs in one
// of the positions that it could fill keeps it.
pub fn IndexedBoard.best_refit(self, row: Size, sources: Sources) -> Refit? {
  claim if result is some(best) {
    best.row == row and is_sound(@farm, best) and comes_from(@farm, best.set, sources)
  }

  // **None better.** If any blades from those places would pass, it has some with as low a figure.
  claim every set: BladeSet {
    if would_pass(@farm, row, set) and comes_from(@farm, set, sources) {
      result is some(best) and not is_within(@farm, set, best.imbalance.units - 1)
    }
  }

  best = try closest_set(
    @candidates(row, :a, sources.a),
    @candidates(row, :b, sources.b),
    @candidates(row, :c, sources.c),
    @farm.turbines[row].tolerance,
  )
  Refit {
    row,
    set: BladeSet { a: best.a.index, b: best.b.index, c: best.c.index },
    imbalance: best.imbalance,
  }
}

data Choice { a: Candidate, b: Candidate, c: Candidate, imbalance: KilogramMetres }

// Whether these are three different blades, within that many tenths of a kg·m.
spec fn can_reach(a: Candidate, b: Candidate, c: Candidate, tenths: Int) -> Bool {
  opaque
  a.index != b.index
    and a.index != c.index
    and b.index != c.index
    and balance.is_within(a.moment, b.moment, c.moment, tenths)
}

// The figure that another set would have to reach, to do better than the best so far.
spec fn to_beat(best: Choice?, tolerance: Tolerance) -> Int {
  if best is some(found) { found.imbalance.units - 1 } else { tolerance.units }
}

spec fn is_true_choice(
  best: Choice?,
  for_a: [Candidate],
  for_b: [Candidate],
  for_c: [Candidate],
  tolerance: Tolerance,
) -> Bool {
  found = best else return true
  for_a.has(found.a)
    and for_b.has(found.b)
    and for_c.has(found.c)
    and found.imbalance <= tolerance
    and can_reach(found.a, found.b, found.c, found.imbalance.units)
    and not can_reach(found.a, found.b, found.c, found.imbalance.units - 1)
}

proof fn reaches_more(a: Candidate, b: Candidate, c: Candidate, low: Int, high: Int) {
  about can_reach(a, b, c, low), can_reach(a, b, c, high)
  claim if low <= high and can_reach(a, b, c, low) { can_reach(a, b, c, high) }
}

fn closest_set(
  for_a: [Candidate],
  for_b: [Candidate],
  for_c: [Candidate],
  tolerance: Tolerance,
) -> Choice? {
  claim is_true_choice(result, for_a, for_b, for_c, tolerance)
  claim every a in for_a {
    every b in for_b {
      every c in for_c { not can_reach(a, b, c, to_beat(result, tolerance)) }
    }
  }

  var best: Choice? = none
  for a in for_a {
    spec before_a = to_beat(best, tolerance)
    for j, b in for_b {
      invariant to_beat(best, tolerance) <= before_a

      // No blade that's been tried or skipped at B can make a better set with this one at A.
      invariant every done in 0..j {
        every c in for_c { not can_reach(a, for_b[done], c, to_beat(best, tolerance)) }
      }

      limit = best?.imbalance else tolerance
      if a.index == b.index or not balance.could_match(a.moment, b.moment, limit.units) { continue }

      spec before_b = to_beat(best, tolerance)
      for k, c in for_c {
        invariant to_beat(best, tolerance) <= before_b

        // Nor can any that's been tried at C, with these two.
        invariant every done in 0..k { not can_reach(a, b, for_c[done], to_beat(best, tolerance)) }

        if improvement(best, a, b, c, tolerance) is some(better) { best = better }
      }
    }
  }

  best
}

// Returns these three if they pass, and have a lower figure than the best, or the same for less
// handling.
fn improvement(
  best: Choice?,
  a: Candidate,
  b: Candidate,
  c: Candidate,
  tolerance: Tolerance,
) -> Choice? {
  claim if result is some(better) {
    better.a == a
      and better.b == b
      and better.c == c
      and better.imbalance <= (best?.imbalance else tolerance)
      and can_reach(a, b, c, better.imbalance.units)
      and not can_reach(a, b, c, better.imbalance.units - 1)
  } else {
    not can_reach(a, b, c, to_beat(best, tolerance))
  }

  if a.index == b.index or a.index == c.index or b.index == c.index { return none }
  needed = if best is some(found) {
    is_easier =
      a.handling + b.handling + c.handling < found.a.handling + found.b.handling + found.c.handling
    if is_easier { found.imbalance.units } else { found.imbalance.units - 1 }
  } else {
    tolerance.units
  }

  if not balance.is_balanced(a.moment, b.moment, c.moment, needed) { return none }
  Choice { a, b, c, imbalance: balance.imbalance(a.moment, b.moment, c.moment) }
}
