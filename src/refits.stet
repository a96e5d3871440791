// Chooses the best three blades for one rotor, given the place that each is to come from.
import ./balance { moment_of, static_moment }
import ./board { Blade, BladeSet, Board, Place, Position }
import ./spares
import ./units { KilogramMetres }

// The blades that the turbine in this row is to have, and the imbalance that they leave.
pub data Refit { row: Size, set: BladeSet, imbalance: KilogramMetres }

// For each position, where the plan has the blade that's to fill it.
pub data Sources { a: Place, b: Place, c: Place }

// Whether these are three different blades with which the turbine in this row would pass.
pub spec fn would_pass(farm: Board, row: Size, set: BladeSet) -> Bool {
  row < farm.turbines.size
    and set.is_among(farm.blades.size)
    and balance.is_good_set(
      farm.turbines[row],
      farm.blades[set.a],
      farm.blades[set.b],
      farm.blades[set.c],
    )
}

pub spec fn is_within(farm: Board, set: BladeSet, tenths: Int) -> Bool {
  set.is_among(farm.blades.size)
    and balance.is_within(
      moment_of(farm.blades[set.a]),
      moment_of(farm.blades[set.b]),
      moment_of(farm.blades[set.c]),
      tenths,
    )
}

// The rotor would pass, and show this imbalance.
pub spec fn is_sound(farm: Board, refit: Refit) -> Bool {
  would_pass(farm, refit.row, refit.set)
    and is_within(farm, refit.set, refit.imbalance.units)
    and not is_within(farm, refit.set, refit.imbalance.units - 1)
}

pub spec fn comes_from(farm: Board, set: BladeSet, sources: Sources) -> Bool {
  set.is_among(farm.blades.size)
    and farm.blades[set.a].planned == sources.a
    and farm.blades[set.b].planned == sources.b
    and farm.blades[set.c].planned == sources.c
}

// A board, with the indexes of the blades that its plan has in each place.
pub type Stock { pub readonly farm: Board, by_place: Map<Place, List<Size>> }
  claim every place, listed in @by_place {
    every index in listed {
      index < @farm.blades.size and @farm.blades[index].planned == place
    }
  }
  claim every index, blade in @farm.blades {
    @by_place.get(blade.planned) is some(listed) and listed.has(index)
  }

pub fn Stock.new(take farm: Board) -> Stock {
  claim result.farm == old farm

  var by_place = Map<Place, List<Size>>()
  for index, blade in farm.blades { by_place.get_or_insert(blade.planned, []).push(index) }
  Stock { farm, by_place }
}

// A blade that could fill one position.
data Candidate { index: Size, moment: balance.StaticMoment, effort: Int }

fn Stock.candidates(self, row: Size, position: Position, source: Place) -> List<Candidate> {
  turbine = @farm.turbines[row]
  target = turbine.place(position)
  listed = @by_place.get(source) else return []
  listed.filter(index => balance.suits(@farm.blades[index], turbine)).map(index => {
    blade = @farm.blades[index]
    Candidate { index, moment: static_moment(blade), effort: spares.effort(blade, target) }
  })
}

// Of sets with one figure, this takes the one with the least effort. So a blade that hangs in one
// of the positions that it could fill keeps it.
pub fn Stock.best_refit(self, row: Size, sources: Sources) -> Refit? {
  claim if result is some(best) {
    best.row == row and is_sound(@farm, best) and comes_from(@farm, best.set, sources)
  }

  // **None better.** If any blades from those places would pass, it has some with as low a figure.
  claim every set: BladeSet {
    if would_pass(@farm, row, set) and comes_from(@farm, set, sources) {
      result is some(best) and not is_within(@farm, set, best.imbalance.units - 1)
    }
  }

  best = try closest_set(
    @candidates(row, :a, sources.a),
    @candidates(row, :b, sources.b),
    @candidates(row, :c, sources.c),
    @farm.turbines[row].tolerance,
  )
  Refit {
    row,
    set: BladeSet { a: best.a.index, b: best.b.index, c: best.c.index },
    imbalance: best.imbalance,
  }
}

data Choice { a: Candidate, b: Candidate, c: Candidate, imbalance: KilogramMetres }

fn closest_set(
  for_a: [Candidate],
  for_b: [Candidate],
  for_c: [Candidate],
  tolerance: KilogramMetres,
) -> Choice? {
  var best: Choice? = none, limit = tolerance, least_effort = Int.max_value()
  for a in for_a {
    for b in for_b {
      if a.index == b.index or not balance.could_match(a.moment, b.moment, limit.units) { continue }
      for c in for_c {
        if c.index == a.index or c.index == b.index { continue }
        effort = a.effort + b.effort + c.effort
        needed = if best is none or effort < least_effort { limit.units } else { limit.units - 1 }
        if not balance.is_balanced(a.moment, b.moment, c.moment, needed) { continue }
        (limit, least_effort) = (balance.imbalance(a.moment, b.moment, c.moment), effort)
        best = Choice { a, b, c, imbalance: limit }
      }
    }
  }

  best
}
