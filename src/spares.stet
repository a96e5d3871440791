// Ranks the yard's blades for one position on a rotor.
part proofs/spares

import ./balance { Rotor, static_moment }
import ./board { Blade, Board, Place, Position, Turbine }

// `rotor` is how the rotor would come out with this blade. If it has other gaps, that assumes the
// best spares for those too, which are the `partners`. Blades are indexes into the board's.
pub data Spare { blade: Size, rotor: Rotor, partners: List<Size> }

spec fn is_spare(blade: Blade, turbine: Turbine) -> Bool {
  blade.planned is :yard and blade.blade_type == turbine.blade_type
}

// Whether the plan puts this blade in one of the rotor's other two positions.
spec fn stays(blade: Blade, turbine: Turbine, position: Position) -> Bool {
  blade.planned is :rotor(slot) and slot.turbine == turbine.name and slot.position != position
}

// Whether this blade could fill another gap. The one in this position could, since choosing a spare
// sends it to the yard, unless it's now in the shop.
spec fn is_free(blade: Blade, turbine: Turbine, position: Position) -> Bool {
  is_spare(blade, turbine)
    or (blade.blade_type == turbine.blade_type
      and blade.now is not :shop
      and blade.planned is :rotor(slot)
      and slot.turbine == turbine.name
      and slot.position == position)
}

// Whether `second` and `third` could complete the rotor once `first` is in this position. They
// include every blade that stays, and are otherwise free.
spec fn is_full_set(
  blades: [Blade],
  turbine: Turbine,
  position: Position,
  first: Int,
  second: Int,
  third: Int,
) -> Bool {
  first != second and first != third and second != third and every index, blade in blades {
    if index == second or index == third {
      stays(blade, turbine, position) or is_free(blade, turbine, position)
    } else {
      not stays(blade, turbine, position)
    }
  }
}

// Its imbalance and verdict are those of a full set, whose other free blades are its partners.
spec fn has_true_figures(
  spare: Spare,
  blades: [Blade],
  turbine: Turbine,
  position: Position,
) -> Bool {
  opaque
  if spare.rotor == balance.incomplete { return spare.partners.size == 0 }
  a = blades.get(spare.blade) else return false
  any second, b in blades {
    any third, c in blades {
      is_full_set(blades, turbine, position, spare.blade, second, third)
        and balance.describes(spare.rotor, turbine, a, b, c)
        and spare.partners.size
          == Int(is_free(b, turbine, position)) + Int(is_free(c, turbine, position))
        and (not is_free(b, turbine, position) or spare.partners.has(second))
        and (not is_free(c, turbine, position) or spare.partners.has(third))
    }
  }
}

spec fn moment_at(blades: [Blade], index: Int) -> Int {
  opaque

  claim result >= 0

  if blades.get(index) is some(blade) { balance.moment_of(blade) } else { 0 }
}

// Whether these three blades would show less imbalance than that rotor. Any three beat one that's
// incomplete.
spec fn beats(blades: [Blade], first: Int, second: Int, third: Int, rotor: Rotor) -> Bool {
  opaque
  shown = rotor.imbalance else return true
  (a, b, c) = (moment_at(blades, first), moment_at(blades, second), moment_at(blades, third))
  balance.is_within(a, b, c, shown.units - 1)
}

// Whether no way to complete the rotor around `first` does better than this.
spec fn is_unbeaten(
  rotor: Rotor,
  blades: [Blade],
  turbine: Turbine,
  position: Position,
  first: Int,
) -> Bool {
  opaque
  every second in 0..blades.size {
    every third in 0..blades.size {
      not is_full_set(blades, turbine, position, first, second, third)
        or not beats(blades, first, second, third, rotor)
    }
  }
}

pub fn rank(farm: Board, turbine: Turbine, position: Position) -> List<Spare> {
  // **The right blades.** It offers every yard blade of the turbine's type, and no other.
  claim every spare in result {
    spare.blade < farm.blades.size and is_spare(farm.blades[spare.blade], turbine)
  }

  claim every index, blade in farm.blades {
    if is_spare(blade, turbine) {
      any spare in result { spare.blade == index }
    }
  }

  // **No blade twice.** No spare is listed twice, or is its own partner.
  claim result.all_distinct(spare => spare.blade)
  claim every spare in result { not spare.partners.has(spare.blade) }

  // **True figures.**
  claim every spare in result { has_true_figures(spare, farm.blades, turbine, position) }

  // **Best partners.** No others would give a spare a lower figure, and it only has none if the
  // rotor can't be completed.
  claim every spare in result {
    is_unbeaten(spare.rotor, farm.blades, turbine, position, spare.blade)
  }

  // **Best first.**
  claim every i, better in result {
    every j, worse in result {
      if i < j and better.rotor.imbalance is some(low) and worse.rotor.imbalance is some(high) {
        low <= high
      }
    }
  }

  // **None passed over.** However the rotor is completed, no spare beats one that's ranked above
  // it.
  claim every i, higher in result {
    every j, lower in result {
      if i < j {
        is_unbeaten(higher.rotor, farm.blades, turbine, position, lower.blade)
      }
    }
  }

  // **Ties.** Of spares with one figure, the one that hangs there is first, then those on the
  // ground.
  claim every i, higher in result {
    every j, lower in result {
      if i < j and higher.rotor.imbalance == lower.rotor.imbalance {
        (first, later) = (farm.blades[higher.blade].now, farm.blades[lower.blade].now)
        later != turbine.place(position)
          and (first == turbine.place(position) or first is not :rotor(_) or later is :rotor(_))
      }
    }
  }

  mounted = staying_blades(farm, turbine, position)
  pool = free_blades(farm.blades, turbine, position)
    .sorted_by(index => static_moment(farm.blades[index]))
  matcher = Matcher { blades: farm.blades, turbine, position, mounted, pool }
  offered = pool.filter(index => farm.blades[index].planned is :yard)
  spares = offered.map(blade => matcher.best_set(blade))
  spares.sorted_by(spare => {
    (shortfall(spare.rotor), handling(farm.blades[spare.blade], turbine.place(position)))
  })
}

fn staying_blades(farm: Board, turbine: Turbine, position: Position) -> List<Size> {
  claim result.size <= 2 and result.all_distinct(index => index)
  claim every index in result { index < farm.blades.size }
  claim every index, blade in farm.blades { result.has(index) == stays(blade, turbine, position) }

  others = Position.all.filter(other => other != position)
  others.filter_map(other => farm.find_planned(turbine.place(other)))
}

fn free_blades(blades: [Blade], turbine: Turbine, position: Position) -> List<Size> {
  claim result.all_distinct(index => index)
  claim every index in result {
    index < blades.size and is_free(blades[index], turbine, position)
  }

  claim every index, blade in blades {
    if is_free(blade, turbine, position) { result.has(index) }
  }

  target = turbine.place(position)
  var found = List<Size>()
  for index, blade in blades {
    is_freed = blade.planned == target and blade.pushed_to(:yard) is :yard
    if (blade.planned is :yard or is_freed) and balance.suits(blade, turbine) { found.push(index) }
  }

  found
}

// A rotor that can't be completed comes last.
fn shortfall(rotor: Rotor) -> Int {
  if rotor.imbalance is some(net) { net.units } else { Int.max_value() }
}

// How much handling this blade needs to reach that position, which breaks a tie. One that already
// hangs there needs no lift, and one on the ground doesn't have to wait for another turbine.
pub fn handling(blade: Blade, target: Place) -> Int {
  if blade.now == target { 0 } else if blade.now is :rotor(_) { 2 } else { 1 }
}

// `mounted` has the rotor's other blades, and `pool` has the free ones in order of static moment.
type Matcher {
  blades: [Blade],
  turbine: read Turbine,
  position: Position,
  mounted: [Size],
  pool: [Size],
}
  claim @mounted.size <= 2 and @mounted.all_distinct(index => index)
  claim every index in @mounted { index < @blades.size }
  claim every index, blade in @blades { @mounted.has(index) == stays(blade, @turbine, @position) }
  claim @pool.all_distinct(index => index) and is_in_order(@blades, @pool)
  claim every index in @pool { index < @blades.size }
  claim every index, blade in @blades { @pool.has(index) == is_free(blade, @turbine, @position) }

fn Matcher.best_set(self, blade: Size) -> Spare {
  proved require @pool.has(blade)

  claim result.blade == blade and not result.partners.has(blade)
  claim has_true_figures(result, @blades, @turbine, @position)
  claim is_unbeaten(result.rotor, @blades, @turbine, @position, blade)
  claim result.rotor.imbalance is none or shortfall(result.rotor) < Int.max_value()

  var best = Spare { blade, rotor: balance.incomplete, partners: [] }
  likely = @likely_partners(blade)
  for at, partners in likely {
    invariant every done in 0..at {
      not beats_with(@blades, blade, likely[done] + @mounted, best.rotor)
    }

    invariant best.blade == blade and not best.partners.has(blade)
    invariant has_true_figures(best, @blades, @turbine, @position)

    set = ([blade] + partners + @mounted).map(index => copy @blades[index])
    rotor = balance.judge_set(@turbine, set[0], set[1], set[2])
    spec indexes = [blade] + partners + @mounted
    prove is_full_set(@blades, @turbine, @position, blade, indexes[1], indexes[2])
    prove balance.describes(
      rotor,
      @turbine,
      @blades[blade],
      @blades[indexes[1]],
      @blades[indexes[2]],
    )
    prove not beats_with(@blades, blade, partners + @mounted, rotor)
    prove shortfall(rotor) < Int.max_value()
    prove if shortfall(rotor) >= shortfall(best.rotor) {
      not beats_with(@blades, blade, partners + @mounted, best.rotor)
    }

    if shortfall(rotor) < shortfall(best.rotor) { best = Spare { blade, rotor, partners } }
  }

  best
}

// Returns a few ways to fill the rotor's other gaps, of which one is the best. A third blade does
// best when it's nearest to the mean of the other two, and two more when they're nearest to the
// first.
fn Matcher.likely_partners(self, blade: Size) -> List<List<Size>> {
  claim every partners in result {
    partners.size + @mounted.size == 2
      and partners.all_distinct(index => index)
      and every index in partners { index != blade and @pool.has(index) }
  }

  claim every rotor: Rotor {
    is_unbeaten(rotor, @blades, @turbine, @position, blade)
      or any partners in result { beats_with(@blades, blade, partners + @mounted, rotor) }
  }

  moment = static_moment(@blades[blade])
  match @mounted {
    [] => {
      near = @nearest(moment, blade)
      pairs = List.filled_by(max(near.size - 1, 0), at => copy near[at..at + 2])
      prove every rotor: Rotor {
        is_unbeaten(rotor, @blades, @turbine, @position, blade)
          or any partners in pairs { beats_with(@blades, blade, partners + @mounted, rotor) }
      } by {
        two_gaps(self, near, blade, rotor)
        prove every at in 1..near.size {
          beats(@blades, blade, near[at - 1], near[at], rotor)
            == beats_with(@blades, blade, pairs[at - 1] + @mounted, rotor)
        }
      }

      pairs
    }
    [other] => {
      near = @nearest((moment + static_moment(@blades[other])) / 2, blade)
      prove every rotor: Rotor {
        is_unbeaten(rotor, @blades, @turbine, @position, blade)
          or any index in near { beats(@blades, blade, index, other, rotor) }
      } by {
        one_gap(self, near, blade, rotor)
      }

      near.map(third => [third])
    }
    else => [[]]
  }
}

// Returns, in order, the spares around this moment, with at least two on each side if there are
// any.
fn Matcher.nearest(self, moment: Int, except: Size) -> List<Size> {
  claim result.all_distinct(index => index)
  claim every index in result { index != except and @pool.has(index) }
  claim is_in_order(@blades, result)
  claim every index in @pool { index == except or covers(@blades, result, moment, index) }

  middle = @pool.partition_point(index => static_moment(@blades[index]) < moment)
  prove every at, index in @pool { (at < middle) == (moment_at(@blades, index) < moment) }
  around = @pool[..middle].last_items(3) + @pool[middle..].first_items(3)
  near = around.filter(index => index != except)
  proof covers_the_pool(@blades, @pool, near, moment, middle, except)
  near
}
