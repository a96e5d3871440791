// Ranks the yard's blades for one position on a rotor.
import ./balance { Rotor, static_moment }
import ./board { Blade, Board, Place, Position, Turbine }

// `rotor` is how the rotor would come out with this blade. If it has other gaps, that assumes the
// best spares for those too, which are the `partners`. Blades are indexes into the board's.
pub data Spare { blade: Size, rotor: Rotor, partners: List<Size> }

spec fn is_spare(blade: Blade, turbine: Turbine) -> Bool {
  blade.planned is :yard and blade.blade_type == turbine.blade_type
}

pub fn rank(farm: Board, turbine: Turbine, position: Position) -> List<Spare> {
  // **The right blades.** It offers every yard blade of the turbine's type, and no other.
  claim every spare in result {
    spare.blade < farm.blades.size and is_spare(farm.blades[spare.blade], turbine)
  }

  claim every index, blade in farm.blades {
    if is_spare(blade, turbine) {
      any spare in result { spare.blade == index }
    }
  }

  // **Best first.**
  claim every i, better in result {
    every j, worse in result {
      if i < j and better.rotor.imbalance is some(low) and worse.rotor.imbalance is some(high) {
        low <= high
      }
    }
  }

  others = Position.all.filter(other => other != position)
  mounted = others.filter_map(other => farm.find_planned(turbine.place(other)))
  pool = spare_blades(farm.blades, turbine).sorted_by(index => static_moment(farm.blades[index]))
  matcher = Matcher { blades: farm.blades, turbine, mounted, pool }
  spares = pool.map(blade => matcher.best_set(blade))
  spares.sorted_by(spare => {
    (shortfall(spare.rotor), effort(farm.blades[spare.blade], turbine.place(position)))
  })
}

fn spare_blades(blades: [Blade], turbine: Turbine) -> List<Size> {
  claim every index in result { index < blades.size and is_spare(blades[index], turbine) }
  claim every index, blade in blades {
    if is_spare(blade, turbine) { result.has(index) }
  }

  var found = List<Size>()
  for index, blade in blades {
    if blade.planned is :yard and balance.suits(blade, turbine) { found.push(index) }
  }

  found
}

// A rotor that can't be completed comes last.
fn shortfall(rotor: Rotor) -> Int {
  if rotor.imbalance is some(net) { net.units } else { Int.max_value() }
}

// Breaks a tie. A blade that already hangs there needs no lift, and one on the ground doesn't have
// to wait for another turbine.
fn effort(blade: Blade, target: Place) -> Int {
  if blade.now == target { 0 } else if blade.now is :rotor(_) { 2 } else { 1 }
}

// `mounted` has the rotor's other blades, and `pool` has the spares in order of static moment.
type Matcher { blades: [Blade], turbine: read Turbine, mounted: [Size], pool: [Size] }

fn Matcher.best_set(self, blade: Size) -> Spare {
  claim result.blade == blade

  var best = Spare { blade, rotor: balance.incomplete, partners: [] }
  for partners in @likely_partners(blade) {
    set = ([blade] + partners + @mounted).map(index => copy @blades[index])
    rotor = balance.judge_set(@turbine, set[0], set[1], set[2])
    if shortfall(rotor) < shortfall(best.rotor) { best = Spare { blade, rotor, partners } }
  }

  best
}

// Returns a few ways to fill the rotor's other gaps, of which one is the best. A third blade does
// best when it's nearest to the mean of the other two, and two more when they're nearest to the
// first.
fn Matcher.likely_partners(self, blade: Size) -> List<List<Size>> {
  moment = static_moment(@blades[blade])
  match @mounted {
    [] => {
      near = @nearest(moment, blade)
      List.filled_by(max(near.size - 1, 0), at => copy near[at..at + 2])
    }
    [other] => @nearest((moment + static_moment(@blades[other])) / 2, blade).map(third => [third])
    else => [[]]
  }
}

// Returns, in order, the spares around this moment, with at least two on each side if there are
// any.
fn Matcher.nearest(self, moment: Int, except: Size) -> List<Size> {
  middle = @pool.partition_point(index => static_moment(@blades[index]) < moment)
  (@pool[..middle].last_items(3) + @pool[middle..].first_items(3)).filter(index => index != except)
}
