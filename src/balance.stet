// The imbalance of a rotor, and whether it passes.
//
// Three blades with static moments a, b and c, set 120° apart, leave a net moment whose square is
// a² + b² + c² - ab - bc - ca. It's all worked out in whole numbers, so no rounding can pass a
// rotor.
import ./board { Blade, Board, Position, Turbine }
import ./units { KilogramMetres }

// A blade's mass times its balance point, in ten-thousandths of a kg·m.
pub type StaticMoment = Int where 0 <= it <= 10_000_000_000_000

// How many of those make the 0.1 kg·m to which tolerances and imbalances are given.
const step = 1000

pub table Verdict | label: Str {
  passes          | "passes"
  incomplete      | "incomplete"
  wrong_type      | "wrong type"
  over_tolerance  | "over limit"
}

// Only a rotor with three blades has an imbalance.
pub data Rotor { verdict: Verdict, imbalance: KilogramMetres? }

pub const incomplete = Rotor { verdict: :incomplete, imbalance: none }

pub fn static_moment(blade: Blade) -> StaticMoment { blade.mass.units * blade.balance_point.units }

// The static moment to the nearest 0.1 kg·m, for showing.
pub fn rounded_moment(blade: Blade) -> KilogramMetres {
  KilogramMetres.units((static_moment(blade) + step / 2) / step)
}

// Adds the three moments as vectors, with the first along the x axis, and returns the square of
// twice the sum's length. Doubling clears the halves in cos 120° and sin 120°.
spec fn doubled_net_squared(a: Int, b: Int, c: Int) -> Int {
  (2 * a - b - c) * (2 * a - b - c) + 3 * (b - c) * (b - c)
}

pub spec fn is_within(a: Int, b: Int, c: Int, tenths: Int) -> Bool {
  tenths >= 0 and doubled_net_squared(a, b, c) <= (2000 * tenths) * (2000 * tenths)
}

fn net_squared(a: StaticMoment, b: StaticMoment, c: StaticMoment) -> i128 {
  x = i128(b - a)
  y = i128(c - a)
  x * x - x * y + y * y
}

// Returns the net moment, rounded up to 0.1 kg·m. So it's within a tolerance exactly when the
// unrounded figure is.
pub fn imbalance(a: StaticMoment, b: StaticMoment, c: StaticMoment) -> KilogramMetres {
  claim is_within(a, b, c, result.units) and not is_within(a, b, c, result.units - 1)

  squared = net_squared(a, b, c)

  // There's no square root for an i128, so this bisects.
  var too_small = -1, enough = 20_000_000_000
  while enough - too_small > 1 {
    // With these bounds, the square below can't overflow.
    invariant -1 <= too_small < enough <= 20_000_000_000

    // The answer stays above `too_small`, and at or below `enough`.
    invariant is_within(a, b, c, enough) and not is_within(a, b, c, too_small)

    middle = too_small + (enough - too_small) / 2
    length = i128(middle * step)
    if squared <= length * length { enough = middle } else { too_small = middle }
  }

  KilogramMetres.units(enough)
}

// Whether the imbalance is at most this many tenths of a kg·m. It's far quicker than the figure.
pub fn is_balanced(a: StaticMoment, b: StaticMoment, c: StaticMoment, tenths: Int) -> Bool {
  claim result == is_within(a, b, c, tenths)

  length = i128(tenths * step)
  tenths >= 0 and net_squared(a, b, c) <= length * length
}

// It's false only if no third blade could bring these two within that many tenths of a kg·m.
pub fn could_match(a: StaticMoment, b: StaticMoment, tenths: Int) -> Bool {
  claim result or every c: StaticMoment { not is_within(a, b, c, tenths) }

  prove every c: StaticMoment {
    if is_within(a, b, c, tenths) { (a - b).abs() <= 1155 * tenths }
  } by {
    no_odd_one_out(a, b, c, tenths)
  }

  (a - b).abs() <= 1155 * tenths
}

pub spec fn moment_of(blade: Blade) -> Int { blade.mass.units * blade.balance_point.units }

pub spec fn is_good_set(turbine: Turbine, a: Blade, b: Blade, c: Blade) -> Bool {
  a.blade_type == turbine.blade_type
    and b.blade_type == turbine.blade_type
    and c.blade_type == turbine.blade_type
    and is_within(moment_of(a), moment_of(b), moment_of(c), turbine.tolerance.units)
}

proof fn bounds_difference(a: Int, b: Int, c: Int, tenths: Int) {
  require is_within(a, b, c, tenths)
  claim b - c <= 1155 * tenths and c - b <= 1155 * tenths

  prove 3 * (b - c) * (b - c) <= 4_000_000 * tenths * tenths
}

// **No odd one out.** In a set that passes, no blade's moment is more than 1.155 (just over 2/√3)
// tolerances above another's.
pub proof fn no_odd_one_out(a: Int, b: Int, c: Int, tenths: Int) {
  claim if is_within(a, b, c, tenths) { max(a, max(b, c)) - min(a, min(b, c)) <= 1155 * tenths }

  if is_within(a, b, c, tenths) {
    bounds_difference(a, b, c, tenths)
    bounds_difference(b, c, a, tenths)
    bounds_difference(c, a, b, tenths)
  }
}

// Whether this is the imbalance of these blades, rounded up, and the verdict that they deserve.
pub spec fn describes(rotor: Rotor, turbine: Turbine, a: Blade, b: Blade, c: Blade) -> Bool {
  are_compatible = a.blade_type == b.blade_type == c.blade_type == turbine.blade_type
  rotor.imbalance is some(shown)
    and is_within(moment_of(a), moment_of(b), moment_of(c), shown.units)
    and not is_within(moment_of(a), moment_of(b), moment_of(c), shown.units - 1)
    and match rotor.verdict {
      :passes => is_good_set(turbine, a, b, c)
      :over_tolerance => are_compatible and not is_good_set(turbine, a, b, c)
      :wrong_type => not are_compatible
      :incomplete => false
    }
}

pub fn judge_set(turbine: Turbine, a: Blade, b: Blade, c: Blade) -> Rotor {
  claim (result.verdict is :passes) == is_good_set(turbine, a, b, c)
  claim describes(result, turbine, a, b, c)

  net = imbalance(static_moment(a), static_moment(b), static_moment(c))
  verdict: Verdict = if not (suits(a, turbine) and suits(b, turbine) and suits(c, turbine)) {
    :wrong_type
  } else if net > turbine.tolerance {
    :over_tolerance
  } else {
    :passes
  }

  Rotor { verdict, imbalance: net }
}

pub fn suits(blade: Blade, turbine: Turbine) -> Bool { blade.blade_type == turbine.blade_type }

spec fn is_planned_at(blade: Blade, turbine: Turbine, position: Position) -> Bool {
  blade.planned is :rotor(slot) and slot.turbine == turbine.name and slot.position == position
}

// Judges the rotor that the plan gives this turbine.
pub fn judge(farm: Board, turbine: Turbine) -> Rotor {
  // **Passing.** It passes exactly when it has three compatible blades within its tolerance.
  claim (result.verdict is :passes) == any a in farm.blades {
    any b in farm.blades {
      any c in farm.blades {
        is_planned_at(a, turbine, :a)
          and is_planned_at(b, turbine, :b)
          and is_planned_at(c, turbine, :c)
          and is_good_set(turbine, a, b, c)
      }
    }
  }

  // **True figures.** A rotor with a gap has no imbalance, and any other has that of its own
  // blades.
  claim (result == incomplete) == any position: Position {
    every blade in farm.blades { not is_planned_at(blade, turbine, position) }
  }

  claim every a in farm.blades {
    every b in farm.blades {
      every c in farm.blades {
        if is_planned_at(a, turbine, :a)
            and is_planned_at(b, turbine, :b)
            and is_planned_at(c, turbine, :c) {
          describes(result, turbine, a, b, c)
        }
      }
    }
  }

  a = farm.find_planned(turbine.place(:a)) else return incomplete
  b = farm.find_planned(turbine.place(:b)) else return incomplete
  c = farm.find_planned(turbine.place(:c)) else return incomplete
  judge_set(turbine, farm.blades[a], farm.blades[b], farm.blades[c])
}
