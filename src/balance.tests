import math { tau }
import ./farms { blade, full_farm, move, slot, turbine }
import ./units { Mass }

fn judge_masses(a: Mass, b: Mass, c: Mass) -> Rotor {
  judge_set(turbine("T1"), blade("A", a, :yard), blade("B", b, :yard), blade("C", c, :yard))
}

test "equal blades leave no imbalance, and one heavy blade leaves its excess" {
  expect judge_masses(6000, 6000, 6000) == Rotor { verdict: :passes, imbalance: 0 }
  expect judge_masses(6000, 6003, 6000) == Rotor { verdict: :passes, imbalance: 30 }
  expect judge_masses(5999, 6000, 6001).imbalance == 17.4  // 10√3 is 17.32.
}

test "a rotor passes at exactly its tolerance, and not a hair above" {
  expect judge_masses(6005, 6000, 6000) == Rotor { verdict: :passes, imbalance: 50 }
  even = Blade { ..blade("A", 0.1, :yard), balance_point: 0.001 }
  heavy = Blade { ..even, balance_point: 500.002 }
  expect judge_set(turbine("T1"), even, even, heavy)
    == Rotor { verdict: :over_tolerance, imbalance: 50.1 }
}

test "a lighter blade matches if its balance point is further out" {
  usual = blade("A", 6000, :yard)
  light = Blade { ..blade("C", 5000, :yard), balance_point: 12 }
  expect judge_set(turbine("T1"), usual, usual, light).imbalance == 0
}

test "a rotor with a gap or a blade of another type doesn't pass" {
  var farm = full_farm(1)
  expect judge(farm, turbine("T1")).verdict == :passes
  expect judge(farm, Turbine { ..turbine("T1"), blade_type: "V90" }).verdict == :wrong_type

  position = each(Position.all)
  move(edit farm, "1{position.letter}", :yard)
  expect judge(farm, turbine("T1")) == Rotor { verdict: :incomplete, imbalance: none }

  farm.add_blade(Blade { ..blade("X", 6000, :yard), blade_type: "V90" })
  move(edit farm, "X", slot("T1", position))
  expect judge(farm, turbine("T1")) == Rotor { verdict: :wrong_type, imbalance: 0 }
}

test "the imbalance agrees with trigonometry" (a: StaticMoment, b: StaticMoment, c: StaticMoment) {
  var x = 0.0, y = 0.0
  for index, moment in [a, b, c] {
    angle = tau * F64(index) / 3.0
    x += F64(moment) * angle.cos()
    y += F64(moment) * angle.sin()
  }

  excess = F64(imbalance(a, b, c).units) - (x * x + y * y).sqrt() / 1000.0
  expect -0.001 < excess < 1.001
}

expect imbalance(0, 10_000_000_000_000, 0) == 1_000_000_000
expect rounded_moment(Blade { ..blade("A", 6500.5, :yard), balance_point: 11.255 }) == 73163.1
