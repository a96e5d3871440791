// A slow model of the fixes, which finds them as a planner would, by moving one blade at a time.
import ./balance
import ./board { Board, Place, Position, Turbine }
import ./fixes { Kind }
import ./units { KilogramMetres }
import ./lifts

// `imbalances` has the fixed rotor's, and then any other's.
pub data Trial { kind: Kind, after: Board, imbalances: List<KilogramMetres> }

// Every way to fill these places from the yard, with the blades that were entered first coming
// first.
fn fillings(farm: Board, count: Size) -> List<List<Size>> {
  if count == 0 { return [[]] }
  var found = List<List<Size>>()
  for start in fillings(farm, count - 1) {
    for index, blade in farm.blades {
      if blade.planned is :yard and not start.has(index) { found.push(start + [index]) }
    }
  }

  found
}

// Fills these positions on `start` with the best of the blades that `farm` has in the yard.
fn fill(farm: Board, start: Board, turbine: Turbine, positions: [Position]) -> Board? {
  places = positions.map(position => turbine.place(position))
  var passing = List<(KilogramMetres, Int, Board)>()
  for spares in fillings(farm, places.size) {
    var after = copy start, handling = 0, keeps_positions = true
    for at, spare in spares {
      after.move(spare, places[at])
      now = farm.blades[spare].now
      if now == places[at] { continue }
      if places.has(now) { keeps_positions = false }
      handling += if now is :rotor(_) { 2 } else { 1 }
    }

    if keeps_positions and passing_figure(after, turbine) is some(figure) {
      passing.push((figure, handling, after))
    }
  }

  (try passing.min_by(each => (each.0, each.1))).2
}

fn passing_figure(farm: Board, turbine: Turbine) -> KilogramMetres? {
  rotor = balance.judge(farm, turbine)
  if rotor.verdict is :passes { rotor.imbalance } else { none }
}

fn judged(kind: Kind, tried: Board?, changed: [Turbine]) -> Trial? {
  after = try tried
  imbalances = changed.filter_map(turbine => passing_figure(after, turbine))
  if imbalances.size == changed.size { Trial { kind, after, imbalances } } else { none }
}

// The rotor's fixes, in the order that NOTES.md gives for ties.
pub fn all(farm: Board, row: Size) -> List<Trial> {
  turbine = farm.turbines[row]
  var tried = List<Trial?>()
  for letters in ["A", "B", "C", "AB", "AC", "BC", "ABC"] {
    positions = Position.all.filter(position => letters.contains(position.letter))
    tried.push(judged(:spares, fill(farm, farm, turbine, positions), [turbine]))
  }

  for position in Position.all {
    for other in farm.turbines.filter(each => each != turbine) {
      for theirs in Position.all {
        taken = farm.find_planned(other.place(theirs)) else continue
        var swapped = copy farm
        swapped.move(taken, turbine.place(position))
        tried.push(judged(:swap, swapped, [turbine, other]))
        tried.push(judged(:chain, fill(farm, swapped, other, [theirs]), [turbine, other]))
      }
    }
  }

  tried.filter_map(trial => trial)
}

// The fixes of a rotor that doesn't pass, best first.
pub fn ranked(farm: Board, row: Size) -> List<Trial> {
  if passing_figure(farm, farm.turbines[row]) is not none { return [] }
  priced = all(farm, row).map(trial => (lifts.plan(trial.after).work(), copy trial))
  priced
    .sorted_by(
      ((work, trial)) => (
        work.visits,
        work.lifts,
        trial.imbalances.max() else panic("it has a rotor"),
      )
    )
    .map(((_, trial)) => copy trial)
}
