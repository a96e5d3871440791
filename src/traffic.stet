// The blades that a plan takes from one turbine to another, in the form that a route needs.
import ./board { Board }
import ./route { Transfer }
import ./units { Name }

// A route knows each turbine by its row on the board, which `rows` gives.
pub data Traffic { rows: Map<Name, Int>, transfers: List<Transfer> }

pub fn Traffic.new(farm: Board) -> Traffic {
  var rows = Map<Name, Int>(), transfers = List<Transfer>()
  for row, turbine in farm.turbines { rows[turbine.name] = row }
  for blade in farm.blades {
    if blade.now is :rotor(from) and blade.planned is :rotor(to) and from.turbine != to.turbine {
      transfers.push((rows[from.turbine], rows[to.turbine]))
    }
  }

  Traffic { rows, transfers }
}
