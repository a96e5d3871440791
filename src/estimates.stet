// The extra crane work of each fix, without making its lift list, since a rotor can have thousands.
//
// A route has a visit for each turbine with any lifts, and a second for each that has to be
// returned to. These figures only choose among the fixes, and are never shown.
import ./board { Board, Position }
import ./fixes { Fix }
import ./route { ReturnCounter, Transfer }
import ./traffic { Traffic }
import ./units { Name }

pub data Extra { visits: Int = 0, lifts: Int = 0 }

// `hanging` and `lifts` count each turbine's present blades and planned lifts. `has_guessed` is
// true once the visits of any fix couldn't be counted.
pub type Estimator {
  farm: read Board,
  rows: Map<Name, Int>,
  hanging: List<Int>,
  lifts: List<Int>,
  transfers: List<Transfer>,
  counter: ReturnCounter,
  returns: Int?,
  pub readonly has_guessed: Bool = false,
}

pub fn Estimator.new(farm: Board, effort: Int) -> Estimator {
  Traffic { rows, transfers } = Traffic.new(farm)
  var hanging = List.filled(rows.size, 0), lifts = List.filled(rows.size, 0)
  for blade in farm.blades {
    if blade.now is :rotor(from) { hanging[rows[from.turbine]] += 1 }
    if blade.now == blade.planned { continue }
    if blade.now is :rotor(from) { lifts[rows[from.turbine]] += 1 }
    if blade.planned is :rotor(to) { lifts[rows[to.turbine]] += 1 }
  }

  var counter = ReturnCounter.new(rows.size, effort)
  returns = counter.count(transfers)
  Estimator { farm, rows, hanging, lifts, transfers, counter, returns }
}

pub fn Estimator.extra_work(edit self, fix: Fix) -> Extra {
  var extra = Extra {}, transfers = copy @transfers
  for refit in fix.refits() {
    row = refit.row
    var lifts = @hanging[row] + 3
    transfers.retain(((_, to)) => to != row)
    for position in Position.all {
      :rotor(from) = @farm.blades[refit.set.at(position)].now else continue
      donor = @rows[from.turbine]
      if donor != row {
        transfers.push((donor, row))
      } else if from.position == position {
        lifts -= 2
      }
    }

    extra.lifts += lifts - @lifts[row]
    extra.visits += Int(lifts > 0) - Int(@lifts[row] > 0)
  }

  extra.visits += @extra_returns(transfers)
  extra
}

fn Estimator.extra_returns(edit self, transfers: [Transfer]) -> Int {
  if @returns is some(before) and @counter.count(transfers) is some(after) { return after - before }

  // Two more transfers are usually a swap, which needs a return, and two fewer take one back.
  @has_guessed = true
  (transfers.size - @transfers.size) / 2
}
