// A board, with all that the screen shows about it. It's worked out once for each change.
import ./balance { Rotor }
import ./board { Board, Place }
import ./lifts { CraneWork, LiftList }

pub type Survey {
  pub readonly farm: Board,
  // One for each turbine.
  pub readonly rotors: List<Rotor>,
  pub readonly lift_list: LiftList,
  pub readonly work: CraneWork,
  // The indexes of the blades that the plan leaves in each place.
  pub readonly yard: List<Size>,
  pub readonly shop: List<Size>,
}

pub fn Survey.new(take farm: Board) -> Survey {
  rotors = farm.turbines.map(turbine => balance.judge(farm, turbine))
  lift_list = lifts.plan(farm)
  work = lift_list.work()
  (yard, shop) = (stock(farm, :yard), stock(farm, :shop))
  Survey { farm, rotors, lift_list, work, yard, shop }
}

pub fn Survey.after_move(self, blade: Size, to: Place) -> Survey { Survey.new(@moved(blade, to)) }

pub fn Survey.work_after_move(self, blade: Size, to: Place) -> CraneWork {
  lifts.plan(@moved(blade, to)).work()
}

fn Survey.moved(self, blade: Size, to: Place) -> Board {
  var farm = copy @farm

  // allow(slow-guard): copying the board costs more.
  farm.move(blade, to)
  farm
}

// Sorts the blades so that those that match each other are side by side.
fn stock(farm: Board, place: Place) -> List<Size> {
  var indexes = List<Size>()
  for index, blade in farm.blades {
    if blade.planned == place { indexes.push(index) }
  }

  indexes.sorted_by(index => {
    (farm.blades[index].blade_type[..], balance.static_moment(farm.blades[index]))
  })
}
