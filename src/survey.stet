// A board, with all that the screen shows about it. It's worked out once for each change.
import ./balance { Rotor }
import ./board { Board, Place }
import ./lifts { CraneWork, LiftList }

pub type Survey {
  pub readonly farm: Board,
  // One for each turbine.
  pub readonly rotors: List<Rotor>,
  pub readonly lift_list: LiftList,
  pub readonly work: CraneWork,
  // The indexes of the blades that the plan leaves in each place.
  pub readonly yard: List<Size>,
  pub readonly shop: List<Size>,
}
  // **Never stale.** Its verdicts, its lifts and its counts are those of its own board.
  claim @rotors.size == @farm.turbines.size
  claim every row, turbine in @farm.turbines { @rotors[row] == balance.judge(@farm, turbine) }
  claim @lift_list == lifts.plan(@farm)
  claim lifts.is_sound(@lift_list.lifts, @farm.blades)
  claim @work == @lift_list.work()
  // **Listed once.** The yard and the shop list each of their blades once, and no others.
  claim lists_once(@yard, @farm, :yard) and lists_once(@shop, @farm, :shop)

spec fn lists_once(listed: [Size], farm: Board, place: Place) -> Bool {
  listed.all_distinct(index => index)
    and (every index in listed { index < farm.blades.size })
    and every index, blade in farm.blades { listed.has(index) == (blade.planned == place) }
}

pub fn Survey.new(take farm: Board) -> Survey {
  claim result.farm == old farm

  rotors = farm.turbines.map(turbine => balance.judge(farm, turbine))
  lift_list = lifts.plan(farm)
  work = lift_list.work()
  (yard, shop) = (stock(farm, :yard), stock(farm, :shop))
  Survey { farm, rotors, lift_list, work, yard, shop }
}

pub fn Survey.passing(self) -> Size { @rotors.count(rotor => rotor.verdict is :passes) }

pub fn Survey.after_move(self, blade: Size, to: Place) -> Survey {
  claim board.is_move(@farm, result.farm, blade, to)

  Survey.new(@moved(blade, to))
}

pub fn Survey.work_after_move(self, blade: Size, to: Place) -> CraneWork {
  claim if @after_move(blade, to) returns after { result == after.work }

  lifts.plan(@moved(blade, to)).work()
}

fn Survey.moved(self, blade: Size, to: Place) -> Board {
  var farm = copy @farm

  // allow(slow-guard): copying the board costs more.
  farm.move(blade, to)
  farm
}

// Sorts the blades so that those that match each other are side by side.
fn stock(farm: Board, place: Place) -> List<Size> {
  claim lists_once(result, farm, place)

  var indexes = List<Size>()
  for index, blade in farm.blades {
    invariant indexes.all_distinct(each => each)
    invariant every each in indexes { each < index and farm.blades[each].planned == place }
    invariant every done in 0..index { farm.blades[done].planned != place or indexes.has(done) }

    if blade.planned == place { indexes.push(index) }
  }

  indexes.sorted_by(index => {
    (farm.blades[index].blade_type[..], balance.static_moment(farm.blades[index]))
  })
}
