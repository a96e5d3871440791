// Finds what to correct in a file that breaks the board's rules.
import json { Json }
import system
import ./board { Blade, Place, Turbine }
import ./units { Name }

// What a board's file lists, whether or not that keeps the rules.
pub data Listing { turbines: List<Turbine> = [], blades: List<Blade> = [] }

pub Listing is Json

pub table When | label: Str {
  now          | "now"
  planned      | "in the plan"
}

pub type Mistake =
  | repeated_serial(Name)
  | repeated_turbine(Name)
  | shared_position(Place, When, first: Name, second: Name)
  | missing_turbine(Name, When, serial: Name)

pub Mistake is Shown {
  fn text(self) -> LogLine {
    system.unquoted_line(match self {
      :repeated_serial(serial) => "two blades have the serial {serial}"
      :repeated_turbine(name) => "two turbines have the name {name}"
      :shared_position(place, when, first, second) =>
        "{place.label()} holds both {first} and {second} {when.label}"
      :missing_turbine(name, when, serial) =>
        "{serial} is on {name} {when.label}, but there's no such turbine"
    })
  }
}

fn place_of(blade: Blade, when: When) -> read Place {
  if when is :now { blade.now } else { blade.planned }
}

spec fn Listing.has(self, mistake: Mistake) -> Bool {
  match mistake {
    :repeated_serial(serial) => any i, one in @blades {
      any j, other in @blades { i < j and one.serial == serial and other.serial == serial }
    }
    :repeated_turbine(name) => any i, one in @turbines {
      any j, other in @turbines { i < j and one.name == name and other.name == name }
    }
    :shared_position(place, when, first, second) => place is :rotor(_) and any i, one in @blades {
      any j, other in @blades {
        i < j
          and one.serial == first
          and other.serial == second
          and place_of(one, when) == place
          and place_of(other, when) == place
      }
    }
    :missing_turbine(name, when, serial) => (every turbine in @turbines { turbine.name != name })
      and any blade in @blades {
        blade.serial == serial and place_of(blade, when) is :rotor(slot) and slot.turbine == name
      }
  }
}

pub fn Listing.find_mistake(self) -> Mistake? {
  // **A true reason.** What it names is wrong with the file, and it only names nothing if none of
  // those things is.
  claim if result is some(mistake) { @has(mistake) }
  claim if result is none {
    every mistake: Mistake { not @has(mistake) }
  }

  for index, turbine in @turbines {
    if @turbines[..index].any(other => other.name == turbine.name) {
      return :repeated_turbine(turbine.name)
    }
  }

  for index, blade in @blades {
    earlier = @blades[..index]
    if earlier.any(other => other.serial == blade.serial) { return :repeated_serial(blade.serial) }
    for when in When.all {
      place = place_of(blade, when)
      :rotor(slot) = place else continue
      if not @turbines.any(turbine => turbine.name == slot.turbine) {
        return :missing_turbine(slot.turbine, when, blade.serial)
      }

      if earlier.first_where(other => place_of(other, when) == place) is some(holder) {
        return :shared_position(place, when, holder.serial, blade.serial)
      }
    }
  }

  none
}
