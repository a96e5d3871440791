// The lift list, as a crew would read it.
import ./board { Blade, Board }
import ./lifts { Lift, LiftList, Obstacle }
import ./survey { Survey }
import ./units { Name }
import ./wording

pub type Kind = heading | warning | step

pub data Line { text: Text, kind: Kind = :step }

const blank = Line { text: "" }

// `start` is the turbine where the crane stands, if the list should begin there.
pub fn lines(survey: Survey, start: Name? = none) -> List<Line> {
  turbine = start else return lines_of(survey.lift_list, survey)
  started = lifts.start_at(turbine, survey.lift_list, survey.farm) catch obstacle {
    var usual = lines_of(survey.lift_list, survey)
    text = "Can't start at {turbine}: {reason(obstacle, survey.farm)}."
    usual.insert(1, Line { text, kind: :warning })
    return usual
  }

  lines_of(started, survey)
}

fn reason(obstacle: Obstacle, farm: Board) -> Text {
  :awaits(index) = obstacle else return "it has no lifts"
  "it can't be finished until {farm.blades[index].serial} is off {farm.blades[index].now.label()}"
}

fn lines_of(listed: LiftList, survey: Survey) -> List<Line> {
  // **A true heading.** It counts the list that's below it.
  claim result.size > 0 and result[0].text == wording.crane_work(listed.work())

  var out: List<Line> = [Line { text: wording.crane_work(listed.work()), kind: :heading }]
  for row, turbine in survey.farm.turbines {
    verdict = survey.rotors[row].verdict
    if verdict is :passes { continue }
    out.push(Line { text: "{turbine.name} won't pass afterward: {verdict.label}", kind: :warning })
  }

  var number = 0
  for index, visit in listed.visits() {
    out.append([blank, Line { text: "Visit {index + 1}: {visit[0].slot.turbine}", kind: :heading }])
    for lift in visit {
      number += 1
      step = instruction(lift, survey.farm.blades[lift.blade])
      out.push(Line { text: "{number}. ".pad_start(6) + step })
    }
  }

  hauled = survey.farm.blades.filter(blade => is_hauled(blade))
  if not hauled.is_empty() {
    out.append([blank, Line { text: "With no crane", kind: :heading }])
  }

  for blade in hauled {
    step = "Take {blade.serial} from {blade.now.label()} to {blade.planned.label()}"
    out.push(Line { text: "      {step}" })
  }

  out
}

fn instruction(lift: Lift, blade: Blade) -> Text {
  position = lift.slot.position.letter
  match lift.action {
    :remove => "Remove {blade.serial} from {position}, for {blade.planned.label()}"
    :fit => "Fit {blade.serial} at {position}, from {blade.now.label()}"
  }
}

// Whether it only moves between the yard and the shop.
fn is_hauled(blade: Blade) -> Bool {
  blade.now != blade.planned and blade.now is not :rotor(_) and blade.planned is not :rotor(_)
}

pub fn text(survey: Survey, start: Name? = none) -> Text {
  lines(survey, start).map(line => copy line.text).join("\n")
}
