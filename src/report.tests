import ./balance
import ./quotes
import ./farms { Few, Move, blade, example_farm, find, full_farm, mixed_farm, move, slot }

test "the list numbers the lifts, groups them by visit and warns of rotors that won't pass" {
  var farm = full_farm(3)
  farm.add_blade(blade("S1", 6000, :yard))
  farm.add_blade(blade("S2", 6000, :shop))
  move(edit farm, "1A", slot("T2", :c))
  move(edit farm, "3B", :shop)
  move(edit farm, "S2", :yard)
  move(edit farm, "S1", slot("T1", :b))
  expect text(Survey.new(farm)) == """
    7 lifts in 4 visits
    T3 won't pass afterward: incomplete

    Visit 1: T2
       1. Remove 2C from C, for T1 A

    Visit 2: T1
       2. Remove 1A from A, for T2 C
       3. Remove 1B from B, for the yard
       4. Fit 2C at A, from T2 C
       5. Fit S1 at B, from the yard

    Visit 3: T2
       6. Fit 1A at C, from T1 A

    Visit 4: T3
       7. Remove 3B from B, for the repair shop

    With no crane
          Take S2 from the repair shop to the yard
    """
}

expect text(Survey.new(full_farm(1))) == "0 lifts in 0 visits"

fn fixed_example() -> Board { quotes.fix_farm(example_farm()).farm }

test "a list that starts at a turbine has its lifts first, and is numbered from 1" {
  survey = Survey.new(fixed_example())
  expect text(survey, "WTG-06") == farms.fixed_example_from_wtg_06
  expect text(survey, "WTG-02") == text(survey)
}

test "the first visit removes a turbine's blades before it fits them" {
  var farm = fixed_example()
  move(edit farm, "V-2201", slot("WTG-05", :b))
  listed = text(Survey.new(farm), "WTG-05")
  expect listed.starts_with("""
    11 lifts in 6 visits

    Visit 1: WTG-05
       1. Remove V-2201 from A, for WTG-05 B
       2. Remove V-2202 from B, for WTG-05 A
       3. Fit V-2201 at B, from WTG-05 A
       4. Fit V-2202 at A, from WTG-05 B

    Visit 2:
    """)
  visits = listed.lines().filter(line => line.starts_with("Visit"))
  expect visits.map(line => between(line, ": ", "\n")).join(" ")
    == "WTG-05 WTG-02 WTG-04 WTG-03 WTG-04 WTG-06"
}

test "a list that starts at a turbine keeps its warnings, and its moves with no crane" {
  var farm = example_farm()
  move(edit farm, "L-1041", :yard)
  move(edit farm, "V-2203", slot("WTG-06", :b))
  move(edit farm, "L-0990", :shop)
  expect text(Survey.new(farm), "WTG-05") == """
    3 lifts in 3 visits
    WTG-01 won't pass afterward: incomplete
    WTG-02 won't pass afterward: incomplete
    WTG-03 won't pass afterward: over limit
    WTG-04 won't pass afterward: over limit
    WTG-05 won't pass afterward: incomplete
    WTG-06 won't pass afterward: incomplete

    Visit 1: WTG-05
       1. Remove V-2203 from C, for WTG-06 B

    Visit 2: WTG-01
       2. Remove L-1041 from A, for the yard

    Visit 3: WTG-06
       3. Fit V-2203 at B, from WTG-05 C

    With no crane
          Take L-0990 from the yard to the repair shop
    """
}

test "a list that can't start at a turbine is the usual one, with the reason under its heading" {
  var farm = fixed_example()
  if each(false, true) { move(edit farm, "L-0977", :yard) }  // That adds a warning.
  (start, why): (Name, Str) = each(
    ("WTG-01", "it has no lifts."),
    ("WTG-03", "it can't be finished until L-1165 is off WTG-04 B."),
    ("WTG-04", "it can't be finished until L-1190 is off WTG-03 C."),
  )
  survey = Survey.new(farm)
  usual = text(survey)
  (heading, some(rest)) = usual.cut('\n') else panic("it has lifts")
  expect text(survey, start) == "{heading}\nCan't start at {start}: {why}\n{rest}"
}

expect text(Survey.new(full_farm(1)), "T1")
  == "0 lifts in 0 visits\nCan't start at T1: it has no lifts."

// The part of a line that's between these two pieces of text.
fn between(line: Str, start: Str, end: Str) -> Text {
  rest = line.cut_text(start).1 else panic("{line} has no {start}")
  rest.cut_text(end).0
}

test "a crew that reads only the printed list ends with the plan, in the work that it states" (
  moves: List<Move>,
) {
  farm = mixed_farm(moves)
  start: Name? = each(none, "T1", "T2", "T3")
  printed = text(Survey.new(farm), start)
  var places = Map<Text, Text>(), turbine = "", lift_count = 0, visit_count = 0
  for each in farm.blades { places[each.serial] = each.now.label() }

  for line in printed.lines() {
    match line.words().list() {
      ["Visit", number, name] => {
        visit_count += 1
        expect number == "{visit_count}:" and name != turbine
        turbine = name
      }
      [number, "Remove", serial, ..] => {
        lift_count += 1
        expect number == "{lift_count}."
          and places[serial] == "{turbine} {between(line, " from ", ",")}"
        destination = between(line, ", for ", "\n")
        places[serial] = if destination.starts_with("the ") {
          destination
        } else {
          "bound for {destination}"
        }
      }
      [number, "Fit", serial, ..] => {
        lift_count += 1
        position = "{turbine} {between(line, " at ", ",")}"
        origin = between(line, ", from ", "\n")
        expect number == "{lift_count}." and origin == find(farm, serial).now.label()
        expect places[serial]
          == if origin.starts_with("the ") { origin } else { "bound for {position}" }
        expect not places.values().has(position)
        places[serial] = position
      }
      ["Take", serial, ..] => {
        expect places[serial] == between(line, " from ", " to ")
          and places[serial].starts_with("the ")
        places[serial] = "the {between(line, " to the ", "\n")}"
      }
      else => {}
    }
  }

  expect farm.blades.all(each => places[each.serial] == each.planned.label())
  totals = printed.lines()[0].words().list()
  expect totals[0] == "{lift_count}" and totals[3] == "{visit_count}"
}

test "the list warns of just the rotors that won't pass" (moves: List<Move>, odd_blade: Few) {
  var farm = mixed_farm(moves)
  farm.revise_blade(odd_blade, Blade { ..farm.blades[odd_blade], blade_type: "V90" })
  expected = farm.turbines.filter_map(turbine => {
    verdict = balance.judge(farm, turbine).verdict
    if verdict is :passes {
      none
    } else {
      some("{turbine.name} won't pass afterward: {verdict.label}")
    }
  })

  warnings = lines(Survey.new(farm)).filter(line => line.kind is :warning)
  expect warnings.map(line => copy line.text) == expected
}
