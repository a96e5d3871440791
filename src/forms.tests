import ./balance
import ./board { Board }
import ./desk { Desk, down, escape, left }
import ./farms { find, full_farm, slot }

const clear = "\x15"

test "a farm is entered from nothing" {
  var desk = Desk.new(Board.new())
  expect desk.shows("Press t to add a turbine")
  desk.press("tt1\rlm37\r50\r")
  desk.press("ba1\r\r6000\r10\r" + "ba2\r\r6000\r10\r" + "ba3\r\r5000\r12.002\r")
  expect desk.shows("T1 A1 A2 A3 10.0 50.0 passes") and desk.shows("0 lifts")
  desk.press("tt2\r\r\r" + "\tbs1\r\r6000.5\r10\r")
  expect desk.shows("T2 (empty) (empty) (empty) - 50.0") and desk.shows("S1 LM37 60005.0")
}

test "a figure that can't be read is pointed out, and can be corrected" {
  var desk = Desk.new(full_farm(1))
  desk.press("\tbs1\r\r6,000\r10\r")
  expect desk.shows("Enter 0.1 to 1000000 kg") and desk.session.focused_name() == "mass"
  desk.press(clear + "6000\r\r")
  expect find(desk.farm(), "S1").mass == 6000 and desk.screen.dialog is none
}

test "each field that's at fault gets the focus, and the board stays as it was" {
  (keys, field, advice) = each(
    ("\tb\r\r6000\r10\r", "serial", "Enter the blade's serial."),
    ("\tbs1\r\x15\r6000\r10\r", "blade_type", "Enter a blade type."),
    ("\tbs1\r\r6000\r10.0001\r", "balance_point", "Enter 0.001 to 1000 m"),
    ("t\r\r\r", "turbine_name", "Enter the turbine's name."),
    ("tt1\r\r\r", "turbine_name", "There's already a turbine T1."),
    ("tt2\r\x15\r\r", "blade_type", "Enter a blade type."),
    ("tt2\r\r\x15-1\r", "tolerance", "Enter 0 to 1000000000 kg·m"),
  )
  var desk = Desk.new(full_farm(1))
  desk.press(keys)
  expect desk.shows(advice) and desk.session.focused_name() == field
  expect desk.farm() == full_farm(1)
}

test "a serial that's in use is refused however it's typed, and Esc gives up" {
  var desk = Desk.new(full_farm(1))
  desk.press("\tb 1a \r\r6000\r10\r")
  expect desk.shows("There's already a blade 1A.") and desk.session.focused_name() == "serial"
  desk.press(escape)
  expect desk.farm() == full_farm(1) and desk.screen.dialog is none
}

test "a blade isn't entered where another hangs, even one that's due to come down" {
  var desk = Desk.new(full_farm(1))
  desk.press(each("b", "yb"))
  expect desk.shows("1A is in that position") and desk.screen.dialog is none
}

test "a new mass or tolerance changes the verdict" {
  var desk = Desk.new(full_farm(2))
  desk.press(down + "e\r\r" + clear + "6006\r\r")
  expect desk.shows("T2 2A 2B 2C 60.0 50.0 over limit")
  desk.press("E" + clear + "east\r\r" + clear + "60\r")
  expect desk.shows("EAST 2A 2B 2C 60.0 60.0 passes")
  expect find(desk.farm(), "2A").now == slot("EAST", :a)
}

test "6.500 kg isn't taken for six and a half" {
  var desk = Desk.new(full_farm(1))
  desk.press("\tbs1\r\r6.500\r10\r")
  expect desk.shows("to one decimal at most") and desk.farm() == full_farm(1)
}

test "a repaired blade that's weighed again is the one that y then sends to the yard" {
  var farm = full_farm(1)
  farm.add_blade(farms.blade("R1", 6000, :shop))
  farm.add_blade(farms.blade("R2", 6010, :shop))
  var desk = Desk.new(farm)
  desk.press("\t\te\r\r" + clear + "6020\r\r" + "y")
  expect find(desk.farm(), "R1").planned == :yard and find(desk.farm(), "R2").planned == :shop
}

test "a blade can't be entered twice by pasting its serial with an invisible character" {
  var desk = Desk.new(full_farm(1))
  desk.press("\tb1A\u{200b}\r\r6000\r10\r")
  expect desk.shows("There's already a blade 1A.") and desk.farm() == full_farm(1)
}

const spellings: List<Text> = [
  "Å 1",
  " å 1 ",
  "a\u{30a} 1",
  "\u{212b} 1",
  "Å\u{a0}1",
  "Å  1",
  "\u{feff}Å 1",
  "Å\u{ad} 1 \u{200b}",
]

test "names that look the same are the same turbine, type or blade" {
  (first, second) = (each(spellings[0], spellings[2], spellings[6]), each(spellings))
  var desk = Desk.new(Board.new())
  desk.press("t{first}\r{first}\r50\r" + "t{second}\r\r\r")
  expect desk.shows("There's already a turbine")

  desk.press(escape + "\tb{first}\r{second}\r6000\r10\r" + "b{second}\r\r6000\r10\r")
  expect desk.shows("There's already a blade")
  expect balance.suits(desk.farm().blades[0], desk.farm().turbines[0])

  desk.press(escape + "tt2\r{clear}{second}\r\r" + "E{clear}{second}\r\r\r")
  expect desk.shows("There's already a turbine")
  expect balance.suits(desk.farm().blades[0], desk.farm().turbines[1])

  desk.press(escape + "bs2\r\r6000\r10\r" + left + "e{clear}{second}\r\r\r\r")
  expect desk.shows("There's already a blade")
}

test "a name that can't be seen is blank" {
  var desk = Desk.new(full_farm(1))
  desk.press("t\u{200b} \u{feff}\r\r\r")
  expect desk.shows("Enter the turbine's name.")
}

test "the spelling of a serial or a turbine's name can be corrected" {
  var desk = Desk.new(Board.new())
  desk.press("tt  1\rlm37\r50\r" + "bs  1\r\r6000\r10\r" + left)
  desk.press("E{clear}t 1\r\r\r" + "e{clear}s 1\r\r\r\r")
  expect find(desk.farm(), "S 1").now == slot("T 1", :a)
}
