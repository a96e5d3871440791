// These tests run the real main on a fake terminal. Time is simulated, so waiting takes no time.
import sockets { FakeSignals }
import system { FakeDisk, FakeEnv, FakeLog, FakeStdin, FakeStdout }
import unix { FakeTerminal }
import ./board
import ./desk { down, escape, left }
import ./farms { example_file, find, full_farm }

with Env = FakeEnv { vars: Map(), arguments: ["farm.json"] },
  Fs, Disk, FileInfo, FileControl = FakeDisk.new(),
  Log = FakeLog.new(),
  Signals = FakeSignals.new(),
  Stdin = FakeStdin { input: [], stays_open: true },
  Stdout, Console = FakeStdout.new(),
  Terminal = FakeTerminal.new()

fn start_with_a_farm() {
  // If a key or a signal were lost, the program would rightly keep running.
  run_as_written()
  Fs.files["farm.json"] = storage.encode(full_farm(2)).into_bytes()
}

fn saved_place(serial: Str) -> board.Place { find(storage.load("farm.json").0, serial).planned }

test "q saves and quits, and the terminal is put back" {
  start_with_a_farm()
  Stdin.after(1s, "yq")
  expect main() == 0 and Terminal.mode is :normal
  expect Stdout.out.contains("2 of 2") and saved_place("1A") == :yard
}

test "each save goes to the file that was opened, and to no other" {
  start_with_a_farm()
  Env.arguments = ["north.json"]
  Fs.files["north.json"] = storage.encode(full_farm(1)).into_bytes()
  var changed = full_farm(1), expected = copy Fs.files
  changed.move(0, :shop)
  expected["north.json"] = storage.encode(changed).into_bytes()

  // The first move is saved by the timer, and the second at the end.
  Stdin.after(1s, "y")
  Stdin.after(2s, "\trq")
  expect main() == 0 and Fs.files == expected
}

test "a q that's typed while F works waits for it, and the fixes are saved" {
  run_as_written()
  Fs.files["farm.json"] = example_file
  Stdin.after(1s, "Fq")
  expect main() == 0 and Survey.new(storage.load("farm.json").0).passing() == 6
}

test "Ctrl-C that's typed with F waits for it too, and leaves no copy" {
  run_as_written()
  Fs.files["farm.json"] = example_file
  Stdin.after(1s, "F\x03")
  expect main() == 130 and Fs.files.keys() == ["farm.json"]
  expect run_with(["--lifts"]).1.starts_with("7 lifts in 5 visits\n")
}

test "keys that change nothing leave the file's bytes as they were" {
  run_as_written()
  Fs.files["farm.json"] = example_file
  Stdin.after(1s, "mMXu{down}{left}e\tE\tDq")
  expect main() == 0 and Fs.files["farm.json"] == example_file
}

test "Ctrl-C isn't a success, but it saves" {
  start_with_a_farm()
  Stdin.after(1s, "r\x03")
  expect main() == 130 and saved_place("1A") == :shop
}

test "the board is saved and the terminal is put back after SIGTERM" {
  start_with_a_farm()
  Stdin.after(990ms, "y")
  Signals.after(1s, :term)
  _ = main()
  expect Terminal.mode is :normal and Signals.exit_signal == :term and saved_place("1A") == :yard
}

test "a board that can't be saved or copied says so, and is printed at the end" {
  start_with_a_farm()
  Fs.free_bytes = 0
  Stdin.after(1s, "y")
  Stdin.after(2s, "q")
  expect main() == 1 and saved_place("1A") != :yard
  expect Stdout.out.contains("NOT SAVED") and Stdout.out.contains(`"planned": "yard"`)
  expect Fs.files.keys() == ["farm.json"]
}

test "a file that isn't a board is left alone" {
  run_as_written()
  Fs.files["farm.json"] = copy "shopping list".bytes
  expect main() == 1 and Fs.files["farm.json"] == "shopping list"
  expect Log.lines.any(line => line.contains("can't read the board"))
}

fn position_a(turbine: Str) -> Text {
  `{"rotor": {"turbine": "#", "position": "a"}}`.replace("#", turbine)
}

test "a file that breaks a rule is left alone, and the message says what to correct" {
  run_as_written()
  if each(false, true) { Env.arguments.push("--lifts") }
  (start, good, bad, message): (Str, Str, Text, Str) = each(
    (`"serial": `, `"L-0977"`, `"L-1041"`, "two blades have the serial L-1041"),
    (
      `12.361, "now": "yard", "planned": `,
      `"yard"`,
      position_a("WTG-01"),
      "WTG-01 A holds both L-1041 and L-0977 in the plan",
    ),
    (
      `12.361, "now": `,
      `"yard"`,
      position_a("WTG-09"),
      "L-0977 is on WTG-09 now, but there's no such turbine",
    ),
    (
      `"turbines": [`,
      "",
      `{"name": "WTG-01", "blade_type": "LM37", "tolerance": 60},`,
      "two turbines have the name WTG-01",
    ),
  )
  file = example_file.replace(start + good, start + bad)
  Fs.files["farm.json"] = file
  expect main() == 1 and Fs.files == Map.of_pairs([("farm.json", file)])
  expect Log.lines == ["blades: can't read the board: {message}"]
}

test "it says so if there's no terminal" {
  Terminal.attached = false
  expect main() == 1 and Log.lines.any(line => line.contains("can't use the terminal"))
}

test "--lifts prints the list with no terminal, and doesn't take a missing file for an empty plan" {
  run_as_written()
  Terminal.attached = false
  Env.arguments.push("--lifts")
  expect main() == 1 and Stdout.out.is_empty()
  Fs.files["farm.json"] = storage.encode(full_farm(2)).into_bytes()
  expect main() == 0 and Stdout.out == "0 lifts in 0 visits\n"
}

// Runs main again on farm.json, and returns its exit code and what it printed.
fn run_with(options: [Str]) -> (u8, Text) {
  Env.arguments = ["farm.json"]
  for option in options { Env.arguments.push(option) }
  Stdout.out.clear()
  code = main()
  (code, Stdout.out.utf8_lossy())
}

test "README.md's walk-through prints the list that it shows" {
  run_as_written()
  Fs.files["farm.json"] = example_file
  Stdin.after(1s, "{down}{left}\r\r" + "{down} {down}{left} " + "F" + "l{escape}")
  Stdin.after(2s, "q")
  expect main() == 0
  expect run_with(["--lifts", "--from", "WTG-06"]) == (0, farms.fixed_example_from_wtg_06 + "\n")
}

test "--from starts the printed list at a turbine, and leaves the file as it was" {
  run_as_written()
  Fs.files["farm.json"] = example_file
  Stdin.after(1s, "Fq")
  expect main() == 0
  files = copy Fs.files
  (_, usual) = run_with(["--lifts"])

  expect run_with(["--lifts", "--from", each("wtg-06", " WTG-06 ")])
    == (0, farms.fixed_example_from_wtg_06 + "\n")
  expect run_with(["--lifts", "--from", "WTG-02"]) == (0, usual)
  expect run_with(["--lifts", "--from", "wtg-01"])
    == (0, usual.replace("5 visits\n", "5 visits\nCan't start at WTG-01: it has no lifts.\n"))
  expect run_with(["--lifts"]) == (0, usual) and Fs.files == files
}

test "--from names the first blade to be fitted, of several that the turbine waits for" {
  run_as_written()
  var farm = farms.example_farm()
  farms.move(edit farm, "L-1190", farms.slot("WTG-01", :a))
  farms.move(edit farm, "L-1107", farms.slot("WTG-01", :c))
  Fs.files["farm.json"] = storage.encode(farm).into_bytes()
  (_, usual) = run_with(["--lifts"])
  (heading, some(rest)) = usual.cut('\n') else panic("it has lifts")
  expect heading == "8 lifts in 4 visits"
  expect rest.cut_text("Fit L-1107").1?.contains("Fit L-1190") == true

  reason = "Can't start at WTG-01: it can't be finished until L-1107 is off WTG-02 A."
  expect run_with(["--lifts", "--from", "WTG-01"]) == (0, "{heading}\n{reason}\n{rest}")
}

test "--from takes a name that looks like a turbine's, as a form does" {
  run_as_written()
  var farm = full_farm(1)
  farm.revise_turbine(0, farms.turbine("CÔTE 1"))
  Fs.files["farm.json"] = storage.encode(farm).into_bytes()
  expect run_with(["--lifts", "--from", "co\u{302}te\u{a0}1"])
    == (0, "0 lifts in 0 visits\nCan't start at CÔTE 1: it has no lifts.\n")
}

test "--from refuses a turbine that isn't on the board, and names it" {
  run_as_written()
  Fs.files["farm.json"] = example_file
  (typed, shown): (Str, Str) = each(("WTG-99", "WTG-99"), ("WTG-0", "WTG-0"), ("", `""`))
  expect run_with(["--lifts", "--from", typed]) == (1, "")
  expect Log.lines == ["blades: there's no turbine {shown}"]
}

test "--from is refused without --lifts, and opens no board" {
  start_with_a_farm()
  expect run_with(["--from", "T1"]) == (2, "")
  expect Log.lines.any(line => line.contains("--from needs --lifts"))
}

test "Alt-D in a form deletes a word, and not the blade" {
  start_with_a_farm()
  Stdin.after(1s, "e\x01\x1bd" + "99\r\r\r\r\x03")
  _ = main()
  expect storage.load("farm.json").0.blades[0].serial == "99"
}

test "no letter that's pressed with Alt changes the board or closes a form" {
  start_with_a_farm()
  with_alt = "\x1b{each("bdefmqrtuyDEMUX".char_list())}"
  Stdin.after(1s, "y\t{with_alt}bs1{with_alt}\r\r6000\r10\r\x03")
  _ = main()

  var expected = full_farm(2)
  expected.move(0, :yard)
  expected.add_blade(farms.blade("S1", 6000, :yard))
  expect storage.load("farm.json").0 == expected
}
