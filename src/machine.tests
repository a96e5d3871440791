// Runs the whole program on a simulated machine, for planners.tests.
import json
import tasks
import extra/tui
import server/scenarios {
  HostProcess, main_host, read_file, run_command, start_command, write_file,
}
import ./board { Board, Place }
import ./farms { example_file, full_farm }
import ./main
import ./storage

// Plays a scene on a machine that has this one file, and nothing running yet.
pub fn on_machine(file: [u8], path: Str = "farm.json", scene: fn()) {
  scenarios.run(main.main, autostart: false, () => {
    write_file(path, file)
    scene()
  })
}

// The file of a farm with one turbine.
pub fn small_file() -> Text { storage.encode(full_farm(1)) }

// The same, after its first blade has been sent to this place.
pub fn file_with_move(to: Place) -> Text {
  var farm = full_farm(1)
  farm.move(0, to)
  storage.encode(farm)
}

pub fn fill_disk() { main_host().edit_disk((edit disk) => disk.free_bytes = 0) }

pub fn free_disk() {
  main_host().edit_disk((edit disk) => disk.free_bytes = 1_000_000)
}

pub fn pause(time: Duration = 1s) { _ = tasks.sleep(time) }

pub fn start(path: Str = "farm.json") -> HostProcess { start_command(path, has_terminal: true) }

// Sends the example's L-1041 to the yard, lets that save, and then puts the original file back.
pub fn start_and_lose_a_save() -> HostProcess {
  planner = start()
  planner.type_text("y")
  pause()
  write_file("farm.json", example_file)
  pause(3s)
  expect screen_of(planner).contains("NOT SAVED")
  planner
}

// Two planners open the file, and the first presses this key and quits. Returns the second.
pub fn start_behind_a_colleague(key: Str) -> HostProcess {
  (first, second) = (start(), start())
  pause()
  press_slowly(first, key + "q")
  expect first.wait_for_exit(5s) == 0
  second
}

pub fn press_slowly(planner: HostProcess, keys: Str) {
  for key in keys.chars {
    planner.type_text("{key}")
    pause()
  }
}

pub table Exit  | saved_code: Int | unsaved_code: Int {
  quit          | 0               | 1
  control_c     | 130             | 1
  end_of_input  | 130             | 1
  hangup        | 129             | 129
  interrupt     | 130             | 130
  asked_to_stop | 143             | 143
}

// Returns the exit code.
pub fn leave(planner: HostProcess, how: Exit) -> Int? {
  match how {
    :quit => planner.type_text("q")
    :control_c => planner.type_text("\x03")
    :end_of_input => planner.close_input()
    :hangup => planner.signal(:hup)
    :interrupt => planner.signal(:int)
    :asked_to_stop => planner.signal(:term)
  }

  planner.wait_for_exit(5s)
}

// What a terminal of this size shows now, and not all that was ever drawn on it.
pub fn screen_of(planner: HostProcess, columns: Size = 80, rows: Size = 24) -> Text {
  var terminal = tui.Pane.new(columns, rows, 0)
  _ = terminal.push(planner.terminal_output())
  terminal.frame(0).text()
}

// Where the plan in farm.json has each blade.
pub fn saved_places() -> List<Place> {
  text = read_file("farm.json") else panic("the board's file is missing")
  json.decode<Board>(text).blades.map(blade => copy blade.planned)
}

pub fn crane_work_in(file: Str) -> Text { run_command("{file} --lifts").stdout.lines()[0] }
