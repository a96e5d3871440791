// blades FILE [--lifts [--from NAME]]
//
// Sorts a wind farm's blades into balanced sets of three, on a board that's kept in FILE.
import cli
import file_changes
import io
import ./board { Board }
import ./report
import ./session
import ./storage { Saved }
import ./survey { Survey }
import ./units { Name }

// Sorts turbine blades into balanced sets of three, on a board that's kept in FILE.
data Options {
  file: cli.File,
  lifts: Bool,  // print the lift list and exit
  from: Text?,  // with --lifts, start at this turbine
}

Options is cli.Cli { file as "FILE", from as "--from NAME" }

// **Two ways to write.** A save first checks that nobody else has changed the file, and a copy only
// takes a name that's free.
claim never uses files except [
  file_changes.snapshot,
  file_changes.Snapshot.replace_if_unchanged,
  io.save_new,
]

claim never uses file_changes.Snapshot.replace_if_unchanged except [Saved.update]
claim never uses io.save_new except [Saved.keep_copy]

// **Only FILE is saved to, and a copy is named after it.** A `Saved` can only come from `load`, and
// both ways to write take their path from the file that was loaded.
claim before storage.load(path) {
  any cli.read<Options>(_, _, _, _, _) returned options { path == options.file.path() }
}

// **Printing writes nothing.** With --lifts, neither of the two ways to write is used.
claim before Saved.update(_, _) {
  any cli.read<Options>(_, _, _, _, _) returned options { not options.lifts }
}

claim before Saved.keep_copy(_, _) {
  any cli.read<Options>(_, _, _, _, _) returned options { not options.lifts }
}

// Reads a name as a form does, and returns none unless it's a turbine's.
fn find_turbine(farm: Board, typed: Str) -> Name? {
  names = farm.turbines.map(turbine => copy turbine.name)
  name = try units.read_name(typed, names)
  if names.has(name) { name } else { none }
}

// Returns the exit code.
fn print_lifts(take farm: Board, from: Text?) -> u8 {
  var start: Name? = none
  if from is some(typed) {
    start = find_turbine(farm, typed)
    if start is none { return io.report(1, "blades: there's no turbine {typed}") }
  }

  Console.print(report.text(Survey.new(farm), start))
  0
}

fn main() -> u8 {
  options = cli.read<Options>("blades") catch e { return cli.report(e) }

  // A `where` on Options could say this, but `stet needs` would lose track of which file is used.
  if options.from is not none and not options.lifts {
    return cli.report(cli.invalid("blades", "--from needs --lifts"))
  }

  (farm, saved) = storage.load(options.file.path()) catch e {
    return io.report(1, "blades: can't read the board: {e}")
  }

  if options.lifts {
    if not saved.has_file() { return io.report(1, "blades: there's no such board") }
    return print_lifts(farm, options.from)
  }

  session.run(farm, saved)
}
