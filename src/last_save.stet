// The save that ends a session, and what's done with a board that it can't save.
import io
import ./board { Board }
import ./storage { Saved }

// What became of the board. `problem` says why it isn't in its own file.
pub type Fate =
  | saved
  | copied(to: Path, problem: io.Error)
  | stranded(unsaved: Board, problem: io.Error, copy_problem: io.Error)

pub fn save_or_copy(edit saved: Saved, farm: Board) -> Fate {
  // **Never lost.** The board is saved, or else copied, or else left for `announce` to print.
  claim (result is :saved) == (Saved.update(_, farm) returned _)
  claim (Saved.keep_copy called) == (result is not :saved)
  claim (result is :copied(_, _)) == (Saved.keep_copy(_, farm) returned _)
  claim if result is :stranded(unsaved, _, _) { unsaved == farm }

  saved.update(farm) catch problem {
    kept = saved.keep_copy(farm) catch e { return :stranded(farm, problem, e) }
    return :copied(kept, problem)
  }

  :saved
}

// Says where the board is, if it isn't in its own file.
pub fn announce(fate: Fate) {
  claim (Console.print called) == (fate is :stranded(_, _, _))
  claim before Console.print(printed) {
    fate is :stranded(unsaved, _, _) and printed == storage.encode(unsaved)
  }

  match fate {
    :saved => {}
    :copied(kept, problem) => {
      Log.line("blades: can't save the board, so it's kept in {kept.display()}: {problem}")
    }
    :stranded(unsaved, problem, copy_problem) => {
      Console.print(storage.encode(unsaved))
      Log.line("blades: can't keep a copy of the board: {copy_problem}")
      Log.line("blades: can't save the board, so it's printed above: {problem}")
    }
  }
}
