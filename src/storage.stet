// Keeps a board in a JSON file.
import file_changes { Snapshot }
import io
import json
import ./board { Board }
import ./mistakes { Listing }

type Standing =
  | settled
  | unsynced  // A write failed but reached the file, where a power cut could undo it.
  | unknown   // A write failed, and so did reading the file to see what it had done.
  | theirs    // This planner's work was found in someone else's save, so the file is theirs.

// `own` is what the file held when this program opened it or last wrote it.
pub type Saved {
  path: Path,
  own: Snapshot,
  standing: Standing = :settled,
  // The board that was last found to need no saving.
  farm: Frozen<Board>?,
  // The board that was opened, until a write may have reached the file.
  opened: Frozen<Board>?,
}
  claim if @farm is some(kept) and @farm != @opened and @standing is not :theirs {
    @own.bytes == encode(kept.value).bytes
  }
  // **One file.** It keeps to the file that it was loaded from.
  claim every method { @path == old @path }

// A file that's missing is an empty board. One that breaks the board's rules is refused.
pub fn load(path: Path) -> (Board, Saved) {
  claim if succeeds { result.1.path == path }

  snapshot = file_changes.snapshot(path)
  farm = if snapshot.bytes is some(bytes) { decode(bytes) } else { Board.new() }
  opened = Frozen.of(farm)
  (farm, Saved { path, own: snapshot, farm: opened, opened })
}

// The reader only says that a rule is broken, so a file that it refuses is searched for the cause.
fn decode(bytes: [u8]) -> Board {
  json.decode_saved<Board>(bytes) catch e {
    listing = json.decode_strict<Listing>(bytes) catch _ { fail e }
    if listing.find_mistake() is some(mistake) { fail mistake }
    fail e
  }
}

pub fn encode(farm: Board) -> Text { json.pretty(json.encode(farm)) + "\n" }

// Whether a file has just this board, however it's laid out.
fn has_board(file: Snapshot, farm: Board) -> Bool {
  bytes = file.bytes else return false
  listing = json.decode_strict<Listing>(bytes) catch _ { return false }
  listing.turbines == farm.turbines and listing.blades == farm.blades
}

pub fn Saved.has_file(self) -> Bool { @own.bytes is not none }

pub fn Saved.holds(self, farm: Board) -> Bool { @farm is some(kept) and kept.value == farm }

// Fails with `changed` if someone else has saved another board, so that it isn't overwritten.
pub fn Saved.update(edit self, farm: Board) {
  // **Only this board.** That's all that it writes, and only over its own bytes.
  claim before Snapshot.replace_if_unchanged(seen, to, written) {
    to == old @path
      and written == encode(farm).bytes
      and seen.bytes == (old @own).bytes
      and old @standing is not :theirs
  }

  // **Never a colleague's.** Bytes only become its own by its writing them.
  claim @own.bytes == (old @own).bytes
    or (@own.bytes == encode(farm).bytes
      and Snapshot.replace_if_unchanged called
      and every Snapshot.replace_if_unchanged failed e { e.reason is not :changed })

  claim if old @standing is :theirs { @standing is :theirs }

  // **No silent failure.** It only succeeds if it wrote the board, or has just read it from the
  // file, or the board is as it was opened, so that there's no work to lose.
  claim if succeeds {
    @holds(farm)
      and (Snapshot.replace_if_unchanged returned _
        or (any file_changes.snapshot(from) returned found {
          from == @path
            and (found.bytes == encode(farm).bytes or has_board(found, farm) returned true)
        })
        or (old @opened is some(first) and first.value == farm))
  }

  claim @opened is none or (@opened == old @opened and not Snapshot.replace_if_unchanged returned _)
  claim if fails { not @holds(farm) }

  if @opened is some(first) and first.value == farm {
    @farm = first
    return
  }

  // The file may have changed since the last save, so nothing counts until it has been read again.
  @farm = none
  current = file_changes.snapshot(@path)
  bytes = encode(farm).into_bytes()

  // If the file has gone, the write is refused, and says whether its folder has too.
  if @standing is :theirs or (current.bytes is not none and current.bytes != @own.bytes) {
    is_there = current.bytes == bytes or has_board(current, farm)
    if @standing is :unknown or not is_there { fail io.error(@path, :changed) }
    @standing = :theirs
  } else if @standing is not :settled or current.bytes != bytes {
    @write(bytes)
  }

  @farm = Frozen.of(farm)
}

fn Saved.write(edit self, bytes: [u8]) {
  proved require @farm is none

  before = (replace(edit @standing, :unknown), @opened.take())
  @own.replace_if_unchanged(@path, bytes) catch e {
    // A write that fails may still have reached the file. That has to be found out at once, even
    // after a signal, since later the same bytes could be a colleague's.
    if e.reason is not :changed and as_cleanup(() => file_changes.snapshot(@path)).bytes == bytes {
      (@own, @standing) = (Snapshot { bytes }, :unsynced)
    } else {
      (@standing, @opened) = before
    }

    fail e
  }

  (@own, @standing) = (Snapshot { bytes }, :settled)
}

pub fn Saved.copy_path(self, number: Int) -> Path { "{@path}.unsaved-{number}" }

// Keeps a board that couldn't be saved beside its file, under the lowest number that's free.
pub fn Saved.keep_copy(self, farm: Board) -> Path {
  // **A true copy.** It writes only this board, and only succeeds with the name that it wrote to.
  claim before io.save_new(_, written, _) { written == encode(farm).bytes }
  claim if succeeds { last io.save_new(to, _, _) returned _ and to == result }

  // **The lowest number.** It tries each in turn, and only goes on if that name is taken.
  claim before io.save_new(to, _, _) {
    to == @copy_path(io.save_new.calls.size + 1)
      and not io.save_new returned _
      and every io.save_new failed e { e.reason is :exists }
  }

  bytes = encode(farm).into_bytes()
  var number = 0
  loop {
    number += 1
    to = @copy_path(number)
    io.save_new(to, bytes) catch io.Error { reason: :exists, .. } { continue }
    return to
  }
}
