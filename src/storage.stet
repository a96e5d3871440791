// Keeps a board in a JSON file.
import file_changes { Snapshot }
import io
import json
import ./board { Board }
import ./mistakes { Listing }

// What has come of this planner's saves so far.
type Standing =
  // None has reached the file, so the board that was opened is still no work to lose.
  | unwritten(opened: Frozen<Board>)
  // The latest write that reached the file succeeded.
  | written
  // A write failed but reached the file, where a power cut could undo it.
  | unsynced
  // A write failed, and so did reading the file to see what it had done.
  | unknown
  // The work was found in a colleague's save, so the file is the colleague's, and is never written
  // again. `opened` is carried over from `unwritten`.
  | theirs(opened: Frozen<Board>?)

// Returns the board that was opened, until a write may have reached the file.
fn Standing.opened(self) -> Frozen<Board>? {
  match self {
    :unwritten(opened) => opened
    :theirs(opened) => opened
    :written | :unsynced | :unknown => none
  }
}

// One planner's dealings with one file.
pub type Saved {
  path: Path,
  // What the file held when this program opened it or last wrote it.
  own: Snapshot,
  standing: Standing,
  // The board that the latest save left safe, or none if that save failed.
  last_safe: Frozen<Board>?,
}
  // **Safe for a reason.** It's the board that was opened, or a colleague has saved it, or else
  // this program has.
  claim if @last_safe is some(kept) {
    @last_safe == @standing.opened()
      or @standing is :theirs(_)
      or @own.bytes == encode(kept.value).bytes
  }
  claim if @standing is :unsynced | :unknown { @last_safe is none }
  // **One file.** It keeps to the file that it was loaded from.
  claim every method { @path == old @path }

// A file that's missing is an empty board. One that breaks the board's rules is refused.
pub fn load(path: Path) -> (Board, Saved) {
  claim if succeeds { result.1.path == path }

  snapshot = file_changes.snapshot(path)
  farm = if snapshot.bytes is some(bytes) { decode(bytes) } else { Board.new() }
  opened = Frozen.of(farm)
  (farm, Saved { path, own: snapshot, standing: :unwritten(opened), last_safe: opened })
}

// The reader only says that a rule is broken, so a file that it refuses is searched for the cause.
fn decode(bytes: [u8]) -> Board {
  json.decode_saved<Board>(bytes) catch e {
    listing = json.decode_strict<Listing>(bytes) catch _ { fail e }
    if listing.find_mistake() is some(mistake) { fail mistake }
    fail e
  }
}

pub fn encode(farm: Board) -> Text { json.pretty(json.encode(farm)) + "\n" }

// Whether a file has just this board, however it's laid out.
fn has_board(file: Snapshot, farm: Board) -> Bool {
  bytes = file.bytes else return false
  listing = json.decode_strict<Listing>(bytes) catch _ { return false }
  listing.turbines == farm.turbines and listing.blades == farm.blades
}

pub fn Saved.has_file(self) -> Bool { @own.bytes is not none }

// Whether the latest save left this board safe. The file may have changed since.
pub fn Saved.holds(self, farm: Board) -> Bool { @last_safe is some(kept) and kept.value == farm }

// Fails with `changed` if someone else has saved another board, so that it isn't overwritten.
pub fn Saved.update(edit self, farm: Board) {
  // **Only this board.** That's all that it writes, and only over its own bytes.
  claim before Snapshot.replace_if_unchanged(seen, to, written) {
    to == old @path
      and written == encode(farm).bytes
      and seen.bytes == (old @own).bytes
      and old @standing is not :theirs(_)
  }

  // **Never a colleague's.** Bytes only become its own by its writing them.
  claim @own.bytes == (old @own).bytes
    or (@own.bytes == encode(farm).bytes
      and Snapshot.replace_if_unchanged called
      and every Snapshot.replace_if_unchanged failed e { e.reason is not :changed })

  claim if old @standing is :theirs(_) { @standing is :theirs(_) }

  // **No silent failure.** It only succeeds if it wrote the board, or has just read it from the
  // file, or the board is as it was opened, so that there's no work to lose.
  claim if succeeds {
    @holds(farm)
      and (Snapshot.replace_if_unchanged returned _
        or (any file_changes.snapshot(from) returned found {
          from == @path
            and (found.bytes == encode(farm).bytes or has_board(found, farm) returned true)
        })
        or ((old @standing).opened() is some(first) and first.value == farm))
  }

  claim @standing.opened() is none
    or (@standing.opened() == (old @standing).opened()
      and not Snapshot.replace_if_unchanged returned _)
  claim if fails { not @holds(farm) }

  // A planner who has saved nothing, and is at the board that they opened, has no work to lose.
  if @standing.opened() is some(opened) and opened.value == farm {
    @last_safe = opened
    return
  }

  // The file may have changed since the last save, so nothing counts until it has been read again.
  @last_safe = none
  current = file_changes.snapshot(@path)
  bytes = encode(farm).into_bytes()
  if @may_write_over(current) {
    if current.bytes != bytes or @standing is :unsynced | :unknown { @write(bytes) }
  } else if @standing is not :unknown and (current.bytes == bytes or has_board(current, farm)) {
    // A colleague has saved the same board. After a write whose result is unknown, a match could
    // be that write's own, which isn't safe.
    @standing = :theirs(@standing.opened())
  } else {
    fail io.error(@path, :changed)
  }

  @last_safe = Frozen.of(farm)
}

// It may if the file still has this program's own bytes. If the file has gone, the write is left to
// be refused, since that says whether its folder has gone too.
fn Saved.may_write_over(self, current: Snapshot) -> Bool {
  @standing is not :theirs(_) and (current.bytes == @own.bytes or current.bytes is none)
}

fn Saved.write(edit self, bytes: [u8]) {
  proved require @last_safe is none

  @own.replace_if_unchanged(@path, bytes) catch e {
    if e.reason is not :changed { @read_back(bytes) }
    fail e
  }

  (@own, @standing) = (Snapshot { bytes }, :written)
}

// A write that fails may still have reached the file. That has to be found out at once, even after
// a signal, since later the same bytes could be a colleague's.
fn Saved.read_back(edit self, bytes: [u8]) {
  proved require @last_safe is none

  found = as_cleanup(() => file_changes.snapshot(@path)) catch e {
    @standing = :unknown
    fail e
  }

  if found.bytes == bytes { (@own, @standing) = (Snapshot { bytes }, :unsynced) }
}

pub fn Saved.copy_path(self, number: Int) -> Path { "{@path}.unsaved-{number}" }

// Keeps a board that couldn't be saved beside its file, under the lowest number that's free.
pub fn Saved.keep_copy(self, farm: Board) -> Path {
  // **A true copy.** It writes only this board, and only succeeds with the name that it wrote to.
  claim before io.save_new(_, written, _) { written == encode(farm).bytes }
  claim if succeeds { last io.save_new(to, _, _) returned _ and to == result }

  // **The lowest number.** It tries each in turn, and only goes on if that name is taken.
  claim before io.save_new(to, _, _) {
    to == @copy_path(io.save_new.calls.size + 1)
      and not io.save_new returned _
      and every io.save_new failed e { e.reason is :exists }
  }

  bytes = encode(farm).into_bytes()
  var number = 0
  loop {
    number += 1
    to = @copy_path(number)
    io.save_new(to, bytes) catch io.Error { reason: :exists, .. } { continue }
    return to
  }
}
