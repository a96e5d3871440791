// Keeps a board in a JSON file.
import file_changes { Snapshot }
import io
import json
import ./board { Board }
import ./mistakes { Listing }

// What the file held when this program last read or wrote it. A write that fails may still have
// reached the file, so its bytes are kept in `unconfirmed`, to tell them from someone else's.
// Until a write succeeds, `farm` can only be the board that was opened.
pub type Saved {
  pub readonly path: Path,
  farm: Frozen<Board>?,
  snapshot: Snapshot,
  unconfirmed: List<u8>? = none,
  has_written: Bool = false,
}
  claim if @has_written and @farm is some(kept) { @snapshot.bytes == encode(kept.value).bytes }
  // **One file.** It keeps to the file that it was loaded from.
  claim every method { @path == old @path }

// A file that's missing is an empty board. One that breaks the board's rules is refused.
pub fn load(path: Path) -> (Board, Saved) {
  claim if succeeds { result.1.path == path }

  snapshot = file_changes.snapshot(path)
  farm = if snapshot.bytes is some(bytes) { decode(bytes) } else { Board.new() }
  (farm, Saved { path, farm: Frozen.of(farm), snapshot })
}

// The reader only says that a rule is broken, so a file that it refuses is searched for the cause.
fn decode(bytes: [u8]) -> Board {
  json.decode_saved<Board>(bytes) catch e {
    listing = json.decode_strict<Listing>(bytes) catch _ { fail e }
    if listing.find_mistake() is some(mistake) { fail mistake }
    fail e
  }
}

pub fn encode(farm: Board) -> Text { json.pretty(json.encode(farm)) + "\n" }

pub fn Saved.has_file(self) -> Bool { @snapshot.bytes is not none }

pub fn Saved.holds(self, farm: Board) -> Bool {
  @unconfirmed is none and @farm is some(kept) and kept.value == farm
}

// Fails with `changed` if someone else has written the file, so that their work isn't overwritten.
pub fn Saved.update(edit self, farm: Board) {
  // **Only this board.** That's all that it writes, and only over its own bytes.
  claim before Snapshot.replace_if_unchanged(seen, to, written) {
    to == old @path and written == encode(farm).bytes and seen.bytes == (old @snapshot).bytes
  }

  // **Never a colleague's.** Bytes only become its own by its writing them.
  claim @snapshot.bytes == (old @snapshot).bytes
    or (@snapshot.bytes == encode(farm).bytes
      and Snapshot.replace_if_unchanged called
      and every Snapshot.replace_if_unchanged failed e { e.reason is not :changed })

  // **No silent failure.** It only succeeds if it wrote the board, or has just read it from the
  // file, or the board is as it was opened, so that there's no work to lose.
  claim if succeeds {
    @holds(farm)
      and (Snapshot.replace_if_unchanged returned _
        or (any file_changes.snapshot(from) returned found {
          from == @path and found.bytes == encode(farm).bytes
        })
        or (not old @has_written and old @farm is some(kept) and kept.value == farm))
  }

  claim @has_written == (old @has_written or Snapshot.replace_if_unchanged returned _)
  claim @has_written or @farm is none or @farm == old @farm
  claim if fails { not @holds(farm) }

  // A write that failed may have reached the file, and one that succeeded may have been overwritten
  // since. So nothing counts as saved until the file has been read again.
  if @has_written or @unconfirmed is not none {
    kept = @farm.take()
    current = file_changes.snapshot(@path)
    if @unconfirmed.take() is some(tried) and current.bytes == tried {
      @snapshot = current
    } else if current.bytes == @snapshot.bytes or not @has_written {
      @farm = kept
    }
  }

  if @holds(farm) { return }
  bytes = encode(farm).into_bytes()
  @unconfirmed = bytes
  @snapshot.replace_if_unchanged(@path, bytes)
  self = Saved {
    path: @path,
    farm: Frozen.of(farm),
    snapshot: Snapshot { bytes },
    has_written: true,
  }
}

pub fn copy_path(path: Path, number: Int) -> Path { "{path}.unsaved-{number}" }

// Keeps a board that couldn't be saved beside its file, under the lowest number that's free.
pub fn keep_copy(path: Path, farm: Board) -> Path {
  // **A true copy.** It writes only this board, and only succeeds with the name that it wrote to.
  claim before io.save_new(_, written, _) { written == encode(farm).bytes }
  claim if succeeds { last io.save_new(to, _, _) returned _ and to == result }

  // **The lowest number.** It tries each in turn, and only goes on if that name is taken.
  claim before io.save_new(to, _, _) {
    to == copy_path(path, io.save_new.calls.size + 1)
      and not io.save_new returned _
      and every io.save_new failed e { e.reason is :exists }
  }

  bytes = encode(farm).into_bytes()
  var number = 0
  loop {
    number += 1
    to = copy_path(path, number)
    io.save_new(to, bytes) catch io.Error { reason: :exists, .. } { continue }
    return to
  }
}
