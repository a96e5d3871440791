import io
import system { FakeDisk }
import ./board { Blade, Turbine }
import ./farms { Few, Move, full_farm, mixed_farm, mixed_place }
import ./mistakes { Mistake }

with Fs, Disk, FileInfo, FileControl = FakeDisk.new()

const path: Path = "farm.json"

fn opened() -> Saved { load(path).1 }

fn on_disk() -> List<u8>? { file_changes.snapshot(path).bytes }

test "a missing file is an empty board, and isn't created until there's a change" {
  var saved = opened()
  saved.update(Board.new())
  expect load(path).0 == Board.new() and not io.exists(path)
}

test "a board and its plan are read back as they were saved" (moves: List<Move>) {
  var saved = opened()
  saved.update(mixed_farm(moves))
  expect saved.holds(mixed_farm(moves)) and load(path).0 == mixed_farm(moves)
}

test "a file that breaks a rule is refused" {
  (good, bad) = each(
    (`"1B"`, `"1A"`),                        // a serial twice
    (`"position": "b"`, `"position": "a"`),  // two blades in one position
    (`"name": "T1"`, `"name": "T9"`),        // blades on a turbine that's missing
  )
  io.save(path, encode(full_farm(1)).replace(good, bad))
  expect load(path) fails Mistake(_)
}

test "a file with a bad value or an unknown field is refused" {
  (good, bad) = each(
    (`"1B"`, `"1b"`),
    (`6000.0`, `-1`),
    (`"tolerance"`, `"height": 80, "tolerance"`),  // The next save would drop this.
    (`"turbines"`, `"turbnes"`),                   // It's no help to say that a turbine is missing.
  )
  io.save(path, encode(full_farm(1)).replace(good, bad))
  expect load(path) fails json.Error { .. }
}

// A file of `mixed_farm` that someone is editing by hand.
data Edited { turbines: List<Turbine>, blades: List<Blade> }

Edited is json.Json

type Edit = serial(Few, Few) | now(Move) | planned(Move) | add_turbine(Few) | drop_turbine
type Edits = List<Edit> where it.size <= 3

fn Edited.apply(edit self, change: Edit) {
  match change {
    :serial(blade, number) => @blades[blade].serial = "B{number}"
    :now(step) => @blades[step.blade].now = mixed_place(step.place)
    :planned(step) => @blades[step.blade].planned = mixed_place(step.place)
    :add_turbine(number) => @turbines.push(farms.turbine("T{number}"))
    :drop_turbine => _ = @turbines.pop()
  }
}

// Every true complaint about the file.
fn Edited.complaints(self) -> List<Text> {
  var found = List<Text>()
  for turbine in @turbines {
    if @turbines.count(other => other.name == turbine.name) > 1 {
      found.push("two turbines have the name {turbine.name}")
    }
  }

  for index, blade in @blades {
    if @blades.count(other => other.serial == blade.serial) > 1 {
      found.push("two blades have the serial {blade.serial}")
    }

    for (when, places) in [
      ("now", @blades.map(each => copy each.now)),
      ("in the plan", @blades.map(each => copy each.planned)),
    ] {
      :rotor(slot) = places[index] else continue
      if not @turbines.any(turbine => turbine.name == slot.turbine) {
        found.push("{blade.serial} is on {slot.turbine} {when}, but there's no such turbine")
      }

      for earlier, other in @blades[..index] {
        if places[earlier] != places[index] { continue }
        found.push("{places[index].label()} holds both {other.serial} and {blade.serial} {when}")
      }
    }
  }

  found
}

test "an edited file is refused exactly if it has a mistake, and one of them is named" (
  edits: Edits,
) {
  farm = mixed_farm([])
  var file = Edited { turbines: farm.turbines, blades: farm.blades }
  for change in edits { file.apply(change) }
  io.save(path, json.encode(file))
  _ = load(path) catch e {
    expect file.complaints().has("{e}")
    return
  }

  expect file.complaints().is_empty()
}

test "one planner doesn't overwrite another's work" {
  var first = opened(), second = opened()
  first.update(full_farm(1))
  for _ in 0..2 {
    expect second.update(full_farm(2)) fails io.Error { reason: :changed, .. }
  }

  expect load(path).0 == full_farm(1) and not second.holds(full_farm(2))
}

test "saving recovers once the disk does, whichever earlier saves reached it" {
  var saved = opened()
  saved.update(full_farm(1))
  simulate(
    () => for count in [2, 3] {
      saved.update(full_farm(count)) catch _ {}
    }
  )

  last = full_farm(each(1, 3, 4))
  before = on_disk()
  if saved.standing is :unknown and before != saved.own.bytes {
    // It couldn't read back a write that failed, so these bytes may be a colleague's.
    expect saved.update(last) fails io.Error { reason: :changed, .. }
    expect on_disk() == before
    return
  }

  saved.update(last)
  expect load(path).0 == last
}

test "saving recovers, whichever one call of an earlier save failed" {
  run_as_written()
  var saved = opened()
  calls_before = each(0..=60)
  Fs.failing_calls = [calls_before]
  saved.update(full_farm(1)) catch _ {}
  if calls_before == 60 { expect not Fs.failing_calls.is_empty() }  // So no call was left out.

  Fs.failing_calls = []
  last = full_farm(each(0, 1, 2))
  saved.update(last)
  expect load(path).0 == last
}

test "a board counts as saved if the file has it in another layout, which is left alone" {
  var saved = opened()
  saved.update(full_farm(1))
  compact = json.encode(full_farm(2))
  io.save(path, compact)
  saved.update(full_farm(2))
  expect saved.update(full_farm(each(0, 1))) fails io.Error { reason: :changed, .. }
  expect on_disk() == compact.bytes
}

test "a colleague's undo isn't overwritten by a planner who had made the same change" {
  io.save(path, encode(full_farm(1)))
  var first = opened(), second = opened()
  first.update(full_farm(2))
  second.update(full_farm(2))
  first.update(full_farm(1))
  expect second.update(full_farm(2)) fails io.Error { reason: :changed, .. }
  expect load(path).0 == full_farm(1)
}

// What an onlooker knows of one planner. `own` is what they opened or last put in the file, and
// `has_matched` is whether their work has ever been found in a colleague's save.
data Planner {
  saved: Saved,
  opened: Board,
  own: List<u8>?,
  has_saved: Bool = false,
  has_matched: Bool = false,
}

fn Planner.new() -> Planner {
  (farm, saved) = load(path)
  Planner { saved, opened: farm, own: on_disk() }
}

fn Planner.expect_fair_save(edit self, farm: Board, has_room: Bool) {
  before = on_disk()
  may_write = before == @own and not @has_matched
  Fs.free_bytes = if has_room { 1_000_000 } else { 0 }
  var is_safe = true
  @saved.update(farm) catch e {
    expect (e.reason is :changed or not has_room) and on_disk() == before
    is_safe = false
  }

  if on_disk() != before {
    expect may_write and on_disk() == encode(farm).bytes
    (@own, @has_saved) = (on_disk(), true)
  }

  has_work = @has_saved or farm != @opened
  expect is_safe == (on_disk() == encode(farm).bytes or not has_work)
  expect is_safe or not (may_write and has_room)
  if is_safe and has_work and not may_write { @has_matched = true }
}

type Turbines = Int where 0 <= it <= 2
type Event = save(Turbines) | overwritten(Turbines) | deleted
type Events = List<Event> where it.size <= 12

test "whatever happens to the file, a save succeeds only if it has the planner's work" (
  events: Events,
) {
  var planner = Planner.new()
  for event in events {
    match event {
      :save(count) => planner.expect_fair_save(full_farm(count), true)
      :overwritten(count) => io.save(path, encode(full_farm(count)))
      :deleted => io.remove(path)
    }
  }
}

type Seat = Int where 0 <= it <= 2
type Turn = save(Seat, Turbines) | save_with_no_room(Seat, Turbines) | reopen(Seat)
type Turns = List<Turn> where it.size <= 16

test "however planners take turns, none writes over another's save, or is warned for nothing" (
  turns: Turns,
) {
  var planners = List.filled_by(3, _ => Planner.new())
  for turn in turns {
    match turn {
      :save(seat, count) => planners[seat].expect_fair_save(full_farm(count), true)
      :save_with_no_room(seat, count) => planners[seat].expect_fair_save(full_farm(count), false)
      :reopen(seat) => planners[seat] = Planner.new()
    }
  }
}

test "a save says so if the file's folder has gone" {
  Fs.files["site/farm.json"] = encode(full_farm(1)).into_bytes()
  var saved = load("site/farm.json").1
  io.remove_tree("site")
  expect saved.update(full_farm(2)) fails io.Error { reason: :missing, .. }
}

test "someone who only looks at a board isn't warned when another planner saves it" {
  var reader = opened(), writer = opened()
  writer.update(full_farm(1))
  reader.update(Board.new())
  expect load(path).0 == full_farm(1)
}

test "a copy takes the lowest free number, opens as a board and changes no other file" (
  moves: List<Move>,
  is_taken: [Bool; 4],
) {
  saved = opened()
  io.save(path, "a colleague's")
  for index, taken in is_taken {
    if taken {
      Fs.files["farm.json.unsaved-{index + 1}"] = "x".repeat(index).into_bytes()
    }
  }

  var expected = copy Fs.files
  lowest = (is_taken.find(false) else 4) + 1
  expected["farm.json.unsaved-{lowest}"] = encode(mixed_farm(moves)).into_bytes()
  kept = saved.keep_copy(mixed_farm(moves))
  expect Fs.files == expected and load(kept).0 == mixed_farm(moves)
}

test "on a failing disk, a copy is whole or missing, and an earlier one is left alone" {
  saved = opened()
  earlier = saved.keep_copy(full_farm(1))
  var is_kept = false
  simulate(() => {
    _ = saved.keep_copy(full_farm(2)) catch _ { return }
    is_kept = true
  })

  expect load(earlier).0 == full_farm(1)
  (farm, second) = load("farm.json.unsaved-2")
  expect farm == full_farm(2) or not (is_kept or second.has_file())
}
