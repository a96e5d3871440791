// These tests run whole programs on a simulated machine, to kill them and to run two at once.
import io
import server/scenarios { main_host, read_file, remove_file, run_command, write_file }
import ./board { Place }
import ./farms { example_file }
import ./machine {
  Exit, crane_work_in, file_with_move, fill_disk, free_disk, leave, on_machine, pause, press_slowly,
  saved_places, screen_of, small_file, start, start_and_lose_a_save, start_behind_a_colleague,
}
import ./storage

type Mishap = replaced | deleted | locked

test "a move is saved even if the program is then killed" with scenarios {
  on_machine(small_file(), () => {
    planner = start()
    planner.type_text("y")
    pause()
    planner.signal(:kill)
    expect saved_places()[0] == :yard
  })
}

test "a save that failed is made once the disk has room, with no key pressed" with scenarios {
  on_machine(small_file(), () => {
    fill_disk()
    planner = start()
    planner.type_text("y")
    pause()
    expect planner.terminal_output().contains("NOT SAVED") and saved_places()[0] != :yard

    free_disk()
    pause()
    planner.signal(:kill)
    expect saved_places()[0] == :yard
  })
}

test "saving resumes if the file gets its bytes back, with no key pressed" with scenarios {
  on_machine(example_file, () => {
    planner = start()
    pause()
    write_file("farm.json", concat([example_file, " "]))
    press_slowly(planner, "r")
    expect screen_of(planner).contains("NOT SAVED")

    write_file("farm.json", example_file)
    pause()
    expect not screen_of(planner).contains("NOT SAVED")
    expect crane_work_in("farm.json") == "1 lift in 1 visit"
    expect leave(planner, :quit) == 0 and read_file("farm.json.unsaved-1") is none
  })
}

test "a kill, a power cut or a failing disk leaves the old board or the new one" with scenarios {
  (before, after) = (small_file(), file_with_move(:yard))
  on_machine(before, () => {
    var is_saved = false
    simulate(() => {
      planner = start()
      planner.type_text("y")
      pause()
      planner.type_text("q")
      is_saved = planner.wait_for_exit(60s) == 0
    })

    found = read_file("farm.json")
    expect found == after or (found == before and not is_saved)
  })
}

test "of two planners who move a blade at once, one is saved and the other is told" with scenarios {
  on_machine(small_file(), () => {
    (first, second) = (start(), start())
    pause()
    first.type_text("y")
    second.type_text("r")
    pause()
    for planner in [first, second] { planner.type_text("q") }

    (winner, loser) = if saved_places()[0] == :yard { (first, second) } else { (second, first) }
    expect saved_places()[0] is :yard | :shop
    expect winner.wait_for_exit(5s) == 0 and loser.wait_for_exit(5s) == 1
    expect loser.terminal_output().contains("NOT SAVED")
  })
}

test "a planner is told if something overwrites work that was already saved" with scenarios {
  stale = small_file()
  on_machine(stale, () => {
    planner = start()
    planner.type_text("y")
    pause()
    expect saved_places()[0] == :yard

    write_file("farm.json", stale)
    pause(3s)
    expect planner.terminal_output().contains("NOT SAVED")
    planner.type_text("q")
    expect planner.wait_for_exit(5s) == 1 and read_file("farm.json") == stale
    expect read_file("farm.json.unsaved-1") == file_with_move(:yard)
  })
}

test "the lift list doesn't hide that the board isn't saved" with scenarios {
  on_machine(small_file(), () => {
    fill_disk()
    planner = start()
    planner.type_text("yl")
    pause()
    expect screen_of(planner).contains("Remove 1A") and screen_of(planner).contains("NOT SAVED")
  })
}

test "NOT SAVED is in sight on every screen until a save succeeds" with scenarios {
  keys = each("", "\r", "l", "?", "t", "E", "\tb", "\te")
  (columns, rows): (Size, Size) = each((80, 24), (60, 10))
  on_machine(small_file(), () => {
    fill_disk()
    planner = start()
    planner.resize(columns, rows)
    planner.type_text("y" + keys)
    pause()
    expect screen_of(planner, columns, rows).contains("NOT SAVED")
    expect screen_of(planner, columns, rows).contains("farm.json.unsaved-1")

    free_disk()
    pause()
    expect not screen_of(planner, columns, rows).contains("NOT SAVED")
    expect saved_places()[0] == :yard
  })
}

test "quitting keeps an unsaved board in a second file, and doesn't print it" with scenarios {
  on_machine(example_file, () => {
    planner = start_and_lose_a_save()
    planner.type_text("q")
    expect planner.wait_for_exit(5s) == 1 and read_file("farm.json") == example_file.utf8()
    expect not planner.terminal_output().contains(`"planned"`)
    message = screen_of(planner, columns: 200)
    expect message.contains("farm.json.unsaved-1") and message.contains("changed")

    lifts = run_command("farm.json.unsaved-1 --lifts").stdout
    expect lifts.starts_with("1 lift in 1 visit\n")
    expect lifts.contains("Remove L-1041 from A, for the yard")
  })
}

test "closing the terminal keeps an unsaved board under the lowest free number" with scenarios {
  on_machine(example_file, () => {
    for number in [1, 3] { write_file("farm.json.unsaved-{number}", "earlier") }
    planner = start_and_lose_a_save()
    planner.signal(:hup)
    expect planner.wait_for_exit(5s) == 129 and read_file("farm.json") == example_file.utf8()
    for number in [1, 3] { expect read_file("farm.json.unsaved-{number}") == "earlier" }
    expect run_command("farm.json.unsaved-2 --lifts").stdout.contains("Remove L-1041")
  })
}

test "the board is printed if its whole folder has gone" with scenarios {
  on_machine(example_file, path: "site/farm.json", () => {
    planner = start("site/farm.json")
    planner.type_text("y")
    pause()
    main_host().run_function(() => io.remove_tree("site") catch e { panic("{e}") })
    planner.type_text("q")
    expect planner.wait_for_exit(5s) == 1

    var farm = farms.example_farm()
    farm.move(0, :yard)
    expect planner.terminal_output().replace("\r", "").contains(storage.encode(farm))
    expect planner.terminal_output().contains("can't save the board, so it's printed above")
  })
}

test "however the program ends, the board is in its file or else in one copy" with scenarios {
  how = each(Exit.all)
  mishap: Mishap? = each(none, Mishap.replaced, Mishap.deleted, Mishap.locked)
  delay = each(0s, 3s)  // That's before and after the warning appears.
  on_machine(small_file(), () => {
    planner = start()
    planner.type_text("y")
    pause()
    match mishap {
      some(:replaced) => write_file("farm.json", "a colleague's")
      some(:deleted) => remove_file("farm.json")
      some(:locked) => main_host().edit_disk((edit disk) => disk.denied.push("farm.json"))
      none => {}
    }

    before = read_file("farm.json")
    pause(delay)
    code = leave(planner, how)
    expect read_file("farm.json") == before and read_file("farm.json.unsaved-2") is none
    kept = read_file("farm.json.unsaved-1")
    if mishap is none {
      expect code == how.saved_code and before == file_with_move(:yard) and kept is none
    } else {
      expect code == how.unsaved_code and kept == file_with_move(:yard)
    }
  })
}

test "a signal that comes just after q doesn't cut the last save or the copy short" with scenarios {
  how = each(Exit.hangup, Exit.interrupt, Exit.asked_to_stop)
  is_deleted = each(false, true)
  on_machine(small_file(), () => {
    planner = start()
    pause()
    if is_deleted { remove_file("farm.json") }
    main_host().set_disk_fault(:slow(50ms))
    planner.type_text("yq")
    pause(20ms)
    expect leave(planner, how) == how.unsaved_code
    (file, kept) = (read_file("farm.json"), read_file("farm.json.unsaved-1"))
    expect (file else kept) == file_with_move(:yard) and (kept is not none) == is_deleted
  })
}

test "two unsaved planners who leave at once each get a copy of their own" with scenarios {
  on_machine(small_file(), () => {
    (first, second) = (start(), start())
    pause()
    remove_file("farm.json")
    main_host().set_disk_fault(:slow(10ms))
    first.type_text("yq")
    second.type_text("rq")
    for (planner, place) in [(first, Place.yard), (second, Place.shop)] {
      expect planner.wait_for_exit(5s) == 1
      number = if screen_of(planner, columns: 200).contains("unsaved-1") { 1 } else { 2 }
      expect read_file("farm.json.unsaved-{number}") == file_with_move(place)
    }
  })
}

test "a planner who makes a colleague's saved plan too never writes over it" with scenarios {
  keys = each("Fu", "F", "Fr")
  on_machine(example_file, () => {
    planner = start_behind_a_colleague("F")
    theirs = read_file("farm.json")
    press_slowly(planner, keys)
    is_unsaved = keys == "Fr"
    expect planner.terminal_output().contains("NOT SAVED") == is_unsaved
    expect leave(planner, :quit) == Int(is_unsaved)
    expect read_file("farm.json") == theirs and crane_work_in("farm.json") == "7 lifts in 5 visits"
    expect (read_file("farm.json.unsaved-1") is not none) == is_unsaved
    if is_unsaved {
      expect crane_work_in("farm.json.unsaved-1") == "8 lifts in 6 visits"
    }
  })
}

test "an undo doesn't bring back work that a colleague has marked as done" with scenarios {
  on_machine(example_file, () => {
    press_slowly(start(), "Fq")
    planner = start_behind_a_colleague("M")
    press_slowly(planner, "Mu")
    expect leave(planner, :quit) == 0 and crane_work_in("farm.json") == "0 lifts in 0 visits"
  })
}
