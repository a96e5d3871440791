# Reviews

## 2027-01-08, of 7ae90d5
Two bugs, both on unusual boards. Nothing wrong was found on ordinary ones.

### What was tried
All of it was run on the built program, through a real terminal where it needs one.
- 400 random farms of 2 to 7 turbines, against a separate model: `f`'s lists, the plan after `F`,
  the spares' crane work, the fewest visits, and following `--from` at every turbine. All agreed.
- `F` against `f` and Enter down the board, on five farms of 60 to 200 turbines with no plan yet. All
  agreed. On tangled plans they can differ, which is bug 1.
- Random keys, one by one and in bursts, on screens from 1 by 1 to 200 by 60. Alt, Ctrl and function
  keys, a paste, long names, and odd names for `--from`.
- Files that are empty, cut short, doubled or mistyped, and ones that are linked, replaced or deleted
  while open. Two planners at once, four signals, and Ctrl-Z with an unsaved board.
- Farms of up to 1,000 turbines, and yards of up to 1,600 blades.

### Bug 1: `F` takes a fix that costs an extra visit, where nothing warns of it
**Input.** 17 turbines exchange blades, on a farm of 96 where 37 fail. Only T0 has a fix.

    import json
    slot = lambda i: {"rotor": {"turbine": f"T{i // 3}", "position": "abc"[i % 3]}}
    masses = [5996.6, 6002.5, 6003.4] + [6000] * 177
    turbines = [{"name": f"T{i}", "blade_type": "X" if i < 60 else "Y", "tolerance": 60}
                for i in range(96)]
    blades = [{"serial": f"B{i}", "blade_type": "X", "mass": mass, "balance_point": 10,
               "now": slot((7 * i + 4) % 51 if i < 51 else i), "planned": slot(i)}
              for i, mass in enumerate(masses)]
    json.dump({"turbines": turbines, "blades": blades}, open("tangle.json", "w"))

Open it and press `f` and Enter. Then press `u` and `F`.

**Right answer.** Both give 100 lifts in 22 visits, since `F` takes the first fix in `f`'s list.
NOTES.md only excuses a difference where dozens of turbines exchange blades, and says that `f` then
warns of cheaper fixes. The owner accepted estimates "with today's warning".

**What it did.** `f` shows no warning, and gives 100 lifts in 22 visits. `F` gives 100 lifts in
**23** visits, with no warning either, nor "about" or "fewer may do". On like farms with random
tangles, `F` cost an extra visit with no warning in 2 of 8 that had 16 turbines in the tangle, and 4
of 8 that had 20. It never did with 12 or fewer.

### Bug 2: closing the terminal during a slow `f` loses work, and leaves no copy
This takes an `f` of over 5 seconds, which only a huge yard of identical blades gave.

**Input.** `f` takes 8 seconds on T1 here. It takes 3 with 1,000 spares, and a half with 600.

    import json
    places = [{"rotor": {"turbine": "T0", "position": p}} for p in "abc"] + ["yard"] * 1600
    turbines = [{"name": name, "blade_type": "X", "tolerance": 60} for name in ["T0", "T1"]]
    blades = [{"serial": f"B{i}", "blade_type": "X", "mass": 6000, "balance_point": 12.3,
               "now": place, "planned": place} for i, place in enumerate(places)]
    json.dump({"turbines": turbines, "blades": blades}, open("yard.json", "w"))

Open it, add a space to the end of the file from outside, press `r` and wait for NOT SAVED. Then press
Down and `f`, and close the terminal half a second later.

**Right answer.** yard.json.unsaved-1 has B0 bound for the shop, as the screen and README.md promise
(rule 7).

**What it did.** It ended by the signal with no copy, so all that was unsaved is lost. With no outside
change, a move made a tenth of a second before such an `f` is lost too.

### For the owner to decide
Each was seen, and none breaks a written rule.
- **Ctrl-C doesn't stop `F`.** With 150 empty turbines and 450 identical spares, the program went on
  for 8 seconds, saved all 450 moves and quit. Undo isn't saved, so the plan from before `F` is gone.
  With 200 turbines and 600 such spares, `F` takes 24 seconds.
- **A planner who has changed nothing isn't told that the file has.** After another planner had
  pressed `F` and quit, the first one's `l` still said "0 lifts in 0 visits".
- **One blade can be entered twice if its hyphen differs.** A form takes `L‑1041`, with the
  non-breaking hyphen U+2011 that a pasted serial may have, beside `L-1041`.
- **"Can't start at WTG-04" can stand above "Visit 1: WTG-04",** as after swapping WTG-03 C with
  WTG-04 B in examples/farm.json. `L` on WTG-03 is refused too, though starting there would take the
  same three visits. So a crane that stands at WTG-03 is sent away and brought back. This is the open
  question in NOTES.md.

## 2027-01-08, of 5642cf9
Two more bugs, both of which lose work. The code hasn't changed since the review above.

### What was tried
All of it was run on the built program, mostly where that review hadn't looked.
- Two planners who make the same change, or different ones, and then undo it. That's bug 3.
- An unsaved board under a real shell: closing its window, Ctrl-C three times, and Ctrl-Z followed by
  `kill`, `bg`, `exit` or closing. Each left one copy. A terminal that has stalled is bug 4.
- A read-only file, a read-only folder, a write that's cut short by a size limit, a missing folder, a
  broken link, a hard link and a very long file name. Each save that failed was reported. A disk
  that's really full wasn't tried.
- Files with repeated or unknown keys, too many decimals or UTF-16, and a board read from a pipe.
- 160 tangled plans of 8 to 15 turbines against a separate model of the fewest visits, and `f`'s
  figures on 60 of them. All agreed.
- `F` on 12 farms of 100 to 1,000 turbines with scattered masses. The slowest took 13 seconds.
- Long names in tables and lists that are scrolled, pasting a spreadsheet's cells into a form, an
  empty board, and resizing while a blade is held.

### Bug 3: one planner's undo erases what another has saved
**Input.** Copy examples/farm.json, and open the copy in two terminals.
1. In the first, press `F` and `q`. `--lifts` now prints 7 lifts in 5 visits.
2. In the second, press `F` to see what it would do. Wait a second, and press `u` and `q`.

**Right answer.** The file keeps the first planner's 7 lifts. The second never opened that plan, and
someone else has changed the file, so it isn't theirs to overwrite (rule 7). That's what happens if
they press `r` in place of `F`.

**What it did.** The second screen says NOT SAVED for a quarter of a second. After `u`, the file has
**0 lifts in 0 visits**. Both exit with code 0, and there's no copy. It takes the same change on both
boards, and `r` or `M` on both does it too. With `M`, the record that the work was done is lost, and
the file lists all 7 lifts again.

### Bug 4: stopping the program while its terminal has stalled loses an unsaved board
**Input.** The terminal stops taking output, as one that hangs does, and the planner presses a few
more keys and then stops the program with `kill`. Run this beside a copy of examples/farm.json.

    import os, pty, signal, time
    pid, terminal = pty.fork()
    if pid == 0:
        os.execve("./main", ["main", "farm.json"], {"TERM": "xterm"})
    def read_until(text, shown=b""):
        while text not in shown:
            shown += os.read(terminal, 4096)
    read_until(b"quit")
    with open("farm.json", "a") as file:
        file.write(" ")
    os.write(terminal, b"r")
    read_until(b"NOT SAVED")
    for key in [b"l", b"q"] * 10:  # Nothing reads the screen from here on.
        os.write(terminal, key)
        time.sleep(0.1)
    os.kill(pid, signal.SIGTERM)
    time.sleep(8)
    os.close(terminal)
    os.waitpid(pid, 0)

**Right answer.** farm.json.unsaved-1 has L-1041 bound for the shop, as the screen and README.md
promise when you "stop the program" (rule 7). The disk is fine, and nothing slow is being worked out.

**What it did.** It ended by the signal with no copy, so all that was unsaved is lost. SIGHUP does
the same. There is a copy if the stalled terminal is closed instead, or recovers 2 seconds after the
signal. Bug 2 has the same result, but this needs no unusual board.

### For the owner to decide
Each was seen, and none breaks a written rule.
- **A blade can leave the repair shop as a side effect.** Put one from the shop on a rotor by hand,
  and then choose a spare for that position. The first goes to the yard, among the spares, and the
  list tells the crew to take it out of the shop. The notice only says "to the yard".
- **In a folder that's missing or read-only, the screen promises a copy that can't be made.** It says
  "If you leave, look in …unsaved-1". Only README.md says that the board is printed instead, which
  closing the terminal would lose. A mistyped folder opens as an empty board, with no warning until
  the first change.
- **A private board's copy isn't private.** A file with mode 600 got a copy with mode 644.
- **A save parts a file from its hard links.** The other name keeps the old board, with no warning.
