# Reviews

## 2027-01-08, of 7ae90d5
Two bugs, both on unusual boards. Nothing wrong was found on ordinary ones.

### What was tried
All of it was run on the built program, through a real terminal where it needs one.
- 400 random farms of 2 to 7 turbines, against a separate model: `f`'s lists, the plan after `F`,
  the spares' crane work, the fewest visits, and following `--from` at every turbine. All agreed.
- `F` against `f` and Enter down the board, on five farms of 60 to 200 turbines with no plan yet. All
  agreed. On tangled plans they can differ, which is bug 1.
- Random keys, one by one and in bursts, on screens from 1 by 1 to 200 by 60. Alt, Ctrl and function
  keys, a paste, long names, and odd names for `--from`.
- Files that are empty, cut short, doubled or mistyped, and ones that are linked, replaced or deleted
  while open. Two planners at once, four signals, and Ctrl-Z with an unsaved board.
- Farms of up to 1,000 turbines, and yards of up to 1,600 blades.

### Bug 1: `F` takes a fix that costs an extra visit, where nothing warns of it
**Input.** 17 turbines exchange blades, on a farm of 96 where 37 fail. Only T0 has a fix.

    import json
    slot = lambda i: {"rotor": {"turbine": f"T{i // 3}", "position": "abc"[i % 3]}}
    masses = [5996.6, 6002.5, 6003.4] + [6000] * 177
    turbines = [{"name": f"T{i}", "blade_type": "X" if i < 60 else "Y", "tolerance": 60}
                for i in range(96)]
    blades = [{"serial": f"B{i}", "blade_type": "X", "mass": mass, "balance_point": 10,
               "now": slot((7 * i + 4) % 51 if i < 51 else i), "planned": slot(i)}
              for i, mass in enumerate(masses)]
    json.dump({"turbines": turbines, "blades": blades}, open("tangle.json", "w"))

Open it and press `f` and Enter. Then press `u` and `F`.

**Right answer.** Both give 100 lifts in 22 visits, since `F` takes the first fix in `f`'s list.
NOTES.md only excuses a difference where dozens of turbines exchange blades, and says that `f` then
warns of cheaper fixes. The owner accepted estimates "with today's warning".

**What it did.** `f` shows no warning, and gives 100 lifts in 22 visits. `F` gives 100 lifts in
**23** visits, with no warning either, nor "about" or "fewer may do". On like farms with random
tangles, `F` cost an extra visit with no warning in 2 of 8 that had 16 turbines in the tangle, and 4
of 8 that had 20. It never did with 12 or fewer.

### Bug 2: closing the terminal during a slow `f` loses work, and leaves no copy
This takes an `f` of over 5 seconds, which only a huge yard of identical blades gave.

**Input.** `f` takes 8 seconds on T1 here. It takes 3 with 1,000 spares, and a half with 600.

    import json
    places = [{"rotor": {"turbine": "T0", "position": p}} for p in "abc"] + ["yard"] * 1600
    turbines = [{"name": name, "blade_type": "X", "tolerance": 60} for name in ["T0", "T1"]]
    blades = [{"serial": f"B{i}", "blade_type": "X", "mass": 6000, "balance_point": 12.3,
               "now": place, "planned": place} for i, place in enumerate(places)]
    json.dump({"turbines": turbines, "blades": blades}, open("yard.json", "w"))

Open it, add a space to the end of the file from outside, press `r` and wait for NOT SAVED. Then press
Down and `f`, and close the terminal half a second later.

**Right answer.** yard.json.unsaved-1 has B0 bound for the shop, as the screen and README.md promise
(rule 7).

**What it did.** It ended by the signal with no copy, so all that was unsaved is lost. With no outside
change, a move made a tenth of a second before such an `f` is lost too.

### For the owner to decide
Each was seen, and none breaks a written rule.
- **Ctrl-C doesn't stop `F`.** With 150 empty turbines and 450 identical spares, the program went on
  for 8 seconds, saved all 450 moves and quit. Undo isn't saved, so the plan from before `F` is gone.
  With 200 turbines and 600 such spares, `F` takes 24 seconds.
- **A planner who has changed nothing isn't told that the file has.** After another planner had
  pressed `F` and quit, the first one's `l` still said "0 lifts in 0 visits".
- **One blade can be entered twice if its hyphen differs.** A form takes `L‑1041`, with the
  non-breaking hyphen U+2011 that a pasted serial may have, beside `L-1041`.
- **"Can't start at WTG-04" can stand above "Visit 1: WTG-04",** as after swapping WTG-03 C with
  WTG-04 B in examples/farm.json. `L` on WTG-03 is refused too, though starting there would take the
  same three visits. So a crane that stands at WTG-03 is sent away and brought back. This is the open
  question in NOTES.md.
