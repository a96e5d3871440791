# Turbine Blade Matching

A terminal board for sorting repaired and spare blades into balanced sets of three. It shows each
rotor's imbalance, ranks the spares for a position, says how much crane work a move would add, and
turns the plan into a list of lifts.

    stet build
    cp examples/farm.json tmp/farm.json
    tmp/main tmp/farm.json            # the board, which fits a terminal of 80 by 24
    tmp/main tmp/farm.json --lifts    # prints the lift list
    tmp/main tmp/farm.json --lifts --from WTG-06    # the same, starting at that turbine

Name a file that doesn't exist to start an empty board. Changes are saved as you make them.

To try it, press Down, Left and Enter to rank the spares for WTG-02's gap, and Enter to take the
best. Then press Down, Space, Down, Left and Space to swap a blade between WTG-03 and WTG-04, which
makes both pass. Press `l` for the 5 lifts in 4 visits. Back on the board, `m` records that L-1190
has been fitted. L-1165, which hung there, is then in the yard until its own move is marked as done.

| Key | What it does |
|-|-|
| arrows, Tab | Point to a position, or go to the next pane |
| Space | Pick a blade up, then put it down or swap it. The effect is shown first, and Esc lets go |
| Enter | Rank the yard's spares for this position |
| `f` | List this rotor's best ten fixes. Enter applies one |
| `F` | Apply the first fix for every rotor that has one |
| `y`, `r` | Send the blade to the yard, or the repair shop |
| `l` | Show the lift list |
| `L` | Show the lift list, starting at this turbine |
| `t`, `b` | Add a turbine, or a blade that's in this place now |
| `e`, `E` | Edit the blade, or the turbine |
| `d`, `D` | Delete the blade, or the turbine |
| `m`, `M` | Mark this blade's move, or the whole plan, as done |
| `X` | Discard the plan |
| `u`, `U` | Undo, redo |
| `?`, `q` | List the keys, quit |

The board shows the plan, and `*` marks a blade that has yet to be moved. A blade's static moment is
its mass times its balance point, **measured from the rotor's axis**. A rotor's imbalance is the
vector sum of its three moments, 120° apart, in kg·m. NOTES.md has the other rules.

You can try a blade from the repair shop on a rotor. If a spare or a fix then takes it off, it goes
back to the shop. It only goes to the yard if you send it there.

## Starting where the crane stands
`L` and `--from` put all of one turbine's lifts first, as visit 1, and the other visits follow in
their usual order. That can't be done if the turbine has no lifts, or **if it's to get a blade from
another rotor,** which has to come off there first. You then get the usual list, with "Can't start
at" and the reason under its heading. The choice isn't saved, and changes no count on the board.

## Fixes
A fix changes the plan so that a rotor passes, and so does any other rotor that it touches.
- **Spares:** one, two or three yard blades go onto this rotor.
- **Swap:** one of its blades trades places with one on another rotor.
- **Chain:** a blade from another rotor goes onto this one, and a yard blade takes its place there.

`f` lists them by fewest extra visits, then fewest extra lifts, then lowest imbalance. `F` goes down
the board and takes each rotor's first fix, round after round, until none is left. **That needn't be
the best possible plan,** since an early fix may take a blade that a later rotor needed more. One
undo takes back a fix, or all that `F` did.

Ctrl-C waits for `F` to finish, and its plan is saved.

With 200 turbines, a third of them failing, and 50 spares, `f` takes a few hundredths of a second and
`F` under a second. If dozens of turbines already exchange blades with each other, they take about
half a second and five, and each further tangle of that size adds as much again. To keep to those
times they may have to estimate, and then they say "A tangled plan: cheaper fixes may be missing."

## If it says NOT SAVED
The file can't be written, or something else has changed it. If that's still so when you quit, press
Ctrl-C, stop the program or close the terminal, your board is kept in a second file beside the
first. For farm.json, look for **farm.json.unsaved-1**, or the lowest higher number whose name was
free. If there are several, go by their dates. A copy opens like any board, and stays until you
delete it. If it can't be written either, as on a full disk, the board is printed, so quit with `q`
if you can.

Your board never writes over what someone else has saved, even if the two once matched. It needs no
copy while it's the same as the file, or if you've saved nothing and are back at the board that you
opened.

Saving has these limits:
- An open board doesn't show what someone else has saved since.
- A missing or read-only folder can't take a copy either.
- A copy has a new file's permissions.
- A save parts a file from its hard links.

To write that copy, the program's limits in package.stet let it edit any file that you can, since no
narrower limit names a file beside yours. "Saving" below says what it really writes.

## What's proved
The proofs cover what the program works out. Nothing proves that it can't crash or hang.

**What you see and press is only tested:** that a key or a form asks for the right thing, and that
the screen and the printed list show the answer faithfully. That includes each line that a crew
reads, the warnings of rotors that won't pass, and every message. Tests read the screen against its
board after generated keys, and follow the printed list on generated plans and on a farm of 1,000
turbines.

**The board**
- Each blade has one place now and one in the plan, and no position holds two blades.
- A move changes only the plan for that blade and the one that it swaps with. Adding, editing,
  deleting, marking as done and discarding change just what they name. A turbine that's renamed
  keeps its blades, with their details and positions.
- Each of those is refused exactly when NOTES.md says so, and then changes nothing.
- Marking a move as done always puts that blade in its planned place, and any blade that still hung
  there in the yard. It changes no blade's plan, and records no other blade as fitted.
- No change sends a blade that's now in the repair shop to the yard, except a move of that very
  blade. Where another would push it off a rotor into the yard, it goes back to the shop.
- Every change keeps the board from before it. Undo brings that back, and redo reverses an undo.

A move, a fix and a blade that's marked as done are proved to reach the board that's shown. For
other changes, that's only tested. To the proofs, a serial that's spelled two ways is two blades.
It's only tested that a form refuses a second spelling that differs just in the kind of space, in
invisible characters or in how an accent is encoded. One with another kind of hyphen is accepted.

**Rotors and spares**
- A rotor passes exactly when it has three blades of its turbine's type within its tolerance, and
  any other verdict gives a true reason. Its imbalance is exact, then rounded up to 0.1 kg·m. In a
  set that passes, no two moments differ by more than 1.155 tolerances.
- The ranking offers each yard blade of the right type once, and no other.
- A spare's imbalance and verdict are those that the rotor would have with it. Any other gaps are
  taken to be filled as well as they can be, from the other spares and the blade that it replaces,
  unless that goes back to the shop. It has no imbalance only if there are too few of those to
  complete the rotor.
- No spare is ranked above one that could reach a lower imbalance. Ties go as NOTES.md says.

The extra crane work beside each spare is only tested.

**Fixes**
- Each fix that's listed is one of the three kinds, and a rotor's list is empty only if no choice of
  blades makes one. `f` opens its list exactly when the rotor doesn't pass and has a fix.
- After a fix or `F`, every rotor that has changed passes, and so does every one that passed before.
  Only the plan changes. A blade that it has in the repair shop stays there, and the only ones that
  join it are those that are in the shop now.
- A listed fix's imbalances and crane work are those of the board that applying it gives, and the
  list is in order of visits, then lifts, then the higher of its imbalances.
- `F` either changes nothing, or leaves no failing rotor that has a fix. That it finishes the job
  unless a signal stops it is only tested.
- The search for yard blades to fill given positions finds those with the lowest imbalance.

**That the fixes are the best ones is only tested,** against trying every move on small farms. That
covers which ten are listed, the yard blades that each takes, ties, and that `F` takes each rotor's
first fix. That `F` warns whenever it may not have is only tested too, against `f` on tangled plans.

**The lift list**
- It never fits a blade before it has been removed from its old rotor, or before the blade in its
  way has. A crew can do each lift in turn, and every rotor is then as planned.
- A blade that ends where it began is never lifted. Any other is removed once if it starts on a
  rotor, and fitted once if it ends on one.
- Its heading is made from its own counts of lifts and visits. A visit is an unbroken stay at one
  turbine.

That no order needs fewer visits is only tested, against exhaustive searches on small farms. If some
30 or more turbines all exchange blades, the search may stop early. The list is still safe, and the
count says "fewer may do". Moves between the yard and the shop are only tested too.

**A list that starts at a turbine**
- It has the usual list's lifts, each once: that turbine's, and then the rest, both in their usual
  order. All that's proved of the lift list above holds for it too.
- It's refused exactly when the plan changes none of the turbine's blades, or brings it one from
  another rotor, and the reason that's found is true.
- Working out the list for `L` leaves the board as it is, and `--lifts` writes no file.

It's only tested that `L` and `--from` give this list for the turbine that you chose, or the usual
list after a refusal, and that it has as many visits as the usual list.

**The figures behind the screen**
- The verdicts, the lift list and the crane's counts are never out of date with the board on screen.
- The yard and the shop list each of their blades once, and no other.
- Working out a move's effect in advance gives the figures of the board after that move.

**Saving**
- An ordinary save writes only the board, and only to the file that you named.
- It writes only on condition that the file still holds what this program opened or has written.
  A write that's refused because the file has changed never counts as its own.
- A save only succeeds if the board has just been written to the file or found there, or if it's
  still as you opened it and nothing has been saved. After one that fails, the board doesn't count
  as saved.
- A copy is tried exactly when the last save fails, and the board is printed exactly when the copy
  fails too.
- The copy is the only other write. It has the same board, and takes the lowest number that's free.

**That a save is made at all is only tested,** both after each change and at each kind of ending,
including on a stalled terminal and during slow work. Also only tested are reading the board back,
finding it in a file with another layout, telling whether a failed write reached the file, a copy's
name, the retry, a failing disk, a kill or a power cut during a save, and several planners at once.

If another kind of program, such as an editor, writes the file in the instant of a save, its write
can be lost. On a shared folder with no hard links, that can also happen to a file that it creates
under a copy's name in the instant of the copy. If your write fails in the instant that a colleague
saves the very same board, their save is taken for yours.

**A refused file**
- A mistake that's named is really among the file's turbines and blades. One is always found if a
  serial or a turbine's name is repeated, a position holds two blades, or a blade's turbine is
  missing.

Reading the turbines and blades from the file is only tested.

## What's checked at run time
Entered names and figures are checked against their limits, and a file that's opened against those
and the board's rules. Each change checks that the blade, turbine or place that it's given exists.
