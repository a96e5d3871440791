# Turbine Blade Matching

After repairs, a wind farm's blades no longer weigh quite the same. This terminal program helps a
planner to sort them into balanced sets of three. It shows each rotor's imbalance, ranks the spares
for a position, says how much crane work a move would add, and turns the plan into a list of lifts.

## Try it
Build the program, and open a copy of the example farm in a terminal of at least 80 by 24.

    stet build
    cp examples/farm.json tmp/farm.json
    tmp/main tmp/farm.json

The board shows six rotors, with the yard and the repair shop below them. Only two of the rotors
pass, so plan the work that the other four need:

1. Press Down and Left to point to the gap on WTG-02. Press Enter to rank the spares for it, and Enter
   again to take the best.
2. Press Down and Space to pick up L-1190 from WTG-03. Press Down and Left to see what a swap with
   L-1165 on WTG-04 would do, and Space to make it. Both rotors now pass.
3. Press `F` to have the program fix whatever is left. It fills WTG-06 from the yard.
4. Press `l` to see the 7 lifts in 5 visits, Esc to close the list, and `q` to quit.

Your changes were saved as you made them. Now print the list for a crew whose crane stands at WTG-06.
Without `--from`, the program chooses where to start.

    tmp/main tmp/farm.json --lifts --from WTG-06

That prints:

    7 lifts in 5 visits

    Visit 1: WTG-06
       1. Fit V-2118 at B, from the yard
       2. Fit V-2119 at C, from the yard

    Visit 2: WTG-02
       3. Fit L-0977 at C, from the yard

    Visit 3: WTG-04
       4. Remove L-1165 from B, for WTG-03 C

    Visit 4: WTG-03
       5. Remove L-1190 from C, for WTG-04 B
       6. Fit L-1165 at C, from WTG-04 B

    Visit 5: WTG-04
       7. Fit L-1190 at B, from WTG-03 C

As the work gets done, open the board again and record it. Pressing `m` on L-1190 records that it has
been fitted. L-1165, which hung there, is then in the yard until its own move is marked as done.

To enter your own farm, name a file that doesn't exist yet. Press `t` to add each turbine, and `b` to
add each blade where it is now.

## The board
The board shows the plan, and `*` marks a blade that has yet to be moved. A blade's static moment is
its mass times its balance point, **measured from the rotor's axis**. A rotor's imbalance is the
vector sum of its three moments, 120° apart. It's given in kg·m, as is each turbine's tolerance. A
visit is an unbroken stay at one turbine. NOTES.md has the finer rules.

| Key | What it does |
|-|-|
| arrows, Tab | Point to a position, or go to the next pane |
| Space | Pick a blade up, then put it down or swap it. The effect is shown first, and Esc lets go |
| Enter | Rank the yard's spares for this position |
| `f` | List this rotor's best ten fixes. Enter applies one |
| `F` | Apply the first fix for every rotor that has one |
| `y`, `r` | Send the blade to the yard, or the repair shop |
| `l` | Show the lift list |
| `L` | Show the lift list, starting at this turbine |
| `t`, `b` | Add a turbine, or a blade that's in this place now |
| `e`, `E` | Edit the blade, or the turbine |
| `d`, `D` | Delete the blade, or the turbine |
| `m`, `M` | Mark this blade's move, or the whole plan, as done |
| `X` | Discard the plan |
| `u`, `U` | Undo, redo |
| `?`, `q` | List the keys, quit |

You can try a blade from the repair shop on a rotor. If a spare or a fix then takes it off, it goes
back to the shop. It only goes to the yard if you send it there.

## Fixes
A fix changes the plan so that a rotor passes, and so does any other rotor that it touches. There are
three kinds:
- **Spares:** one, two or three yard blades go onto this rotor.
- **Swap:** one of its blades trades places with one on another rotor.
- **Chain:** a blade from another rotor goes onto this one, and a yard blade takes its place there.

`f` lists them by fewest extra visits, then fewest extra lifts, then lowest imbalance. `F` goes down
the board and takes each rotor's first fix, round after round, until none is left. **That needn't be
the best possible plan,** since an early fix may take a blade that a later rotor needed more. One
undo takes back a fix, or all that `F` did. Ctrl-C waits for `F` to finish, and its plan is saved.

With 200 turbines, a third of them failing, and 50 spares, `f` takes a few hundredths of a second and
`F` under a second. If dozens of turbines already exchange blades with each other, they take about
half a second and five, and each further tangle of that size adds as much again. To keep to those
times they may have to estimate, and then they say "A tangled plan: cheaper fixes may be missing."

## The lift list
The program looks for the order of lifts that needs the fewest visits. If some 30 or more turbines
all exchange blades, that search may stop early. The list is still safe, and its count says "fewer
may do".

`L` and `--from` put all of one turbine's lifts first, as visit 1, and the other visits follow in
their usual order. That can't be done if the turbine has no lifts, or **if it's to get a blade from
another rotor,** which has to come off there first. You then get the usual list, with "Can't start
at" and the reason under its heading. The choice isn't saved, and changes no count on the board.

## If it says NOT SAVED
The file can't be written, or something else has changed it. If that's still so when you quit, press
Ctrl-C, stop the program or close the terminal, your board is kept in a second file beside the
first. For farm.json, look for **farm.json.unsaved-1**, or the lowest higher number whose name was
free. If there are several, go by their dates. A copy opens like any board, and stays until you
delete it. If it can't be written either, as on a full disk, the board is printed, so quit with `q`
if you can.

Your board never writes over what someone else has saved, even if the two once matched. It counts as
saved, and leaves no copy, while it's the same as the file, or if you've saved nothing and are back
at the board that you opened.

Saving has these limits:
- An open board doesn't show what someone else has saved since.
- A missing or read-only folder can't take a copy either.
- A copy has a new file's permissions.
- A save parts a file from its hard links.
- If another kind of program, such as an editor, writes the file in the instant of a save, its write
  can be lost. On a shared folder with no hard links, that can also happen to a file that it creates
  under a copy's name in the instant of the copy.
- If your write fails in the instant that a colleague saves the very same board, their save is taken
  for yours.

To write a copy, the program's limits in package.stet let it edit any file that you can, since no
narrower limit names a file beside yours. "Saving" below says what it really writes.

## What's proved
The proofs cover what the program works out, for every board. Nothing proves that it can't crash or
hang, and the next section lists what's only tested.

**The board**
- Each blade has one place now and one in the plan, and no position holds two blades.
- A move changes only the plan for that blade and the one that it swaps with. Adding, editing,
  deleting, marking as done and discarding change just what they name. A turbine that's renamed
  keeps its blades, with their details and positions.
- Each of those is refused exactly when NOTES.md says so, and then changes nothing.
- Marking a move as done always puts that blade in its planned place, and any blade that still hung
  there in the yard. It changes no blade's plan, and records no other blade as fitted.
- No change sends a blade that's now in the repair shop to the yard, except a move of that very
  blade. Where another would push it off a rotor into the yard, it goes back to the shop.
- Every change keeps the board from before it. Undo brings that back, and redo reverses an undo.

**The figures behind the screen**
- A move, a fix, `F` and a blade that's marked as done all reach the board that's shown.
- The verdicts, the lift list and the crane's counts are never out of date with that board.
- The yard and the shop list each of their blades once, and no other.
- Working out a move's effect in advance gives the figures of the board after that move.

**Rotors and spares**
- A rotor passes exactly when it has three blades of its turbine's type within its tolerance, and
  any other verdict gives a true reason. Its imbalance is exact, then rounded up to 0.1 kg·m. In a
  set that passes, no two moments differ by more than 1.155 tolerances.
- The ranking offers each yard blade of the right type once, and no other.
- A spare's imbalance and verdict are those that the rotor would have with it. Any other gaps are
  taken to be filled as well as they can be, from the other spares and the blade that it replaces,
  unless that goes back to the shop. It has no imbalance only if there are too few of those to
  complete the rotor.
- No spare is ranked above one that could reach a lower imbalance. Ties go as NOTES.md says.

**Fixes**
- Each fix that's listed is one of the three kinds, and a rotor's list is empty only if no choice of
  blades makes one. `f` opens its list exactly when the rotor doesn't pass and has a fix.
- After a fix or `F`, every rotor that has changed passes, and so does every one that passed before.
  Only the plan changes. A blade that it has in the repair shop stays there, and the only ones that
  join it are those that are in the shop now.
- A listed fix's imbalances and crane work are those of the board that applying it gives, and the
  list is in order of visits, then lifts, then the higher of its imbalances.
- Once `F` has finished, no failing rotor has a fix left.
- The search for yard blades to fill given positions finds those with the lowest imbalance.

**The lift list**
- It never fits a blade before it has been removed from its old rotor, or before the blade in its
  way has. A crew can do each lift in turn, and every rotor is then as planned.
- A blade that ends where it began is never lifted. Any other is removed once if it starts on a
  rotor, and fitted once if it ends on one.
- Its heading is made from its own counts of lifts and visits.
- All of that holds for a list that starts at a turbine too. It has the usual list's lifts, each
  once: that turbine's, and then the rest, both in their usual order.
- Such a start is refused exactly when the plan changes none of the turbine's blades, or brings it
  one from another rotor, and the reason that's found is true.
- Working out the list for `L` leaves the board as it is, and `--lifts` writes no file.

**Saving**
- An ordinary save writes only the board, and only to the file that you named.
- It writes only on condition that the file still holds what this program opened or has written.
  A write that's refused because the file has changed never counts as its own.
- A save only succeeds if the board has just been written to the file or found there, or if it's
  still as you opened it and nothing has been saved. After one that fails, the board doesn't count
  as saved.
- The last save is given the board that the session ended with. A copy is tried exactly when that
  save fails, and that same board is printed exactly when the copy fails too.
- The copy is the only other write. It has the same board, and takes the lowest number that's free.

**A refused file**
- A mistake that's named is really among the file's turbines and blades. One is always found if a
  serial or a turbine's name is repeated, a position holds two blades, or a blade's turbine is
  missing.

## What's only tested
- **What you see and press.** It's only tested that a key or a form asks for the right thing, and
  that the screen and the printed list show the answer faithfully. That includes each line that a
  crew reads, the warnings of rotors that won't pass, every message, and that the changes which
  aren't named above reach the board that's shown. Tests read the screen against its board after
  generated keys, and follow the printed list on generated plans and on a farm of 1,000 turbines.
- **Names that look alike.** To the proofs, a serial that's spelled two ways is two blades. Tests
  check that a form refuses a second spelling that differs just in the kind of space, in invisible
  characters or in how an accent is encoded. One with another kind of hyphen is accepted.
- **A spare's extra crane work.** Tests compare it with what choosing that spare adds.
- **That the fixes are the best ones.** Tests try every move on small farms, to check which ten are
  listed, the yard blades that each takes, ties, and that `F` takes each rotor's first fix. They
  compare `F` with `f` on tangled plans, to check that it warns whenever it may not have. They also
  check that it finishes unless a signal stops it.
- **That no order of lifts needs fewer visits.** Tests compare the list with exhaustive searches on
  small farms. The list's moves between the yard and the shop are only tested too.
- **Where the list starts.** Tests check that `L` and `--from` give the list for the turbine that you
  chose, or the usual list after a refusal, and that it has as many visits as the usual list.
- **That a save is made at all.** Tests check that after each change and at each kind of ending,
  including on a stalled terminal and during slow work. They also cover the retry, a copy's name, a
  failing disk, a kill or a power cut during a save, and several planners at once.
- **Reading the file.** Tests check that its turbines and blades are read back, that the board is
  found in a file with another layout, and that a failed write is noticed if it reached the file.

## What's checked at run time
Entered names and figures are checked against their limits, and a file that's opened against those
and the board's rules. Each change checks that the blade, turbine or place that it's given exists.
