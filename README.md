# Turbine Blade Matching

A terminal board for sorting repaired and spare blades into balanced sets of three. It shows each
rotor's imbalance, ranks the spares for a position, says how much crane work a move would add, and
turns the plan into a list of lifts.

    stet build
    cp examples/farm.json tmp/farm.json
    tmp/main tmp/farm.json            # the board, which fits a terminal of 80 by 24
    tmp/main tmp/farm.json --lifts    # prints the lift list

Name a file that doesn't exist to start an empty board. Changes are saved as you make them.

To try it, press Down, Left and Enter to rank the spares for WTG-02's gap, and Enter to take the
best. Then press Down, Space, Down, Left and Space to swap a blade between WTG-03 and WTG-04, which
makes both pass. Press `l` for the 5 lifts in 4 visits.

| Key | What it does |
|-|-|
| arrows, Tab | Point to a position, or go to the next pane |
| Space | Pick a blade up, then put it down or swap it. The effect is shown first, and Esc lets go |
| Enter | Rank the yard's spares for this position |
| `y`, `r` | Send the blade to the yard, or the repair shop |
| `l` | Show the lift list |
| `t`, `b` | Add a turbine, or a blade that's in this place now |
| `e`, `E` | Edit the blade, or the turbine |
| `d`, `D` | Delete the blade, or the turbine |
| `m`, `M` | Mark this blade's move, or the whole plan, as done |
| `X` | Discard the plan |
| `u`, `U` | Undo, redo |
| `?`, `q` | List the keys, quit |

The board shows the plan, and `*` marks a blade that has yet to be moved. A blade's static moment is
its mass times its balance point, **measured from the rotor's axis**. A rotor's imbalance is the
vector sum of its three moments, 120° apart, in kg·m. NOTES.md has the other rules.

## What's proved
- Each blade has one place now and one in the plan, and no position holds two blades. A move changes
  only that blade and the one that it swaps with.
- A rotor passes exactly when it has three blades of its turbine's type within its tolerance. The
  imbalance of three blades is exact, then rounded up to 0.1 kg·m. In a set that passes, no two
  moments differ by more than 1.155 tolerances.
- The lift list never fits a blade before it has been removed from its old rotor, or before the
  blade in its way has.
- A blade that ends where it began is never lifted. Any other is removed once if it starts on a
  rotor, and fitted once if it ends on one.
- The ranking offers every yard blade of the right type and no other, in order of the imbalance that
  it gives for each. Working out those figures is only tested.

## What's only tested
- The count of visits, and that no order needs fewer, against exhaustive searches on small farms.
  If some 40 or more turbines all exchange blades, the search may stop early. The list is still safe,
  and the count says "fewer may do".
- Each spare's imbalance, against trying every way to fill the rotor, and its extra crane work.
- The screens, the keys, undo, and the wording of the lift list. A script follows the printed list
  for 1,000 turbines.
- Saving, including a failing disk, a kill and two planners at once.

Entered figures, and any file that's opened, are checked at run time.
