# Notes

## Rules that must always hold
1. Each blade is in exactly one place, and no position holds two blades, now or in the plan.
2. A rotor passes only with three compatible blades within its tolerance.
3. Wherever the lift list starts, it has the same lifts, each once, and following it gives exactly
   the plan, in the lifts and visits that its heading counts. It never fits a blade before that has
   been removed elsewhere, or into a position that another still fills. It never lifts a blade that
   ends where it began.
4. Asking for a lift list changes neither the board nor its file.
5. No spare is ranked above one that would balance the rotor better.
6. Every rotor that a fix changes passes afterward, so neither `f` nor `F` makes a passing rotor
   fail, and neither changes where any blade is now. The imbalances and extra crane work that are
   shown for a fix are exactly what applying it gives.
7. A rotor is said to have no fix only if it has none of the three kinds. `F` leaves no failing rotor
   with one, and takes the first that `f` lists for each, or says that it may have missed a cheaper
   one.
8. Marking a move as done changes no blade's planned place, and records no other blade as fitted.
9. A blade that's now in the repair shop only goes to the yard when the planner sends that very blade
   there. Wherever a spare, Space, a fix or `F` would push it off a rotor into the yard, it goes back
   to the shop instead, however it got onto the rotor.
10. The planner's work is never silently lost, and nobody else's saved work is overwritten, even if
    the two boards once matched. An ordinary save only goes to the file that was opened, and a copy
    never changes or replaces a file that already exists.

## Other rules
### Names and figures
- Serials, types and turbine names are trimmed and put in capitals. Serials are unique, and so are
  turbine names.
- In a form and in `--from`, two names are the same if they differ only in the kind or width of a
  space, in invisible characters or in how an accent is encoded. A file's names are compared exactly.
- A mass is 0.1 to 1,000,000 kg, a balance point 0.001 to 1,000 m, and a tolerance 0 to
  1,000,000,000 kg·m. A figure with more decimals than those lower limits (one for a tolerance) is
  refused, not rounded. In a form, that goes for zeros too, as in a mass of 6.500.
- A balance point that was measured from the blade's root needs the hub's radius added first.

### The board
- Each turbine takes one type, and has its own tolerance. No type can stand in for another. A blade
  of the wrong type can be put on a rotor, which then doesn't pass.
- A new blade can't be entered on a turbine that doesn't exist, or in a position that's filled,
  either now or in the plan.
- A turbine can't be deleted while it has blades, either now or in the plan.
- A blade's move can always be marked as done. Another blade that's still recorded in its position
  is then recorded as in the yard, wherever it's bound, and the rest of its move stays on the lift
  list. The notice names both, and one undo takes it all back.
- Undo goes back to the start of the session, and isn't saved.

### Spares and fixes
- The spares are the blades that the plan has in the yard, so one in the repair shop isn't ranked
  until the plan moves it there.
- Spares can be ranked for a filled position too. Choosing one sends the old blade to the yard,
  unless rule 9 applies.
- If a rotor has other gaps, a spare's extra crane work counts only itself, though its imbalance
  takes those gaps to be filled.
- Spares, and a fix's yard blades, are compared by the figure that's shown, so those within the same
  0.1 kg·m tie. A tie goes to the least handling, which is 0 for a blade that already hangs in its
  position, 1 for one on the ground and 2 for one that hangs elsewhere. A fix adds that up for its
  blades, and then takes the one that was entered first for A, then B, then C.
- Of fixes that tie in visits, lifts and imbalance, spares come first, in the order A, B, C, AB, AC,
  BC, ABC. The rest go by this rotor's position, then the other rotor's row, then its position, with
  a swap before a chain.
- On a tangled plan, only the choice among fixes is estimated, from the visits that couldn't be
  counted in time. `F` shares its time among the rotors, so it may have to estimate, and say so,
  where `f` wouldn't.

### The lift list
- A lift is one removal or one fitting, so moving a blade between positions takes two. A move
  between the yard and the shop takes none, and is listed separately.
- A visit may make any number of lifts. Distances aren't counted, and a rotor may be left short of
  blades between two visits.
- The list begins by naming every rotor that won't pass once it's carried out.
- A list can't start at a turbine that's to get a blade from another rotor, even if the usual list
  opens with that turbine's removals. "Can't start at NAME: " comes straight under the heading, and
  of several such blades, it names the first to be fitted. `--from` still exits with code 0.
- `--from` refuses an unknown turbine with exit code 1. Without `--lifts`, it's refused with exit
  code 2.

### The screen
- `L` closes a list that `L` opened, as do Esc, `q` and `l`. It doesn't close the usual list.
- In the rotors, the yard, the shop, the ranked spares and the fixes, a serial or a turbine's name
  that doesn't fit its column is shown as "…" and as much of its end as fits. Its `*` or brackets stay
  in sight, unless the terminal is so narrow that the column has no room for them and the "…".
- In the yard and the shop, the cursor keeps to its blade when a change reorders the list.
- A key that's pressed with Alt never changes the board. In a field, Alt-B, Alt-F and Alt-D work on
  words.

### The file
- A file that's damaged or breaks a rule is refused with exit code 1, and left as it is. The message
  names one mistake: a repeated serial, a repeated turbine name, a position and both of its blades,
  or a blade and the missing turbine that it's on. The last two say whether now or in the plan.
- Once the planner has work to lose, their board counts as saved only while the file has the same
  board, whoever wrote it and however it's laid out. That's checked every 2 seconds and at the end,
  so NOT SAVED also appears if the file is replaced or deleted after the last save.
- While it says NOT SAVED, the program keeps trying. It may write while the file has the very bytes
  that this planner opened or last wrote, even if it gets them back later. It never writes again once
  their work has been found in someone else's save.
- A write that fails is read back at once, to see whether it reached the file. If that fails too,
  whatever it left there is neither written over nor counted as saved.
- A board that's still unsaved at the end gives exit code 1, or the signal's if one stopped the
  program. Its copy skips a name that anything has, even a folder or a broken link. If FILE is a
  link, the copy goes beside the link.
- A signal or a closed terminal stops an `f` or an `F` that's still working, which then changes
  nothing. The keys that were typed after it are dropped, and any others get 2 seconds more in all.
  The last save and the copy have until 5 seconds after the signal, and don't wait for a terminal
  that has stopped taking output.
