# Notes

## Rules that must always hold
1. Each blade is in exactly one place, and no position holds two blades, now or in the plan.
2. A rotor passes only with three compatible blades within its tolerance.
3. The lift list never fits a blade before it has been removed elsewhere, or into a position that
   another blade still fills.
4. Blades that end where they began are never lifted.
5. Following the lift list gives exactly the planned arrangement, in the visits that were counted.
6. No spare is ranked above one that would balance the rotor better.
7. The planner's work is never silently lost, and nobody else's saved work is overwritten, even if
   the two boards once matched.
8. Keeping an unsaved board never changes or replaces a file that already exists.
9. Marking a move as done changes no blade's planned place, and records no other blade as fitted.
10. An ordinary save only goes to the file that was opened.
11. Every rotor that a fix changes passes afterward, so neither `f` nor `F` makes a passing rotor
    fail. Neither changes where any blade is now.
12. The imbalances and extra crane work shown for a fix are exactly what applying it gives.
13. A rotor is said to have no fix only if it has none of the three kinds, and after `F` no rotor has
    one left.
14. Wherever the lift list starts, it has just the same lifts as the usual one, each once, and its
    heading gives the lifts and visits that it really has. Rules 3 to 5 hold for it too.
15. Asking for a lift list changes neither the board nor its file.
16. A blade that's now in the repair shop is only sent to the yard when the planner sends that very
    blade there.
17. `F` takes the first fix that `f` lists for each rotor, or says that it may have missed a cheaper
    one.

## Other rules
- A balance point is measured from the rotor's axis. A figure measured from the blade's root needs
  the hub's radius added first.
- Each turbine takes one type, and has its own tolerance, in kg·m. No type can stand in for another.
- A visit is one stay at one turbine, however many lifts it makes. Distances aren't counted, and a
  rotor may be left short of blades between two visits.
- A blade in the repair shop isn't ranked until the plan moves it to the yard, though the planner
  may put it on a rotor by hand.
- Serials, types and turbine names are trimmed and put in capitals. Serials are unique, and so are
  turbine names.
- In a form, two names are the same if they differ only in the kind or width of a space, in
  invisible characters or in how an accent is encoded. A file's names are compared exactly.
- A mass is 0.1 to 1,000,000 kg, a balance point 0.001 to 1,000 m, and a tolerance 0 to
  1,000,000,000 kg·m. A figure with more decimals than those lower limits (one for a tolerance) is
  refused, not rounded. In a form, that goes for zeros too, as in a mass of 6.500.
- A blade of the wrong type can be put on a rotor, which then doesn't pass.
- A new blade can't be entered on a turbine that doesn't exist, or in a position that's filled,
  either now or in the plan.
- A turbine can't be deleted while it has blades, either now or in the plan.
- A blade's move can always be marked as done. Another blade that's still recorded in its position
  is then recorded as in the yard, wherever it's bound, and the rest of its move stays on the lift
  list. The notice names both, and one undo takes it all back.
- Spares can be ranked for a filled position too. Choosing one sends the old blade to the yard.
- Wherever a spare, Space, a fix or `F` would push a blade off a rotor into the yard, one that's now
  in the repair shop goes back there instead, however it got onto the rotor.
- If a rotor has other gaps, each spare is ranked with the best other spares for those, which
  include the blade that it would replace, unless that goes back to the shop. Its extra crane work
  counts only itself.
- Spares are compared by the figure that's shown, so those within the same 0.1 kg·m tie. Of those,
  the one that already hangs there is first, and then those on the ground.
- A fix's yard blades are also compared by the figure that's shown. Of choices that tie, it takes
  the lowest total of 0 for a blade that already hangs in its position, 1 for one on the ground and 2
  for one that hangs elsewhere. Then it takes the blade that was entered first for A, then B, then C.
- Of fixes that tie in visits, lifts and imbalance, spares come first, in the order A, B, C, AB, AC,
  BC, ABC. The rest go by this rotor's position, then the other rotor's row, then its position, with
  a swap before a chain.
- Where many turbines already exchange blades with each other, `f` and `F` don't wait to count every
  fix's visits. They estimate those that they can't count in time, and then say "A tangled plan:
  cheaper fixes may be missing." The figures shown are still true, and a rotor that has a fix still
  gets one.
- `F` shares its time among the rotors, so it may have to estimate, and say so, where `f` wouldn't.
- A lift is one removal or one fitting, so moving a blade between positions takes two. A move
  between the yard and the shop takes none, and is listed separately.
- The lift list begins by naming every rotor that won't pass once it's carried out.
- A list that starts at a chosen turbine has all of that turbine's lifts as visit 1, and then the
  other visits in their usual order. The choice isn't saved.
- It can't start at a turbine that has no lifts, or that's to get a blade from another rotor. The
  usual list is then given, with "Can't start at NAME: " and the reason straight under its heading,
  and `--from` still exits with code 0. Of several such blades, it names the first to be fitted.
  That holds even if the usual list happens to open with that turbine's removals.
- `L` closes a list that `L` opened, as do Esc, `q` and `l`. It doesn't close the usual list.
- `--from` reads a name as a form does. An unknown turbine is refused with exit code 1, and `--from`
  without `--lifts` with exit code 2.
- In the rotors, the yard, the shop, the ranked spares and the fixes, a serial or a turbine's name
  that doesn't fit its column is shown as "…" and as much of its end as fits. Its `*` or brackets stay
  in sight, unless the terminal is so narrow that the column has no room for them and the "…".
- In the yard and the shop, the cursor keeps to its blade when a change reorders the list.
- A key that's pressed with Alt never changes the board. In a field, Alt-B, Alt-F and Alt-D work on
  words.
- Undo goes back to the start of the session, and isn't saved.
- A file that's damaged or breaks a rule is refused with exit code 1, and left as it is. The message
  names one mistake: a repeated serial, a repeated turbine name, a position and both of its blades,
  or a blade and the missing turbine that it's on. The last two say whether now or in the plan.
- If a save fails, or someone else has changed the file, the screen says NOT SAVED and the program
  keeps trying.
- That includes a file that's replaced or deleted after the planner's last save, which is checked
  every 2 seconds and at the end.
- A board counts as saved while the file has the same board, whoever wrote it and however it's laid
  out. So does the board that was opened, if this planner has saved nothing.
- Saving resumes if the file gets back the very bytes that this planner opened or last wrote. It
  never does once their work has been found in someone else's save.
- A write that fails is read back at once, to see whether it reached the file. If that fails too,
  whatever it left there is neither written over nor counted as saved.
- If the board is still unsaved at the end, it's kept in a copy as README.md says, and the exit code
  is 1, or the signal's if one stopped the program. A board that's saved leaves no copy.
- A copy's name isn't free if anything has it, even a folder or a broken link. The copy gets the
  permissions of a new file. If FILE is a link, the copy goes beside the link.
- A signal or a closed terminal stops an `f` or an `F` that's still working, which then changes
  nothing. The keys that were typed after it are dropped. Any others get 2 seconds more in all.
- After a signal, the last save and the copy have 5 seconds to finish. They don't wait for a
  terminal that has stopped taking output.
