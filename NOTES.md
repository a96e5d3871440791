# Notes

## Open questions
- **Where is a balance point measured from?** The program takes it as the distance from the rotor's
  axis. A figure measured from the blade's root needs the hub's radius added first, or blades of
  unequal mass can look better matched than they are.
- **What makes blades compatible?** Here each turbine takes one type, and all three blades must be
  of it. No type can stand in for another.
- **Is there one tolerance, or one for each turbine?** Here each turbine has its own, in kg·m.
- **What is a crane visit?** Here it's one stay of one crane at one turbine, however many lifts it
  makes. Distances aren't counted, and a rotor may be left short of blades between two visits.
- **Is a blade in the repair shop a spare?** Here it isn't ranked until the plan moves it to the
  yard, though the planner may put it on a rotor by hand.

## Rules that must always hold
1. Each blade is in exactly one place, and no position holds two blades.
2. A rotor passes only with three compatible blades within its tolerance.
3. The lift list never fits a blade before it has been removed elsewhere, or into a position that
   another blade still fills.
4. Blades that end where they began are never lifted.
5. Following the lift list gives exactly the planned arrangement, in the visits that were counted.
6. No spare is ranked above one that would balance the rotor better.
7. The planner's work is never silently lost or overwritten.
