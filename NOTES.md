# Notes

## Open questions about the spec
- **May a board be powered after a required check has failed?** SPEC.md only says that the required
  checks come first. The program takes the safer reading: each of them must have *passed*. So no
  check that needs power can go anywhere under the fail branch of a required check.
- **How likely is an unknown result?** SPEC.md doesn't say. Averages, percentages and
  recommendations count it as passing half of the time. Who is a suspect never depends on that.
- **Should work that can't be saved go to a second file?** It's printed at the end, so it's lost if
  the terminal is closed while the screen says NOT SAVED. A rescue file would usually keep it, but
  the program would have to write a file that nobody named.
- **What should be offered above existing steps?** The advice names the best check even if it's
  further down, and `a` lists such checks, and then refuses them as repeats. The alternative is to
  recommend the best check that can be placed, and list only those that can.

## Rules that must always hold
1. Nobody is told to power a board until every check required for powering up has passed on it.
2. The real fault is never ruled out. One whose result on a check is unknown stays in both branches.
3. The guide names a single cause only when one suspect remains.
4. Whoever follows the printed step numbers does the tree's checks, in its order, and ends with its
   suspects.
5. The average time is what following the guide takes, with common faults counting for more.
6. A recommended check is one that I may place there, and that helps to tell the suspects apart, or
   is required before one that does. At the end of a branch, one is recommended if any would help.
7. My work is never silently lost or overwritten. An edit at one place in the tree leaves every
   other branch as it was.

## Other rules
- A dead board is taken to have exactly one of the listed faults. An end with no suspects says to
  set the board aside, and one with several lists them all, the likeliest first.
- "How common" is a relative weight. It and a check's minutes are above 0, with up to 3 decimals.
- The average counts every check up to the end of the board's branch, even if that end is confused.
- No two faults, and no two checks, have the same name, ignoring case. A name that's typed gets one
  space between its words. Those in a file are taken as they are.
- A check can't both need power and be required for powering up.
- The guide says "power off" for every check that doesn't need power.
- A check is done at most once on any route, and can't be deleted while it's in the tree.
- An edit that would break the power rule is refused, and the tree is never trimmed to fit. So a
  required check that's thought of late goes into the tree first, and is marked as required after.
- Adding a check where there's already a step moves that step under the new check's pass branch.
- The recommended check gives the most information about the fault per minute, and the first listed
  wins a tie. Rates within a billionth of each other tie. A check that needs power is judged
  together with the required checks still to do, ranked by the same rule, and if it wins, the first
  of those is recommended.
- If the best check is already the step here, or is further down this branch, the advice says so,
  and `r` changes nothing.
- Steps that come before any power are numbered first, so the power rule holds down the page too.
- `n` passes over confused ends where no check would help, unless only those are left.
- A file that isn't a valid plan is refused and left alone. A new file is made at the first change,
  or by `p`.
- A file that another program has changed isn't overwritten. While a save fails, the screen says so
  and the save is tried again. If it still fails at the end, the plan goes to standard output and
  the exit code is 1.
- `p` asks before it replaces a file, and won't write over the plan. If the plan has no file yet,
  `p` saves it first, and writes no guide unless that works.
- Undo reaches back to the start of the session, and selects what was selected for that change.
