# Notes

## Open questions about the spec
None.

## Rules that must always hold
1. Nobody is told to power a board until every check required for powering up has passed on it,
   whether by the guide or on an open board. A check's form gives it only the power setting that I
   chose.
2. No check is done twice on one route, and no board is asked for one that it has a reading for.
3. The real fault is never ruled out. One whose result on a check is unknown stays in both branches,
   and a board's confirmed fault stays among its suspects, whatever is edited afterward.
4. The guide names a single cause only when one suspect remains.
5. Whoever follows the printed step numbers does the tree's checks, in its order, and ends with its
   suspects.
6. The average time is what following the guide takes, with common faults counting for more.
7. A recommended check is one that I may place there, and that helps to tell the suspects apart, or
   is required before one that does. At the end of a branch, one is recommended if any would help.
8. My work is never silently lost or overwritten. However the editor ends, short of a crash or being
   killed outright, my changes are in the plan's file, in a rescue file, or printed. Nobody else's
   file is overwritten.
9. A key changes only what the screen showed it would.
   - An edit at one place in the tree leaves every other branch as it was.
   - Editing faults, checks, results or the tree never loses or alters a board's readings or
     confirmation.
   - A reading, in turn or out of it, goes to the board that's on the screen, for the check that the
     screen is asking for. It never changes the tree, the results or another board's record.

## Other rules

### Faults and checks
- A dead board is taken to have exactly one of the listed faults.
- "How common" and a check's minutes are above 0, with up to 3 decimals.
- No two faults, no two checks and no two boards have the same name or serial, ignoring case. One
  that's typed gets one space between its words. Those in a file are taken as they are.
- A check can't both need power and be required for powering up.
- A new check's power is "not set". While it is, Enter saves nothing, and once the form has no other
  mistake, such as a name that's taken, it moves to Power and asks for a choice.
- A check can't be deleted while it's in the tree or has a reading, nor a fault while it's confirmed
  on a board. A refusal names the first board in the list that's in the way, even if the check is in
  the tree too.

### The tree and the guide
- A required check must have passed, so no check that needs power goes under its fail branch.
- An edit that would break the power rule is refused, and the tree is never trimmed to fit. So a
  required check that's thought of late goes into the tree first, and is marked as required after.
- Adding a check where there's already a step moves that step under the new check's pass branch.
- Averages, percentages and recommendations count an unknown result as passing half of the time.
- The average counts every check up to the end of the board's branch, even if that end is confused.
- The recommended check gives the most information about the fault per minute, and the first listed
  wins a tie. Rates within a billionth of each other tie. A check that needs power is judged
  together with the required checks still to do, ranked by the same rule, and if it wins, the first
  of those is recommended.
- If the best check is already the step here, or is further down this branch, the advice says so,
  and `r` changes nothing. `a` lists the checks that are further down too, and refuses them.
- `n` passes over confused ends where no check would help, unless only those are left.
- Steps that come before any power are numbered first, so the power rule holds down the page too.
- The guide says "power off" for every check that doesn't need power.
- An end with no suspects says to set the board aside, and one with several lists them all, the
  likeliest first.

### Boards
- Boards are listed in the order that they were added.
- A board follows today's tree from the top, and stands at the first check for which it has no
  reading, or at an end.
- Its suspects and its minutes go by all its readings, even those off today's route, and by today's
  results and minutes. Backspace takes back the reading that was made last, wherever that now is.
- An open board shows its step without the guide's PASS and FAIL lines, since those could send it to
  a check that it has had, or blame a fault that it has ruled out.
- `c` offers the suspects, the likeliest first, then the other faults, then "not known". It starts
  at the confirmed fault, if there is one.
- A confirmed board asks for no check, and its readings can't change.
- Confirming a fault that the readings rule out takes a `y`. That and the results that it makes
  unknown are one change to undo.
- A pass or fail that contradicts a confirmed board is refused, and the cursor stays on its cell.
- A board stays open while another screen is shown, and while a change made there is undone.

### Checks out of turn
- `a` lists the guide's own step too, which is shown as out of turn if it's chosen. A suspect whose
  result is unknown counts on both pass and fail.
- Each board has its own choice. It keeps that through Backspace, undo and redo, even if they show
  another board, or the list, where its status is then "Out of turn".
- Undo and redo drop a choice as any change does: by giving the board that reading, confirming it,
  removing the board or the check, or making the check unsafe to power. Being chosen doesn't stop a
  check from being edited or deleted.
- Nothing brings a choice back, even if it was dropped as unsafe and is safe again. Undoing its
  reading leaves the board at the guide's step.
- Closing the list of `a` or `c` with Esc keeps the choice, and so does choosing "not known".

### Keys and clicks
- Undo reaches back to the start of the session, and selects what was selected for that change.
- In Results, a click on a fault's name, or between two columns, selects that row and keeps the
  column. No click changes a result.
- In a text field, Alt-B and Alt-F move by a word, and Alt-D and Alt-Backspace delete one. A key
  within 50 ms of Esc counts as having Alt, but Alt-Esc counts as Esc twice, since a terminal sends
  the same for both.

### Files
- A new file is made at the first change, or by `p`.
- A file that isn't a valid plan is refused and left alone. That includes one in which a board
  contradicts its confirmed fault, has two readings for one check, or names a check or a fault that
  isn't listed.
- A save that fails is tried again. If it still fails at the end, the exit code is 1. After a
  signal, the program ends by that signal.
- Once the screen has closed, Ctrl-C, SIGTERM and a hangup are ignored until the work is kept.
- A change that was undone still counts as a change, so quitting checks the file after it. The check
  compares bytes, and a file that can't be read counts as a failed save.
- A rescue file in the home folder is numbered from 1 too. A folder or a link takes up a number. A
  rescue file has the permissions of any new file, and not the plan's.
- `p` asks before it replaces a file, and won't write over the plan. If the plan has no file yet,
  `p` saves it first, and writes no guide unless that works.
