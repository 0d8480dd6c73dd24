# Reviews

## 2027-01-08, at 0a16193
I read the code, and drove the built program in a real terminal (tmux). I found one bug.

### Bug: Alt with a key deletes saved work from inside a form, or records a reading nobody made
Alt-D (delete a word), Alt-Backspace and Alt-F (forward a word) are everyday keys for editing a line
in a terminal. Each case starts from a copy of example/sensor-board.json. A terminal sends Alt-D as
the bytes `1b 64`, and so does `tmux send-keys M-d`.

1. **Input:** `7`, `a`, `SN-1`, Enter, `p p f p`, Esc. Then `a`, type `SN-2`, and press Alt-D.
   - **Right:** the field is edited, or nothing happens. SN-1 stays, since work is never silently
     lost (rule 7 in NOTES.md).
   - **Seen:** the form closes, and SN-1 is deleted with its four readings. There's no question or
     message, and the file is saved with no boards. `u` brings it back, but only until you quit.
   - Likewise, Enter and then Alt-D on Faults deletes Solder bridge at U1 and all its results. In a
     check's form, Alt-D deletes a check that isn't in use.
2. **Input:** `7`, `a`, `SN-1`, Enter, `p p`, `a`, Enter. The screen asks for "Out of turn. Visual
   inspection". Press Alt-F.
   - **Right:** nothing is recorded, or at most a fail for Visual inspection. A reading is for the
     check that the screen is asking for (rule 11).
   - **Seen:** the choice is dropped, and a fail is saved for *3V3 rail voltage*, which wasn't on the
     screen. Four of the six suspects are ruled out, with no message.
3. **Input:** `a` on Faults, fill in the three fields, and press Alt-Backspace to mend the last word.
   - **Right:** the word is deleted, or nothing happens (rule 7).
   - **Seen:** the form closes, and all that was typed is lost.

### For the owner to decide
These look deliberate, but each could hurt a user. I saw each happen.
- **Should there be a rescue file?** With one plan open in two terminals, the second to make a change
  says NOT SAVED. Closing that terminal loses its boards and readings, as README.md warns. Two people
  diagnosing boards at once would meet this.
- **Should quitting check that the file still has the plan?** If another program replaces or deletes
  it after the last save, `q` exits with 0 and says nothing, and the session's work is gone.
- **Should `d` ask first, or say what it deleted?** It removes a confirmed board and its readings
  without a word, and undo ends with the session.
- **Should a file have to give each check's `power`?** If a hand edit loses that line for Crystal on
  the scope, the file opens, and a new board is offered that check first, marked "power off".
- **Should Faults warn when the typed figures are fractions?** With the example's scaled to add up to
  1, one confirmed board takes Battery wired backward from 8% to 54%, and the average from 8.52 to
  4.51 minutes. README.md warns of this, but the screen doesn't.

### Tried, and found right
- 4,800 random actions on 40 random plans, with the screen and the saved file compared with a separate
  model: readings, checks out of turn, Backspace, confirming, adding and deleting boards, changing a
  check's power, swapping branches, undo and redo. It compared the check asked for, the suspects, the
  counts under `a`, the minutes and the average.
- A powered choice made unsafe by Backspace, keys and clicks behind a dialog, pastes, function keys,
  and windows down to 1 by 1.
- Names such as `null`, with quotes or with emoji, fixes in Chinese or of 700 characters, and amounts
  from 0.001 to the largest that fits.
- Files that are cut short, empty, doubled, linked, piped in, deleted while open or in a missing
  folder, or that repeat a field. A guide aimed at the plan through a link. Ctrl-C, SIGTERM and closing
  the terminal just after a change, all of which saved it.
- 300 faults, 100 checks and 2,000 boards. Placing 1,000 recommended checks took 3 s in all, and
  printing took 0.2 s.

## 2027-01-08, at dae9280
A second review, aimed at what the first left out: the advice, editing the tree, the printed guide,
the mouse, and getting work back after a failed save. I drove the built program in tmux, and found
one way to lose work and two small bugs of display. Each case is at 80 by 24. The code hasn't changed
since the review above, so its Alt bug is still open.

### Bug: after NOT SAVED, quitting as the screen suggests loses the work on a plan with fifty boards
- **Input:** add 50 boards to a copy of example/sensor-board.json, each with a pass for all 8 checks.
  Open it in two tmux windows, with tmux's default history of 2,000 lines. Add a fault in the first.
  In the second, add the fault `My fault`. It says "NOT SAVED … If you quit, your plan is printed
  instead". Press `q`, and scroll back to copy the plan.
- **Right:** `My fault` can be got back, as the screen and README.md promise (rule 7).
- **Seen:** it says "it's printed above", but that's over 2,000 lines, and the top has left the
  terminal's history. The lists of checks and faults are gone from it, and `My fault` is nowhere.
  Starting with `> out` is refused, so that's no way to catch the print.
- This depends on how much history the terminal keeps. It bears on the question of a rescue file
  above, but here the terminal was never closed.

### Small bug: Confused can't show the end of an entry that's taller than the screen
- **Input:** 70 faults, `Cracked capacitor C1` to `Cracked capacitor C70`, one check that C1 fails,
  and an empty tree. Press `5`, and then Down, Page Down or End, or use the wheel or the scrollbar.
- **Right:** all 70 can be read, and so can the share of boards and the advice under them. SPEC.md
  asks to show which faults remain confused.
- **Seen:** the list stops at C67. It draws a scrollbar, but none of those moves it. The rest can be
  found in Tree, by Enter and Tab.

### Small bug: with long names, Results doesn't say which check is selected
- **Input:** in a new plan, add the fault `Solder bridge between adjacent pins of the main
  microcontroller U1`. Add the check `Voltage between the regulator output and ground, measured at
  test point TP1`, and the same with `TP2`. Press `3`, and then Right.
- **Right:** the screen says which check `p` or `f` will mark. Most of its rows are empty.
- **Seen:** both headings are cut short, and for either cell the sentence below ends "measured at test
  point …". Neither TP1 nor TP2 is anywhere on the screen.

### For the owner to decide
These may be deliberate, but each could hurt a user. I saw each happen, starting from the example.
- **Should ←→ choose power from any field of a check's form?** Its hint always says "←→ choose power",
  but that works only after Tab has reached Power. Type `Idle current`, Tab, `2`, Tab, `Under 5 mA`,
  then Right, Right, Enter. It's saved as "no power", and a new board can be asked for it before
  either required check.
- **Should rewording a required check warn that boards have passed the old one?** Take SN-1 through
  `p p`, then change 3V3 to ground ohms into `VBAT to ground ohms`, with a new "Passes if". SN-1 now
  shows a pass that nobody measured, and is told POWER ON. Rule 10 asks for the reading to be kept.
- **Should a click in Results select the cell?** It selects the row and keeps the old column. Click
  the `?` for Battery wired backward and Fuse continuity, and press `f`. That fault's pass for *Visual
  inspection* becomes a fail, and the `?` stays.
- **Should anything say that guide.txt is out of date?** Print it, and then mark Fuse continuity as
  needing power. The file still says "power off", as README.md warns. But neither Guide nor quitting
  mentions that, and the page has no date or version by which a teammate could tell.

### Tried, and found right
- 4,000 random actions on 40 random plans without boards, against a separate model: placing
  recommended and chosen checks, all three ways to delete a step, swapping, entering results, adding,
  editing and deleting faults and checks, undo and redo. It compared the recommended check (scored
  afresh, with ties and required checks), the average, the share solved, the number of confused ends
  and the saved file. It then followed every route of each printed guide to its faults and fixes.
- 60,000 random keys, clicks and turns of the wheel, with the window resized among them. Nothing
  panicked, and each saved file could be read back.
- Ctrl-Z just after a change, followed by `fg` and `q`, or by closing the terminal. Both saved it. A
  change is also saved while a dialog is open.
- A guide aimed at a missing folder, a folder, a pipe, another plan and a hard link to this plan. A
  plan named guide.txt, and one with a name of 255 bytes. NO_COLOR.
- One long session: typing all 12,000 results of 200 faults and 60 checks took 6 s. After 500 more
  presses of `r`, the next took 0.02 s.
