# Reviews

## 2027-01-08, at 0a16193
I read the code, and drove the built program in a real terminal (tmux). I found one bug.

### Bug: Alt with a key deletes saved work from inside a form, or records a reading nobody made
Alt-D (delete a word), Alt-Backspace and Alt-F (forward a word) are everyday keys for editing a line
in a terminal. Each case starts from a copy of example/sensor-board.json. A terminal sends Alt-D as
the bytes `1b 64`, and so does `tmux send-keys M-d`.

1. **Input:** `7`, `a`, `SN-1`, Enter, `p p f p`, Esc. Then `a`, type `SN-2`, and press Alt-D.
   - **Right:** the field is edited, or nothing happens. SN-1 stays, since work is never silently
     lost (rule 7 in NOTES.md).
   - **Seen:** the form closes, and SN-1 is deleted with its four readings. There's no question or
     message, and the file is saved with no boards. `u` brings it back, but only until you quit.
   - Likewise, Enter and then Alt-D on Faults deletes Solder bridge at U1 and all its results. In a
     check's form, Alt-D deletes a check that isn't in use.
2. **Input:** `7`, `a`, `SN-1`, Enter, `p p`, `a`, Enter. The screen asks for "Out of turn. Visual
   inspection". Press Alt-F.
   - **Right:** nothing is recorded, or at most a fail for Visual inspection. A reading is for the
     check that the screen is asking for (rule 11).
   - **Seen:** the choice is dropped, and a fail is saved for *3V3 rail voltage*, which wasn't on the
     screen. Four of the six suspects are ruled out, with no message.
3. **Input:** `a` on Faults, fill in the three fields, and press Alt-Backspace to mend the last word.
   - **Right:** the word is deleted, or nothing happens (rule 7).
   - **Seen:** the form closes, and all that was typed is lost.

### For the owner to decide
These look deliberate, but each could hurt a user. I saw each happen.
- **Should there be a rescue file?** With one plan open in two terminals, the second to make a change
  says NOT SAVED. Closing that terminal loses its boards and readings, as README.md warns. Two people
  diagnosing boards at once would meet this.
- **Should quitting check that the file still has the plan?** If another program replaces or deletes
  it after the last save, `q` exits with 0 and says nothing, and the session's work is gone.
- **Should `d` ask first, or say what it deleted?** It removes a confirmed board and its readings
  without a word, and undo ends with the session.
- **Should a file have to give each check's `power`?** If a hand edit loses that line for Crystal on
  the scope, the file opens, and a new board is offered that check first, marked "power off".
- **Should Faults warn when the typed figures are fractions?** With the example's scaled to add up to
  1, one confirmed board takes Battery wired backward from 8% to 54%, and the average from 8.52 to
  4.51 minutes. README.md warns of this, but the screen doesn't.

### Tried, and found right
- 4,800 random actions on 40 random plans, with the screen and the saved file compared with a separate
  model: readings, checks out of turn, Backspace, confirming, adding and deleting boards, changing a
  check's power, swapping branches, undo and redo. It compared the check asked for, the suspects, the
  counts under `a`, the minutes and the average.
- A powered choice made unsafe by Backspace, keys and clicks behind a dialog, pastes, function keys,
  and windows down to 1 by 1.
- Names such as `null`, with quotes or with emoji, fixes in Chinese or of 700 characters, and amounts
  from 0.001 to the largest that fits.
- Files that are cut short, empty, doubled, linked, piped in, deleted while open or in a missing
  folder, or that repeat a field. A guide aimed at the plan through a link. Ctrl-C, SIGTERM and closing
  the terminal just after a change, all of which saved it.
- 300 faults, 100 checks and 2,000 boards. Placing 1,000 recommended checks took 3 s in all, and
  printing took 0.2 s.
