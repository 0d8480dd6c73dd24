# benchtree

A batch of prototype boards is back, some are dead, and only you know how to diagnose them. benchtree
is a full-screen terminal program that turns what you know into a numbered guide that anyone on the
team can follow.

You list the likely faults and the bench checks that reveal them, and nest the checks under pass and
fail branches. The program shows the suspects left at every point, recommends the next check, and
says how long an average diagnosis takes. It also takes real boards through the guide, and learns
from what they had.

## Making a guide
Build the program, and start a new plan. Every change that you make is saved in that file, as JSON.

    stet build
    tmp/main boards.json

1. **List the faults.** For each row, press `a`, fill in the fields with Tab between them, and press
   Enter. "How common" only compares a fault with the others.

   | Name | How common | Fix |
   |-|-|-|
   | Solder bridge | 3 | Reflow U1 |
   | Dead regulator | 2 | Replace U2 |
   | Blank flash | 5 | Load the firmware |

2. **List the checks.** Press `2`, and add these in the same way. Choose the Power with the right
   arrow. No check that needs power can be done until every required check has passed.

   | Name | Minutes | Passes if | Power |
   |-|-|-|-|
   | Rail ohms | 1 | Over 1k | required to power up |
   | Rail voltage | 2 | About 3.3 V | needs power |

3. **Say what each check shows for each fault.** Press `3`, and type `fpp?fp`. Each key marks one
   cell as a fail, a pass or unknown, going down one column and then the next. Mark the passes as
   well as the fails, since a fault is only ruled out by a result that's known.
4. **Build the tree.** Press `4`, and then `r` twice. Each `r` adds the recommended check.
5. **Print the guide.** Press `6` to read it, `p` to write it to guide.txt, and `q` to quit.

guide.txt now holds this, and `tmp/main boards.json --print` prints the same:

```
TROUBLESHOOTING GUIDE

Start at step 1. Do the check, then follow the line for PASS or FAIL.
Keep the board unpowered, except in a step that says POWER ON.
An average diagnosis takes 2.4 min.

1. Rail ohms (1 min, power off)
   Passes if: Over 1k
   PASS: Go to step 2.
   FAIL: Cause: Solder bridge
         Fix: Reflow U1

2. Rail voltage (2 min, POWER ON)
   Passes if: About 3.3 V
   PASS: Cause: Blank flash
         Fix: Load the firmware
   FAIL: Cause: Dead regulator
         Fix: Replace U2
```

To look around a larger plan, open a copy of the example, since your edits will be saved:

    cp example/sensor-board.json tmp/sensor-board.json
    tmp/main tmp/sensor-board.json

## Keys
The digits choose a screen, and the arrows move in it. `u` undoes, `U` redoes and `q` quits. Keys
with Alt only edit text fields.

| Screen | What it's for | Keys |
|-|-|-|
| 1 Faults | The likely faults, how common each is, its confirmed boards, and its fix | `a` add, Enter edit, `d` delete |
| 2 Checks | Each check's minutes, and whether it needs power or is required to power up | `a` add, Enter edit, `d` delete |
| 3 Results | What each check shows for each fault | `p` pass, `f` fail, `?` unknown, click a cell to select it |
| 4 Tree | Nesting checks under pass and fail branches | `r` add the recommended check, `a` add any check, `n` go to the next confused end, `d` delete a step, `s` swap its branches, Tab scroll the suspects |
| 5 Confused | The faults that aren't yet told apart, and what would help | Enter show in the tree |
| 6 Guide | The guide as it will be printed | `p` write it to guide.txt, or to the file given by `--guide` |
| 7 Boards | Each real board, and how far it has got | `a` add, Enter open, `d` delete |
| An open board | Its step, its suspects and its readings | `p` pass, `f` fail, `a` do a check out of turn, Backspace take back the latest reading, `c` confirm its fault, Tab choose which list scrolls, Esc drop the check out of turn, or else go back to the list |

## Diagnosing real boards
Add a board on Boards, and answer each step with `p` or `f`. Once you know what it really had, press
`c` to confirm that. If its readings rule that fault out, `c` offers to make the results that
disagree unknown. To withdraw a confirmation, choose "not known".

**The plan learns from confirmed boards.** Each adds 1 to how common its fault is, in every
percentage, average and recommendation. Faults keeps the figure that you typed, and shows the boards
beside it, as in `+2`. Results says how many boards with the selected fault passed the selected
check, and how many failed. `?*` marks an unknown result on which they all agree. Filling it in is
left to you, since one board may be a fluke.

**You can do a check out of turn.** On an open board, `a` lists every check that it could do next, in
the tree or not, with its minutes and the suspects that a pass and a fail would leave. Enter makes
the board ask for that check, and it then goes on from wherever its readings lead in the guide. The
choice isn't saved, and undo doesn't count it. It lasts until you answer it, drop it with Esc, choose
another or confirm a fault. If the check is deleted, or becomes unsafe to power, the choice is
dropped and the screen says so.

## If saving fails
The screen says NOT SAVED. That also happens if another program has changed the file, which is left
alone. If you've changed the plan, the editor makes sure as it ends that the file still holds it, and
writes a missing file again. If you changed nothing, nothing is written then.

If that last save fails, the whole plan goes to a rescue file, whether you quit, press Ctrl-C, close
the terminal or send SIGTERM. For boards.json that's boards.json.rescue-1, or the lowest number
that's free. It goes beside the plan, or else in your home folder, and it opens like any plan.
Standard error says why the save failed and where the file is.

## What's proved
These hold for every plan. The proofs don't rule out a crash in place of an answer, and they stop
short of the keyboard and the screen. `stet prove --list-claims` prints each claim in full.

- **Power.** No tree, guide or open board asks for a check that needs power until every required
  check has passed, and none asks for a check twice. The program checks this as the plan is loaded
  or changed, and as a check is chosen out of turn. It's proved that nothing gets past those checks.
- **Suspects.** Every place in the tree, and every board, has exactly the faults that fit its
  readings. A board's confirmed fault is always among them.
- **The guide.** Its step numbers lead down today's tree, and a step says POWER ON exactly when its
  check needs power. An end names a cause exactly when one fault fits, and otherwise lists all that
  do. This is proved of its words before they're wrapped.
- **Advice.** If any check could help to tell the suspects apart, the advice names one that has the
  top score or ties with it, or a required check that has to come before that. It can be placed
  there, unless it's already there or further down.
- **Edits.** A refused change leaves the plan as it was. Editing a branch changes no other branch,
  editing a check no other check, and entering a result no other result. None of them alters a
  board's record. A check's form gives it only the power setting that's chosen in the form.
- **Boards.** A board stands where its readings lead. A new reading goes to that board alone, for the
  check that it's asked for.
- **Files.** When the editor ends, a changed plan is saved or found in its file, or else a rescue
  file is written or the plan is printed. Only saving, rescuing and writing the guide
  write to files. A rescue replaces no file, and the guide is written only after checking that its
  file isn't the plan's.

## What's only tested
`stet test --scripts` runs the tests.

- **The figures.** The average time, the percentages, and the advice's scores and ties are compared
  with weighing every possible board of random plans.
- **The printed page.** Tests follow every route through the wrapped guides of random plans, and
  check the fix under each fault.
- **The screens.** Tests cover what each screen shows, what each key and click does, undo, and how
  long a choice out of turn lasts. They also cover that a new check starts with no power setting.
- **The other edits.** Tests cover adding, editing and deleting faults and boards, and that a change
  to a check keeps the other results.
- **Saving.** Tests cover that a change starts a save, that a plan reads back as it was saved, that
  damaged files are refused, and that it takes a `y` to replace a file with the guide. They cover
  that it's the latest plan that's kept at the end, and where, with a failing disk, a power cut,
  signals or two editors at once.

## Limits
- The power rule goes by the setting that you give each check. A check with no `power` in a
  hand-edited file opens as "no power".
- The advice looks one check ahead, or as far as the first that needs power, so it needn't lead to
  the quickest possible tree.
- A typed "How common" weighs as that many boards. Figures that add up to 50 count as much as fifty
  real boards, and fractions that add up to 1 are soon outweighed.
- Rewording a check keeps the boards' old readings for it.
- A guide that's already printed isn't updated when the plan changes.
- The printed guide can break POWER ON across two lines, and doesn't wrap text that has no spaces.
- Confused can't scroll an entry that's taller than the screen.
- Results can cut very long names so that two checks look alike.
- Esc with another key right behind it counts as Alt with that key.
- A rescue file isn't merged with the plan.
- If no rescue file can be written in either folder, the plan is only printed. A long one may then
  scroll out of the terminal's history, and if the terminal was closed, the work is lost.
- package.stet lets the program edit any file, for the rescue file's sake, so only a claim restricts
  what it writes. That claim is at the top of src/main.stet.
