# benchtree

A full-screen terminal editor for nesting bench checks into a diagnosis guide. It shows the suspects
left at every point, recommends the next check, says how long an average diagnosis takes, and prints
a numbered guide that anyone can follow. It also takes real boards through that guide, and learns
from what they had.

    stet build
    tmp/main boards.json                         # start a plan, or go on with one
    tmp/main example/sensor-board.json           # look around a finished one
    tmp/main example/sensor-board.json --print   # print its guide

Every change is saved by itself, as JSON. If that fails, the screen says NOT SAVED.

## Rescue files
If the last save fails, the whole plan goes to a rescue file, whether you quit, press Ctrl-C, close
the terminal or send SIGTERM. For boards.json that's boards.json.rescue-1, or the lowest number that's
free, beside the plan. If it can't be written there, it goes in your home folder. Standard error says
why the save failed and where the file is. It opens like any plan. Nothing is merged.

If you've changed the plan, ending the editor also makes sure that its file still holds what you last
saved. A missing file is written again. One with other contents is left alone, and that counts as a
failed save. If you changed nothing, nothing is written.

**If neither folder can be written, the plan is only printed.** A long one may then scroll out of the
terminal's history, and if the terminal was closed, the work is lost.

## Keys
The digits choose a screen, and the arrows move in it. `u` undoes, `U` redoes and `q` quits. Keys
with Alt only edit text fields. Esc with another key right behind it counts as Alt.

| Screen | What it's for | Keys |
|-|-|-|
| 1 Faults | The likely faults, how common each is, its confirmed boards, and its fix | `a` add, Enter edit, `d` delete |
| 2 Checks | Each check's minutes, and whether it needs power or is required to power up, which you have to choose | the same |
| 3 Results | What each check shows for each fault | `p` pass, `f` fail, `?` unknown, click a cell to select it |
| 4 Tree | Nesting checks under pass and fail branches | `r` add the recommended check, `a` add any check, `n` go to the next confused end, `d` delete a step, `s` swap its branches, Tab scroll the suspects |
| 5 Confused | The faults that aren't yet told apart, and what would help | Enter show in the tree |
| 6 Guide | The guide as it will be printed | `p` write it to guide.txt, or to the file given by `--guide` |
| 7 Boards | Each real board, and how far it has got | `a` add, Enter open, `d` delete |
| An open board | Its step, its suspects and its readings | `p` pass, `f` fail, `a` do a check out of turn, Backspace take back the latest reading, `c` confirm its fault, Tab choose which list scrolls, Esc drop the check out of turn, or else go back to the list |

Results start as unknown, so mark the passes as well as the fails. A fault is only ruled out by a
result that's known.

## Doing a check out of turn
On an open board, `a` lists every check that it could do next, in the tree or not, with its minutes
and the suspects that a pass and a fail would leave. Those that need power are listed only once every
required check has passed on that board. Enter makes the board ask for the check. Its reading is like
any other, and the board goes on from wherever its readings lead in the guide.

The choice itself isn't saved, and undo doesn't count it. It lasts until you answer it, drop it with
Esc, choose another or confirm a fault. If the check is deleted, or becomes unsafe to power, as when
Backspace takes back a required check, the choice is dropped and the screen says so.

## Learning from boards
Each confirmed board adds 1 to how common its fault is, in every percentage, average and
recommendation. **So a typed figure weighs as that many boards.** Figures that add up to 50 count as
much as fifty real boards, and fractions that add up to 1 are soon outweighed. Faults keeps the typed
figure, and shows the boards beside it, as in `+2`.

Results says how many boards with the selected fault passed the selected check, and how many failed.
`?*` marks an unknown result on which they all agree. Filling it in is left to you, since one board
may be a fluke.

If a board's readings rule out the fault that it really had, `c` offers to make the results that
disagree unknown. To withdraw a confirmation, choose "not known".

## What's proved
Each of these holds for every plan, though none rules out a crash in place of an answer. The proofs
stop short of the keyboard, the screen and the saved file. It's only tested that a key makes the
change that you meant, that the screen shows the right thing, and that a plan is read back as it was
saved.

**The plan** (src/plan.stet, src/tree.stet)
- No plan tells anyone to power a board until every check required for powering up has passed on it.
  The program looks for a breach whenever the checks or the tree change or are loaded, and refuses
  it. It's proved that none gets past. This goes by the power setting that you give each check.
- An edit of the tree does what it says at its own place, and leaves every other branch as it was.
  It's refused only if a board would be powered too soon, or a check would be repeated or unlisted.
- A refused change leaves the plan as it was. Adding, editing or deleting a check leaves the other
  checks as they were, and entering a result changes no other result.
- A check's form opens with that check's power setting, and gives the check the setting that's
  chosen in it. With none chosen, it's refused (src/forms.stet). That a new check's form starts
  with none, and that only you can choose one, is only tested.

**The suspects** (src/outline.stet, src/suspects.stet)
- Every place in the tree is listed once, with the tree's check, and with exactly the faults that
  fit its readings. So a fault whose result is unknown stays in both branches.

**The guide's words,** before they're wrapped and joined into a page (src/guide.stet,
src/numbering.stet, src/branch_end.stet)
- Each step has its own number, and step 1 is the top of the tree. A step names the tree's check,
  and is marked POWER ON exactly when that needs power.
- "Go to step N" after PASS or FAIL leads to the step on that branch.
- The end of a branch names a cause exactly when one fault fits. Otherwise it says that none does,
  or lists all that do and no other.
- Every required check's steps are numbered before any step that needs power, and the way to such a
  step goes through a pass of each required check.
- The editor's guide is always up to date with the plan. One that's already printed isn't updated.

**The advice** (src/advice.stet, src/helping.stet). A check *helps* if it hasn't been done, and two
suspects that could get as far as doing it have different results, counting unknown as a result.
- A check is recommended exactly when one helps, unless the best is already further down the branch.
  It helps, or it's required before one that does. Any reason for recommending none is true.
- Placing the recommended check is never refused, unless it's already the step there.
- Every check that helps is scored, and the winner has the top score or ties with it. The score is
  information per minute. That it's a valid number, and the right one, is only tested, and so is what
  counts as a tie.

**Boards** (src/board.stet, src/plan.stet, src/progress.stet, src/out_of_turn.stet, src/app.stet)
- A board stands where its readings lead in today's tree, and its suspects are exactly the faults
  that fit all its readings. Its confirmed fault is always among them.
- Unless it's confirmed, it's asked for the check that's chosen out of turn, or else for the step
  where it stands. That's never a check that it has a reading for, nor one that needs power until
  every required check has passed on it. A choice is checked for that at run time, as it's made, and
  it's proved that no later change, undo or redo gets round it.
- For any readings, the checks found to be possible next are exactly those that aren't done yet and
  wouldn't power the board too soon (src/order.stet). That `a` lists them for the open board, in order
  and with the right counts, is only tested.
- Recording a pass or a fail adds that reading to the open board, for the check that it's asked for,
  and leaves the tree, the results and every other board as they were.
- Choosing a check changes neither the plan nor what undo will do.
- Editing faults, checks, results or the tree leaves every board its readings and its confirmation.
- Adding a reading, taking one back and confirming change nothing else in any board's record, and a
  confirmed board's readings can't change.
- A result is refused exactly when a board that's confirmed with its fault showed the opposite.
  Confirming against the table makes the results that disagree unknown, and changes no other.
- Each fault's count of confirmed boards is right. Adding it to the typed figure is only tested.

**Files** (src/app.stet, src/workspace.stet, src/rescue.stet, src/main.stet)
- Every change, undo and redo marks the plan as unsaved, and a failed save leaves it so. That a save
  is then started is only tested.
- Once the screen has closed, a plan that you changed is saved, or is found in its file, or else a
  rescue file is written or the plan is printed. One that you didn't change isn't saved then. It's
  only tested that the file is compared correctly, that the latest plan is what's rescued or printed,
  where the rescue file goes, and that a signal lets all this finish.
- Only saving the plan, rescuing it and printing the guide write to files. A rescue never replaces a
  file. Printing first makes sure that the guide's file isn't the plan's, and replaces an existing
  file only when told to. That it takes a `y` to tell it so is only tested.

## What's only tested
- Wrapping the guide and joining its steps, and that each fix is printed under its fault. Tests
  follow every route through the printed text of random plans, and diagnose each of 1,024 faults
  from the built program's guide.
- The average time, the percentages and their order, each check's information per minute, and that
  the first listed wins a tie. Tests compare them with weighing every possible board of random plans,
  with and without confirmed boards. Advice looks one check ahead, or as far as the first that needs
  power, so it needn't lead to the quickest possible tree.
- What the screens show, what each key and click does, and undo. That includes that a key with Alt
  only edits the text field that you're in.
- That a check chosen out of turn is remembered across screens and edits.
- Adding, editing and deleting faults, and that a change to a check keeps the other results.
- Adding and deleting boards, a board's minutes, which board a refusal names, and the counts and
  marks in Results.
- Reading a plan back, refusing damaged files, and the saving itself, including on a failing disk,
  in a power cut and from two editors at once. Tests try each way of ending against a file that's
  replaced, deleted or can't be written, and test/quitting.py tries some on real terminals.
