# benchtree

A full-screen terminal editor for nesting bench checks into a diagnosis guide. It shows the suspects
left at every point, recommends the next check, says how long an average diagnosis takes, and prints
a numbered guide that anyone can follow.

    stet build
    tmp/main boards.json                         # start a plan, or go on with one
    tmp/main example/sensor-board.json           # look around a finished one
    tmp/main example/sensor-board.json --print   # print its guide

Every change is saved by itself, as JSON.

## Keys
The digits choose a screen, and the arrows move in it. `u` undoes, `U` redoes and `q` quits.

| Screen | What it's for | Keys |
|-|-|-|
| 1 Faults | The likely faults, how common each is, and its fix | `a` add, Enter edit, `d` delete |
| 2 Checks | Each check's minutes, and whether it needs power or is required to power up | the same |
| 3 Results | What each check shows for each fault | `p` pass, `f` fail, `?` unknown |
| 4 Tree | Nesting checks under pass and fail branches | `r` add the recommended check, `a` add any check, `n` go to the next confused end, `d` delete a step, `s` swap its branches, Tab scroll the suspects |
| 5 Confused | The faults that aren't yet told apart, and what would help | Enter show in the tree |
| 6 Guide | The guide as it will be printed | `p` write it to guide.txt, or to the file given by `--guide` |

Results start as unknown, so mark the passes as well as the fails. A fault is only ruled out by a
result that's known.

## What's proved
- No plan tells anyone to power a board until every check required for powering up has passed on it.
  That's checked whenever the checks or the tree change or are loaded. It's proved that the check is
  right, and that no plan can be made without it.
- The suspects worked out for a point of the tree are exactly the faults that fit its readings, so
  a fault whose result is unknown stays in both branches.
- The verdict on those suspects names a single cause exactly when one fault fits.
- A recommended check keeps the power rule, and hasn't been done on the way to that point.

## What's only tested
- That the screens and the printed guide show the tree's points, verdicts and step numbers
  faithfully. Tests follow every route through the printed text of random plans.
- The average time, against timing every possible board of random plans, and the percentages.
- That a recommendation helps. It looks one check ahead, or as far as the first that needs power, so
  it needn't lead to the quickest possible tree.
- Editing, undo, reading damaged files, and saving, including on a failing disk and from two editors
  at once.
