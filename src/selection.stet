// Which screen is shown, and what's selected on each.
import ./guide { Guide }

pub table Screen | key: Char | title: Str {
  faults         | '1'       | "Faults"
  checks         | '2'       | "Checks"
  results        | '3'       | "Results"
  tree           | '4'       | "Tree"
  confused       | '5'       | "Confused"
  guide          | '6'       | "Guide"
  boards         | '7'       | "Boards"
}

pub data Selection {
  screen: Screen = :faults,
  fault_row: Size = 0,
  check_row: Size = 0,
  // The table of results has a row for each fault and a column for each check.
  result_row: Size = 0,
  result_column: Size = 0,
  tree_row: Size = 0,
  confusion_row: Size = 0,
  board_row: Size = 0,
  is_board_open: Bool = false,
}

// Goes back to what was selected for a change that's being undone or redone, so that it's seen.
pub fn Selection.return_to(edit self, then: Selection) {
  // If the open board were switched out of sight, its next reading could go to another.
  boards = if then.screen is :boards { then } else { self }
  self = Selection {
    ..then,
    // No change is made on Confused, so its row has none to show, and the reader keeps her place.
    confusion_row: @confusion_row,
    board_row: boards.board_row,
    is_board_open: boards.is_board_open,
  }
}

// Keeps each cursor on its list, which may have become shorter.
pub fn Selection.keep_within(edit self, guide: Guide) {
  plan = guide.plan
  @fault_row = nearest_row(@fault_row, plan.faults.size)
  @check_row = nearest_row(@check_row, plan.checks.size)
  @result_row = nearest_row(@result_row, plan.faults.size)
  @result_column = nearest_row(@result_column, plan.checks.size)
  @tree_row = nearest_row(@tree_row, guide.points.size)
  @confusion_row = nearest_row(@confusion_row, guide.forecast.confusions.size)
  @board_row = nearest_row(@board_row, plan.boards.size)
}

fn nearest_row(row: Size, count: Size) -> Size { max(min(row, count - 1), 0) }
