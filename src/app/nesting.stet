// Building the tree.
part of app

// The point of the tree that's selected.
pub fn App.point(self) -> read Point { @guide.points[@selection.tree_row] }

pub fn App.edit_tree(edit self, change: Edit) -> ignorable Bool {
  trail = copy @point().readings
  @change((edit plan) => plan.edit_tree(trail, change))
}

// Adds the check, and moves to the first of its two branches that still needs one.
pub fn App.place_check(edit self, check: CheckId) {
  if not @edit_tree(:insert(check)) { return }
  depth = @point().readings.size
  for row in @selection.tree_row + 1..@guide.points.size {
    point = @guide.points[row]
    if point.readings.size <= depth { return }
    if point.readings.size == depth + 1 and point.is_confused() {
      @selection.tree_row = row
      return
    }
  }
}

// Passes over the ends where no check would help, unless only those are left.
pub fn App.go_to_next_confusion(edit self) {
  rows = @guide.forecast.confusions
    .map(confusion => confusion.row)
    .sorted_by(row => (row <= @selection.tree_row, row))
  next = rows.first_where(row => advice.recommend(@plan.value, @guide.points[row]) is :next(_))
    else rows.first()
  if next is some(row) { @selection.tree_row = row } else { @warning = "No faults are confused." }
}

pub fn App.advice(self) -> Advice { advice.recommend(@plan.value, @point()) }

pub fn App.take_advice(edit self) {
  match @advice() {
    :next(best) if @point().check == best.check => @warning = "That check is already here."
    :next(best) => @place_check(best.check)
    other => @warning = other.sentence(@plan.value)
  }
}
