// Picking from a list, and the checks that are offered in one.
part of app

// The plan can't change while a dialog is open, so the options are worked out just once.
pub data Picker<T> { options: List<T>, row: Size = 0 }

pub fn Picker.chosen(self) -> read T { @options[@row] }

// What a check is picked for.
pub type Purpose = add_to_tree | do_out_of_turn

// The point at which the check would be done.
pub fn App.point_for(self, purpose: Purpose) -> Point {
  match purpose {
    :add_to_tree => @point()
    :do_out_of_turn => @progress().point
  }
}

// Lists the checks that could be done there, or else says why there are none.
pub fn App.offer_checks(edit self, purpose: Purpose) {
  if purpose is :do_out_of_turn and @board().fault is not none {
    @warning = "This board is confirmed, so it has no check to do."
    return
  }

  readings = @point_for(purpose).readings
  options = order.allowed_checks(@plan.checks, readings)
  if options.is_empty() {
    @warning = why_none_is_offered(purpose, order.is_power_withheld(@plan.checks, readings))
  } else {
    @dialog = :pick_check(purpose, Picker { options })
  }
}

table why_none_is_offered(purpose: Purpose, is_power_withheld: Bool) -> Str {
  :add_to_tree    | false => "There's no check left to add here. Press 2 to list another."
  :do_out_of_turn | false => "There's no check left to do on this board."
  :add_to_tree    | true  =>
    "The checks that are left need power, and a required check hasn't passed here."
  :do_out_of_turn | true  =>
    "The checks that are left need power, and a required check failed on this board."
}
