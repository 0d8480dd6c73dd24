// Why the plan refuses a change, and how that's put to the user.
import ./bench { Outcome }

pub type Refusal =
  | name_taken(Text)
  | check_in_use(Text)
  | check_repeated(Text)
  | powered_too_soon(powered: Text, required: Text)
  | check_has_reading(check: Text, serial: Text)
  | fault_confirmed(fault: Text, serial: Text)
  | no_readings(serial: Text)
  | board_confirmed(serial: Text)
  | contradicts_board(serial: Text, fault: Text, check: Text, outcome: Outcome)

pub fn Refusal.message(self) -> Text {
  match self {
    :name_taken(name) => "The name \"{name}\" is already taken."
    :check_in_use(name) => "\"{name}\" is in the tree. Delete its steps there first."
    :check_repeated(name) => "\"{name}\" would be done twice on one board."
    :powered_too_soon(powered, required) =>
      "\"{powered}\" needs power, so it must be under the pass branch of \"{required}\"."
    :check_has_reading(check, serial) =>
      "Board {serial} has a reading for \"{check}\", so that can't be deleted."
    :fault_confirmed(fault, serial) =>
      "Board {serial} is confirmed with \"{fault}\", so that can't be deleted."
    :no_readings(serial) => "Board {serial} has no reading to take back."
    :board_confirmed(serial) => "Board {serial} is confirmed, so its readings can't change."
    :contradicts_board(serial, fault, check, outcome) =>
      "A result can't contradict board {serial}, which has \"{fault}\" and "
        + "{outcome.name} \"{check}\"."
  }
}
