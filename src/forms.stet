// What has been typed into a form, and how it's checked and entered in the plan.
//
// A form's `enter` fails at the first thing that's wrong, with a Mistake or the plan's Refusal:
// 1. Each text field, from the top.
// 2. A name that's taken.
// 3. A check's power, if that isn't chosen. Only this moves the focus.
// 4. Whatever else the plan refuses.
import unicode
import ./bench { Amount, Check, CheckId, Fault, Line, Name, Number, Power }
import ./plan { Plan }

pub const power_field = "Power"

pub type Mistake =
  | control_characters
  | blank(noun: Text)
  | not_an_amount(label: Text)
  | power_not_chosen
  // A new check is required, but the tree already powers a board without it, for this other check.
  | required_too_late(powered: Text)

pub fn Mistake.message(self) -> Text {
  match self {
    :control_characters => "Control characters can't be used."
    :blank(noun) => "It needs a {noun}."
    :not_an_amount(label) =>
      "\"{label}\" needs a number above 0 with up to 3 decimals, like 4 or 0.5."
    :power_not_chosen => "Choose a power setting for this check."
    :required_too_late(powered) =>
      "The tree powers a board for \"{powered}\" without this check. Save it as "
        + "\"no power\", add it to the tree above that step, and then mark it as required."
  }
}

// With none, the focus stays where it is.
pub fn Mistake.field_to_focus(self) -> Text? {
  if self is :power_not_chosen { power_field } else { none }
}

fn read_line(typed: Str) -> Line {
  Line.of(unicode.trim(typed)) else fail Mistake.control_characters
}

// The guide prints any run of spaces as one, so spacing can't tell two names apart.
fn read_name(typed: Str, noun: Str = "name") -> Name {
  name = unicode.words(read_line(typed)).join(" ")
  Name.of(name) else fail Mistake.blank(noun)
}

fn read_amount(typed: Str, label: Str) -> Amount {
  number = Number.read(unicode.trim(typed)) else fail Mistake.not_an_amount(label)
  Amount.of(number) else fail Mistake.not_an_amount(label)
}

pub data FaultForm {
  // The fault that's being edited, or none for a new one.
  index: Size? = none,
  name: Text = "",
  frequency: Text = "",
  fix: Text = "",
}

pub fn FaultForm.for_fault(plan: Plan, index: Size) -> FaultForm {
  fault = plan.faults[index]
  FaultForm {
    index,
    name: fault.name,
    frequency: bench.amount_text(fault.frequency),
    fix: fault.fix,
  }
}

pub fn FaultForm.enter(self, edit plan: Plan) {
  fault = Fault {
    name: read_name(@name),
    frequency: read_amount(@frequency, "How common"),
    fix: read_line(@fix),
  }

  if @index is some(index) {
    plan.replace_fault(index, Fault { ..fault, results: plan.faults[index].results })
  } else {
    plan.add_fault(fault)
  }
}

pub data CheckForm {
  // The check that's being edited, or none for a new one.
  id: CheckId? = none,
  name: Text = "",
  minutes: Text = "",
  passes_if: Text = "",
  // A new check has none until one is chosen.
  power: Power? = none,
}

pub fn CheckForm.for_check(plan: Plan, id: CheckId) -> CheckForm {
  claim result.id == id, result.power == plan.checks[id].power

  Check { name, minutes, passes_if, power } = plan.checks[id]
  CheckForm { id, name, minutes: bench.amount_text(minutes), passes_if, power }
}

pub fn CheckForm.enter(self, edit plan: Plan) {
  // The power rule goes by the checks' marks, so it's only as good as they are.
  claim if succeeds {
    any id, check in plan.checks {
      check.power == @power
        and plan.has_set_check(old plan, id, check)
        and if @id is none { not (old plan).checks.has(id) } else { @id == id }
    }
  }

  name = read_name(@name)
  minutes = read_amount(@minutes, "Minutes")
  passes_if = read_line(@passes_if)
  plan.refuse_taken_check_name(name, @id)
  power = @power else fail Mistake.power_not_chosen

  check = Check { name, minutes, passes_if, power }
  if @id is some(id) { return plan.replace_check(id, check) }
  _ = plan.add_check(check) catch :powered_too_soon(powered, _) {
    fail Mistake.required_too_late(powered)
  }
}

pub data BoardForm { serial: Text = "" }

pub fn BoardForm.enter(self, edit plan: Plan) { plan.add_board(read_name(@serial, "serial")) }

expect read_amount(" 0.5 ", "Minutes") == 0.5
expect read_name(" Dead MCU ") == "Dead MCU"

test "an amount is a number above zero" {
  typed = each("", "0", "-1", "two", "0.0001", "99999999999999999999")
  expect read_amount(typed, "Minutes") fails :not_an_amount("Minutes")
}

test "a name is one line that isn't blank" {
  expect read_name(each("", "  ")) fails :blank("name")
  expect read_name(each("a\nb", "\x1b[2J")) fails :control_characters
}
