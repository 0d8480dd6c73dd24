// The numbered guide, and all else that's worked out from a plan.
import unicode
import unicode/wrapping
import ./forecast { Forecast }
import ./numbering
import ./outline { Point }
import ./plan { Plan }
import ./suspects
import ./wording

const page_width = 78

pub type Guide {
  plan: Frozen<Plan>,
  pub readonly points: List<Point>,
  pub readonly forecast: Forecast,
  // The number of each step by its row in `points`, in the order that they're printed.
  pub readonly numbers: Map<Size, Size>,
}
  claim outline.is_outline(@plan.value, @points)
  claim numbering.covers_the_steps(@points, @numbers)
  claim numbering.puts_power_last(@plan.value, @points, @numbers)

pub fn Guide.new(take plan: Frozen<Plan>) -> Guide {
  points = outline.points(plan.value)
  Guide {
    forecast: Forecast.new(plan.value, points),
    numbers: numbering.number_steps(plan.value, points),
    points,
    plan,
  }
}

pub fn Guide.to_text(self) -> Text {
  List.filled_by(@section_count(), number => @section(number)).join("\n")
}

pub fn Guide.section_count(self) -> Size { @numbers.size + 1 }

// Returns the step that has this number, or for 0, the introduction.
pub fn Guide.section(self, number: Size) -> Text {
  if number == 0 { @introduction() } else { @step(@numbers.key_at(number - 1)) }
}

fn Guide.introduction(self) -> Text {
  title = "TROUBLESHOOTING GUIDE\n\n"
  if @numbers.is_empty() { return title + "There are no steps yet.\n" + @branch("", 0) }
  title
    + "Start at step 1. Do the check, then follow the line for PASS or FAIL.\n"
    + "Keep the board unpowered, except in a step that says POWER ON.\n"
    + "An average diagnosis takes {wording.average(@forecast.average_minutes)}.\n"
}

fn Guide.step(self, row: Size) -> Text {
  check = @plan.checks[@points[row].check else panic("only a point with a check has a number")]
  power = if check.power is :powered { "POWER ON" } else { "power off" }
  label = "{@numbers[row]}. "
  margin = " ".repeat(label.size)
  var text = paragraph(label, "{check.name} ({wording.minutes(check.minutes)}, {power})")
  if not check.passes_if.is_blank() { text += paragraph("{margin}Passes if: ", check.passes_if) }
  pass_row = outline.branch_row(@points, row, :passed)
  fail_row = outline.branch_row(@points, row, :failed)
  text + @branch("{margin}PASS: ", pass_row) + @branch("{margin}FAIL: ", fail_row)
}

// Says what to do on reaching the point in this row.
fn Guide.branch(self, label: Str, row: Size) -> Text {
  if @numbers.get(row) is some(number) { return paragraph(label, "Go to step {number}.") }
  margin = " ".repeat(label.size)
  match suspects.verdict(@points[row].suspects) {
    :unexplained => paragraph(label, "No listed fault fits. Set the board aside for an engineer.")
    :cause(fault) => paragraph(label, "Cause: {@plan.faults[fault].name}") + @fix(margin, fault)
    :confused => {
      var text = paragraph(label, "No single cause. It could be any of these:")
      for (fault, chance) in forecast.chances(@plan.value, @points[row]) {
        text += paragraph("{margin}- ", "{@plan.faults[fault].name} ({wording.percent(chance)})")
        text += @fix("{margin}  ", fault)
      }

      text
    }
  }
}

fn Guide.fix(self, margin: Str, fault: Size) -> Text {
  fix = @plan.faults[fault].fix
  if fix.is_blank() { "" } else { paragraph("{margin}Fix: ", fix) }
}

// Wraps the text to the page, with its later lines indented past the label.
fn paragraph(label: Str, text: Str) -> Text {
  lines =
    wrapping.at_spaces(text, F64(page_width - label.size), word => F64(unicode.display_width(word)))
  "{label}{lines.join("\n" + " ".repeat(label.size))}\n"
}
