// The numbered guide, and all else that's worked out from a plan.
import ./bench { Check }
import ./ending
import ./forecast { Forecast }
import ./numbering
import ./outline { Point }
import ./page { Paragraph }
import ./plan { Plan }
import ./wording

pub type Guide {
  plan: Frozen<Plan>,
  pub readonly points: List<Point>,
  pub readonly forecast: Forecast,
  // The number of each step by its row in `points`, in the order that they're printed.
  pub readonly numbers: Map<Size, Size>,
}
  claim outline.is_outline(@plan.value, @points)
  claim numbering.covers_the_steps(@points, @numbers)
  claim numbering.puts_power_last(@plan.value, @points, @numbers)

pub fn Guide.new(take plan: Frozen<Plan>) -> Guide {
  points = outline.points(plan.value)
  Guide {
    forecast: Forecast.new(plan.value, points),
    numbers: numbering.number_steps(plan.value, points),
    points,
    plan,
  }
}

pub fn Guide.to_text(self) -> Text {
  List.filled_by(@section_count(), number => @section(number)).join("\n")
}

pub fn Guide.section_count(self) -> Size { @numbers.size + 1 }

// Returns the step that has this number, or for 0, the introduction.
pub fn Guide.section(self, number: Size) -> Text {
  page.lay_out(if number == 0 { @introduction() } else { @step(number) })
}

fn Guide.introduction(self) -> List<Paragraph> {
  title: List<Paragraph> = [Paragraph { text: "TROUBLESHOOTING GUIDE" }, Paragraph { text: "" }]
  if @numbers.is_empty() {
    return title + [Paragraph { text: "There are no steps yet." }] + @branch(0, "", 0)
  }

  title + [
    Paragraph { text: "Start at step 1. Do the check, then follow the line for PASS or FAIL." },
    Paragraph { text: "Keep the board unpowered, except in a step that says POWER ON." },
    Paragraph { text: "An average diagnosis takes {wording.average(@forecast.average_minutes)}." },
  ]
}

fn Guide.step(self, number: Size) -> List<Paragraph> {
  row = @numbers.key_at(number - 1)
  check = @plan.checks[@points[row].check else panic("only a point with a check has a number")]
  top = heading(number, check)
  on_pass = @branch(top[0].margin(), "PASS: ", outline.branch_row(@points, row, :passed))
  on_fail = @branch(top[0].margin(), "FAIL: ", outline.branch_row(@points, row, :failed))
  top + on_pass + on_fail
}

fn heading(number: Size, check: Check) -> List<Paragraph> {
  power = if check.power is :powered { "POWER ON" } else { "power off" }
  text = "{check.name} ({wording.minutes(check.minutes)}, {power})"
  Paragraph { label: "{number}. ", text }.with_note("Passes if: ", check.passes_if)
}

// Says what to do on reaching the point in this row.
fn Guide.branch(self, indent: Size, label: Str, row: Size) -> List<Paragraph> {
  number = @numbers.get(row) else return ending.paragraphs(@plan.value, indent, label, @points[row])
  [Paragraph { indent, label, text: "Go to step {number}." }]
}
