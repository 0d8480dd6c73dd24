// The numbered guide, and all else that's worked out from a plan.
import ./bench { Check, CheckId }
import ./branch_end
import ./forecast { Forecast }
import ./numbering
import ./outline { Point }
import ./page { Paragraph }
import ./plan { Plan }
import ./tree { Reading }
import ./wording

pub type Guide {
  pub readonly plan: Frozen<Plan>,
  pub readonly points: List<Point>,
  pub readonly forecast: Forecast,
  // The number of each step by its row in `points`, in the order that they're printed.
  pub readonly numbers: Map<Size, Size>,
}
  claim outline.is_outline(@plan.value, @points)
  claim numbering.covers_the_steps(@points, @numbers)
  claim numbering.puts_power_last(@plan.value, @points, @numbers)

// What a board has shown by the time that it's sent to the step with this number.
spec fn Guide.trail_to(self, number: Int) -> List<Reading>? {
  entry = try @numbers.entry_list().get(number - 1)
  @points.get(entry.key)?.readings
}

// **The step numbers lead down the tree.** A step asks for the tree's check, and then says what to
// do after a pass, and after a fail.
spec fn Guide.is_step(self, number: Int, said: [Paragraph]) -> Bool {
  trail = @trail_to(number) else return false
  id = @plan.tree.next_check(trail) else return false
  check = @plan.checks.get(id) else return false
  any fail_at in 0..said.size {
    any pass_at in 0..fail_at {
      is_heading(number, check, said[..pass_at])
        and @directs(
          "PASS: ",
          trail + [Reading { check: id, outcome: :passed }],
          said[pass_at..fail_at],
        )
        and @directs("FAIL: ", trail + [Reading { check: id, outcome: :failed }], said[fail_at..])
    }
  }
}

spec fn is_heading(number: Int?, check: Check, said: [Paragraph]) -> Bool {
  said.size > 0
    and said[0].label == (if number is some(step) { "{step}. " } else { "Out of turn. " })
    and said[0].text.starts_with("{check.name} (")
    and said[0].text.ends_with(if check.power is :powered { "POWER ON)" } else { "power off)" })
    and every note in said[1..] { note.label == "Passes if: " and note.text == check.passes_if }
}

// A board with these readings is sent to the step that's meant for them, or at the end of a branch,
// is given its verdict.
spec fn Guide.directs(self, label: Str, trail: [Reading], said: [Paragraph]) -> Bool {
  if said.size == 0 or said[0].label != label { return false }
  if @plan.tree.next_check(trail) is none { return branch_end.is_right(@plan.value, trail, said) }
  said.size == 1 and any next in 1..=@numbers.size {
    said[0].text == "Go to step {next}." and @trail_to(next) is some(there) and there == trail
  }
}

// **Safe power, on paper.** A reader reaches a step that needs power only after each required check
// has passed, in a step with a lower number.
pub proof fn Guide.powers_only_after_required_steps(self, number: Int, required: CheckId) {
  require @plan.checks.get(required)?.power == :required
  claim if @trail_to(number) is some(trail)
      and @plan.tree.next_check(trail) is some(id)
      and @plan.checks[id].power is :powered {
    any earlier in 1..number {
      @trail_to(earlier) is some(above)
        and (above + [Reading { check: required, outcome: :passed }]).is_prefix_of(trail)
    }
  }

  if @trail_to(number) is some(trail)
      and trail.find(Reading { check: required, outcome: :passed }) is some(depth) {
    @plan.tree.asks_for_each_reading(trail, depth)
    outline.has_every_place(@plan.value, @points, trail[..depth])
    if @points.find_where(point => point.readings == trail[..depth]) is some(row) {
      prove @trail_to(@numbers[row]) == @points[row].readings
    }
  }
}

pub fn Guide.new(take plan: Frozen<Plan>) -> Guide {
  points = outline.points(plan.value)
  Guide {
    forecast: Forecast.new(plan.value, points),
    numbers: numbering.number_steps(plan.value, points),
    points,
    plan,
  }
}

pub fn Guide.to_text(self) -> Text {
  List.filled_by(@section_count(), number => @section(number)).join("\n")
}

pub fn Guide.section_count(self) -> Size { @numbers.size + 1 }

// Returns the step that has this number, or for 0, the introduction.
pub fn Guide.section(self, number: Size) -> Text {
  claim number == 0
    or any said: List<Paragraph> { @is_step(number, said) and result == page.lay_out(said) }

  page.lay_out(if number == 0 { @introduction() } else { @step(number) })
}

fn Guide.introduction(self) -> List<Paragraph> {
  claim if @plan.tree is :end {
    @directs("", [], result[3..])
  } else {
    result[2].text.starts_with("Start at step 1.") and @trail_to(1) is some([])
  }

  title: List<Paragraph> = [Paragraph { text: "TROUBLESHOOTING GUIDE" }, Paragraph { text: "" }]
  if @numbers.is_empty() {
    return title + [Paragraph { text: "There are no steps yet." }] + @branch(0, "", 0)
  }

  title + [
    Paragraph { text: "Start at step 1. Do the check, then follow the line for PASS or FAIL." },
    Paragraph { text: "Keep the board unpowered, except in a step that says POWER ON." },
    Paragraph { text: "An average diagnosis takes {wording.average(@forecast.average_minutes)}." },
  ]
}

fn Guide.step(self, number: Size) -> List<Paragraph> {
  require 1 <= number <= @numbers.size
  claim @is_step(number, result)

  row = @numbers.key_at(number - 1)
  check = @plan.checks[@points[row].check else panic("only a point with a check has a number")]
  top = heading(number, check)
  on_pass = @branch(top[0].margin(), "PASS: ", outline.branch_row(@points, row, :passed))
  on_fail = @branch(top[0].margin(), "FAIL: ", outline.branch_row(@points, row, :failed))

  // This shows the prover where `is_step` should cut the result.
  prove (top + on_pass + on_fail)[..top.size] == top
  top + on_pass + on_fail
}

pub fn heading(number: Size?, check: Check) -> List<Paragraph> {
  claim is_heading(number, check, result)

  power = if check.power is :powered { "POWER ON" } else { "power off" }
  text = "{check.name} ({wording.minutes(check.minutes)}, {power})"
  label = if number is some(step) { "{step}. " } else { "Out of turn. " }
  Paragraph { label, text }.with_note("Passes if: ", check.passes_if)
}

// Says what to do on reaching the point in this row.
fn Guide.branch(self, indent: Size, label: Str, row: Size) -> List<Paragraph> {
  proved require row < @points.size
  claim @directs(label, @points[row].readings, result)

  number =
    @numbers.get(row) else return branch_end.paragraphs(@plan.value, indent, label, @points[row])
  [Paragraph { indent, label, text: "Go to step {number}." }]
}
