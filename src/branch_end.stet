// What the guide says at the end of a branch.
import ./bench { Fault }
import ./board { could_show }
import ./forecast
import ./outline { Point }
import ./page { Paragraph }
import ./plan { Plan }
import ./suspects
import ./tree { Reading }
import ./wording

// The words are true of the faults that fit these readings, whether that's none, one or several.
pub spec fn is_right(plan: Plan, readings: [Reading], said: [Paragraph]) -> Bool {
  blames_none(plan, readings, said)
    or blames_one(plan, readings, said)
    or lists_all(plan, readings, said)
}

spec fn blames_none(plan: Plan, readings: [Reading], said: [Paragraph]) -> Bool {
  said.size == 1
    and said[0].text.starts_with("No listed fault fits.")
    and every fault in plan.faults { not could_show(fault.value, readings) }
}

spec fn blames_one(plan: Plan, readings: [Reading], said: [Paragraph]) -> Bool {
  said.size > 0 and any blamed, cause in plan.faults {
    said[0].text == "Cause: {cause.name}"
      and (every note in said[1..] { is_fix(note, cause.value) })
      and every index, fault in plan.faults {
        could_show(fault.value, readings) == (index == blamed)
      }
  }
}

spec fn lists_all(plan: Plan, readings: [Reading], said: [Paragraph]) -> Bool {
  said.size > 0
    and said[0].text.starts_with("No single cause.")
    and several_fit(plan, readings)
    and (every fault in plan.faults {
      if could_show(fault.value, readings) {
        any item in said[1..] { is_item(item, fault.value) }
      }
    })
    and (every item in said[1..] {
      any fault in plan.faults {
        could_show(fault.value, readings)
          and (is_item(item, fault.value) or is_fix(item, fault.value))
      }
    })
}

spec fn several_fit(plan: Plan, readings: [Reading]) -> Bool {
  any second, fault in plan.faults {
    could_show(fault.value, readings)
      and any first in 0..second { could_show(plan.faults[first].value, readings) }
  }
}

spec fn is_item(item: Paragraph, fault: Fault) -> Bool {
  item.label == "- " and item.text.starts_with("{fault.name} (")
}

spec fn is_fix(note: Paragraph, fault: Fault) -> Bool {
  note.label == "Fix: " and note.text == fault.fix
}

pub fn paragraphs(plan: Plan, indent: Size, label: Str, point: Point) -> List<Paragraph> {
  proved require suspects.are_exact(plan, point.readings, point.suspects)
  claim is_right(plan, point.readings, result), result[0].label == label

  match suspects.verdict(point.suspects) {
    :unexplained => {
      text = "No listed fault fits. Set the board aside for an engineer."
      [Paragraph { indent, label, text }]
    }
    :cause(suspect) => {
      fault = plan.faults[suspect]
      Paragraph { indent, label, text: "Cause: {fault.name}" }.with_note("Fix: ", fault.fix)
    }
    :confused => {
      prove could_show(plan.faults[point.suspects[1]].value, point.readings)
      prove several_fit(plan, point.readings)
      first = Paragraph { indent, label, text: "No single cause. It could be any of these:" }
      [first] + list(plan, first.margin(), forecast.chances(plan, point))
    }
  }
}

fn list(plan: Plan, indent: Size, chances: [(Size, F64)]) -> List<Paragraph> {
  proved require every pair in chances { pair.0 < plan.faults.size }
  claim every pair in chances {
    any item in result { is_item(item, plan.faults[pair.0].value) }
  }

  claim every item in result {
    any pair in chances {
      is_item(item, plan.faults[pair.0].value) or is_fix(item, plan.faults[pair.0].value)
    }
  }

  var items = List<Paragraph>()
  for (suspect, chance) in chances {
    items += list_item(indent, plan.faults[suspect].value, chance)
  }

  items
}

fn list_item(indent: Size, fault: Fault, chance: F64) -> List<Paragraph> {
  claim result.size > 0,
    is_item(result[0], fault),
    every note in result[1..] { is_fix(note, fault) }

  text = "{fault.name} ({wording.percent(chance, is_partial: true)})"
  Paragraph { indent, label: "- ", text }.with_note("Fix: ", fault.fix)
}
