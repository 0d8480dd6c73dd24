// What holds on every screen.
import ./bench { Amount, Check, Name }
import ./driver { Driver }
import ./keystrokes {
  add_board, add_recommended, choose_the_first_check, confirm_the_likeliest, down, enter, escape,
  open_board, pick_the_second_fault, to_boards, to_checks, to_confused, to_faults, to_guide,
  to_results, to_tree,
}
import ./plan { Plan }
import ./samples

test "every screen and dialog can be drawn at any size" (columns: u8, rows: u8) {
  without_boards: List<Text> = [
    to_faults,
    to_faults + "a",
    to_checks,
    to_checks + "a",
    to_results,
    to_tree,
    to_tree + "a",
    to_tree + "d",
    to_confused,
    to_guide,
  ]

  with_a_board: List<Text> = [
    to_boards,
    to_boards + "a",
    to_boards + add_board("X"),
    open_board,
    open_board + "a",
    open_board + choose_the_first_check,
    open_board + "c",
    open_board + confirm_the_likeliest,
    open_board + pick_the_second_fault,
  ]

  for (plan, routes) in [(samples.nested(), without_boards), (samples.with_board(), with_a_board)] {
    for keys in routes {
      var editor = Driver.new(plan)
      editor.session.resize((Int(columns), Int(rows)))
      editor.press(keys)
    }
  }
}

test "every screen shows the average time and how much is confused" {
  editor = Driver.new(samples.nested(), each(to_faults, to_tree, to_confused))
  expect editor.shows("Average diagnosis 3.7 min · one cause for 75% of boards · 1 confused end")
}

test "a click on a screen's name shows that screen" {
  var editor = Driver.new(samples.example())
  (column, row) = editor.place_of("4 Tree")
  editor.click(column, row)
  expect row == 0
    and editor.app.selection.screen is :tree
    and editor.shows("Recommended next check")
}

test "each screen's keys fit on a line of 80 columns" {
  expect Driver.new(samples.nested(), "{each(Screen.all).key}").shows("q quit")
}

// Up to 60 characters, in words that no other name has.
type WordCount = Int where 1 <= it <= 12

fn name_words(initial: Str, count: WordCount) -> List<Text> {
  List.filled_by(count, at => "{initial}{at.zero_pad(3)}")
}

fn name_of(words: [Text]) -> Name { Name.of(words.join(" ")) else panic("these make a name") }

test "each screen shows the whole of the names that it's about" (
  fault_size: WordCount,
  check_size: WordCount,
) {
  (fault, check) = (name_words("f", fault_size), name_words("c", check_size))
  var plan = Plan.new()
  plan.add_check(Check { name: name_of(check), minutes: 1 })
  plan.add_fault(samples.fault(name_of(fault), 1, "f"))

  // These aren't recommended, or first in a row of the tree.
  (other_fault, other_check) = (name_words("g", fault_size), name_words("d", check_size))
  plan.add_check(Check { name: name_of(other_check), minutes: 1 })
  plan.add_fault(samples.fault(name_of(other_fault), 1, "p"))

  with_a_step = to_tree + add_recommended
  on_a_board = with_a_step + to_boards + add_board("X")
  after_a_fail = on_a_board + "f"
  routes: List<(Text, List<Text>)> = [
    (to_results, fault + check),
    (to_tree, fault + other_fault + check),
    (to_tree + "a", check + other_check),
    (to_confused, fault + other_fault + check),
    (with_a_step + to_guide, fault + other_fault + check),
    (on_a_board, fault + other_fault + check),
    (on_a_board + escape, check),
    (on_a_board + "a", check + other_check),
    (on_a_board + "a" + down + enter, other_check),
    (after_a_fail, fault + check),
    (after_a_fail + "c", fault + other_fault),
    (after_a_fail + pick_the_second_fault, other_fault + check),
    (after_a_fail + confirm_the_likeliest + escape, fault),
  ]

  for (keys, words) in routes {
    editor = Driver.new(plan, keys)
    expect words.filter(word => not editor.shows(word)) == []
  }
}

test "no screen shows a part of the boards as all or none" (a: Amount, b: Amount, c: Amount) {
  var plan = Plan.new()
  plan.edit_tree([], :insert(plan.add_check(Check { name: "Look", minutes: 1 })))
  plan.add_fault(samples.fault("A", a, "p"))
  plan.add_fault(samples.fault("B", b, "f"))
  plan.add_fault(samples.fault("C", c, "f"))
  for screen in Screen.all {
    editor = Driver.new(plan, "{screen.key}")
    expect ["100%", " 0%", "(0%"].filter(figure => editor.shows(figure)) == []
  }
}
