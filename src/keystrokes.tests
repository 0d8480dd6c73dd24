// What a terminal sends for each key, and the keys for what tests do most. Join them with +.
import ./bench { Power }

pub const down = "\x1b[B"
pub const left = "\x1b[D"
pub const right = "\x1b[C"
pub const home = "\x1b[H"
pub const end = "\x1b[F"
pub const enter = "\r"
pub const tab = "\t"
pub const backspace = "\x7f"
pub const clear_field = "\x15"
pub const ctrl_c = "\x03"

// Esc is only itself if no key is right behind it, so `Driver.press` waits at this mark.
pub const pause = "\0"
pub const bare_escape = "\x1b"
pub const escape = bare_escape + pause

// A terminal sends Alt as an Esc right before the key.
pub fn alt(key: Str) -> Text { bare_escape + key }

pub const to_faults = "1"
pub const to_checks = "2"
pub const to_results = "3"
pub const to_tree = "4"
pub const to_confused = "5"
pub const to_guide = "6"
pub const to_boards = "7"

pub const undo = "u"
pub const redo = "U"
pub const quit = "q"
pub const write_guide = to_guide + "p"

// On Faults.
pub fn add_fault(name: Str, how_common: Str, fix: Str = "") -> Text {
  "a{name}{tab}{how_common}" + (if fix.is_empty() { "" } else { tab + fix }) + enter
}

// On Checks.
pub fn add_check(name: Str, minutes: Str, power: Power = :unpowered, passes_if: Str = "") -> Text {
  "a{name}{tab}{minutes}{tab}{passes_if}{tab}{right.repeat(Int(power) + 1)}{enter}"
}

// From the first field of a check's form.
pub const to_power_field = tab + tab + tab

// On Faults or Checks, for the one that's selected.
pub fn rename(name: Str) -> Text { enter + clear_field + name + enter }

// On Tree.
pub const add_recommended = "r"
pub const swap_branches = "s"
pub const delete_with_branches = "dd"
pub const delete_keeping_pass = "dp"
pub const delete_keeping_fail = "df"

// On the list of boards. This leaves the new board open. `answers` has a p for each pass, and an f
// for each fail.
pub fn add_board(serial: Str, answers: Str = "") -> Text { "a{serial}{enter}{answers}" }

// From any screen, while no board is open.
pub const open_board = to_boards + enter

// On an open board that isn't confirmed yet.
pub const choose_the_first_check = "a" + enter
pub const confirm_the_likeliest = "c" + enter

// With just one suspect, this fault is ruled out, and the editor asks whether the table is wrong.
pub const pick_the_second_fault = "c" + down + enter

// On any open board.
pub const confirm_not_known = "c" + end + enter
