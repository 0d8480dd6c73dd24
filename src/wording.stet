// Phrases that several screens share.
import ./bench { Amount, Outcome }

pub fn minutes(amount: Amount) -> Text { "{bench.amount_text(amount)} min" }

pub fn average(time_in_minutes: F64) -> Text {
  "{time_in_minutes.to_fixed(2).without_trailing_zeros()} min"
}

// A total of checks' minutes has as many decimals as they do.
pub fn time_spent(time_in_minutes: F64) -> Text {
  "{time_in_minutes.to_fixed(3).without_trailing_zeros()} min"
}

pub table outcome(found: Outcome?) -> Str {
  some(:passed) => "pass"
  some(:failed) => "fail"
  none          => "?"
}

// Rounding never makes something look impossible or certain when it isn't. The fraction may itself
// have been rounded to 0 or 1, so `is_partial` says whether it's really between them.
pub fn percent(fraction: F64, is_partial: Bool) -> Text {
  if is_partial and fraction <= 0.005 { return "<1%" }
  if is_partial and fraction >= 0.995 { return ">99%" }
  "{(fraction * 100.0).round()}%"
}

expect [0.0, 1.0].map(fraction => percent(fraction, is_partial: false)) == ["0%", "100%"]

expect [0.0, 0.001, 0.125, 0.999, 1.0].map(fraction => percent(fraction, is_partial: true))
  == ["<1%", "<1%", "13%", ">99%", ">99%"]
