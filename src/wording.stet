// Phrases that several screens share.
import ./bench { Amount, Outcome }

pub fn minutes(amount: Amount) -> Text { "{bench.amount_text(amount)} min" }

pub fn average(time_in_minutes: F64) -> Text {
  "{time_in_minutes.to_fixed(2).without_trailing_zeros()} min"
}

pub table outcome(found: Outcome?) -> Str {
  some(:passed) => "pass"
  some(:failed) => "fail"
  none          => "?"
}

// Rounding never makes something look impossible or certain when it isn't.
pub fn percent(fraction: F64) -> Text {
  rounding_error = 1e-12
  if 0.0 < fraction <= 0.005 { return "<1%" }
  if 0.995 <= fraction < 1.0 - rounding_error { return ">99%" }
  "{(fraction * 100.0).round()}%"
}

expect [0.0, 0.001, 0.125, 0.999, 1.0].map(percent) == ["0%", "<1%", "13%", ">99%", "100%"]
