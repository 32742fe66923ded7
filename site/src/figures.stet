// How times and ratios are written.
import ../../share/micros { Median }

pub table Direction | label: Str  | tone: Literal {
  faster            | "Faster"    | "success"
  level             | "No change" | "muted"
  slower            | "Slower"    | "danger"
}

// A difference that would be written as 0.0% is no change.
pub fn direction(ratio: F64) -> Direction {
  if percent_off(ratio) == "0.0%" { :level } else if ratio < 1.0 { :faster } else { :slower }
}

pub fn percent_off(ratio: F64) -> Text { "{((ratio - 1.0).abs() * 100.0).to_fixed(1)}%" }

// Writes a time exactly, without the zeros at the end of its decimals.
pub fn time<D: Decimal>(value: D) -> Text {
  var digits = value.text()
  while digits.ends_with("0") { digits.truncate(digits.size - 1) }
  "{digits.strip_suffix(".") else digits} µs"
}

expect time(Median(100)) == "100 µs" and time(Median.units(125_000)) == "12.5 µs"
expect direction(0.9996) is :level and direction(0.999) is :faster and direction(1.001) is :slower
