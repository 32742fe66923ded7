// How times and ratios are written.
import ../../share/micros { Median }
import ../../src/margins { Range }

// A difference that would be written as 0.0% is "about the same".
pub fn difference(ratio: F64) -> Text {
  percent = ((ratio - 1.0).abs() * 100.0).to_fixed(1)
  if percent == "0.0" { return same_time }
  "{percent}% {if ratio < 1.0 { "less" } else { "more" }} time than"
}

pub const same_time = "about the same time as"

pub fn times(ratio: F64) -> Text { "×{ratio.to_fixed(3)}" }

pub fn likely(range: Range?) -> Text {
  Range { low, high } = range else return "Too few timings for a range"
  "Likely between {times(low)} and {times(high)}"
}

pub const not_measured = "Not measured yet"

// Writes a time exactly, without the zeros at the end of its decimals.
pub fn time<D: Decimal>(value: D) -> Text {
  var digits = value.text()
  while digits.ends_with("0") { digits.truncate(digits.size - 1) }
  "{digits.strip_suffix(".") else digits} µs"
}

expect time(Median(100)) == "100 µs" and time(Median.units(125_000)) == "12.5 µs"
expect difference(0.9996) == "about the same time as"
expect difference(0.999) == "0.1% less time than" and difference(1.001) == "0.1% more time than"
