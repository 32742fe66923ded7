// Timings in microseconds: how they're read from what someone types, and their median.

pub type Thousandths = Decimal(3)

// A timing is exact to the nanosecond. It's never zero, so any two have a ratio.
pub type Micros = Thousandths where 0 < it <= 1_000_000_000

// This has one more place, so that halfway between two timings is exact.
pub type Median = Decimal(4)

pub const max_at_once = 200

// Why some typed timings were refused, in words for the person who typed them.
pub data Unreadable { message: Text }

// Returns the middle value, or halfway between the middle two.
pub fn median(values: [Micros]) -> Median {
  require not values.is_empty()
  claim is_median(result, values)

  // However wild a few runs are, no more than half lie on either side of the figure.
  claim 2 * values.count(value => value.units * 10 < result.units) <= values.size
  claim 2 * values.count(value => value.units * 10 > result.units) <= values.size

  sorted = values.sorted()
  (low, high) = (sorted[(sorted.size - 1) / 2], sorted[sorted.size / 2])
  proof splits_at(sorted, (sorted.size - 1) / 2)
  proof splits_at(sorted, sorted.size / 2)
  prove is_lower_middle(low, values) and is_upper_middle(high, values)
  Median.units((low.units + high.units) * 5)
}

// This counts the values where `median` sorts them. A Median has ten units to a timing's one.
pub spec fn is_median(figure: Median, values: [Micros]) -> Bool {
  any low in values {
    any high in values {
      is_lower_middle(low, values)
        and is_upper_middle(high, values)
        and 2 * figure.units == 10 * (low.units + high.units)
    }
  }
}

spec fn is_lower_middle(middle: Micros, values: [Micros]) -> Bool {
  2 * values.count(it => it < middle) < values.size
    and 2 * values.count(it => it > middle) <= values.size
}

spec fn is_upper_middle(middle: Micros, values: [Micros]) -> Bool {
  2 * values.count(it => it < middle) <= values.size
    and 2 * values.count(it => it > middle) < values.size
}

// In a sorted list, all that's less than an item comes before it, and all that's greater, after.
proof fn splits_at(sorted: [Micros], at: Int) {
  require 0 <= at < sorted.size
  require every i in 0..sorted.size {
    every j in i..sorted.size { sorted[i] <= sorted[j] }
  }

  claim sorted.count(it => it < sorted[at]) <= at
  claim sorted.count(it => it > sorted[at]) < sorted.size - at
}

// The largest of 1, 0.1, 0.01 and 0.001 that divides them all, which they may have been rounded to.
pub fn step(values: [Micros]) -> Micros {
  claim [1000, 100, 10, 1].has(result.units)
  claim every value in values { value.units % result.units == 0 }
  claim every larger in [1000, 100, 10] {
    larger <= result.units or any value in values { value.units % larger != 0 }
  }

  if values.all(it => it.units % 1000 == 0) { return 1 }
  if values.all(it => it.units % 100 == 0) { return 0.1 }
  if values.all(it => it.units % 10 == 0) { return 0.01 }
  0.001
}

// Reads timings such as "12.4, 12.6 13µs". A comma inside a number is refused, since "1,250" could
// be 1250, 1.25 or two timings. So is a line with two numbers, unless it has them all, since it may
// be "1 250" or "1. 12.4".
pub fn read_all(text: Str) -> List<Micros> fails Unreadable {
  var values = List<Micros>(), line_number = 0, filled_lines = 0
  var first_crowded: Int? = none
  for line in text.replace("\r\n", "\n").replace("\r", "\n").split('\n') {
    line_number += 1
    on_line = read_line(line)
    if on_line.size > 0 { filled_lines += 1 }
    if on_line.size > 1 and first_crowded is none { first_crowded = line_number }
    values.extend(on_line)
  }

  if values.is_empty() { fail Unreadable { message: "Enter at least one timing." } }
  if values.size > max_at_once {
    fail Unreadable { message: "Enter at most {max_at_once} timings at a time." }
  }

  if filled_lines > 1 and first_crowded is some(number) {
    advice = "Put one timing on each line, or all of them on one line."
    fail Unreadable { message: "Line {number} has more than one number. {advice}" }
  }

  values
}

fn read_line(line: Str) -> List<Micros> fails Unreadable {
  var values = List<Micros>()
  for word in line.replace(";", " ").words() {
    number = without_unit(word.strip_suffix(",") else word)
    if not number.is_empty() { values.push(read_one(number)) }
  }

  values
}

fn without_unit(word: Str) -> Str {
  // The first is the micro sign, and the second is the Greek letter that looks the same.
  word.strip_suffix("µs") else word.strip_suffix("μs") else word.strip_suffix("us") else word
}

fn read_one(number: Str) -> Micros fails Unreadable {
  if Thousandths.read(number) is some(exact) and Micros.of(exact) is some(value) { return value }
  advice = if number.has(',') {
    "has a comma in it. Use a point for decimals, and a space between timings."
  } else {
    "isn't a timing. Enter microseconds above 0 and up to a billion, with at most three decimals."
  }

  fail Unreadable { message: "“{number.first_bytes(30)}” {advice}" }
}
