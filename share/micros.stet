// Timings in microseconds: how they're read from what someone types, and their median.

pub type Thousandths = Decimal(3)

// A timing is exact to the nanosecond. It's never zero, so any two have a ratio.
pub type Micros = Thousandths where 0 < it <= 1_000_000_000

// This has one more place, so that halfway between two timings is exact.
pub type Median = Decimal(4)

pub const max_at_once = 200

// Why some typed timings were refused, in words for the person who typed them.
pub data Unreadable { message: Text }

// Returns the middle value, or halfway between the middle two.
pub fn median(values: [Micros]) -> Median {
  require not values.is_empty()

  sorted = values.sorted()
  (low, high) = (sorted[(sorted.size - 1) / 2], sorted[sorted.size / 2])
  Median.units((low.units + high.units) * 5)
}

// Reads timings such as "12.4, 12.6 13µs". A comma inside a number is refused, since "1,250" could
// be 1250, 1.25 or two timings.
pub fn read_all(text: Str) -> List<Micros> fails Unreadable {
  var values = List<Micros>()
  for word in text.replace(";", " ").words() {
    number = without_unit(word.strip_suffix(",") else word)
    if not number.is_empty() { values.push(read_one(number)) }
  }

  if values.is_empty() { fail Unreadable { message: "Enter at least one timing." } }
  if values.size > max_at_once {
    fail Unreadable { message: "Enter at most {max_at_once} timings at a time." }
  }

  values
}

fn without_unit(word: Str) -> Str {
  // The first is the micro sign, and the second is the Greek letter that looks the same.
  word.strip_suffix("µs") else word.strip_suffix("μs") else word.strip_suffix("us") else word
}

fn read_one(number: Str) -> Micros fails Unreadable {
  if Thousandths.read(number) is some(exact) and Micros.of(exact) is some(value) { return value }
  advice = if number.has(',') {
    "has a comma in it. Use a point for decimals, and a space between timings."
  } else {
    "isn't a timing. Enter microseconds above 0 and up to a billion, with at most three decimals."
  }

  fail Unreadable { message: "“{number.first_bytes(30)}” {advice}" }
}
