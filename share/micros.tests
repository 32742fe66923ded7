expect median([7]) == 7
expect median([900, 1, 2]) == 2
expect median([10, 2, 1, 900]) == 6
expect median([5, 5, 5, 9]) == 5
expect median([0.001, 0.002]) == 0.0015
expect median([1_000_000_000, 1_000_000_000]) == 1_000_000_000

expect step([10, 2000]) == 1 and step([10, 12.5]) == 0.1
expect step([0.25, 0.5]) == 0.01 and step([10, 10.001, 10]) == 0.001

expect read_all("12.4, 12.6 13µs\t14 us; 0.001\r\n") == [12.4, 12.6, 13, 14, 0.001]
expect read_all("12.4 µs\n\n12.6 µs\n12.5,") == [12.4, 12.6, 12.5]
expect read_all("\n12.4, 12.6 13µs\n") == [12.4, 12.6, 13]
expect read_all("1 250") == [1, 250]
expect read_all("1.25e3") == [1250]

test "what isn't a timing is named, and nothing is read" {
  word = each("0", "-3", "fast", "12ms", "12ns", "1.2345", "1000000001", "99999999999999999999")
  expect read_all("5 {word} 6") fails e and e.message.starts_with("“{word}” isn't a timing.")
}

test "a comma inside a number is never guessed at" {
  expect read_all(each("1,250", "12,5", "1.5,2.5")) fails e and e.message.contains("has a comma")
}

test "from 1 to 200 timings are read at once" {
  expect read_all(each("", " \n", ", µs")) fails e and e.message == "Enter at least one timing."
  expect read_all("1 ".repeat(200)).size == 200
  expect read_all("1 ".repeat(201)) fails e and e.message.contains("at most 200")
  expect read_all("1 250\n".repeat(101)) fails e and e.message.contains("at most 200")
}

test "a timing reads back as it prints" (value: Micros) { expect read_all("{value}") == [value] }

// ## Lines

table Separator | text: Str {
  space         | " "
  tab           | "\t"
  comma         | ", "
  semicolon     | ";"
  unit          | " µs "
}

table LineEnd | text: Str {
  unix        | "\n"
  windows     | "\r\n"
  old_mac     | "\r"
}

type Numbers = List<Micros> where it.size <= 3
data Line { numbers: Numbers, separator: Separator, end: LineEnd }
type Lines = List<Line> where it.size <= 5

test "what's read is one line's numbers, or else one from each line" (lines: Lines) {
  var text = ""
  for line in lines {
    text.add(line.numbers.map(it => "{it}").join(line.separator.text))
    text.add("{line.separator.text}{line.end.text}")
  }

  filled = lines.filter(line => not line.numbers.is_empty())
  if filled.is_empty() { return }
  if filled.size > 1 and lines.find_where(line => line.numbers.size > 1) is some(at) {
    expect read_all(text) fails e and e.message.starts_with("Line {at + 1} has more than one")
  } else {
    expect read_all(text) == filled.flat_map(line => line.numbers)
  }
}
