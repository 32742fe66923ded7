import ../../share/samples { sample_of }

fn ends(from: [Micros], to: [Micros]) -> (Micros, Micros) {
  scale = scale_of(Link { from: sample_of(1, 1, from), to: sample_of(2, 1, to) })
  (scale.low, scale.high)
}

const about_100: [Micros] = [98, 99, 100, 101, 102]

test "a wild timing is left off the scale, at either end and among however few" {
  expect ends(about_100, [108, 109, 110, 111, 500]) == (98, 111)
  expect ends([1, 99, 100, 101, 102], [108, 109, 110, 111, 500]) == (99, 111)
  expect ends(about_100, [110, 500]) == (98, 110)
  expect ends([100], [101, 500]) == (100, 101)
}

test "where most timings are the same, the few ordinary others stay on the scale" {
  expect ends([99, 100, 100, 100, 101], [100, 100, 100, 100, 500]) == (99, 101)
  expect ends([98, 100, 100, 100, 500], [99, 100, 100, 100.1, 101]) == (98, 101)
}

test "a build that's far slower isn't wild, however few its timings" {
  expect ends(about_100.repeat(8), [498, 499, 500, 501, 502]) == (98, 502)
  expect ends(about_100, [500]) == (98, 500)
}

expect ends([7], [7]) == (7, 7)

test "half of each build's timings are on the scale, which is the same both ways" (
  from: List<Micros>,
  to: List<Micros>,
) {
  if from.is_empty() or to.is_empty() { return }
  (low, high) = ends(from, to)
  expect ends(to, from) == (low, high)
  for values in [from, to] {
    expect 2 * values.count(it => low <= it <= high) >= values.size
  }
}
