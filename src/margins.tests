import random
import ../share/micros { Micros }
import ./chains { sample_of }

fn link_of(from: [Micros], to: [Micros]) -> Link {
  Link { from: sample_of(1, 1, from), to: sample_of(2, 1, to) }
}

fn turned(chain: [Link]) -> List<Link> { chain.reversed().map(link => link.reversed()) }

fn ends(chain: [Link]) -> Text {
  range = (estimate(chain) else return "none").range()
  "{range.low.to_fixed(4)} {range.high.to_fixed(4)}"
}

test "a median has a margin once it has five timings" {
  (four, five) = (List.filled(4, Micros(1)), List.filled(5, Micros(1)))
  expect ends([link_of(five, five)]) == "0.9990 1.0010"
  thin = each(link_of(four, five), link_of(five, four))
  expect badge(estimate([link_of(five, five), thin])) is :too_few
}

// Seven timings lose one from each end, which leaves 96 to 104, and eight lose two.
test "a quarter of the timings, rounded down, is dropped from each end" {
  steady = List.filled(5, Micros(100))
  expect ends([link_of(steady, [900, 96, 101, 1, 100, 104, 99])]) == "0.9168 1.0907"
  expect ends([link_of(steady, [900, 96, 101, 1, 100, 104, 99, 100])]) == "0.9792 1.0212"
}

test "the least margin is for the whole chain, and not for each link" {
  steady = link_of(List.filled(5, Micros(100)), List.filled(5, Micros(100)))
  expect ends([steady, steady, steady, steady]) == "0.9990 1.0010"
}

// Nine timings with a spread of 1 around 100 have a margin of exactly 1%.
test "a margin just under 1% is no change, and one just over is too close to call" {
  (top, expected) = each((Micros(100.499), Badge.no_change), (Micros(100.501), Badge.too_close))
  noisy: List<Micros> = [99, 99, 99.5, 100, 100, 100, top, 101, 101]
  expect badge(estimate([link_of(List.filled(5, Micros(100)), noisy)])) == expected
}

// Each of these ranges ends at exactly ×1, which floating point can't tell.
test "an exact edge is settled alike in both directions" {
  for time in 1..=2000 {
    (from, to) = (Micros.units(1000 * time), Micros.units(1001 * time))
    chain = [link_of(List.filled(5, from), List.filled(5, to))]
    expect (badge(estimate(chain)), badge(estimate(turned(chain)))) is (:slower, :faster)
      | (:no_change, :no_change)
  }
}

test "with 2% noise and five runs each, identical builds are called different about 1 time in 20" {
  var rng = random.new(1), called = 0
  for _ in 0..1000 {
    runs = List.filled_by(10, _ => Micros.units((1e5 + 2e3 * rng.normal()).to_int_clamped()))
    if badge(estimate([link_of(runs[..5], runs[5..])])) is :faster | :slower { called += 1 }
  }

  expect 30 <= called <= 70
}
