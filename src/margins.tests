import random
import ../share/samples { chain_ratio, sample_of }

fn link_of(from: [Micros], to: [Micros]) -> Link {
  Link { from: sample_of(1, 1, from), to: sample_of(2, 1, to) }
}

// Five timings with no spread, whose step is too small to count.
fn steady_at(time: Micros) -> List<Micros> { List.filled(4, time) + [Micros(time + 0.001)] }

fn turned(chain: [Link]) -> List<Link> { chain.reversed().map(link => link.reversed()) }

fn ends(chain: [Link]) -> Text {
  range = (estimate(chain) else return "none").range()
  "{range.low.to_fixed(4)} {range.high.to_fixed(4)}"
}

test "a median has a margin once it has five timings" {
  (four, five) = (List.filled(4, Micros(1)), steady_at(1))
  expect ends([link_of(five, five)]) == "0.9990 1.0010"
  thin = each(link_of(four, five), link_of(five, four))
  expect badge(estimate([link_of(five, five), thin])) is :too_few
}

// Seven timings lose one from each end, which leaves 96 to 104, and eight lose two.
test "a quarter of the timings, rounded down, is dropped from each end" {
  steady = steady_at(100)
  expect ends([link_of(steady, [900, 96, 101, 1, 100, 104, 99])]) == "0.9168 1.0907"
  expect ends([link_of(steady, [900, 96, 101, 1, 100, 104, 99, 100])]) == "0.9792 1.0212"
}

test "the least margin is for the whole chain, and not for each link" {
  steady = link_of(steady_at(100), steady_at(100))
  expect ends([steady, steady, steady, steady]) == "0.9990 1.0010"
}

// Nine timings with a spread of 1 around 100 have a margin of exactly 1%.
test "a margin just under 1% is no change, and one just over is too close to call" {
  (top, expected) = each((Micros(100.499), Badge.no_change), (Micros(100.501), Badge.too_close))
  noisy: List<Micros> = [99, 99, 99.5, 100, 100, 100, top, 101, 101]
  expect badge(estimate([link_of(steady_at(100), noisy)])) == expected
}

// Each of these ranges ends at exactly ×1, which floating point can't tell.
test "an exact edge is settled alike in both directions" {
  for time in 1..=2000 {
    (from, to) = (Micros.units(1000 * time), Micros.units(1001 * time))
    chain = [link_of(steady_at(from), steady_at(to))]
    expect (badge(estimate(chain)), badge(estimate(turned(chain)))) is (:slower, :faster)
      | (:no_change, :no_change)
  }
}

test "with 2% noise and five runs each, identical builds are called different about 1 time in 20" {
  var rng = random.new(1), called = 0
  for _ in 0..1000 {
    runs = List.filled_by(10, _ => Micros.units((1e5 + 2e3 * rng.normal()).to_int_clamped()))
    if badge(estimate([link_of(runs[..5], runs[5..])])) is :faster | :slower { called += 1 }
  }

  expect 30 <= called <= 70
}

// ## Rounded timings

test "a timing that's dropped from an end still sets the step" {
  expect ends([link_of(steady_at(10), [10, 10, 10, 10, 11])]) == "0.9524 1.0500"
  expect ends([link_of(steady_at(10), [10, 10, 10, 10, 11.1])]) == "0.9950 1.0050"
}

// With 36 timings, a spread of one step gives just the margin that half a step does.
test "rounding widens a range only if it gives more than the noise does" {
  (step, (count, is_widened)) = (each(1000, 100, 10), each((36, false), (37, true)))
  for least in 11..=99 {
    values = List.filled_by(count, i => Micros.units((least + i % 2) * step))
    expect estimate([link_of(values, values)])?.is_widened_by_rounding() == is_widened
  }
}

// Each timing is up to `spread` steps above the least, and none has more decimals than its step.
data Rounded { decimals: Few, least: Steps, spread: Few, extra: Few }
type Few = Int where 0 <= it <= 3
type Steps = Int where 1 <= it <= 2000

fn Rounded.step(self) -> Int { Int(10).pow(3 - @decimals) }

fn Rounded.values(self) -> List<Micros> {
  List.filled_by(5 + @extra, i => Micros.units((@least + i % (@spread + 1)) * @step()))
}

// What rounding alone could have moved its median by, as a share of it.
fn Rounded.doubt(self) -> F64 { F64(@step()) / 2000.0 / F64(micros.median(@values())) }

test "no range is narrower than its timings' rounding allows" (links: List<(Rounded, Rounded)>) {
  chain = links.first_items(4).map(((from, to)) => link_of(from.values(), to.values()))
  var least = 0.0
  for (from, to) in links.first_items(4) { least = least.hypot(from.doubt()).hypot(to.doubt()) }
  range = (estimate(chain) else never).range()
  expect (range.high / range.low).sqrt() - 1.0 >= least - 1e-12
}

test "a range is around just the ratio that the page shows" (links: List<(Rounded, Rounded)>) {
  chain = links.first_items(4).map(((from, to)) => link_of(from.values(), to.values()))
  found = estimate(chain) else never
  expect found.forward.ratio == chain_ratio(chain)
  expect found.backward.ratio == chain_ratio(turned(chain))
}

test "a 5% slowdown is never no change in whole numbers of 5 to 15 µs" (seed: u32) {
  var rng = random.new(seed)
  for _ in 0..100 {
    time = 5.0 + 10.0 * rng.float()
    runs = List.filled_by(10, i => {
      exact = time * (if i < 5 { 1.0 } else { 1.05 }) * (1.0 + 0.02 * rng.normal())
      Micros.units(1000 * exact.round().to_int_clamped())
    })

    expect badge(estimate([link_of(runs[..5], runs[5..])])) is not :no_change
  }
}
