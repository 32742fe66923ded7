// How sure a chain's ratio is: its range, its badge, and whether another chain disagrees.
//
// "Rounding" here is only how coarsely the timings were typed, and never floating point's error.
import ../share/micros { Micros }
import ../share/samples { Link, Sample }
import ./chain_order { backward, rests_on }

// A median needs this many timings to have a margin.
pub const enough_timings = 5

const least_margin = 0.001
const most_margin_for_no_change = 0.01

// Both ends are included.
pub data Range { low: F64, high: F64 }

pub type Badge = too_few | faster | slower | no_change | too_close

// What a chain says when it's read in one direction.
data Reading { ratio: F64, margin: F64 }

// Floating point may settle an exact edge one way for a chain, and the other way for the same chain
// backward. So it's read in both directions, and nothing is said of it unless both agree.
pub type Estimate { forward: Reading, backward: Reading, has_coarse_figure: Bool = false }

const exactly_one = Estimate {
  forward: Reading { ratio: 1.0, margin: 0.0 },
  backward: Reading { ratio: 1.0, margin: 0.0 },
}

// A sample's median in microseconds, and its margin as a share of that. It's coarse if its timings'
// rounding leaves more doubt than their noise does.
data Figure { median: F64, margin: F64, is_coarse: Bool }

// How far a median may be out, for each of two reasons. These are in nanoseconds, where timings are
// whole numbers, so that floating point can't break a tie between them.
data Doubt { noise_ns: F64, rounding_ns: F64 }

// This is none if any median has too few timings.
pub fn estimate(chain: [Link]) -> Estimate? {
  claim (result is not none) == rests_on(chain, 5)

  if chain.any(link => link.support() < enough_timings) { return none }
  estimate_of(chain.map(link => (figure_of(link.from), figure_of(link.to))))
}

// Each pair is the two ends of one link.
fn estimate_of(pairs: [(Figure, Figure)]) -> Estimate {
  Estimate {
    forward: reading_of(pairs),
    backward: reading_of(pairs.reversed().map(((from, to)) => (to, from))),
    has_coarse_figure: pairs.any(((from, to)) => from.is_coarse or to.is_coarse),
  }
}

fn figure_of(sample: Sample) -> Figure {
  sorted = sample.values.sorted()
  (median, doubt) = (F64(micros.median(sorted)), doubt_of(sorted))
  Figure { median, margin: doubt.in_micros() / median, is_coarse: doubt.is_mostly_rounding() }
}

fn doubt_of(sorted: [Micros]) -> Doubt {
  dropped = sorted.size / 4
  spread = sorted[sorted.size - 1 - dropped] - sorted[dropped]
  Doubt {
    noise_ns: 3.0 * F64(spread.units) / F64(sorted.size).sqrt(),
    rounding_ns: F64(micros.step(sorted).units) / 2.0,
  }
}

// Only the larger of the two counts.
fn Doubt.in_micros(self) -> F64 { max(@noise_ns, @rounding_ns) / 1000.0 }

fn Doubt.is_mostly_rounding(self) -> Bool { @rounding_ns > @noise_ns }

// The ratio is the one that `samples.chain_ratio` gives the
// page. Calling that would sort every sample again in each direction, for medians that are already
// here.
fn reading_of(pairs: [(Figure, Figure)]) -> Reading {
  var ratio = 1.0, squares = 0.0
  for (from, to) in pairs {
    ratio *= to.median / from.median
    squares += from.margin * from.margin + to.margin * to.margin
  }

  Reading { ratio, margin: max(squares.sqrt(), least_margin) }
}

fn Reading.range(self) -> Range {
  Range { low: @ratio / (1.0 + @margin), high: @ratio * (1.0 + @margin) }
}

pub fn Estimate.range(self) -> Range { @forward.range() }

// A range with the least margin would be just as wide without any rounding.
pub fn Estimate.is_widened_by_rounding(self) -> Bool {
  @has_coarse_figure and @forward.margin > least_margin
}

// Whether all of its range is above all of the other's.
fn Estimate.is_above(self, other: Estimate) -> Bool {
  @forward.range().low > other.forward.range().high
    and @backward.range().high < other.backward.range().low
}

fn Estimate.is_tight(self) -> Bool {
  @forward.margin <= most_margin_for_no_change and @backward.margin <= most_margin_for_no_change
}

pub fn badge(found: Estimate?) -> Badge {
  claim (result is :too_few) == (found is none)
  claim if result is :faster { found is some(it) and it.range().high < 1.0 }
  claim if result is :slower { found is some(it) and it.range().low > 1.0 }

  known = found else return :too_few
  match (exactly_one.is_above(known), known.is_above(exactly_one)) {
    (true, false) => :faster
    (false, true) => :slower
    else => if known.is_tight() { :no_change } else { :too_close }
  }
}

// Whether both have ranges, and those share no point.
pub fn disagree(one: Estimate?, other: Estimate?) -> Bool {
  claim if result {
    one is some(a)
      and other is some(b)
      and (a.range().low > b.range().high or b.range().low > a.range().high)
  }

  (some(a), some(b)) = (one, other) else return false
  a.is_above(b) or b.is_above(a)
}

// ## Asking the other way round

pub spec fn swapped(said: Badge) -> Badge {
  match said {
    :faster => :slower
    :slower => :faster
    else => said
  }
}

pub proof fn badge_swaps(chain: [Link]) {
  claim badge(estimate(backward(chain))) == swapped(badge(estimate(chain)))

  readings_swap(chain)
}

pub proof fn disagreement_stays(a: [Link], b: [Link]) {
  claim disagree(estimate(backward(a)), estimate(backward(b))) == disagree(estimate(a), estimate(b))

  readings_swap(a)
  readings_swap(b)
}

proof fn readings_swap(chain: [Link]) {
  claim identical(
    estimate(backward(chain)),
    estimate(chain).map(it => Estimate { ..it, forward: it.backward, backward: it.forward }),
  )

  if not rests_on(chain, 5) { return }
  pairs = chain.map(link => (figure_of(link.from), figure_of(link.to)))
  turned = backward(chain).map(link => (figure_of(link.from), figure_of(link.to)))
  pairs_swap(pairs, turned)
}

proof fn pairs_swap(pairs: [(Figure, Figure)], turned: [(Figure, Figure)]) {
  require identical(turned, pairs.reversed().map(((from, to)) => (to, from)))
  require identical(pairs, turned.reversed().map(((from, to)) => (to, from)))

  spec it = estimate_of(pairs)
  claim identical(estimate_of(turned), Estimate {
    ..it,
    forward: it.backward,
    backward: it.forward,
  })
}
