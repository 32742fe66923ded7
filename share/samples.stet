// A sample is all the timings that count for one build on one setup.
import ./micros { Median, Micros }
import ./values { BuildId, SetupId }

pub data Sample { build_id: BuildId, setup_id: SetupId, values: List<Micros> } where values.size > 0

pub fn Sample.median(self) -> Median {
  claim micros.is_median(result, @values)

  micros.median(@values)
}

pub fn Sample.fastest(self) -> Micros { @values.min() else never }
pub fn Sample.slowest(self) -> Micros { @values.max() else never }

// One build's samples, under the setups that measured it.
pub fn by_setup(samples: [Sample], build_id: BuildId) -> Map<SetupId, Sample> {
  claim every id: SetupId { result.get(id) == sample_on(samples, build_id, id) }

  var found = Map<SetupId, Sample>()
  for sample in samples {
    if sample.build_id == build_id { found[sample.setup_id] = sample }
  }

  found
}

pub spec fn sample_on(samples: [Sample], build_id: BuildId, setup_id: SetupId) -> Sample? {
  samples.filter(it => it.build_id == build_id and it.setup_id == setup_id).last()
}

// Ratios are only taken of links, and a link can't be made of samples from different setups.
pub data Link { from: Sample, to: Sample } where from.setup_id == to.setup_id

pub fn Link.reversed(self) -> Link { Link { from: @to, to: @from } }

// This is below 1 if `to` takes less time.
pub fn Link.ratio(self) -> F64 { F64(@to.median()) / F64(@from.median()) }

// How many timings are behind the thinner of the two medians.
pub fn Link.support(self) -> Int { min(@from.values.size, @to.values.size) }

// The last build's time, as a multiple of the first's. The page shows this for any chain, even one
// with too few timings for src/margins.stet, which works out the same ratio for a range.
pub fn chain_ratio(chain: [Link]) -> F64 {
  var product = 1.0
  for link in chain { product *= link.ratio() }
  product
}
