import random
import ../share/micros { Micros }
import ../share/samples { chain_ratio, sample_of }

fn setups_used(lab: [Sample], from: Int, to: Int) -> List<Int> {
  chain = shortest(lab, BuildId(from), BuildId(to)) else panic("there's no chain")
  chain.map(link => Int(link.from.setup_id))
}

test "ratios are chained, so a faster build on a slower machine still comes out faster" {
  lab = [
    sample_of(1, 1, [10]),
    sample_of(2, 1, [5]),
    sample_of(2, 2, [100]),
    sample_of(3, 2, [150]),
  ]
  expect shortest(lab, BuildId(1), BuildId(3)).map(chain => chain_ratio(chain)) == 0.75
}

test "one setup with a single timing of each beats a longer chain with many" {
  many: [Micros] = [1, 2, 3]
  lab = [
    sample_of(1, 1, many),
    sample_of(2, 1, many),
    sample_of(2, 2, many),
    sample_of(3, 2, many),
    sample_of(1, 3),
    sample_of(3, 3),
  ]
  expect setups_used(lab, 1, 3) == [3]
}

test "a tie goes to the newer setup, in either order of the samples" {
  lab = [sample_of(1, 9), sample_of(2, 9), sample_of(1, 4), sample_of(2, 4)]
  expect setups_used(lab, 1, 2) == [9] and setups_used(lab, 2, 1) == [9]
  expect setups_used(lab.reversed(), 1, 2) == [9] and setups_used(lab.reversed(), 2, 1) == [9]
}

expect shortest([], BuildId(1), BuildId(2)) is none
expect shortest([sample_of(1, 1), sample_of(2, 2)], BuildId(1), BuildId(2)) is none
expect setups_used([], 1, 1).is_empty()

// ## Against a slow model

pub type Small = Int where 1 <= it <= 6
pub data Drawn { build: Small, setup: Small, count: Small }

// Keeps the first that's drawn for each build and setup, since a lab has only one sample of those.
pub fn lab_of(drawn: [Drawn]) -> List<Sample> {
  var lab = List<Sample>(), seen = Set<(Int, Int)>()
  for one in drawn {
    if seen.has((one.build, one.setup)) { continue }
    seen.add((one.build, one.setup))
    lab.push(sample_of(one.build, one.setup, List.filled(one.count, Micros(1))))
  }

  lab
}

// Every chain of just `length` links that uses no setup or build twice, as no shortest one does.
fn all_chains(lab: [Sample], from: BuildId, to: BuildId, length: Int) -> List<List<Link>> {
  if length == 0 {
    return if from == to { [[]] } else { [] }
  }

  var found = List<List<Link>>()
  for entry in lab.filter(it => it.build_id == from) {
    others = lab.filter(it => it.setup_id != entry.setup_id and it.build_id != from)
    for exit in lab.filter(it => it.setup_id == entry.setup_id and it.build_id != from) {
      for rest in all_chains(others, exit.build_id, to, length - 1) {
        found.push([Link { from: entry, to: exit }] + rest)
      }
    }
  }

  found
}

// Of two equally short chains, the one with the higher rank is used.
fn rank(chain: [Link], from: BuildId, to: BuildId) -> (Int, List<SetupId>, List<BuildId>) {
  var medians = chain.flat_map(link => [link.from, link.to])
  if to > from { medians.reverse() }
  thinnest = medians.map(it => Int(it.values.size)).min() else 0
  (thinnest, medians.map(it => it.setup_id), medians.map(it => it.build_id))
}

fn first_in_order(lab: [Sample], from: BuildId, to: BuildId) -> List<Link>? {
  for length in 0..=Set.of(lab.map(it => it.setup_id)).size {
    tied = all_chains(lab, from, to, length)
    if tied.max_by(chain => rank(chain, from, to)) is some(first) { return first }
  }

  none
}

test "a chain is the first in order, and the same both ways" (
  drawn: List<Drawn>,
  a: Small,
  b: Small,
) {
  (lab, from, to) = (lab_of(drawn), BuildId(a), BuildId(b))
  expect shortest(lab, from, to) == first_in_order(lab, from, to)

  chain = shortest(lab, from, to) else return
  expect shortest(lab, to, from) == chain.reversed().map(link => link.reversed())
}

// Long chains seldom tie in a lab that's drawn freely. So here the builds stand in rows of two, and
// two setups measure some of each row and the next. The ids and the samples are in any order.
pub fn lab_in_rows(seed: u32, rows: Int) -> List<Sample> {
  var rng = random.new(seed), lab = List<Sample>()
  var builds = List.filled_by(2 * rows, i => i + 1), setups = copy builds
  rng.shuffle(edit builds)
  rng.shuffle(edit setups)
  for at in 0..2 * (rows - 1) {
    first = at / 2 * 2
    for build in rng.sample(builds[first..first + 4], rng.between(2, 4)) {
      count = rng.choice([1, 2, 2, 2, 3, 3]) else never
      lab.push(sample_of(build, setups[at], List.filled(count, Micros(1))))
    }
  }

  rng.shuffle(edit lab)
  lab
}

test "of many long chains that tie, the first in order is used" (seed: u32) {
  lab = lab_in_rows(seed, 5)
  for a in 1..=10 {
    for b in 1..=10 {
      expect shortest(lab, BuildId(a), BuildId(b)) == first_in_order(lab, BuildId(a), BuildId(b))
    }
  }
}
