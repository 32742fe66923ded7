import ../share/micros { Micros }
import ../share/samples { chain_ratio }

pub fn sample_of(build: Int, setup: Int, values: [Micros] = [1]) -> Sample {
  Sample { build_id: BuildId(build), setup_id: SetupId(setup), values: copy values }
}

fn setups_used(lab: [Sample], from: Int, to: Int) -> List<Int> {
  chain = shortest(lab, BuildId(from), BuildId(to)) else panic("there's no chain")
  chain.map(link => Int(link.from.setup_id))
}

test "ratios are chained, so a faster build on a slower machine still comes out faster" {
  lab = [
    sample_of(1, 1, [10]),
    sample_of(2, 1, [5]),
    sample_of(2, 2, [100]),
    sample_of(3, 2, [150]),
  ]
  expect shortest(lab, BuildId(1), BuildId(3)).map(chain => chain_ratio(chain)) == 0.75
}

test "one setup with a single timing of each beats a longer chain with many" {
  many: [Micros] = [1, 2, 3]
  lab = [
    sample_of(1, 1, many),
    sample_of(2, 1, many),
    sample_of(2, 2, many),
    sample_of(3, 2, many),
    sample_of(1, 3),
    sample_of(3, 3),
  ]
  expect setups_used(lab, 1, 3) == [3]
}

test "a tie goes to the earlier samples" {
  lab = [sample_of(1, 9), sample_of(2, 9), sample_of(1, 4), sample_of(2, 4)]
  expect setups_used(lab, 1, 2) == [9] and setups_used(lab, 2, 1) == [9]
}

expect shortest([], BuildId(1), BuildId(2)) is none
expect shortest([sample_of(1, 1), sample_of(2, 2)], BuildId(1), BuildId(2)) is none
expect setups_used([], 1, 1).is_empty()

// ## Against a slow model

pub type Small = Int where 1 <= it <= 6
pub data Drawn { build: Small, setup: Small, count: Small }

// Keeps the first that's drawn for each build and setup, since a lab has only one sample of those.
pub fn lab_of(drawn: [Drawn]) -> List<Sample> {
  var lab = List<Sample>(), seen = Set<(Int, Int)>()
  for one in drawn {
    if seen.has((one.build, one.setup)) { continue }
    seen.add((one.build, one.setup))
    lab.push(sample_of(one.build, one.setup, List.filled(one.count, Micros(1))))
  }

  lab
}

// Tries every chain of just `length` links, and returns the best support, or 0 if there's no chain.
fn best_support(lab: [Sample], from: BuildId, to: BuildId, length: Int) -> Int {
  if length == 0 {
    return if from == to { 99 } else { 0 }
  }

  var best = 0
  for entry in lab.filter(it => it.build_id == from) {
    for exit in lab.filter(it => it.setup_id == entry.setup_id) {
      others = lab.filter(it => it.setup_id != entry.setup_id and it.build_id != from)
      rest = best_support(others, exit.build_id, to, length - 1)
      best = max(best, min(rest, min(entry.values.size, exit.values.size)))
    }
  }

  best
}

test "a chain is the best supported of the shortest, and the same both ways" (
  drawn: List<Drawn>,
  a: Small,
  b: Small,
) {
  (lab, from, to) = (lab_of(drawn), BuildId(a), BuildId(b))
  length = [0, 1, 2, 3, 4, 5].first_where(it => best_support(lab, from, to, it) > 0)
  expect shortest(lab, from, to)?.size == length

  chain = shortest(lab, from, to) else return
  expect (chain.map(link => link.support()).min() else 99)
    == best_support(lab, from, to, chain.size)
  expect shortest(lab, to, from) == chain.reversed().map(link => link.reversed())
}
