// What a chain is, and which of two comes first. These say what chains.stet is proved to find.
import ../share/samples { Link, Sample }
import ../share/values { BuildId, SetupId }

// Whether the links lead from one build to the other, each by two of the samples from one setup.
pub spec fn is_chain(samples: [Sample], chain: [Link], from: BuildId, to: BuildId) -> Bool {
  if chain.is_empty() { return from == to }
  chain[0].from.build_id == from
    and chain[chain.size - 1].to.build_id == to
    and (every i in 1..chain.size { chain[i - 1].to.build_id == chain[i].from.build_id })
    and every link in chain {
      samples.has(link.from) and samples.has(link.to) and link.from.setup_id == link.to.setup_id
    }
}

pub spec fn backward(chain: [Link]) -> List<Link> {
  chain.reversed().map(link => Link { from: link.to, to: link.from })
}

// Whether no other chain comes before `found`, which is none only if there's no chain at all.
pub spec fn is_first(
  samples: [Sample],
  found: List<Link>?,
  newer: BuildId,
  older: BuildId,
) -> Bool {
  every other: List<Link> {
    if is_chain(samples, other, newer, older) {
      found is some(chain) and not comes_before(other, chain)
    }
  }
}

// The four rules in NOTES.md, for chains that start at the build which was added later.
pub spec fn comes_before(a: [Link], b: [Link]) -> Bool {
  if a.size != b.size { return a.size < b.size }
  if is_thinner(a, b) or is_thinner(b, a) { return is_thinner(b, a) }
  if not same_setups(a, b, a.size) {
    return any i in 0..a.size {
      same_setups(a, b, i) and a[i].from.setup_id > b[i].from.setup_id
    }
  }

  any i in 0..a.size {
    (every j in 0..i { a[j].from.build_id == b[j].from.build_id })
      and a[i].from.build_id > b[i].from.build_id
  }
}

// Whether one of a's medians rests on fewer timings than any of b's.
pub spec fn is_thinner(a: [Link], b: [Link]) -> Bool {
  any link in a {
    rests_on(b, min(link.from.values.size, link.to.values.size) + 1)
  }
}

// Whether every median has at least `count` timings behind it.
pub spec fn rests_on(chain: [Link], count: Int) -> Bool {
  every link in chain {
    link.from.values.size >= count and link.to.values.size >= count
  }
}

// Whether the first `count` links are on the same setups.
pub spec fn same_setups(a: [Link], b: [Link], count: Int) -> Bool {
  require count <= a.size, count <= b.size

  every i in 0..count { a[i].from.setup_id == b[i].from.setup_id }
}

// ## How far apart builds are

pub spec fn is_measured(samples: [Sample], build_id: BuildId, setup_id: SetupId) -> Bool {
  any it in samples { it.build_id == build_id and it.setup_id == setup_id }
}

// Whether at most `links` links lead from one build to the other.
pub spec fn is_within(samples: [Sample], from: BuildId, to: BuildId, links: Int) -> Bool {
  if links <= 0 { return links == 0 and from == to }
  from == to or any it in samples {
    is_measured(samples, from, it.setup_id) and is_within(samples, it.build_id, to, links - 1)
  }
}

// Whether at most `links` links lead from some build on the setup to `to`.
pub spec fn reaches(samples: [Sample], setup_id: SetupId, to: BuildId, links: Int) -> Bool {
  any it in samples {
    it.setup_id == setup_id and is_within(samples, it.build_id, to, links)
  }
}
