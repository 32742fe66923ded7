// Finds the chain of links that a comparison uses. A breadth-first search from the older build
// finds how short and how well supported a chain can be, and a walk from the newer one settles any
// tie.
import ../share/samples { Link, Sample }
import ../share/values { BuildId, SetupId }
import ./chain_order {
  comes_before, is_chain, is_first, is_measured, is_thinner, is_within, reaches, rests_on,
  same_setups,
}

part proofs/chains

// The fewest links that reach a build, and the most support that so short a chain can have. A
// chain's support is the fewest timings behind any of its medians.
data Route { length: Int, support: Int }

// Gives the chain that comes first in NOTES.md's order, however the samples are sorted. That order
// is read from the newer build, and `is_same_both_ways` covers asking from the older one.
pub fn shortest(samples: [Sample], from: BuildId, to: BuildId) -> List<Link>? {
  claim never panics
  claim terminates
  claim if result is some(chain) { is_chain(samples, chain, from, to) }
  claim if from >= to { is_first(samples, result, from, to) }
  claim every links: Int {
    if is_within(samples, from, to, links) or is_within(samples, to, from, links) {
      result is some(chain) and chain.size <= links
    }
  }

  if from >= to { return search(samples, from, to) }
  backward = try search(samples, to, from)
  backward.reversed().map(link => link.reversed())
}

// Asking the other way round gives the same chain backward, or none both ways.
pub proof fn is_same_both_ways(samples: [Sample], newer: BuildId, older: BuildId) {
  require newer > older
  claim shortest(samples, older, newer) == shortest(samples, newer, older).map(chain => {
    chain.reversed().map(link => Link { from: link.to, to: link.from })
  })
}

fn search(samples: [Sample], newer: BuildId, older: BuildId) -> List<Link>? {
  claim if result is some(chain) { is_chain(samples, chain, newer, older) }
  claim is_first(samples, result, newer, older)
  claim every links: Int {
    if is_within(samples, newer, older, links) or is_within(samples, older, newer, links) {
      result is some(chain) and chain.size <= links
    }
  }

  routes = routes_from(samples, older)
  prove every other: List<Link> {
    if is_chain(samples, other, newer, older) { routes.has(newer) }
  } by {
    follows_routes(samples, routes, other, newer, older, 0)
  }

  prove every links: Int {
    if is_within(samples, newer, older, links) or is_within(samples, older, newer, links) {
      are_near(routes, newer, older, links)
    }
  } by {
    if is_within(samples, newer, older, links) {
      routes_are_near(samples, routes, newer, older, links)
    }
  }

  best = try routes.get(newer)
  choices = choices_for_links(samples, routes, best)
  proof has_no_dead_end(samples, routes, best, choices, newer, older)
  entries = newest_entries(choices, newer)
  var chain = List<Link>()
  for i, entry in entries {
    invariant chain.size == i
    invariant every j in 0..i {
      chain[j].from == entries[j]
        and choices[j].has(chain[j].to)
        and chain[j].to.build_id == (entries.get(j + 1)?.build_id else older)
    }

    next = entries.get(i + 1)?.build_id else older
    exit = choices[i].first_where(it => it.setup_id == entry.setup_id and it.build_id == next)
    chain.push(Link { from: entry, to: exit else never })
  }

  prove every other: List<Link> {
    if is_chain(samples, other, newer, older) { not comes_before(other, chain) }
  } by {
    is_not_beaten(samples, routes, best, choices, entries, chain, other, newer, older)
  }

  chain
}

// For each link, counted from the newer end, gives the samples that it may use. Any chain that's
// made of these is as short and as well supported as `best`, so counts play no further part.
fn choices_for_links(
  samples: [Sample],
  routes: Map<BuildId, Route>,
  best: Route,
) -> List<List<Sample>> {
  proved require no_link_improves(samples, routes)
  proved require 0 <= best.length <= samples.size and every _, route in routes { route.length >= 0 }
  claim never panics
  claim have_exits(routes, best, result)
  claim result.size == best.length and has_every_choice(samples, routes, best, result)
  claim every list in result {
    every it in list { samples.has(it) and it.values.size >= best.support }
  }

  usable = samples.filter(sample => {
    routes.get(sample.build_id) is some(route) and support_with(route, sample) >= best.support
  })

  links_left = fewest_links(usable, routes)
  var choices = List.filled(best.length, List<Sample>())
  for at, sample in usable {
    invariant every list in choices {
      every it in list { usable.has(it) }
    }

    invariant every it in usable[..at] {
      if links_left.get(it.setup_id) is some(n) and 0 <= n < best.length {
        choices[best.length - 1 - n].has(it)
      }
    }

    invariant every i, list in choices {
      every it in list {
        links_left.get(it.setup_id) is some(n) and n == best.length - 1 - i
      }
    }

    left = links_left.get(sample.setup_id) else never
    if left < best.length { choices[best.length - 1 - left].push(sample) }
  }

  choices
}

// Gives the sample that each link starts from. A link may start from any build on the setup before
// it, so its setup is chosen first, and only then the build that the two setups share.
fn newest_entries(choices: [List<Sample>], newer: BuildId) -> List<Sample> {
  proved require leads_on(choices, newer)
  claim never panics
  claim result.size == choices.size and are_newest(choices, result, newer)
  claim every i, entry in result { choices[i].has(entry) and (i > 0 or entry.build_id == newer) }
  claim every i in 1..result.size {
    is_measured(choices[i - 1], result[i].build_id, result[i - 1].setup_id)
  }

  var entries = List<Sample>(), reached = Set.of([newer])
  for at, samples in choices {
    invariant entries.size == at and are_newest(choices, entries, newer)
    invariant every i, it in entries { choices[i].has(it) and (i > 0 or it.build_id == newer) }
    invariant if at == 0 {
      every build: BuildId { reached.has(build) == (build == newer) }
    } else {
      every it in choices[at - 1] {
        if it.setup_id == entries[at - 1].setup_id { reached.has(it.build_id) }
      }
    }

    invariant at == 0 or every build in reached {
      is_measured(choices[at - 1], build, entries[at - 1].setup_id)
    }

    invariant every i in 1..at {
      is_measured(choices[i - 1], entries[i].build_id, entries[i - 1].setup_id)
    }

    onward = samples.filter(it => reached.has(it.build_id))
    entry = onward.max_by(it => (it.setup_id, it.build_id)) else never
    reached = Set.of(samples.filter(it => it.setup_id == entry.setup_id).map(it => it.build_id))
    entries.push(entry)
  }

  entries
}

// For each setup that a chain from `start` can reach, gives the fewest links to a build on it.
pub fn links_to_setups(samples: [Sample], start: BuildId) -> Map<SetupId, Int> {
  claim every setup_id, links in result { links >= 0 and reaches(samples, setup_id, start, links) }

  routes = routes_from(samples, start)
  prove every build, route in routes { is_within(samples, build, start, route.length) } by {
    leads_back(samples, routes, build, start, route.length)
  }

  fewest_links(samples, routes)
}

fn fewest_links(samples: [Sample], routes: Map<BuildId, Route>) -> Map<SetupId, Int> {
  claim every it in samples {
    if routes.get(it.build_id) is some(route) {
      result.get(it.setup_id) is some(links) and links <= route.length
    }
  }

  claim every setup, links in result {
    any it in samples {
      it.setup_id == setup and routes.get(it.build_id)?.length == links
    }
  }

  var fewest = Map<SetupId, Int>()
  for sample in samples {
    route = routes.get(sample.build_id) else continue
    fewest[sample.setup_id] = min(route.length, fewest.get(sample.setup_id) else route.length)
  }

  fewest
}

fn support_with(route: Route, sample: Sample) -> Int { min(route.support, sample.values.size) }

// Each round reaches the builds that are one link further away.
fn routes_from(samples: [Sample], start: BuildId) -> Map<BuildId, Route> {
  claim never panics
  claim terminates
  claim every _, route in result { 0 <= route.length <= samples.size }
  claim is_settled(samples, result, start) and are_real(samples, result)

  var routes = Map<BuildId, Route>(), length = 0
  routes[start] = Route { length: 0, support: Int.max_value() }
  loop {
    invariant length >= 0 and routes.get(start) == Route { length: 0, support: Int.max_value() }
    invariant are_real(samples, routes)
    invariant length + count_left(samples, routes, length) <= samples.size
    decreases samples.size - length

    // Only the builds that were reached last have links left to follow.
    invariant every a in samples {
      every b in samples {
        if a.setup_id == b.setup_id and routes.get(a.build_id)?.length != length {
          is_crossed(routes, a, b)
        }
      }
    }

    supports = supports_at(samples, routes, length)
    if supports.size == 0 { return routes }
    proof fewer_are_left(samples, routes, routes, length)
    spec earlier = routes
    length += 1
    cross_setups(samples, supports, length, edit routes)
    proof fewer_are_left(samples, earlier, routes, length - 1)
  }
}

// For each setup that measured a build which is `length` links away, gives the most support that a
// chain can enter it with.
fn supports_at(samples: [Sample], routes: Map<BuildId, Route>, length: Int) -> Map<SetupId, Int> {
  claim every it in samples {
    if routes.get(it.build_id) is some(route) and route.length == length {
      result.get(it.setup_id) is some(most) and most >= support_with(route, it)
    }
  }

  claim every setup_id, most in result { is_entered(samples, routes, setup_id, length, most) }

  var supports = Map<SetupId, Int>()
  for sample in samples {
    route = routes.get(sample.build_id) else continue
    if route.length != length { continue }
    support = support_with(route, sample)
    supports[sample.setup_id] = max(support, supports.get(sample.setup_id) else support)
  }

  supports
}

// Gives a route of `length` links to each build on those setups, unless it has a better one.
fn cross_setups(
  samples: [Sample],
  supports: Map<SetupId, Int>,
  length: Int,
  edit routes: Map<BuildId, Route>,
) {
  proved require every _, route in routes { route.length < length }
  claim every build, route in old routes { routes.get(build) == route }
  claim every build, route in routes { (old routes).has(build) or route.length == length }
  claim every it in samples {
    if supports.get(it.setup_id) is some(most) {
      is_as_good(routes.get(it.build_id), length, min(most, it.values.size))
    }
  }

  claim every build, route in routes {
    (old routes).has(build) or any it in samples {
      it.build_id == build
        and supports.get(it.setup_id) is some(most)
        and route.support == min(most, it.values.size)
    }
  }

  for sample in samples {
    support = min(supports.get(sample.setup_id) else continue, sample.values.size)
    if routes.get(sample.build_id) is some(best)
        and (best.length < length or best.support >= support) {
      continue
    }

    routes[sample.build_id] = Route { length, support }
  }
}
