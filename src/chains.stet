// Finds a shortest chain of links between two builds, by a breadth-first search.
import ../share/samples { Link, Sample }
import ../share/values { BuildId, SetupId }

// The best way that's known to reach a build. It ends with the link from the sample at `entry` to
// the one at `exit`, and `support` is the fewest timings behind any of its medians.
data Route { length: Int, support: Int, entry: Int, exit: Int }

// The best sample from which to cross a setup, with the support of the route up to it.
data Entry { at: Int, support: Int }

// Of several shortest chains, this gives one with the most support. If that ties too, it prefers
// earlier samples.
pub fn shortest(samples: [Sample], from: BuildId, to: BuildId) -> List<Link>? {
  // Always searching from the older build makes a tie fall the same way in both directions.
  if from <= to { return search(samples, from, to) }
  backward = try search(samples, to, from)
  backward.reversed().map(link => link.reversed())
}

fn search(samples: [Sample], from: BuildId, to: BuildId) -> List<Link>? {
  routes = routes_from(samples, from)
  var route = try routes.get(to), chain = List<Link>()
  while route.length > 0 {
    entry = samples[route.entry]
    chain.insert(0, Link { from: entry, to: samples[route.exit] })
    route = routes.get(entry.build_id) else never
  }

  chain
}

// For each setup that a chain from `start` can reach, gives the fewest links to a build on it.
pub fn links_to_setups(samples: [Sample], start: BuildId) -> Map<SetupId, Int> {
  routes = routes_from(samples, start)
  var fewest = Map<SetupId, Int>()
  for sample in samples {
    route = routes.get(sample.build_id) else continue
    fewest[sample.setup_id] = min(route.length, fewest.get(sample.setup_id) else route.length)
  }

  fewest
}

// Each round reaches the builds that are one link further away.
fn routes_from(samples: [Sample], start: BuildId) -> Map<BuildId, Route> {
  var routes = Map<BuildId, Route>(), length = 0
  routes[start] = Route { length: 0, support: Int.max_value(), entry: 0, exit: 0 }
  loop {
    entries = entries_at(samples, routes, length)
    if entries.size == 0 { return routes }
    length += 1
    cross_setups(samples, entries, length, edit routes)
  }
}

// Returns the setups that measured a build which is `length` links away.
fn entries_at(samples: [Sample], routes: Map<BuildId, Route>, length: Int) -> Map<SetupId, Entry> {
  var entries = Map<SetupId, Entry>()
  for at, sample in samples {
    route = routes.get(sample.build_id) else continue
    if route.length != length { continue }
    support = min(route.support, sample.values.size)
    if entries.get(sample.setup_id) is some(best) and best.support >= support { continue }
    entries[sample.setup_id] = Entry { at, support }
  }

  entries
}

// Gives a route of `length` links to each build on those setups, unless it has a better one.
fn cross_setups(
  samples: [Sample],
  entries: Map<SetupId, Entry>,
  length: Int,
  edit routes: Map<BuildId, Route>,
) {
  for at, sample in samples {
    entry = entries.get(sample.setup_id) else continue
    support = min(entry.support, sample.values.size)
    if routes.get(sample.build_id) is some(best)
        and (best.length < length or best.support >= support) {
      continue
    }

    routes[sample.build_id] = Route { length, support, entry: entry.at, exit: at }
  }
}
