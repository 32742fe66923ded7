// Finds the chain of links that a comparison uses. A breadth-first search from the older build
// finds how short and how well supported a chain can be, and a walk from the newer one settles any
// tie.
import ../share/samples { Link, Sample }
import ../share/values { BuildId, SetupId }

// The fewest links that reach a build, and the most support that so short a chain can have. A
// chain's support is the fewest timings behind any of its medians.
data Route { length: Int, support: Int }

// Gives the chain that comes first in NOTES.md's order, whatever order the samples are in.
pub fn shortest(samples: [Sample], from: BuildId, to: BuildId) -> List<Link>? {
  if from >= to { return search(samples, from, to) }
  backward = try search(samples, to, from)
  backward.reversed().map(link => link.reversed())
}

fn search(samples: [Sample], newer: BuildId, older: BuildId) -> List<Link>? {
  routes = routes_from(samples, older)
  choices = choices_for_links(samples, routes, try routes.get(newer))
  entries = newest_entries(choices, newer)
  var chain = List<Link>()
  for i, entry in entries {
    next = entries.get(i + 1)?.build_id else older
    exit = choices[i].first_where(it => it.setup_id == entry.setup_id and it.build_id == next)
    chain.push(Link { from: entry, to: exit else never })
  }

  chain
}

// For each link, counted from the newer end, gives the samples that it may use. Any chain that's
// made of these is as short and as well supported as `best`, so counts play no further part.
fn choices_for_links(
  samples: [Sample],
  routes: Map<BuildId, Route>,
  best: Route,
) -> List<List<Sample>> {
  usable = samples.filter(sample => {
    routes.get(sample.build_id) is some(route) and support_with(route, sample) >= best.support
  })

  links_left = fewest_links(usable, routes)
  var choices = List.filled(best.length, List<Sample>())
  for sample in usable {
    left = links_left.get(sample.setup_id) else never
    if left < best.length { choices[best.length - 1 - left].push(sample) }
  }

  choices
}

// Gives the sample that each link starts from. A link may start from any build on the setup before
// it, so its setup is chosen first, and only then the build that the two setups share.
fn newest_entries(choices: [List<Sample>], newer: BuildId) -> List<Sample> {
  var entries = List<Sample>(), reached = Set.of([newer])
  for samples in choices {
    onward = samples.filter(it => reached.has(it.build_id))
    entry = onward.max_by(it => (it.setup_id, it.build_id)) else never
    reached = Set.of(samples.filter(it => it.setup_id == entry.setup_id).map(it => it.build_id))
    entries.push(entry)
  }

  entries
}

// For each setup that a chain from `start` can reach, gives the fewest links to a build on it.
pub fn links_to_setups(samples: [Sample], start: BuildId) -> Map<SetupId, Int> {
  fewest_links(samples, routes_from(samples, start))
}

fn fewest_links(samples: [Sample], routes: Map<BuildId, Route>) -> Map<SetupId, Int> {
  var fewest = Map<SetupId, Int>()
  for sample in samples {
    route = routes.get(sample.build_id) else continue
    fewest[sample.setup_id] = min(route.length, fewest.get(sample.setup_id) else route.length)
  }

  fewest
}

fn support_with(route: Route, sample: Sample) -> Int { min(route.support, sample.values.size) }

// Each round reaches the builds that are one link further away.
fn routes_from(samples: [Sample], start: BuildId) -> Map<BuildId, Route> {
  var routes = Map<BuildId, Route>(), length = 0
  routes[start] = Route { length: 0, support: Int.max_value() }
  loop {
    supports = supports_at(samples, routes, length)
    if supports.size == 0 { return routes }
    length += 1
    cross_setups(samples, supports, length, edit routes)
  }
}

// For each setup that measured a build which is `length` links away, gives the most support that a
// chain can enter it with.
fn supports_at(samples: [Sample], routes: Map<BuildId, Route>, length: Int) -> Map<SetupId, Int> {
  var supports = Map<SetupId, Int>()
  for sample in samples {
    route = routes.get(sample.build_id) else continue
    if route.length != length { continue }
    support = support_with(route, sample)
    supports[sample.setup_id] = max(support, supports.get(sample.setup_id) else support)
  }

  supports
}

// Gives a route of `length` links to each build on those setups, unless it has a better one.
fn cross_setups(
  samples: [Sample],
  supports: Map<SetupId, Int>,
  length: Int,
  edit routes: Map<BuildId, Route>,
) {
  for sample in samples {
    support = min(supports.get(sample.setup_id) else continue, sample.values.size)
    if routes.get(sample.build_id) is some(best)
        and (best.length < length or best.support >= support) {
      continue
    }

    routes[sample.build_id] = Route { length, support }
  }
}
