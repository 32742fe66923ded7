// Why the chain that's found comes first.
part of chains

// Whether `route` is shorter than `length`, or else as short and with at least that support.
spec fn is_as_good(route: Route?, length: Int, support: Int) -> Bool {
  route is some(it) and (it.length < length or (it.length == length and it.support >= support))
}

// Whether the link from `a` to `b` would give no better route to b's build.
spec fn is_crossed(routes: Map<BuildId, Route>, a: Sample, b: Sample) -> Bool {
  route = routes.get(a.build_id) else return true
  support = min(route.support, min(a.values.size, b.values.size))
  is_as_good(routes.get(b.build_id), route.length + 1, support)
}

// What holds once the search from `start` is over.
spec fn is_settled(samples: [Sample], routes: Map<BuildId, Route>, start: BuildId) -> Bool {
  routes.get(start) == Route { length: 0, support: Int.max_value() }
    and (every build, route in routes { route.length > 0 or build == start })
    and no_link_improves(samples, routes)
}

spec fn no_link_improves(samples: [Sample], routes: Map<BuildId, Route>) -> Bool {
  every a in samples {
    every b in samples {
      if a.setup_id == b.setup_id { is_crossed(routes, a, b) }
    }
  }
}

// Whether the sample's build is just `length` links away, and it keeps a chain's support.
spec fn lies_at(routes: Map<BuildId, Route>, sample: Sample, length: Int, support: Int) -> Bool {
  routes.get(sample.build_id) is some(route)
    and route.length == length
    and min(route.support, sample.values.size) >= support
}

// Whether `choices` has both sides of every link that a best chain could have in that place.
spec fn has_every_choice(
  samples: [Sample],
  routes: Map<BuildId, Route>,
  best: Route,
  choices: [List<Sample>],
) -> Bool {
  every i in 0..choices.size {
    every a in samples {
      every b in samples {
        if a.setup_id == b.setup_id
            and lies_at(routes, a, choices.size - i, best.support)
            and lies_at(routes, b, choices.size - i - 1, best.support) {
          choices[i].has(a) and choices[i].has(b)
        }
      }
    }
  }
}

spec fn is_no_newer(a: Sample, b: Sample) -> Bool {
  a.setup_id < b.setup_id or (a.setup_id == b.setup_id and a.build_id <= b.build_id)
}

// Whether each entry is the newest of the choices that could follow the setup before it.
spec fn are_newest(choices: [List<Sample>], entries: [Sample], newer: BuildId) -> Bool {
  require entries.size <= choices.size

  every i in 0..entries.size {
    every it in choices[i] {
      if i == 0 {
        if it.build_id == newer { is_no_newer(it, entries[0]) }
      } else {
        every exit in choices[i - 1] {
          if exit.setup_id == entries[i - 1].setup_id and exit.build_id == it.build_id {
            is_no_newer(it, entries[i])
          }
        }
      }
    }
  }
}

// No chain beats the route to its first build. If it's as short, each link gets one step nearer.
proof fn follows_routes(
  samples: [Sample],
  routes: Map<BuildId, Route>,
  chain: [Link],
  from: BuildId,
  older: BuildId,
  count: Int,
) {
  require is_settled(samples, routes, older), is_chain(samples, chain, from, older)
  require rests_on(chain, count), count <= Int.max_value()
  claim is_as_good(routes.get(from), chain.size, count)
  claim if routes.get(from)?.length == chain.size {
    every i in 0..chain.size {
      lies_at(routes, chain[i].from, chain.size - i, count)
        and lies_at(routes, chain[i].to, chain.size - i - 1, count)
    }
  }

  if chain.size > 0 {
    follows_routes(samples, routes, chain[1..], chain[0].to.build_id, older, count)
  }
}

// No other chain is shorter or better supported. One that ties is made of `choices`, so wherever
// its setups have been the same so far, its next link was among those that the newest was picked
// from.
proof fn is_not_beaten(
  samples: [Sample],
  routes: Map<BuildId, Route>,
  best: Route,
  choices: [List<Sample>],
  entries: [Sample],
  chain: [Link],
  other: [Link],
  newer: BuildId,
  older: BuildId,
) {
  require is_settled(samples, routes, older), routes.get(newer) == best
  require choices.size == best.length, has_every_choice(samples, routes, best, choices)
  require entries.size == best.length, are_newest(choices, entries, newer)
  require chain.size == best.length, rests_on(chain, best.support)
  require every i in 0..chain.size { chain[i].from == entries[i] }
  require is_chain(samples, other, newer, older)
  claim not comes_before(other, chain)

  follows_routes(samples, routes, other, newer, older, 0)
  if other.size == chain.size {
    prove every link in chain {
      not rests_on(other, min(link.from.values.size, link.to.values.size) + 1)
    } by {
      count = min(link.from.values.size, link.to.values.size) + 1
      if rests_on(other, count) { follows_routes(samples, routes, other, newer, older, count) }
    }

    if rests_on(other, best.support) {
      follows_routes(samples, routes, other, newer, older, best.support)
      prove every i in 0..other.size {
        choices[i].has(other[i].from) and choices[i].has(other[i].to)
      }

      prove every i in 0..other.size {
        if same_setups(other, chain, i) { is_no_newer(other[i].from, chain[i].from) }
      }
    } else {
      // A chain that falls short of the best support loses by the second rule.
      prove is_thinner(other, chain)
    }
  }
}

// ## Why each route stands for a real chain

// Whether a chain of `length` links can enter the setup with that much support.
spec fn is_entered(
  samples: [Sample],
  routes: Map<BuildId, Route>,
  setup_id: SetupId,
  length: Int,
  support: Int,
) -> Bool {
  any it in samples {
    it.setup_id == setup_id and lies_at(routes, it, length, support)
  }
}

// Whether each route but the start's adds one link to another.
spec fn are_real(samples: [Sample], routes: Map<BuildId, Route>) -> Bool {
  every build, route in routes {
    route.length == 0 or any it in samples {
      it.build_id == build
        and it.values.size >= route.support
        and is_entered(samples, routes, it.setup_id, route.length - 1, route.support)
    }
  }
}

proof fn leads_back(
  samples: [Sample],
  routes: Map<BuildId, Route>,
  build: BuildId,
  start: BuildId,
  length: Int,
) {
  require is_settled(samples, routes, start), are_real(samples, routes)
  require routes.get(build) is some(route) and route.length == length
  claim is_within(samples, build, start, length)
  decreases length

  if length > 0 {
    prove every it in samples {
      if routes.get(it.build_id) is some(nearer) and nearer.length == length - 1 {
        is_within(samples, it.build_id, start, length - 1)
      }
    } by {
      leads_back(samples, routes, it.build_id, start, length - 1)
    }
  }
}

// Whether neither build has a route, or else their lengths differ by at most `links`.
spec fn are_near(routes: Map<BuildId, Route>, a: BuildId, b: BuildId, links: Int) -> Bool {
  match (routes.get(a), routes.get(b)) {
    (some(to_a), some(to_b)) => -links <= to_a.length - to_b.length <= links
    (none, none) => true
    else => false
  }
}

proof fn routes_are_near(
  samples: [Sample],
  routes: Map<BuildId, Route>,
  a: BuildId,
  b: BuildId,
  links: Int,
) {
  require no_link_improves(samples, routes), is_within(samples, a, b, links)
  claim are_near(routes, a, b, links)
  decreases links

  if a != b {
    prove every it in samples {
      if is_within(samples, it.build_id, b, links - 1) {
        are_near(routes, it.build_id, b, links - 1)
      }
    } by {
      routes_are_near(samples, routes, it.build_id, b, links - 1)
    }
  }
}

// ## Why the search ends with an answer

// How many samples are of builds whose links are still to be followed.
spec fn count_left(samples: [Sample], routes: Map<BuildId, Route>, length: Int) -> Int {
  samples.count(it => (routes.get(it.build_id)?.length else length) >= length)
}

proof fn fewer_are_left(
  samples: [Sample],
  earlier: Map<BuildId, Route>,
  routes: Map<BuildId, Route>,
  length: Int,
) {
  require every build, route in earlier { routes.get(build) == route }
  claim count_left(samples, routes, length + 1) <= count_left(samples, earlier, length)
  claim if any it in samples {
    earlier.get(it.build_id) is some(route) and route.length == length
  } {
    count_left(samples, routes, length + 1) < count_left(samples, earlier, length)
  }

  if samples.size > 0 {
    fewer_are_left(samples[..samples.size - 1], earlier, routes, length)
  }
}

// Whether each setup among a link's choices can be left by a build that's one link nearer.
spec fn have_exits(routes: Map<BuildId, Route>, best: Route, choices: [List<Sample>]) -> Bool {
  every i, list in choices {
    every it in list {
      any exit in list {
        exit.setup_id == it.setup_id and lies_at(routes, exit, choices.size - 1 - i, best.support)
      }
    }
  }
}

spec fn has_build(samples: [Sample], build: BuildId) -> Bool {
  any it in samples { it.build_id == build }
}

// Whether a walk can start from `newer`, and go on from whichever setup it takes.
spec fn leads_on(choices: [List<Sample>], newer: BuildId) -> Bool {
  (choices.size == 0 or has_build(choices[0], newer)) and every i in 1..choices.size {
    every it in choices[i - 1] {
      any exit in choices[i - 1] {
        exit.setup_id == it.setup_id and has_build(choices[i], exit.build_id)
      }
    }
  }
}

// The link that gave a build its route is among the choices, so the walk can always take that one.
proof fn has_no_dead_end(
  samples: [Sample],
  routes: Map<BuildId, Route>,
  best: Route,
  choices: [List<Sample>],
  newer: BuildId,
  older: BuildId,
) {
  require is_settled(samples, routes, older), are_real(samples, routes), routes.get(newer) == best
  require choices.size == best.length, has_every_choice(samples, routes, best, choices)
  require have_exits(routes, best, choices)
  claim leads_on(choices, newer)
  claim if choices.last() is some(last) {
    every it in last { is_measured(last, older, it.setup_id) }
  }

  prove every i in 0..choices.size {
    every build, route in routes {
      if route.length == choices.size - i and route.support >= best.support {
        has_build(choices[i], build)
      }
    }
  }
}
