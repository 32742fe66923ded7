// Says what to measure when a chain has too few timings, or is too close to call.
import ../share/samples { Link, Sample, by_setup, sample_on }
import ../share/values { BuildId, SetupId }
import ./chain_order { is_chain, rests_on }
import ./chains
import ./margins { Badge }

// How many new timings a build needs.
pub data Need { build_id: BuildId, count: Int }
pub data Plan { setup_id: SetupId, needs: List<Need> }

// How many timings each compared build should have on one setup. It's none if the badge is an
// answer.
pub fn goal(chain: [Link], badge: Badge) -> Int? {
  claim (result is not none) == (badge is :too_few or (badge is :too_close and chain.size > 0))
  claim if badge is :too_few { result == 5 }
  claim if badge is :too_close and result is some(count) {
    count % 2 == 0 and rests_on(chain, count / 2) and not rests_on(chain, count / 2 + 1)
  }

  match badge {
    :too_few => margins.enough_timings
    :too_close => 2 * try chain.map(link => link.support()).min()
    :faster | :slower | :no_change => none
  }
}

// The older build comes first, so that the plan is the same whichever way round it's asked for.
pub fn cheapest(samples: [Sample], in_use: [SetupId], a: BuildId, b: BuildId, goal: Int) -> Plan? {
  claim (result is none) == in_use.is_empty()
  claim if result is some(plan) {
    in_use.has(plan.setup_id) and is_exact(samples, plan, a, b, goal)
  }

  // No setup needs fewer, and none that's newer needs as few.
  claim if result is some(plan) {
    every id in in_use {
      (cost(samples, plan.setup_id, a, b, goal), id)
        <= (cost(samples, id, a, b, goal), plan.setup_id)
    }
  }

  (older, newer) = (min(a, b), max(a, b))
  (of_older, of_newer) = (by_setup(samples, older), by_setup(samples, newer))
  setup_id = try in_use.max_by(id => {
    (-(lacking(of_older, id, goal) + lacking(of_newer, id, goal)), id)
  })

  needs = [
    Need { build_id: older, count: lacking(of_older, setup_id, goal) },
    Need { build_id: newer, count: lacking(of_newer, setup_id, goal) },
  ]
  Plan { setup_id, needs: needs.filter(need => need.count > 0) }
}

fn lacking(of_build: Map<SetupId, Sample>, setup_id: SetupId, goal: Int) -> Int {
  max(goal - (of_build.get(setup_id)?.values.size else 0), 0)
}

spec fn count_on(samples: [Sample], build_id: BuildId, setup_id: SetupId) -> Int {
  sample_on(samples, build_id, setup_id)?.values.size else 0
}

spec fn cost(samples: [Sample], setup_id: SetupId, a: BuildId, b: BuildId, goal: Int) -> Int {
  max(goal - count_on(samples, a, setup_id), 0) + max(goal - count_on(samples, b, setup_id), 0)
}

// Whether it asks for just what brings both builds up to the goal on its setup.
pub spec fn is_exact(samples: [Sample], plan: Plan, a: BuildId, b: BuildId, goal: Int) -> Bool {
  (every need in plan.needs {
    (need.build_id == a or need.build_id == b)
      and need.count > 0
      and count_on(samples, need.build_id, plan.setup_id) + need.count == goal
  })
    and every build in [a, b] {
      count_on(samples, build, plan.setup_id) >= goal
        or any need in plan.needs { need.build_id == build }
    }
}

// Whether `later` has the plan's timings too, whatever their values, and nothing new elsewhere.
spec fn is_taken(samples: [Sample], later: [Sample], plan: Plan) -> Bool {
  (every it in later { it.setup_id == plan.setup_id or samples.has(it) })
    and (every build: BuildId {
      count_on(later, build, plan.setup_id) >= count_on(samples, build, plan.setup_id)
    })
    and every need in plan.needs {
      count_on(later, need.build_id, plan.setup_id)
        >= count_on(samples, need.build_id, plan.setup_id) + need.count
    }
}

// The goal for comparing two builds, as a comparison works it out.
pub spec fn goal_for(samples: [Sample], a: BuildId, b: BuildId) -> Int? {
  chain = try chains.shortest(samples, a, b)
  goal(chain, margins.badge(margins.estimate(chain)))
}

pub proof fn is_same_both_ways(
  samples: [Sample],
  in_use: [SetupId],
  newer: BuildId,
  older: BuildId,
) {
  require newer > older
  claim goal_for(samples, older, newer) == goal_for(samples, newer, older)
  claim if goal_for(samples, newer, older) is some(count) {
    cheapest(samples, in_use, older, newer, count) == cheapest(samples, in_use, newer, older, count)
  }

  chains.is_same_both_ways(samples, newer, older)
  if chains.shortest(samples, newer, older) is some(chain) { margins.badge_swaps(chain) }
}

// Taking the advice makes its setup the only link, with at least five timings behind each median.
pub proof fn settles(
  samples: [Sample],
  later: [Sample],
  plan: Plan,
  a: BuildId,
  b: BuildId,
  count: Int,
) {
  require a != b, goal_for(samples, a, b) == count
  require is_exact(samples, plan, a, b, count), is_taken(samples, later, plan)
  claim chains.shortest(later, a, b) is some([link])
    and link.from.setup_id == plan.setup_id
    and link.from.values.size >= 5
    and link.to.values.size >= 5

  (newer, older) = (max(a, b), min(a, b))
  is_same_both_ways(samples, [], newer, older)
  chains.is_same_both_ways(later, newer, older)
  chain = chains.shortest(samples, newer, older) else never
  prove count >= 5 and not rests_on(chain, count)
  direct = Link {
    from: sample_on(later, newer, plan.setup_id) else never,
    to: sample_on(later, older, plan.setup_id) else never,
  }

  prove is_chain(later, [direct], newer, older) and rests_on([direct], count)
  found = chains.shortest(later, newer, older) else never

  // On any other setup, such a link would have been there before, and have beaten the old chain.
  prove found.size == 1 and rests_on(found, count)
}
