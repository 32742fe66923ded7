// Says what to measure when a chain has too few timings, or is too close to call.
import ../share/samples { Link, Sample, by_setup }
import ../share/values { BuildId, SetupId }
import ./margins { Badge }

// How many new timings a build needs.
pub data Need { build_id: BuildId, count: Int }
pub data Plan { setup_id: SetupId, needs: List<Need> }

// How many timings each compared build should have on one setup. It's none if the badge is an
// answer.
pub fn goal(chain: [Link], badge: Badge) -> Int? {
  match badge {
    :too_few => margins.enough_timings
    :too_close => 2 * try chain.map(link => link.support()).min()
    :faster | :slower | :no_change => none
  }
}

// The older build comes first, so that the plan is the same whichever way round it's asked for.
pub fn cheapest(samples: [Sample], in_use: [SetupId], a: BuildId, b: BuildId, goal: Int) -> Plan? {
  (older, newer) = (min(a, b), max(a, b))
  (of_older, of_newer) = (by_setup(samples, older), by_setup(samples, newer))
  setup_id = try in_use.max_by(id => {
    (-(lacking(of_older, id, goal) + lacking(of_newer, id, goal)), id)
  })

  needs = [
    Need { build_id: older, count: lacking(of_older, setup_id, goal) },
    Need { build_id: newer, count: lacking(of_newer, setup_id, goal) },
  ]
  Plan { setup_id, needs: needs.filter(need => need.count > 0) }
}

fn lacking(of_build: Map<SetupId, Sample>, setup_id: SetupId, goal: Int) -> Int {
  max(goal - (of_build.get(setup_id)?.values.size else 0), 0)
}
