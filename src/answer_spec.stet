// What makes an answer right. comparisons.stet is proved against these.
import server/backend { User }
import ../share/samples { Link, Sample }
import ../share/values { BuildId, SetupId }
import ./advice { Plan }
import ./answers { Advice, Outcome, Step, Suggestion, Verdict }
import ./bridges { Bridge }
import ./chain_order { rests_on }
import ./margins
import ./other_setups
import ./setups
import ./state { State }

pub spec fn links_of(outcome: Outcome) -> List<Link>? {
  :chain(steps, _) = outcome else return none
  steps.map(step => step.link)
}

pub spec fn is_called(db: State, id: BuildId, name: Str) -> Bool { db.builds.row(id)?.name == name }

pub spec fn is_labeled(db: State, step: Step) -> Bool {
  step.link.from.setup_id == step.setup.id
    and step.link.to.setup_id == step.setup.id
    and is_called(db, step.link.from.build_id, step.from)
    and is_called(db, step.link.to.build_id, step.to)
}

pub spec fn lists_others(samples: [Sample], step: Step) -> Bool {
  all = other_setups.of_link(samples, step.link)
  step.others.size == min(all.size, 5)
    and step.others.size + step.others_left_out == all.size
    and every i, shown in step.others {
      shown.setup.id == all[i].link.from.setup_id and shown.disagrees == all[i].disagrees
    }
}

// Whether it's the chain's own badge, and says no more than the timings and the range allow.
pub spec fn is_earned(chain: [Link], verdict: Verdict) -> Bool {
  verdict.badge == margins.badge(margins.estimate(chain))
    and (verdict.badge is :too_few) == not rests_on(chain, 5)
    and (verdict.badge is :too_few) == (verdict.range is none)
    and (if verdict.badge is :faster { verdict.range is some(range) and range.high < 1.0 })
    and (if verdict.badge is :slower { verdict.range is some(range) and range.low > 1.0 })
}

// Whether it's the cheapest plan, if the badge calls for one and there's a setup to measure on.
pub spec fn advises(
  db: State,
  user: User,
  samples: [Sample],
  given: Advice,
  a: BuildId,
  b: BuildId,
) -> Bool {
  goal = advice.goal_for(samples, a, b) else return given is :not_needed
  plan = advice.cheapest(samples, setups.in_use(db, user), a, b, goal)
    else return given is :no_machine and every id: SetupId { not setups.can_measure_on(db, id) }

  setups.can_measure_on(db, plan.setup_id) and spells_out(db, given, plan)
}

pub spec fn spells_out(db: State, given: Advice, plan: Plan) -> Bool {
  :measure(setup, wanted) = given else return false
  setup.id == plan.setup_id and wanted.size == plan.needs.size and every i, need in plan.needs {
    is_called(db, need.build_id, wanted[i].build) and wanted[i].count == need.count
  }
}

pub spec fn would_bridge(
  db: State,
  samples: [Sample],
  suggestion: Suggestion,
  a: BuildId,
  b: BuildId,
) -> Bool {
  any bridge: Bridge {
    bridges.spans(samples, bridge, a, b) and describes(db, suggestion, bridge)
  }
}

pub spec fn describes(db: State, suggestion: Suggestion, bridge: Bridge) -> Bool {
  suggestion.setup.id == bridge.setup_id
    and suggestion.length == bridge.length
    and suggestion.builds.size == bridge.builds.size
    and every i, id in bridge.builds { is_called(db, id, suggestion.builds[i]) }
}
