// What the log says about builds, once its timings are gathered into samples.
import server/backend { User }
import ../share/samples { Link, Sample }
import ../share/values { BuildId, SetupId }
import ./access
import ./advice { Plan }
import ./bridges { Bridge }
import ./chain_order { rests_on }
import ./chains
import ./margins { Badge, Range }
import ./other_setups { Other }
import ./setups { ShownSetup }
import ./state { State }
import ./gathering { all_samples }

// `from` and `to` are the names of the link's builds. There's no range with too few timings.
pub data Step {
  link: Link,
  setup: ShownSetup,
  from: Text,
  to: Text,
  range: Range?,
  others: List<OtherSetup>,
  others_left_out: Int,
}

pub data OtherSetup { setup: ShownSetup, ratio: F64, range: Range?, disagrees: Bool }
pub data Wanted { build: Text, count: Int }
pub type Advice = not_needed | no_machine | measure(ShownSetup, List<Wanted>)
pub data Verdict { badge: Badge, range: Range?, is_widened_by_rounding: Bool, advice: Advice }
pub data Suggestion { builds: List<Text>, setup: ShownSetup, length: Int }
pub type Outcome = chain(List<Step>, Verdict) | gap(List<Suggestion>)
pub data Comparison { from_id: BuildId, to_id: BuildId, from: Text, to: Text, outcome: Outcome }

const max_suggestions = 3
const max_others = 5

// What isn't chosen defaults to the newest two builds. This is none until there are two.
export query compare(
  user: User,
  db: State,
  baseline: BuildId?,
  candidate: BuildId?,
) -> Comparison? {
  claim if succeeds { (result is none) == (db.builds.size() < 2) }

  // It's about the builds that were asked for, under their own names.
  claim if succeeds and result is some(pair) {
    (baseline is none or baseline == pair.from_id)
      and (candidate is none or candidate == pair.to_id)
      and is_called(db, pair.from_id, pair.from)
      and is_called(db, pair.to_id, pair.to)
  }

  // It has the search's chain, and a gap only if the search found none.
  claim if succeeds and result is some(pair) {
    links_of(pair.outcome) == chains.shortest(all_samples(db, user), pair.from_id, pair.to_id)
  }

  // No link is shown under another setup, or under other builds' names.
  claim if succeeds and result is some(pair) and pair.outcome is :chain(steps, _) {
    every step in steps { is_labeled(db, step) }
  }

  // Faster or Slower needs five timings behind every median, and a range that leaves out ×1.
  claim if succeeds and result is some(pair) and pair.outcome is :chain(steps, verdict) {
    is_earned(steps.map(step => step.link), verdict)
  }

  // Under each link are the first five of its other setups, and the rest are counted.
  claim if succeeds and result is some(pair) and pair.outcome is :chain(steps, _) {
    every step in steps { lists_others(all_samples(db, user), step) }
  }

  // Advice can be taken today, and `advice.settles` shows what taking it does.
  claim if succeeds and result is some(pair) and pair.outcome is :chain(_, verdict) {
    advises(db, user, all_samples(db, user), verdict.advice, pair.from_id, pair.to_id)
  }

  // Each suggestion can be taken today, and `bridges.closes_gap` shows that taking it gives a
  // chain.
  claim if succeeds and result is some(pair) and pair.outcome is :gap(offered) {
    every suggestion in offered {
      setups.can_measure_on(db, suggestion.setup.id)
        and would_bridge(db, all_samples(db, user), suggestion, pair.from_id, pair.to_id)
    }
  }

  // There's a suggestion whenever there's a setup to measure on.
  claim if succeeds and result is some(pair) and pair.outcome is :gap(offered) {
    offered.size <= 3
      and (offered.size > 0 or every id: SetupId { not setups.can_measure_on(db, id) })
  }

  [newest, previous, ..] = access.build_ids(db, user).reversed() else return none
  (from_id, to_id) = (baseline else previous, candidate else newest)
  (from, to) = (name_of(db, user, from_id), name_of(db, user, to_id))
  samples = all_samples(db, user)
  outcome: Outcome = match chains.shortest(samples, from_id, to_id) {
    some(chain) => :chain(
      steps_for(db, user, samples, chain),
      verdict_for(db, user, samples, chain, from_id, to_id),
    )
    none => :gap(suggestions(db, user, samples, from_id, to_id))
  }

  Comparison { from_id, to_id, from, to, outcome }
}

spec fn links_of(outcome: Outcome) -> List<Link>? {
  :chain(steps, _) = outcome else return none
  steps.map(step => step.link)
}

spec fn is_called(db: State, id: BuildId, name: Str) -> Bool { db.builds.row(id)?.name == name }

spec fn is_labeled(db: State, step: Step) -> Bool {
  step.link.from.setup_id == step.setup.id
    and step.link.to.setup_id == step.setup.id
    and is_called(db, step.link.from.build_id, step.from)
    and is_called(db, step.link.to.build_id, step.to)
}

spec fn lists_others(samples: [Sample], step: Step) -> Bool {
  all = other_setups.of_link(samples, step.link)
  step.others.size == min(all.size, 5)
    and step.others.size + step.others_left_out == all.size
    and every i, shown in step.others {
      shown.setup.id == all[i].link.from.setup_id and shown.disagrees == all[i].disagrees
    }
}

// Whether it's the chain's own badge, and says no more than the timings and the range allow.
spec fn is_earned(chain: [Link], verdict: Verdict) -> Bool {
  verdict.badge == margins.badge(margins.estimate(chain))
    and (verdict.badge is :too_few) == not rests_on(chain, 5)
    and (verdict.badge is :too_few) == (verdict.range is none)
    and (if verdict.badge is :faster { verdict.range is some(range) and range.high < 1.0 })
    and (if verdict.badge is :slower { verdict.range is some(range) and range.low > 1.0 })
}

// Whether it's the cheapest plan, if the badge calls for one and there's a setup to measure on.
spec fn advises(
  db: State,
  user: User,
  samples: [Sample],
  given: Advice,
  a: BuildId,
  b: BuildId,
) -> Bool {
  goal = advice.goal_for(samples, a, b) else return given is :not_needed
  plan = advice.cheapest(samples, setups.in_use(db, user), a, b, goal)
    else return given is :no_machine and every id: SetupId { not setups.can_measure_on(db, id) }

  setups.can_measure_on(db, plan.setup_id) and spells_out(db, given, plan)
}

spec fn spells_out(db: State, given: Advice, plan: Plan) -> Bool {
  :measure(setup, wanted) = given else return false
  setup.id == plan.setup_id and wanted.size == plan.needs.size and every i, need in plan.needs {
    is_called(db, need.build_id, wanted[i].build) and wanted[i].count == need.count
  }
}

spec fn would_bridge(
  db: State,
  samples: [Sample],
  suggestion: Suggestion,
  a: BuildId,
  b: BuildId,
) -> Bool {
  any bridge: Bridge {
    bridges.spans(samples, bridge, a, b) and describes(db, suggestion, bridge)
  }
}

spec fn describes(db: State, suggestion: Suggestion, bridge: Bridge) -> Bool {
  suggestion.setup.id == bridge.setup_id
    and suggestion.length == bridge.length
    and suggestion.builds.size == bridge.builds.size
    and every i, id in bridge.builds { is_called(db, id, suggestion.builds[i]) }
}

fn name_of(db: State, user: User, id: BuildId) -> Text { access.build(db, user, id).name }

fn steps_for(db: State, user: User, samples: [Sample], chain: [Link]) -> List<Step> {
  claim if succeeds { result.map(step => step.link) == chain }
  claim if succeeds {
    every step in result { is_labeled(db, step) and lists_others(samples, step) }
  }

  chain.map(link => step_for(db, user, samples, link))
}

fn step_for(db: State, user: User, samples: [Sample], link: Link) -> Step {
  claim if succeeds {
    result.link == link and is_labeled(db, result) and lists_others(samples, result)
  }

  others = other_setups.of_link(samples, link)
  shown = others[..min(others.size, max_others)]
  Step {
    link,
    setup: setups.shown(db, user, link.from.setup_id),
    from: name_of(db, user, link.from.build_id),
    to: name_of(db, user, link.to.build_id),
    range: margins.estimate([link])?.range(),
    others: shown.map(other => other_setup_for(db, user, other)),
    others_left_out: others.size - shown.size,
  }
}

fn other_setup_for(db: State, user: User, other: Other) -> OtherSetup {
  OtherSetup {
    setup: setups.shown(db, user, other.link.from.setup_id),
    ratio: other.link.ratio(),
    range: other.range,
    disagrees: other.disagrees,
  }
}

fn verdict_for(
  db: State,
  user: User,
  samples: [Sample],
  chain: [Link],
  a: BuildId,
  b: BuildId,
) -> Verdict {
  claim if succeeds { is_earned(chain, result) }
  claim if succeeds and chains.shortest(samples, a, b) == some(chain) {
    advises(db, user, samples, result.advice, a, b)
  }

  estimate = margins.estimate(chain)
  badge = margins.badge(estimate)
  next: Advice = match advice.goal(chain, badge) {
    some(goal) =>
      advice_for(db, user, advice.cheapest(samples, setups.in_use(db, user), a, b, goal))
    none => :not_needed
  }

  Verdict {
    badge,
    range: estimate?.range(),
    is_widened_by_rounding: estimate?.is_widened_by_rounding() == true,
    advice: next,
  }
}

fn advice_for(db: State, user: User, found: Plan?) -> Advice {
  claim if succeeds {
    if found is some(plan) { spells_out(db, result, plan) } else { result is :no_machine }
  }

  plan = found else return :no_machine
  :measure(
    setups.shown(db, user, plan.setup_id),
    plan.needs.map(need => Wanted { build: name_of(db, user, need.build_id), count: need.count }),
  )
}

fn suggestions(
  db: State,
  user: User,
  samples: [Sample],
  a: BuildId,
  b: BuildId,
) -> List<Suggestion> {
  claim if succeeds {
    every it in result {
      setups.can_measure_on(db, it.setup.id) and would_bridge(db, samples, it, a, b)
    }
  }

  found = bridges.between(samples, setups.in_use(db, user), a, b)
  found[..min(found.size, max_suggestions)].map(bridge => suggestion_for(db, user, bridge))
}

fn suggestion_for(db: State, user: User, bridge: Bridge) -> Suggestion {
  claim if succeeds { describes(db, result, bridge) }

  Suggestion {
    builds: bridge.builds.map(id => name_of(db, user, id)),
    setup: setups.shown(db, user, bridge.setup_id),
    length: bridge.length,
  }
}
