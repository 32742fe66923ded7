// Compares two builds. answers.stet has the answer's types, and answer_spec.stet says what the
// claims here ask of it.
import server/backend { User }
import ../share/samples { Link, Sample }
import ../share/values { BuildId, SetupId }
import ./access
import ./advice { Plan }
import ./answer_spec {
  advises, describes, is_called, is_earned, is_labeled, links_of, lists_others, spells_out,
  would_bridge,
}
import ./answers { Advice, Comparison, OtherSetup, Outcome, Step, Suggestion, Verdict, Wanted }
import ./bridges { Bridge }
import ./chains
import ./gathering { all_samples }
import ./margins
import ./other_setups { Other }
import ./setups
import ./state { State }

const max_suggestions = 3
const max_others = 5

// What isn't chosen defaults to the newest two builds. This is none until there are two.
export query compare(
  user: User,
  db: State,
  baseline: BuildId?,
  candidate: BuildId?,
) -> Comparison? {
  claim if succeeds { (result is none) == (db.builds.size() < 2) }

  // It's about the builds that were asked for, under their own names.
  claim if succeeds and result is some(pair) {
    (baseline is none or baseline == pair.from_id)
      and (candidate is none or candidate == pair.to_id)
      and is_called(db, pair.from_id, pair.from)
      and is_called(db, pair.to_id, pair.to)
  }

  // It has the search's chain, and a gap only if the search found none.
  claim if succeeds and result is some(pair) {
    links_of(pair.outcome) == chains.shortest(all_samples(db, user), pair.from_id, pair.to_id)
  }

  // No link is shown under another setup, or under other builds' names.
  claim if succeeds and result is some(pair) and pair.outcome is :chain(steps, _) {
    every step in steps { is_labeled(db, step) }
  }

  // Faster or Slower needs five timings behind every median, and a range that leaves out ×1.
  claim if succeeds and result is some(pair) and pair.outcome is :chain(steps, verdict) {
    is_earned(steps.map(step => step.link), verdict)
  }

  // Under each link are the first five of its other setups, and the rest are counted.
  claim if succeeds and result is some(pair) and pair.outcome is :chain(steps, _) {
    every step in steps { lists_others(all_samples(db, user), step) }
  }

  // Advice can be taken today, and `advice.settles` shows what taking it does.
  claim if succeeds and result is some(pair) and pair.outcome is :chain(_, verdict) {
    advises(db, user, all_samples(db, user), verdict.advice, pair.from_id, pair.to_id)
  }

  // Each suggestion can be taken today, and `bridges.closes_gap` shows that taking it gives a
  // chain.
  claim if succeeds and result is some(pair) and pair.outcome is :gap(offered) {
    every suggestion in offered {
      setups.can_measure_on(db, suggestion.setup.id)
        and would_bridge(db, all_samples(db, user), suggestion, pair.from_id, pair.to_id)
    }
  }

  // There's a suggestion whenever there's a setup to measure on.
  claim if succeeds and result is some(pair) and pair.outcome is :gap(offered) {
    offered.size <= 3
      and (offered.size > 0 or every id: SetupId { not setups.can_measure_on(db, id) })
  }

  [newest, previous, ..] = access.build_ids(db, user).reversed() else return none
  (from_id, to_id) = (baseline else previous, candidate else newest)
  (from, to) = (name_of(db, user, from_id), name_of(db, user, to_id))
  samples = all_samples(db, user)
  outcome: Outcome = match chains.shortest(samples, from_id, to_id) {
    some(chain) => :chain(
      steps_for(db, user, samples, chain),
      verdict_for(db, user, samples, chain, from_id, to_id),
    )
    none => :gap(suggestions(db, user, samples, from_id, to_id))
  }

  Comparison { from_id, to_id, from, to, outcome }
}

// ## Filling in the answer

fn name_of(db: State, user: User, id: BuildId) -> Text { access.build(db, user, id).name }

fn steps_for(db: State, user: User, samples: [Sample], chain: [Link]) -> List<Step> {
  claim if succeeds { result.map(step => step.link) == chain }
  claim if succeeds {
    every step in result { is_labeled(db, step) and lists_others(samples, step) }
  }

  chain.map(link => step_for(db, user, samples, link))
}

fn step_for(db: State, user: User, samples: [Sample], link: Link) -> Step {
  claim if succeeds {
    result.link == link and is_labeled(db, result) and lists_others(samples, result)
  }

  others = other_setups.of_link(samples, link)
  shown = others[..min(others.size, max_others)]
  Step {
    link,
    setup: setups.shown(db, user, link.from.setup_id),
    from: name_of(db, user, link.from.build_id),
    to: name_of(db, user, link.to.build_id),
    range: margins.estimate([link])?.range(),
    others: shown.map(other => other_setup_for(db, user, other)),
    others_left_out: others.size - shown.size,
  }
}

fn other_setup_for(db: State, user: User, other: Other) -> OtherSetup {
  OtherSetup {
    setup: setups.shown(db, user, other.link.from.setup_id),
    ratio: other.link.ratio(),
    range: other.range,
    disagrees: other.disagrees,
  }
}

fn verdict_for(
  db: State,
  user: User,
  samples: [Sample],
  chain: [Link],
  a: BuildId,
  b: BuildId,
) -> Verdict {
  claim if succeeds { is_earned(chain, result) }
  claim if succeeds and chains.shortest(samples, a, b) == some(chain) {
    advises(db, user, samples, result.advice, a, b)
  }

  estimate = margins.estimate(chain)
  badge = margins.badge(estimate)
  next: Advice = match advice.goal(chain, badge) {
    some(goal) =>
      advice_for(db, user, advice.cheapest(samples, setups.in_use(db, user), a, b, goal))
    none => :not_needed
  }

  Verdict {
    badge,
    range: estimate?.range(),
    is_widened_by_rounding: estimate?.is_widened_by_rounding() == true,
    advice: next,
  }
}

fn advice_for(db: State, user: User, found: Plan?) -> Advice {
  claim if succeeds {
    if found is some(plan) { spells_out(db, result, plan) } else { result is :no_machine }
  }

  plan = found else return :no_machine
  :measure(
    setups.shown(db, user, plan.setup_id),
    plan.needs.map(need => Wanted { build: name_of(db, user, need.build_id), count: need.count }),
  )
}

fn suggestions(
  db: State,
  user: User,
  samples: [Sample],
  a: BuildId,
  b: BuildId,
) -> List<Suggestion> {
  claim if succeeds {
    every it in result {
      setups.can_measure_on(db, it.setup.id) and would_bridge(db, samples, it, a, b)
    }
  }

  found = bridges.between(samples, setups.in_use(db, user), a, b)
  found[..min(found.size, max_suggestions)].map(bridge => suggestion_for(db, user, bridge))
}

fn suggestion_for(db: State, user: User, bridge: Bridge) -> Suggestion {
  claim if succeeds { describes(db, result, bridge) }

  Suggestion {
    builds: bridge.builds.map(id => name_of(db, user, id)),
    setup: setups.shown(db, user, bridge.setup_id),
    length: bridge.length,
  }
}
