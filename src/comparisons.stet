// What the log says about builds, once its timings are gathered into samples.
import server/backend { User }
import ../share/micros { Micros }
import ../share/samples { Link, Sample }
import ../share/values { BuildId, SetupId }
import ./access
import ./bridges
import ./chains
import ./setups { ShownSetup }
import ./state { State }

// `from` and `to` are the names of the link's builds.
pub data Step { link: Link, setup: ShownSetup, from: Text, to: Text }
pub data Suggestion { builds: List<Text>, setup: ShownSetup, length: Int }
pub type Outcome = chain(List<Step>) | gap(List<Suggestion>)
pub data Comparison { from_id: BuildId, to_id: BuildId, from: Text, to: Text, outcome: Outcome }

const max_suggestions = 3

fn all_samples(db: State, user: User) -> List<Sample> {
  var grouped = Map<(SetupId, BuildId), List<Micros>>()
  for (_, timing) in access.timings(db, user) {
    if timing.is_withdrawn() { continue }
    grouped.get_or_insert((timing.setup_id, timing.build_id), []).push(timing.micros)
  }

  var found = List<Sample>()
  for ids, values in grouped {
    found.push(Sample { setup_id: ids.0, build_id: ids.1, values })
  }

  found
}

// What isn't chosen defaults to the newest two builds. This is none until there are two.
export query compare(
  user: User,
  db: State,
  baseline: BuildId?,
  candidate: BuildId?,
) -> Comparison? {
  [newest, previous, ..] = access.build_ids(db, user).reversed() else return none
  (from_id, to_id) = (baseline else previous, candidate else newest)
  (from, to) = (name_of(db, user, from_id), name_of(db, user, to_id))
  samples = all_samples(db, user)
  outcome: Outcome = match chains.shortest(samples, from_id, to_id) {
    some(chain) => :chain(chain.map(link => step_for(db, user, link)))
    none => :gap(suggestions(db, user, samples, from_id, to_id))
  }

  Comparison { from_id, to_id, from, to, outcome }
}

fn name_of(db: State, user: User, id: BuildId) -> Text { access.build(db, user, id).name }

fn step_for(db: State, user: User, link: Link) -> Step {
  Step {
    link,
    setup: setups.shown(db, user, link.from.setup_id),
    from: name_of(db, user, link.from.build_id),
    to: name_of(db, user, link.to.build_id),
  }
}

fn suggestions(
  db: State,
  user: User,
  samples: [Sample],
  a: BuildId,
  b: BuildId,
) -> List<Suggestion> {
  found = bridges.between(samples, setups.in_use(db, user), a, b)
  found[..min(found.size, max_suggestions)].map(bridge => Suggestion {
    builds: bridge.builds.map(id => name_of(db, user, id)),
    setup: setups.shown(db, user, bridge.setup_id),
    length: bridge.length,
  })
}
