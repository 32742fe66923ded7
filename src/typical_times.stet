// How long a build takes. It has a time for each setup that measured it, since a median across
// setups would mix timings that can't be compared.
import server/backend { User }
import ../share/micros { Median, Micros }
import ../share/samples { Sample }
import ../share/values { BuildId, SetupId }
import ./access
import ./setups { ShownSetup }
import ./state { State }

pub data Typical { setup: ShownSetup, median: Median, count: Int, fastest: Micros, slowest: Micros }

// The newest setup is first.
export query of_build(user: User, db: State, id: BuildId) -> List<Typical> {
  _ = access.build(db, user, id)
  samples_of(db, user, id).map(sample => typical_of(db, user, sample))
}

fn typical_of(db: State, user: User, sample: Sample) -> Typical {
  Typical {
    setup: setups.shown(db, user, sample.setup_id),
    median: sample.median(),
    count: sample.values.size,
    fastest: sample.fastest(),
    slowest: sample.slowest(),
  }
}

// The newest setup is first.
fn samples_of(db: State, user: User, build_id: BuildId) -> List<Sample> {
  var grouped = Map<SetupId, List<Micros>>()
  for id in access.timings_of(db, user, build_id) {
    timing = db.timings_for(user).get(id) else never
    if timing.is_withdrawn() { continue }
    grouped.get_or_insert(timing.setup_id, []).push(timing.micros)
  }

  var found = List<Sample>()
  for setup_id, values in grouped { found.push(Sample { build_id, setup_id, values }) }
  found.sorted_by(sample => sample.setup_id).reversed()
}
