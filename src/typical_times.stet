// How long a build takes. It has a time for each setup that measured it, since a median across
// setups would mix timings that can't be compared.
import fields
import server/backend { User }
import ../share/micros { Median, Micros }
import ../share/samples { Sample }
import ../share/values { BuildId, SetupId }
import ./access
import ./builds { ShownBuild }
import ./setups { ShownSetup }
import ./state { State }

pub data Typical { setup: ShownSetup, median: Median, count: Int, fastest: Micros, slowest: Micros }

// A build's time on the newest setup that measured it. `setup` is that one's label.
pub data Headline { median: Median, setup: Text, setup_count: Int }

pub data TimedBuild { build: ShownBuild, headline: Headline? }

pub TimedBuild is fields.Fields

// The newest setup is first.
export query of_build(user: User, db: State, id: BuildId) -> List<Typical> {
  _ = access.build(db, user, id)
  samples_of(db, user, id).map(sample => typical_of(db, user, sample))
}

// This is apart from `builds.list`, which most screens fetch, since it reads every timing. The
// newest build is first.
export query list(user: User, db: State) -> List<TimedBuild> {
  access.build_ids(db, user).reversed().map(id => {
    TimedBuild { build: builds.shown(db, user, id), headline: headline_of(db, user, id) }
  })
}

fn headline_of(db: State, user: User, id: BuildId) -> Headline? {
  measured = samples_of(db, user, id)
  newest = try measured.first()
  Headline {
    median: newest.median(),
    setup: setups.shown(db, user, newest.setup_id).label,
    setup_count: measured.size,
  }
}

fn typical_of(db: State, user: User, sample: Sample) -> Typical {
  Typical {
    setup: setups.shown(db, user, sample.setup_id),
    median: sample.median(),
    count: sample.values.size,
    fastest: sample.fastest(),
    slowest: sample.slowest(),
  }
}

// The newest setup is first.
fn samples_of(db: State, user: User, build_id: BuildId) -> List<Sample> {
  var grouped = Map<SetupId, List<Micros>>()
  for id in access.timings_of(db, user, build_id) {
    timing = db.timings_for(user).get(id) else never
    if timing.is_withdrawn() { continue }
    grouped.get_or_insert(timing.setup_id, []).push(timing.micros)
  }

  var found = List<Sample>()
  for setup_id, values in grouped { found.push(Sample { build_id, setup_id, values }) }
  found.sorted_by(sample => sample.setup_id).reversed()
}
