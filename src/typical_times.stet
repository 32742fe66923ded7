// How long a build takes. It has a time for each setup that measured it, since a median across
// setups would mix timings that can't be compared.
import fields
import server/backend { User }
import ../share/micros { Median, Micros }
import ../share/samples { Sample }
import ../share/values { BuildId, SetupId, TimingId }
import ./access
import ./builds { ShownBuild }
import ./comparisons { counted }
import ./setups { ShownSetup }
import ./state { State, Timing }

pub data Typical { setup: ShownSetup, median: Median, count: Int, fastest: Micros, slowest: Micros }

// A build's time on the newest setup that measured it. `setup` is that one's label.
pub data Headline { median: Median, setup: Text, setup_count: Int }

pub data TimedBuild { build: ShownBuild, headline: Headline? }

pub TimedBuild is fields.Fields

// The newest setup is first.
export query of_build(user: User, db: State, id: BuildId) -> List<Typical> {
  // Each has the figures of just the timings that count for this build on its own setup.
  claim if succeeds {
    every it in result { sums_up(it, counted(db.saved_timings(), it.setup.id, id)) }
  }

  // No timing is left out unless it's withdrawn.
  claim if succeeds {
    every (_, timing) in db.saved_timings() {
      timing.build_id != id
        or timing.withdrawn_by is not none
        or any it in result { it.setup.id == timing.setup_id }
    }
  }

  claim if succeeds {
    every i in 1..result.size { result[i - 1].setup.id > result[i].setup.id }
  }

  _ = access.build(db, user, id)
  samples_of(db, user, id).map(sample => typical_of(db, user, sample))
}

// This is apart from `builds.list`, which most screens fetch, since it reads every timing. The
// newest build is first.
export query list(user: User, db: State) -> List<TimedBuild> {
  // A build's time is the first on its own screen, and it has none just if that has none.
  claim if succeeds {
    every row in result {
      if of_build(user, db, row.build.id) returns times { leads(row.headline, times) }
    }
  }

  access.build_ids(db, user).reversed().map(id => {
    TimedBuild { build: builds.shown(db, user, id), headline: headline_of(db, user, id) }
  })
}

spec fn sums_up(typical: Typical, values: [Micros]) -> Bool {
  micros.is_median(typical.median, values)
    and typical.count == values.size
    and values.has(typical.fastest)
    and values.has(typical.slowest)
    and every value in values { typical.fastest <= value <= typical.slowest }
}

spec fn leads(headline: Headline?, times: [Typical]) -> Bool {
  shown = headline else return times.is_empty()
  first = times.first() else return false
  shown.median == first.median
    and shown.setup == first.setup.label
    and shown.setup_count == times.size
}

fn headline_of(db: State, user: User, id: BuildId) -> Headline? {
  measured = samples_of(db, user, id)
  newest = try measured.first()
  Headline {
    median: newest.median(),
    setup: setups.shown(db, user, newest.setup_id).label,
    setup_count: measured.size,
  }
}

fn typical_of(db: State, user: User, sample: Sample) -> Typical {
  claim if succeeds {
    result.setup.id == sample.setup_id and sums_up(result, sample.values)
  }

  Typical {
    setup: setups.shown(db, user, sample.setup_id),
    median: sample.median(),
    count: sample.values.size,
    fastest: sample.fastest(),
    slowest: sample.slowest(),
  }
}

// The newest setup is first.
fn samples_of(db: State, user: User, build_id: BuildId) -> List<Sample> {
  claim every sample in result {
    sample.values == counted(db.saved_timings(), sample.setup_id, build_id)
  }

  claim every (_, timing) in db.saved_timings() {
    timing.build_id != build_id
      or timing.withdrawn_by is not none
      or any sample in result { sample.setup_id == timing.setup_id }
  }

  claim every i in 1..result.size { result[i - 1].setup_id > result[i].setup_id }

  spec log = db.saved_timings().filter(((_, it)) => it.build_id == build_id)
  var grouped = Map<SetupId, List<Micros>>()
  for at, id in access.timings_of(db, user, build_id) {
    invariant every setup_id: SetupId {
      (grouped.get(setup_id) else []) == counted(log[..at], setup_id, build_id)
    }

    timing = db.timings_for(user).get(id) else never
    if timing.is_withdrawn() { continue }
    grouped.get_or_insert(timing.setup_id, []).push(timing.micros)
  }

  prove every setup_id: SetupId {
    counted(log, setup_id, build_id) == counted(db.saved_timings(), setup_id, build_id)
  } by {
    own_timings_suffice(db.saved_timings(), setup_id, build_id)
  }

  prove every (_, it) in db.saved_timings() {
    it.build_id != build_id or it.withdrawn_by is not none or grouped.has(it.setup_id)
  }

  setup_ids = grouped.keys().sorted().reversed()
  prove every i in 1..setup_ids.size { setup_ids[i - 1] > setup_ids[i] }
  setup_ids.map(setup_id => {
    Sample { build_id, setup_id, values: grouped.get(setup_id) else never }
  })
}

proof fn own_timings_suffice(log: [(TimingId, Timing)], setup_id: SetupId, build_id: BuildId) {
  claim counted(log.filter(((_, it)) => it.build_id == build_id), setup_id, build_id)
    == counted(log, setup_id, build_id)

  if log.size > 0 { own_timings_suffice(log[..log.size - 1], setup_id, build_id) }
}
