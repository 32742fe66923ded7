// How long a build takes. It has a time for each setup that measured it, since a median across
// setups would mix timings that can't be compared.
import fields
import server/backend { User }
import ../share/micros { Median, Micros }
import ../share/samples { Sample }
import ../share/values { BuildId }
import ./access
import ./builds { ShownBuild }
import ./setups { ShownSetup }
import ./state { State }
import ./gathering { counted, samples_of }

pub data Typical { setup: ShownSetup, median: Median, count: Int, fastest: Micros, slowest: Micros }

// A build's time on the newest setup that measured it. `setup` is that one's label.
pub data Headline { median: Median, setup: Text, setup_count: Int }

pub data TimedBuild { build: ShownBuild, headline: Headline? }

pub TimedBuild is fields.Fields

// The newest setup is first.
export query of_build(user: User, db: State, id: BuildId) -> List<Typical> {
  // Each has the figures of just the timings that count for this build on its own setup.
  claim if succeeds {
    every it in result { sums_up(it, counted(db.saved_timings(), it.setup.id, id)) }
  }

  // No timing is left out unless it's withdrawn.
  claim if succeeds {
    every (_, timing) in db.saved_timings() {
      timing.build_id != id
        or timing.withdrawn_by is not none
        or any it in result { it.setup.id == timing.setup_id }
    }
  }

  claim if succeeds {
    every i in 1..result.size { result[i - 1].setup.id > result[i].setup.id }
  }

  _ = access.build(db, user, id)
  samples_of(db, user, id).map(sample => typical_of(db, user, sample))
}

// This is apart from `builds.list`, which most screens fetch, since it reads every timing. The
// newest build is first.
export query list(user: User, db: State) -> List<TimedBuild> {
  // A build's time is the first on its own screen, and it has none just if that has none.
  claim if succeeds {
    every row in result {
      if of_build(user, db, row.build.id) returns times { leads(row.headline, times) }
    }
  }

  access.build_ids(db, user).reversed().map(id => {
    TimedBuild { build: builds.shown(db, user, id), headline: headline_of(db, user, id) }
  })
}

spec fn sums_up(typical: Typical, values: [Micros]) -> Bool {
  micros.is_median(typical.median, values)
    and typical.count == values.size
    and values.has(typical.fastest)
    and values.has(typical.slowest)
    and every value in values { typical.fastest <= value <= typical.slowest }
}

spec fn leads(headline: Headline?, times: [Typical]) -> Bool {
  shown = headline else return times.is_empty()
  first = times.first() else return false
  shown.median == first.median
    and shown.setup == first.setup.label
    and shown.setup_count == times.size
}

fn headline_of(db: State, user: User, id: BuildId) -> Headline? {
  measured = samples_of(db, user, id)
  newest = try measured.first()
  Headline {
    median: newest.median(),
    setup: setups.shown(db, user, newest.setup_id).label,
    setup_count: measured.size,
  }
}

fn typical_of(db: State, user: User, sample: Sample) -> Typical {
  claim if succeeds {
    result.setup.id == sample.setup_id and sums_up(result, sample.values)
  }

  Typical {
    setup: setups.shown(db, user, sample.setup_id),
    median: sample.median(),
    count: sample.values.size,
    fastest: sample.fastest(),
    slowest: sample.slowest(),
  }
}
