// Gathers the timings that count into samples, for comparisons and for typical times.
import server/backend { User }
import ../share/micros { Micros }
import ../share/samples { Sample }
import ../share/values { BuildId, SetupId, TimingId }
import ./access
import ./state { State, Timing }

// The values of the timings that count for one build on one setup.
pub spec fn counted(
  log: [(TimingId, Timing)],
  setup_id: SetupId,
  build_id: BuildId,
) -> List<Micros> {
  log
    .filter(
      ((_, it)) => it.setup_id == setup_id and it.build_id == build_id and it.withdrawn_by is none
    )
    .map(((_, it)) => it.micros)
}

pub fn all_samples(db: State, user: User) -> List<Sample> {
  // A sample has exactly the timings that count for its setup and build.
  claim every sample in result {
    sample.values == counted(db.saved_timings(), sample.setup_id, sample.build_id)
  }

  // No timing is left out unless it's withdrawn.
  claim every (_, timing) in db.saved_timings() {
    timing.withdrawn_by is not none or any sample in result {
      sample.setup_id == timing.setup_id and sample.build_id == timing.build_id
    }
  }

  gather(db, user, none)
}

// This reads only that build's timings. The newest setup is first.
pub fn samples_of(db: State, user: User, build_id: BuildId) -> List<Sample> {
  claim every sample in result {
    sample.values == counted(db.saved_timings(), sample.setup_id, build_id)
  }

  claim every (_, timing) in db.saved_timings() {
    timing.build_id != build_id
      or timing.withdrawn_by is not none
      or any sample in result { sample.setup_id == timing.setup_id }
  }

  claim every i in 1..result.size { result[i - 1].setup_id > result[i].setup_id }

  var found = gather(db, user, build_id)
  prove every setup_id: SetupId {
    counted(log_of(db, build_id), setup_id, build_id)
      == counted(db.saved_timings(), setup_id, build_id)
  } by {
    own_timings_suffice(db.saved_timings(), setup_id, build_id)
  }

  found.sort_by(sample => sample.setup_id)
  found.reverse()
  found
}

// Gives the samples of `only` that build, or else of every build.
fn gather(db: State, user: User, only: BuildId?) -> List<Sample> {
  spec log = log_of(db, only)
  claim every sample in result {
    sample.values == counted(log, sample.setup_id, sample.build_id)
      and (only is none or only == sample.build_id)
  }

  claim every (_, timing) in log {
    timing.withdrawn_by is not none or any sample in result {
      sample.setup_id == timing.setup_id and sample.build_id == timing.build_id
    }
  }

  claim every i, a in result {
    every j, b in result {
      i == j or a.setup_id != b.setup_id or a.build_id != b.build_id
    }
  }

  ids = match only {
    some(build_id) => access.timings_of(db, user, build_id)
    none => access.timing_ids(db, user)
  }

  var grouped = Map<(SetupId, BuildId), List<Micros>>()
  for at, id in ids {
    invariant every setup_id: SetupId {
      every build_id: BuildId {
        (grouped.get((setup_id, build_id)) else []) == counted(log[..at], setup_id, build_id)
      }
    }

    invariant every (_, it) in log[..at] {
      it.withdrawn_by is not none or grouped.has((it.setup_id, it.build_id))
    }

    timing = db.timings_for(user).get(id) else never
    if timing.is_withdrawn() { continue }
    grouped.get_or_insert((timing.setup_id, timing.build_id), []).push(timing.micros)
  }

  grouped.map((key, values) => Sample { setup_id: key.0, build_id: key.1, values })
}

spec fn log_of(db: State, only: BuildId?) -> List<(TimingId, Timing)> {
  build_id = only else return db.saved_timings()
  db.saved_timings().filter(((_, it)) => it.build_id == build_id)
}

proof fn own_timings_suffice(log: [(TimingId, Timing)], setup_id: SetupId, build_id: BuildId) {
  claim counted(log.filter(((_, it)) => it.build_id == build_id), setup_id, build_id)
    == counted(log, setup_id, build_id)

  if log.size > 0 { own_timings_suffice(log[..log.size - 1], setup_id, build_id) }
}
