// Recording timings, and withdrawing those that are wrong.
import calls
import server/backend { Tx, User }
import ../share/micros
import ../share/spelling
import ../share/values { BuildId, Name, Note, SetupId, TimingId }
import ./access
import ./builds
import ./roles { Role }
import ./state { State, Timing }

// `build` is a name, and is added if it's new. `timings` is one or more values, as they were typed.
// The setup is the one that the author selected, whether or not it has since been replaced.
export mutation record(
  user: User,
  edit db: State,
  edit tx: Tx,
  setup_id: SetupId,
  build: Name,
  timings: Text,
  note: Note,
) -> BuildId {
  // Each timing that's added counts, and is on the selected setup, for the build that was named.
  claim if succeeds {
    every id: TimingId {
      if (old db).timing(id) is none and db.timing(id) is some(added) {
        added.setup_id == setup_id and added.build_id == result and added.withdrawn_by is none
      }
    }
  }

  claim if succeeds {
    db.builds.row(result) is some(named) and spelling.key_of(named.name) == spelling.key_of(build)
  }

  // One is added for each value that was typed, and no more.
  claim if succeeds { db.has_added(old db, micros.read_all(timings)) }

  // Any setup takes timings, even one that has been replaced or retired.
  claim if micros.read_all(timings) returns _ and old db.setups.has(setup_id) {
    succeeds
      or spelling.key_of(build).is_empty()
      or old db.builds.count_by(it => it.name, spelling.key_of(build)) > 1
  }

  values = micros.read_all(timings) catch e { fail calls.invalid(e.message, field: "timings") }
  _ = access.setup(db, user, setup_id)
  build_id = builds.find_or_add(edit db, tx, build)
  for value in values {
    db.add_timing(Timing {
      build_id,
      setup_id,
      micros: value,
      note,
      author_id: tx.user_id,
      recorded_at: tx.now,
    })
  }

  build_id
}

// A timing's figures never change, so its id says all that the caller saw.
export mutation set_withdrawn(
  user: User,
  edit db: State,
  edit tx: Tx,
  id: TimingId,
  is_withdrawn: Bool,
) {
  spec is_keeper = old tx.role >= Role.keeper.rank()
  claim succeeds
    == ((old db).timing(id) is some(saved)
      and (is_keeper or saved.author_id == old tx.user_id)
      and (is_keeper
        or is_withdrawn
        or saved.withdrawn_by is none
        or saved.withdrawn_by == saved.author_id))
  claim if succeeds {
    db.timing(id) is some(saved) and (saved.withdrawn_by is not none) == is_withdrawn
  }

  // Withdrawing it again changes nothing.
  claim if is_withdrawn and (old db).timing(id)?.withdrawn_by is not none {
    db.timing(id) == (old db).timing(id)
  }

  claim every other: TimingId { other == id or db.timing(other) == (old db).timing(other) }

  var timing = access.timing_to_change(db, user, tx, id, is_withdrawn)
  if timing.is_withdrawn() == is_withdrawn { return }
  timing.withdrawn_by = if is_withdrawn { tx.user_id } else { none }
  db.put_timing(id, timing)
}
