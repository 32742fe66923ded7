// Recording timings, and withdrawing those that are wrong.
import calls
import server/backend { Tx, User }
import ../share/micros
import ../share/values { BuildId, Name, Note, SetupId, TimingId }
import ./access
import ./builds
import ./state { State, Timing }

// `build` is a name, and is added if it's new. `timings` is one or more values, as they were typed.
// The setup is the one that the author selected, whether or not it has since been replaced.
export mutation record(
  user: User,
  edit db: State,
  edit tx: Tx,
  setup_id: SetupId,
  build: Name,
  timings: Text,
  note: Note,
) -> BuildId {
  values = micros.read_all(timings) catch e { fail calls.invalid(e.message, field: "timings") }
  _ = access.setup(db, user, setup_id)
  build_id = builds.find_or_add(edit db, tx, build)
  for value in values {
    db.add_timing(Timing {
      build_id,
      setup_id,
      micros: value,
      note,
      author_id: tx.user_id,
      recorded_at: tx.now,
    })
  }

  build_id
}

// A timing's figures never change, so its id says all that the caller saw.
export mutation set_withdrawn(
  user: User,
  edit db: State,
  edit tx: Tx,
  id: TimingId,
  is_withdrawn: Bool,
) {
  var timing = access.timing_to_change(db, user, tx, id)
  if timing.is_withdrawn() == is_withdrawn { return }
  timing.withdrawn_by = if is_withdrawn { tx.user_id } else { none }
  db.put_timing(id, timing)
}
