// The log of every timing, including those that are withdrawn.
import fields
import text_search
import extra/data_table { Query, ServerPage }
import server/backend { User }
import ../share/micros { Micros }
import ../share/values { BuildId, MachineId, TimingId }
import ./access
import ./account
import ./setups
import ./state { State, Timing }

pub type Standing = counted | withdrawn

pub data Entry {
  key id: TimingId,
  build_id: BuildId,
  build: Text,
  machine_id: MachineId,
  setup: Text,
  micros: Micros,
  note: Text,
  author: Text,
  recorded_at: Moment,
  standing: Standing,
  withdrawn_by: Text?,
  may_change: Bool,
}

pub Entry is fields.Fields

export query page(user: User, db: State, query: Query) -> ServerPage<Entry> {
  (words, standings) = (query.search_words(), query.filter_values("standing"))
  build_ids = query.filter_values("build")
  var found = entries(db, user)
  found.retain(entry => build_ids.is_empty() or build_ids.has("{entry.build_id}"))
  found.retain(entry => standings.is_empty() or standings.has(entry.standing.name))
  found.retain(entry => words.all(word => entry.mentions(word)))

  // There's no sorting by value, which would rank timings from different setups.
  if query.order("-recorded_at").is_descending { found.reverse() }
  query.page_of(found)
}

fn Entry.mentions(self, word: Str) -> Bool {
  text_search.contains("{@build} {@setup} {@author} {@note}", word)
}

// The oldest is first.
fn entries(db: State, user: User) -> List<Entry> {
  access.timings(db, user).map(((id, timing)) => entry_for(db, user, id, timing))
}

fn entry_for(db: State, user: User, id: TimingId, timing: Timing) -> Entry {
  setup = setups.shown(db, user, timing.setup_id)
  Entry {
    id,
    build_id: timing.build_id,
    build: access.build(db, user, timing.build_id).name,
    machine_id: setup.machine_id,
    setup: setup.label,
    micros: timing.micros,
    note: timing.note,
    author: account.name_of(db, timing.author_id),
    recorded_at: timing.recorded_at,
    standing: if timing.is_withdrawn() { :withdrawn } else { :counted },
    withdrawn_by: timing.withdrawn_by.map(person_id => account.name_of(db, person_id)),
    may_change: access.may_change(user.id, user.role, timing.author_id),
  }
}
