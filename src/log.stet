// The log of every timing, including those that are withdrawn.
import fields
import text_search
import extra/data_table { Query, ServerPage }
import server/backend { User }
import ../share/micros { Micros }
import ../share/values { BuildId, MachineId, TimingId }
import ./access
import ./account
import ./setups
import ./state { State, Timing }

pub type Standing = counted | withdrawn

pub data Entry {
  key id: TimingId,
  build_id: BuildId,
  build: Text,
  machine_id: MachineId,
  setup: Text,
  micros: Micros,
  note: Text,
  author: Text,
  recorded_at: Moment,
  standing: Standing,
  withdrawn_by: Text?,
  may_change: Bool,
}

pub Entry is fields.Fields

export query page(user: User, db: State, query: Query) -> ServerPage<Entry> {
  var found = matching(db, user, query)

  // There's no sorting by value, which would rank timings from different setups.
  if query.order("-recorded_at").is_descending { found.reverse() }
  ids = query.page_of(found)
  ServerPage { rows: ids.rows.map(id => entry_for(db, user, id)), total: ids.total, query }
}

// The oldest is first.
fn matching(db: State, user: User, query: Query) -> List<TimingId> {
  (words, standings) = (query.search_words(), query.filter_values("standing"))
  build_ids = query.filter_values("build")
  access.timing_ids(db, user).filter(id => {
    entry = entry_for(db, user, id)
    (build_ids.is_empty() or build_ids.has("{entry.build_id}"))
      and (standings.is_empty() or standings.has(entry.standing.name))
      and words.all(word => entry.mentions(word))
  })
}

fn Entry.mentions(self, word: Str) -> Bool {
  text_search.contains("{@build} {@setup} {@author} {@note}", word)
}

fn entry_for(db: State, user: User, id: TimingId) -> Entry {
  timing = access.timing(db, user, id)
  setup = setups.shown(db, user, timing.setup_id)
  Entry {
    id,
    build_id: timing.build_id,
    build: access.build(db, user, timing.build_id).name,
    machine_id: setup.machine_id,
    setup: setup.label,
    micros: timing.micros,
    note: timing.note,
    author: account.name_of(db, timing.author_id),
    recorded_at: timing.recorded_at,
    standing: if timing.is_withdrawn() { :withdrawn } else { :counted },
    withdrawn_by: timing.withdrawn_by.map(person_id => account.name_of(db, person_id)),
    may_change: access.may_change(user.id, user.role, timing.author_id),
  }
}
