// The log of every timing, including those that are withdrawn.
import calls
import fields
import text_search
import extra/data_table { Query, ServerPage }
import server/backend { User }
import ../share/micros { Micros }
import ../share/values { BuildId, MachineId, TimingId }
import ./access
import ./account
import ./setups
import ./state { State, Timing }

// That's more than all of a row's text.
const max_search_chars = 600

// That's room for a filter of some 400 builds.
const max_choice_bytes = 4096

pub type Standing = counted | withdrawn

pub data Entry {
  key id: TimingId,
  build_id: BuildId,
  build: Text,
  machine_id: MachineId,
  setup: Text,
  micros: Micros,
  note: Text,
  author: Text,
  recorded_at: Moment,
  standing: Standing,
  withdrawn_by: Text?,
  may_change: Bool,
}

pub Entry is fields.Fields

export query page(user: User, db: State, query: Query) -> ServerPage<Entry> {
  check_size(query)
  var found = matching(db, user, query)

  // There's no sorting by value, which would rank timings from different setups.
  if query.order("-recorded_at").is_descending { found.reverse() }
  ids = query.page_of(found)
  ServerPage { rows: ids.rows.map(id => entry_for(db, user, id)), total: ids.total, query }
}

// Reading a query takes time that grows with the square of its size.
fn check_size(query: Query) {
  if query.search.char_count() > max_search_chars {
    fail calls.invalid("Search for at most {max_search_chars} characters.")
  }

  if query.filter.size + query.sort.size > max_choice_bytes {
    fail calls.invalid("Choose fewer filters.")
  }
}

// The oldest is first.
fn matching(db: State, user: User, query: Query) -> List<TimingId> {
  (words, standings) = (query.search_words(), Set.of(query.filter_values("standing")))
  build_ids = Set.of(query.filter_values("build"))
  var found = List<TimingId>(), searched: Timing? = none, has_words = true
  for id in access.timing_ids(db, user) {
    timing = access.timing(db, user, id)
    if build_ids.size > 0 and not build_ids.has("{timing.build_id}") { continue }
    if standings.size > 0 and not standings.has(standing_of(timing).name) { continue }

    // Timings that were saved together differ only in their values, so one search does for all.
    if not words.is_empty()
        and searched.map(it => Timing { ..it, micros: timing.micros }) != timing {
      text = entry_for(db, user, id).folded_text()
      has_words = words.all(word => text.contains(word))
      searched = timing
    }

    if has_words { found.push(id) }
  }

  found
}

fn Entry.folded_text(self) -> Text { text_search.fold("{@build} {@setup} {@author} {@note}") }

fn standing_of(timing: Timing) -> Standing {
  if timing.is_withdrawn() { :withdrawn } else { :counted }
}

fn entry_for(db: State, user: User, id: TimingId) -> Entry {
  timing = access.timing(db, user, id)
  setup = setups.shown(db, user, timing.setup_id)
  Entry {
    id,
    build_id: timing.build_id,
    build: access.build(db, user, timing.build_id).name,
    machine_id: setup.machine_id,
    setup: setup.label,
    micros: timing.micros,
    note: timing.note,
    author: account.name_of(db, timing.author_id),
    recorded_at: timing.recorded_at,
    standing: standing_of(timing),
    withdrawn_by: timing.withdrawn_by.map(person_id => account.name_of(db, person_id)),
    may_change: access.may_change_timing(user.id, user.role, timing),
  }
}
