// Who may see and do what. Everyone who is signed in may read the whole lab, so each of these reads
// takes a User, which only signing in can make. What's for keepers alone takes a Staff.
import calls
import server/backend { Tx, User }
import ../share/values { BuildId, MachineId, SetupId, TimingId }
import ./roles
import ./state { Build, Machine, Setup, State, Timing }

pub fn is_keeper(user: User) -> Bool { roles.with_rank(user.role) is :keeper }

// The page is sent this answer too, so it offers just what the server would allow.
pub fn may_change(user_id: Str, rank: Int, author_id: Str) -> Bool {
  user_id == author_id or roles.with_rank(rank) is :keeper
}

// ## Machines and setups
// Each list of ids has the oldest first.

pub fn machine_ids(db: State, _user: User) -> List<MachineId> { db.machines.all().keys() }

pub fn machine(db: State, _user: User, id: MachineId) -> Machine {
  db.machines.get(id) else fail calls.not_found("There's no such machine.")
}

pub fn setups_of(db: State, _user: User, id: MachineId) -> List<SetupId> {
  claim every setup_id in result { db.setups.row(setup_id)?.machine_id == id }
  claim every setup_id: SetupId {
    if db.setups.row(setup_id)?.machine_id == id { result.has(setup_id) }
  }

  db.setups.all_with_key(it => it.machine, id).keys()
}

pub fn setup(db: State, _user: User, id: SetupId) -> Setup {
  db.setups.get(id) else fail calls.not_found("There's no such setup.")
}

// ## Builds

pub fn build_ids(db: State, _user: User) -> List<BuildId> { db.builds.all().keys() }

pub fn build(db: State, _user: User, id: BuildId) -> Build {
  db.builds.get(id) else fail calls.not_found("There's no such build.")
}

pub fn build_to_edit(db: State, user: User, tx: Tx, id: BuildId) -> Build {
  saved = build(db, user, id)
  if not may_change(tx.user_id, tx.role, saved.author_id) {
    fail calls.forbidden("Only a keeper, or whoever added this build, can edit it.")
  }

  saved
}

pub fn may_rename(db: State, user: User, user_id: Str, rank: Int, id: BuildId) -> Bool {
  author_id = build(db, user, id).author_id
  roles.with_rank(rank) is :keeper
    or (user_id == author_id
      and not state.is_measured_by_others(db.timings_for(user), id, author_id))
}

// ## Timings

// A copy of every timing may not fit in a request's memory, so they're read one at a time.
pub fn timing_ids(db: State, user: User) -> List<TimingId> { db.timings_for(user).all().keys() }

pub fn timings_of(db: State, user: User, id: BuildId) -> List<TimingId> {
  claim result == db.saved_timings().filter(((_, it)) => it.build_id == id).map(((key, _)) => key)

  found = db.timings_for(user).all_with_key(it => it.build, id).keys()
  spec own = db.saved_timings().filter(((_, it)) => it.build_id == id).map(((key, _)) => key)
  prove every key in found { own.has(key) }
  prove every key in own { found.has(key) }
  proof same_members_sorted(found, own, (a, b) => a < b)
  found
}

pub fn timing(db: State, user: User, id: TimingId) -> Timing {
  db.timings_for(user).get(id) else fail calls.not_found("There's no such timing.")
}

// Whether they may withdraw it if it counts, or restore it if it doesn't.
pub fn may_change_timing(user_id: Str, rank: Int, saved: Timing) -> Bool {
  may_change(user_id, rank, saved.author_id)
    and (saved.withdrawn_by is none
      or saved.withdrawn_by == user_id
      or roles.with_rank(rank) is :keeper)
}

pub fn timing_to_change(db: State, user: User, tx: Tx, id: TimingId, is_withdrawn: Bool) -> Timing {
  saved = timing(db, user, id)
  if not may_change(tx.user_id, tx.role, saved.author_id) {
    fail calls.forbidden("Only a keeper, or whoever recorded it, can withdraw or restore a timing.")
  }

  if not is_withdrawn and not may_change_timing(tx.user_id, tx.role, saved) {
    fail calls.forbidden("Someone else withdrew this timing, so only a keeper can restore it.")
  }

  saved
}
