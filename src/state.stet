// What the server saves, and the rules that every change has to follow.
import unicode
import server/backend { User }
import server/members
import server/saved_state { Tx }
import server/store
import ../share/micros { Micros }
import ../share/spelling
import ../share/values { BuildId, Description, MachineId, Name, Note, SetupId, TimingId }
import ./roles { Role }

pub type UserName = Text
  where not it.is_blank() and it.char_count() <= 100, "Enter a name of up to 100 characters."

// Earlier releases let accounts share a name, so `rules` keeps one from being given twice.
pub data NameIndexes { name: store.Index<Text> }

pub NameIndexes is store.Indexes<Text, UserName> {
  fn add_keys(edit self, _id: Text, name: UserName) { @name.add(spelling.key_of(name)) }
}

pub data SenderIndexes { sender: store.Index<Text> }

pub SenderIndexes is store.Indexes<Text, Text> {
  fn add_keys(edit self, _invitee_id: Text, sender_id: Text) { @sender.add(sender_id) }
}

pub data Machine { name: Name, is_retired: Bool = false }

// Earlier releases saved names that differ only in their spacing, and the store wouldn't open on
// those if `name` were unique. So `rules` keeps a name from being given twice, here and for builds.
pub data MachineIndexes { name: store.Index<Text>, spaced_name: store.Index<Text> }

pub MachineIndexes is store.Indexes<MachineId, Machine> {
  fn add_keys(edit self, _id: MachineId, machine: Machine) {
    @name.add(spelling.key_of(machine.name))
    @spaced_name.add_unique(unicode.name_key(machine.name))
  }
}

// `number` counts a machine's setups from 1. The one with the highest number is how it's set up
// now.
pub data Setup {
  machine_id: MachineId,
  number: Int,
  description: Description,
  keeper_id: Text,
  started_at: Moment,
}

pub data SetupIndexes { machine: store.Index<MachineId> }

pub SetupIndexes is store.Indexes<SetupId, Setup> {
  fn add_keys(edit self, _id: SetupId, setup: Setup) { @machine.add(setup.machine_id) }
}

pub data Build { name: Name, note: Note, author_id: Text, added_at: Moment }

pub data BuildIndexes { name: store.Index<Text>, spaced_name: store.Index<Text> }

pub BuildIndexes is store.Indexes<BuildId, Build> {
  fn add_keys(edit self, _id: BuildId, build: Build) {
    @name.add(spelling.key_of(build.name))
    @spaced_name.add_unique(unicode.name_key(build.name))
  }
}

pub data Timing {
  build_id: BuildId,
  setup_id: SetupId,
  micros: Micros,
  note: Note,
  author_id: Text,
  recorded_at: Moment,
  withdrawn_by: Text? = none,  // a user's id
}

pub fn Timing.is_withdrawn(self) -> Bool { @withdrawn_by is not none }

pub data TimingIndexes { build: store.Index<BuildId> }

pub TimingIndexes is store.Indexes<TimingId, Timing> {
  fn add_keys(edit self, _id: TimingId, timing: Timing) { @build.add(timing.build_id) }
}

pub type Timings = store.Table<TimingId, Timing, store.InMemory, TimingIndexes>

pub type State {
  // By user id. Others are shown these, and not email addresses.
  pub names: store.Table<Text, UserName, store.InMemory, NameIndexes> = store.Table(),

  // By user id, the keeper who last invited them, whether or not they've accepted. Earlier releases
  // didn't save this.
  pub senders: store.Table<Text, Text, store.InMemory, SenderIndexes> = store.Table(),
  pub machines: store.Table<MachineId, Machine, store.InMemory, MachineIndexes> = store.Table(),
  pub setups: store.Table<SetupId, Setup, store.InMemory, SetupIndexes> = store.Table(),
  pub builds: store.Table<BuildId, Build, store.InMemory, BuildIndexes> = store.Table(),

  // These are the firm's secret, so other modules can only read them through `timings_for`.
  timings: Timings = store.Table(),
}

pub State is store.Tables

// Only signing in makes a User, so an export that's open to visitors can't show them a timing.
pub fn State.timings_for(self, _user: User) -> read Timings {
  from self

  @timings
}

// Withdrawn timings count here too.
pub fn is_measured_by_others(timings: Timings, build_id: BuildId, author_id: Str) -> Bool {
  claim result == (any id: TimingId {
    timings.row(id) is some(timing)
      and timing.build_id == build_id
      and timing.author_id != author_id
  })

  for row in timings.all_with_key(it => it.build, build_id) {
    if row.read(timing => timing.author_id != author_id) { return true }
  }

  false
}

// These are for claims, which never run, and so can't show anyone a timing.
pub spec fn State.timing(self, id: TimingId) -> Timing? { @timings.row(id) }
pub spec fn State.saved_timings(self) -> List<(TimingId, Timing)> { @timings.entries() }

// Whether the timings that follow those of `before` have just these values.
pub spec fn State.has_added(self, before: State, values: [Micros]) -> Bool {
  count = before.timings.count_in(:all)
  @timings.count_in(:all) == count + values.size and every id: TimingId {
    if count < Int(id) <= count + values.size { @timing(id)?.micros == values[Int(id) - count - 1] }
  }
}

pub fn State.add_timing(edit self, take timing: Timing) {
  @timings.insert(TimingId(@timings.size() + 1), timing)
}

pub fn State.put_timing(edit self, id: TimingId, take timing: Timing) { @timings.put(id, timing) }

pub const database = saved_state.Database<State>.new()

// Users sign in with an email address that they've shown is theirs. Their session is in a cookie.
pub const store_options: saved_state.Options = saved_state.Options {
  members: members.Options {
    token_transport: :cookie,
    names: :confirmed_emails,
    top_role: Role.keeper.rank(),  // This lets one keeper disable another who has left.
  },
}

pub State is saved_state.Stored {
  keeps_members = true
  keeps_jobs = true
  staff_role = Role.keeper.rank()

  // These are tested after every change, and proved for every mutation.
  fn rules(before: State, after: State, edit tx: Tx) {
    State { names, senders, machines, setups, builds, timings } = after
    is_keeper = tx.role >= Role.keeper.rank()

    only_own_name = names.all_changes(before.names, (id, _, _) => id == tx.user_id)
    kept_names = tx.keeps_rule("only a keeper sets someone else's name", is_keeper or only_own_name)
    proved require kept_names

    people_differ = names.all_new_values(
      before.names,
      name => spelling.key_of(name),
      key => not key.is_empty() and names.count_by(it => it.name, key) <= 1,
    )
    kept_people = tx.keeps_rule("a person is given a name that shows and is free", people_differ)
    proved require kept_people

    own_invitations = senders.all_changes(before.senders, (_, _, sender_id) => {
      is_keeper and (sender_id is none or sender_id == tx.user_id)
    })

    kept_senders =
      tx.keeps_rule("an invitation is in the name of the keeper who sent it", own_invitations)
    proved require kept_senders

    same_machines = machines.all_changes(before.machines, (_, _, _) => false)
    kept_machines = tx.keeps_rule("only a keeper changes a machine", is_keeper or same_machines)
    proved require kept_machines

    machines_differ = machines.all_new_values(
      before.machines,
      machine => spelling.key_of(machine.name),
      name => machines.count_by(it => it.name, name) <= 1,
    )
    kept_machine_names = tx.keeps_rule("a machine isn't given another's name", machines_differ)
    proved require kept_machine_names

    same_setups = setups.all_changes(before.setups, (_, _, _) => false)
    kept_setups =
      tx.keeps_rule("only a keeper starts or corrects a setup", is_keeper or same_setups)
    proved require kept_setups

    setups_stay = setups.all_changes(before.setups, (_, old_setup, new_setup) => {
      saved = new_setup else return false
      earlier = old_setup else return saved.keeper_id == tx.user_id
      saved == Setup { ..earlier, description: saved.description }
    })

    kept_history = tx.keeps_rule(
      "a setup is in its keeper's name, and only its description changes",
      setups_stay,
    )
    proved require kept_history

    on_working_machine = setups.all_new_values(
      before.setups,
      setup => setup.machine_id,
      id => before.machines.get(id)?.is_retired != true and machines.get(id)?.is_retired != true,
    )
    kept_retired = tx.keeps_rule("a retired machine gets no new setup", on_working_machine)
    proved require kept_retired

    numbered_in_turn = setups.all_new_values(
      before.setups,
      setup => (setup.machine_id, setup.number),
      ((id, number)) => {
        number == before.setups.count_by(it => it.machine, id) + 1
          and setups.count_by(it => it.machine, id) <= number
      },
    )
    kept_numbers = tx.keeps_rule("a machine's setups are numbered 1, 2, 3", numbered_in_turn)
    proved require kept_numbers

    own_builds = builds.all_changes(before.builds, (_, old_build, new_build) => {
      author_id = old_build?.author_id else tx.user_id
      new_build?.author_id == author_id and (is_keeper or author_id == tx.user_id)
    })

    kept_builds = tx.keeps_rule(
      "a build is in its author's name, and only they or a keeper edit it",
      own_builds,
    )
    proved require kept_builds

    measured_names_stay = builds.all_changes(before.builds, (id, old_build, new_build) => {
      earlier = old_build else return true
      is_keeper
        or new_build?.name == earlier.name
        or not is_measured_by_others(before.timings, id, earlier.author_id)
    })

    kept_measured =
      tx.keeps_rule("only a keeper renames a build that others have measured", measured_names_stay)
    proved require kept_measured

    builds_differ = builds.all_new_values(
      before.builds,
      build => spelling.key_of(build.name),
      name => builds.count_by(it => it.name, name) <= 1,
    )
    kept_build_names = tx.keeps_rule("a build isn't given another's name", builds_differ)
    proved require kept_build_names

    // A stricter `Name` would keep the store from opening on a row that an earlier release saved.
    names_show = machines.all_new_values(
      before.machines,
      machine => spelling.key_of(machine.name),
      name => not name.is_empty(),
    )
      and builds.all_new_values(
        before.builds,
        build => spelling.key_of(build.name),
        name => not name.is_empty(),
      )
    kept_showing = tx.keeps_rule("a machine or a build is given a name that shows", names_show)
    proved require kept_showing

    own_timings = timings.all_new_values(
      before.timings,
      timing => timing.author_id,
      id => id == tx.user_id,
    )
      and timings.all_old_rows(
        before.timings,
        timing => is_keeper or timing.author_id == tx.user_id,
      )
    kept_authors = tx.keeps_rule(
      "a timing is in its author's name, and only they or a keeper withdraw it",
      own_timings,
    )
    proved require kept_authors

    by_caller = timings.all_new_values(
      before.timings,
      timing => timing.withdrawn_by,
      id => id is none or id == tx.user_id,
    )
    kept_withdrawals = tx.keeps_rule("a timing is withdrawn in the caller's name", by_caller)
    proved require kept_withdrawals

    // An author who could put a withdrawal in their own name could then restore it.
    withdrawals_stand = timings.all_changes(before.timings, (_, old_timing, new_timing) => {
      earlier = old_timing else return true
      withdrawer = earlier.withdrawn_by else return true
      new_timing?.withdrawn_by is none and (is_keeper or withdrawer == earlier.author_id)
    })

    kept_standing = tx.keeps_rule(
      "a withdrawal isn't replaced, and only a keeper undoes one that isn't the author's",
      withdrawals_stand,
    )
    proved require kept_standing

    timings_stay = timings.all_changes(before.timings, (_, old_timing, new_timing) => {
      earlier = old_timing else return true
      new_timing is some(saved) and saved == Timing { ..earlier, withdrawn_by: saved.withdrawn_by }
    })

    kept_timings = tx.keeps_rule("a timing keeps its setup, its build and its value", timings_stay)
    proved require kept_timings

    // The order of chains rests on this.
    setup_ids_rise = setups.all_changes(before.setups, (id, old_setup, _) => {
      old_setup is not none or before.setups.all().keys().all(earlier => earlier < id)
    })

    build_ids_rise = builds.all_changes(before.builds, (id, old_build, _) => {
      old_build is not none or before.builds.all().keys().all(earlier => earlier < id)
    })

    kept_ids =
      tx.keeps_rule("a later setup or build gets a higher id", setup_ids_rise and build_ids_rise)
    proved require kept_ids
  }

  // These are proved too, and a release tests them on the rows that it starts with.
  fn invariants(before: State, after: State, edit checks: saved_state.Checks) {
    State { machines, setups, builds, timings, .. } = after

    has_machine = setups.all_new_values(
      before.setups,
      setup => setup.machine_id,
      id => machines.has(id),
    ) and machines.all_changes(before.machines, (id, _, _) => machines.has(id))
    kept_has_machine = checks.keeps_rule("a setup's machine exists", has_machine)
    proved require kept_has_machine

    // The rules above keep a setup or a build from being removed afterward.
    has_subject = timings.all_new_values(
      before.timings,
      timing => timing.setup_id,
      id => setups.has(id),
    ) and timings.all_new_values(before.timings, timing => timing.build_id, id => builds.has(id))
    kept_has_subject = checks.keeps_rule("a timing's setup and build exist", has_subject)
    proved require kept_has_subject
  }
}
