// What the server saves. rules.stet has the rules that every change has to keep.
import unicode
import server/backend { User }
import server/members
import server/saved_state { Tx }
import server/store
import ../share/micros { Micros }
import ../share/spelling
import ../share/values { BuildId, Description, MachineId, Name, Note, SetupId, TimingId }
import ./roles { Role }

part rules

pub type UserName = Text
  where not it.is_blank() and it.char_count() <= 100, "Enter a name of up to 100 characters."

// Earlier releases let accounts share a name, so `rules` keeps one from being given twice.
pub data NameIndexes { name: store.Index<Text> }

pub NameIndexes is store.Indexes<Text, UserName> {
  fn add_keys(edit self, _id: Text, name: UserName) { @name.add(spelling.key_of(name)) }
}

pub data SenderIndexes { sender: store.Index<Text> }

pub SenderIndexes is store.Indexes<Text, Text> {
  fn add_keys(edit self, _invitee_id: Text, sender_id: Text) { @sender.add(sender_id) }
}

pub data Machine { name: Name, is_retired: Bool = false }

// Earlier releases saved names that differ only in their spacing, and the store wouldn't open on
// those if `name` were unique. So `rules` keeps a name from being given twice, here and for builds.
pub data MachineIndexes { name: store.Index<Text>, spaced_name: store.Index<Text> }

pub MachineIndexes is store.Indexes<MachineId, Machine> {
  fn add_keys(edit self, _id: MachineId, machine: Machine) {
    @name.add(spelling.key_of(machine.name))
    @spaced_name.add_unique(unicode.name_key(machine.name))
  }
}

// `number` counts a machine's setups from 1. The one with the highest number is how it's set up
// now.
pub data Setup {
  machine_id: MachineId,
  number: Int,
  description: Description,
  keeper_id: Text,
  started_at: Moment,
}

pub data SetupIndexes { machine: store.Index<MachineId> }

pub SetupIndexes is store.Indexes<SetupId, Setup> {
  fn add_keys(edit self, _id: SetupId, setup: Setup) { @machine.add(setup.machine_id) }
}

pub data Build { name: Name, note: Note, author_id: Text, added_at: Moment }

pub data BuildIndexes { name: store.Index<Text>, spaced_name: store.Index<Text> }

pub BuildIndexes is store.Indexes<BuildId, Build> {
  fn add_keys(edit self, _id: BuildId, build: Build) {
    @name.add(spelling.key_of(build.name))
    @spaced_name.add_unique(unicode.name_key(build.name))
  }
}

pub data Timing {
  build_id: BuildId,
  setup_id: SetupId,
  micros: Micros,
  note: Note,
  author_id: Text,
  recorded_at: Moment,
  withdrawn_by: Text? = none,  // a user's id
}

pub fn Timing.is_withdrawn(self) -> Bool { @withdrawn_by is not none }

pub data TimingIndexes { build: store.Index<BuildId> }

pub TimingIndexes is store.Indexes<TimingId, Timing> {
  fn add_keys(edit self, _id: TimingId, timing: Timing) { @build.add(timing.build_id) }
}

pub type Timings = store.Table<TimingId, Timing, store.InMemory, TimingIndexes>

pub type State {
  // By user id. Others are shown these, and not email addresses.
  pub names: store.Table<Text, UserName, store.InMemory, NameIndexes> = store.Table(),

  // By user id, the keeper who last invited them, whether or not they've accepted. Earlier releases
  // didn't save this.
  pub senders: store.Table<Text, Text, store.InMemory, SenderIndexes> = store.Table(),
  pub machines: store.Table<MachineId, Machine, store.InMemory, MachineIndexes> = store.Table(),
  pub setups: store.Table<SetupId, Setup, store.InMemory, SetupIndexes> = store.Table(),
  pub builds: store.Table<BuildId, Build, store.InMemory, BuildIndexes> = store.Table(),

  // These are the firm's secret, so other modules can only read them through `timings_for`.
  timings: Timings = store.Table(),
}

pub State is store.Tables

// Only signing in makes a User, so an export that's open to visitors can't show them a timing.
pub fn State.timings_for(self, _user: User) -> read Timings {
  from self

  @timings
}

// Withdrawn timings count here too.
pub fn is_measured_by_others(timings: Timings, build_id: BuildId, author_id: Str) -> Bool {
  claim result == (any id: TimingId {
    timings.row(id) is some(timing)
      and timing.build_id == build_id
      and timing.author_id != author_id
  })

  for row in timings.all_with_key(it => it.build, build_id) {
    if row.read(timing => timing.author_id != author_id) { return true }
  }

  false
}

// These are for claims, which never run, and so can't show anyone a timing.
pub spec fn State.timing(self, id: TimingId) -> Timing? { @timings.row(id) }
pub spec fn State.saved_timings(self) -> List<(TimingId, Timing)> { @timings.entries() }

// Whether the timings that follow those of `before` have just these values.
pub spec fn State.has_added(self, before: State, values: [Micros]) -> Bool {
  count = before.timings.count_in(:all)
  @timings.count_in(:all) == count + values.size and every id: TimingId {
    if count < Int(id) <= count + values.size { @timing(id)?.micros == values[Int(id) - count - 1] }
  }
}

pub fn State.add_timing(edit self, take timing: Timing) {
  @timings.insert(TimingId(@timings.size() + 1), timing)
}

pub fn State.put_timing(edit self, id: TimingId, take timing: Timing) { @timings.put(id, timing) }

pub const database = saved_state.Database<State>.new()

// Users sign in with an email address that they've shown is theirs. Their session is in a cookie.
pub const store_options: saved_state.Options = saved_state.Options {
  members: members.Options {
    token_transport: :cookie,
    names: :confirmed_emails,
    top_role: Role.keeper.rank(),  // This lets one keeper disable another who has left.
  },
}

pub State is saved_state.Stored {
  keeps_members = true
  keeps_jobs = true
  staff_role = Role.keeper.rank()

  // Each table's rules are in rules.stet.
  fn rules(before: State, after: State, edit tx: Tx) {
    // A new table won't compile until it's listed here.
    State { names: _, senders: _, machines: _, setups: _, builds: _, timings: _ } = after

    name_rules(before, after, edit tx)
    sender_rules(before, after, edit tx)
    machine_rules(before, after, edit tx)
    setup_rules(before, after, edit tx)
    build_rules(before, after, edit tx)
    timing_rules(before, after, edit tx)

    // Only a function with such a line passes its helpers' on to its own callers, which here are
    // the mutations. Without it, the prover would ask that the rules hold for any two States.
    proved require true
  }

  // These are proved too, and a release tests them on the rows that it starts with.
  fn invariants(before: State, after: State, edit checks: saved_state.Checks) {
    State { machines, setups, builds, timings, .. } = after

    has_machine = setups.all_new_values(
      before.setups,
      setup => setup.machine_id,
      id => machines.has(id),
    ) and machines.all_changes(before.machines, (id, _, _) => machines.has(id))
    kept_has_machine = checks.keeps_rule("a setup's machine exists", has_machine)
    proved require kept_has_machine

    // `rules` keeps a setup or a build from being removed afterward.
    has_subject = timings.all_new_values(
      before.timings,
      timing => timing.setup_id,
      id => setups.has(id),
    ) and timings.all_new_values(before.timings, timing => timing.build_id, id => builds.has(id))
    kept_has_subject = checks.keeps_rule("a timing's setup and build exist", has_subject)
    proved require kept_has_subject
  }
}
