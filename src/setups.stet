// A setup is a stretch of a machine's life in which nothing about it changed, so that its timings
// can be compared with each other.
import calls { Edit, Seen }
import server/backend { Staff, Tx, User }
import ../share/values { Description, MachineId, SetupId }
import ./access
import ./account
import ./state { Setup, State }

// A retired machine's last setup is `retired`. Only a current setup can still be measured on.
pub type SetupStatus = current | replaced | retired

pub data ShownSetup {
  key id: SetupId,
  machine_id: MachineId,
  label: Text,
  description: Description,
  status: SetupStatus,
  started_at: Moment,
  keeper: Text,
}

pub fn shown(db: State, user: User, id: SetupId) -> ShownSetup {
  setup = access.setup(db, user, id)
  machine = access.machine(db, user, setup.machine_id)
  is_last = setup.number == count(db, setup.machine_id)
  ShownSetup {
    id,
    machine_id: setup.machine_id,
    label: "{machine.name} #{setup.number}",
    description: setup.description,
    status: status_of(is_last, machine.is_retired),
    started_at: setup.started_at,
    keeper: account.name_of(db, setup.keeper_id),
  }
}

table status_of(is_last: Bool, is_retired: Bool) -> SetupStatus {
  false | _     => :replaced
  true  | true  => :retired
  true  | false => :current
}

// The setups that can be measured on today, with the newest first.
pub fn in_use(db: State, user: User) -> List<SetupId> {
  claim every id in result { can_measure_on(db, id) }
  claim every id: SetupId {
    if can_measure_on(db, id) { result.has(id) }
  }

  found = access.machine_ids(db, user).filter_map(id => in_use_on(db, user, id))
  prove every id: SetupId {
    if can_measure_on(db, id) { found.has(id) }
  }

  found.sorted().reversed()
}

fn in_use_on(db: State, user: User, machine_id: MachineId) -> SetupId? {
  claim if result is some(id) { can_measure_on(db, id) }
  claim every id: SetupId {
    if can_measure_on(db, id) and db.setups.row(id)?.machine_id == machine_id { result == id }
  }

  if db.machines.get(machine_id)?.is_retired != false { return none }
  access.setups_of(db, user, machine_id).max()
}

// Whether it's the latest setup of a machine that isn't retired.
pub spec fn can_measure_on(db: State, id: SetupId) -> Bool {
  setup = db.setups.row(id) else return false
  db.machines.row(setup.machine_id)?.is_retired == false and every other: SetupId {
    if db.setups.row(other)?.machine_id == setup.machine_id { other <= id }
  }
}

fn count(db: State, machine_id: MachineId) -> Int {
  db.setups.count_by(it => it.machine, machine_id)
}

// `replaced` is the machine's setup as the keeper saw it. So if two keepers record the same change,
// the second is told, and the machine's timings aren't split twice.
export mutation start(
  keeper: Staff,
  edit db: State,
  edit tx: Tx,
  replaced: Seen<ShownSetup>,
  description: Description,
) -> SetupId {
  saved = shown(db, User.of_staff(keeper), replaced.value.id)
  replaced.check_unchanged(
    saved,
    message: "This machine has changed since you saw it. Check that the change isn't recorded already.",
  )
  if saved.status is not :current { fail calls.invalid("{saved.label} is no longer in use.") }
  begin(edit db, tx, saved.machine_id, description)
}

pub fn begin(edit db: State, tx: Tx, machine_id: MachineId, description: Description) -> SetupId {
  id = SetupId(Int(db.setups.all().keys().max() else SetupId(0)) + 1)
  number = count(db, machine_id) + 1
  db.setups.insert(id, Setup {
    machine_id,
    number,
    description,
    keeper_id: tx.user_id,
    started_at: tx.now,
  })

  id
}

// This is for a mistake in the words. A change to the machine is a new setup.
export mutation correct(
  keeper: Staff,
  edit db: State,
  id: SetupId,
  description: Edit<Description>,
) -> Description {
  var setup = access.setup(db, User.of_staff(keeper), id)
  setup.description = description.over(setup.description)
  db.setups.put(id, setup)
  setup.description
}
