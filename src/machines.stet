// The lab's test machines.
import calls { Edit }
import unicode
import server/backend { Staff, Tx, User }
import ../share/spelling
import ../share/values { Description, MachineId, Name }
import ./access
import ./naming
import ./setups { ShownSetup }
import ./state { Machine, State }

// The newest setup is first.
pub data ShownMachine { key id: MachineId, name: Name, is_retired: Bool, setups: List<ShownSetup> }

fn shown(db: State, user: User, id: MachineId) -> ShownMachine {
  Machine { name, is_retired } = access.machine(db, user, id)
  history = access.setups_of(db, user, id).reversed().map(setup => setups.shown(db, user, setup))
  ShownMachine { id, name, is_retired, setups: history }
}

export query list(user: User, db: State) -> List<ShownMachine> {
  machines = access.machine_ids(db, user).map(id => shown(db, user, id))
  machines.sorted_by(machine => (machine.is_retired, unicode.name_key(machine.name)))
}

export query one(user: User, db: State, id: MachineId) -> ShownMachine { shown(db, user, id) }

// A machine begins with its first setup, so it's never without one.
export mutation add(
  _keeper: Staff,
  edit db: State,
  edit tx: Tx,
  name: Name,
  description: Description,
) -> MachineId {
  id = MachineId(db.machines.size() + 1)
  check_name(db, id, name)
  db.machines.insert(id, Machine { name })
  _ = setups.begin(edit db, tx, id, description)
  id
}

export mutation rename(keeper: Staff, edit db: State, id: MachineId, name: Edit<Name>) -> Name {
  var machine = access.machine(db, User.of_staff(keeper), id)
  machine.name = name.over(machine.name)
  check_name(db, id, machine.name)
  db.machines.put(id, machine)
  machine.name
}

// A retired machine's timings still count, but nobody is advised to measure on it.
export mutation set_retired(keeper: Staff, edit db: State, id: MachineId, is_retired: Bool) {
  machine = access.machine(db, User.of_staff(keeper), id)
  db.machines.put(id, Machine { ..machine, is_retired })
}

fn check_name(db: State, id: MachineId, name: Str) {
  holders = db.machines.all_with_key(it => it.name, spelling.key_of(name)).values()
  naming.check_free("machine", name, db.machines.get(id)?.name, holders.map(it => Text(it.name)))
}
