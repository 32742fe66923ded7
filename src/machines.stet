// The lab's test machines.
import calls
import unicode
import server/backend { Staff, User }
import ../share/values { MachineId, Name }
import ./access
import ./state { State }

pub data ListedMachine { key id: MachineId, name: Text }

export query list(user: User, db: State) -> List<ListedMachine> {
  access.machines(db, user).map(((id, machine)) => ListedMachine { id, name: machine.name })
}

export mutation add(_keeper: Staff, edit db: State, name: Name) -> MachineId {
  id = MachineId(db.machines.size() + 1)
  check_name_is_free(db, id, name)
  db.machines.insert(id, state.Machine { name })
  id
}

fn check_name_is_free(db: State, id: MachineId, name: Str) {
  (holder_id, holder) = db.machines.find(it => it.name, unicode.name_key(name)) else return
  if holder_id != id {
    fail calls.invalid("There's already a machine called {holder.name}.", field: "name")
  }
}
