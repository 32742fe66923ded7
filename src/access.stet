// Who may see and do what. Everyone who is signed in may read the whole lab, so each of these reads
// takes a User, which only signing in can make. What's for keepers alone takes a Staff.
import calls
import server/backend { User }
import ../share/values { MachineId, SetupId }
import ./roles
import ./state { Machine, Setup, State }

pub fn is_keeper(user: User) -> Bool { roles.with_rank(user.role) is :keeper }

// ## Machines and setups
// Each list of ids has the oldest first.

pub fn machine_ids(db: State, _user: User) -> List<MachineId> { db.machines.all().keys() }

pub fn machine(db: State, _user: User, id: MachineId) -> Machine {
  db.machines.get(id) else fail calls.not_found("There's no such machine.")
}

pub fn setups_of(db: State, _user: User, id: MachineId) -> List<SetupId> {
  db.setups.all_with_key(it => it.machine, id).keys()
}

pub fn setup(db: State, _user: User, id: SetupId) -> Setup {
  db.setups.get(id) else fail calls.not_found("There's no such setup.")
}
