// Who may see and do what. Everyone who is signed in may read the whole lab, so each of these reads
// takes a User, which only signing in can make. What's for keepers alone takes a Staff.
import calls
import server/backend { User }
import ../share/values { MachineId }
import ./roles
import ./state { Machine, State }

pub fn is_keeper(user: User) -> Bool { roles.with_rank(user.role) is :keeper }

pub fn machines(db: State, _user: User) -> List<(MachineId, Machine)> {
  db.machines.all().to_list()
}
