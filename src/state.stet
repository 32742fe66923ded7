// What the server saves, and the rules that every change has to follow.
import unicode
import server/members
import server/saved_state { Tx }
import server/store
import ../share/values { MachineId, Name }
import ./roles { Role }

pub type UserName = Text
  where not it.is_blank() and it.char_count() <= 100, "Enter a name of up to 100 characters."

pub data Machine { name: Name, is_retired: Bool = false }

pub data MachineIndexes { name: store.Index<Text> }

pub MachineIndexes is store.Indexes<MachineId, Machine> {
  fn add_keys(edit self, _id: MachineId, machine: Machine) {
    @name.add_unique(unicode.name_key(machine.name))
  }
}

pub type State {
  // By user id. Others are shown these, and not email addresses.
  pub names: store.Table<Text, UserName> = store.Table(),
  pub machines: store.Table<MachineId, Machine, store.InMemory, MachineIndexes> = store.Table(),
}

pub State is store.Tables

pub const database = saved_state.Database<State>.new()

// Users sign in with an email address that they've shown is theirs. Their session is in a cookie.
pub const store_options: saved_state.Options = saved_state.Options {
  members: members.Options {
    token_transport: :cookie,
    names: :confirmed_emails,
    top_role: Role.keeper.rank(),  // This lets one keeper disable another who has left.
  },
}

pub State is saved_state.Stored {
  keeps_members = true
  keeps_jobs = true
  staff_role = Role.keeper.rank()

  // These are tested after every change, and proved for every mutation.
  fn rules(before: State, after: State, edit tx: Tx) {
    State { names, machines } = after
    is_keeper = tx.role >= Role.keeper.rank()

    only_own_name = names.all_changes(before.names, (id, _, _) => id == tx.user_id)
    kept_names = tx.keeps_rule("only a keeper sets someone else's name", is_keeper or only_own_name)
    proved require kept_names

    same_machines = machines.all_changes(before.machines, (_, _, _) => false)
    kept_machines = tx.keeps_rule("only a keeper changes a machine", is_keeper or same_machines)
    proved require kept_machines
  }
}
