// Signing in, and a user's own account.
import calls { Edit }
import server/backend { Password, Session, Tx, User }
import ../share/spelling
import ./access
import ./naming
import ./state { database, State }

pub type UserName = state.UserName

pub fn name_of(db: State, user_id: Str) -> Text { db.names.get(user_id) else "" }

// Whether a new account may have this name. Disabled and invited accounts hold theirs too.
pub fn is_free(db: State, name: Str) -> Bool {
  key = spelling.key_of(name)
  not key.is_empty() and db.names.count_by(it => it.name, key) == 0
}

pub fn give_name(edit db: State, user_id: Str, name: UserName) {
  naming.check_shows(name)
  if not naming.is_own(name, db.names.get(user_id)) and not is_free(db, name) {
    fail calls.invalid("Someone else has that name.", field: "name")
  }

  db.names.put(user_id, name)
}

export query my_name(user: User, db: State) -> Text { name_of(db, user.id) }

export mutation rename(edit db: State, edit tx: Tx, name: Edit<UserName>) -> UserName {
  new_name = name.over(db.names.get(tx.user_id) else panic("every account has a name"))
  give_name(edit db, tx.user_id, new_name)
  new_name
}

export query is_keeper(user: User) -> Bool { access.is_keeper(user) }

// A firm's timings are secret, so only a keeper's invitation makes an account. The page doesn't
// call this, and it's only here to tell any other caller so.
export mutation join(
  edit _session: Session,
  name: UserName,
  email: Text,
  password: Password,
  code: Text?,
) by anyone {
  safe to repeat

  // These keep their names, or a call that sends them would get "isn't a known field" instead.
  _ = (name, email, password, code)
  fail calls.forbidden("You need an invitation to join.")
}

export mutation sign_in(edit session: Session, email: Text, password: Password) by anyone {
  safe to repeat

  backend.sign_in(edit session, email, password, database)
}

export mutation change_password(
  edit session: Session,
  user: User,
  old_password: Password,
  new_password: Password,
) {
  backend.change_password(edit session, user, old_password, new_password, database, (_, _) => {})
}
