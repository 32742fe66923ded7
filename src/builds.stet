// The builds of the trading software.
import calls { Edit }
import fields
import unicode
import server/backend { Tx, User }
import ../share/values { BuildId, Name, Note }
import ./access
import ./account
import ./state { Build, State }

pub data Details { name: Name, note: Note }

pub data ShownBuild {
  key id: BuildId,
  name: Name,
  note: Note,
  author: Text,
  added_at: Moment,
  may_edit: Bool,
}

pub ShownBuild is fields.Fields

pub fn shown(db: State, user: User, id: BuildId) -> ShownBuild {
  build = access.build(db, user, id)
  ShownBuild {
    id,
    name: build.name,
    note: build.note,
    author: account.name_of(db, build.author_id),
    added_at: build.added_at,
    may_edit: access.may_change(user.id, user.role, build.author_id),
  }
}

// The newest is first.
export query list(user: User, db: State) -> List<ShownBuild> {
  access.build_ids(db, user).reversed().map(id => shown(db, user, id))
}

export query one(user: User, db: State, id: BuildId) -> ShownBuild { shown(db, user, id) }

export mutation add(_user: User, edit db: State, edit tx: Tx, details: Details) -> BuildId {
  insert(edit db, tx, details)
}

pub fn find_or_add(edit db: State, tx: Tx, name: Name) -> BuildId {
  if db.builds.find(it => it.name, unicode.name_key(name)) is some((id, _)) { return id }
  insert(edit db, tx, Details { name, note: "" })
}

fn insert(edit db: State, tx: Tx, details: Details) -> BuildId {
  id = BuildId(db.builds.size() + 1)
  Details { name, note } = details
  check_name_is_free(db, id, name)
  db.builds.insert(id, Build { name, note, author_id: tx.user_id, added_at: tx.now })
  id
}

export mutation update(
  user: User,
  edit db: State,
  edit tx: Tx,
  id: BuildId,
  details: Edit<Details>,
) -> Details {
  saved = access.build_to_edit(db, user, tx, id)
  Details { name, note } = details.over(Details { name: saved.name, note: saved.note })
  check_name_is_free(db, id, name)
  db.builds.put(id, Build { ..saved, name, note })
  Details { name, note }
}

fn check_name_is_free(db: State, id: BuildId, name: Str) {
  (holder_id, holder) = db.builds.find(it => it.name, unicode.name_key(name)) else return
  if holder_id != id {
    fail calls.invalid("There's already a build called {holder.name}.", field: "name")
  }
}
