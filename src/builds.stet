// The builds of the trading software.
import calls { Edit }
import fields
import unicode
import server/backend { Tx, User }
import ../share/spelling
import ../share/values { BuildId, Name, Note }
import ./access
import ./account
import ./naming
import ./state { Build, State }

pub data Details { name: Name, note: Note }

pub data ShownBuild {
  key id: BuildId,
  name: Name,
  note: Note,
  author: Text,
  added_at: Moment,
  may_edit: Bool,
}

pub ShownBuild is fields.Fields

pub fn shown(db: State, user: User, id: BuildId) -> ShownBuild {
  build = access.build(db, user, id)
  ShownBuild {
    id,
    name: build.name,
    note: build.note,
    author: account.name_of(db, build.author_id),
    added_at: build.added_at,
    may_edit: access.may_change(user.id, user.role, build.author_id),
  }
}

// The newest is first.
export query list(user: User, db: State) -> List<ShownBuild> {
  access.build_ids(db, user).reversed().map(id => shown(db, user, id))
}

export query one(user: User, db: State, id: BuildId) -> ShownBuild { shown(db, user, id) }

// This is apart from ShownBuild, since most screens fetch every build.
export query may_rename(user: User, db: State, id: BuildId) -> Bool {
  access.may_rename(db, user, user.id, user.role, id)
}

export mutation add(_user: User, edit db: State, edit tx: Tx, details: Details) -> BuildId {
  insert(edit db, tx, details)
}

// If an earlier release saved several builds of this name, the spacing has to say which is meant.
pub fn find_or_add(edit db: State, tx: Tx, name: Name) -> BuildId {
  claim if succeeds {
    db.builds.row(result) is some(named) and spelling.key_of(named.name) == spelling.key_of(name)
  }

  if db.builds.find(it => it.spaced_name, unicode.name_key(name)) is some((id, _)) { return id }
  match db.builds.all_with_key(it => it.name, spelling.key_of(name)).keys() {
    [] => insert(edit db, tx, Details { name, note: "" })
    [id] => id
    else => fail calls.invalid("Several builds have that name. Choose one from the list.")
  }
}

fn insert(edit db: State, tx: Tx, details: Details) -> BuildId {
  id = BuildId(Int(db.builds.all().keys().max() else BuildId(0)) + 1)
  Details { name, note } = details
  check_name(db, id, name)
  db.builds.insert(id, Build { name, note, author_id: tx.user_id, added_at: tx.now })
  id
}

export mutation update(
  user: User,
  edit db: State,
  edit tx: Tx,
  id: BuildId,
  details: Edit<Details>,
) -> Details {
  saved = access.build_to_edit(db, user, tx, id)
  Details { name, note } = details.over(Details { name: saved.name, note: saved.note })
  if name != saved.name {
    if not access.may_rename(db, user, tx.user_id, tx.role, id) {
      fail calls.forbidden("Someone else has measured this build, so only a keeper can rename it.")
    }

    check_name(db, id, name)
  }

  db.builds.put(id, Build { ..saved, name, note })
  Details { name, note }
}

fn check_name(db: State, id: BuildId, name: Str) {
  holders = db.builds.all_with_key(it => it.name, spelling.key_of(name)).values()
  naming.check_free("build", name, db.builds.get(id)?.name, holders.map(it => Text(it.name)))
}
