// Whether a person, a machine or a build may be given a name. The rules in rules.stet check what
// comes of this, so they mustn't call it.
import calls
import unicode
import ../share/spelling

pub fn check_shows(name: Str) {
  if spelling.key_of(name).is_empty() {
    fail calls.invalid("Enter a name that shows.", field: "name")
  }
}

// Anything may keep or respell its `own` name, even if an earlier release let another have it too.
pub fn is_own(name: Str, own: Text?) -> Bool {
  own is some(it) and spelling.key_of(it) == spelling.key_of(name)
}

// Refuses a name for a machine or a build, which `kind` says. `holders` is the names of all those
// of its kind that have this name's key.
pub fn check_free(kind: Str, name: Str, own: Text?, holders: [Text]) {
  check_shows(name)

  // Those that share a name still have to differ in their spacing, which is what tells them apart.
  twin = holders.first_where(it => own != it and unicode.name_key(it) == unicode.name_key(name))
  if twin is none and is_own(name, own) { return }
  holder = twin else holders.first() else return
  fail calls.invalid("There's already a {kind} called {holder}.", field: "name")
}
