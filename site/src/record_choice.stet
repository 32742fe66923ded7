// What a tab remembers of its record form. The address can't hold that, since each entry in the
// history has its own, and Back would bring back a build or a setup that the person had left.
import json { Json }
import router

// An empty name, or a setup of 0, is one that the form has to ask for.
//
// Stet keeps unsaved typing for each address, and puts it back in a form that has the same `key`.
// The choice may have changed at another address since, so the key only lasts while the form opens
// where it was last shown. Typing from anywhere else is then quoted in a notice.
pub data Choice { build: Text = "", setup: Int = 0, form_key: Int = 0, shown_at: Text = "" }
Choice is Json

const storage_key = "record form"

pub fn kept() -> Choice? {
  json.try_decode<Choice>(try Storage.get(:session, storage_key))
}

// What the form opens with, at an address that may name a build or a setup.
pub fn on_arrival(build: Text?, setup: Int?) -> Choice {
  last = kept() else Choice {}
  if last.shown_at == router.shown_url() { return last }
  Choice {
    build: latest(last.build, build, unknown: ""),
    setup: latest(last.setup, setup, unknown: 0),
    form_key: max(Clock.now().ms(), last.form_key + 1),
  }
}

// The form takes what a link names out of the address. So Back or Forward only finds a name in a
// link that was left before it had loaded, and can't tell if that came before the last choice.
fn latest<T: Copy + Equal + Owned>(last: T, named: T?, unknown: T) -> T {
  linked = named else return last
  if router.arrival is :back_forward and linked != last { unknown } else { linked }
}

pub fn keep(choice: Choice) {
  is_kept = Storage.set(:session, storage_key, json.encode(choice))

  // If the storage is full, an earlier choice mustn't pass for this one.
  if not is_kept { _ = Storage.set(:session, storage_key, none) }
}
