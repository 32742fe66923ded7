// The build and the setup that were last chosen in a tab's record form. `last_choice` owns them.
// A link only gives it first values, and the tab's storage only has its copy, for when the form
// next opens.
//
// The address can't keep them, since each entry in the history has its own, and Back would bring
// back a build or a setup that the person had left.
import json { Json }
import router
import ../../share/values { SetupId }

// `linked_build` and `linked_setup` are what the address named, if anything. `on.catch_up` is
// called when the choice is replaced by one that another page of this tab made.
pub helper last_choice(linked_build: Text?, linked_setup: Int?, on.catch_up) {
  // The build and the setup aren't one record, since Stet doesn't put unsaved typing back after a
  // reload if one of the form's fields has changed a record.
  pub var build = on_arrival(stored()?.build else "", linked_build, unknown: "")
  pub var setup = setup_with(on_arrival(stored()?.setup else 0, linked_setup, unknown: 0))
  pub var form_key = form_key_on_arrival()

  pub fn choose_build(name: Text) { @build = name }
  pub fn choose_setup(id: SetupId?) { @setup = id }

  task keep {
    restart on @build, @setup, router.shown_url()

    store(Stored {
      build: @build,
      setup: number_of(@setup),
      form_key: @form_key,
      shown_at: router.shown_url(),
    })
  }

  // Back can wake a page that the browser had set aside, with its vars as they were, though a later
  // page has changed the choice.
  task catch_up {
    loop {
      await Window.wait_for(["pageshow"])
      last = stored() else continue
      if last.build == @build and setup_with(last.setup) == @setup { continue }
      (@build, @setup, @form_key) = (last.build, setup_with(last.setup), last.form_key)
      on.catch_up()
    }
  }
}

// A link, a select and the storage each write a setup as a number, which is 0 for none.
pub fn number_of(setup: SetupId?) -> Int { setup.map(id => Int(id)) else 0 }

pub fn setup_with(number: Int) -> SetupId? {
  if number == 0 { none } else { SetupId(number) }
}

// ## Opening the form

// Gives the build or the setup to start with, which is the last one unless a link names another.
fn on_arrival<T: Copy + Equal + Owned>(last: T, linked: T?, unknown: T) -> T {
  named = linked else return last

  // A link chooses once, and not again if it's reloaded before its names have left the address.
  if is_where_last_shown() { return last }

  // The form takes what a link names out of the address. So Back or Forward only finds a name in a
  // link that was left before it had loaded, and can't tell if that came before the last choice.
  if router.arrival is :back_forward and named != last { unknown } else { named }
}

// Stet keeps unsaved typing for each address, and puts it back in a form that has the same `key`.
// The choice may have changed at another address since, so the key only lasts while the form opens
// where it was last shown. Typing from anywhere else is then quoted in a notice.
fn form_key_on_arrival() -> Int {
  last = stored()?.form_key else 0
  if is_where_last_shown() { return last }

  // The clock keeps this apart from a closed tab's key, since that tab's typing can come back too.
  max(Clock.now().ms(), last + 1)
}

fn is_where_last_shown() -> Bool { stored()?.shown_at == router.shown_url() }

// ## The tab's storage

// An open tab may have one that an earlier release stored, so keep its fields as they are.
data Stored { build: Text, setup: Int, form_key: Int, shown_at: Text }
Stored is Json

const storage_key = "record form"

fn stored() -> Stored? {
  json.try_decode<Stored>(try Storage.get(:session, storage_key))
}

fn store(choice: Stored) {
  is_kept = Storage.set(:session, storage_key, json.encode(choice))

  // If the storage is full, an earlier choice mustn't pass for this one.
  if not is_kept { _ = Storage.set(:session, storage_key, none) }
}
