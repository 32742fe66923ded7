// The helpers that scenes share.
//
// `Server.FILE.NAME(…)` makes the call that the page would. A client's `send` sends it and returns
// the result, or fails as it would on the page. `post_call` returns the whole reply. A helper whose
// name ends in "ing" only makes a call, for a test to send in either way.
import calls { Edit, ExportCall, Seen }
import random
import test_tabs { BrowserTab, css }
import extra/data_table { Query }
import server/scenarios {
  Checkpoint, TestClient, anonymous, as_user, becomes_true, checkpoint, last_as_reply,
}
import ../share/micros { Micros }
import ../share/values { BuildId, MachineId, Name, TimingId }
import ./account { UserName }
import ./builds { Details }
import ./log { Entry }
import ./machines
import ./people
import ./reset
import ./roles { Role }
import ./setups { ShownSetup }
import ./timings

// A drawn scene on the page can take seconds, so only so many are tried.
pub type Seed = u32 where it < 16

pub data Lab { keeper: TestClient, ann: TestClient, osprey: ShownSetup, heron: ShownSetup }

// A keeper, the developer Ann, and the machines osprey and then heron. Ann adds the builds v1, v2
// and so on.
pub fn fresh_lab(build_count: Int = 0) -> Lab {
  (keeper, ann) = (signed_in("keeper"), joined("Ann"))
  for n in 1..=build_count { _ = add_build(ann, "v{n}") }
  (osprey, heron) = (add_machine(keeper, "osprey"), add_machine(keeper, "heron"))
  Lab { keeper, ann, osprey, heron }
}

// ## People

const password = "a-password"

// The settings in `play` add a keeper, who is `signed_in("keeper")`.
pub fn signed_in(name: Str) -> TestClient {
  signing_in = Server.account.sign_in("{name}@example.com", password)
  as_user(name).with_login(anonymous().post_call(signing_in))
}

pub fn sign_in_by_form(tab: BrowserTab, name: Str, typed_password: Str = password) {
  tab.type("Email", "{name}@example.com")
  tab.type("Password", typed_password)
  tab.click("Sign in")
}

// Returns a developer who has accepted the keeper's invitation.
pub fn joined(name: Str) -> TestClient { invited(name).0 }

// The same in any role, and with their account's id.
pub fn invited(name: Str, role: Role = :developer) -> (TestClient, Text) {
  keeper = signed_in("keeper")
  accept(invite(keeper, name, role))
  (signed_in(name), id_of(keeper, name))
}

// Their mailbox is their name, unless another is given.
pub fn inviting(name: Str, role: Role = :developer, mailbox: Str? = none) -> ExportCall<()> {
  Server.people.invite(UserName(name), "{(mailbox else name).lower_ascii()}@example.com", role)
}

// Returns the code in their link.
pub fn invite(keeper: TestClient, name: Str, role: Role = :developer) -> Text {
  since = checkpoint()
  keeper.send(inviting(name, role))
  mailed_code(name, since)
}

// Returns the code that ends the link at the top of the newest mail to them.
pub fn mailed_code(name: Str, since: Checkpoint) -> Text {
  to_them: Text = "MAIL {name.lower_ascii()}@example.com"
  expect becomes_true(20s, () => not since.outgoing_calls(to_them).is_empty())
  link = copy last_as_reply(since.outgoing_calls(to_them)).body.lines()[0]
  Text(link.cut('#').1 else panic("the mail has no link"))
}

pub fn accepting(code: Text) -> ExportCall<()> { Server.reset.set_password(code, password) }

pub fn accept(code: Text) { anonymous().send(accepting(code)) }

pub fn renaming_self(was: Str, now: Str) -> ExportCall<UserName> {
  Server.account.rename(Edit.of(UserName(was), UserName(now)))
}

pub fn rename_self(person: TestClient, name: Str) {
  _ = person.send(renaming_self(person.send(Server.account.my_name()), name))
}

// Finds them by their address, so it doesn't matter what they're called now.
pub fn id_of(keeper: TestClient, name: Str) -> Text {
  everyone = keeper.send(Server.people.list())
  found = everyone.first_where(it => it.email.equals_no_case_ascii("{name}@example.com"))
  copy (found else panic("not listed")).id
}

// The names under People, in the order that they were added.
pub fn listed(keeper: TestClient) -> List<Text> {
  keeper.send(Server.people.list()).map(person => copy person.name)
}

// ## Machines, builds and timings

// Returns the new machine's first setup.
pub fn add_machine(keeper: TestClient, name: Str) -> ShownSetup {
  latest_setup(keeper, keeper.send(Server.machines.add(name, "As delivered")))
}

// Returns the setup that takes its place.
pub fn replace_setup(keeper: TestClient, setup: ShownSetup) -> ShownSetup {
  _ = keeper.send(Server.setups.start(Seen.of(setup), "New kernel"))
  latest_setup(keeper, setup.machine_id)
}

pub fn latest_setup(reader: TestClient, machine_id: MachineId) -> ShownSetup {
  copy reader.send(Server.machines.one(machine_id)).setups[0]
}

pub fn add_build(author: TestClient, name: Str) -> BuildId {
  author.send(Server.builds.add(Details { name, note: "" }))
}

// With so few letters, most names are part of others.
pub fn drawn_name(edit rng: random.Rng) -> Text {
  letters = List.filled_by(rng.between(1, 3), _ => Text(rng.choice(["a", "á", "1"]) else never))
  letters.join(rng.choice(["", " "]) else never)
}

pub fn renaming_build(id: BuildId, was: Name, now: Name) -> ExportCall<Details> {
  Server.builds.update(
    id,
    Edit.of(Details { name: was, note: "" }, Details { name: now, note: "" }),
  )
}

pub fn measure(author: TestClient, setup: ShownSetup, build: Str, typed: Str) {
  _ = author.send(Server.timings.record(setup.id, build, typed, ""))
}

// Returns the first page of the log, which has the newest first.
pub fn logged(reader: TestClient) -> List<Entry> { reader.send(Server.log.page(Query {})).rows }

// Returns the earliest timing of that value.
pub fn timing_of(reader: TestClient, time: Micros) -> TimingId {
  oldest_first = reader.send(Server.log.page(Query { sort: "recorded_at" })).rows
  (oldest_first.first_where(entry => entry.micros == time) else panic("not logged")).id
}

pub fn withdrawing(id: TimingId) -> ExportCall<()> { Server.timings.set_withdrawn(id, true) }
pub fn restoring(id: TimingId) -> ExportCall<()> { Server.timings.set_withdrawn(id, false) }

// ## The record form

pub const timings_field = "Timings in microseconds"

pub fn save_timings(tab: BrowserTab, typed: Str) {
  tab.type(timings_field, typed)
  tab.click("Save timings")
}

pub fn has_chosen(tab: BrowserTab, build: Str, setup: ShownSetup) -> Bool {
  tab.value("Build") == build and tab.value("Setup") == "{setup.id}"
}

// ## Comparisons

// The five timings from 2 below to 2 above, so many times over.
pub fn about(time: Int, times: Int = 1) -> Text {
  "{time - 2} {time - 1} {time} {time + 1} {time + 2} ".repeat(times)
}

pub fn measure_both(author: TestClient, setup: ShownSetup, v1: Str, v2: Str) {
  measure(author, setup, "v1", v1)
  measure(author, setup, "v2", v2)
}

pub fn measure_two_links(keeper: TestClient, osprey: ShownSetup, heron: ShownSetup) {
  measure_both(keeper, osprey, about(100), about(110))
  measure(keeper, heron, "v2", about(200))
  measure(keeper, heron, "v3", about(186))
}

pub fn against_v1(reader: TestClient, candidate: Int) -> BrowserTab {
  reader.open_tab("/?baseline=1&candidate={candidate}")
}

// The badges, the sentence, and any range and line about rounding.
pub fn said(tab: BrowserTab) -> List<Text> {
  tab.texts(css(".badges .badge, .verdict, .range, .rounding"))
}

pub fn advice_shown(tab: BrowserTab) -> Text { tab.texts(css(".advice")).join("") }

// The other setups under each link, with their marks and the count of any left out.
pub fn others_shown(tab: BrowserTab) -> List<Text> {
  tab.texts(css(".others a, .others .badge, .others p"))
}
