// People's names.
import calls
import random
import tasks
import test_tabs { css }
import server/scenarios { checkpoint, start, wait }
import ./account
import ./lab {
  accept, id_of, invite, invited, inviting, joined, listed, rename_self, renaming_self, signed_in,
}
import ./main { play, play_without_page }
import ./people

with scenarios

const taken = "Someone else has that name."
const unseen = "Enter a name that shows."

test "nobody takes another's name, even a disabled person's, but they can respell their own" {
  play(() => {
    (ann, (_, bob_id)) = (joined("Ann"), invited("Bob"))
    for name in ["Lab keeper", "labkeeper", " BOB "] {
      expect rename_self(ann, name) fails e and e.message == taken
    }

    expect rename_self(ann, "\u{ad}") fails e and e.message == unseen

    // A zero-width space isn't even a UserName, so only a raw call can send it.
    body = `{"name": {"was": "Ann", "now": "\u200b"}}`
    expect ann.post("/_calls/account/rename", body).contains("Enter a name of up to")
    expect ann.send(Server.account.my_name()) == "Ann"
    rename_self(ann, "ANN")
    expect ann.send(Server.account.my_name()) == "ANN"
    signed_in("keeper").send(Server.people.set_disabled(bob_id, true))
    expect rename_self(ann, "Bob") fails e and e.message == taken
  })
}

test "an invitation needs a free name, and holds it until it's withdrawn" {
  play(() => {
    (keeper, _, bob) = (signed_in("keeper"), joined("Ann"), joined("Bob"))
    since = checkpoint()
    expect keeper.send(inviting("ann", mailbox: "new")) fails e and e.message == taken
    expect keeper.send(inviting("\u{ad}", mailbox: "new")) fails e and e.message == unseen
    wait(1m)
    expect listed(keeper) == ["Lab keeper", "Ann", "Bob"]
    expect since.outgoing_calls("MAIL").is_empty()

    for _ in 0..2 { keeper.send(inviting("Cy")) }
    expect rename_self(bob, "Cy") fails e and e.message == taken
    keeper.send(Server.people.withdraw(id_of(keeper, "cy")))
    rename_self(bob, "Cy")
    expect listed(keeper) == ["Lab keeper", "Ann", "Cy"]
  })
}

test "an invitation's link still works after it was refused another's name" {
  play(() => {
    keeper = signed_in("keeper")
    code = invite(keeper, "Cy")
    expect keeper.send(inviting("Lab keeper", mailbox: "cy")) fails e and e.message == taken
    accept(code)
    expect signed_in("cy").send(Server.account.my_name()) == "Cy"
  })
}

fn name_after_start_as(mailbox: Str) -> Text {
  start(["ADMIN_EMAIL={mailbox}@example.com"])
  signed_in(mailbox).send(Server.account.my_name())
}

test "a keeper who's added at a start gets the first free name" {
  play(() => {
    (first, ann) = (signed_in("keeper"), joined("Ann"))
    expect name_after_start_as("second") == "Lab keeper 2"
    rename_self(ann, "LABKEEPER3")
    expect name_after_start_as("third") == "Lab keeper 4"
    rename_self(first, "Kim")
    expect name_after_start_as("fourth") == "Lab keeper"
    expect name_after_start_as("second") == "Lab keeper 2"
  })
}

test "when three people are given one name at once, only one gets it" {
  play_without_page(() => {
    (keeper, ann, bob) = (signed_in("keeper"), joined("Ann"), joined("Bob"))
    order = each([0, 1, 2], [1, 2, 0], [2, 0, 1])
    replies = simulate(only: [], () => tasks.map(order, i => match i {
      0 => ann.post_call(renaming_self("Ann", "Cy"))
      1 => bob.post_call(renaming_self("Bob", "c y"))
      else => keeper.post_call(inviting("CY"))
    }))

    expect replies.map(reply => reply.status()).sorted() == [200, 400, 400]
    expect listed(keeper).count(name => plain(name) == "cy") == 1
  })
}

fn plain(name: Str) -> Text { name.replace(" ", "").replace("\u{ad}", "").lower_ascii() }

test "after any history, a name is refused just if it's blank or another's" (seed: u32) {
  play_without_page(() => {
    (keeper, members) = (signed_in("keeper"), [joined("p0"), joined("p1")])
    var rng = random.new(seed), names = Map.of(["p0", "p1"], it => (Text(it), Text(it)))
    for _ in 0..30 {
      person = rng.below(5)
      mailbox = "p{person}"
      name = rng.choice(["a", "A ", "a b", "AB", "b\u{ad}", "B", "c", "\u{ad}"]) else never
      if person >= members.size and names.has(mailbox) and rng.below(3) == 0 {
        keeper.send(Server.people.withdraw(id_of(keeper, mailbox)))
        _ = names.swap_remove(mailbox)
        continue
      }

      is_free = names.all((other, held) => other == mailbox or plain(held) != plain(name))
      reply = if members.get(person) is some(member) {
        member.post_call(renaming_self(names.get(mailbox) else never, name))
      } else {
        keeper.post_call(inviting(name, mailbox: mailbox))
      }

      expect reply.status() == (if is_free and plain(name) != "" { 200 } else { 400 })
      if reply.status() == 200 { names[mailbox] = name }
      expect listed(keeper)[1..].sorted() == names.values().sorted()
    }
  })
}

test "both forms say that a name is taken, and keep what was typed" with test_tabs {
  play(() => {
    tab = joined("Ann").open_tab("/account")
    tab.type("Your name", "\u{200b}")
    tab.click("Change name")
    expect tab.is_visible("Enter a name of up to 100 characters.")
    tab.type("Your name", "Lab keeper")
    tab.click("Change name")
    expect tab.is_visible(taken) and tab.value("Your name") == "Lab keeper"
    expect tab.texts(css(".me .wide-only")) == ["Ann"]

    office = signed_in("keeper").open_tab("/people", browser: "office")
    office.click("Invite someone")
    office.type("Their name", "ann")
    office.type("Their email", "cy@example.com")
    office.click("Invite")
    expect office.is_visible(taken) and office.value("Their email") == "cy@example.com"
  })
}
