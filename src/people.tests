import tasks
import test_tabs { open_tab }
import server/scenarios { TestClient, anonymous, checkpoint }
import ./account { mailed_code, signed_in }
import ./main { play, play_without_page }
import ./people
import ./reset
import ./roles { Role }

// Returns someone whom the keeper has invited, and their account's id.
pub fn invited(name: Str, role: Role = :developer) -> (TestClient, Text) {
  (keeper, since) = (signed_in("keeper"), checkpoint())
  keeper.send(Server.people.invite(name, "{name.lower_ascii()}@example.com", role))
  anonymous().send(Server.reset.set_password(mailed_code(name, since), "a-password"))
  (signed_in(name), id_of(keeper, name))
}

// Finds them by their address, so it doesn't matter what they're called now.
pub fn id_of(keeper: TestClient, name: Str) -> Text {
  everyone = keeper.send(Server.people.list())
  found = everyone.first_where(it => it.email.equals_no_case_ascii("{name}@example.com"))
  copy (found else panic("not listed")).id
}

// The names under People, in the order that they were added.
pub fn listed(keeper: TestClient) -> List<Text> {
  keeper.send(Server.people.list()).map(person => copy person.name)
}

test "a keeper invites someone as a keeper, demotes them, and disables them"
    with scenarios, test_tabs {
  play(() => {
    (office, since) = (signed_in("keeper").open_tab("/account"), checkpoint())
    office.click("People")
    office.click("Invite someone")
    office.type("Their name", "ann")
    office.type("Their email", "ann@example.com")
    office.type("Their role", "keeper")
    office.click("Invite")
    anonymous().send(Server.reset.set_password(mailed_code("ann", since), "a-password"))

    ann = signed_in("ann")
    expect ann.send(Server.people.list()).size == 2
    office.click("Change ann@example.com")
    office.click("Make developer")
    expect ann.send(Server.people.list()) fails e and e.kind is :forbidden
    office.click("Change ann@example.com")
    office.click("Disable")
    expect ann.send(Server.people.list()) fails e and e.kind is :signed_out
  })
}

test "a developer can't invite anyone, or make themselves a keeper" with scenarios {
  play(() => {
    (ann, ann_id) = invited("ann")
    inviting = Server.people.invite("cy", "cy@example.com", :developer)
    expect ann.send(inviting) fails e and e.kind is :forbidden
    expect ann.send(Server.people.set_role(ann_id, :keeper)) fails e and e.kind is :forbidden
  })
}

test "a keeper can disable another, even the first, but not themselves" with scenarios {
  play(() => {
    ((ann, ann_id), first) = (invited("ann", :keeper), signed_in("keeper"))
    ann.send(Server.people.set_disabled(id_of(ann, "keeper"), true))
    expect first.send(Server.people.list()) fails e and e.kind is :signed_out
    expect ann.send(Server.people.set_disabled(ann_id, true)) fails e and e.kind is :forbidden
  })
}

test "when two keepers put each other out at once, one is left" with scenarios {
  play_without_page(() => {
    (first, (ann, ann_id)) = (signed_in("keeper"), invited("ann", :keeper))
    (rivals, disables) =
      ([(copy first, ann_id), (copy ann, id_of(ann, "keeper"))], each(false, true))
    _ = simulate(only: [], () => tasks.map(rivals, ((keeper, id)) => {
      if disables {
        keeper.post_call(Server.people.set_disabled(id, true))
      } else {
        keeper.post_call(Server.people.set_role(id, :developer))
      }
    }))

    expect [first, ann].count(it => it.post_call(Server.people.list()).status() == 200) == 1
  })
}
