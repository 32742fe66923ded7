import tasks
import test_tabs { open_tab }
import server/scenarios { checkpoint }
import ./lab { accept, id_of, invited, inviting, mailed_code, signed_in }
import ./main { play, play_without_page }

test "a keeper invites someone as a keeper, demotes them, and disables them"
    with scenarios, test_tabs {
  play(() => {
    (office, since) = (signed_in("keeper").open_tab("/account"), checkpoint())
    office.click("People")
    office.click("Invite someone")
    office.type("Their name", "ann")
    office.type("Their email", "ann@example.com")
    office.type("Their role", "keeper")
    office.click("Invite")
    accept(mailed_code("ann", since))

    ann = signed_in("ann")
    expect ann.send(Server.people.list()).size == 2
    office.click("Change ann@example.com")
    office.click("Make developer")
    expect ann.send(Server.people.list()) fails e and e.kind is :forbidden
    office.click("Change ann@example.com")
    office.click("Disable")
    expect ann.send(Server.people.list()) fails e and e.kind is :signed_out
  })
}

test "a developer can't invite anyone, or make themselves a keeper" with scenarios {
  play(() => {
    (ann, ann_id) = invited("ann")
    expect ann.send(inviting("cy")) fails e and e.kind is :forbidden
    expect ann.send(Server.people.set_role(ann_id, :keeper)) fails e and e.kind is :forbidden
  })
}

test "a keeper can disable another, even the first, but not themselves" with scenarios {
  play(() => {
    ((ann, ann_id), first) = (invited("ann", :keeper), signed_in("keeper"))
    ann.send(Server.people.set_disabled(id_of(ann, "keeper"), true))
    expect first.send(Server.people.list()) fails e and e.kind is :signed_out
    expect ann.send(Server.people.set_disabled(ann_id, true)) fails e and e.kind is :forbidden
  })
}

test "when two keepers put each other out at once, one is left" with scenarios {
  play_without_page(() => {
    (first, (ann, ann_id)) = (signed_in("keeper"), invited("ann", :keeper))
    (rivals, disables) =
      ([(copy first, ann_id), (copy ann, id_of(ann, "keeper"))], each(false, true))
    _ = simulate(only: [], () => tasks.map(rivals, ((keeper, id)) => {
      if disables {
        keeper.post_call(Server.people.set_disabled(id, true))
      } else {
        keeper.post_call(Server.people.set_role(id, :developer))
      }
    }))

    expect [first, ann].count(it => it.post_call(Server.people.list()).status() == 200) == 1
  })
}
