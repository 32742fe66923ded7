import tasks
import test_tabs { css }
import server/scenarios { TestClient, anonymous, kill, start, wait }
import ../share/values
import ./lab {
  add_machine, invited, joined, logged, measure, replace_setup, restoring, signed_in, withdrawing,
}
import ./main { play, play_without_page }
import ./people

with scenarios

// ## Recording

test "a timing stays with the setup that its author selected, though it has been replaced" {
  play(() => {
    (keeper, ann) = (signed_in("keeper"), joined("ann"))
    first = add_machine(keeper, "osprey")
    measure(ann, first, "v1", "10")
    second = replace_setup(keeper, first)
    measure(ann, first, "v1", "11")
    measure(ann, second, " V1", "12")
    kill()
    start([])
    expect logged(ann).map(entry => "{entry.build} {entry.setup} {entry.micros} {entry.author}")
      == ["v1 osprey #2 12.000 ann", "v1 osprey #1 11.000 ann", "v1 osprey #1 10.000 ann"]
  })
}

test "people who record one new build while its setup is replaced all keep their timings" {
  play_without_page(() => {
    keeper = signed_in("keeper")
    (setup, people) = (add_machine(keeper, "osprey"), [joined("ann"), joined("bo")])
    order = each([0, 1, 2], [0, 2, 1], [1, 0, 2], [1, 2, 0], [2, 0, 1], [2, 1, 0])
    simulate(only: [], () => {
      _ = tasks.map(order, i => {
        if people.get(i) is some(person) {
          measure(person, setup, "v1", "10 11")
        } else {
          _ = replace_setup(keeper, setup)
        }
      })
    })

    expect logged(keeper).map(entry => entry.setup) == List.filled(4, Text("osprey #1"))
    expect keeper.send(Server.builds.list()).size == 1
  })
}

test "timings are saved once and all together, even if the server crashes" {
  play(() => {
    keeper = signed_in("keeper")
    recording = Server.timings.record(add_machine(keeper, "osprey").id, "v1", "1 2 3", "")
    same_call = keeper.with_header("idempotency-key", "first")
    _ = simulate(() => same_call.post_call(recording))
    _ = same_call.send(recording)
    expect logged(keeper).size == 3
  })
}

test "nothing is saved for a visitor, a setup that doesn't exist or a value that can't be read" {
  play(() => {
    keeper = signed_in("keeper")
    setup = add_machine(keeper, "osprey")
    expect measure(anonymous(), setup, "v1", "10") fails e and e.kind is :signed_out
    expect measure(keeper, setup, "v1", "10 0") fails e and e.message.contains("isn't a timing")
    expect keeper.send(Server.timings.record(SetupId(9), "v1", "10", "")) fails e
      and e.message == "There's no such setup."
    expect logged(keeper).is_empty() and keeper.send(Server.builds.list()).is_empty()
  })
}

// ## Withdrawing and restoring

test "only its author or a keeper withdraws or restores a timing" {
  play(() => {
    (keeper, ann, bo) = (signed_in("keeper"), joined("ann"), joined("bo"))
    measure(ann, add_machine(keeper, "osprey"), "v1", "10")
    id = logged(ann)[0].id
    expect logged(ann)[0].may_change
      and logged(keeper)[0].may_change
      and not logged(bo)[0].may_change
    expect bo.send(withdrawing(id)) fails e and e.kind is :forbidden

    // Ann's screen is behind, so she withdraws it too.
    keeper.send(withdrawing(id))
    ann.send(withdrawing(id))
    expect logged(bo)[0].withdrawn_by == "Lab keeper"
    expect bo.send(restoring(id)) fails e and e.kind is :forbidden
    expect ann.send(restoring(id)) fails e and e.kind is :forbidden
    keeper.send(restoring(id))
    expect logged(bo)[0].standing is :counted

    // This time the keeper's screen is behind.
    ann.send(withdrawing(id))
    keeper.send(withdrawing(id))
    expect logged(bo)[0].withdrawn_by == "ann" and not logged(bo)[0].may_change
    expect bo.send(restoring(id)) fails e and e.kind is :forbidden
    ann.send(restoring(id))
    expect logged(bo)[0].standing is :counted
  })
}

test "a keeper who has been made a developer still restores their own withdrawal of their own" {
  play(() => {
    (keeper, (kim, kim_id)) = (signed_in("keeper"), invited("Kim", :keeper))
    measure(kim, add_machine(keeper, "osprey"), "v1", "10")
    kim.send(withdrawing(TimingId(1)))
    keeper.send(Server.people.set_role(kim_id, :developer))
    kim.send(restoring(TimingId(1)))
    expect logged(kim)[0].standing is :counted
  })
}

test "when an author and a keeper withdraw at once, the author restores only her own" {
  play_without_page(() => {
    (keeper, ann) = (signed_in("keeper"), joined("ann"))
    measure(ann, add_machine(keeper, "osprey"), "v1", "10")
    (people, order) = ([copy keeper, copy ann], each([0, 1], [1, 0]))
    simulate(only: [], () => {
      _ = tasks.map(order, i => people[i].send(withdrawing(TimingId(1))))
    })

    is_hers = logged(ann)[0].withdrawn_by == "ann"
    reply = ann.post_call(restoring(TimingId(1)))
    expect reply.status() == (if is_hers { 200 } else { 403 })
  })
}

test "a keeper's withdrawal stands until a keeper restores it" with test_tabs {
  play(() => {
    (keeper, ann, (kim, kim_id)) = (signed_in("keeper"), joined("Ann"), invited("Kim", :keeper))
    setup = add_machine(keeper, "osprey")
    measure(ann, setup, "v1", "10")
    measure(ann, setup, "v2", "9 13")
    (id, restore) = (TimingId(3), "Restore 13 µs of v2")
    expect verdict(ann) == "v2 takes 10.0% more time than v1"
    kim.send(withdrawing(id))
    expect verdict(ann) == "v2 takes 10.0% less time than v1"

    refusal = "Someone else withdrew this timing, so only a keeper can restore it."
    expect ann.send(restoring(id)) fails e and e.message == refusal
    ann.send(withdrawing(id))
    expect ann.send(restoring(id)) fails e and e.message == refusal
    if each(false, true) {
      keeper.send(Server.people.set_disabled(kim_id, true))
    } else {
      keeper.send(Server.people.set_role(kim_id, :developer))
      expect kim.send(restoring(id)) fails e and e.kind is :forbidden
    }

    expect ann.send(restoring(id)) fails e and e.message == refusal
    tab = ann.open_tab("/log")
    expect tab.is_visible("Withdrawn by Kim") and not tab.is_visible(restore)

    keeper.open_tab("/log", browser: "office").click(restore)
    expect verdict(ann) == "v2 takes 10.0% more time than v1"
    wait(5s)
    tab.click("Withdraw 13 µs of v2")
    expect tab.is_visible("Withdrawn by Ann")
    tab.click(restore)
    expect logged(ann).all(entry => entry.standing is :counted)
  })
}

fn verdict(reader: TestClient) -> Text { reader.open_tab("/").texts(css(".verdict")).join("") }
