import random
import tasks
import test_tabs { css }
import server/scenarios { TestClient, anonymous, kill, start, wait }
import ../share/values { MachineId }
import ./lab {
  Seed, add_machine, invited, joined, latest_setup, logged, measure, replace_setup, restoring,
  save_timings, signed_in, timings_field, withdrawing,
}
import ./main { play, play_without_page }
import ./people

with scenarios

test "a timing stays with the setup that its author selected, though it has been replaced" {
  play(() => {
    (keeper, ann) = (signed_in("keeper"), joined("ann"))
    first = add_machine(keeper, "osprey")
    measure(ann, first, "v1", "10")
    second = replace_setup(keeper, first)
    measure(ann, first, "v1", "11")
    measure(ann, second, " V1", "12")
    kill()
    start([])
    expect logged(ann).map(entry => "{entry.build} {entry.setup} {entry.micros} {entry.author}")
      == ["v1 osprey #2 12.000 ann", "v1 osprey #1 11.000 ann", "v1 osprey #1 10.000 ann"]
  })
}

test "people who record one new build while its setup is replaced all keep their timings" {
  play_without_page(() => {
    keeper = signed_in("keeper")
    (setup, people) = (add_machine(keeper, "osprey"), [joined("ann"), joined("bo")])
    order = each([0, 1, 2], [0, 2, 1], [1, 0, 2], [1, 2, 0], [2, 0, 1], [2, 1, 0])
    simulate(only: [], () => {
      _ = tasks.map(order, i => {
        if people.get(i) is some(person) {
          measure(person, setup, "v1", "10 11")
        } else {
          _ = replace_setup(keeper, setup)
        }
      })
    })

    expect logged(keeper).map(entry => entry.setup) == List.filled(4, Text("osprey #1"))
    expect keeper.send(Server.builds.list()).size == 1
  })
}

test "timings are saved once and all together, even if the server crashes" {
  play(() => {
    keeper = signed_in("keeper")
    recording = Server.timings.record(add_machine(keeper, "osprey").id, "v1", "1 2 3", "")
    same_call = keeper.with_header("idempotency-key", "first")
    _ = simulate(() => same_call.post_call(recording))
    _ = same_call.send(recording)
    expect logged(keeper).size == 3
  })
}

test "nothing is saved for a visitor, a setup that doesn't exist or a value that can't be read" {
  play(() => {
    keeper = signed_in("keeper")
    setup = add_machine(keeper, "osprey")
    expect measure(anonymous(), setup, "v1", "10") fails e and e.kind is :signed_out
    expect measure(keeper, setup, "v1", "10 0") fails e and e.message.contains("isn't a timing")
    expect keeper.send(Server.timings.record(SetupId(9), "v1", "10", "")) fails e
      and e.message == "There's no such setup."
    expect logged(keeper).is_empty() and keeper.send(Server.builds.list()).is_empty()
  })
}

test "only its author or a keeper withdraws or restores a timing" {
  play(() => {
    (keeper, ann, bo) = (signed_in("keeper"), joined("ann"), joined("bo"))
    measure(ann, add_machine(keeper, "osprey"), "v1", "10")
    id = logged(ann)[0].id
    expect logged(ann)[0].may_change
      and logged(keeper)[0].may_change
      and not logged(bo)[0].may_change
    expect bo.send(withdrawing(id)) fails e and e.kind is :forbidden

    // Ann's screen is behind, so she withdraws it too.
    keeper.send(withdrawing(id))
    ann.send(withdrawing(id))
    expect logged(bo)[0].withdrawn_by == "Lab keeper"
    expect bo.send(restoring(id)) fails e and e.kind is :forbidden
    expect ann.send(restoring(id)) fails e and e.kind is :forbidden
    keeper.send(restoring(id))
    expect logged(bo)[0].standing is :counted

    // This time the keeper's screen is behind.
    ann.send(withdrawing(id))
    keeper.send(withdrawing(id))
    expect logged(bo)[0].withdrawn_by == "ann" and not logged(bo)[0].may_change
    expect bo.send(restoring(id)) fails e and e.kind is :forbidden
    ann.send(restoring(id))
    expect logged(bo)[0].standing is :counted
  })
}

test "a keeper who has been made a developer still restores their own withdrawal of their own" {
  play(() => {
    (keeper, (kim, kim_id)) = (signed_in("keeper"), invited("Kim", :keeper))
    measure(kim, add_machine(keeper, "osprey"), "v1", "10")
    kim.send(withdrawing(TimingId(1)))
    keeper.send(Server.people.set_role(kim_id, :developer))
    kim.send(restoring(TimingId(1)))
    expect logged(kim)[0].standing is :counted
  })
}

test "when an author and a keeper withdraw at once, the author restores only her own" {
  play_without_page(() => {
    (keeper, ann) = (signed_in("keeper"), joined("ann"))
    measure(ann, add_machine(keeper, "osprey"), "v1", "10")
    (people, order) = ([copy keeper, copy ann], each([0, 1], [1, 0]))
    simulate(only: [], () => {
      _ = tasks.map(order, i => people[i].send(withdrawing(TimingId(1))))
    })

    is_hers = logged(ann)[0].withdrawn_by == "ann"
    reply = ann.post_call(restoring(TimingId(1)))
    expect reply.status() == (if is_hers { 200 } else { 403 })
  })
}

// ## Through the page

test "a keeper's withdrawal stands until a keeper restores it" with test_tabs {
  play(() => {
    (keeper, ann, (kim, kim_id)) = (signed_in("keeper"), joined("Ann"), invited("Kim", :keeper))
    setup = add_machine(keeper, "osprey")
    measure(ann, setup, "v1", "10")
    measure(ann, setup, "v2", "9 13")
    (id, restore) = (TimingId(3), "Restore 13 µs of v2")
    expect verdict(ann) == "v2 takes 10.0% more time than v1"
    kim.send(withdrawing(id))
    expect verdict(ann) == "v2 takes 10.0% less time than v1"

    refusal = "Someone else withdrew this timing, so only a keeper can restore it."
    expect ann.send(restoring(id)) fails e and e.message == refusal
    ann.send(withdrawing(id))
    expect ann.send(restoring(id)) fails e and e.message == refusal
    if each(false, true) {
      keeper.send(Server.people.set_disabled(kim_id, true))
    } else {
      keeper.send(Server.people.set_role(kim_id, :developer))
      expect kim.send(restoring(id)) fails e and e.kind is :forbidden
    }

    expect ann.send(restoring(id)) fails e and e.message == refusal
    tab = ann.open_tab("/log")
    expect tab.is_visible("Withdrawn by Kim") and not tab.is_visible(restore)

    keeper.open_tab("/log", browser: "office").click(restore)
    expect verdict(ann) == "v2 takes 10.0% more time than v1"
    wait(5s)
    tab.click("Withdraw 13 µs of v2")
    expect tab.is_visible("Withdrawn by Ann")
    tab.click(restore)
    expect logged(ann).all(entry => entry.standing is :counted)
  })
}

fn verdict(reader: TestClient) -> Text { reader.open_tab("/").texts(css(".verdict")).join("") }

test "a form keeps its setup if the keeper starts a new one meanwhile" with test_tabs {
  play(() => {
    keeper = signed_in("keeper")
    setup = add_machine(keeper, "osprey")
    tab = joined("ann").open_tab("/record")
    tab.type("Build", "v1")
    tab.type("Setup", "osprey #1 (current)")
    tab.type(timings_field, "30, 10.5, 10")
    expect tab.is_visible("3 timings, with a median of 10.5 µs")
    _ = replace_setup(keeper, setup)
    wait(1m)
    expect tab.has_text(css(".alert.warning"), "osprey #1 is no longer in use.")

    tab.set_network(each(:ok, :lost_reply(1)))
    tab.click("Save timings")
    wait(1m)
    expect logged(keeper).map(entry => entry.setup) == List.filled(3, Text("osprey #1"))
    expect tab.value(timings_field) == ""
  })
}

test "no setup is selected for anyone, and a mistake is explained" with test_tabs {
  play(() => {
    _ = add_machine(signed_in("keeper"), "osprey")
    tab = joined("ann").open_tab("/record?build=v1")
    save_timings(tab, "12,5")
    expect tab.has_text(css("body"), "Select the setup that you measured on.")
    tab.type("Setup", "osprey #1 (current)")
    tab.click("Save timings")
    expect tab.has_text(css("body"), "“12,5” has a comma in it.")
    expect tab.value(timings_field) == "12,5"
    tab.type("Build", "\u{ad}")
    save_timings(tab, "12.5")
    expect tab.has_text(css("body"), "Enter a name that shows.")
  })
}

fn crowded_line(number: Int) -> Text {
  "Line {number} has more than one number. Put one timing on each line, or all of them on one line."
}

test "pasted lines with two numbers are refused, by the page and by the server alone"
    with test_tabs {
  play(() => {
    keeper = signed_in("keeper")
    setup = add_machine(keeper, "heron")
    (pasted, refusal) = each(
      ("1 250 µs\n1 260 µs\n1 270 µs", crowded_line(1)),
      ("1. 12.4\n2. 12.6\n3. 12.5", crowded_line(1)),
      ("12.4, 12.6\n13", crowded_line(1)),
      ("12.4\n\n12.6; 12.5", crowded_line(3)),
      ("\n12.4\n12.6 12.5", crowded_line(3)),
      ("1 250\nfast", Text("“fast” isn't a timing.")),
    )

    expect measure(keeper, setup, "v9", pasted) fails e and e.message.starts_with(refusal)
    tab = keeper.open_tab("/record?build=v9&setup={setup.id}")
    tab.paste(timings_field, pasted)
    expect not tab.screen().contains("with a median of")
    tab.click("Save timings")
    expect tab.has_text(css("form"), refusal) and tab.value(timings_field) == pasted
    expect logged(keeper).is_empty() and keeper.send(Server.builds.list()).is_empty()

    tab.type(timings_field, "12.4\n12.6")
    expect tab.is_visible("2 timings, with a median of 12.5 µs")
  })
}

test "a build's name that's typed with other spacing is that build" with test_tabs {
  play(() => {
    keeper = signed_in("keeper")
    setup = add_machine(keeper, "osprey")
    measure(keeper, setup, "rc 1", "10")
    tab = keeper.open_tab("/record?setup={setup.id}")
    tab.type("Build", "RC1")
    expect tab.texts(css("[role=option]")) == ["rc 1"]
    save_timings(tab, "11")
    expect logged(keeper).map(entry => entry.build) == ["rc 1", "rc 1"]
  })
}

test "Back doesn't move typed timings to another setup" with test_tabs {
  play(() => {
    keeper = signed_in("keeper")
    (_, heron) = (add_machine(keeper, "osprey"), add_machine(keeper, "heron"))
    tab = keeper.open_tab("/record?build=v1&setup={heron.id}")
    tab.click("Record")
    tab.type("Setup", "osprey #1 (current)")
    tab.type(timings_field, "20")
    tab.back()
    tab.click("Save timings")
    expect logged(keeper).map(entry => entry.setup) == ["osprey #1"]
  })
}

type Move = select | type_timings | save | turn | reload | away | new_setup

test "wherever typed timings are shown, it's with the setup that was selected for them" (seed: Seed)
    with test_tabs {
  set_time_limit(2m)
  play(() => {
    keeper = signed_in("keeper")
    _ = (add_machine(keeper, "osprey"), add_machine(keeper, "heron"))

    // The history has a suggestion's address and then the plain one. A turn goes to the other.
    tab = keeper.open_tab("/record?build=v1&setup=2")
    var rng = random.new(seed), selected_for = Map<Text, Text>(), can_go_forward = false
    var is_at_first = true
    for step in 1..=40 {
      move = rng.choice(Move.all) else never
      match move {
        :select => tab.type("Setup", rng.choice(tab.texts(css("option"))[1..]) else never)
        :type_timings => tab.type(timings_field, "{step}")
        :save => tab.click("Save timings")
        :turn if not is_at_first => tab.back()
        :turn if can_go_forward => tab.forward()
        :turn => tab.click("Record")
        :reload => tab.reload()
        :away => {
          tab.click("Machines")
          tab.back()
        }
        :new_setup => _ = replace_setup(keeper, latest_setup(keeper, MachineId(rng.between(1, 2))))
      }

      if move is :turn { is_at_first = not is_at_first }
      if move is :turn | :away { can_go_forward = move is :turn }
      wait(2s)
      (typed, setup) = (tab.value(timings_field), tab.value("Setup"))
      if typed.is_empty() { continue }
      if move is :select | :type_timings { selected_for[typed] = setup }

      // With none selected, the form asks for one.
      expect setup == "0" or selected_for.get(typed) == setup
    }
  })
}

test "a reload keeps the setup that was selected, and not the one that was suggested"
    with test_tabs {
  play(() => {
    keeper = signed_in("keeper")
    (osprey, heron) = (add_machine(keeper, "osprey"), add_machine(keeper, "heron"))
    tab = keeper.open_tab("/record?build=v1&setup={heron.id}")
    tab.type("Setup", "osprey #1 (current)")
    save_timings(tab, "20")
    tab.reload()
    expect tab.value("Setup") == "{osprey.id}"
  })
}
