import tasks
import test_tabs { css }
import server/scenarios
import ./lab { add_machine, joined, latest_setup, replace_setup, signed_in }
import ./machines
import ./main { play, play_without_page }

with scenarios

test "a keeper starts a new setup, and corrects an old one's description" with test_tabs {
  play(() => {
    keeper = signed_in("keeper")
    _ = add_machine(keeper, "heron")
    tab = keeper.open_tab("/machines/{add_machine(keeper, "osprey").machine_id}")
    tab.click("Start a new setup")
    tab.type("What has changed?", "Turbo off")
    tab.click("Start setup")
    tab.click("Correct the description of osprey #1")
    tab.type("Description", "Turbo on")
    tab.click("Save")
    expect tab.texts(css(".history h2")) == ["osprey #2", "osprey #1"]
    expect tab.texts(css(".description")) == ["Turbo off", "Turbo on"]
    expect tab.texts(css(".history .badge")) == ["In use", "Replaced"]
  })
}

test "a developer isn't offered a new setup, and is refused one" with test_tabs {
  play(() => {
    (ann, setup) = (joined("ann"), add_machine(signed_in("keeper"), "osprey"))
    tab = ann.open_tab("/machines/{setup.machine_id}")
    expect tab.is_visible("osprey #1") and tab.count(css("main button")) == 0
    expect ann.send(Server.setups.start(Seen.of(setup), "Mine")) fails e and e.kind is :forbidden
    correcting = Server.setups.correct(setup.id, Edit.of(setup.description, "Mine"))
    expect ann.send(correcting) fails e and e.kind is :forbidden
  })
}

test "when several keepers record one change at once, only one setup starts" {
  play_without_page(() => {
    keeper = signed_in("keeper")
    setup = add_machine(keeper, "osprey")
    replies = simulate(only: [], () => {
      tasks.map_index(3, i => keeper.post_call(Server.setups.start(Seen.of(setup), "Change {i}")))
    })

    expect replies.count(reply => reply.status() == 200) == 1
    expect latest_setup(keeper, setup.machine_id).label == "osprey #2"
  })
}

test "a keeper is told if another started a setup while their form was open" with test_tabs {
  play(() => {
    keeper = signed_in("keeper")
    setup = add_machine(keeper, "osprey")
    tab = keeper.open_tab("/machines/{setup.machine_id}")
    tab.click("Start a new setup")
    tab.type("What has changed?", "The kernel")
    _ = replace_setup(keeper, setup)
    scenarios.wait(each(0s, 1m))
    tab.click("Start setup")
    expect tab.has_text(css("dialog"), "changed since")
    expect latest_setup(keeper, setup.machine_id).label == "osprey #2"
  })
}

test "a retired machine gets no new setup" {
  play(() => {
    keeper = signed_in("keeper")
    id = add_machine(keeper, "osprey").machine_id
    keeper.send(Server.machines.set_retired(id, true))
    expect replace_setup(keeper, latest_setup(keeper, id)) fails e
      and e.message == "osprey #1 is no longer in use."
  })
}

test "a click beside a dialog doesn't lose what's been typed in it" with test_tabs {
  play(() => {
    keeper = signed_in("keeper")
    tab = keeper.open_tab("/machines/{add_machine(keeper, "osprey").machine_id}")
    tab.click("Start a new setup")
    tab.type("What has changed?", "Turbo off")
    tab.point_at(css("dialog"), -40.0, 20.0)
    tab.pointer_down()
    tab.pointer_up()
    expect tab.count(css("dialog")) == 1 and tab.value("What has changed?") == "Turbo off"
    tab.press("escape")
    expect tab.count(css("dialog")) == 0
  })
}
