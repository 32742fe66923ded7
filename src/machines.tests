import test_tabs { css }
import server/scenarios { anonymous }
import ./account { joined, signed_in }
import ./lab { add_machine, replace_setup }
import ./main { play }

with scenarios

test "a keeper adds a machine, but not two of one name" with test_tabs {
  play(() => {
    tab = signed_in("keeper").open_tab("/")
    for name in ["osprey", " Osprey"] {
      tab.click("Machines")
      tab.click("Add a machine")
      tab.type("Name", name)
      tab.type("How is it set up?", "Kernel 6.1")
      tab.click("Add machine")
    }

    expect tab.is_visible("There's already a machine called osprey.")
    tab.click("Cancel")
    expect tab.texts(css(".card h2")) == ["osprey"] and tab.is_visible("Kernel 6.1")
  })
}

test "the list shows each machine's latest setup, with retired machines last" with test_tabs {
  play(() => {
    keeper = signed_in("keeper")
    _ = replace_setup(keeper, add_machine(keeper, "osprey"))
    tab = keeper.open_tab("/machines/{add_machine(keeper, "hren").machine_id}")
    tab.click("More actions")
    tab.click("Rename")
    tab.type("Name", "heron")
    tab.click("Save")
    tab.click("More actions")
    tab.click("Retire")
    expect not tab.is_visible("Start a new setup")

    tab.click("Machines")
    expect tab.texts(css(".card h2")) == ["osprey", "heron"]
    expect tab.texts(css(".card p")) == ["New kernel", "As delivered"]
    expect tab.texts(css(".card .badge")) == ["In use", "Retired"]
    expect tab.is_visible("Setup #2, since Mar 1, 2027")
  })
}

test "a developer can't change a machine, and a visitor can't see one" {
  play(() => {
    (ann, id) = (joined("ann"), add_machine(signed_in("keeper"), "osprey").machine_id)
    expect ann.send(Server.machines.add("heron", "New")) fails e and e.kind is :forbidden
    expect ann.send(Server.machines.set_retired(id, true)) fails e and e.kind is :forbidden
    expect ann.send(Server.machines.rename(id, Edit.of("osprey", "mine"))) fails e
      and e.kind is :forbidden
    expect anonymous().send(Server.machines.one(id)) fails e and e.kind is :signed_out
  })
}
