import test_tabs { css }
import server/scenarios { anonymous }
import ./lab { add_machine, joined, replace_setup, signed_in }
import ./main { play }
import ./state { empty_state }

with scenarios

test "a keeper adds a machine, but not two of one name" with test_tabs {
  play(() => {
    tab = signed_in("keeper").open_tab("/")
    for name in ["osprey", " Osprey"] {
      tab.click("Machines")
      tab.click("Add a machine")
      tab.type("Name", name)
      tab.type("How is it set up?", "Kernel 6.1")
      tab.click("Add machine")
    }

    expect tab.is_visible("There's already a machine called osprey.")
    tab.click("Cancel")
    expect tab.texts(css(".card h2")) == ["osprey"] and tab.is_visible("Kernel 6.1")
  })
}

test "spacing doesn't make another name, but a machine's own can be respaced" {
  play(() => {
    keeper = signed_in("keeper")
    (first, other) = (add_machine(keeper, "lab 1"), add_machine(keeper, "heron"))
    refusal = "There's already a machine called lab 1."
    for name in ["lab  1", "lab1", "LAB\u{a0}1"] {
      expect add_machine(keeper, name) fails e and e.message == refusal
      renaming = Server.machines.rename(other.machine_id, Edit.of("heron", Name(name)))
      expect keeper.send(renaming) fails e and e.message == refusal
    }

    expect keeper.send(Server.machines.rename(first.machine_id, Edit.of("lab 1", "Lab1"))) == "Lab1"
  })
}

test "machines that were saved under one name keep it, and no other gets it" {
  var db = empty_state()
  db.machines.insert(MachineId(1), Machine { name: "lab 1" })
  db.machines.insert(MachineId(2), Machine { name: "lab1" })
  expect check_name(db, MachineId(2), each("lab1", "lab 2")) succeeds
  expect check_name(db, MachineId(2), "lab 1") fails _
  expect check_name(db, MachineId(3), "l ab1") fails _
}

test "the list shows each machine's latest setup, with retired machines last" with test_tabs {
  play(() => {
    keeper = signed_in("keeper")
    _ = replace_setup(keeper, add_machine(keeper, "osprey"))
    tab = keeper.open_tab("/machines/{add_machine(keeper, "hren").machine_id}")
    tab.click("More actions")
    tab.click("Rename")
    tab.type("Name", "heron")
    tab.click("Save")
    tab.click("More actions")
    tab.click("Retire")
    expect not tab.is_visible("Start a new setup")

    tab.click("Machines")
    expect tab.texts(css(".card h2")) == ["osprey", "heron"]
    expect tab.texts(css(".card p")) == ["New kernel", "As delivered"]
    expect tab.texts(css(".card .badge")) == ["In use", "Retired"]
    expect tab.is_visible("Setup #2, since Mar 1, 2027")
  })
}

test "a developer can't change a machine, and a visitor can't see one" {
  play(() => {
    (ann, id) = (joined("ann"), add_machine(signed_in("keeper"), "osprey").machine_id)
    expect ann.send(Server.machines.add("heron", "New")) fails e and e.kind is :forbidden
    expect ann.send(Server.machines.set_retired(id, true)) fails e and e.kind is :forbidden
    expect ann.send(Server.machines.rename(id, Edit.of("osprey", "mine"))) fails e
      and e.kind is :forbidden
    expect anonymous().send(Server.machines.one(id)) fails e and e.kind is :signed_out
  })
}

test "a machine isn't given a name that doesn't show" {
  play(() => {
    keeper = signed_in("keeper")
    (id, refusal) = (add_machine(keeper, "osprey").machine_id, "Enter a name that shows.")
    expect add_machine(keeper, "\u{200e}") fails e and e.message == refusal
    renaming = Server.machines.rename(id, Edit.of("osprey", "\u{ad}"))
    expect keeper.send(renaming) fails e and e.message == refusal
  })
}
