import test_tabs { css }
import server/scenarios { anonymous }
import ./account { joined, signed_in }
import ./main { play }

with scenarios

test "a keeper adds a machine, but not two of one name" with test_tabs {
  play(() => {
    tab = signed_in("keeper").open_tab("/")
    for name in ["osprey", " Osprey"] {
      tab.type("Name", name)
      tab.click("Add machine")
    }

    expect tab.is_visible("There's already a machine called osprey.")
    expect tab.texts(css("li")) == ["osprey"]
  })
}

test "a developer can't add a machine, and a visitor can't list them" {
  play(() => {
    expect joined("ann").send(Server.machines.add("osprey")) fails e and e.kind is :forbidden
    expect anonymous().send(Server.machines.list()) fails e and e.kind is :signed_out
  })
}
