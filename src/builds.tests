import test_tabs { css }
import server/scenarios
import ./account { joined, signed_in }
import ./lab { add_build }
import ./main { play }

with scenarios

test "a developer adds and edits a build, and the newest is listed first" with test_tabs {
  play(() => {
    ann = joined("ann")
    tab = ann.open_tab("/builds")
    expect tab.is_visible("No builds have been added yet.")
    _ = add_build(ann, "v1")
    tab.click("Add a build")
    tab.type("Name", "v2")
    tab.click("Add build")
    tab.click("Edit")
    tab.type("What changed", "Lock-free queue")
    tab.click("Save")
    tab.click("Builds")
    expect tab.texts(css("td .build")) == ["v2", "v1"] and tab.is_visible("Lock-free queue")
  })
}

test "no two builds have one name" {
  play(() => {
    ann = joined("ann")
    (_, v2) = (add_build(ann, "v1"), add_build(ann, "v2"))
    expect add_build(ann, "V1 ") fails e and e.message == "There's already a build called v1."
    expect ann.send(renaming(v2, "v2", "v1")) fails e
      and e.message == "There's already a build called v1."
  })
}

test "only its author or a keeper edits a build" with test_tabs {
  play(() => {
    (id, bo) = (add_build(joined("ann"), "v1"), joined("bo"))
    expect not bo.open_tab("/builds/{id}").is_visible("Edit")
    expect bo.send(renaming(id, "v1", "v2")) fails e and e.kind is :forbidden
    expect signed_in("keeper").send(renaming(id, "v1", "v2")).name == "v2"
  })
}

fn renaming(id: BuildId, was: Name, now: Name) -> calls.ExportCall<Details> {
  Server.builds.update(
    id,
    Edit.of(Details { name: was, note: "" }, Details { name: now, note: "" }),
  )
}
