// The record form keeps the build and the setup that were last chosen in it.
import test_tabs { BrowserTab, css }
import server/scenarios { TestClient }
import ./account { joined, signed_in }
import ./lab { add_build, add_machine, logged, measure }
import ./main { play }
import ./setups { ShownSetup }

with scenarios

const timings_field = "Timings in microseconds"

// Gives Ann, osprey #1 and heron #1. The builds are v1 and v2.
fn fresh_lab() -> (TestClient, ShownSetup, ShownSetup) {
  (keeper, ann) = (signed_in("keeper"), joined("Ann"))
  for name in ["v1", "v2"] { _ = add_build(ann, name) }
  (osprey, heron) = (add_machine(keeper, "osprey"), add_machine(keeper, "heron"))
  (ann, osprey, heron)
}

fn select(tab: BrowserTab, setup: ShownSetup) { tab.type("Setup", "{setup.label} (current)") }

fn save(tab: BrowserTab, timings: Str) {
  tab.type(timings_field, timings)
  tab.click("Save timings")
}

type Return = by_reload | from_log

fn come_back(tab: BrowserTab, way: Return) {
  match way {
    :by_reload => tab.reload()
    :from_log => {
      tab.click("Log")
      tab.back()
    }
  }
}

fn has_chosen(tab: BrowserTab, build: Str, setup: ShownSetup) -> Bool {
  tab.value("Build") == build and tab.value("Setup") == "{setup.id}"
}

// Every timing, with the oldest first.
fn saved(reader: TestClient) -> List<Text> {
  logged(reader).reversed().map(it => "{it.micros.to_int(:down)} for {it.build} on {it.setup}")
}

test "case 1: typed timings come back with the setup that was selected last" with test_tabs {
  play(() => {
    (ann, osprey, heron) = fresh_lab()
    measure(ann, heron, "v1", "10")
    measure(ann, heron, "v2", "20")
    tab = ann.open_tab("/")
    tab.click("Record v2 on heron #1")
    select(tab, osprey)
    tab.click("Record")
    select(tab, heron)
    tab.type(timings_field, "21")
    tab.back()
    come_back(tab, each(:by_reload, :from_log))
    tab.click("Save timings")
    expect saved(ann) == ["10 for v1 on heron #1", "20 for v2 on heron #1", "21 for v2 on heron #1"]
  })
}

test "case 2: Back and a reload keep the last setup, and a link that names one changes it"
    with test_tabs {
  play(() => {
    (ann, osprey, heron) = fresh_lab()
    tab = ann.open_tab("/record")
    select(tab, heron)
    tab.click("Record")
    select(tab, osprey)
    tab.back()
    tab.reload()
    expect has_chosen(tab, "", osprey)

    for (build, timing) in [("v1", "10"), ("v2", "20")] {
      tab.type("Build", build)
      save(tab, timing)
    }

    expect saved(ann) == ["10 for v1 on osprey #1", "20 for v2 on osprey #1"]
    select(tab, heron)
    tab.click("Compare")
    tab.click("Record v1 on osprey #1")
    expect has_chosen(tab, "v1", osprey)
  })
}

test "case 3: the form doesn't go back to the build that it was opened for" with test_tabs {
  play(() => {
    (ann, _, heron) = fresh_lab()
    tab = ann.open_tab("/builds/2")
    tab.click("Record timings")
    select(tab, heron)
    save(tab, "21")
    tab.type("Build", "v1")
    save(tab, "22")
    come_back(tab, each(:by_reload, :from_log))
    save(tab, "23")
    expect saved(ann) == ["21 for v2 on heron #1", "22 for v1 on heron #1", "23 for v1 on heron #1"]

    tab.type(timings_field, "24")
    tab.type("Build", "v2")
    come_back(tab, :from_log)
    expect has_chosen(tab, "v2", heron)
    expect tab.value(timings_field) == "24" or tab.screen().contains("“24”")
  })
}
