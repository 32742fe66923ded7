// The record form keeps the build and the setup that were last chosen in it.
import random
import test_tabs { BrowserTab, css, role }
import server/scenarios { TestClient, wait }
import ./lab { Lab, Seed, fresh_lab, has_chosen, logged, measure, save_timings, timings_field }
import ./main { play }
import ./setups { ShownSetup }

with scenarios

fn select(tab: BrowserTab, setup: ShownSetup) { tab.type("Setup", "{setup.label} (current)") }

type Return = by_reload | from_log

fn come_back(tab: BrowserTab, way: Return) {
  match way {
    :by_reload => tab.reload()
    :from_log => {
      tab.click("Log")
      tab.back()
    }
  }
}

// Every timing, with the oldest first.
fn saved(reader: TestClient) -> List<Text> {
  logged(reader).reversed().map(it => "{it.micros.to_int(:down)} for {it.build} on {it.setup}")
}

test "case 1: typed timings come back with the setup that was selected last" with test_tabs {
  play(() => {
    Lab { ann, osprey, heron, .. } = fresh_lab(build_count: 2)
    measure(ann, heron, "v1", "10")
    measure(ann, heron, "v2", "20")
    tab = ann.open_tab("/")
    tab.click("Record v2 on heron #1")
    select(tab, osprey)
    tab.click("Record")
    select(tab, heron)
    tab.type(timings_field, "21")
    tab.back()
    come_back(tab, each(:by_reload, :from_log))
    tab.click("Save timings")
    expect saved(ann) == ["10 for v1 on heron #1", "20 for v2 on heron #1", "21 for v2 on heron #1"]
  })
}

test "case 2: Back and a reload keep the last setup, and a link that names one changes it"
    with test_tabs {
  play(() => {
    Lab { ann, osprey, heron, .. } = fresh_lab(build_count: 2)
    tab = ann.open_tab("/record")
    select(tab, heron)
    tab.click("Record")
    select(tab, osprey)
    tab.back()
    tab.reload()
    expect has_chosen(tab, "", osprey)

    for (build, timing) in [("v1", "10"), ("v2", "20")] {
      tab.type("Build", build)
      save_timings(tab, timing)
    }

    expect saved(ann) == ["10 for v1 on osprey #1", "20 for v2 on osprey #1"]
    select(tab, heron)
    tab.click("Compare")
    tab.click("Record v1 on osprey #1")
    expect has_chosen(tab, "v1", osprey)
  })
}

test "case 3: the form doesn't go back to the build that it was opened for" with test_tabs {
  play(() => {
    Lab { ann, heron, .. } = fresh_lab(build_count: 2)
    tab = ann.open_tab("/builds/2")
    tab.click("Record timings")
    select(tab, heron)
    save_timings(tab, "21")
    tab.type("Build", "v1")
    save_timings(tab, "22")
    come_back(tab, each(:by_reload, :from_log))
    save_timings(tab, "23")
    expect saved(ann) == ["21 for v2 on heron #1", "22 for v1 on heron #1", "23 for v1 on heron #1"]

    tab.type(timings_field, "24")
    tab.type("Build", "v2")
    come_back(tab, :from_log)
    expect has_chosen(tab, "v2", heron)
    expect tab.value(timings_field) == "24" or tab.screen().contains("“24”")
  })
}

test "typing comes back with a build and a setup that were changed for it" with test_tabs {
  play(() => {
    Lab { ann, osprey, heron, .. } = fresh_lab(build_count: 2)
    tab = ann.open_tab("/record?build=v1&setup={osprey.id}")
    tab.type("Build", "v2")
    select(tab, heron)
    tab.type(timings_field, "21")
    come_back(tab, each(:by_reload, :from_log))
    expect has_chosen(tab, "v2", heron) and tab.value(timings_field) == "21"
  })
}

test "timings that were left don't come back once a link has chosen another build" with test_tabs {
  play(() => {
    Lab { ann, heron, .. } = fresh_lab(build_count: 2)
    var tab = ann.open_tab("/record?build=v1&setup={heron.id}")
    tab.type(timings_field, "21")
    if each(false, true) {
      tab.close()
      tab = ann.open_tab("/record?build=v2&setup={heron.id}")
    } else {
      tab.click("Compare")
      tab.click("Record v2 on heron #1")
      tab.back()
      tab.back()
      expect tab.screen().contains("“21”")
    }

    expect has_chosen(tab, "v2", heron) and tab.value(timings_field) == ""
  })
}

// Only a real browser keeps a page that was left, and wakes it at Back.
test "a page that Back wakes has what was chosen since" with test_tabs {
  play(() => {
    Lab { ann, osprey, heron, .. } = fresh_lab(build_count: 2)
    tab = ann.open_tab("/record")
    expect not tab.overflows_horizontally(css("html"))  // This moves the test to Chromium.
    select(tab, osprey)
    if each(false, true) { tab.type(timings_field, "21") }
    wait(1s)
    tab.visit("/record?build=v2&setup={heron.id}")
    wait(1s)
    tab.back()
    wait(1s)
    expect has_chosen(tab, "v2", heron) and tab.value(timings_field) == ""
  })
}

test "each tab has its own choice" with test_tabs {
  play(() => {
    Lab { ann, osprey, heron, .. } = fresh_lab(build_count: 2)
    one = ann.open_tab("/record?build=v1&setup={osprey.id}")
    other = ann.open_tab("/record?build=v2&setup={heron.id}")
    one.reload()
    other.reload()
    expect has_chosen(one, "v1", osprey) and has_chosen(other, "v2", heron)
  })
}

test "the form asks again for a choice that the browser couldn't store" with test_tabs {
  play(() => {
    Lab { ann, osprey, heron, .. } = fresh_lab(build_count: 2)
    tab = ann.open_tab("/record?build=v1&setup={osprey.id}")
    tab.set_storage_full(true)
    select(tab, heron)
    tab.reload()
    expect tab.value("Build") == "" and tab.value("Setup") == "0"
    save_timings(tab, "21")
    expect tab.screen().contains("Enter a build's name") and saved(ann).is_empty()
  })
}

test "it asks too if Forward leads to a link that never loaded, and names another build"
    with test_tabs {
  play(() => {
    Lab { ann, heron, .. } = fresh_lab(build_count: 2)
    tab = ann.open_tab("/record?build=v1&setup={heron.id}")
    tab.click("Compare")
    tab.set_network(:late_reply(1s), only: "machines/list")
    tab.click("Record v2 on heron #1")
    tab.back()
    wait(5s)
    tab.forward()
    expect has_chosen(tab, "", heron)
  })
}

// ## Any way through the history

type Move =
  | type_build
  | pick_build
  | select_setup
  | type_timings
  | save_timings
  | open_form
  | open_log
  | follow_build
  | follow_advice
  | open_address
  | back
  | forward
  | reload

const likelier: List<Move> = [:type_timings, :type_timings, :back, :back, :back, :forward, :forward]

// What the person has done, with no thought for how the page keeps it.
data Walk {
  build: Text = "",
  setup: Text = "0",
  chosen_for: Map<Text, (Text, Text)> = Map(),  // the last build and setup for each typed timing
  behind: Int = 0,                              // how many times Back can be pressed
  ahead: Int = 0,
}

test "however someone moves, the form has their last choice, and a timing has its own" (seed: Seed)
    with test_tabs {
  set_time_limit(2m)
  play(() => {
    Lab { ann, osprey, heron, .. } = fresh_lab(build_count: 2)
    tab = ann.open_tab("/record")
    var rng = random.new(seed), walk = Walk {}
    for step in 1..=80 {
      move = rng.choice(Move.all + likelier) else never
      (build, setup) = (rng.between(1, 2), rng.choice([copy osprey, copy heron]) else never)
      is_entry = move is :type_build | :pick_build | :select_setup | :type_timings | :save_timings
      if is_entry and not tab.is_visible(timings_field) { continue }
      make_move(ann, tab, edit walk, move, build, setup, "{step}")
      wait(1s)
      if not tab.is_visible(timings_field) { continue }

      shown = (tab.value("Build"), tab.value("Setup"))
      typed = tab.value(timings_field)
      expect shown == (walk.build, walk.setup)
      if typed.is_empty() { continue }
      if is_entry { walk.chosen_for[typed] = shown }
      expect walk.chosen_for.get(typed) == shown
    }
  })
}

fn make_move(
  ann: TestClient,
  tab: BrowserTab,
  edit walk: Walk,
  move: Move,
  build: Int,
  setup: ShownSetup,
  timing: Str,
) {
  (name, id) = ("v{build}", "{setup.id}")
  match move {
    :type_build => {
      tab.type("Build", name)
      tab.press("escape")
    }
    :pick_build => {
      tab.type("Build", "v")
      tab.click(css("[role=option]", text: name))
    }
    :select_setup => select(tab, setup)
    :type_timings => tab.type(timings_field, timing)
    :save_timings => save_if_ready(ann, tab, edit walk)
    :open_form => walk.follow(tab, "Record")
    :open_log => walk.follow(tab, "Log")
    :follow_build => {
      walk.follow(tab, "Builds")
      walk.follow(tab, name)
      walk.follow(tab, "Record timings")
    }
    :follow_advice => {
      walk.follow(tab, "Compare")
      link = "Record {name} on {setup.label}"
      if not tab.is_visible(link) { return }
      walk.follow(tab, link)
    }
    :open_address => {
      tab.visit("/record?build={name}&setup={id}")
      (walk.behind, walk.ahead) = (walk.behind + 1, 0)
    }
    :back => while walk.behind > 0 {
      tab.back()
      (walk.behind, walk.ahead) = (walk.behind - 1, walk.ahead + 1)
      if tab.is_visible(timings_field) { break }
    }
    :forward => while walk.ahead > 0 {
      tab.forward()
      (walk.behind, walk.ahead) = (walk.behind + 1, walk.ahead - 1)
      if tab.is_visible(timings_field) { break }
    }
    :reload => tab.reload()
  }

  if move is :type_build | :pick_build | :follow_build | :follow_advice | :open_address {
    walk.build = name
  }

  if move is :select_setup | :follow_advice | :open_address { walk.setup = id }
}

fn Walk.follow(edit self, tab: BrowserTab, link: Str) {
  from = tab.address()
  tab.click(role(:link, link))
  (@behind, @ahead) = (@behind + Int(tab.address() != from), 0)
}

fn save_if_ready(ann: TestClient, tab: BrowserTab, edit walk: Walk) {
  (typed, from) = (tab.value(timings_field), tab.address())
  if typed.is_empty() or walk.build.is_empty() or walk.setup == "0" { return }
  tab.click("Save timings")
  label = if walk.setup == "1" { "osprey #1" } else { "heron #1" }
  expect saved(ann).last() == "{typed} for {walk.build} on {label}"

  // A save leads back to the comparison that asked for it.
  if tab.address() != from { (walk.behind, walk.ahead) = (walk.behind + 1, 0) }
}
