// The record form: what it saves, what it says, and which build and setup it has.
import random
import test_tabs { BrowserTab, css, role }
import server/scenarios { TestClient, wait }
import ./builds
import ./lab {
  Lab, Seed, add_build, add_machine, drawn_name, fresh_lab, has_chosen, joined, logged, measure,
  renaming_build, replace_setup, save_timings, sign_in_by_form, signed_in, timings_field,
}
import ./machines
import ./main { play }
import ./setups { ShownSetup }

with scenarios

// What the Setup field holds while none is selected.
const no_setup = "0"

fn has_no_choice(tab: BrowserTab) -> Bool {
  tab.value("Build") == "" and tab.value("Setup") == no_setup
}

fn select(tab: BrowserTab, setup: ShownSetup) {
  tab.type("Setup", "{setup.label} ({setup.status.name})")
}

// Every timing, with the oldest first.
fn saved(reader: TestClient) -> List<Text> {
  logged(reader).reversed().map(it => "{it.micros.to_int(:down)} for {it.build} on {it.setup}")
}

// ## Saving

test "a lab with no machine has no form" with test_tabs {
  play(() => {
    tab = joined("Ann").open_tab("/record")
    expect tab.is_visible("The keeper has to add a machine before timings can be recorded.")
    expect tab.count(css("form")) == 0
  })
}

test "a save empties the timings, and keeps the build, the setup and the note" with test_tabs {
  play(() => {
    Lab { ann, heron, .. } = fresh_lab()
    tab = ann.open_tab("/record")
    tab.type("Build", "v1")
    select(tab, heron)
    tab.type("Note (optional)", "cold cache")
    save_timings(tab, "12.4\u{3bc}s 12.6")  // That's the Greek letter, and not the micro sign.
    expect has_chosen(tab, "v1", heron) and tab.value("Note (optional)") == "cold cache"
    expect tab.value(timings_field) == ""

    save_timings(tab, "13")
    expect logged(ann).map(it => it.micros) == [13, 12.6, 12.4]
    for it in logged(ann) {
      expect it.build == "v1" and it.setup == "heron #1" and it.note == "cold cache"
    }
  })
}

test "a form keeps its setup if the keeper starts a new one meanwhile" with test_tabs {
  play(() => {
    keeper = signed_in("keeper")
    setup = add_machine(keeper, "osprey")
    tab = joined("ann").open_tab("/record")
    tab.type("Build", "v1")
    tab.type("Setup", "osprey #1 (current)")
    tab.type(timings_field, "30, 10.5, 10")
    expect tab.is_visible("3 timings, with a median of 10.5 µs")
    _ = replace_setup(keeper, setup)
    wait(1m)
    expect tab.has_text(css(".alert.warning"), "osprey #1 is no longer in use.")

    tab.set_network(each(:ok, :lost_reply(1)))
    tab.click("Save timings")
    wait(1m)
    expect logged(keeper).map(entry => entry.setup) == List.filled(3, Text("osprey #1"))
    expect tab.value(timings_field) == ""
  })
}

test "no setup is selected for anyone, and a mistake is explained" with test_tabs {
  play(() => {
    _ = add_machine(signed_in("keeper"), "osprey")
    tab = joined("ann").open_tab("/record?build=v1")
    save_timings(tab, "12,5")
    expect tab.has_text(css("body"), "Select the setup that you measured on.")
    tab.type("Setup", "osprey #1 (current)")
    tab.click("Save timings")
    expect tab.has_text(css("body"), "“12,5” has a comma in it.")
    expect tab.value(timings_field) == "12,5"
    tab.type("Build", "\u{ad}")
    save_timings(tab, "12.5")
    expect tab.has_text(css("body"), "Enter a name that shows.")
  })
}

fn crowded_line(number: Int) -> Text {
  "Line {number} has more than one number. Put one timing on each line, or all of them on one line."
}

test "pasted lines with two numbers are refused, by the page and by the server alone"
    with test_tabs {
  play(() => {
    keeper = signed_in("keeper")
    setup = add_machine(keeper, "heron")
    (pasted, refusal) = each(
      ("1 250 µs\n1 260 µs\n1 270 µs", crowded_line(1)),
      ("1. 12.4\n2. 12.6\n3. 12.5", crowded_line(1)),
      ("12.4, 12.6\n13", crowded_line(1)),
      ("12.4\n\n12.6; 12.5", crowded_line(3)),
      ("\n12.4\n12.6 12.5", crowded_line(3)),
      ("1 250\nfast", Text("“fast” isn't a timing.")),
    )

    expect measure(keeper, setup, "v9", pasted) fails e and e.message.starts_with(refusal)
    tab = keeper.open_tab("/record?build=v9&setup={setup.id}")
    tab.paste(timings_field, pasted)
    expect not tab.screen().contains("with a median of")
    tab.click("Save timings")
    expect tab.has_text(css("form"), refusal) and tab.value(timings_field) == pasted
    expect logged(keeper).is_empty() and keeper.send(Server.builds.list()).is_empty()

    tab.type(timings_field, "12.4\n12.6")
    expect tab.is_visible("2 timings, with a median of 12.5 µs")
  })
}

// ## The build's name

test "a build's name that's typed with other spacing is that build" with test_tabs {
  play(() => {
    keeper = signed_in("keeper")
    setup = add_machine(keeper, "osprey")
    measure(keeper, setup, "rc 1", "10")
    tab = keeper.open_tab("/record?setup={setup.id}")
    tab.type("Build", "RC1")
    expect tab.texts(css("[role=option]")) == ["rc 1"]
    save_timings(tab, "11")
    expect logged(keeper).map(entry => entry.build) == ["rc 1", "rc 1"]
  })
}

const new_build_notice = "will be added as a new build."

test "the record form says so if its suggested build has been renamed meanwhile" with test_tabs {
  play(() => {
    keeper = signed_in("keeper")
    _ = add_machine(keeper, "osprey")
    (first, _) = (add_build(keeper, "v1"), add_build(keeper, "v2"))
    tab = keeper.open_tab("/")
    tab.click("Record v1 on osprey #1")
    tab.type(timings_field, "10")
    expect not tab.screen().contains(new_build_notice)
    _ = keeper.send(renaming_build(first, "v1", each("v1.0", "first")))
    wait(5s)
    expect tab.screen().contains(new_build_notice)
  })
}

test "the record form calls a build new just when saving adds one" (seed: Seed) with test_tabs {
  set_time_limit(2m)
  play(() => {
    keeper = signed_in("keeper")
    (setup, tab) = (add_machine(keeper, "osprey"), keeper.open_tab("/record"))
    var rng = random.new(seed)
    for _ in 0..10 {
      name = drawn_name(edit rng)
      tab.type("Build", name)
      (said_new, count) = (tab.screen().contains(new_build_notice), build_count(keeper))
      measure(keeper, setup, name, "10")
      wait(1s)
      expect build_count(keeper) == count + Int(said_new)
    }
  })
}

fn build_count(reader: TestClient) -> Int { reader.send(Server.builds.list()).size }

// ## Keeping the last choice

type Return = by_reload | from_log

fn come_back(tab: BrowserTab, way: Return) {
  match way {
    :by_reload => tab.reload()
    :from_log => {
      tab.click("Log")
      tab.back()
    }
  }
}

test "Back doesn't move typed timings to another setup" with test_tabs {
  play(() => {
    Lab { keeper, osprey, heron, .. } = fresh_lab()
    tab = keeper.open_tab("/record?build=v1&setup={heron.id}")
    tab.click("Record")
    select(tab, osprey)
    tab.type(timings_field, "20")
    tab.back()
    tab.click("Save timings")
    expect logged(keeper).map(entry => entry.setup) == ["osprey #1"]
  })
}

test "a reload keeps the setup that was selected, and not the one that was suggested"
    with test_tabs {
  play(() => {
    Lab { keeper, osprey, heron, .. } = fresh_lab()
    tab = keeper.open_tab("/record?build=v1&setup={heron.id}")
    select(tab, osprey)
    save_timings(tab, "20")
    tab.reload()
    expect tab.value("Setup") == "{osprey.id}"
  })
}

test "a form that was opened for one build and left doesn't stand in for the other's"
    with test_tabs {
  play(() => {
    Lab { ann, osprey, .. } = fresh_lab()
    for build in ["v1", "v2"] { measure(ann, osprey, build, "100") }
    tab = ann.open_tab("/?baseline=1&candidate=2")
    tab.click("Record v1 on osprey #1")
    tab.type(timings_field, "7 7")
    tab.back()
    tab.click("Record v2 on osprey #1")
    expect tab.value("Build") == "v2" and tab.value(timings_field) == ""
  })
}

test "typed timings come back with the setup that was selected last" with test_tabs {
  play(() => {
    Lab { ann, osprey, heron, .. } = fresh_lab(build_count: 2)
    measure(ann, heron, "v1", "10")
    measure(ann, heron, "v2", "20")
    tab = ann.open_tab("/")
    tab.click("Record v2 on heron #1")
    select(tab, osprey)
    tab.click("Record")
    select(tab, heron)
    tab.type(timings_field, "21")
    tab.back()
    come_back(tab, each(:by_reload, :from_log))
    tab.click("Save timings")
    expect saved(ann) == ["10 for v1 on heron #1", "20 for v2 on heron #1", "21 for v2 on heron #1"]
  })
}

test "Back and a reload keep the last setup, and a link that names one changes it" with test_tabs {
  play(() => {
    Lab { ann, osprey, heron, .. } = fresh_lab(build_count: 2)
    tab = ann.open_tab("/record")
    select(tab, heron)
    tab.click("Record")
    select(tab, osprey)
    tab.back()
    tab.reload()
    expect has_chosen(tab, "", osprey)

    for (build, timing) in [("v1", "10"), ("v2", "20")] {
      tab.type("Build", build)
      save_timings(tab, timing)
    }

    expect saved(ann) == ["10 for v1 on osprey #1", "20 for v2 on osprey #1"]
    select(tab, heron)
    tab.click("Compare")
    tab.click("Record v1 on osprey #1")
    expect has_chosen(tab, "v1", osprey)
  })
}

test "the form doesn't go back to the build that it was opened for" with test_tabs {
  play(() => {
    Lab { ann, heron, .. } = fresh_lab(build_count: 2)
    tab = ann.open_tab("/builds/2")
    tab.click("Record timings")
    select(tab, heron)
    save_timings(tab, "21")
    tab.type("Build", "v1")
    save_timings(tab, "22")
    come_back(tab, each(:by_reload, :from_log))
    save_timings(tab, "23")
    expect saved(ann) == ["21 for v2 on heron #1", "22 for v1 on heron #1", "23 for v1 on heron #1"]

    tab.type(timings_field, "24")
    tab.type("Build", "v2")
    come_back(tab, :from_log)
    expect has_chosen(tab, "v2", heron)
    expect tab.value(timings_field) == "24" or tab.screen().contains("“24”")
  })
}

test "typing comes back with a build and a setup that were changed for it" with test_tabs {
  play(() => {
    Lab { ann, osprey, heron, .. } = fresh_lab(build_count: 2)
    tab = ann.open_tab("/record?build=v1&setup={osprey.id}")
    tab.type("Build", "v2")
    select(tab, heron)
    tab.type(timings_field, "21")
    come_back(tab, each(:by_reload, :from_log))
    expect has_chosen(tab, "v2", heron) and tab.value(timings_field) == "21"
  })
}

test "timings that were left don't come back once a link has chosen another build" with test_tabs {
  play(() => {
    Lab { ann, heron, .. } = fresh_lab(build_count: 2)
    var tab = ann.open_tab("/record?build=v1&setup={heron.id}")
    tab.type(timings_field, "21")
    if each(false, true) {
      tab.close()
      tab = ann.open_tab("/record?build=v2&setup={heron.id}")
    } else {
      tab.click("Compare")
      tab.click("Record v2 on heron #1")
      tab.back()
      tab.back()
      expect tab.screen().contains("“21”")
    }

    expect has_chosen(tab, "v2", heron) and tab.value(timings_field) == ""
  })
}

// Only a real browser keeps a page that was left, and wakes it at Back.
test "a page that Back wakes has what was chosen since" with test_tabs {
  play(() => {
    Lab { ann, osprey, heron, .. } = fresh_lab(build_count: 2)
    tab = ann.open_tab("/record")
    expect not tab.overflows_horizontally(css("html"))  // This moves the test to Chromium.
    select(tab, osprey)
    if each(false, true) { tab.type(timings_field, "21") }
    wait(1s)
    tab.visit("/record?build=v2&setup={heron.id}")
    wait(1s)
    tab.back()
    wait(1s)
    expect has_chosen(tab, "v2", heron) and tab.value(timings_field) == ""
  })
}

test "each tab has its own choice" with test_tabs {
  play(() => {
    Lab { ann, osprey, heron, .. } = fresh_lab(build_count: 2)
    one = ann.open_tab("/record?build=v1&setup={osprey.id}")
    other = ann.open_tab("/record?build=v2&setup={heron.id}")
    one.reload()
    other.reload()
    expect has_chosen(one, "v1", osprey) and has_chosen(other, "v2", heron)
  })
}

test "neither a copy of the address nor the next person to sign in gets a link's choice"
    with test_tabs {
  play(() => {
    Lab { ann, heron, .. } = fresh_lab(build_count: 1)
    tab = ann.open_tab("/record?build=v1&setup={heron.id}")
    expect has_chosen(tab, "v1", heron)
    expect has_no_choice(ann.open_tab(tab.address()))

    tab.click("Sign out")
    sign_in_by_form(tab, "keeper")
    tab.click("Record")
    expect has_no_choice(tab)
  })
}

// A tab that stays open through a new release still has what the last one stored.
test "a stored choice is read, and a setup of 0 is none, there or in a link" with test_tabs {
  play(() => {
    Lab { ann, heron, .. } = fresh_lab()
    tab = ann.open_tab("/log")
    (stored, address, expected) = each(
      ("2", "/record", Text("{heron.id}")),
      ("0", "/record", Text(no_setup)),
      ("2", "/record?setup=0", Text(no_setup)),
    )

    choice = `{"build":"v1","setup":SETUP,"form_key":1,"shown_at":"/record?chosen=true"}`
    tab.store(:session, "record form", choice.replace("SETUP", stored))
    tab.visit(address)
    expect tab.value("Build") == "v1" and tab.value("Setup") == expected
    expect tab.address() == "/record?chosen=true"
    save_timings(tab, "10")
    expect tab.screen().contains("Select the setup that you") == (expected == no_setup)
  })
}

test "the form asks again for a choice that the browser couldn't store" with test_tabs {
  play(() => {
    Lab { ann, osprey, heron, .. } = fresh_lab(build_count: 2)
    tab = ann.open_tab("/record?build=v1&setup={osprey.id}")
    tab.set_storage_full(true)
    select(tab, heron)
    tab.reload()
    expect has_no_choice(tab)
    save_timings(tab, "21")
    expect tab.screen().contains("Enter a build's name") and saved(ann).is_empty()
  })
}

test "it asks too if Forward leads to a link that never loaded, and names another build"
    with test_tabs {
  play(() => {
    Lab { ann, heron, .. } = fresh_lab(build_count: 2)
    tab = ann.open_tab("/record?build=v1&setup={heron.id}")
    tab.click("Compare")
    tab.set_network(:late_reply(1s), only: "machines/list")
    tab.click("Record v2 on heron #1")
    tab.back()
    wait(5s)
    tab.forward()
    expect has_chosen(tab, "", heron)
  })
}

// ## Any way through the history

type Move =
  | type_build
  | pick_build
  | select_setup
  | type_timings
  | save
  | open_form
  | open_log
  | glance_at_machines
  | follow_build
  | follow_advice
  | open_address
  | back
  | forward
  | reload
  | keeper_starts_setup

const likelier: List<Move> = [
  :type_timings, :type_timings, :type_timings, :select_setup, :open_form, :back, :back, :back,
  :forward, :forward, :reload,
]

// What the person has done, with no thought for how the page keeps it.
data Walk {
  build: Text = "",
  setup: ShownSetup? = none,
  chosen_for: Map<Text, (Text, Text)> = Map(),  // the last build and setup for each typed timing
  behind: Int = 0,                              // how many times Back can be pressed
  ahead: Int = 0,
}

// What a move uses, if it needs a build, a setup or a timing.
data Drawn { build: Text, setup: ShownSetup, timing: Text }

test "however someone moves, the form has their last choice, and a timing has its own" (seed: Seed)
    with test_tabs {
  set_time_limit(5m)
  play(() => {
    lab = fresh_lab(build_count: 2)
    (address, start) = if seed % 2 == 0 {
      (Text("/record"), Walk {})
    } else {
      ("/record?build=v1&setup={lab.heron.id}", Walk { build: "v1", setup: lab.heron })
    }

    tab = lab.ann.open_tab(address)
    var rng = random.new(seed), walk = start
    for step in 1..=140 {
      move = rng.choice(Move.all + likelier) else never
      is_entry = move is :type_build | :pick_build | :select_setup | :type_timings | :save
      if is_entry and not tab.is_visible(timings_field) { continue }
      setup = rng.choice(setups_for(lab, move)) else never
      walk.make(move, Drawn { build: "v{rng.between(1, 2)}", setup, timing: "{step}" }, lab, tab)
      wait(2s)
      if not tab.is_visible(timings_field) { continue }

      shown = (tab.value("Build"), tab.value("Setup"))
      typed = tab.value(timings_field)
      expect shown == (walk.build, walk.setup.map(it => "{it.id}") else no_setup)
      if typed.is_empty() { continue }
      if is_entry { walk.chosen_for[typed] = shown }
      expect walk.chosen_for.get(typed) == shown
    }
  })
}

// Any setup can be chosen, but only one that's in use is advised or replaced.
fn setups_for(lab: Lab, move: Move) -> List<ShownSetup> {
  all = lab.ann.send(Server.machines.list()).flat_map(machine => machine.setups)
  all.filter(it => it.status is :current or move is not :follow_advice | :keeper_starts_setup)
}

fn Walk.make(edit self, move: Move, drawn: Drawn, lab: Lab, tab: BrowserTab) {
  Drawn { build, setup, timing } = drawn
  match move {
    :type_build => {
      tab.type("Build", build)
      tab.press("escape")
    }
    :pick_build => {
      tab.type("Build", "v")
      tab.click(css("[role=option]", text: build))
    }
    :select_setup => select(tab, setup)
    :type_timings => tab.type(timings_field, timing)
    :save => @save(lab.ann, tab)
    :open_form => @follow(tab, "Record")
    :open_log => @follow(tab, "Log")
    :glance_at_machines => {
      @follow(tab, "Machines")
      @go_back(tab)
    }
    :follow_build => for link in ["Builds", build, "Record timings"] { @follow(tab, link) }
    :follow_advice => {
      @follow(tab, "Compare")
      link = "Record {build} on {setup.label}"
      if not tab.is_visible(link) { return }
      @follow(tab, link)
    }
    :open_address => {
      tab.visit("/record?build={build}&setup={setup.id}")
      (@behind, @ahead) = (@behind + 1, 0)
    }
    :back => @go_back(tab)
    :forward => @go_forward(tab)
    :reload => tab.reload()
    :keeper_starts_setup => _ = replace_setup(lab.keeper, setup)
  }

  if move is :type_build | :pick_build | :follow_build | :follow_advice | :open_address {
    @build = build
  }

  if move is :select_setup | :follow_advice | :open_address { @setup = setup }
}

fn Walk.follow(edit self, tab: BrowserTab, link: Str) {
  from = tab.address()
  tab.click(role(:link, link))
  (@behind, @ahead) = (@behind + Int(tab.address() != from), 0)
}

// These two go on until they come to the form, or to the end of the history.
fn Walk.go_back(edit self, tab: BrowserTab) {
  while @behind > 0 {
    tab.back()
    (@behind, @ahead) = (@behind - 1, @ahead + 1)
    if tab.is_visible(timings_field) { break }
  }
}

fn Walk.go_forward(edit self, tab: BrowserTab) {
  while @ahead > 0 {
    tab.forward()
    (@behind, @ahead) = (@behind + 1, @ahead - 1)
    if tab.is_visible(timings_field) { break }
  }
}

// Save is pressed even if something is missing, and then it has to save nothing.
fn Walk.save(edit self, ann: TestClient, tab: BrowserTab) {
  (typed, from, earlier) = (tab.value(timings_field), tab.address(), saved(ann))
  tab.click("Save timings")
  if not typed.is_empty() and not @build.is_empty() and @setup is some(setup) {
    expect saved(ann).last() == "{typed} for {@build} on {setup.label}"
  } else {
    expect saved(ann) == earlier
  }

  // A save leads back to the comparison that asked for it.
  if tab.address() != from { (@behind, @ahead) = (@behind + 1, 0) }
}
