import random
import test_tabs { css }
import server/scenarios
import ../share/values { Name, Note }
import ./comparisons
import ./lab { Lab, add_build, add_machine, joined, logged, measure, signed_in, withdrawing }
import ./main { play, play_with_little_memory }
import ./timings

test "a developer searches the log, and withdraws and restores their own timing"
    with scenarios, test_tabs {
  play(() => {
    (keeper, ann) = (signed_in("keeper"), joined("ann"))
    measure(ann, add_machine(keeper, "osprey"), "v1", "10 120")
    measure(keeper, add_machine(keeper, "heron"), "v2", "7.25")
    tab = ann.open_tab("/log")
    expect tab.texts(css(".time")) == ["7.25 µs", "120 µs", "10 µs"]
    expect not tab.is_visible("Withdraw 7.25 µs of v2")
    tab.click("Withdraw 120 µs of v1")
    expect tab.is_visible("Withdrawn by ann")

    tab.visit("/log?search=heron")
    expect tab.texts(css(".time")) == ["7.25 µs"]
    tab.visit("/builds/1")
    tab.click("See its timings")
    expect tab.texts(css(".time")) == ["120 µs", "10 µs"]
    tab.visit("/log?filter=standing:withdrawn")
    tab.click("Restore 120 µs of v1")
    expect tab.count(css(".time")) == 0
  })
}

test "the log can't be sorted by value, even if a caller asks" with scenarios {
  play(() => {
    keeper = signed_in("keeper")
    measure(keeper, add_machine(keeper, "osprey"), "v1", "20 30 10")
    expect keeper.send(Server.log.page(Query { sort: "micros" })).rows.map(it => it.micros)
      == [20, 30, 10]
    expect keeper.send(Server.log.page(Query { sort: "-micros" })).rows.map(it => it.micros)
      == [10, 30, 20]
  })
}

test "a log that's larger than a request's memory can be read and compared" with scenarios {
  play_with_little_memory(() => {
    keeper = signed_in("keeper")
    (setup, note) = (add_machine(keeper, "osprey"), Note("😀".repeat(300)))
    for batch in 0..12 {
      _ = keeper.send(Server.timings.record(setup.id, "v{batch % 2}", "10 ".repeat(200), note))
    }

    if each(true, false) {
      expect logged(keeper).size == 25
    } else {
      expect keeper.send(Server.comparisons.compare(none, none))?.outcome is some(:chain([_], _))
    }
  })
}

// Neighbors often differ in just one thing, so a row that's judged by another's text shows up.
test "a search and the filters give just the matching timings, a page at a time" (seed: u32)
    with scenarios {
  play(() => {
    (keeper, ann) = (signed_in("keeper"), joined("ann"))
    places = [add_machine(keeper, "osprey"), add_machine(keeper, "heron")]
    build_ids = [add_build(ann, "v0"), add_build(ann, "v1")]
    var rng = random.new(seed), typed = List<(Text, BuildId, Bool)>()
    for value in 1..=20 {
      (build, setup) = (rng.below(2), places[rng.below(2)])
      (author, name) = if rng.below(2) == 0 { (ann, "ann") } else { (keeper, "lab keeper") }
      note = if rng.below(2) == 0 { "cold" } else { "warm" }
      _ = author.send(Server.timings.record(setup.id, "v{build}", "{value}", Note(note)))
      counts = rng.below(4) > 0
      if not counts { keeper.send(withdrawing(TimingId(value))) }

      typed.push(("v{build} {setup.label} {name} {note}", build_ids[build], counts))
    }

    for search in ["", "V1", "heron", "ann", "cold", "warm keeper osprey", "kite"] {
      for filter in ["", "build:1", "standing:counted", "build:1,standing:counted"] {
        wanted = List.filled_by(20, i => i + 1).filter(value => {
          (text, build_id, counts) = typed[value - 1]
          search.lower_ascii().words().all(word => text.contains(word))
            and (build_id == BuildId(1) or not filter.contains("build"))
            and (counts or not filter.contains("standing"))
        })

        var found = List<Int>()
        for page in 1..=max(1, wanted.size.ceil_div(10)) {
          query = Query { search, filter, sort: "recorded_at", page, page_size: 10 }
          shown = ann.send(Server.log.page(query))
          expect shown.total == wanted.size
          found += shown.rows.map(entry => entry.micros.units / 1000)
        }

        expect found == wanted
      }
    }
  })
}

test "a search may have all of a row's text, and a longer one is refused"
    with scenarios, test_tabs {
  play(() => {
    keeper = signed_in("keeper")
    (machine, build, note) = ("m".repeat(60), Name("b".repeat(60)), Note("é ".repeat(150)))
    _ = keeper.send(Server.timings.record(add_machine(keeper, machine).id, build, "10", note))
    search = "{build} {machine} #1 Lab keeper {note}".pad_end(600)
    expect keeper.send(Server.log.page(Query { search })).total == 1

    tab = keeper.open_tab("/log?search={"b".repeat(601)}")
    expect tab.is_visible("Search for at most 600 characters.")
  })
}

test "a filter may have 400 builds, but not 500" with scenarios {
  play(() => {
    keeper = signed_in("keeper")
    measure(keeper, add_machine(keeper, "osprey"), "v1", "10")
    ticked = List.filled_by(500, i => "build:{i + 1}")
    expect keeper.send(Server.log.page(Query { filter: ticked[..400].join(",") })).total == 1
    expect keeper.send(Server.log.page(Query { filter: ticked.join(",") })) fails e
      and e.message == "Choose fewer filters."
  })
}
