import test_tabs { css }
import server/scenarios
import ../share/values { Note }
import ./account { joined, signed_in }
import ./comparisons
import ./lab { add_machine, logged, measure }
import ./main { play, play_with_little_memory }
import ./timings

test "a developer searches the log, and withdraws and restores their own timing"
    with scenarios, test_tabs {
  play(() => {
    (keeper, ann) = (signed_in("keeper"), joined("ann"))
    measure(ann, add_machine(keeper, "osprey"), "v1", "10 120")
    measure(keeper, add_machine(keeper, "heron"), "v2", "7.25")
    tab = ann.open_tab("/log")
    expect tab.texts(css(".time")) == ["7.25 µs", "120 µs", "10 µs"]
    expect not tab.is_visible("Withdraw 7.25 µs of v2")
    tab.click("Withdraw 120 µs of v1")
    expect tab.is_visible("Withdrawn by ann")

    tab.visit("/log?search=heron")
    expect tab.texts(css(".time")) == ["7.25 µs"]
    tab.visit("/builds/1")
    tab.click("See its timings")
    expect tab.texts(css(".time")) == ["120 µs", "10 µs"]
    tab.visit("/log?filter=standing:withdrawn")
    tab.click("Restore 120 µs of v1")
    expect tab.count(css(".time")) == 0
  })
}

test "the log can't be sorted by value, even if a caller asks" with scenarios {
  play(() => {
    keeper = signed_in("keeper")
    measure(keeper, add_machine(keeper, "osprey"), "v1", "20 30 10")
    expect keeper.send(Server.log.page(Query { sort: "micros" })).rows.map(it => it.micros)
      == [20, 30, 10]
    expect keeper.send(Server.log.page(Query { sort: "-micros" })).rows.map(it => it.micros)
      == [10, 30, 20]
  })
}

test "a log that's larger than a request's memory can be read and compared" with scenarios {
  play_with_little_memory(() => {
    keeper = signed_in("keeper")
    (setup, note) = (add_machine(keeper, "osprey"), Note("😀".repeat(300)))
    for batch in 0..12 {
      _ = keeper.send(Server.timings.record(setup.id, "v{batch % 2}", "10 ".repeat(200), note))
    }

    if each(true, false) {
      expect logged(keeper).size == 25
    } else {
      expect keeper.send(Server.comparisons.compare(none, none))?.outcome is some(:chain([_]))
    }
  })
}
