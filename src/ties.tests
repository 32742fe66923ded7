// Which of several chains the page shows, in labs that were worked out by hand.
import test_tabs { BrowserTab, css }
import server/scenarios { TestClient }
import ../share/values { MachineId }
import ./lab {
  add_build, add_machine, latest_setup, measure, replace_setup, restoring, signed_in, timing_of,
  withdrawing,
}
import ./main { play }

with scenarios

// Each row is a machine, a build, a time in microseconds and how often it was measured.
type Measured = (Str, Str, Int, Int)

// Adds osprey, heron, kite and wren in that order, and then v1 to v4. Returns the keeper.
fn lab_with(rows: [Measured]) -> TestClient {
  keeper = signed_in("keeper")
  machines = ["osprey", "heron", "kite", "wren"]
  setups = machines.map(name => add_machine(keeper, name))
  for name in ["v1", "v2", "v3", "v4"] { _ = add_build(keeper, name) }
  for (machine, build, time, count) in rows {
    measure(keeper, setups[machines.find(machine) else never], build, "{time} ".repeat(count))
  }

  keeper
}

// The chain, and then the verdict.
fn answer(tab: BrowserTab) -> Text {
  chain = tab.texts(css(".chain .build, .hop small")).join(", ")
  "{chain}: {tab.texts(css(".verdict")).join("")}"
}

test "of two chains that tie, the one through the newer setup is used" with test_tabs {
  play(() => {
    keeper = lab_with([
      ("osprey", "v1", 10, 3),
      ("osprey", "v3", 8, 3),
      ("heron", "v1", 10, 3),
      ("heron", "v2", 11, 3),
      ("kite", "v2", 20, 3),
      ("kite", "v3", 20, 3),
      ("kite", "v4", 20, 3),
    ])

    tab = keeper.open_tab("/?baseline=1&candidate=4")
    expect answer(tab) == "v1, heron #1, v2, kite #1, v4: v4 takes 10.0% more time than v1"
  })
}

// Osprey has more timings than heron, but both chains are only as well supported as kite.
const thin_on_kite: [Measured] = [
  ("osprey", "v1", 10, 5),
  ("osprey", "v2", 9, 5),
  ("heron", "v1", 20, 3),
  ("heron", "v2", 21, 3),
  ("kite", "v2", 30, 3),
  ("kite", "v3", 30, 3),
]

test "only the thinnest median's timings count, whichever way round it's asked" with test_tabs {
  play(() => {
    tab = lab_with(thin_on_kite).open_tab("/?baseline=1&candidate=3")
    expect answer(tab) == "v1, heron #1, v2, kite #1, v3: v3 takes 5.0% more time than v1"
    tab.click("Swap")
    expect answer(tab) == "v3, kite #1, v2, heron #1, v1: v1 takes 4.8% less time than v3"
  })
}

test "a withdrawn timing thins its chain until it's restored" with test_tabs {
  play(() => {
    keeper = lab_with(thin_on_kite)
    on_heron = timing_of(keeper, 21)
    keeper.send(withdrawing(on_heron))
    tab = keeper.open_tab("/?baseline=1&candidate=3")
    expect answer(tab) == "v1, osprey #1, v2, kite #1, v3: v3 takes 10.0% less time than v1"

    keeper.send(restoring(on_heron))
    tab.reload()
    expect answer(tab) == "v1, heron #1, v2, kite #1, v3: v3 takes 5.0% more time than v1"
  })
}

test "fewer links beat more timings and newer setups" with test_tabs {
  play(() => {
    tab = lab_with(thin_on_kite + [("osprey", "v3", 12, 1)]).open_tab("/?baseline=1&candidate=3")
    expect answer(tab) == "v1, osprey #1, v3: v3 takes 20.0% more time than v1"
  })
}

test "setups are read from the end of the build that was added later" with test_tabs {
  play(() => {
    keeper = lab_with([
      ("osprey", "v1", 10, 1),
      ("osprey", "v2", 9, 1),
      ("heron", "v1", 10, 1),
      ("heron", "v3", 12, 1),
      ("kite", "v3", 10, 1),
      ("kite", "v4", 10, 1),
      ("wren", "v2", 10, 1),
      ("wren", "v4", 10, 1),
    ])

    tab = keeper.open_tab("/?baseline=1&candidate=4")
    expect answer(tab) == "v1, osprey #1, v2, wren #1, v4: v4 takes 10.0% less time than v1"
    tab.click("Swap")
    expect answer(tab) == "v4, wren #1, v2, osprey #1, v1: v1 takes 11.1% more time than v4"
  })
}

test "on the same setups, the chain through the later build is used" with test_tabs {
  play(() => {
    keeper = lab_with([
      ("osprey", "v1", 10, 3),
      ("osprey", "v2", 9, 3),
      ("osprey", "v3", 8, 2),
      ("heron", "v2", 20, 3),
      ("heron", "v3", 20, 2),
      ("heron", "v4", 20, 2),
    ])

    tab = keeper.open_tab("/?baseline=1&candidate=4")
    expect answer(tab) == "v1, osprey #1, v3, heron #1, v4: v4 takes 20.0% less time than v1"
  })
}

test "the setup that was started later wins, though its machine is older" with test_tabs {
  play(() => {
    keeper = lab_with([("wren", "v1", 10, 1), ("wren", "v2", 9, 1)])
    upgraded = replace_setup(keeper, latest_setup(keeper, MachineId(1)))
    measure(keeper, upgraded, "v1", "10")
    measure(keeper, upgraded, "v2", "11")
    tab = keeper.open_tab("/?baseline=1&candidate=2")
    expect answer(tab) == "v1, osprey #2, v2: v2 takes 10.0% more time than v1"
  })
}
