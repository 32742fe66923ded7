// What the page says to measure next, in labs that were worked out by hand.
import test_tabs { BrowserTab, css }
import server/scenarios
import ./lab {
  Lab, about, advice_shown, against_v1, fresh_lab, has_chosen, measure, measure_both,
  measure_two_links, others_shown, replace_setup, said, save_timings,
}
import ./machines
import ./main { play }
import ./setups { ShownSetup }

with scenarios

test "advice is for the setup in use that needs the fewest timings" with test_tabs {
  play(() => {
    Lab { keeper, osprey, heron, .. } = fresh_lab(build_count: 3)
    measure_two_links(keeper, osprey, heron)
    tab = against_v1(keeper, 3)
    if each(false, true) { tab.click("Swap") }
    expect advice_shown(tab) == "10 of v1 and 5 of v3 on heron #1"

    keeper.send(Server.machines.set_retired(heron.machine_id, true))
    tab.reload()
    expect advice_shown(tab) == "5 of v1 and 10 of v3 on osprey #1"

    _ = replace_setup(keeper, osprey)
    tab.reload()
    expect advice_shown(tab) == "10 of v1 and 10 of v3 on osprey #2"

    keeper.send(Server.machines.set_retired(osprey.machine_id, true))
    tab.reload()
    expect advice_shown(tab).starts_with("No machine is in use.") and tab.count(css(".next a")) == 0
  })
}

// Follows the advice to the form, and saves there.
fn take_advice(tab: BrowserTab, build: Str, setup: ShownSetup, typed: Str) {
  tab.click("Record {build} on {setup.label}")
  expect has_chosen(tab, build, setup)
  save_timings(tab, typed)
}

test "advice leads to the form, and back to an answer" with test_tabs {
  play(() => {
    Lab { keeper, osprey, heron, .. } = fresh_lab(build_count: 3)
    measure_two_links(keeper, osprey, heron)
    measure(keeper, osprey, "v3", "120")
    tab = against_v1(keeper, 3)
    expect tab.texts(css(".hop small")) == ["osprey #1"]
    expect said(tab) == ["Too few timings", "v3 takes 20.0% more time than v1"]
    expect advice_shown(tab) == "4 of v3 on osprey #1"
    take_advice(tab, "v3", osprey, "118 119 121 122")
    expect said(tab)[..2] == ["Slower", "v3 takes 20.0% more time than v1"]
  })
}

test "taking the advice moves the link to its setup" with test_tabs {
  play(() => {
    Lab { keeper, osprey, heron, .. } = fresh_lab(build_count: 3)
    measure_both(keeper, osprey, about(100, times: 4), about(101, times: 4))
    measure(keeper, heron, "v1", about(100))
    _ = replace_setup(keeper, osprey)
    tab = against_v1(keeper, 2)
    expect said(tab) == [
      "Too close to call",
      "v2 takes 1.0% more time than v1",
      "Likely between ×0.991 and ×1.029",
    ]
    expect advice_shown(tab) == "35 of v1 and 40 of v2 on heron #1"

    take_advice(tab, "v1", heron, about(100, times: 7))
    expect advice_shown(tab) == "40 of v2 on heron #1"
    take_advice(tab, "v2", heron, about(105, times: 8))
    expect tab.texts(css(".hop small")) == ["heron #1"]
    expect said(tab) == [
      "Slower",
      "Another setup disagrees",
      "v2 takes 5.0% more time than v1",
      "Likely between ×1.036 and ×1.064",
    ]
    expect others_shown(tab) == ["osprey #1", "Disagrees"]
  })
}

test "timings beyond the goal don't make up for the other build's" with test_tabs {
  play(() => {
    Lab { keeper, osprey, heron, .. } = fresh_lab(build_count: 3)
    measure_both(keeper, osprey, "100 100 100", "100 100 100")
    measure(keeper, heron, "v1", about(100, times: 4))
    expect advice_shown(against_v1(keeper, 2)) == "2 of v1 and 2 of v2 on osprey #1"
  })
}
