// The other setups that the page lists under a link, in labs that were worked out by hand.
import test_tabs { css }
import server/scenarios { TestClient }
import ./lab {
  Lab, about, add_machine, against_v1, fresh_lab, measure, measure_both, measure_two_links,
  others_shown, replace_setup, said, timing_of, withdrawing,
}
import ./main { play }
import ./setups { ShownSetup }

with scenarios

// Gives osprey #2.
fn measure_three_setups(keeper: TestClient, osprey: ShownSetup, heron: ShownSetup) -> ShownSetup {
  measure_both(keeper, osprey, about(100), about(90))
  measure_both(keeper, heron, about(100, times: 2), about(112, times: 2))
  second = replace_setup(keeper, osprey)
  measure_both(keeper, second, "50", "20")
  second
}

const slower_on_heron: List<Text> = [
  "v2 takes 12.0% more time than v1",
  "Likely between ×1.092 and ×1.148",
]

test "a setup disagrees if its range misses the link's, and not if it has none" with test_tabs {
  play(() => {
    Lab { keeper, osprey, heron, .. } = fresh_lab(build_count: 3)
    _ = measure_three_setups(keeper, osprey, heron)
    tab = against_v1(keeper, 2)
    expect tab.texts(css(".hop small")) == ["heron #1"]
    expect said(tab) == ["Slower", "Another setup disagrees"] + slower_on_heron
    expect others_shown(tab) == ["osprey #1", "Disagrees", "osprey #2"]
    expect tab.texts(css(".others strong")) == ["×0.900", "×0.400"]
    expect tab.texts(css(".others small"))
      == ["Likely between ×0.865 and ×0.936", "Too few timings for a range"]

    tab.click("Swap")
    expect said(tab)[..2] == ["Faster", "Another setup disagrees"]
    expect others_shown(tab) == ["osprey #1", "Disagrees", "osprey #2"]
    expect tab.texts(css(".others strong")) == ["×1.111", "×2.500"]
  })
}

test "five other setups are listed, and the rest are counted" with test_tabs {
  play(() => {
    Lab { keeper, osprey, heron, .. } = fresh_lab(build_count: 3)
    var latest = measure_three_setups(keeper, osprey, heron)
    for _ in 3..=7 {
      latest = replace_setup(keeper, latest)
      measure_both(keeper, latest, about(100), about(108))
    }

    tab = against_v1(keeper, 2)
    newest: List<Text> = ["osprey #7", "osprey #6", "osprey #5", "osprey #4"]
    expect said(tab) == ["Slower", "Another setup disagrees"] + slower_on_heron
    expect others_shown(tab) == ["osprey #1", "Disagrees"] + newest + ["And 2 more"]

    keeper.send(withdrawing(timing_of(keeper, 88)))
    tab.reload()
    expect said(tab) == ["Slower"] + slower_on_heron
    expect others_shown(tab) == newest + ["osprey #3", "And 2 more"]
  })
}

test "another setup is listed under its own link, wherever that is in the chain" with test_tabs {
  play(() => {
    Lab { keeper, osprey, heron, .. } = fresh_lab(build_count: 3)
    wren = add_machine(keeper, "wren")
    measure(keeper, wren, "v2", about(100))
    measure(keeper, wren, "v3", about(150))
    measure_two_links(keeper, osprey, replace_setup(keeper, heron))
    tab = against_v1(keeper, 3)
    expect said(tab)[..2] == ["Too close to call", "Another setup disagrees"]
    expect tab.texts(css("h3, .others a")) == ["osprey #1", "heron #2", "wren #1"]
  })
}

test "another setup doesn't disagree only because its timings were rounded" with test_tabs {
  play(() => {
    Lab { keeper, osprey, heron, .. } = fresh_lab(build_count: 3)
    measure_both(keeper, osprey, "10 ".repeat(5), "10 ".repeat(5))
    measure_both(keeper, heron, "10.001 ".repeat(5), "10.401 ".repeat(5))
    tab = against_v1(keeper, 2)
    expect said(tab)
      == ["Slower", "v2 takes 4.0% more time than v1", "Likely between ×1.039 and ×1.041"]
    expect others_shown(tab) == ["osprey #1"]
    expect tab.texts(css(".others small")) == ["Likely between ×0.934 and ×1.071"]
  })
}
