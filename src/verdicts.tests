// How sure the page says that a comparison is, in labs that were worked out by hand.
import test_tabs { BrowserTab, css }
import server/scenarios { TestClient }
import ./lab {
  Lab, add_build, add_machine, fresh_lab, has_chosen, measure, replace_setup, save_timings,
  signed_in, timing_of, withdrawing,
}
import ./machines
import ./main { play }
import ./setups { ShownSetup }

with scenarios

// The five timings from 2 below to 2 above, so many times over.
fn about(time: Int, times: Int = 1) -> Text {
  "{time - 2} {time - 1} {time} {time + 1} {time + 2} ".repeat(times)
}

fn measure_both(keeper: TestClient, setup: ShownSetup, v1: Str, v2: Str) {
  measure(keeper, setup, "v1", v1)
  measure(keeper, setup, "v2", v2)
}

fn against_v1(reader: TestClient, candidate: Int) -> BrowserTab {
  reader.open_tab("/?baseline=1&candidate={candidate}")
}

// The badges, the sentence, and any range and line about rounding.
fn said(tab: BrowserTab) -> List<Text> {
  tab.texts(css(".badges .badge, .verdict, .range, .rounding"))
}

fn advice(tab: BrowserTab) -> Text { tab.texts(css(".advice")).join("") }

fn color(tab: BrowserTab) -> Text { tab.attribute(css(".verdict span"), "class") else "" }

test "case 1: a small difference is too close to call until there are enough timings"
    with test_tabs {
  play(() => {
    Lab { keeper, osprey, .. } = fresh_lab(build_count: 3)
    sentence = "v2 takes 2.0% more time than v1"
    measure_both(keeper, osprey, about(100), about(102))
    tab = against_v1(keeper, 2)
    expect said(tab) == ["Too close to call", sentence, "Likely between ×0.983 and ×1.058"]
    expect color(tab) == "" and advice(tab) == "5 of v1 and 5 of v2 on osprey #1"

    measure_both(keeper, osprey, about(100), about(102))
    tab.reload()
    expect said(tab) == ["Too close to call", sentence, "Likely between ×0.994 and ×1.047"]
    expect advice(tab) == "10 of v1 and 10 of v2 on osprey #1"

    measure_both(keeper, osprey, about(100, times: 2), about(102, times: 2))
    tab.reload()
    expect said(tab) == ["Slower", sentence, "Likely between ×1.001 and ×1.039"]
    expect color(tab) == "danger" and advice(tab) == ""
  })
}

test "case 2: a wild timing doesn't widen the range, but counts until it's withdrawn"
    with test_tabs {
  play(() => {
    Lab { keeper, osprey, .. } = fresh_lab(build_count: 3)
    measure_both(keeper, osprey, about(100), "108 109 110 111 500")
    tab = against_v1(keeper, 2)
    expect said(tab)
      == ["Slower", "v2 takes 10.0% more time than v1", "Likely between ×1.062 and ×1.140"]
    tab.click("Swap")
    expect said(tab)
      == ["Faster", "v1 takes 9.1% less time than v2", "Likely between ×0.877 and ×0.942"]
    expect color(tab) == "success"

    keeper.send(withdrawing(timing_of(keeper, 500)))
    tab.click("Swap")
    expect said(tab) == ["Too few timings", "v2 takes 9.5% more time than v1"]
    expect color(tab) == "" and tab.texts(css(".link-range")) == ["Too few timings for a range"]
    expect advice(tab) == "1 of v2 on osprey #1" and tab.texts(css(".next a")) == ["Record v2"]
  })
}

test "case 3: a narrow range that takes in ×1 is no change" with test_tabs {
  play(() => {
    Lab { keeper, osprey, .. } = fresh_lab(build_count: 3)
    (steady, same) = ("100 ".repeat(5), "about the same time as")
    fine = "100.001 ".repeat(5)
    (v1, v2, badge, words, range, is_widened) = each(
      (steady, "100.04 ".repeat(5), "No change", same, "×0.995 and ×1.005", true),
      (steady, "100.2 ".repeat(5), "No change", same, "×0.997 and ×1.007", true),
      (fine, "100.201 ".repeat(5), "Slower", "0.2% more time than", "×1.001 and ×1.003", false),
      (about(1000), about(1002), "No change", same, "×0.998 and ×1.006", false),
    )

    measure_both(keeper, osprey, v1, v2)
    tab = against_v1(keeper, 2)
    expect said(tab)[..3] == [badge, "v2 takes {words} v1", "Likely between {range}"]
    expect tab.is_visible(rounding_line) == is_widened
    expect color(tab) == (if badge == "Slower" { "danger" } else { "" }) and advice(tab) == ""
  })
}

test "a difference that rounds to 0.0% isn't no change while the timings are few or noisy"
    with test_tabs {
  play(() => {
    Lab { keeper, osprey, .. } = fresh_lab(build_count: 3)
    (typed, badge) = each((Text("100"), "Too few timings"), (about(100), "Too close to call"))
    measure_both(keeper, osprey, typed, typed)
    expect said(against_v1(keeper, 2))[..2] == [badge, "v2 takes about the same time as v1"]
  })
}

fn measure_two_links(keeper: TestClient, osprey: ShownSetup, heron: ShownSetup) {
  measure_both(keeper, osprey, about(100), about(110))
  measure(keeper, heron, "v2", about(200))
  measure(keeper, heron, "v3", about(186))
}

test "case 4: a chain can be too close to call though each of its links is clear" with test_tabs {
  play(() => {
    Lab { keeper, osprey, heron, .. } = fresh_lab(build_count: 3)
    measure_two_links(keeper, osprey, heron)
    tab = against_v1(keeper, 3)
    expect said(tab) == [
      "Too close to call",
      "v3 takes 2.3% more time than v1",
      "Likely between ×0.982 and ×1.065",
    ]
    expect tab.texts(css(".link-range"))
      == ["Likely between ×1.062 and ×1.140", "Likely between ×0.912 and ×0.948"]
  })
}

test "one thin link leaves the chain without a range, but not its other links" with test_tabs {
  play(() => {
    Lab { keeper, osprey, heron, .. } = fresh_lab(build_count: 3)
    measure_two_links(keeper, osprey, heron)
    keeper.send(withdrawing(timing_of(keeper, 188)))
    tab = against_v1(keeper, 3)
    expect said(tab) == ["Too few timings", "v3 takes 2.0% more time than v1"]
    expect tab.texts(css(".link-range"))
      == ["Likely between ×1.062 and ×1.140", "Too few timings for a range"]
  })
}

// Each link is ×10¹², so 26 of them are more than a float can hold.
test "a chain whose ratio overflows still gets its badge" with test_tabs {
  play(() => {
    keeper = signed_in("keeper")
    for link in 1..=26 {
      setup = add_machine(keeper, "rig {link}")
      measure(keeper, setup, "v{link}", "0.001 ".repeat(5))
      measure(keeper, setup, "v{link + 1}", "1000000000 ".repeat(5))
    }

    tab = against_v1(keeper, 27)
    expect said(tab)[0] == "Slower"
    tab.click("Swap")
    expect said(tab)[0] == "Faster"
  })
}

// ## Rounded timings

const rounding_line = "Rounded timings widen this range. Enter more decimals if you have them."

test "two builds that both gave 10 and 11 don't get a narrow range" with test_tabs {
  play(() => {
    Lab { keeper, osprey, .. } = fresh_lab(build_count: 3)
    measure_both(keeper, osprey, "10 10 10 10 11", "10 11 11 11 11")
    tab = against_v1(keeper, 2)
    range = "Likely between ×1.030 and ×1.174"
    expect said(tab) == ["Slower", "v2 takes 10.0% more time than v1", range, rounding_line]
    expect tab.texts(css(".link-range")) == [range]
    tab.click("Swap")
    expect said(tab) == [
      "Faster",
      "v1 takes 9.1% less time than v2",
      "Likely between ×0.852 and ×0.971",
      rounding_line,
    ]
  })
}

test "five 10s against five 10s is too close to call, and only timings that count set the step"
    with test_tabs {
  play(() => {
    Lab { keeper, osprey, .. } = fresh_lab(build_count: 3)
    measure_both(keeper, osprey, "10 ".repeat(5), "10 ".repeat(5))
    tab = against_v1(keeper, 2)
    (badge, same) = ("Too close to call", "v2 takes about the same time as v1")
    expect said(tab) == [badge, same, "Likely between ×0.934 and ×1.071", rounding_line]
    expect advice(tab) == "5 of v1 and 5 of v2 on osprey #1"

    measure(keeper, osprey, "v1", "10.001")
    tab.reload()
    expect said(tab) == [badge, same, "Likely between ×0.952 and ×1.050", rounding_line]

    keeper.send(withdrawing(timing_of(keeper, 10.001)))
    tab.reload()
    expect said(tab) == [badge, same, "Likely between ×0.934 and ×1.071", rounding_line]
  })
}

test "more decimals give a narrower range, but not zeros at their end" with test_tabs {
  play(() => {
    Lab { keeper, osprey, .. } = fresh_lab(build_count: 3)
    (timing, badge, range, is_widened) = each(
      ("10.000 ", "Too close to call", "×0.934 and ×1.071", true),
      ("12.5 ", "No change", "×0.994 and ×1.006", true),
      ("10.001 ", "No change", "×0.999 and ×1.001", false),
    )

    measure_both(keeper, osprey, timing.repeat(5), timing.repeat(5))
    tab = against_v1(keeper, 2)
    expect said(tab)[..3] == [badge, "v2 takes about the same time as v1", "Likely between {range}"]
    expect tab.is_visible(rounding_line) == is_widened
  })
}

test "another setup doesn't disagree only because its timings were rounded" with test_tabs {
  play(() => {
    Lab { keeper, osprey, heron, .. } = fresh_lab(build_count: 3)
    measure_both(keeper, osprey, "10 ".repeat(5), "10 ".repeat(5))
    measure_both(keeper, heron, "10.001 ".repeat(5), "10.401 ".repeat(5))
    tab = against_v1(keeper, 2)
    expect said(tab)
      == ["Slower", "v2 takes 4.0% more time than v1", "Likely between ×1.039 and ×1.041"]
    expect others(tab) == ["osprey #1"]
    expect tab.texts(css(".others small")) == ["Likely between ×0.934 and ×1.071"]
  })
}

// ## Other setups

fn others(tab: BrowserTab) -> List<Text> { tab.texts(css(".others a, .others .badge, .others p")) }

// Gives osprey #2.
fn measure_three_setups(keeper: TestClient, osprey: ShownSetup, heron: ShownSetup) -> ShownSetup {
  measure_both(keeper, osprey, about(100), about(90))
  measure_both(keeper, heron, about(100, times: 2), about(112, times: 2))
  second = replace_setup(keeper, osprey)
  measure_both(keeper, second, "50", "20")
  second
}

const slower_on_heron: List<Text> = [
  "v2 takes 12.0% more time than v1",
  "Likely between ×1.092 and ×1.148",
]

test "case 7: a setup disagrees if its range misses the link's, and not if it has none"
    with test_tabs {
  play(() => {
    Lab { keeper, osprey, heron, .. } = fresh_lab(build_count: 3)
    _ = measure_three_setups(keeper, osprey, heron)
    tab = against_v1(keeper, 2)
    expect tab.texts(css(".hop small")) == ["heron #1"]
    expect said(tab) == ["Slower", "Another setup disagrees"] + slower_on_heron
    expect others(tab) == ["osprey #1", "Disagrees", "osprey #2"]
    expect tab.texts(css(".others strong")) == ["×0.900", "×0.400"]
    expect tab.texts(css(".others small"))
      == ["Likely between ×0.865 and ×0.936", "Too few timings for a range"]

    tab.click("Swap")
    expect said(tab)[..2] == ["Faster", "Another setup disagrees"]
    expect others(tab) == ["osprey #1", "Disagrees", "osprey #2"]
    expect tab.texts(css(".others strong")) == ["×1.111", "×2.500"]
  })
}

test "case 8: five other setups are listed, and the rest are counted" with test_tabs {
  play(() => {
    Lab { keeper, osprey, heron, .. } = fresh_lab(build_count: 3)
    var latest = measure_three_setups(keeper, osprey, heron)
    for _ in 3..=7 {
      latest = replace_setup(keeper, latest)
      measure_both(keeper, latest, about(100), about(108))
    }

    tab = against_v1(keeper, 2)
    newest: List<Text> = ["osprey #7", "osprey #6", "osprey #5", "osprey #4"]
    expect said(tab) == ["Slower", "Another setup disagrees"] + slower_on_heron
    expect others(tab) == ["osprey #1", "Disagrees"] + newest + ["And 2 more"]

    keeper.send(withdrawing(timing_of(keeper, 88)))
    tab.reload()
    expect said(tab) == ["Slower"] + slower_on_heron
    expect others(tab) == newest + ["osprey #3", "And 2 more"]
  })
}

test "another setup is listed under its own link, wherever that is in the chain" with test_tabs {
  play(() => {
    Lab { keeper, osprey, heron, .. } = fresh_lab(build_count: 3)
    wren = add_machine(keeper, "wren")
    measure(keeper, wren, "v2", about(100))
    measure(keeper, wren, "v3", about(150))
    measure_two_links(keeper, osprey, replace_setup(keeper, heron))
    tab = against_v1(keeper, 3)
    expect said(tab)[..2] == ["Too close to call", "Another setup disagrees"]
    expect tab.texts(css("h3, .others a")) == ["osprey #1", "heron #2", "wren #1"]
  })
}

// ## Advice

test "case 4: advice is for the setup in use that needs the fewest timings" with test_tabs {
  play(() => {
    Lab { keeper, osprey, heron, .. } = fresh_lab(build_count: 3)
    measure_two_links(keeper, osprey, heron)
    tab = against_v1(keeper, 3)
    if each(false, true) { tab.click("Swap") }
    expect advice(tab) == "10 of v1 and 5 of v3 on heron #1"

    keeper.send(Server.machines.set_retired(heron.machine_id, true))
    tab.reload()
    expect advice(tab) == "5 of v1 and 10 of v3 on osprey #1"

    _ = replace_setup(keeper, osprey)
    tab.reload()
    expect advice(tab) == "10 of v1 and 10 of v3 on osprey #2"

    keeper.send(Server.machines.set_retired(osprey.machine_id, true))
    tab.reload()
    expect advice(tab).starts_with("No machine is in use.") and tab.count(css(".next a")) == 0
  })
}

// Follows the advice to the form, and saves there.
fn take_advice(tab: BrowserTab, build: Str, setup: ShownSetup, typed: Str) {
  tab.click("Record {build} on {setup.label}")
  expect has_chosen(tab, build, setup)
  save_timings(tab, typed)
}

test "case 5: advice leads to the form, and back to an answer" with test_tabs {
  play(() => {
    Lab { keeper, osprey, heron, .. } = fresh_lab(build_count: 3)
    measure_two_links(keeper, osprey, heron)
    measure(keeper, osprey, "v3", "120")
    tab = against_v1(keeper, 3)
    expect tab.texts(css(".hop small")) == ["osprey #1"]
    expect said(tab) == ["Too few timings", "v3 takes 20.0% more time than v1"]
    expect advice(tab) == "4 of v3 on osprey #1"
    take_advice(tab, "v3", osprey, "118 119 121 122")
    expect said(tab)[..2] == ["Slower", "v3 takes 20.0% more time than v1"]
  })
}

test "case 6: taking the advice moves the link to its setup" with test_tabs {
  play(() => {
    Lab { keeper, osprey, heron, .. } = fresh_lab(build_count: 3)
    measure_both(keeper, osprey, about(100, times: 4), about(101, times: 4))
    measure(keeper, heron, "v1", about(100))
    _ = replace_setup(keeper, osprey)
    tab = against_v1(keeper, 2)
    expect said(tab) == [
      "Too close to call",
      "v2 takes 1.0% more time than v1",
      "Likely between ×0.991 and ×1.029",
    ]
    expect advice(tab) == "35 of v1 and 40 of v2 on heron #1"

    take_advice(tab, "v1", heron, about(100, times: 7))
    expect advice(tab) == "40 of v2 on heron #1"
    take_advice(tab, "v2", heron, about(105, times: 8))
    expect tab.texts(css(".hop small")) == ["heron #1"]
    expect said(tab) == [
      "Slower",
      "Another setup disagrees",
      "v2 takes 5.0% more time than v1",
      "Likely between ×1.036 and ×1.064",
    ]
    expect others(tab) == ["osprey #1", "Disagrees"]
  })
}

test "timings beyond the goal don't make up for the other build's" with test_tabs {
  play(() => {
    Lab { keeper, osprey, heron, .. } = fresh_lab(build_count: 3)
    measure_both(keeper, osprey, "100 100 100", "100 100 100")
    measure(keeper, heron, "v1", about(100, times: 4))
    expect advice(against_v1(keeper, 2)) == "2 of v1 and 2 of v2 on osprey #1"
  })
}

// ## Looks

test "case 2: the plot keeps the ordinary timings apart, and shows the wild one" with test_tabs {
  play(() => {
    Lab { keeper, osprey, .. } = fresh_lab(build_count: 3)
    measure_both(keeper, osprey, about(100), "108 109 110 111 500")
    tab = against_v1(keeper, 2)
    expect tab.texts(css(".axis span")) == ["98 µs", "111 µs"]
    expect tab.texts(css(".wild")) == ["Off the scale: 500 µs"]
    for width in [1280, 360] {
      tab.resize(width, 800)
      dots = tab.bounding_boxes(css(".dot"))
      expect dots.size == 10
      for i in 1..10 { expect dots[i].x >= dots[i - 1].x + dots[i - 1].width }
    }
  })
}

test "wild timings are counted at each end, and a plot of one value has one label" with test_tabs {
  play(() => {
    Lab { keeper, osprey, heron, .. } = fresh_lab(build_count: 3)
    measure_both(keeper, osprey, about(100, times: 2), "400 1 500 {about(110)}")
    for build in ["v2", "v3"] { measure(keeper, heron, build, "7.5") }
    tab = against_v1(keeper, 3)
    expect tab.texts(css(".axis span")) == ["98 µs", "112 µs", "7.5 µs"]
    expect tab.texts(css(".wild.below")) == ["Off the scale: 1 µs"]
    expect tab.texts(css(".wild.above")) == ["Off the scale: 2 timings, 400 µs to 500 µs"]
    expect (tab.count(css(".dot.below")), tab.count(css(".dot.above"))) == (1, 2)
  })
}

test "Swap lines up with its fields" with test_tabs {
  play(() => {
    tab = fresh_lab(build_count: 3).keeper.open_tab("/")
    for width in [1280, 360] {
      tab.resize(width, 800)
      swap = tab.bounding_box("Swap")
      for field in tab.bounding_boxes(css(".pickers input")) {
        expect (field.y, field.height) == (swap.y, swap.height)
      }
    }
  })
}

test "a comparison and a gap fit a phone, with the longest names and the largest figures"
    with test_tabs {
  play(() => {
    keeper = signed_in("keeper")
    (v1, v2, v3) = ("W".repeat(60), "M".repeat(60), "Q".repeat(60))
    (first, second) = (add_machine(keeper, v1), add_machine(keeper, v2))
    measure(keeper, first, v1, "0.001 ".repeat(5))
    measure(keeper, first, v2, "999999999.999 ".repeat(5))
    measure(
      keeper,
      second,
      v1,
      "0.001 0.002 999999990.001 999999995.001 999999996.002 999999999.999",
    )
    measure(
      keeper,
      second,
      v2,
      "0.001 999999990.001 999999995.001 999999996.002 999999997.001 999999999.999",
    )
    _ = add_build(keeper, v3)
    tab = against_v1(keeper, 2)
    expect said(tab)[..2] == ["Too close to call", "Another setup disagrees"]
    tab.resize(320, 800)
    for candidate in [2, 3] {
      tab.visit("/?baseline=1&candidate={candidate}")
      expect not tab.overflows_horizontally(css("html, .card, .card :is(p, li, a, small, strong)"))
    }
  })
}
