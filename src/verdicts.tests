// How sure the page says that a comparison is, in labs that were worked out by hand.
import test_tabs { BrowserTab, css }
import server/scenarios
import ./lab {
  Lab, about, add_machine, advice_shown, against_v1, fresh_lab, measure, measure_both,
  measure_two_links, said, signed_in, timing_of, withdrawing,
}
import ./main { play }

with scenarios

fn color(tab: BrowserTab) -> Text { tab.attribute(css(".verdict span"), "class") else "" }

test "a small difference is too close to call until there are enough timings" with test_tabs {
  play(() => {
    Lab { keeper, osprey, .. } = fresh_lab(build_count: 3)
    sentence = "v2 takes 2.0% more time than v1"
    measure_both(keeper, osprey, about(100), about(102))
    tab = against_v1(keeper, 2)
    expect said(tab) == ["Too close to call", sentence, "Likely between ×0.983 and ×1.058"]
    expect color(tab) == "" and advice_shown(tab) == "5 of v1 and 5 of v2 on osprey #1"

    measure_both(keeper, osprey, about(100), about(102))
    tab.reload()
    expect said(tab) == ["Too close to call", sentence, "Likely between ×0.994 and ×1.047"]
    expect advice_shown(tab) == "10 of v1 and 10 of v2 on osprey #1"

    measure_both(keeper, osprey, about(100, times: 2), about(102, times: 2))
    tab.reload()
    expect said(tab) == ["Slower", sentence, "Likely between ×1.001 and ×1.039"]
    expect color(tab) == "danger" and advice_shown(tab) == ""
  })
}

test "a wild timing doesn't widen the range, but counts until it's withdrawn" with test_tabs {
  play(() => {
    Lab { keeper, osprey, .. } = fresh_lab(build_count: 3)
    measure_both(keeper, osprey, about(100), "108 109 110 111 500")
    tab = against_v1(keeper, 2)
    expect said(tab)
      == ["Slower", "v2 takes 10.0% more time than v1", "Likely between ×1.062 and ×1.140"]
    tab.click("Swap")
    expect said(tab)
      == ["Faster", "v1 takes 9.1% less time than v2", "Likely between ×0.877 and ×0.942"]
    expect color(tab) == "success"

    keeper.send(withdrawing(timing_of(keeper, 500)))
    tab.click("Swap")
    expect said(tab) == ["Too few timings", "v2 takes 9.5% more time than v1"]
    expect color(tab) == "" and tab.texts(css(".link-range")) == ["Too few timings for a range"]
    expect advice_shown(tab) == "1 of v2 on osprey #1"
      and tab.texts(css(".next a")) == ["Record v2"]
  })
}

test "a narrow range that takes in ×1 is no change" with test_tabs {
  play(() => {
    Lab { keeper, osprey, .. } = fresh_lab(build_count: 3)
    (steady, same) = ("100 ".repeat(5), "about the same time as")
    fine = "100.001 ".repeat(5)
    (v1, v2, badge, words, range, is_widened) = each(
      (steady, "100.04 ".repeat(5), "No change", same, "×0.995 and ×1.005", true),
      (steady, "100.2 ".repeat(5), "No change", same, "×0.997 and ×1.007", true),
      (fine, "100.201 ".repeat(5), "Slower", "0.2% more time than", "×1.001 and ×1.003", false),
      (about(1000), about(1002), "No change", same, "×0.998 and ×1.006", false),
    )

    measure_both(keeper, osprey, v1, v2)
    tab = against_v1(keeper, 2)
    expect said(tab)[..3] == [badge, "v2 takes {words} v1", "Likely between {range}"]
    expect tab.is_visible(rounding_line) == is_widened
    expect color(tab) == (if badge == "Slower" { "danger" } else { "" }) and advice_shown(tab) == ""
  })
}

test "a difference that rounds to 0.0% isn't no change while the timings are few or noisy"
    with test_tabs {
  play(() => {
    Lab { keeper, osprey, .. } = fresh_lab(build_count: 3)
    (typed, badge) = each((Text("100"), "Too few timings"), (about(100), "Too close to call"))
    measure_both(keeper, osprey, typed, typed)
    expect said(against_v1(keeper, 2))[..2] == [badge, "v2 takes about the same time as v1"]
  })
}

test "a chain can be too close to call though each of its links is clear" with test_tabs {
  play(() => {
    Lab { keeper, osprey, heron, .. } = fresh_lab(build_count: 3)
    measure_two_links(keeper, osprey, heron)
    tab = against_v1(keeper, 3)
    expect said(tab) == [
      "Too close to call",
      "v3 takes 2.3% more time than v1",
      "Likely between ×0.982 and ×1.065",
    ]
    expect tab.texts(css(".link-range"))
      == ["Likely between ×1.062 and ×1.140", "Likely between ×0.912 and ×0.948"]
  })
}

test "one thin link leaves the chain without a range, but not its other links" with test_tabs {
  play(() => {
    Lab { keeper, osprey, heron, .. } = fresh_lab(build_count: 3)
    measure_two_links(keeper, osprey, heron)
    keeper.send(withdrawing(timing_of(keeper, 188)))
    tab = against_v1(keeper, 3)
    expect said(tab) == ["Too few timings", "v3 takes 2.0% more time than v1"]
    expect tab.texts(css(".link-range"))
      == ["Likely between ×1.062 and ×1.140", "Too few timings for a range"]
  })
}

// Each link is ×10¹², so 26 of them are more than a float can hold.
test "a chain whose ratio overflows still gets its badge" with test_tabs {
  play(() => {
    keeper = signed_in("keeper")
    for link in 1..=26 {
      setup = add_machine(keeper, "rig {link}")
      measure(keeper, setup, "v{link}", "0.001 ".repeat(5))
      measure(keeper, setup, "v{link + 1}", "1000000000 ".repeat(5))
    }

    tab = against_v1(keeper, 27)
    expect said(tab)[0] == "Slower"
    tab.click("Swap")
    expect said(tab)[0] == "Faster"
  })
}

// ## Rounded timings

const rounding_line = "Rounded timings widen this range. Enter more decimals if you have them."

test "two builds that both gave 10 and 11 don't get a narrow range" with test_tabs {
  play(() => {
    Lab { keeper, osprey, .. } = fresh_lab(build_count: 3)
    measure_both(keeper, osprey, "10 10 10 10 11", "10 11 11 11 11")
    tab = against_v1(keeper, 2)
    range = "Likely between ×1.030 and ×1.174"
    expect said(tab) == ["Slower", "v2 takes 10.0% more time than v1", range, rounding_line]
    expect tab.texts(css(".link-range")) == [range]
    tab.click("Swap")
    expect said(tab) == [
      "Faster",
      "v1 takes 9.1% less time than v2",
      "Likely between ×0.852 and ×0.971",
      rounding_line,
    ]
  })
}

test "five 10s against five 10s is too close to call, and only timings that count set the step"
    with test_tabs {
  play(() => {
    Lab { keeper, osprey, .. } = fresh_lab(build_count: 3)
    measure_both(keeper, osprey, "10 ".repeat(5), "10 ".repeat(5))
    tab = against_v1(keeper, 2)
    (badge, same) = ("Too close to call", "v2 takes about the same time as v1")
    expect said(tab) == [badge, same, "Likely between ×0.934 and ×1.071", rounding_line]
    expect advice_shown(tab) == "5 of v1 and 5 of v2 on osprey #1"

    measure(keeper, osprey, "v1", "10.001")
    tab.reload()
    expect said(tab) == [badge, same, "Likely between ×0.952 and ×1.050", rounding_line]

    keeper.send(withdrawing(timing_of(keeper, 10.001)))
    tab.reload()
    expect said(tab) == [badge, same, "Likely between ×0.934 and ×1.071", rounding_line]
  })
}

test "more decimals give a narrower range, but not zeros at their end" with test_tabs {
  play(() => {
    Lab { keeper, osprey, .. } = fresh_lab(build_count: 3)
    (timing, badge, range, is_widened) = each(
      ("10.000 ", "Too close to call", "×0.934 and ×1.071", true),
      ("12.5 ", "No change", "×0.994 and ×1.006", true),
      ("10.001 ", "No change", "×0.999 and ×1.001", false),
    )

    measure_both(keeper, osprey, timing.repeat(5), timing.repeat(5))
    tab = against_v1(keeper, 2)
    expect said(tab)[..3] == [badge, "v2 takes about the same time as v1", "Likely between {range}"]
    expect tab.is_visible(rounding_line) == is_widened
  })
}
