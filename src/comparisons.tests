import random
import test_tabs { BrowserTab, css }
import server/scenarios { TestClient, wait }
import ../share/values { MachineId }
import ./lab {
  Lab, Seed, add_build, add_machine, against_v1, fresh_lab, measure, measure_both, replace_setup,
  restoring, said, save_timings, signed_in, timing_of, withdrawing,
}
import ./machines
import ./main { play }

with scenarios

// v1 and v3 are joined through v2, whose medians are 8 and 100. v4 is alone on a replaced setup.
fn stocked_lab() -> TestClient {
  keeper = signed_in("keeper")
  (osprey, heron) = (add_machine(keeper, "osprey"), add_machine(keeper, "heron"))
  measure(keeper, osprey, "v1", "90 9")
  measure(keeper, osprey, "v1", "10")
  measure(keeper, osprey, "v2", "8.5 7.5")
  upgraded = replace_setup(keeper, osprey)
  measure(keeper, upgraded, "v2", "100")
  measure(keeper, upgraded, "v3", "110")
  measure(keeper, heron, "v4", "5")
  _ = replace_setup(keeper, heron)
  keeper
}

test "README.md's example gives the answer that it shows" with test_tabs {
  play(() => {
    tab = signed_in("keeper").open_tab("/")
    tab.click("Machines")
    tab.click("Add a machine")
    tab.type("Name", "osprey")
    tab.type("How is it set up?", "Kernel 6.1, turbo off")
    tab.click("Add machine")
    tab.click("Record")
    tab.type("Build", "v1")
    tab.type("Setup", "osprey #1 (current)")
    save_timings(tab, "12.4 12.6 12.5 12.7 12.3")
    tab.type("Build", "v2")
    save_timings(tab, "11.2 11.4 11.3 11.1 11.5")
    tab.click("Compare")
    expect said(tab)
      == ["Faster", "v2 takes 9.6% less time than v1", "Likely between ×0.876 and ×0.933"]
    expect tab.texts(css(".median")) == ["12.5 µs", "11.3 µs"]
  })
}

test "a median takes in every timing on its setup, but not one that's withdrawn" {
  play(() => {
    keeper = stocked_lab()
    outlier = timing_of(keeper, 90)
    is_withdrawn = each(false, true)
    keeper.send(if is_withdrawn { withdrawing(outlier) } else { restoring(outlier) })
    compared = keeper.send(Server.comparisons.compare(BuildId(1), BuildId(3))) else never
    :chain(steps, _) = compared.outcome else panic("there's no chain")
    medians = steps.map(step => "{step.link.from.median()} {step.link.to.median()}")
    expect medians[0] == (if is_withdrawn { "9.5000 8.0000" } else { "10.0000 8.0000" })
    expect medians[1..] == ["100.0000 110.0000"]
  })
}

test "the page shows the answer, its chain and the timings behind it" with test_tabs {
  play(() => {
    tab = stocked_lab().open_tab("/?baseline=1&candidate=3")
    expect tab.texts(css(".verdict")) == ["v3 takes 12.0% less time than v1"]
    expect tab.texts(css(".chain .build")) == ["v1", "v2", "v3"]
    expect tab.texts(css(".hop strong")) == ["×0.800", "×1.100"]
    expect tab.texts(css(".hop small")) == ["osprey #1", "osprey #2"]
    expect tab.texts(css(".median")) == ["10 µs", "8 µs", "100 µs", "110 µs"]
    expect tab.texts(css(".link-range")) == List.filled(2, Text("Too few timings for a range"))
    expect tab.count(css(".dot")) == 7

    tab.click("Swap")
    expect tab.texts(css(".verdict")) == ["v1 takes 13.6% more time than v3"]
    tab.type("Baseline", "v2")
    tab.press("enter")
    expect tab.texts(css(".verdict")) == ["v1 takes 25.0% more time than v2"]
  })
}

test "following a suggestion bridges the gap" with test_tabs {
  play(() => {
    tab = stocked_lab().open_tab("/?baseline=1&candidate=4")
    expect tab.texts(css(".suggestion"))
      == ["Measure v4 on osprey #2", "Measure v1 and v4 on heron #2"]
    expect tab.is_visible("Gives a chain of 2 links")
    tab.click("Record v4 on osprey #2")
    save_timings(tab, "50")
    expect tab.texts(css(".verdict")) == ["v4 takes 60.0% less time than v1"]
  })
}

test "the newest two builds are compared at first, and a retired machine isn't suggested"
    with test_tabs {
  play(() => {
    expect signed_in("keeper").open_tab("/").has_text(css(".empty"), "Once there are two builds")
    keeper = stocked_lab()
    keeper.send(Server.machines.set_retired(MachineId(1), true))
    expect keeper.open_tab("/").texts(css(".suggestion")) == ["Measure v3 and v4 on heron #2"]
  })
}

test "with every machine retired there's no suggestion, until one is put back in use"
    with test_tabs {
  play(() => {
    Lab { keeper, ann, osprey, heron } = fresh_lab()
    measure(ann, osprey, "v1", "10")
    measure(ann, heron, "v2", "20")
    for it in [copy osprey, heron] {
      keeper.send(Server.machines.set_retired(it.machine_id, true))
    }

    tab = ann.open_tab("/")
    expect tab.is_visible("Not comparable yet") and tab.count(css(".suggestion")) == 0
    expect tab.is_visible(
      "No machine is in use. Ask the keeper for one, and measure both builds on it."
    )

    office = keeper.open_tab("/machines/{osprey.machine_id}", browser: "office")
    office.click("More actions")
    office.click("Put back in use")
    wait(5s)
    expect tab.texts(css(".outcome li :is(.suggestion, small)"))
      == ["Measure v2 on osprey #1", "Gives a direct comparison"]
  })
}

test "only two different builds that exist get an answer" with test_tabs {
  play(() => {
    Lab { ann, heron, .. } = fresh_lab()
    measure_both(ann, heron, "10", "20")
    tab = ann.open_tab("/")
    tab.type("Baseline", "v9")
    tab.press("tab")
    expect shown(tab) == ["v1", "v2", "v2 takes 100.0% more time than v1"]

    tab.type("Baseline", "v2")
    tab.press("enter")
    expect tab.is_visible("Choose two different builds.") and said(tab).is_empty()

    tab.visit("/?baseline=1&candidate=9")
    expect tab.texts(css("h1")) == ["There's no such build."]
  })
}

test "a suggestion leads to its own build, whatever is in its name" with test_tabs {
  play(() => {
    (keeper, name) = (stocked_lab(), "c++ #5 & 50%=é?")
    tab = keeper.open_tab("/?baseline=3&candidate={add_build(keeper, name)}")
    tab.click("Record {name} on osprey #2")
    save_timings(tab, "55")
    expect tab.texts(css(".verdict")) == ["{name} takes 50.0% less time than v3"]
  })
}

test "a build can be chosen though many newer names begin with its own" with test_tabs {
  play(() => {
    keeper = signed_in("keeper")
    _ = add_build(keeper, "v1")
    for patch in 1..=50 { _ = add_build(keeper, "v1.{patch}") }
    tab = keeper.open_tab("/")
    tab.type("Baseline", "v1")
    expect tab.texts(css("[role=option] .build")).has("v1")
    tab.press("enter")
    expect tab.value("Baseline") == "v1"
  })
}

// ## On a slow connection

type Pick = baseline(Int) | candidate(Int) | swap

// v1 to v4 take 10 to 40 µs, so Compare opens with v3 and v4.
fn four_builds() -> BrowserTab {
  keeper = signed_in("keeper")
  setup = add_machine(keeper, "heron")
  for n in 1..=4 { measure(keeper, setup, "v{n}", "{10 * n}") }
  keeper.open_tab("/")
}

fn choose(tab: BrowserTab, pick: Pick, answered_in: Duration, pause: Duration = 0s) {
  match pick {
    :baseline(n) => tab.type("Baseline", "v{n}")
    :candidate(n) => tab.type("Candidate", "v{n}")
    :swap => {}
  }

  wait(pause)
  tab.set_network(:late_reply(answered_in), only: "comparisons/compare", optional: true)
  if pick is :swap { tab.click("Swap") } else { tab.press("enter") }
}

// The two fields, and the sentence if there is one.
fn shown(tab: BrowserTab) -> List<Text> {
  [tab.value("Baseline"), tab.value("Candidate")] + tab.texts(css(".verdict"))
}

test "a second choice doesn't undo one whose answer hasn't come" with test_tabs {
  play(() => {
    tab = four_builds()
    (first, second, expected) = each(
      (Pick.baseline(1), Pick.candidate(2), ["v1", "v2", "v2 takes 100.0% more time than v1"]),
      (Pick.candidate(2), Pick.baseline(1), ["v1", "v2", "v2 takes 100.0% more time than v1"]),
      (Pick.baseline(1), Pick.swap, ["v4", "v1", "v1 takes 75.0% less time than v4"]),
    )

    choose(tab, first, 2s)
    expect tab.texts(css(".verdict")) == ["v4 takes 33.3% more time than v3"]
    choose(tab, second, 2s)
    wait(10s)
    expect shown(tab) == expected.map(it => Text(it))
  })
}

test "nor does one that's made while another screen is loading" with test_tabs {
  play(() => {
    tab = four_builds()
    choose(tab, :baseline(1), 2s)
    tab.set_network(:late_reply(2s), only: "log/page")
    tab.click("Log")
    choose(tab, :candidate(2), 2s)
    wait(10s)
    expect shown(tab) == ["v1", "v2", "v2 takes 100.0% more time than v1"]
  })
}

test "an answer that comes while a name is being typed doesn't drop it" with test_tabs {
  play(() => {
    tab = four_builds()
    choose(tab, :baseline(1), 1s)
    tab.type("Baseline", "v2")
    wait(1500ms)
    expect tab.texts(css(".verdict")) == ["v4 takes 300.0% more time than v1"]
    tab.press("enter")
    expect shown(tab) == ["v2", "v4", "v4 takes 100.0% more time than v2"]
  })
}

test "the comparison ends as the pair that was chosen last, however slow each reply is" (seed: Seed)
    with test_tabs {
  set_time_limit(2m)
  play(() => {
    tab = four_builds()
    var rng = random.new(seed), pair = (3, 4), earlier = List<(Int, Int)>()
    for _ in 0..8 {
      for _ in 0..rng.between(2, 4) {
        delay = 100ms * rng.between(1, 30)
        if rng.below(4) == 0 and earlier.pop() is some(previous) {
          tab.set_network(:late_reply(delay), only: "comparisons/compare", optional: true)
          tab.back()
          pair = previous
          continue
        }

        (n, address) = (rng.between(1, 4), tab.address())
        pick = rng.choice([Pick.baseline(n), :candidate(n), :swap]) else never
        choose(tab, pick, delay, pause: 100ms * rng.below(15))
        if tab.address() != address { earlier.push(pair) }
        pair = match pick {
          :baseline(_) => (n, pair.1)
          :candidate(_) => (pair.0, n)
          :swap => (pair.1, pair.0)
        }
      }

      wait(10s)
      (from, to) = ("v{pair.0}", "v{pair.1}")
      expect shown(tab)[..2] == [from, to]
      if from != to { expect tab.texts(css(".chain .build")) == [from, to] }
    }
  })
}

// ## Layout

test "Swap lines up with its fields" with test_tabs {
  play(() => {
    tab = fresh_lab(build_count: 3).keeper.open_tab("/")
    for width in [1280, 360] {
      tab.resize(width, 800)
      swap = tab.bounding_box("Swap")
      for field in tab.bounding_boxes(css(".pickers input")) {
        expect (field.y, field.height) == (swap.y, swap.height)
      }
    }
  })
}

test "a comparison and a gap fit a phone, with the longest names and the largest figures"
    with test_tabs {
  play(() => {
    keeper = signed_in("keeper")
    (v1, v2, v3) = ("W".repeat(60), "M".repeat(60), "Q".repeat(60))
    (first, second) = (add_machine(keeper, v1), add_machine(keeper, v2))
    measure(keeper, first, v1, "0.001 ".repeat(5))
    measure(keeper, first, v2, "999999999.999 ".repeat(5))
    measure(
      keeper,
      second,
      v1,
      "0.001 0.002 999999990.001 999999995.001 999999996.002 999999999.999",
    )
    measure(
      keeper,
      second,
      v2,
      "0.001 999999990.001 999999995.001 999999996.002 999999997.001 999999999.999",
    )
    _ = add_build(keeper, v3)
    tab = against_v1(keeper, 2)
    expect said(tab)[..2] == ["Too close to call", "Another setup disagrees"]
    tab.resize(320, 800)
    for candidate in [2, 3] {
      tab.visit("/?baseline=1&candidate={candidate}")
      expect not tab.overflows_horizontally(css("html, .card, .card :is(p, li, a, small, strong)"))
    }
  })
}
