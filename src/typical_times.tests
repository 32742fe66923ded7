// What the page says about how long a build takes, in labs that were worked out by hand.
import calls { Edit }
import test_tabs { BrowserTab, css }
import server/scenarios { anonymous }
import ../share/values { TimingId }
import ./lab {
  Lab, add_build, add_machine, fresh_lab, joined, measure, replace_setup, restoring, signed_in,
  withdrawing,
}
import ./machines
import ./main { play }

with scenarios

// Each setup on a build's screen, its time, and what that rests on.
fn shown(tab: BrowserTab) -> List<Text> { tab.texts(css(".typical :is(a, strong, p), .empty")) }

// Each build in the list, its time, and where that's from.
fn listed(tab: BrowserTab) -> List<Text> { tab.texts(css("td .build, .headline > *")) }

test "a build's screen has its median, count, fastest, slowest and machine" with test_tabs {
  play(() => {
    Lab { ann, osprey, .. } = fresh_lab()
    measure(ann, osprey, "v1", "102 98 100 101 99")
    screen = ann.open_tab("/builds/1")
    expect shown(screen) == ["osprey #1", "100 µs", "From 5 timings, 98 µs to 102 µs"]
    screen.click("osprey #1")
    expect screen.texts(css("h1")) == ["osprey"]
    expect listed(ann.open_tab("/builds")) == ["v1", "100 µs", "on osprey #1"]
  })
}

test "halfway between two timings is exact" with test_tabs {
  play(() => {
    Lab { ann, osprey, .. } = fresh_lab()
    measure(ann, osprey, "v1", "10 10.001")
    expect shown(ann.open_tab("/builds/1"))
      == ["osprey #1", "10.0005 µs", "From 2 timings, 10 µs to 10.001 µs"]
    expect listed(ann.open_tab("/builds")) == ["v1", "10.0005 µs", "on osprey #1"]
  })
}

test "everyone's timings count, except while they're withdrawn" with test_tabs {
  play(() => {
    Lab { ann, osprey, .. } = fresh_lab()
    bo = joined("Bo")
    measure(ann, osprey, "v1", "12 13")
    measure(bo, osprey, "v1", "500")
    reader = each(copy ann, copy bo)
    (screen, table) = (reader.open_tab("/builds/1"), reader.open_tab("/builds"))
    all_three: List<Text> = ["osprey #1", "13 µs", "From 3 timings, 12 µs to 500 µs"]
    expect shown(screen) == all_three and listed(table)[1] == "13 µs"

    bo.send(withdrawing(TimingId(3)))
    scenarios.wait(5s)  // Open pages hear of it.
    expect shown(screen) == ["osprey #1", "12.5 µs", "From 2 timings, 12 µs to 13 µs"]
    expect listed(table)[1] == "12.5 µs"

    bo.send(restoring(TimingId(3)))
    scenarios.wait(5s)
    expect shown(screen) == all_three and listed(table)[1] == "13 µs"
  })
}

test "a build with no timing that counts isn't measured yet" with test_tabs {
  play(() => {
    Lab { keeper, ann, osprey, .. } = fresh_lab()
    _ = add_build(ann, "v1")
    (screen, table) = (ann.open_tab("/builds/1"), ann.open_tab("/builds"))
    expect shown(screen) == ["Not measured yet"] and listed(table) == ["v1", "Not measured yet"]

    measure(ann, osprey, "v1", "7.250")
    scenarios.wait(5s)
    expect shown(screen) == ["osprey #1", "7.25 µs", "From 1 timing"]
    expect listed(table)[1] == "7.25 µs"

    keeper.send(withdrawing(TimingId(1)))
    scenarios.wait(5s)
    expect shown(screen) == ["Not measured yet"] and listed(table) == ["v1", "Not measured yet"]
  })
}

test "the list has the newest build first, and a comparison uses the same times" with test_tabs {
  play(() => {
    Lab { ann, osprey, .. } = fresh_lab()
    measure(ann, osprey, "v1", "98 99 100 101 102")
    measure(ann, osprey, "v2", "108 109 110 111 500")
    _ = add_build(ann, "v3")
    tab = ann.open_tab("/builds")
    expect listed(tab)
      == ["v3", "Not measured yet", "v2", "110 µs", "on osprey #1", "v1", "100 µs", "on osprey #1"]
    tab.visit("/?baseline=1&candidate=2")
    expect tab.texts(css(".badges .badge, .verdict, .range"))
      == ["Slower", "v2 takes 10.0% more time than v1", "Likely between ×1.062 and ×1.140"]
  })
}

test "a renamed and retired machine's timings still count" with test_tabs {
  play(() => {
    Lab { keeper, ann, osprey, .. } = fresh_lab()
    measure(ann, osprey, "v1", "102 98 100 101 99")
    _ = keeper.send(Server.machines.rename(osprey.machine_id, Edit.of("osprey", "wren")))
    keeper.send(Server.machines.set_retired(osprey.machine_id, true))
    screen = ann.open_tab("/builds/1")
    expect shown(screen) == ["wren #1", "100 µs", "From 5 timings, 98 µs to 102 µs"]
    expect screen.is_visible("Retired")
    expect listed(ann.open_tab("/builds")) == ["v1", "100 µs", "on wren #1"]
  })
}

test "a visitor is asked to sign in, and gets no figure" with test_tabs {
  play(() => {
    Lab { ann, osprey, .. } = fresh_lab()
    measure(ann, osprey, "v1", "102 98 100 101 99")
    tab = anonymous().open_tab(each("/builds/1", "/builds"))
    expect tab.is_visible("Password") and not tab.screen().contains("µs")
    expect anonymous().send(Server.typical_times.of_build(BuildId(1))) fails e
      and e.kind is :signed_out
    expect anonymous().send(Server.typical_times.list()) fails e and e.kind is :signed_out
  })
}

test "the largest time fits a phone, even with the longest names" with test_tabs {
  play(() => {
    keeper = signed_in("keeper")
    (machine, build) = each(("osprey", "v1"), ("W".repeat(60), "M".repeat(60)))
    measure(joined("Ann"), add_machine(keeper, machine), build, "999999999.998 999999999.999")
    tab = keeper.open_tab("/builds/1")
    tab.resize(each(390, 320), 800)
    expect shown(tab)[1..]
      == ["999999999.9985 µs", "From 2 timings, 999999999.998 µs to 999999999.999 µs"]
    expect not tab.overflows_horizontally(css("html, .card"))
    tab.visit("/builds")
    expect listed(tab)[1] == "999999999.9985 µs"
    expect not tab.overflows_horizontally(css("html, .headline"))
  })
}

test "timings that are all the same have no fastest or slowest" with test_tabs {
  play(() => {
    Lab { ann, osprey, .. } = fresh_lab()
    measure(ann, osprey, "v1", "7 7.0 7.000")
    expect shown(ann.open_tab("/builds/1")) == ["osprey #1", "7 µs", "From 3 timings"]
  })
}

test "each setup has its own time, even on one machine, and the newest is first" with test_tabs {
  play(() => {
    Lab { keeper, ann, osprey: first, heron } = fresh_lab()
    second = replace_setup(keeper, first)

    // The newest setup isn't the fastest, the slowest, the most measured or the last recorded on.
    measure(ann, heron, "v1", "10 11")
    measure(ann, second, "v1", "50")
    measure(ann, first, "v1", "100 101 102")
    (screen, table) = (ann.open_tab("/builds/1"), ann.open_tab("/builds"))
    on_others: List<Text> = [
      "heron #1", "10.5 µs", "From 2 timings, 10 µs to 11 µs",
      "osprey #1", "101 µs", "From 3 timings, 100 µs to 102 µs",
    ]
    expect shown(screen) == ["osprey #2", "50 µs", "From 1 timing"] + on_others
    expect listed(table) == ["v1", "50 µs", "on osprey #2, newest of 3 setups"]

    ann.send(withdrawing(TimingId(3)))
    scenarios.wait(5s)
    expect shown(screen) == on_others
    expect listed(table) == ["v1", "10.5 µs", "on heron #1, newest of 2 setups"]
    screen.click("heron #1")
    expect screen.texts(css("h1")) == ["heron"]
  })
}

test "the list is sorted, searched and filtered by all but its times" with test_tabs {
  play(() => {
    Lab { keeper, ann, osprey, .. } = fresh_lab()
    measure(ann, osprey, "v1", "777")
    measure(keeper, osprey, "v2", "888")
    tab = ann.open_tab("/builds")
    expect tab.texts(css("th")) == ["Build", "Typical time", "What changed", "Added by", "Added"]
    expect tab.texts(css("th button")) == ["Build", "Added by", "Added"]
    tab.click(css("th button", text: "Build"))
    expect tab.texts(css("td .build")) == ["v1", "v2"]
    for (typed, count) in [("v2", 1), ("ann", 1), ("777", 0), ("osprey", 0)] {
      tab.type(css("input[type=search]"), typed)
      scenarios.wait(1s)
      expect tab.count(css("td .build")) == count
    }

    tab.reload()
    tab.click(css("button:not(th *)", text: "Added by"))
    tab.click(css("[role=option], [role=menuitemcheckbox], label", showing: "Ann"))
    expect tab.texts(css("td .build")) == ["v1"]
  })
}
