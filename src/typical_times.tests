// What the page says about how long a build takes, in labs that were worked out by hand.
import calls { Edit }
import test_tabs { BrowserTab, css }
import server/scenarios { TestClient, anonymous }
import ../share/values { TimingId }
import ./account { joined, signed_in }
import ./lab { add_build, add_machine, measure, replace_setup }
import ./machines
import ./main { play }
import ./timings

with scenarios

// Gives the keeper, Ann and osprey #1.
fn fresh_lab() -> (TestClient, TestClient, ShownSetup) {
  keeper = signed_in("keeper")
  osprey = add_machine(keeper, "osprey")
  (keeper, joined("Ann"), osprey)
}

fn set_withdrawn(person: TestClient, id: Int, is_withdrawn: Bool) {
  person.send(Server.timings.set_withdrawn(TimingId(id), is_withdrawn))
  scenarios.wait(5s)  // Open pages hear of it.
}

// Each setup on a build's screen, its time, and what that rests on.
fn shown(tab: BrowserTab) -> List<Text> { tab.texts(css(".typical :is(a, strong, p), .empty")) }

test "case 1: a build's screen has its median, count, fastest, slowest and machine" with test_tabs {
  play(() => {
    (_, ann, osprey) = fresh_lab()
    measure(ann, osprey, "v1", "102 98 100 101 99")
    screen = ann.open_tab("/builds/1")
    expect shown(screen) == ["osprey #1", "100 µs", "From 5 timings, 98 µs to 102 µs"]
    screen.click("osprey #1")
    expect screen.texts(css("h1")) == ["osprey"]
  })
}

test "case 2: halfway between two timings is exact" with test_tabs {
  play(() => {
    (_, ann, osprey) = fresh_lab()
    measure(ann, osprey, "v1", "10 10.001")
    expect shown(ann.open_tab("/builds/1"))
      == ["osprey #1", "10.0005 µs", "From 2 timings, 10 µs to 10.001 µs"]
  })
}

test "case 3: everyone's timings count, except while they're withdrawn" with test_tabs {
  play(() => {
    ((_, ann, osprey), bo) = (fresh_lab(), joined("Bo"))
    measure(ann, osprey, "v1", "12 13")
    measure(bo, osprey, "v1", "500")
    reader = each(copy ann, copy bo)
    screen = reader.open_tab("/builds/1")
    all_three: List<Text> = ["osprey #1", "13 µs", "From 3 timings, 12 µs to 500 µs"]
    expect shown(screen) == all_three

    set_withdrawn(bo, 3, true)
    expect shown(screen) == ["osprey #1", "12.5 µs", "From 2 timings, 12 µs to 13 µs"]

    set_withdrawn(bo, 3, false)
    expect shown(screen) == all_three
  })
}

test "case 4: a build with no timing that counts isn't measured yet" with test_tabs {
  play(() => {
    (keeper, ann, osprey) = fresh_lab()
    _ = add_build(ann, "v1")
    screen = ann.open_tab("/builds/1")
    expect shown(screen) == ["Not measured yet"]

    measure(ann, osprey, "v1", "7.250")
    scenarios.wait(5s)
    expect shown(screen) == ["osprey #1", "7.25 µs", "From 1 timing"]

    set_withdrawn(keeper, 1, true)
    expect shown(screen) == ["Not measured yet"]
  })
}

test "case 6: a renamed and retired machine's timings still count" with test_tabs {
  play(() => {
    (keeper, ann, osprey) = fresh_lab()
    measure(ann, osprey, "v1", "102 98 100 101 99")
    _ = keeper.send(Server.machines.rename(osprey.machine_id, Edit.of("osprey", "heron")))
    keeper.send(Server.machines.set_retired(osprey.machine_id, true))
    screen = ann.open_tab("/builds/1")
    expect shown(screen) == ["heron #1", "100 µs", "From 5 timings, 98 µs to 102 µs"]
    expect screen.is_visible("Retired")
  })
}

test "case 7: a visitor is asked to sign in, and gets no figure" with test_tabs {
  play(() => {
    (_, ann, osprey) = fresh_lab()
    measure(ann, osprey, "v1", "102 98 100 101 99")
    tab = anonymous().open_tab("/builds/1")
    expect tab.is_visible("Password") and not tab.screen().contains("µs")
    expect anonymous().send(Server.typical_times.of_build(BuildId(1))) fails e
      and e.kind is :signed_out
  })
}

test "case 8: the largest time fits a phone, even with the longest names" with test_tabs {
  play(() => {
    keeper = signed_in("keeper")
    (machine, build) = each(("osprey", "v1"), ("W".repeat(60), "M".repeat(60)))
    measure(joined("Ann"), add_machine(keeper, machine), build, "999999999.998 999999999.999")
    tab = keeper.open_tab("/builds/1")
    tab.resize(each(390, 320), 800)
    expect shown(tab)[1..]
      == ["999999999.9985 µs", "From 2 timings, 999999999.998 µs to 999999999.999 µs"]
    expect not tab.overflows_horizontally(css("html, .card"))
  })
}

test "timings that are all the same have no fastest or slowest" with test_tabs {
  play(() => {
    (_, ann, osprey) = fresh_lab()
    measure(ann, osprey, "v1", "7 7.0 7.000")
    expect shown(ann.open_tab("/builds/1")) == ["osprey #1", "7 µs", "From 3 timings"]
  })
}

test "each setup has its own time, even on one machine, and the newest is first" with test_tabs {
  play(() => {
    (keeper, ann, first) = fresh_lab()
    (kestrel, second) = (add_machine(keeper, "kestrel"), replace_setup(keeper, first))

    // The newest setup isn't the fastest, the slowest, the most measured or the last recorded on.
    measure(ann, kestrel, "v1", "10 11")
    measure(ann, second, "v1", "50")
    measure(ann, first, "v1", "100 101 102")
    screen = ann.open_tab("/builds/1")
    on_others: List<Text> = [
      "kestrel #1", "10.5 µs", "From 2 timings, 10 µs to 11 µs",
      "osprey #1", "101 µs", "From 3 timings, 100 µs to 102 µs",
    ]
    expect shown(screen) == ["osprey #2", "50 µs", "From 1 timing"] + on_others

    set_withdrawn(ann, 3, true)
    expect shown(screen) == on_others
    screen.click("kestrel #1")
    expect screen.texts(css("h1")) == ["kestrel"]
  })
}
