import random
import tasks
import test_tabs { css }
import server/saved_state
import server/scenarios { TestClient }
import ../share/values { TimingId }
import ./lab {
  Seed, add_build, add_machine, drawn_name, joined, logged, measure, renaming_build, restoring,
  signed_in, withdrawing,
}
import ./main { play, play_without_page }
import ./state { empty_state }
import ./timings

with scenarios

test "a developer adds and edits a build, and the newest is listed first" with test_tabs {
  play(() => {
    ann = joined("ann")
    tab = ann.open_tab("/builds")
    expect tab.is_visible("No builds have been added yet.")
    _ = add_build(ann, "v1")
    tab.click("Add a build")
    tab.type("Name", "v2")
    tab.click("Add build")
    tab.click("Edit")
    tab.type("What changed", "Lock-free queue")
    tab.click("Save")
    tab.click("Builds")
    expect tab.texts(css("td .build")) == ["v2", "v1"] and tab.is_visible("Lock-free queue")
  })
}

test "no two builds have one name" {
  play(() => {
    ann = joined("ann")
    (_, v2) = (add_build(ann, "v1"), add_build(ann, "v2"))
    expect add_build(ann, "V1 ") fails e and e.message == "There's already a build called v1."
    expect ann.send(renaming_build(v2, "v2", "v1")) fails e
      and e.message == "There's already a build called v1."
  })
}

test "spacing doesn't make another name, but a build's own can be respaced" {
  play(() => {
    ann = joined("ann")
    (first, other) = (add_build(ann, "lab 1"), add_build(ann, "v2"))
    for name in ["lab  1", "lab1", "LAB\u{a0}1"] {
      expect add_build(ann, name) fails e and e.message == "There's already a build called lab 1."
      expect ann.send(renaming_build(other, "v2", Name(name))) fails e
        and e.message == "There's already a build called lab 1."
    }

    expect ann.send(renaming_build(first, "lab 1", "Lab1")).name == "Lab1"
  })
}

test "when one name is given three times at once, only one build gets it" {
  play_without_page(() => {
    keeper = signed_in("keeper")
    id = add_build(keeper, "v1")
    order = each([0, 1, 2], [1, 2, 0], [2, 0, 1])
    replies = simulate(only: [], () => tasks.map(order, i => match i {
      0 => keeper.post_call(renaming_build(id, "v1", "rc 1"))
      1 => keeper.post_call(Server.builds.add(Details { name: "rc1", note: "" }))
      else => keeper.post_call(Server.builds.add(Details { name: "RC  1", note: "" }))
    }))

    expect replies.map(reply => reply.status()).sorted() == [200, 400, 400]
    expect keeper.send(Server.builds.list()).count(build => build.name != "v1") == 1
  })
}

test "builds that were saved under one name keep it, and timings aren't guessed between them" {
  var db = empty_state()
  tx = saved_state.fake_tx("ann", Moment.epoch())
  build = Build { name: "lab 1", note: "", author_id: "ann", added_at: Moment.epoch() }
  db.builds.insert(BuildId(1), build)
  db.builds.insert(BuildId(2), Build { ..build, name: "lab1" })

  expect check_name(db, BuildId(2), each("lab1", "lab 2")) succeeds
  expect check_name(db, BuildId(2), "lab 1") fails _
  expect check_name(db, BuildId(3), "l ab1") fails _
  expect find_or_add(edit db, tx, "Lab 1") == BuildId(1)
  expect find_or_add(edit db, tx, "Lab1") == BuildId(2)
  expect find_or_add(edit db, tx, "l ab1") fails e and e.message.starts_with("Several builds")
}

test "only its author or a keeper edits a build" with test_tabs {
  play(() => {
    (id, bo) = (add_build(joined("ann"), "v1"), joined("bo"))
    expect not bo.open_tab("/builds/{id}").is_visible("Edit")
    expect bo.send(renaming_build(id, "v1", "v2")) fails e and e.kind is :forbidden
    expect signed_in("keeper").send(renaming_build(id, "v1", "v2")).name == "v2"
  })
}

const fixed_name = "Someone else has measured this build, so only a keeper can rename it."

test "once someone else has measured a build, its author edits only its note" {
  play(() => {
    (keeper, ann, bob) = (signed_in("keeper"), joined("Ann"), joined("Bob"))
    (setup, id) = (add_machine(keeper, "osprey"), BuildId(1))
    measure(ann, setup, "v1x", "10 10 10")
    measure(bob, setup, "another", "10")
    expect ann.send(renaming_build(id, "v1x", "v1")).name == "v1"
    measure(each(copy bob, copy keeper), setup, "v1", "10")
    for change in [restoring(TimingId(5)), withdrawing(TimingId(5))] {
      keeper.send(change)
      for name in ["v0", "V1", "v1 "] {
        expect ann.send(renaming_build(id, "v1", Name(name))) fails e and e.message == fixed_name
      }
    }

    expect keeper.send(renaming_build(id, "v1", "v0")).name == "v0"
    noted = Details { name: "v0", note: "Faster" }
    _ = ann.send(Server.builds.update(id, Edit.of(Details { ..noted, note: "" }, noted)))
    expect details_of(ann, id) == noted
  })
}

test "a rename at the same time as a colleague's timing never takes that timing with it" {
  play_without_page(() => {
    (ann, bob) = (joined("Ann"), joined("Bob"))
    (setup, id) = (add_machine(signed_in("keeper"), "osprey"), add_build(ann, "v1"))
    order = each([0, 1], [1, 0])
    _ = simulate(only: [], () => tasks.map(order, i => match i {
      0 => ann.post_call(renaming_build(id, "v1", "v2"))
      else => bob.post_call(Server.timings.record(setup.id, "v1", "10", ""))
    }))

    expect logged(bob).map(entry => entry.build) == ["v1"]
  })
}

test "the dialog says why a name is fixed, and still saves a note" with test_tabs {
  play(() => {
    (keeper, ann) = (signed_in("keeper"), joined("Ann"))
    id = add_build(ann, "v1")
    measure(joined("Bob"), add_machine(keeper, "osprey"), "v1", "10")
    is_author = each(true, false)
    tab = (if is_author { ann } else { keeper }).open_tab("/builds/{id}")
    tab.click("Edit")
    expect tab.screen().contains("The name is fixed as v1, since someone else") == is_author
    expect tab.count(css("input[readonly]")) == Int(is_author)
    tab.type("What changed", "Faster")
    tab.click("Save")
    expect details_of(ann, id) == Details { name: "v1", note: "Faster" }
  })
}

test "a fixed name that a field would tidy doesn't keep a note from being saved" with test_tabs {
  play(() => {
    (ann, name) = (joined("Ann"), each(" v1 ", "v\n1", "v\r\n1"))
    id = add_build(ann, name)
    measure(joined("Bob"), add_machine(signed_in("keeper"), "osprey"), "v1", "10")
    tab = ann.open_tab("/builds/{id}")
    tab.click("Edit")
    expect tab.count(css("input[readonly]")) == 1
    tab.type("What changed", "Faster")
    tab.click("Save")
    expect details_of(ann, id) == Details { name: Name(name), note: "Faster" }
  })
}

test "if a colleague's timing comes while the dialog is open, what was typed stays" with test_tabs {
  play(() => {
    (ann, bob) = (joined("Ann"), joined("Bob"))
    (setup, id) = (add_machine(signed_in("keeper"), "osprey"), add_build(ann, "v2"))
    tab = ann.open_tab("/builds/{id}")
    tab.click("Edit")
    tab.type("Name", "v3")
    tab.type("What changed", "Faster")
    measure(bob, setup, "v2", "12")
    scenarios.wait(each(0s, 5s))  // The page may or may not have heard by the time she saves.
    tab.click("Save")
    scenarios.wait(5s)
    expect tab.is_visible(fixed_name)
    expect details_of(ann, id) == Details { name: "v2", note: "" }
    expect tab.value("Name") == "v3" and tab.value("What changed") == "Faster"

    tab.type("Name", "v2")
    tab.click("Save")
    expect details_of(ann, id) == Details { name: "v2", note: "Faster" }
  })
}

fn details_of(reader: TestClient, id: BuildId) -> Details {
  build = reader.send(Server.builds.one(id))
  Details { name: build.name, note: build.note }
}

test "in each field for a build, typing its name offers it first" (seed: Seed) with test_tabs {
  set_time_limit(2m)
  play(() => {
    keeper = signed_in("keeper")
    _ = add_machine(keeper, "osprey")
    var rng = random.new(seed), names = List<Text>()
    for _ in 0..12 {
      name = drawn_name(edit rng)
      details = Details { name: Name(name), note: "a1 a 1 aa 11" }
      if keeper.post_call(Server.builds.add(details)).status() == 200 { names.push(name) }
    }

    (compare, record) = (keeper.open_tab("/"), keeper.open_tab("/record"))
    for name in names {
      for typed in [copy name, name.replace(" ", "").upper_ascii()] {
        compare.type("Baseline", typed)
        expect compare.texts(css("[role=option] .build")).first() == name
        record.type("Build", typed)
        expect record.texts(css("[role=option]")).first() == name
      }
    }
  })
}

test "a build isn't given a name that doesn't show" {
  play(() => {
    keeper = signed_in("keeper")
    (setup, id) = (add_machine(keeper, "osprey"), add_build(keeper, "v1"))
    (name, refusal) = (each("\u{ad}", "\u{200e} \u{1}"), "Enter a name that shows.")
    expect add_build(keeper, name) fails e and e.message == refusal
    expect keeper.send(renaming_build(id, "v1", Name(name))) fails e and e.message == refusal
    expect measure(keeper, setup, name, "10") fails e and e.message == refusal
  })
}
