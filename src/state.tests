// These tests break each rule on purpose. The mutations never do, so nothing else would notice if
// one were weakened.

const osprey = MachineId(1)
const first_setup = SetupId(1)
const second_setup = SetupId(2)
const third_setup = SetupId(3)
const v1 = BuildId(1)
const v2 = BuildId(2)

const anns_timing = Timing {
  build_id: v1,
  setup_id: first_setup,
  micros: 10,
  note: "",
  author_id: "ann",
  recorded_at: Moment.epoch(),
}

pub fn empty_state() -> State { State {} }

fn sample_state() -> State {
  var sample = State {}
  sample.machines.insert(osprey, Machine { name: "osprey" })
  sample.setups.insert(first_setup, setup_by("kim"))
  sample.setups.insert(second_setup, setup_by("kim", 2))
  sample.builds.insert(v1, build_by("ann", "v1"))
  sample.builds.insert(v2, build_by("ann", "v2"))
  sample.add_timing(anns_timing)
  sample
}

fn build_by(author_id: Str, name: Name) -> Build {
  Build { name, note: "", author_id, added_at: Moment.epoch() }
}

fn setup_by(keeper_id: Str, number: Int = 1) -> Setup {
  Setup { machine_id: osprey, number, description: "New", keeper_id, started_at: Moment.epoch() }
}

// Kim is the keeper, and anyone else is a developer.
fn broken_rule_from(before: State, user_id: Str, make_edit: fn(edit State)) -> Text? {
  role = if user_id == "kim" { Role.keeper } else { Role.developer }
  var after = copy before, tx = saved_state.fake_tx(user_id, Moment.epoch(), role.rank())
  make_edit(edit after)
  saved_state.run_rules(before, after, edit tx)
  tx.broken_rule.map(error => Text(error.text()))
}

fn broken_rule(user_id: Str, make_edit: fn(edit State)) -> Text? {
  broken_rule_from(sample_state(), user_id, make_edit)
}

fn is_allowed(user_id: Str, make_edit: fn(edit State)) -> Bool {
  broken_rule(user_id, make_edit) is none
}

test "only a keeper sets someone else's name" {
  expect is_allowed(each("ann", "kim"), db => db.names.put("ann", "Ann"))
  expect not is_allowed("bo", db => db.names.put("ann", "Ann"))
}

test "a person is given a name that shows and is free" {
  var before = sample_state()
  for id in ["ann", "amy"] { before.names.put(id, "Ann") }
  before.names.put("bo", "Bo")
  (id, name) = (each("bo", "cy"), each(UserName("Ann"), UserName(" a NN"), UserName("\u{ad}")))
  expect broken_rule_from(before, "kim", db => db.names.put(id, name))
    == "a person is given a name that shows and is free"
  expect broken_rule_from(before, "amy", db => db.names.put("amy", each("ANN", "Amy"))) is none
}

test "an invitation is in the name of the keeper who sent it" {
  expect is_allowed("kim", db => db.senders.put("cy", "kim"))
  expect not is_allowed(each("ann", "kim"), db => db.senders.put("cy", "ann"))
  var before = sample_state()
  before.senders.put("cy", "ann")
  expect broken_rule_from(before, "ann", db => db.senders.remove("cy")) is not none
}

test "only a keeper changes a machine" {
  id = each(osprey, MachineId(2))
  expect is_allowed("kim", db => db.machines.put(id, Machine { name: "heron" }))
  expect not is_allowed("ann", db => db.machines.put(id, Machine { name: "heron" }))
}

test "only a keeper starts a setup, and only in their own name" {
  expect is_allowed("kim", db => db.setups.put(SetupId(9), setup_by("kim", 3)))
  expect not is_allowed(each("ann", "kim"), db => db.setups.put(SetupId(9), setup_by("ann", 3)))
}

test "only a setup's description changes" {
  corrected = Setup { ..setup_by("kim"), description: "Old" }
  expect is_allowed("kim", db => db.setups.put(first_setup, corrected))
  expect not is_allowed("ann", db => db.setups.put(first_setup, corrected))
  altered = each(
    Setup { ..corrected, number: 2 },
    Setup { ..corrected, machine_id: MachineId(2) },
    Setup { ..corrected, keeper_id: "ann" },
  )
  expect broken_rule("kim", db => db.setups.put(first_setup, altered))
    == "a setup is in its keeper's name, and only its description changes"
  expect not is_allowed("kim", db => db.setups.remove(first_setup))
}

test "a setup's machine exists" {
  stray = Setup { ..setup_by("kim"), machine_id: MachineId(9) }
  expect not is_allowed("kim", db => db.setups.put(SetupId(9), stray))
  expect not is_allowed("kim", db => db.machines.remove(osprey))
}

test "a build is in its author's name, and only they or a keeper edit it" {
  expect is_allowed("bo", db => db.builds.put(BuildId(9), build_by("bo", "v9")))
  expect not is_allowed(each("ann", "kim"), db => db.builds.put(BuildId(9), build_by("bo", "v9")))
  expect is_allowed(each("ann", "kim"), db => db.builds.put(v1, build_by("ann", "v9")))
  expect not is_allowed("bo", db => db.builds.put(v1, build_by(each("ann", "bo"), "v9")))
}

test "only a keeper renames a build that others have measured" {
  var before = sample_state()
  (author_id, withdrawn_by) = (each("al", "bo"), each(none, some(Text("kim"))))
  before.add_timing(Timing { ..anns_timing, author_id, withdrawn_by })
  renamed = build_by("ann", each("v0", "V1", "v 1"))
  expect broken_rule_from(before, "ann", db => db.builds.put(v1, renamed))
    == "only a keeper renames a build that others have measured"
  expect broken_rule_from(before, "kim", db => db.builds.put(v1, renamed)) is none

  noted = Build { ..build_by("ann", "v1"), note: "Faster" }
  expect broken_rule_from(before, "ann", db => db.builds.put(v1, noted)) is none
  expect broken_rule_from(before, "ann", db => db.builds.put(v2, build_by("ann", "v3"))) is none
}

test "a timing is in its author's name, and only they or a keeper withdraw it" {
  expect is_allowed("ann", db => db.add_timing(anns_timing))
  expect not is_allowed(each("bo", "kim"), db => db.add_timing(anns_timing))

  person = each("ann", "bo", "kim")
  withdrawn = Timing { ..anns_timing, withdrawn_by: person }
  expect is_allowed(person, db => db.put_timing(TimingId(1), withdrawn)) == (person != "bo")
}

test "nobody moves, alters or erases a timing" {
  person = each("ann", "kim")
  changed = each(
    Timing { ..anns_timing, setup_id: second_setup },
    Timing { ..anns_timing, build_id: v2 },
    Timing { ..anns_timing, micros: 9 },
  )
  expect not is_allowed(person, db => db.put_timing(TimingId(1), changed))
  expect not is_allowed(person, db => db.timings.remove(TimingId(1)))
}

test "a timing's setup and build exist" {
  stray = each(
    Timing { ..anns_timing, setup_id: SetupId(9) },
    Timing { ..anns_timing, build_id: BuildId(9) },
  )
  expect not is_allowed("ann", db => db.add_timing(stray))
  expect not is_allowed(each("ann", "kim"), db => db.builds.remove(v1))
}

test "a machine or a build isn't given another's name" {
  (machine, build) = (Machine { name: "Os prey" }, build_by("kim", "V 1"))
  expect not is_allowed("kim", db => db.machines.put(MachineId(2), machine))
  expect not is_allowed("kim", db => db.builds.put(BuildId(3), build))
  expect not is_allowed("ann", db => db.builds.put(v2, build_by("ann", "v 1")))
}

test "a machine or a build is given a name that shows" {
  (rule, name) = ("a machine or a build is given a name that shows", Name("\u{ad}"))
  expect broken_rule("kim", db => db.machines.put(osprey, Machine { name })) == rule
  expect broken_rule("ann", db => db.builds.put(v1, build_by("ann", name))) == rule
}

test "a timing is withdrawn in the caller's name" {
  rule = "a timing is withdrawn in the caller's name"
  blamed = Timing { ..anns_timing, withdrawn_by: "bo" }
  expect broken_rule(each("ann", "kim"), db => db.put_timing(TimingId(1), blamed)) == rule
  expect broken_rule("ann", db => db.add_timing(blamed)) == rule
}

test "a withdrawal isn't replaced, and only a keeper undoes one that isn't the author's" {
  rule = "a withdrawal isn't replaced, and only a keeper undoes one that isn't the author's"
  (withdrawer, person) = (each("ann", "kim"), each("ann", "kim"))
  var before = sample_state()
  before.put_timing(TimingId(1), Timing { ..anns_timing, withdrawn_by: withdrawer })
  restored = broken_rule_from(before, person, db => db.put_timing(TimingId(1), anns_timing))
  expect if (withdrawer, person) == ("kim", "ann") { restored == rule } else { restored is none }

  taken_over = Timing { ..anns_timing, withdrawn_by: person }
  replaced = broken_rule_from(before, person, db => db.put_timing(TimingId(1), taken_over))
  expect if withdrawer == person { replaced is none } else { replaced == rule }
}

test "a retired machine gets no new setup" {
  retired = Machine { name: "osprey", is_retired: true }
  expect is_allowed("kim", db => db.machines.put(osprey, retired))
  broken = broken_rule("kim", db => {
    db.machines.put(osprey, retired)
    db.setups.put(third_setup, setup_by("kim", 3))
  })

  expect broken == "a retired machine gets no new setup"
}

test "nor does a new setup put it back in use" {
  var before = sample_state()
  before.machines.put(osprey, Machine { name: "osprey", is_retired: true })
  broken = broken_rule_from(before, "kim", db => {
    db.machines.put(osprey, Machine { name: "osprey" })
    db.setups.put(third_setup, setup_by("kim", 3))
  })

  expect broken == "a retired machine gets no new setup"
}

test "a machine's setups are numbered 1, 2, 3" {
  rule = "a machine's setups are numbered 1, 2, 3"
  out_of_turn = setup_by("kim", each(0, 1, 2, 4))
  expect broken_rule("kim", db => db.setups.put(third_setup, out_of_turn)) == rule
  twice = broken_rule("kim", db => {
    for id in [third_setup, SetupId(4)] { db.setups.put(id, setup_by("kim", 3)) }
  })

  expect twice == rule
}

test "a later setup or build gets a higher id" {
  rule = "a later setup or build gets a higher id"
  expect broken_rule("kim", db => db.setups.put(SetupId(0), setup_by("kim", 3))) == rule
  expect broken_rule("ann", db => db.builds.put(BuildId(0), build_by("ann", "v3"))) == rule
}
