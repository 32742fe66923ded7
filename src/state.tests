// These tests break each rule on purpose. The mutations never do, so nothing else would notice if
// one were weakened.

const osprey = MachineId(1)
const first_setup = SetupId(1)
const v1 = BuildId(1)

fn sample_state() -> State {
  var sample = State {}
  sample.machines.insert(osprey, Machine { name: "osprey" })
  sample.setups.insert(first_setup, setup_by("kim"))
  sample.builds.insert(v1, build_by("ann", "v1"))
  sample
}

fn build_by(author_id: Str, name: Name) -> Build {
  Build { name, note: "", author_id, added_at: Moment.epoch() }
}

fn setup_by(keeper_id: Str) -> Setup {
  Setup { machine_id: osprey, number: 1, description: "New", keeper_id, started_at: Moment.epoch() }
}

// Kim is the keeper, and anyone else is a developer.
fn is_allowed(user_id: Str, make_edit: fn(edit State)) -> Bool {
  role = if user_id == "kim" { Role.keeper } else { Role.developer }
  before = sample_state()
  var after = copy before, tx = saved_state.fake_tx(user_id, Moment.epoch(), role.rank())
  make_edit(edit after)
  saved_state.run_rules(before, after, edit tx)
  tx.broken_rule is none
}

test "only a keeper sets someone else's name" {
  expect is_allowed(each("ann", "kim"), db => db.names.put("ann", "Ann"))
  expect not is_allowed("bo", db => db.names.put("ann", "Ann"))
}

test "only a keeper changes a machine" {
  id = each(osprey, MachineId(2))
  expect is_allowed("kim", db => db.machines.put(id, Machine { name: "heron" }))
  expect not is_allowed("ann", db => db.machines.put(id, Machine { name: "heron" }))
}

test "only a keeper starts a setup, and only in their own name" {
  expect is_allowed("kim", db => db.setups.put(SetupId(9), setup_by("kim")))
  expect not is_allowed(each("ann", "kim"), db => db.setups.put(SetupId(9), setup_by("ann")))
}

test "only a setup's description changes" {
  corrected = Setup { ..setup_by("kim"), description: "Old" }
  expect is_allowed("kim", db => db.setups.put(first_setup, corrected))
  expect not is_allowed("ann", db => db.setups.put(first_setup, corrected))
  expect not is_allowed("kim", db => db.setups.put(first_setup, Setup { ..corrected, number: 2 }))
  expect not is_allowed("kim", db => db.setups.remove(first_setup))
}

test "a setup's machine exists" {
  stray = Setup { ..setup_by("kim"), machine_id: MachineId(9) }
  expect not is_allowed("kim", db => db.setups.put(SetupId(9), stray))
  expect not is_allowed("kim", db => db.machines.remove(osprey))
}

test "a build is in its author's name, and only they or a keeper edit it" {
  expect is_allowed("bo", db => db.builds.put(BuildId(9), build_by("bo", "v9")))
  expect not is_allowed(each("ann", "kim"), db => db.builds.put(BuildId(9), build_by("bo", "v9")))
  expect is_allowed(each("ann", "kim"), db => db.builds.put(v1, build_by("ann", "v9")))
  expect not is_allowed("bo", db => db.builds.put(v1, build_by(each("ann", "bo"), "v9")))
}
