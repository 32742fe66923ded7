// The rules that every change has to keep, table by table. `keeps_rule` tests one after each
// change, and the `proved require` below it has it proved for every mutation.
// That a row's machine, setup or build exists is in `State.invariants`.
part of state

fn is_by_keeper(tx: Tx) -> Bool { tx.role >= Role.keeper.rank() }

// ## People's names

fn name_rules(before: State, after: State, edit tx: Tx) {
  names = after.names

  own_name = tx.keeps_rule(
    "only a keeper sets someone else's name",
    is_by_keeper(tx) or names.all_changes(before.names, (id, _, _) => id == tx.user_id),
  )
  proved require own_name

  shows_and_is_free = tx.keeps_rule(
    "a person is given a name that shows and is free",
    names.all_new_values(
      before.names,
      name => spelling.key_of(name),
      key => not key.is_empty() and names.count_by(it => it.name, key) <= 1,
    ),
  )
  proved require shows_and_is_free
}

// ## Invitations' senders

fn sender_rules(before: State, after: State, edit tx: Tx) {
  sent_by_caller = tx.keeps_rule(
    "an invitation is in the name of the keeper who sent it",
    after.senders.all_changes(before.senders, (_, _, sender_id) => {
      is_by_keeper(tx) and (sender_id is none or sender_id == tx.user_id)
    }),
  )
  proved require sent_by_caller
}

// ## Machines

fn machine_rules(before: State, after: State, edit tx: Tx) {
  machines = after.machines

  keepers_only = tx.keeps_rule(
    "only a keeper changes a machine",
    is_by_keeper(tx) or machines.all_changes(before.machines, (_, _, _) => false),
  )
  proved require keepers_only

  name_is_free = tx.keeps_rule(
    "a machine isn't given another's name",
    machines.all_new_values(
      before.machines,
      machine => spelling.key_of(machine.name),
      key => machines.count_by(it => it.name, key) <= 1,
    ),
  )
  proved require name_is_free

  // A stricter `Name` would keep the store from opening on a row that an earlier release saved.
  name_shows = tx.keeps_rule(
    "a machine or a build is given a name that shows",
    machines.all_new_values(
      before.machines,
      machine => spelling.key_of(machine.name),
      key => not key.is_empty(),
    ),
  )
  proved require name_shows
}

// ## Setups

fn setup_rules(before: State, after: State, edit tx: Tx) {
  State { machines, setups, .. } = after

  keepers_only = tx.keeps_rule(
    "only a keeper starts or corrects a setup",
    is_by_keeper(tx) or setups.all_changes(before.setups, (_, _, _) => false),
  )
  proved require keepers_only

  history_stays = tx.keeps_rule(
    "a setup is in its keeper's name, and only its description changes",
    setups.all_changes(before.setups, (_, old_setup, new_setup) => {
      saved = new_setup else return false
      earlier = old_setup else return saved.keeper_id == tx.user_id
      saved == Setup { ..earlier, description: saved.description }
    }),
  )
  proved require history_stays

  machine_in_use = tx.keeps_rule(
    "a retired machine gets no new setup",
    setups.all_new_values(
      before.setups,
      setup => setup.machine_id,
      id => before.machines.get(id)?.is_retired != true and machines.get(id)?.is_retired != true,
    ),
  )
  proved require machine_in_use

  numbered_in_turn = tx.keeps_rule(
    "a machine's setups are numbered 1, 2, 3",
    setups.all_new_values(
      before.setups,
      setup => (setup.machine_id, setup.number),
      ((id, number)) => {
        number == before.setups.count_by(it => it.machine, id) + 1
          and setups.count_by(it => it.machine, id) <= number
      },
    ),
  )
  proved require numbered_in_turn

  // The order of chains rests on this, and on the same rule for builds.
  ids_rise = tx.keeps_rule(
    "a later setup or build gets a higher id",
    setups.all_changes(before.setups, (id, old_setup, _) => {
      old_setup is not none or before.setups.all().keys().all(earlier => earlier < id)
    }),
  )
  proved require ids_rise
}

// ## Builds

fn build_rules(before: State, after: State, edit tx: Tx) {
  builds = after.builds

  author_or_keeper = tx.keeps_rule(
    "a build is in its author's name, and only they or a keeper edit it",
    builds.all_changes(before.builds, (_, old_build, new_build) => {
      author_id = old_build?.author_id else tx.user_id
      new_build?.author_id == author_id and (is_by_keeper(tx) or author_id == tx.user_id)
    }),
  )
  proved require author_or_keeper

  fixed_once_measured = tx.keeps_rule(
    "only a keeper renames a build that others have measured",
    builds.all_changes(before.builds, (id, old_build, new_build) => {
      earlier = old_build else return true
      is_by_keeper(tx)
        or new_build?.name == earlier.name
        or not is_measured_by_others(before.timings, id, earlier.author_id)
    }),
  )
  proved require fixed_once_measured

  name_is_free = tx.keeps_rule(
    "a build isn't given another's name",
    builds.all_new_values(
      before.builds,
      build => spelling.key_of(build.name),
      key => builds.count_by(it => it.name, key) <= 1,
    ),
  )
  proved require name_is_free

  name_shows = tx.keeps_rule(
    "a machine or a build is given a name that shows",
    builds.all_new_values(
      before.builds,
      build => spelling.key_of(build.name),
      key => not key.is_empty(),
    ),
  )
  proved require name_shows

  ids_rise = tx.keeps_rule(
    "a later setup or build gets a higher id",
    builds.all_changes(before.builds, (id, old_build, _) => {
      old_build is not none or before.builds.all().keys().all(earlier => earlier < id)
    }),
  )
  proved require ids_rise
}

// ## Timings

fn timing_rules(before: State, after: State, edit tx: Tx) {
  timings = after.timings

  author_or_keeper = tx.keeps_rule(
    "a timing is in its author's name, and only they or a keeper withdraw it",
    timings.all_new_values(before.timings, timing => timing.author_id, id => id == tx.user_id)
      and timings.all_old_rows(
        before.timings,
        timing => is_by_keeper(tx) or timing.author_id == tx.user_id,
      ),
  )
  proved require author_or_keeper

  withdrawn_by_caller = tx.keeps_rule(
    "a timing is withdrawn in the caller's name",
    timings.all_new_values(
      before.timings,
      timing => timing.withdrawn_by,
      id => id is none or id == tx.user_id,
    ),
  )
  proved require withdrawn_by_caller

  // An author who could put a withdrawal in their own name could then restore it.
  withdrawal_stands = tx.keeps_rule(
    "a withdrawal isn't replaced, and only a keeper undoes one that isn't the author's",
    timings.all_changes(before.timings, (_, old_timing, new_timing) => {
      earlier = old_timing else return true
      withdrawer = earlier.withdrawn_by else return true
      new_timing?.withdrawn_by is none and (is_by_keeper(tx) or withdrawer == earlier.author_id)
    }),
  )
  proved require withdrawal_stands

  history_stays = tx.keeps_rule(
    "a timing keeps its setup, its build and its value",
    timings.all_changes(before.timings, (_, old_timing, new_timing) => {
      earlier = old_timing else return true
      new_timing is some(saved) and saved == Timing { ..earlier, withdrawn_by: saved.withdrawn_by }
    }),
  )
  proved require history_stays
}
