import server/access_test { Customer }
import server/scenarios { anonymous }
import server/two_worlds
import ./lab { add_machine, invited, joined, signed_in }
import ./main { play }
import ./timings
import ./people

// Everyone works on the same log, so this is about roles. It finds each export by itself, and fails
// if a developer can use one that isn't listed below, or someone who has left can use any.
test "each route refuses those whom it isn't for" with scenarios {
  set_time_limit(5m)
  access_test.run(play, set_up_users, [:shared("/*")])
}

// This plays a scene twice, changing only a secret, and fails if any route then sends an outsider
// something different.
test "only a keeper can tell what someone's email address is" with scenarios {
  set_time_limit(5m)
  two_worlds.run(play, worlds => {
    (keeper, (bo, _)) = (signed_in("keeper"), invited("bo"))
    _ = worlds.secretly_either(
      owner: keeper,
      outsiders: [bo, anonymous()],
      () => keeper.post_call(Server.people.invite("Ann", "ann@example.com", :developer)),
      () => keeper.post_call(Server.people.invite("Ann", "amy@example.com", :developer)),
    )
  })
}

test "neither a visitor nor someone who has left can tell what was measured" with scenarios {
  set_time_limit(5m)
  two_worlds.run(play, worlds => {
    (keeper, (leaver, leaver_id)) = (signed_in("keeper"), invited("bo"))
    keeper.send(Server.people.set_disabled(leaver_id, true))
    setup = add_machine(keeper, "osprey")
    _ = worlds.secretly(
      owner: keeper,
      outsiders: [leaver, anonymous()],
      () => keeper.post_call(Server.timings.record(setup.id, "v1", "12.5", "Lock-free queue")),
    )
  })
}

// These list what may be used after `except`, so that a route that's added later is refused too.
const not_for_visitors = """
  /_calls/* except /_calls/account/join /_calls/account/sign_in /_calls/reset/* /_calls/session
  /_calls/sign_out
  """

const not_for_developers = """
  /_calls/* except /_calls/account/* /_calls/reset/* /_calls/session /_calls/sign_out
  /_calls/machines/list /_calls/machines/one /_calls/builds/* /_calls/timings/* /_calls/log/*
  /_calls/comparisons/* /_calls/typical_times/*
  """

// This is called for each of two users, on one server.
fn set_up_users(name: Str) -> Customer {
  (developer, keeper) = (joined(name), signed_in("keeper"))
  (leaver, leaver_id) = invited("left-{name}", :keeper)
  keeper.send(Server.people.set_disabled(leaver_id, true))
  Customer {
    people: [copy developer],
    staff: [keeper],
    staff_only: [
      "/_calls/people/*", "/_calls/setups/*", "/_calls/machines/add", "/_calls/machines/rename",
      "/_calls/machines/set_retired",
    ],
    refused: [(leaver, not_for_visitors), (developer, not_for_developers)],
  }
}
