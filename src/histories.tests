// Plays generated histories on the server and on a plain model. The proofs say what a comparison
// has if it succeeds, and this shows that it does, even after a restart.
import random
import server/scenarios { TestClient, kill, start }
import ../share/micros { Micros }
import ../share/values { BuildId, MachineId, SetupId, TimingId }
import ./account { signed_in }
import ./comparisons
import ./lab { add_build, add_machine, latest_setup, replace_setup }
import ./machines
import ./main { play }
import ./timings

const build_count = 5

data Run { setup_id: SetupId, build: Int, micros: Micros, counts: Bool = true }
data Bench { id: MachineId, setup_id: SetupId, is_retired: Bool = false }
data Model { benches: List<Bench> = [], setup_ids: List<SetupId> = [], runs: List<Run> = [] }

test "after any history, each comparison agrees with a plain model" (seed: u32) with scenarios {
  play(() => {
    keeper = signed_in("keeper")
    var model = Model {}, rng = random.new(seed)
    for build in 1..=build_count { _ = add_build(keeper, "v{build}") }
    for name in ["osprey", "heron", "kite", "wren"] {
      setup = add_machine(keeper, name)
      model.benches.push(Bench { id: setup.machine_id, setup_id: setup.id })
      model.setup_ids.push(setup.id)
    }

    for _ in 0..2 {
      for _ in 0..14 { take_step(keeper, edit model, edit rng) }
      kill()
      start([])
      for from in 1..=build_count {
        for to in 1..=build_count { check_comparison(keeper, model, from, to) }
      }
    }
  })
}

fn take_step(keeper: TestClient, edit model: Model, edit rng: random.Rng) {
  machine = rng.below(model.benches.size)
  match rng.below(8) {
    0 => {
      edit bench = model.benches[machine]
      bench.is_retired = not bench.is_retired
      keeper.send(Server.machines.set_retired(bench.id, bench.is_retired))
    }
    1 if not model.benches[machine].is_retired => {
      started = replace_setup(keeper, latest_setup(keeper, model.benches[machine].id))
      model.benches[machine].setup_id = started.id
      model.setup_ids.push(started.id)
    }
    2 if not model.runs.is_empty() => {
      at = rng.below(model.runs.size)
      keeper.send(Server.timings.set_withdrawn(TimingId(at + 1), model.runs[at].counts))
      model.runs[at].counts = not model.runs[at].counts
    }
    else => {
      setup_id = rng.choice(model.setup_ids) else never
      (build, micros) = (rng.between(1, build_count), Micros(rng.between(1, 99)))
      _ = keeper.send(Server.timings.record(setup_id, "V {build}", "{micros}", ""))
      model.runs.push(Run { setup_id, build, micros })
    }
  }
}

fn check_comparison(keeper: TestClient, model: Model, from: Int, to: Int) {
  runs = model.runs.filter(run => run.counts)
  compared = keeper.send(Server.comparisons.compare(BuildId(from), BuildId(to))) else never
  match compared.outcome {
    :chain(steps, _) => {
      expect distance(runs, from, to) == Int(steps.size)
      for step in steps {
        expect step.link.from.values == values_of(runs, step.setup.id, step.from)
        expect step.link.to.values == values_of(runs, step.setup.id, step.to)
      }
    }
    :gap(suggestions) => {
      in_use = model.benches.filter(bench => not bench.is_retired).map(bench => bench.setup_id)
      expect distance(runs, from, to) is none and suggestions.size == min(in_use.size, 3)
      costs = in_use.map(setup_id => cost_of_bridge(runs, setup_id, from, to)).sorted()
      expect suggestions.map(it => (Int(it.builds.size), it.length)) == costs[..suggestions.size]
      for advice in suggestions {
        expect in_use.has(advice.setup.id) and advice.setup.status is :current
        taken = advice.builds.map(name => {
          Run { setup_id: advice.setup.id, build: name[1..].to_int() else never, micros: 1 }
        })

        expect distance(runs + taken, from, to) == advice.length
      }
    }
  }
}

// The fewest measurements on the setup that would join the builds, and the links that they'd give.
fn cost_of_bridge(runs: [Run], setup_id: SetupId, from: Int, to: Int) -> (Int, Int) {
  singles = List.filled_by(build_count, i => Run { setup_id, build: i + 1, micros: 1 })
  links = singles.filter_map(run => distance(runs + [run], from, to)).min() else return (2, 1)
  (1, links)
}

fn values_of(runs: [Run], setup_id: SetupId, name: Str) -> List<Micros> {
  runs.filter(run => run.setup_id == setup_id and "v{run.build}" == name).map(run => run.micros)
}

fn distance(runs: [Run], from: Int, to: Int) -> Int? {
  var builds: List<Int> = [from]
  for links in 0..build_count {
    if builds.has(to) { return links }
    setup_ids = runs.filter(run => builds.has(run.build)).map(run => run.setup_id)
    builds = runs.filter(run => setup_ids.has(run.setup_id)).map(run => run.build)
  }

  none
}
