// Plays generated histories on the server and on a plain model. The proofs say what a comparison
// has if it succeeds, and this shows that it does, even after a restart.
import random
import server/scenarios { TestClient, kill, start }
import ../share/micros { Micros }
import ../share/values { BuildId, MachineId, SetupId, TimingId }
import ./answers { Comparison, Step, Verdict }
import ./comparisons
import ./lab {
  add_build, add_machine, latest_setup, replace_setup, restoring, signed_in, withdrawing,
}
import ./machines
import ./main { play }
import ./margins { Badge, Range }
import ./timings
import ./typical_times

const build_count = 5

data Run { setup_id: SetupId, build: Int, micros: Micros, counts: Bool = true }
data Bench { id: MachineId, setup_id: SetupId, is_retired: Bool = false }
data Model { benches: List<Bench> = [], setup_ids: List<SetupId> = [], runs: List<Run> = [] }

test "after any history, comparisons and typical times agree with a plain model" (seed: u32)
    with scenarios {
  play(() => {
    keeper = signed_in("keeper")
    var model = empty_lab(keeper), rng = random.new(seed)
    for round in 0..3 {
      // The first two rounds leave gaps and thin chains, and the last has enough for ranges.
      for _ in 0..14 {
        take_step(keeper, edit model, edit rng)
        if round == 2 { measure_two(keeper, edit model, edit rng) }
      }

      kill()
      start([])
      check_comparisons(keeper, model)
      check_typical_times(keeper, model)
    }

    for to in 2..=build_count { take_advice(keeper, edit model, to - 1, to) }
  })
}

// Stray timings make short cuts, so above, a chain of several links seldom has a range.
test "so does each comparison where builds are only measured in pairs" (seed: u32) with scenarios {
  play(() => {
    keeper = signed_in("keeper")
    var model = empty_lab(keeper), rng = random.new(seed)
    for _ in 0..6 { measure_two(keeper, edit model, edit rng) }
    check_comparisons(keeper, model)
    take_advice(keeper, edit model, build_count, 1)
  })
}

fn empty_lab(keeper: TestClient) -> Model {
  var model = Model {}
  for build in 1..=build_count { _ = add_build(keeper, "v{build}") }
  for name in ["osprey", "heron", "kite", "wren"] {
    setup = add_machine(keeper, name)
    model.benches.push(Bench { id: setup.machine_id, setup_id: setup.id })
    model.setup_ids.push(setup.id)
  }

  model
}

fn take_step(keeper: TestClient, edit model: Model, edit rng: random.Rng) {
  machine = rng.below(model.benches.size)
  match rng.below(8) {
    0 => {
      edit bench = model.benches[machine]
      bench.is_retired = not bench.is_retired
      keeper.send(Server.machines.set_retired(bench.id, bench.is_retired))
    }
    1 if not model.benches[machine].is_retired => {
      started = replace_setup(keeper, latest_setup(keeper, model.benches[machine].id))
      model.benches[machine].setup_id = started.id
      model.setup_ids.push(started.id)
    }
    2 if not model.runs.is_empty() => {
      at = rng.below(model.runs.size)
      id = TimingId(at + 1)
      keeper.send(if model.runs[at].counts { withdrawing(id) } else { restoring(id) })
      model.runs[at].counts = not model.runs[at].counts
    }
    else => {
      setup_id = rng.choice(model.setup_ids) else never
      (build, micros) = (rng.between(1, build_count), Micros(rng.between(1, 99)))
      _ = keeper.send(Server.timings.record(setup_id, "V {build}", "{micros}", ""))
      model.runs.push(Run { setup_id, build, micros })
    }
  }
}

fn record(keeper: TestClient, edit model: Model, setup_id: SetupId, build: Int, values: [Micros]) {
  _ = keeper.send(
    Server.timings.record(setup_id, "v{build}", values.map(it => "{it}").join(" "), "")
  )
  for micros in values { model.runs.push(Run { setup_id, build, micros }) }
}

fn measure_two(keeper: TestClient, edit model: Model, edit rng: random.Rng) {
  (setup_id, first) = (rng.choice(model.setup_ids) else never, rng.between(1, build_count - 1))
  for build in [first, first + 1] {
    (least, noise) =
      (rng.choice([50_000, 50_000, 52_000]) else never, rng.choice([300, 3000]) else never)
    grid = rng.choice([1, 1, 10, 100, 1000]) else never
    values = List.filled_by(rng.between(4, 9), _ => {
      Micros.units((least + rng.below(noise)) / grid * grid)
    })

    record(keeper, edit model, setup_id, build, values)
  }
}

fn compare(keeper: TestClient, from: Int, to: Int) -> Comparison {
  keeper.send(Server.comparisons.compare(BuildId(from), BuildId(to))) else never
}

fn take_advice(keeper: TestClient, edit model: Model, from: Int, to: Int) {
  :chain(_, Verdict { advice: :measure(setup, wanted), .. }) =
    compare(keeper, from, to).outcome else return
  for it in wanted {
    record(
      keeper,
      edit model,
      setup.id,
      it.build[1..].to_int() else never,
      List.filled(it.count, Micros(50)),
    )
  }

  :chain([step], _) = compare(keeper, from, to).outcome else panic("there isn't just one link")
  expect step.setup.id == setup.id and step.link.support() >= 5
}

fn check_comparisons(keeper: TestClient, model: Model) {
  for from in 1..=build_count {
    for to in 1..=build_count { check_comparison(keeper, model, from, to) }
  }
}

fn check_comparison(keeper: TestClient, model: Model, from: Int, to: Int) {
  runs = model.runs.filter(run => run.counts)
  in_use = model.benches.filter(bench => not bench.is_retired).map(bench => bench.setup_id)
  match compare(keeper, from, to).outcome {
    :chain(steps, verdict) => {
      expect distance(runs, from, to) == Int(steps.size)
      for step in steps {
        expect step.link.from.values == values_of(runs, step.setup.id, step.from)
        expect step.link.to.values == values_of(runs, step.setup.id, step.to)
        check_step(runs, model.setup_ids, step)
      }

      if from != to { check_verdict(runs, in_use, steps, verdict, from, to) }
    }
    :gap(suggestions) => {
      expect distance(runs, from, to) is none and suggestions.size == min(in_use.size, 3)
      costs = in_use.map(setup_id => cost_of_bridge(runs, setup_id, from, to)).sorted()
      expect suggestions.map(it => (Int(it.builds.size), it.length)) == costs[..suggestions.size]
      for advice in suggestions {
        expect in_use.has(advice.setup.id) and advice.setup.status is :current
        taken = advice.builds.map(name => {
          Run { setup_id: advice.setup.id, build: name[1..].to_int() else never, micros: 1 }
        })

        expect distance(runs + taken, from, to) == advice.length
      }
    }
  }
}

// The fewest measurements on the setup that would join the builds, and the links that they'd give.
fn cost_of_bridge(runs: [Run], setup_id: SetupId, from: Int, to: Int) -> (Int, Int) {
  singles = List.filled_by(build_count, i => Run { setup_id, build: i + 1, micros: 1 })
  links = singles.filter_map(run => distance(runs + [run], from, to)).min() else return (2, 1)
  (1, links)
}

fn values_of(runs: [Run], setup_id: SetupId, name: Str) -> List<Micros> {
  runs.filter(run => run.setup_id == setup_id and "v{run.build}" == name).map(run => run.micros)
}

fn distance(runs: [Run], from: Int, to: Int) -> Int? {
  var builds: List<Int> = [from]
  for links in 0..build_count {
    if builds.has(to) { return links }
    setup_ids = runs.filter(run => builds.has(run.build)).map(run => run.setup_id)
    builds = runs.filter(run => setup_ids.has(run.setup_id)).map(run => run.build)
  }

  none
}

// ## How sure it is

// The values behind a link's two medians.
type Ends = (List<Micros>, List<Micros>)

fn middle(values: [Micros]) -> F64 {
  sorted = values.sorted()
  (F64(sorted[(sorted.size - 1) / 2]) + F64(sorted[sorted.size / 2])) / 2.0
}

// This goes by how the values print, such as "12.500".
fn step_in_print(values: [Micros]) -> F64 {
  for (zeros, step) in [("000", 1.0), ("00", 0.1), ("0", 0.01)] {
    if values.all(it => "{it}".ends_with(zeros)) { return step }
  }

  0.001
}

// Gives the ratio and M, or none if there are too few timings.
fn ratio_and_margin(links: [Ends], allows_for_rounding: Bool = true) -> (F64, F64)? {
  var ratio = 1.0, margin = 0.0
  for (from, to) in links {
    ratio = ratio * middle(to) / middle(from)
    for values in [from, to] {
      if values.size < 5 { return none }
      left = values.sorted()[values.size / 4..values.size - values.size / 4].map(it => F64(it))
      width = (left.max() else never) - (left.min() else never)
      of_noise = 3.0 * width / middle(values) / F64(values.size).sqrt()
      of_rounding = step_in_print(values) / 2.0 / middle(values)
      margin = margin.hypot(if allows_for_rounding { max(of_noise, of_rounding) } else { of_noise })
    }
  }

  (ratio, max(margin, 0.001))
}

fn range_of(links: [Ends]) -> Range? {
  (ratio, margin) = try ratio_and_margin(links)
  Range { low: ratio / (1.0 + margin), high: ratio * (1.0 + margin) }
}

fn are_alike(one: Range?, other: Range?) -> Bool {
  (some(a), some(b)) = (one, other) else return one is none and other is none
  (a.low / b.low).is_near(1.0, 1e-12) and (a.high / b.high).is_near(1.0, 1e-12)
}

fn check_step(runs: [Run], setup_ids: [SetupId], step: Step) {
  own = range_of([(step.link.from.values, step.link.to.values)])
  expect are_alike(step.range, own)

  var marked = List<SetupId>(), rest = List<SetupId>()
  for id in setup_ids.reversed() {
    (from, to) = (values_of(runs, id, step.from), values_of(runs, id, step.to))
    if id == step.setup.id or from.is_empty() or to.is_empty() { continue }
    range = range_of([(from, to)])
    disagrees = own is some(a) and range is some(b) and max(a.low, b.low) > min(a.high, b.high)
    if disagrees { marked.push(id) } else { rest.push(id) }
    if step.others.first_where(it => it.setup.id == id) is some(shown) {
      expect shown.disagrees == disagrees and are_alike(shown.range, range)
      expect (shown.ratio * middle(from) / middle(to)).is_near(1.0, 1e-12)
    }
  }

  expect step.others.map(it => it.setup.id) == (marked + rest).first_items(5)
  expect step.others_left_out == max(marked.size + rest.size - 5, 0)
}

fn badge_of(links: [Ends]) -> Badge {
  (ratio, margin) = ratio_and_margin(links) else return :too_few
  if ratio * (1.0 + margin) < 1.0 { return :faster }
  if ratio / (1.0 + margin) > 1.0 { return :slower }
  if margin <= 0.01 { :no_change } else { :too_close }
}

fn check_verdict(runs: [Run], in_use: [SetupId], steps: [Step], verdict: Verdict, a: Int, b: Int) {
  links = steps.map(step => (copy step.link.from.values, copy step.link.to.values))
  expect verdict.badge == badge_of(links) and are_alike(verdict.range, range_of(links))
  expect verdict.is_widened_by_rounding
    == (ratio_and_margin(links) is some((_, margin))
      and ratio_and_margin(links, allows_for_rounding: false) is some((_, of_noise))
      and margin > of_noise * (1.0 + 1e-12))
  if verdict.badge is :faster | :slower | :no_change {
    expect verdict.advice is :not_needed
    return
  }

  thinnest = links.flat_map(((from, to)) => [from.size, to.size]).min() else never
  goal = if verdict.badge is :too_few { 5 } else { 2 * thinnest }
  names = ["v{min(a, b)}", "v{max(a, b)}"]
  plans = in_use.sorted().reversed().map(id => {
    (
      id,
      names.map(name => (copy name, goal - values_of(runs, id, name).size)).filter(it => it.1 > 0),
    )
  })

  match verdict.advice {
    :measure(setup, wanted) => {
      expect plans.min_by(plan => plan.1.sum(it => it.1))
        == (setup.id, wanted.map(it => (copy it.build, it.count)))
    }
    :no_machine => { expect in_use.is_empty() }
    :not_needed => panic("there's no advice")
  }
}

// ## How long a build takes

fn check_typical_times(keeper: TestClient, model: Model) {
  (runs, rows) = (model.runs.filter(run => run.counts), keeper.send(Server.typical_times.list()))
  expect rows.map(row => row.build.name) == List.filled_by(build_count, i => "v{build_count - i}")
  for row in rows {
    times = keeper.send(Server.typical_times.of_build(row.build.id))
    expect times.map(it => it.setup.id)
      == model.setup_ids.reversed().filter(id => not values_of(runs, id, row.build.name).is_empty())
    for typical in times {
      sorted = values_of(runs, typical.setup.id, row.build.name).sorted()
      expect F64(typical.median).is_near(middle(sorted), 1e-9) and typical.count == sorted.size
      expect typical.fastest == sorted.first() and typical.slowest == sorted.last()
    }

    expect row.headline.map(it => (it.median, copy it.setup, it.setup_count))
      == times.first().map(it => (it.median, copy it.setup.label, Int(times.size)))
  }
}
