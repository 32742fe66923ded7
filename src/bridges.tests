import ../share/samples { sample_of }
import ./chains { Drawn, Small, lab_in_rows, lab_of }

test "each bridge gives the chain it promises, and has no needless measurement" (
  drawn: List<Drawn>,
  a: Small,
  b: Small,
) {
  // A few samples are enough, and more would seldom leave a gap.
  check_bridges(lab_of(drawn[..min(drawn.size, 9)]), 3, BuildId(a), BuildId(b))
}

test "so does each bridge in a large lab, where the chains are long" (seed: u32) {
  // Without one setup in four, the rows fall apart into several long runs.
  lab = lab_in_rows(seed, 15).filter(sample => Int(sample.setup_id) % 4 != 0)
  for build in 2..=5 { check_bridges(lab, 30, BuildId(1), BuildId(build)) }
}

fn check_bridges(lab: List<Sample>, setups_in_use: Size, from: BuildId, to: BuildId) {
  if chains.shortest(lab, from, to) is not none { return }
  in_use = List.filled_by(setups_in_use, i => SetupId(i + 1))
  bridges = between(lab, in_use, from, to)
  expect bridges.map(bridge => bridge.setup_id).sorted() == in_use
  for bridge in bridges {
    added = bridge.builds.map(build => sample_of(Int(build), Int(bridge.setup_id)))
    expect chains.shortest(lab + added, from, to)?.size == bridge.length
    if added.size == 2 {
      expect added.all(one => chains.shortest(lab + [one], from, to) is none)
    }
  }
}

test "one measurement comes before two, and then the shorter chain" {
  lab = [sample_of(1, 3), sample_of(2, 3), sample_of(2, 2), sample_of(4, 9)]
  bridges = between(lab, [SetupId(1), SetupId(2), SetupId(3)], BuildId(1), BuildId(4))
  expect bridges.map(bridge => (Int(bridge.setup_id), bridge.length)) == [(3, 1), (2, 2), (1, 1)]
}
