import ./chains { Drawn, Small, lab_of, sample_of }

test "each bridge gives the chain it promises, and has no needless measurement" (
  drawn: List<Drawn>,
  a: Small,
  b: Small,
) {
  // A few samples are enough, and more would seldom leave a gap.
  (lab, from, to) = (lab_of(drawn[..min(drawn.size, 9)]), BuildId(a), BuildId(b))
  if chains.shortest(lab, from, to) is not none { return }
  bridges = between(lab, [SetupId(1), SetupId(2), SetupId(3)], from, to)
  expect bridges.map(bridge => Int(bridge.setup_id)).sorted() == [1, 2, 3]
  for bridge in bridges {
    added = bridge.builds.map(build => sample_of(Int(build), Int(bridge.setup_id)))
    expect chains.shortest(lab + added, from, to)?.size == bridge.length
    if added.size == 2 {
      expect added.all(one => chains.shortest(lab + [one], from, to) is none)
    }
  }
}

test "one measurement comes before two, and then the shorter chain" {
  lab = [sample_of(1, 3), sample_of(2, 3), sample_of(2, 2), sample_of(4, 9)]
  bridges = between(lab, [SetupId(1), SetupId(2), SetupId(3)], BuildId(1), BuildId(4))
  expect bridges.map(bridge => (Int(bridge.setup_id), bridge.length)) == [(3, 1), (2, 2), (1, 1)]
}
