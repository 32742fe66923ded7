// Suggests what to measure when no chain joins two builds.
import ../share/samples { Sample }
import ../share/values { BuildId, SetupId }
import ./chain_order { is_measured, is_within, reaches }
import ./chains

part proofs/bridges

// Measuring each of `builds` on the setup would give a chain of `length` links.
pub data Bridge { builds: List<BuildId>, setup_id: SetupId, length: Int }

// Gives one bridge for each setup that's in use. Those that take a single measurement come first,
// and then those that give a shorter chain.
pub fn between(samples: [Sample], in_use: [SetupId], a: BuildId, b: BuildId) -> List<Bridge> {
  claim result.size == in_use.size
  claim every bridge in result { in_use.has(bridge.setup_id) and spans(samples, bridge, a, b) }
  claim every i in 1..result.size {
    (result[i - 1].builds.size, result[i - 1].length) <= (result[i].builds.size, result[i].length)
  }

  (from_a, from_b) = (chains.links_to_setups(samples, a), chains.links_to_setups(samples, b))
  bridges = in_use.map(setup_id => match (from_a.get(setup_id), from_b.get(setup_id)) {
    (some(links), _) => Bridge { builds: [b], setup_id, length: links + 1 }
    (_, some(links)) => Bridge { builds: [a], setup_id, length: links + 1 }
    else => Bridge { builds: [a, b], setup_id, length: 1 }
  })

  bridges.sorted_by(bridge => (bridge.builds.size, bridge.length))
}

// Whether it measures both builds, or else one of them on a setup that's chained to the other.
pub spec fn spans(samples: [Sample], bridge: Bridge, a: BuildId, b: BuildId) -> Bool {
  Bridge { builds, setup_id, length } = bridge
  length >= 1
    and ((builds.has(a) and builds.has(b))
      or (builds.has(a) and reaches(samples, setup_id, b, length - 1))
      or (builds.has(b) and reaches(samples, setup_id, a, length - 1)))
}

// Once a bridge's measurements are taken, the search finds a chain that's no longer than promised.
// That holds whatever values they give, and whatever else has been measured meanwhile.
pub proof fn closes_gap(
  samples: [Sample],
  later: [Sample],
  bridge: Bridge,
  a: BuildId,
  b: BuildId,
) {
  require spans(samples, bridge, a, b)
  require every it in samples { is_measured(later, it.build_id, it.setup_id) }
  require every build in bridge.builds { is_measured(later, build, bridge.setup_id) }
  claim chains.shortest(later, a, b) is some(chain) and chain.size <= bridge.length

  if not bridge.builds.has(a) {
    extends_chain(samples, later, bridge.setup_id, b, a, bridge.length - 1)
  } else if not bridge.builds.has(b) {
    extends_chain(samples, later, bridge.setup_id, a, b, bridge.length - 1)
  } else {
    prove is_within(later, a, b, bridge.length)
  }
}
