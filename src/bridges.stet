// Suggests what to measure when no chain joins two builds.
import ../share/samples { Sample }
import ../share/values { BuildId, SetupId }
import ./chains

// Measuring each of `builds` on the setup would give a chain of `length` links.
pub data Bridge { builds: List<BuildId>, setup_id: SetupId, length: Int }

// Gives one bridge for each setup that's in use. Those that take a single measurement come first,
// and then those that give a shorter chain.
pub fn between(samples: [Sample], in_use: [SetupId], a: BuildId, b: BuildId) -> List<Bridge> {
  (from_a, from_b) = (chains.links_to_setups(samples, a), chains.links_to_setups(samples, b))
  bridges = in_use.map(setup_id => match (from_a.get(setup_id), from_b.get(setup_id)) {
    (some(links), _) => Bridge { builds: [b], setup_id, length: links + 1 }
    (_, some(links)) => Bridge { builds: [a], setup_id, length: links + 1 }
    else => Bridge { builds: [a, b], setup_id, length: 1 }
  })

  bridges.sorted_by(bridge => (bridge.builds.size, bridge.length))
}
