// Why a bridge joins its two builds.
part of bridges

// More measurements never lengthen a chain.
proof fn stays_within(samples: [Sample], later: [Sample], from: BuildId, to: BuildId, links: Int) {
  require every it in samples { is_measured(later, it.build_id, it.setup_id) }
  require is_within(samples, from, to, links)
  claim is_within(later, from, to, links)
  decreases links

  if from != to {
    prove every it in samples {
      if is_measured(samples, from, it.setup_id)
          and is_within(samples, it.build_id, to, links - 1) {
        is_within(later, it.build_id, to, links - 1)
      }
    } by {
      stays_within(samples, later, it.build_id, to, links - 1)
    }
  }
}

// Measuring `added` on a setup that's `links` from `start` puts it one link further away.
proof fn extends_chain(
  samples: [Sample],
  later: [Sample],
  setup_id: SetupId,
  added: BuildId,
  start: BuildId,
  links: Int,
) {
  require every it in samples { is_measured(later, it.build_id, it.setup_id) }
  require links >= 0, reaches(samples, setup_id, start, links), is_measured(later, added, setup_id)
  claim is_within(later, added, start, links + 1)

  prove every it in samples {
    if is_within(samples, it.build_id, start, links) { is_within(later, it.build_id, start, links) }
  } by {
    stays_within(samples, later, it.build_id, start, links)
  }
}
