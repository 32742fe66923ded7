// What the other setups that measured a link's two builds say of them.
import ../share/samples { Link, Sample, by_setup, sample_on }
import ../share/values { SetupId }
import ./margins { Estimate, Range }

pub data Other { link: Link, range: Range?, disagrees: Bool }

// Those that disagree come first, and each group has the newest first.
pub fn of_link(samples: [Sample], used: Link) -> List<Other> {
  claim every it in result { is_other(samples, used, it) }

  // Each is there just once.
  claim every id: SetupId {
    if id != used.from.setup_id
        and sample_on(samples, used.from.build_id, id) is not none
        and sample_on(samples, used.to.build_id, id) is not none {
      result.count(it => it.link.from.setup_id == id) == 1
    }
  }

  claim every i in 1..result.size {
    (result[i - 1].disagrees, result[i - 1].link.from.setup_id)
      >= (result[i].disagrees, result[i].link.from.setup_id)
  }

  (starts, ends) = (by_setup(samples, used.from.build_id), by_setup(samples, used.to.build_id))
  own = margins.estimate([used])
  var found = List<Other>()
  for setup_id, from in starts {
    invariant every it in found {
      is_other(samples, used, it) and not _rest.has(it.link.from.setup_id)
    }

    invariant every id: SetupId {
      found.count(it => it.link.from.setup_id == id)
        == Int(id != used.from.setup_id and starts.has(id) and ends.has(id) and not _rest.has(id))
    }

    to = ends.get(setup_id) else continue
    if setup_id != used.from.setup_id { found.push(checked_against(own, Link { from, to })) }
  }

  found.sorted_by(it => (it.disagrees, it.link.from.setup_id)).reversed()
}

fn checked_against(own: Estimate?, take link: Link) -> Other {
  claim result.link == link and result.disagrees == margins.disagree(own, margins.estimate([link]))

  estimate = margins.estimate([link])
  Other { link, range: estimate?.range(), disagrees: margins.disagree(own, estimate) }
}

// Whether it has the link's two builds, in the same order, as one other setup measured them.
spec fn is_other(samples: [Sample], used: Link, other: Other) -> Bool {
  setup_id = other.link.from.setup_id
  setup_id != used.from.setup_id
    and sample_on(samples, used.from.build_id, setup_id) == other.link.from
    and sample_on(samples, used.to.build_id, setup_id) == other.link.to
    and other.disagrees
      == margins.disagree(margins.estimate([used]), margins.estimate([other.link]))
}
