// What the other setups that measured a link's two builds say of them.
import ../share/samples { Link, Sample, by_setup }
import ./margins { Estimate, Range }

pub data Other { link: Link, range: Range?, disagrees: Bool }

// Those that disagree come first, and each group has the newest first.
pub fn of_link(samples: [Sample], used: Link) -> List<Other> {
  (starts, ends) = (by_setup(samples, used.from.build_id), by_setup(samples, used.to.build_id))
  own = margins.estimate([used])
  var found = List<Other>()
  for setup_id, from in starts {
    to = ends.get(setup_id) else continue
    if setup_id != used.from.setup_id { found.push(checked_against(own, Link { from, to })) }
  }

  found.sorted_by(it => (it.disagrees, it.link.from.setup_id)).reversed()
}

fn checked_against(own: Estimate?, take link: Link) -> Other {
  estimate = margins.estimate([link])
  Other { link, range: estimate?.range(), disagrees: margins.disagree(own, estimate) }
}
