// A shot with its stretches and their totals, ready to show.
import ./cast { Cast }
import ./clearance { Stretch, is_starred, is_usable, stretches_of }
import ./footage { Footage, are_stretches_of }
import ./shot { Shot }

pub data Review { key number: Int, shot: Shot, stretches: List<Stretch>, totals: Totals }

pub data Totals { cleared: Footage = Footage {}, blocked: Footage = Footage {} }

pub fn Totals.all(self) -> Footage { @cleared.plus(@blocked) }

pub fn review(cast: Cast, shot: Shot) -> Review {
  claim result.number == shot.number and result.shot == shot
  claim are_stretches_of(cast, shot, result.stretches)
  claim counts_up_to(cast, shot, result.totals, shot.length)

  stretches = stretches_of(cast, shot)
  Review { number: shot.number, shot, totals: totals_of(cast, shot, stretches), stretches }
}

pub fn grand_totals(reviews: [Review]) -> Totals {
  claim result.cleared.seconds == reviews.sum(it => it.totals.cleared.seconds)
  claim result.cleared.starred == reviews.sum(it => it.totals.cleared.starred)
  claim result.blocked.seconds == reviews.sum(it => it.totals.blocked.seconds)
  claim result.blocked.starred == reviews.sum(it => it.totals.blocked.starred)

  var sum = Totals {}
  for it in reviews {
    sum.cleared = sum.cleared.plus(it.totals.cleared)
    sum.blocked = sum.blocked.plus(it.totals.blocked)
  }

  sum
}

// The totals are what a count of the seconds in a range would give.
spec fn counts_up_to(cast: Cast, shot: Shot, totals: Totals, end: Int) -> Bool {
  seconds = range_list(0, end)
  totals.cleared.seconds == seconds.count(it => is_usable(cast, shot, it))
    and totals.cleared.starred
      == seconds.count(it => is_starred(shot, it) and is_usable(cast, shot, it))
    and totals.cleared.seconds + totals.blocked.seconds == end
    and totals.cleared.starred + totals.blocked.starred == seconds.count(it => is_starred(shot, it))
}

fn totals_of(cast: Cast, shot: Shot, stretches: [Stretch]) -> Totals {
  proved require are_stretches_of(cast, shot, stretches)
  claim counts_up_to(cast, shot, result, shot.length)

  var totals = Totals {}
  for i, stretch in stretches {
    invariant counts_up_to(cast, shot, totals, if i == 0 { 0 } else { stretches[i - 1].to })

    proof range_list_join(0, stretch.from, stretch.to)
    edit side = if stretch.is_cleared() { totals.cleared } else { totals.blocked }
    side.seconds += stretch.length()
    side.starred += stretch.starred
  }

  totals
}
