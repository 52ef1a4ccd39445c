// Works out whose permission would free the most starred footage.
import ./cast { Cast, SubjectId, permission_in }
import ./clearance { Stretch, stretches_of }
import ./footage { are_stretches_of, count_freed, footage_where, starred_freed_by }
import ./shot { Shot }

// Starred seconds that a signature frees only if these others give theirs too.
pub data Share { others: List<SubjectId>, starred: Int }

// Someone to approach. `starred` and `seconds` are what their signature would free by itself.
// `shares` has the largest first.
pub data Lead { key id: SubjectId, starred: Int, seconds: Int, shares: List<Share> }

pub fn Lead.shared(self) -> Int { @shares.sum(share => share.starred) }

pub spec fn starred_gain(cast: Cast, shots: [Shot], id: SubjectId) -> Int {
  shots.sum(shot => count_freed(cast, shot, id, 0, shot.length))
}

// Everyone who's holding up footage that asking could free. A tie goes to the one who shares more
// starred footage with others, and then to the one who frees more of any kind.
pub fn rank(cast: Cast, shots: [Shot]) -> List<Lead> {
  claim every lead in result { lead.starred == starred_gain(cast, shots, lead.id) }
  claim every i in 1..result.size { result[i - 1].starred >= result[i].starred }

  // Nobody is pestered after saying no, and nobody else who'd free a starred second is missed.
  claim every lead in result {
    cast.get(lead.id) is some(subject) and subject.permission is not (:declined | :withdrawn)
  }

  claim every id, subject in cast {
    if subject.permission is not (:declined | :withdrawn) and starred_gain(cast, shots, id) > 0 {
      any lead in result { lead.id == id }
    }
  }

  by_shot = shots.map(shot => stretches_of(cast, shot))
  stretches = unrefused_stretches(cast, shots, by_shot)
  var leads = List<Lead>()
  for id, subject in cast {
    if subject.permission.refuses_all { continue }
    starred = total_starred_freed(cast, shots, by_shot, id)
    if starred > 0 or stretches.any(it => it.blockers.has(id)) {
      seconds = footage_where(stretches, it => it.waits_only_on(id)).seconds
      leads.push(Lead { id, starred, seconds, shares: shares_of(stretches, id) })
    }
  }

  leads.sort_by(lead => (-lead.starred, -lead.shared(), -lead.seconds))
  leads
}

fn total_starred_freed(cast: Cast, shots: [Shot], by_shot: [List<Stretch>], id: SubjectId) -> Int {
  proved require by_shot.size == shots.size
  proved require every i in 0..shots.size { are_stretches_of(cast, shots[i], by_shot[i]) }
  claim result == starred_gain(cast, shots, id)

  var total = 0
  for i, shot in shots { total += starred_freed_by(cast, shot, by_shot[i], id) }
  total
}

// Asking can't free a stretch that someone has said no to, so nobody is approached for it.
fn unrefused_stretches(cast: Cast, shots: [Shot], by_shot: [List<Stretch>]) -> List<Stretch> {
  var unrefused = List<Stretch>()
  for i, shot in shots {
    for stretch in by_shot[i] {
      is_refused = stretch.blockers.any(id => permission_in(cast, shot.number, id).refuses_all)
      if not is_refused { unrefused.push(stretch) }
    }
  }

  unrefused
}

fn shares_of(stretches: [Stretch], id: SubjectId) -> List<Share> {
  var starred_by_others = Map<List<SubjectId>, Int>()
  for stretch in stretches {
    if stretch.starred == 0 or stretch.is_unwatched or not stretch.blockers.has(id) { continue }
    others = stretch.blockers.filter(other => other != id)
    if not others.is_empty() {
      starred_by_others.get_or_insert(others, 0) += stretch.starred
    }
  }

  starred_by_others.map((others, starred) => Share { others, starred }).sorted_by(it => -it.starred)
}
