// Works out whose permission would free the most starred footage.
import ./cast { Cast, SubjectId }
import ./clearance { Stretch, stretches_of }
import ./footage { are_stretches_of, count_freed, footage_where, starred_freed_by }
import ./shot { Shot }

// Starred seconds that a signature frees only if these others give theirs too.
pub data Share { others: List<SubjectId>, starred: Int }

// Someone to approach. `starred` and `seconds` are what their signature would free by itself.
// `shares` has the largest first.
pub data Lead { key id: SubjectId, starred: Int, seconds: Int, shares: List<Share> }

pub fn Lead.shared(self) -> Int { @shares.sum(share => share.starred) }

pub spec fn starred_gain(cast: Cast, shots: [Shot], id: SubjectId) -> Int {
  shots.sum(shot => count_freed(cast, shot, id, 0, shot.length))
}

// Everyone who's holding up any footage, apart from those who have said no. A tie goes to the one
// who shares more starred footage with others, and then to the one who frees more of any kind.
pub fn rank(cast: Cast, shots: [Shot]) -> List<Lead> {
  claim every lead in result { lead.starred == starred_gain(cast, shots, lead.id) }
  claim every i in 1..result.size { result[i - 1].starred >= result[i].starred }

  // Nobody is pestered after saying no, and nobody else who'd free a starred second is missed.
  claim every lead in result {
    cast.get(lead.id) is some(subject) and subject.permission is not (:declined | :withdrawn)
  }

  claim every id, subject in cast {
    if subject.permission is not (:declined | :withdrawn) and starred_gain(cast, shots, id) > 0 {
      any lead in result { lead.id == id }
    }
  }

  by_shot = shots.map(shot => stretches_of(cast, shot))
  stretches = by_shot.flat_map(it => it)
  var leads = List<Lead>()
  for id, subject in cast {
    if subject.permission.is_refusal { continue }
    starred = total_starred_freed(cast, shots, by_shot, id)
    if starred > 0 or stretches.any(it => it.blockers.has(id)) {
      seconds = footage_where(stretches, it => it.waits_only_on(id)).seconds
      leads.push(Lead { id, starred, seconds, shares: shares_of(cast, stretches, id) })
    }
  }

  leads.sort_by(lead => (-lead.starred, -lead.shared(), -lead.seconds))
  leads
}

fn total_starred_freed(cast: Cast, shots: [Shot], by_shot: [List<Stretch>], id: SubjectId) -> Int {
  proved require by_shot.size == shots.size
  proved require every i in 0..shots.size { are_stretches_of(cast, shots[i], by_shot[i]) }
  claim result == starred_gain(cast, shots, id)

  var total = 0
  for i, shot in shots { total += starred_freed_by(cast, shot, by_shot[i], id) }
  total
}

// A stretch that's also waiting on someone who has said no is left out, as it won't be freed.
fn shares_of(cast: Cast, stretches: [Stretch], id: SubjectId) -> List<Share> {
  var starred_by_others = Map<List<SubjectId>, Int>()
  for stretch in stretches {
    if stretch.starred == 0 or not stretch.blockers.has(id) { continue }
    others = stretch.blockers.filter(other => other != id)
    if others.is_empty() or others.any(other => has_refused(cast, other)) { continue }
    starred_by_others.get_or_insert(others, 0) += stretch.starred
  }

  starred_by_others.map((others, starred) => Share { others, starred }).sorted_by(it => -it.starred)
}

fn has_refused(cast: Cast, id: SubjectId) -> Bool { cast.get(id)?.permission.is_refusal else false }
