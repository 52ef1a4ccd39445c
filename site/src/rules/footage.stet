// Amounts of footage, and how much of a shot one signature would free.
import ./cast { Cast, SubjectId, is_permitted, withholds }
import ./clearance { Stretch, blocks, covers_exactly, is_accurate, is_starred, is_usable }
import ./shot { Shot }

// An amount of footage, and how much of that is starred.
pub data Footage { seconds: Int = 0, starred: Int = 0 }

pub fn Footage.plus(self, other: Footage) -> Footage {
  Footage { seconds: @seconds + other.seconds, starred: @starred + other.starred }
}

pub fn footage_where(stretches: [Stretch], is_wanted: fn(Stretch) -> Bool) -> Footage {
  Footage {
    seconds: stretches.sum(it => if is_wanted(it) { it.length() } else { 0 }),
    starred: stretches.sum(it => if is_wanted(it) { it.starred } else { 0 }),
  }
}

pub spec fn are_stretches_of(cast: Cast, shot: Shot, stretches: [Stretch]) -> Bool {
  covers_exactly(stretches, shot.length)
    and every stretch in stretches { is_accurate(cast, shot, stretch) }
}

// This second is blocked now, and would be cleared if this person or music were allowed in full.
// A shot that they withhold stays withheld, and an unwatched second stays unwatched.
pub spec fn is_freed(cast: Cast, shot: Shot, id: SubjectId, second: Int) -> Bool {
  if cast.get(id) is some(subject) and subject.withheld_shots.has(shot.number) { return false }
  if shot.is_unwatched(second) { return false }
  not is_usable(cast, shot, second) and every mark in shot.marks {
    if mark.from <= second < mark.to {
      is_permitted(cast, shot.number, mark.track) or mark.track.subject() == id
    }
  }
}

// How many of the seconds in a range are starred, and would be freed.
pub spec fn count_freed(cast: Cast, shot: Shot, id: SubjectId, from: Int, to: Int) -> Int {
  range_list(from, to)
    .count(second => is_starred(shot, second) and is_freed(cast, shot, id, second))
}

pub fn would_free(cast: Cast, shot_number: Int, stretch: Stretch, id: SubjectId) -> Bool {
  stretch.waits_only_on(id) and not withholds(cast, shot_number, id)
}

// How many starred seconds of a shot one signature would free.
pub fn starred_freed_by(cast: Cast, shot: Shot, stretches: [Stretch], id: SubjectId) -> Int {
  proved require are_stretches_of(cast, shot, stretches)
  claim result == count_freed(cast, shot, id, 0, shot.length)

  var freed = 0
  for i, stretch in stretches {
    invariant freed == count_freed(cast, shot, id, 0, if i == 0 { 0 } else { stretches[i - 1].to })

    proof freed_in_stretch(cast, shot, stretch, id)
    proof range_list_join(0, stretch.from, stretch.to)
    if would_free(cast, shot.number, stretch, id) { freed += stretch.starred }
  }

  freed
}

// A signature frees all of a stretch that's waiting on nobody else, and none of any other.
proof fn freed_in_stretch(cast: Cast, shot: Shot, stretch: Stretch, id: SubjectId) {
  require is_accurate(cast, shot, stretch)
  claim count_freed(cast, shot, id, stretch.from, stretch.to)
    == if would_free(cast, shot.number, stretch, id) { stretch.starred } else { 0 }

  prove every second in stretch.from..stretch.to {
    is_freed(cast, shot, id, second) == would_free(cast, shot.number, stretch, id)
  }
}
