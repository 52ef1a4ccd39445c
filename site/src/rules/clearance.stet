// Divides a shot into cleared and blocked stretches. They're never saved, but always worked out
// from the marks and today's permissions, so they can't be out of date.
import ./cast { Cast, SubjectId, Track, blockers_among, is_permitted }
import ./shot { Second, Shot }

// A run of seconds that's waiting on the same people and music, and is either all unwatched or not
// at all. `starred` counts its seconds that are under a star.
pub data Stretch {
  key from: Second,
  to: Second,
  blockers: List<SubjectId>,
  is_unwatched: Bool,
  starred: Int,
}

pub fn Stretch.is_cleared(self) -> Bool { @blockers.is_empty() and not @is_unwatched }

pub fn Stretch.length(self) -> Int { @to - @from }

pub fn Stretch.waits_only_on(self, id: SubjectId) -> Bool {
  @blockers.has(id) and @blockers.all(other => other == id) and not @is_unwatched
}

// This second was watched or confirmed, and everyone who's seen or heard in it has given the
// matching permission.
pub spec fn is_usable(cast: Cast, shot: Shot, second: Int) -> Bool {
  not shot.is_unwatched(second) and every mark in shot.marks {
    if mark.from <= second < mark.to { is_permitted(cast, shot.number, mark.track) }
  }
}

pub spec fn blocks(cast: Cast, shot: Shot, id: SubjectId, second: Int) -> Bool {
  any mark in shot.marks {
    mark.from <= second < mark.to
      and mark.track.subject() == id
      and not is_permitted(cast, shot.number, mark.track)
  }
}

pub spec fn is_starred(shot: Shot, second: Int) -> Bool {
  any mark in shot.marks { mark.from <= second < mark.to and mark.track == :star }
}

// The stretches run from 0 to `end`. None is empty, and each starts where the one before it stops.
pub spec fn covers_exactly(stretches: [Stretch], end: Int) -> Bool {
  (if stretches.is_empty() {
    end == 0
  } else {
    stretches[0].from == 0 and stretches[stretches.size - 1].to == end
  })
    and (every stretch in stretches { stretch.from < stretch.to })
    and (every i in 1..stretches.size { stretches[i - 1].to == stretches[i].from })
}

// All that a stretch says is true of every second in it.
pub spec fn is_accurate(cast: Cast, shot: Shot, stretch: Stretch) -> Bool {
  (every second in stretch.from..stretch.to {
    stretch.is_cleared() == is_usable(cast, shot, second)
  })
    and (every second in stretch.from..stretch.to {
      every id: SubjectId { stretch.blockers.has(id) == blocks(cast, shot, id, second) }
    })
    and (every second in stretch.from..stretch.to {
      stretch.is_unwatched == shot.is_unwatched(second)
    })
    and stretch.starred
      == range_list(stretch.from, stretch.to).count(second => is_starred(shot, second))
}

pub spec fn has_agreed(cast: Cast, shot_number: Int, track: Track) -> Bool {
  id = track.subject() else return true
  cast.get(id) is some(subject)
    and subject.permission is not (:not_asked | :declined | :withdrawn)
    and not subject.withheld_shots.has(shot_number)
}

pub fn stretches_of(cast: Cast, shot: Shot) -> List<Stretch> {
  claim covers_exactly(result, shot.length)
  claim every stretch in result { is_accurate(cast, shot, stretch) }

  // The harm: footage of someone who never agreed, or who took it back, is called cleared.
  claim every stretch in result {
    every mark in shot.marks {
      if stretch.is_cleared() and mark.from < stretch.to and stretch.from < mark.to {
        has_agreed(cast, shot.number, mark.track)
      }
    }
  }

  // The harm: a second that nobody watched, and that she hasn't confirmed, is called cleared.
  claim every stretch in result {
    every span in shot.unwatched {
      if stretch.is_cleared() { stretch.to <= span.from or span.to <= stretch.from }
    }
  }

  var stretches = List<Stretch>(), at: Second = 0
  while at < shot.length {
    invariant at <= shot.length and covers_exactly(stretches, at)

    // Joining keeps this true, since both parts are blocked for the same reasons.
    invariant every stretch in stretches { is_accurate(cast, shot, stretch) }

    piece = piece_at(cast, shot, at)
    at = piece.to
    if stretches.last() is some(last)
        and last.blockers == piece.blockers
        and last.is_unwatched == piece.is_unwatched {
      stretches[stretches.size - 1] = joined(last, piece)
    } else {
      stretches.push(piece)
    }
  }

  stretches
}

// The stretch from this second until the next time that anything changes.
fn piece_at(cast: Cast, shot: Shot, from: Second) -> Stretch {
  require from < shot.length
  claim result.from == from and from < result.to <= shot.length
  claim is_accurate(cast, shot, result)

  to = shot.next_change(from)
  tracks = shot.tracks_at(from)
  starred = if tracks.has(:star) { to - from } else { 0 }
  blockers = blockers_among(cast, shot.number, tracks)

  // What's true of the first second is true of the rest, since nothing starts or ends among them.
  prove every id: SubjectId { blockers.has(id) == blocks(cast, shot, id, from) }
  prove if not blockers.is_empty() { blocks(cast, shot, blockers[0], from) }

  Stretch { from, to, blockers, is_unwatched: shot.is_unwatched(from), starred }
}

fn joined(first: Stretch, second: Stretch) -> Stretch {
  Stretch { ..first, to: second.to, starred: first.starred + second.starred }
}
