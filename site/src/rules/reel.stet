// The frames that the editor may use. They're whatever is left of each finished shot, once every
// frame that it or another shot blocks is taken out.
import ./cast { Cast }
import ./clearance { is_usable, stretches_of }
import ./frames { Run, frame_at, frame_from, is_whole, touches }
import ./overlaps { Placement, is_shared, placement_of }
import ./shot { Shot }
import ./smpte { Rate }

pub spec fn has_frame(runs: [Run], frame: Int) -> Bool {
  any run in runs { run.from <= frame < run.to }
}

// No run follows straight on from the one before it.
spec fn are_apart(runs: [Run]) -> Bool {
  every i in 1..runs.size { runs[i - 1].to < runs[i].from }
}

// This frame touches a blocked or unwatched second of its shot.
spec fn is_blocked(cast: Cast, rate: Rate, shot: Shot, frame: Int) -> Bool {
  any second in 0..shot.length {
    touches(rate, frame, second, second + 1) and not is_usable(cast, shot, second)
  }
}

spec fn is_blocked_by(cast: Cast, rate: Rate, shot: Shot, frame: Int, other: Shot) -> Bool {
  other.number != shot.number and any other_frame: Int {
    is_shared(rate, shot, frame, other, other_frame) and is_blocked(cast, rate, other, other_frame)
  }
}

spec fn belongs(cast: Cast, rate: Rate, shot: Shot, frame: Int, shots: [Shot]) -> Bool {
  shot.timecode is not none
    and is_whole(rate, frame, shot.length)
    and not is_blocked(cast, rate, shot, frame)
    and every other in shots { not is_blocked_by(cast, rate, shot, frame, other) }
}

// The runs of each shot that go in the reel. That's none for a shot that's still rolling, though it
// blocks others as a finished one does. The first `finished` shots have been cut.
pub fn reel_of(cast: Cast, rate: Rate, shots: [Shot], finished: Size) -> List<List<Run>> {
  require finished <= shots.size
  claim result.size == finished
  claim every runs in result { are_apart(runs) }
  claim every i, runs in result {
    every frame: Int {
      has_frame(runs, frame) == belongs(cast, rate, shots[i], frame, shots)
    }
  }

  sources = shots.map(shot => Source {
    placement: placement_of(rate, shot),
    blocked: blocked_runs(cast, rate, shot),
  })

  List.filled_by(finished, i => cleared_runs(sources[i], sources, rate.day()))
}

data Source { placement: Placement?, blocked: List<Run> }

fn blocked_runs(cast: Cast, rate: Rate, shot: Shot) -> List<Run> {
  claim every frame: Int {
    has_frame(result, frame) == is_blocked(cast, rate, shot, frame)
  }

  stretches_of(cast, shot)
    .filter(stretch => not stretch.is_cleared())
    .map(stretch => Run { from: frame_at(rate, stretch.from), to: frame_from(rate, stretch.to) })
}

fn cleared_runs(source: Source, sources: [Source], day: Int) -> List<Run> {
  here = source.placement else return []
  var blocked = copy source.blocked
  for other in sources {
    there = other.placement else continue
    if there.number != here.number { blocked += runs_over(here, there, other.blocked, day) }
  }

  gaps_between(blocked, here.frames)
}

// Another shot's runs, counted from this one's first frame. The longest shot has a little over a
// day of timecodes, so the two can meet on any of four days.
fn runs_over(here: Placement, there: Placement, runs: [Run], day: Int) -> List<Run> {
  var moved = List<Run>()
  distance = here.distance_to(there, day)
  for shift in [distance - 2 * day, distance - day, distance, distance + day] {
    // A blocked last second can reach one frame past the whole ones.
    if shift < here.frames and shift + there.frames >= 0 and here.may_share_clip(there) {
      moved += runs.map(run => Run { from: run.from + shift, to: run.to + shift })
    }
  }

  moved
}

// The frames from 0 to `end` that are in none of these runs.
fn gaps_between(runs: [Run], end: Int) -> List<Run> {
  claim are_apart(result)
  claim every frame: Int {
    has_frame(result, frame) == (0 <= frame < end and not has_frame(runs, frame))
  }

  var gaps = List<Run>(), at = 0
  for run in runs.sorted_by(it => it.from) {
    if at < min(run.from, end) { gaps.push(Run { from: at, to: min(run.from, end) }) }
    at = max(at, run.to)
  }

  if at < end { gaps.push(Run { from: at, to: end }) }
  gaps
}
