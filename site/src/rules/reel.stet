// The frames that the editor may use. They're whatever is left of each finished shot, once every
// frame that it or another shot blocks is taken out.
import ./cast { Cast }
import ./clearance { Stretch, has_agreed, is_accurate, is_usable, stretches_of }
import ./frames { Run, begins, frames_touching, is_whole, touches }
import ./overlaps { Placement, is_shared, placement_of }
import ./shot { Shot }
import ./smpte { Rate }

pub spec fn has_frame(runs: [Run], frame: Int) -> Bool {
  any run in runs { run.from <= frame < run.to }
}

// No run follows straight on from the one before it.
spec fn are_apart(runs: [Run]) -> Bool {
  every i in 1..runs.size { runs[i - 1].to < runs[i].from }
}

// This frame touches a blocked or unwatched second in this part of its shot.
spec fn is_blocked_in(cast: Cast, rate: Rate, shot: Shot, frame: Int, from: Int, to: Int) -> Bool {
  any second in from..to {
    touches(rate, frame, second, second + 1) and not is_usable(cast, shot, second)
  }
}

spec fn is_blocked(cast: Cast, rate: Rate, shot: Shot, frame: Int) -> Bool {
  is_blocked_in(cast, rate, shot, frame, 0, shot.length)
}

spec fn is_blocked_by(cast: Cast, rate: Rate, shot: Shot, frame: Int, other: Shot) -> Bool {
  other.number != shot.number and any other_frame: Int {
    is_shared(rate, shot, frame, other, other_frame) and is_blocked(cast, rate, other, other_frame)
  }
}

spec fn belongs(cast: Cast, rate: Rate, shot: Shot, frame: Int, shots: [Shot]) -> Bool {
  shot.timecode is not none
    and is_whole(rate, frame, shot.length)
    and not is_blocked(cast, rate, shot, frame)
    and every other in shots { not is_blocked_by(cast, rate, shot, frame, other) }
}

spec fn is_harmless(cast: Cast, rate: Rate, shot: Shot, frame: Int) -> Bool {
  (every span in shot.unwatched { not touches(rate, frame, span.from, span.to) })
    and every mark in shot.marks {
      if touches(rate, frame, mark.from, mark.to) { has_agreed(cast, shot.number, mark.track) }
    }
}

proof fn harm_is_blocked(cast: Cast, rate: Rate, shot: Shot, frame: Int) {
  claim is_blocked(cast, rate, shot, frame) or is_harmless(cast, rate, shot, frame)

  spec first = begins(rate, frame).floor_div(120_000)
  prove every span in shot.unwatched {
    if touches(rate, frame, span.from, span.to) {
      touches(rate, frame, max(first, span.from), max(first, span.from) + 1)
        and not is_usable(cast, shot, max(first, span.from))
    }
  }

  prove every mark in shot.marks {
    if touches(rate, frame, mark.from, mark.to) and not has_agreed(cast, shot.number, mark.track) {
      touches(rate, frame, max(first, mark.from), max(first, mark.from) + 1)
        and not is_usable(cast, shot, max(first, mark.from))
    }
  }
}

// The runs of each shot that go in the reel. That's none for a shot that's still rolling, though it
// blocks others as a finished one does. The first `finished` shots have been cut.
pub fn reel_of(cast: Cast, rate: Rate, shots: [Shot], finished: Size) -> List<List<Run>> {
  require finished <= shots.size
  claim result.size == finished
  claim every runs in result { are_apart(runs) }
  claim every i, runs in result {
    every frame: Int {
      has_frame(runs, frame) == belongs(cast, rate, shots[i], frame, shots)
    }
  }

  // The harm: the editor is given a frame with someone who hasn't agreed, or that nobody watched.
  claim every i, runs in result {
    every frame: Int {
      if has_frame(runs, frame) {
        is_harmless(cast, rate, shots[i], frame) and every other in shots {
          every other_frame: Int {
            if other.number != shots[i].number
                and is_shared(rate, shots[i], frame, other, other_frame) {
              is_harmless(cast, rate, other, other_frame)
            }
          }
        }
      }
    }
  }

  prove every shot in shots {
    every frame: Int {
      is_blocked(cast, rate, shot, frame) or is_harmless(cast, rate, shot, frame)
    }
  } by {
    harm_is_blocked(cast, rate, shot, frame)
  }

  sources = shots.map(shot => source_of(cast, rate, shot))
  sources[..finished].map(source => source.cleared_runs(rate, sources))
}

// This stops at the first frame that it finds, so it can be asked each second while a shot rolls.
pub fn is_reel_empty(cast: Cast, rate: Rate, shots: [Shot], finished: Size) -> Bool {
  require finished <= shots.size

  sources = shots.map(shot => source_of(cast, rate, shot))
  sources[..finished].all(source => source.cleared_runs(rate, sources).is_empty())
}

// What's needed of a shot, to compare it with each of the others.
data Source { placement: Placement?, blocked: List<Run> }

spec fn describes(cast: Cast, rate: Rate, shot: Shot, source: Source) -> Bool {
  (source.placement is none) == (shot.timecode is none)
    and (if source.placement is some(it) { it.is_of(rate, shot) })
    and every frame: Int {
      has_frame(source.blocked, frame) == is_blocked(cast, rate, shot, frame)
    }
}

// A blocked last second can reach one frame past the whole ones.
spec fn Source.fits(self, rate: Rate) -> Bool {
  if @placement is some(it) {
    it.frames <= rate.day() + 2
      and every run in @blocked { 0 <= run.from and run.to <= it.frames + 1 }
  }
}

spec fn Source.blocks(self, rate: Rate, here: Placement, frame: Int) -> Bool {
  @placement is some(there)
    and there.number != here.number
    and here.may_share_clip(there)
    and any other_frame: Int {
      (here.first + frame - there.first - other_frame).floor_mod(rate.day()) == 0
        and has_frame(@blocked, other_frame)
    }
}

fn source_of(cast: Cast, rate: Rate, shot: Shot) -> Source {
  claim describes(cast, rate, shot, result) and result.fits(rate)

  Source { placement: placement_of(rate, shot), blocked: blocked_runs(cast, rate, shot) }
}

fn blocked_runs(cast: Cast, rate: Rate, shot: Shot) -> List<Run> {
  claim every frame: Int {
    has_frame(result, frame) == is_blocked(cast, rate, shot, frame)
  }

  claim every run in result {
    0 <= run.from and begins(rate, run.to - 1) < shot.length * 120_000
  }

  stretches = stretches_of(cast, shot)
  var runs = List<Run>()
  for i, stretch in stretches {
    invariant every frame: Int {
      has_frame(runs, frame)
        == is_blocked_in(cast, rate, shot, frame, 0, if i == 0 { 0 } else { stretches[i - 1].to })
    }

    prove every frame: Int {
      is_blocked_in(cast, rate, shot, frame, 0, stretch.to)
        == (is_blocked_in(cast, rate, shot, frame, 0, stretch.from)
          or (not stretch.is_cleared() and touches(rate, frame, stretch.from, stretch.to)))
    } by {
      blocked_in_stretch(cast, rate, shot, stretch, frame)
    }

    if not stretch.is_cleared() { runs.push(frames_touching(rate, stretch)) }
  }

  runs
}

// A blocked stretch blocks just the frames that touch it.
proof fn blocked_in_stretch(cast: Cast, rate: Rate, shot: Shot, stretch: Stretch, frame: Int) {
  require stretch.from < stretch.to and is_accurate(cast, shot, stretch)
  claim is_blocked_in(cast, rate, shot, frame, stretch.from, stretch.to)
    == (not stretch.is_cleared() and touches(rate, frame, stretch.from, stretch.to))

  spec second = max(stretch.from, begins(rate, frame).floor_div(120_000))
  prove if not stretch.is_cleared() and touches(rate, frame, stretch.from, stretch.to) {
    second < stretch.to
      and touches(rate, frame, second, second + 1)
      and not is_usable(cast, shot, second)
  }
}

fn Source.cleared_runs(self, rate: Rate, sources: [Source]) -> List<Run> {
  proved require @fits(rate) and every other in sources { other.fits(rate) }
  claim are_apart(result)
  claim every frame: Int {
    has_frame(result, frame)
      == (@placement is some(here)
        and 0 <= frame < here.frames
        and not has_frame(@blocked, frame)
        and every other in sources { not other.blocks(rate, here, frame) })
  }

  here = @placement else return []
  var blocked = copy @blocked
  for i, other in sources {
    invariant every frame in 0..here.frames {
      has_frame(blocked, frame)
        == (has_frame(@blocked, frame) or any j in 0..i { sources[j].blocks(rate, here, frame) })
    }

    blocked += other.runs_over(rate, here)
  }

  gaps_between(blocked, here.frames)
}

// What this shot blocks of another, counted from that one's first frame. The longest shot has a
// little over a day of timecodes, so the two can meet on any of four days.
fn Source.runs_over(self, rate: Rate, here: Placement) -> List<Run> {
  proved require @fits(rate) and here.frames <= rate.day() + 2
  claim every frame in 0..here.frames { has_frame(result, frame) == @blocks(rate, here, frame) }

  there = @placement else return []
  if there.number == here.number { return [] }
  day = rate.day()
  distance = here.distance_to(there, day)

  // Most shots are nowhere near each other.
  if distance >= here.frames and distance + there.frames < day { return [] }
  if not here.may_share_clip(there) { return [] }

  prove every frame in 0..here.frames {
    @blocks(rate, here, frame)
      == (has_frame(@blocked, frame - (distance - 2 * day))
        or has_frame(@blocked, frame - (distance - day))
        or has_frame(@blocked, frame - distance)
        or has_frame(@blocked, frame - (distance + day)))
  }

  shifted(@blocked, distance - 2 * day)
    + shifted(@blocked, distance - day)
    + shifted(@blocked, distance)
    + shifted(@blocked, distance + day)
}

fn shifted(runs: [Run], shift: Int) -> List<Run> {
  claim every frame: Int { has_frame(result, frame) == has_frame(runs, frame - shift) }

  runs.map(run => Run { from: run.from + shift, to: run.to + shift })
}

// The frames from 0 to `end` that are in none of these runs.
fn gaps_between(runs: [Run], end: Int) -> List<Run> {
  claim are_apart(result)
  claim every frame: Int {
    has_frame(result, frame) == (0 <= frame < end and not has_frame(runs, frame))
  }

  in_order = runs.sorted_by(it => it.from)
  var gaps = List<Run>(), at = 0
  for i, run in in_order {
    invariant at >= 0 and are_apart(gaps) and every gap in gaps { gap.to < at }
    invariant every j in 0..i { in_order[j].to <= at }
    invariant every gap in gaps {
      every j in i..in_order.size { gap.to <= in_order[j].from }
    }

    invariant every frame: Int {
      has_frame(gaps, frame) == (0 <= frame < min(at, end) and not has_frame(in_order[..i], frame))
    }

    if at < min(run.from, end) { gaps.push(Run { from: at, to: min(run.from, end) }) }
    at = max(at, run.to)
  }

  if at < end { gaps.push(Run { from: at, to: end }) }
  gaps
}
