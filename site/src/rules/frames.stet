// Which of the camera's frames a stretch has. Frames are counted from the one that begins at the
// shot's 0:00. At a fractional rate, most seconds begin partway through a frame.
import ./clearance { Stretch, covers_exactly }
import ./review { Review }
import ./shot { Second }
import ./smpte { Rate, Timecode }

// The frames from `from` up to, but not including, `to`.
pub data Run { from: Int, to: Int } where from < to

// The rates again, kept apart from their table in smpte.stet so that each checks the other. Times
// are in 120,000ths of a second, so that every frame begins at a whole one.
pub spec fn begins(rate: Rate, frame: Int) -> Int {
  match rate {
    :fps_23_976 => frame * 5005
    :fps_24 => frame * 5000
    :fps_25 => frame * 4800
    :fps_29_97 | :fps_29_97_drop => frame * 4004
  }
}

// Some part of this frame is in these seconds.
pub spec fn touches(rate: Rate, frame: Int, from: Int, to: Int) -> Bool {
  begins(rate, frame) < to * 120_000 and from * 120_000 < begins(rate, frame + 1)
}

// All of this frame is in a shot of this length.
pub spec fn is_whole(rate: Rate, frame: Int, length: Int) -> Bool {
  0 <= frame and begins(rate, frame + 1) <= length * 120_000
}

// The frame that's under way as this second begins. It's also how many have ended by then.
pub fn frame_at(rate: Rate, second: Second) -> Int {
  claim begins(rate, result) <= second * 120_000 < begins(rate, result + 1)

  second * rate.frames / rate.seconds
}

// The first frame that has nothing from before this second.
fn frame_from(rate: Rate, second: Second) -> Int {
  claim begins(rate, result - 1) < second * 120_000 <= begins(rate, result)

  (second * rate.frames).ceil_div(rate.seconds)
}

pub fn frames_touching(rate: Rate, stretch: Stretch) -> Run {
  claim every frame: Int {
    (result.from <= frame < result.to) == touches(rate, frame, stretch.from, stretch.to)
  }

  Run { from: frame_at(rate, stretch.from), to: frame_from(rate, stretch.to) }
}

// Each stretch's frames. One that lies across two goes to the later, unless that one is cleared.
pub fn frames_of(rate: Rate, stretches: [Stretch], length: Second) -> List<Run> {
  claim result.size == stretches.size

  // The rows share out the shot's whole frames, with no gap, no overlap and no empty row.
  claim if covers_exactly(stretches, length) and not result.is_empty() {
    result[0].from == 0
      and (every i in 1..result.size { result[i - 1].to == result[i].from })
      and (every run in result { run.from < run.to })
      and is_whole(rate, result[result.size - 1].to - 1, length)
      and not is_whole(rate, result[result.size - 1].to, length)
  }

  claim every i, stretch in stretches {
    if stretch.is_cleared() {
      begins(rate, result[i].from - 1) < stretch.from * 120_000 <= begins(rate, result[i].from)
    } else {
      begins(rate, result[i].from) <= stretch.from * 120_000 < begins(rate, result[i].from + 1)
    }
  }

  List.filled_by(stretches.size, i => Run {
    from: in_point(rate, stretches[i]),
    to: if i + 1 < stretches.size {
      in_point(rate, stretches[i + 1])
    } else {
      frame_at(rate, length)
    },
  })
}

fn in_point(rate: Rate, stretch: Stretch) -> Int {
  if stretch.is_cleared() { frame_from(rate, stretch.from) } else { frame_at(rate, stretch.from) }
}

// A run's in and out points, as they're written for a shot that starts at this timecode.
pub fn Run.points(self, rate: Rate, start: Timecode) -> (Text, Text) {
  (start.plus(rate, @from).written(rate), start.plus(rate, @to).written(rate))
}

// Each stretch's in and out points, which are empty if its shot has no timecode.
pub fn points_of(rate: Rate, review: Review) -> List<(Text, Text)> {
  start = review.shot.timecode else return List.filled(review.stretches.size, ("", ""))
  frames_of(rate, review.stretches, review.shot.length).map(run => run.points(rate, start))
}
