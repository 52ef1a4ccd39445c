import ./cast { Permission, permits }
import ./examples { DrawnShots, ada, cast_of, mark, shots_from }
import ./shot { Mark, Second }
import ./smpte { Timecode }

// Whether each frame that a shot reaches into is blocked, found a frame at a time.
fn blocked_frames(cast: Cast, rate: Rate, shot: Shot) -> List<Bool> {
  var frames = List<Bool>()
  while frames.size * rate.seconds < shot.length * rate.frames {
    first = frames.size * rate.seconds / rate.frames
    last = ((frames.size + 1) * rate.seconds - 1) / rate.frames
    frames.push([first, last].any(second => {
      shot.unwatched.any(it => it.from <= second < it.to)
        or shot.marks.any(it => it.covers(second) and not permits(cast, shot.number, it.track))
    }))
  }

  frames
}

// The reel's rule, by listing every blocked timecode that could be from this shot's clip.
fn slow_runs(cast: Cast, rate: Rate, shot: Shot, shots: [Shot]) -> List<Run> {
  first = shot.timecode else return []
  var banned = Set<Text>()
  for other in shots {
    other_first = other.timecode else continue
    names = [shot.clip, other.clip].map(it => it.lower_ascii())
    if not names.has("") and names[0] != names[1] { continue }
    for frame, is_banned in blocked_frames(cast, rate, other) {
      if is_banned { banned.add(other_first.plus(rate, frame).written(rate)) }
    }
  }

  var runs = List<Run>()
  for frame in 0..shot.length * rate.frames / rate.seconds {
    if banned.has(first.plus(rate, frame).written(rate)) { continue }
    if runs.last()?.to == frame {
      runs[runs.size - 1].to += 1
    } else {
      runs.push(Run { from: frame, to: frame + 1 })
    }
  }

  runs
}

test "the reel is what looking at every frame would give" (
  rate: Rate,
  drawn: DrawnShots,
  for_ada: Permission,
  is_rolling: Bool,
) {
  (cast, shots) = (cast_of(for_ada, :voice_only, for_radio: :full), shots_from(rate, drawn))
  finished = if is_rolling and not shots.is_empty() { shots.size - 1 } else { shots.size }
  expected = shots[..finished].map(shot => slow_runs(cast, rate, shot, shots))
  expect reel_of(cast, rate, shots, finished) == expected
  expect is_reel_empty(cast, rate, shots, finished) == expected.all(runs => runs.is_empty())
}

fn shot_at(number: Int, timecode: Timecode, length: Second, marks: [Mark] = []) -> Shot {
  Shot { number, length, timecode, marks }
}

fn outline(rate: Rate, shots: [Shot]) -> List<List<(Int, Int)>> {
  reel_of(cast_of(:declined, :full), rate, shots, shots.size)
    .map(runs => runs.map(run => (run.from, run.to)))
}

test "a blocked last second takes the frame at its out point from a shot that starts there" {
  blocked = shot_at(1, Timecode { hours: 10 }, 1, marks: [mark(:seen(ada), 0, 1)])
  next = shot_at(2, Timecode { hours: 10, frames: 23 }, 2)
  expect outline(:fps_23_976, [blocked, next]) == [[], [(1, 47)]]
  expect outline(:fps_24, [blocked, shot_at(2, Timecode { hours: 10, seconds: 1 }, 2)])
    == [[], [(0, 48)]]
}

// In drop-frame, 24 hours have two whole frames more than a day has timecodes, and part of a third.
test "a shot of 24 hours blocks others on both days that it reaches, but not its own start" {
  ten = Timecode { hours: 10 }
  long = shot_at(1, ten, 86_400, marks: [mark(:seen(ada), 10, 86_400)])
  expect outline(:fps_29_97_drop, [long, shot_at(2, ten, 20)]) == [[(0, 299)], [(3, 299)]]
  expect outline(:fps_29_97_drop, [long, shot_at(2, Timecode { hours: 10, frames: 1 }, 20)])
    == [[(0, 299)], [(2, 298)]]
  early = shot_at(2, ten, 1, marks: [mark(:seen(ada), 0, 1)])
  expect outline(:fps_29_97_drop, [shot_at(1, ten, 86_400), early]) == [[(30, 2_589_408)], []]
}
