// Small casts and shots that the rules' tests share.
import ./cast { Cast, Permission, Subject, Track }
import ./presence { Presence }
import ./shot { Mark, Second, Shot, UnwatchedSpan }
import ./smpte { Rate }

pub const ada = 1
pub const ben = 2
pub const radio = 3

pub fn cast_of(
  for_ada: Permission,
  for_ben: Permission,
  for_radio: Permission = :not_asked,
) -> Cast {
  var cast = Cast()
  cast[ada] = Subject { name: "Ada", permission: for_ada }
  cast[ben] = Subject { name: "Ben", permission: for_ben }
  cast[radio] = Subject { name: "Radio", kind: :music, permission: for_radio }
  cast
}

pub fn mark(track: Track, from: Second, to: Second) -> Mark { Mark { track, from, to } }

// The makings of a generated mark. They're small, so that marks often touch and overlap.
pub type Short = Int where 0 <= it <= 12
pub type DrawnTrack = ada_seen | ada_heard | ben_seen | ben_heard | radio_heard | star
pub data DrawnMark { track: DrawnTrack, from: Short, extra: Short }

pub table track_for(drawn: DrawnTrack) -> Track {
  :ada_seen    => :seen(ada)
  :ada_heard   => :heard(ada)
  :ben_seen    => :seen(ben)
  :ben_heard   => :heard(ben)
  :radio_heard => :heard(radio)
  :star        => :star
}

pub data DrawnSpan { from: Short, extra: Short }
pub type DrawnSpans = List<DrawnSpan> where it.size <= 2

pub fn shot_from(drawn: [DrawnMark], spans: [DrawnSpan] = []) -> Shot {
  marks = drawn.map(it => mark(track_for(it.track), it.from, it.from + it.extra + 1))
  unwatched = spans.map(it => UnwatchedSpan { from: it.from, to: it.from + it.extra + 1 })
  Shot { number: 1, length: 25, marks, unwatched }
}

pub type DrawnClip = unnamed | lower | upper | other
pub type FewMarks = List<DrawnMark> where it.size <= 3
pub type Nudge = Int where -2 <= it <= 2

// It starts within a few frames of a whole second, and within a few seconds of midnight.
pub data DrawnShot {
  marks: FewMarks,
  spans: DrawnSpans,
  length: Short,
  clip: DrawnClip,
  second: Short,
  nudge: Nudge,
  has_timecode: Bool,
}

pub type DrawnShots = List<DrawnShot> where it.size <= 4

table name_for(clip: DrawnClip) -> Str {
  :unnamed => ""
  :lower   => "a1"
  :upper   => "A1"
  :other   => "B1"
}

pub fn shots_from(rate: Rate, drawn: [DrawnShot]) -> List<Shot> {
  List.filled_by(drawn.size, i => {
    it = drawn[i]
    start_at = rate.timecode_of((it.second - 8) * rate.base + it.nudge)
    Shot {
      ..shot_from(it.marks, spans: it.spans).ending_at(it.length),
      number: i + 1,
      clip: name_for(it.clip),
      timecode: if it.has_timecode or i % 2 == 0 { start_at } else { none },
    }
  })
}

// The timecode of each whole frame of a shot.
pub fn timecodes_in(rate: Rate, shot: Shot) -> List<Text> {
  first = shot.timecode else return []
  var timecodes = List<Text>()
  while (timecodes.size + 1) * rate.seconds <= shot.length * rate.frames {
    timecodes.push(first.plus(rate, timecodes.size).written(rate))
  }

  timecodes
}

pub const start = Moment.checked_from_ms(1_800_000_000_000) else panic("that's a time in 2027")

// The page is on screen throughout any test's shots.
pub const watched = Presence.unbroken_until(start + 24h * 365)
