// Small casts and shots that the rules' tests share.
import ./cast { Cast, Permission, Subject, Track }
import ./presence { Presence }
import ./shot { Mark, Second, Shot, UnwatchedSpan }

pub const ada = 1
pub const ben = 2
pub const radio = 3

pub fn cast_of(
  for_ada: Permission,
  for_ben: Permission,
  for_radio: Permission = :not_asked,
) -> Cast {
  var cast = Cast()
  cast[ada] = Subject { name: "Ada", permission: for_ada }
  cast[ben] = Subject { name: "Ben", permission: for_ben }
  cast[radio] = Subject { name: "Radio", kind: :music, permission: for_radio }
  cast
}

pub fn mark(track: Track, from: Second, to: Second) -> Mark { Mark { track, from, to } }

// The makings of a generated mark. They're small, so that marks often touch and overlap.
pub type Short = Int where 0 <= it <= 12
pub type DrawnTrack = ada_seen | ada_heard | ben_seen | ben_heard | radio_heard | star
pub data DrawnMark { track: DrawnTrack, from: Short, extra: Short }

pub table track_for(drawn: DrawnTrack) -> Track {
  :ada_seen    => :seen(ada)
  :ada_heard   => :heard(ada)
  :ben_seen    => :seen(ben)
  :ben_heard   => :heard(ben)
  :radio_heard => :heard(radio)
  :star        => :star
}

pub data DrawnSpan { from: Short, extra: Short }
pub type DrawnSpans = List<DrawnSpan> where it.size <= 2

pub fn shot_from(drawn: [DrawnMark], spans: [DrawnSpan] = []) -> Shot {
  marks = drawn.map(it => mark(track_for(it.track), it.from, it.from + it.extra + 1))
  unwatched = spans.map(it => UnwatchedSpan { from: it.from, to: it.from + it.extra + 1 })
  Shot { number: 1, length: 25, marks, unwatched }
}

pub const start = Moment.checked_from_ms(1_800_000_000_000) else panic("that's a time in 2027")

// The page is on screen throughout any test's shots.
pub const watched = Presence.unbroken_until(start + 24h * 365)
