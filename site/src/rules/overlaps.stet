// Which shots were logged over the same footage, going by their timecodes and clip names.
import unicode
import ./frames { frame_at, is_whole }
import ./shot { Shot }
import ./smpte { Rate }

// Only two clip names that differ, in more than case, show that these are different footage.
pub spec fn could_be_one_clip(a: Shot, b: Shot) -> Bool {
  unicode.name_key(a.clip).is_empty()
    or unicode.name_key(b.clip).is_empty()
    or unicode.name_key(a.clip) == unicode.name_key(b.clip)
}

// These frames of two shots have the same timecode, and could be from the same clip.
pub spec fn is_shared(rate: Rate, a: Shot, a_frame: Int, b: Shot, b_frame: Int) -> Bool {
  a.timecode is some(a_start)
    and b.timecode is some(b_start)
    and (a_start.count(rate) + a_frame - b_start.count(rate) - b_frame).floor_mod(rate.day()) == 0
    and could_be_one_clip(a, b)
}

// Where a shot lies in the camera's day. It's worked out once, since every pair of shots is
// compared.
pub data Placement { number: Int, clip_key: Text, first: Int, frames: Int }

pub spec fn Placement.is_of(self, rate: Rate, shot: Shot) -> Bool {
  @number == shot.number
    and @clip_key == unicode.name_key(shot.clip)
    and shot.timecode is some(start)
    and @first == start.count(rate)
    and @frames >= 0
    and every frame: Int { (0 <= frame < @frames) == is_whole(rate, frame, shot.length) }
}

pub fn placement_of(rate: Rate, shot: Shot) -> Placement? {
  claim if result is some(it) { it.is_of(rate, shot) } else { shot.timecode is none }

  Placement {
    number: shot.number,
    first: (try shot.timecode).count(rate),
    frames: frame_at(rate, shot.length),
    clip_key: unicode.name_key(shot.clip),
  }
}

pub fn Placement.may_share_clip(self, other: Placement) -> Bool {
  @clip_key.is_empty() or other.clip_key.is_empty() or @clip_key == other.clip_key
}

// How many frames after this shot's first the other's timecode next comes round.
pub fn Placement.distance_to(self, other: Placement, day: Int) -> Int {
  (other.first - @first).floor_mod(day)
}

fn Placement.overlaps(self, other: Placement, day: Int) -> Bool {
  distance = @distance_to(other, day)
  @frames > 0
    and other.frames > 0
    and (distance < @frames or distance + other.frames > day)
    and @may_share_clip(other)
}

// A shot, and the later ones that share footage with it.
pub data Overlap { key number: Int, others: List<Int> }

pub fn overlaps_among(rate: Rate, shots: [Shot]) -> List<Overlap> {
  (placements, day) = (shots.filter_map(shot => placement_of(rate, shot)), rate.day())
  var overlaps = List<Overlap>()
  for i, it in placements {
    others = placements[i + 1..].filter(later => it.overlaps(later, day)).map(later => later.number)
    if not others.is_empty() { overlaps.push(Overlap { number: it.number, others }) }
  }

  overlaps
}
