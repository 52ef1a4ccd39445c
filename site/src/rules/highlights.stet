// The starred moments of a shoot, each with the parts of the stretches that fall inside it.
import ./clearance { Stretch }
import ./review { Review }
import ./shot { Mark }

pub data Highlight { shot_number: Int, star: Mark, parts: List<Stretch> }

pub fn Highlight.length(self) -> Int { @star.to - @star.from }

pub fn Highlight.cleared(self) -> Int {
  @parts.filter(part => part.is_cleared()).sum(part => part.length())
}

pub fn Highlight.blockers(self) -> List<Int> {
  var blockers = List<Int>()
  for id in @parts.flat_map(part => part.blockers) {
    if not blockers.has(id) { blockers.push(id) }
  }

  blockers
}

pub fn Highlight.has_unwatched(self) -> Bool { @parts.any(part => part.is_unwatched) }

pub fn highlights_of(review: Review) -> List<Highlight> {
  stars = review.shot.marks.filter(mark => mark.track == :star).sorted_by(star => star.from)
  stars.map(star => Highlight {
    shot_number: review.number,
    star,
    parts: review.stretches.filter_map(it => part_under(star, it)),
  })
}

fn part_under(star: Mark, stretch: Stretch) -> Stretch? {
  (from, to) = (max(star.from, stretch.from), min(star.to, stretch.to))
  if from >= to { return none }
  Stretch { ..stretch, from, to, starred: to - from }
}
