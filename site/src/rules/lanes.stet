// Sorts a shot's marks into the rows of its timeline.
import ./cast { Cast, Track }
import ./shot { Mark, Shot }

pub data Lane { track: Track, marks: List<Mark> }

// Stars come first, then people, with their picture above their sound, and then music.
pub fn lanes_of(cast: Cast, shot: Shot) -> List<Lane> {
  var by_track = Map<Track, List<Mark>>()
  for mark in shot.marks { by_track.get_or_insert(mark.track, []).push(mark) }
  by_track
    .map((track, marks) => Lane { track, marks })
    .sorted_by(lane => place_of(cast, lane.track))
}

// Every track that a mark could be on, in the same order.
pub fn possible_tracks(cast: Cast) -> List<Track> {
  var tracks: List<Track> = [:star]
  for id, subject in cast {
    if subject.kind == :person { tracks.push(:seen(id)) }
    tracks.push(:heard(id))
  }

  tracks.sorted_by(track => place_of(cast, track))
}

fn place_of(cast: Cast, track: Track) -> (Bool, Int, Bool) {
  id = track.subject() else return (false, 0, false)
  (cast.get(id)?.kind == :music, id, track is :heard(_))
}
