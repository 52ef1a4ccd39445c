// Ids and shot numbers are used again in a new shoot, and after an Undo. So once another tab has
// saved, a number alone may no longer mean the person or the shot that someone chose.
import ./cast { Cast, Subject, SubjectId, Track }
import ./refusals { is_same_subject }
import ./shoot { Shoot }
import ./shot { Shot }
import ./smpte { Rate }

// Something that a change is about, as it was shown when the change was chosen.
pub type Seen =
  | title(Text)
  | rate(Rate)
  | camera(number: Int, started: Moment?)
  | subject(SubjectId, Subject)
  | identity(SubjectId, Subject)
  | shot(Shot)

// Someone is known by their name and description, whatever they've allowed since. `identity` tells
// them from a namesake too.
pub fn Seen.is_still_in(self, shoot: Shoot) -> Bool {
  match self {
    :title(title) => shoot.title == title
    :rate(rate) => shoot.rate == rate
    :camera(_, _) => self == camera_of(shoot)
    :subject(id, was) => shoot.cast.get(id) is some(it)
      and (it.kind, it.name, it.description) == (was.kind, was.name, was.description)
    :identity(id, was) => shoot.cast.get(id) is some(it) and is_same_subject(was, it)
    :shot(shot) => shoot.shots.has(shot)
  }
}

// The shot that's rolling, or is about to.
pub fn camera_of(shoot: Shoot) -> Seen { :camera(shoot.recording.number, shoot.recording.started) }

// Whoever this track follows. For a star, that's nobody.
pub fn subjects_on(track: Track, cast: Cast) -> List<Seen> {
  id = track.subject() else return []
  [:subject(id, cast.get(id) else return [])]
}
