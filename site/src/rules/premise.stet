// Ids and shot numbers are used again in a new shoot, and after an Undo. So once another tab has
// saved, a number alone may no longer mean the person or the shot that someone chose.
import ./cast { Cast, Subject, SubjectId, Track }
import ./refusals { is_same_subject }
import ./shoot { Shoot }
import ./shot { Shot }
import ./smpte { Rate }

// Something that a change takes for granted, as it was shown when the change was chosen.
//
// `name_and_description` is how she knows someone, whatever they've allowed since. It catches a
// rename, but not a namesake with the same description, such as a second "Person 1". `identity`
// catches the namesake, but outlasts a rename. Only a merge asks for both, since it gives one
// person's footage to the other's release, and no later edit can part them again.
pub type Premise =
  | title(Text)
  | rate(Rate)
  | camera(number: Int, started: Moment?)
  | name_and_description(SubjectId, Subject)
  | identity(SubjectId, Subject)
  | shot(Shot)

pub fn Premise.holds_in(self, shoot: Shoot) -> Bool {
  match self {
    :title(title) => shoot.title == title
    :rate(rate) => shoot.rate == rate
    :camera(_, _) => self == camera_of(shoot)
    :name_and_description(id, was) => shoot.cast.get(id) is some(it)
      and (it.kind, it.name, it.description) == (was.kind, was.name, was.description)
    :identity(id, was) => shoot.cast.get(id) is some(it) and is_same_subject(was, it)
    :shot(shot) => shoot.shots.has(shot)
  }
}

// The shot that's rolling, or is about to.
pub fn camera_of(shoot: Shoot) -> Premise {
  :camera(shoot.recording.number, shoot.recording.started)
}

// Whoever this track follows. For a star, that's nobody.
pub fn subjects_on(track: Track, cast: Cast) -> List<Premise> {
  id = track.subject() else return []
  [:name_and_description(id, cast.get(id) else return [])]
}
