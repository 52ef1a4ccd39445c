// The people and the music that a crew may catch, and what each of them has allowed.

pub type Kind = person | music

// For music, `full` means that it's approved. A limited release is a refusal too, but only of
// picture or of sound.
pub table Permission | covers_picture: Bool | covers_sound: Bool | refuses_all: Bool {
  not_asked          | false                | false              | false
  full               | true                 | true               | false
  voice_only         | false                | true               | false
  picture_only       | true                 | false              | false
  declined           | false                | false              | true
  withdrawn          | false                | false              | true
}

// A person can limit a release, but music is either approved or it isn't.
pub fn Kind.can_have(self, permission: Permission) -> Bool {
  self == :person or permission is not (:voice_only | :picture_only)
}

// `withheld_shots` are those that they want to be kept out of, whatever else they sign.
// `identities` tell them from a namesake in another shoot, and outlast any rename. They start with
// one, and gain those of whoever is merged into them, or they're matched with when a backup is
// opened.
pub data Subject {
  name: Text,
  kind: Kind = :person,
  description: Text = "",
  permission: Permission = :not_asked,
  withheld_shots: List<Int> = [],
  identities: List<Text> = [],
} where kind.can_have(permission)

pub type SubjectId = Int
pub type Cast = Map<SubjectId, Subject>

// Something that the log follows through a shot. Music is only ever heard.
pub type Track = seen(SubjectId) | heard(SubjectId) | star

pub fn Track.subject(self) -> SubjectId? {
  // The rules and their claims both lean on this, so a slip here would fool both.
  claim every id: SubjectId { (result == id) == (self == :seen(id) or self == :heard(id)) }

  match self {
    :seen(id) | :heard(id) => id
    :star => none
  }
}

// What this track becomes when `extra` is merged into `kept`.
pub fn Track.merged(self, extra: SubjectId, kept: SubjectId) -> Track {
  match self {
    :seen(id) if id == extra => :seen(kept)
    :heard(id) if id == extra => :heard(kept)
    else => self
  }
}

// The rule in the brief's words, kept apart from the table above so that each checks the other.
pub spec fn is_permitted(cast: Cast, shot_number: Int, track: Track) -> Bool {
  id = track.subject() else return true
  subject = cast.get(id) else return false
  if subject.withheld_shots.has(shot_number) { return false }
  if track is :seen(_) { return subject.permission is :full | :picture_only }
  if subject.kind == :music { return subject.permission == :full }
  subject.permission is :full | :voice_only
}

// Someone who isn't in the cast has allowed nothing.
pub fn permits(cast: Cast, shot_number: Int, track: Track) -> Bool {
  claim result == is_permitted(cast, shot_number, track)

  match track {
    :seen(id) => permission_in(cast, shot_number, id).covers_picture
    :heard(id) => permission_in(cast, shot_number, id).covers_sound
    :star => true
  }
}

// What someone allows in one shot. To withhold a shot is to decline it.
pub fn permission_in(cast: Cast, shot_number: Int, id: SubjectId) -> Permission {
  if withholds(cast, shot_number, id) {
    :declined
  } else {
    cast.get(id)?.permission else :not_asked
  }
}

pub fn withholds(cast: Cast, shot_number: Int, id: SubjectId) -> Bool {
  cast.get(id) is some(subject) and subject.withheld_shots.has(shot_number)
}

// Whose permission is missing while these tracks are on, in the order that they joined the cast.
pub fn blockers_among(cast: Cast, shot_number: Int, tracks: [Track]) -> List<SubjectId> {
  claim every id: SubjectId {
    result.has(id) == any track in tracks {
      track.subject() == id and not is_permitted(cast, shot_number, track)
    }
  }

  var blockers = List<SubjectId>()
  for track in tracks {
    id = track.subject() else continue
    if not permits(cast, shot_number, track) and not blockers.has(id) { blockers.push(id) }
  }

  blockers.sorted()
}
