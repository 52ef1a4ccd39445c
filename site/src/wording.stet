// How the page names things.
import locale
import ./rules/cast { Cast, Kind, Permission, SubjectId, Track }
import ./rules/review { Review, grand_totals }
import ./rules/shot { Shot }
import ./rules/shot_time { time_text }
import ./rules/smpte { Rate, TimecodeProblem }

pub fn name_of(cast: Cast, id: SubjectId) -> Text { cast.get(id)?.name else "Someone unknown" }

pub fn names_of(cast: Cast, ids: [SubjectId]) -> Text {
  locale.list(ids.map(id => name_of(cast, id)))
}

pub const not_watched = "Not watched"

// Why footage is blocked. If it isn't, this is empty.
pub fn reasons(cast: Cast, blockers: [SubjectId], is_unwatched: Bool) -> Text {
  names = names_of(cast, blockers)
  if not is_unwatched { return names }
  if blockers.is_empty() { not_watched } else { "{names}; {not_watched}" }
}

pub fn verdict(cast: Cast, blockers: [SubjectId], is_unwatched: Bool) -> Text {
  if not blockers.is_empty() { return "Blocked by {reasons(cast, blockers, is_unwatched)}" }
  if is_unwatched { "Blocked: {not_watched}" } else { "Cleared" }
}

pub fn shot_name(shot: Shot) -> Text {
  if shot.title.is_empty() { "Shot {shot.number}" } else { "Shot {shot.number}: {shot.title}" }
}

pub fn span_text(from: Int, to: Int) -> Text { "{time_text(from)}–{time_text(to)}" }

pub fn track_name(cast: Cast, track: Track) -> Text {
  match track {
    :seen(id) => "{name_of(cast, id)} seen"
    :heard(id) if is_music(cast, id) => "{name_of(cast, id)} playing"
    :heard(id) => "{name_of(cast, id)} heard"
    :star => "Starred"
  }
}

pub fn is_music(cast: Cast, id: SubjectId) -> Bool { cast.get(id)?.kind == :music }

pub table permission_label(kind: Kind, permission: Permission) -> Str {
  :person | :not_asked    => "No release"
  :music  | :not_asked    => "Not approved"
  :person | :full         => "Signed"
  :music  | :full         => "Approved"
  _       | :voice_only   => "Voice only"
  _       | :picture_only => "Picture only"
  _       | :declined     => "Declined"
  _       | :withdrawn    => "Withdrawn"
}

pub table permission_meaning(kind: Kind, permission: Permission) -> Str {
  _       | :not_asked    => "Still to be asked"
  :person | :full         => "May be seen and heard"
  :music  | :full         => "May be heard"
  _       | :voice_only   => "May be heard, but not seen"
  _       | :picture_only => "May be seen, but not heard"
  _       | :declined     => "Was asked, and said no"
  _       | :withdrawn    => "Permission was taken back"
}

pub fn shots_text(numbers: [Int]) -> Text {
  noun = if numbers.size == 1 { "shot" } else { "shots" }
  "{noun} {locale.list(numbers.map(number => "{number}"))}"
}

pub fn rate_text(rate: Rate) -> Text {
  if rate.is_drop_frame() { rate.label } else { "{rate.label} fps" }
}

pub fn timecode_refusal(problem: TimecodeProblem, rate: Rate) -> Text {
  match problem {
    :unreadable => "Write the timecode as 10:00:00:00, or as eight digits."
    :hours => "A timecode’s hours go up to 23."
    :minutes => "A timecode’s minutes go up to 59."
    :seconds => "A timecode’s seconds go up to 59."
    :frames => "At {rate_text(rate)}, frames go up to {rate.base - 1}."
    :dropped => "Drop-frame skips frames 00 and 01 at the start of each minute, except every tenth."
  }
}

// What a change of permission did to the footage.
pub fn effect_text(before: [Review], after: [Review]) -> Text {
  changed = after.filter(review => not before.has(review)).map(review => review.number)
  if changed.is_empty() { return "No shot has changed." }
  (was, now) = (grand_totals(before).cleared, grand_totals(after).cleared)
  amount = if was.seconds == now.seconds {
    "stays at {time_text(now.seconds)}"
  } else {
    "goes from {time_text(was.seconds)} to {time_text(now.seconds)}"
  }

  "Updated {shots_text(changed)}. Cleared footage {amount}."
}
