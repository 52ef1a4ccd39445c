// How the page names things.
import locale
import ./rules/cast { Cast, SubjectId, Track }
import ./rules/shot { Shot }
import ./rules/timecode { timecode }

pub fn name_of(cast: Cast, id: SubjectId) -> Text { cast.get(id)?.name else "Someone unknown" }

pub fn names_of(cast: Cast, ids: [SubjectId]) -> Text {
  locale.list(ids.map(id => name_of(cast, id)))
}

pub fn verdict(cast: Cast, blockers: [SubjectId]) -> Text {
  if blockers.is_empty() { "Cleared" } else { "Blocked by {names_of(cast, blockers)}" }
}

pub fn shot_name(shot: Shot) -> Text {
  if shot.title.is_empty() { "Shot {shot.number}" } else { "Shot {shot.number}: {shot.title}" }
}

pub fn span_text(from: Int, to: Int) -> Text { "{timecode(from)}–{timecode(to)}" }

pub fn track_name(cast: Cast, track: Track) -> Text {
  match track {
    :seen(id) => "{name_of(cast, id)} seen"
    :heard(id) if is_music(cast, id) => "{name_of(cast, id)} playing"
    :heard(id) => "{name_of(cast, id)} heard"
    :star => "Starred"
  }
}

pub fn is_music(cast: Cast, id: SubjectId) -> Bool { cast.get(id)?.kind == :music }
