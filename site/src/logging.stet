// What the assistant does while the crew films.
import ./changes
import ./history
import ./rules/cast { Track }
import ./rules/premise { camera_of, subjects_on }
import ./rules/smpte { Timecode }
import ./state
import ./timing
import ./wording { track_name }

pub fn roll_or_cut() {
  now = timing.now()
  camera = camera_of(state.shoot)
  if state.is_rolling {
    presence = copy timing.presence
    changes.make_at(now, "Cut", [camera], shoot => shoot.cut(now, presence))
  } else {
    changes.make_at(now, "Roll", [camera], shoot => shoot.roll(now))
  }
}

pub fn toggle(track: Track) {
  now = timing.now()
  was_on = state.shoot.recording.is_on(track)
  direction = if was_on { "out" } else { "in" }

  // If another tab has made the same tap, this one mustn't reverse it.
  changes.make_at(
    now,
    "{track_name(state.shoot.cast, track)}: {direction}",
    if track == :star { [camera_of(state.shoot)] } else { subjects_on(track, state.shoot.cast) },
    shoot => if shoot.recording.is_on(track) == was_on { shoot.toggle(track, now) },
  )
}

pub fn note_star(note: Str) {
  changes.make_at(
    timing.now(),
    "Describe a star",
    [camera_of(state.shoot)],
    shoot => shoot.note_star(note),
    is_typing: true,
  )
}

pub fn finish_note(note: Str) {
  note_star(note.trim())
  history.end_typing()
}

// `timecode` was read at the rate that this tab shows.
pub fn start_sync(timecode: Timecode) {
  now = timing.now()
  changes.make_at(
    now,
    "Sync at {timecode.written(state.shoot.rate)}",
    [:title(state.shoot.title), :rate(state.shoot.rate)],
    shoot => shoot.start_sync(timecode, now),
  )
}

pub fn stop_sync() {
  changes.make("Stop the sync", [:title(state.shoot.title)], shoot => shoot.stop_sync())
}
