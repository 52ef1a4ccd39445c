// What the assistant does while the crew films.
import ./rules/cast { Track }
import ./state
import ./timing
import ./wording { track_name }

pub fn roll_or_cut() {
  now = timing.now()
  if state.is_rolling {
    state.change_at(now, "Cut", shoot => shoot.cut(now))
  } else {
    state.change_at(now, "Roll", shoot => shoot.roll(now))
  }
}

pub fn toggle(track: Track) {
  now = timing.now()
  was_on = state.shoot.recording.is_on(track)
  direction = if was_on { "out" } else { "in" }

  // If another tab has made the same tap, this one mustn't reverse it.
  state.change_at(
    now,
    "{track_name(state.shoot.cast, track)}: {direction}",
    shoot => if shoot.recording.is_on(track) == was_on { shoot.toggle(track, now) },
  )
}

pub fn note_star(note: Str) {
  state.change("Describe a star", shoot => shoot.note_star(note.trim()))
}
