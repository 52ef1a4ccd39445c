// What the assistant does while the crew films.
import ./rules/cast { Track }
import ./state
import ./timing
import ./wording { track_name }

pub fn roll_or_cut() {
  now = timing.now()
  if state.is_rolling {
    state.change_at(now, "Cut", shoot => shoot.cut(now))
  } else {
    state.change_at(now, "Roll", shoot => shoot.roll(now))
  }
}

pub fn toggle(track: Track) {
  now = timing.now()
  direction = if state.shoot.recording.is_on(track) { "out" } else { "in" }
  state.change_at(
    now,
    "{track_name(state.shoot.cast, track)}: {direction}",
    shoot => shoot.toggle(track, now),
  )
}

pub fn note_star(note: Str) {
  state.change("Describe a star", shoot => shoot.note_star(note.trim()))
}
