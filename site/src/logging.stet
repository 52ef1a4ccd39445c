// What the assistant does while the crew films.
import ./rules/cast { Track }
import ./state

pub fn roll_or_cut() {
  now = Clock.now()
  if state.is_rolling {
    state.change(shoot => shoot.cut(now))
  } else {
    state.change(shoot => shoot.roll(now))
  }
}

pub fn toggle(track: Track) {
  now = Clock.now()
  state.change(shoot => shoot.toggle(track, now))
}

pub fn note_star(note: Str) { state.change(shoot => shoot.note_star(note.trim())) }
