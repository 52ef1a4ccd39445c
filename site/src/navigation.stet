// Which screen is showing, and which shot is open.

pub table Screen | title: Str {
  log            | "Log"
  shots          | "Shots"
  ask            | "Whom to ask"
  releases       | "Releases"
}

pub var screen = Screen.log
pub var chosen_shot: Int? = none

// The second at which the chosen shot opens, if it was chosen by one of its moments.
pub var cue: Int? = none

pub fn go_to(next: Screen) {
  if next != @screen { Window.scroll("html", 0, 0) }
  @screen = next
}

pub fn open_shot(number: Int, at: Int? = none) {
  @chosen_shot = number
  @cue = at
  go_to(:shots)
}

pub fn start_over() {
  (@chosen_shot, @cue) = (none, none)
  go_to(:log)
}
