// Which screen is showing, and which shot is open.

pub table Screen | title: Str {
  log            | "Log"
  shots          | "Shots"
}

pub var screen = Screen.log
pub var chosen_shot: Int? = none

pub fn go_to(next: Screen) { @screen = next }

pub fn open_shot(number: Int) {
  @chosen_shot = number
  go_to(:shots)
}
