// The keyboard's commands. A row of the board has a digit for picture, and the letter below that
// for sound.
import widgets/shortcuts { Command, Keys }
import ./changes
import ./logging
import ./navigation
import ./rules/cast { Track }
import ./rules/lanes { possible_tracks }
import ./state
import ./wording { track_name }

pub type Action = roll_or_cut | toggle(Track) | undo | redo | help

const picture_keys: List<Keys> = ["1", "2", "3", "4", "5", "6", "7", "8", "9", "0"]
const sound_keys: List<Keys> = ["q", "w", "e", "r", "t", "y", "u", "i", "o", "p"]

const general_commands: List<Command<Action>> = [
  Command { id: Action.undo, label: "Undo", keys: "mod+z" },
  Command { id: Action.redo, label: "Redo", keys: "mod+shift+z" },
  Command { id: Action.help, label: "Show this help", keys: "?" },
]

pub var is_showing_help = false
var listener = shortcuts.Listener()

// The logging keys work only where their effect can be seen.
pub live commands = if navigation.screen == :log {
  logging_commands() + general_commands
} else {
  general_commands
}

fn logging_commands() -> List<Command<Action>> {
  var list: List<Command<Action>> = [
    Command { id: Action.roll_or_cut, label: "Roll or cut", keys: "c" },
    Command { id: Action.toggle(:star), label: "Start or end a star", keys: "s" },
  ]

  for track in possible_tracks(state.shoot.cast) {
    keys = key_for(track) else continue
    list.push(Command {
      id: Action.toggle(track),
      label: track_name(state.shoot.cast, track),
      keys,
    })
  }

  list
}

pub fn key_for(track: Track) -> Keys? {
  row = try state.shoot.cast.keys().find(try track.subject())
  if track is :seen(_) { picture_keys.get(row) } else { sound_keys.get(row) }
}

pub fn show_help(is_shown: Bool) { @is_showing_help = is_shown }

pub fn press(key: KeyEvent) {
  pressed = @listener.press(key, @commands) else return

  // A key that's held down would tap someone in and out many times a second.
  if key.repeat { return }
  match pressed {
    :roll_or_cut => logging.roll_or_cut()
    :toggle(track) => logging.toggle(track)
    :undo => changes.undo()
    :redo => changes.redo()
    :help => show_help(true)
  }
}
