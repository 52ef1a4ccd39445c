// An invented morning in a café, so that a first visit has something to look at.
import ./rules/cast { Subject, Track }
import ./rules/presence { Presence }
import ./rules/shoot { Shoot }
import ./rules/shot { Mark, Second }
import ./rules/smpte { Timecode }

const marisol = 1
const walter = 2
const priya = 3
const june = 4
const henrik = 5
const laptop = 6
const radio = 7
const accordion = 8

// These are given the ids above, in order.
const subjects: List<Subject> = [
  Subject { name: "Marisol", description: "Owner, behind the counter", permission: :full },
  Subject { name: "Walter", description: "Gray cap, by the window" },
  Subject { name: "Priya", description: "Barista, camera shy", permission: :voice_only },
  Subject { name: "June", description: "Yellow coat, corner table" },
  Subject { name: "Henrik", description: "Sitting with June" },
  Subject { name: "Man with laptop", description: "Along the back wall", permission: :declined },
  Subject { name: "Café radio", kind: :music, description: "Speaker over the bar" },
  Subject { name: "Accordion", kind: :music, description: "Busker outside", permission: :full },
]

fn mark(track: Track, from: Second, to: Second, note: Str = "") -> Mark {
  Mark { track, from, to, note }
}

const opening_up: List<Mark> = [
  mark(:seen(marisol), 0, 95),
  mark(:heard(marisol), 8, 60),
  mark(:heard(priya), 30, 44),
  mark(:seen(priya), 38, 56),
  mark(:heard(radio), 72, 95),
  mark(:star, 12, 34, note: "Unlocking for the last time"),
  mark(:star, 48, 58, note: "The first pour"),
]

const window_seat: List<Mark> = [
  mark(:seen(marisol), 0, 40),
  mark(:heard(marisol), 5, 28),
  mark(:seen(walter), 14, 122),
  mark(:heard(walter), 30, 105),
  mark(:seen(laptop), 96, 116),
  mark(:seen(marisol), 110, 150),
  mark(:heard(accordion), 120, 150),
  mark(:star, 44, 100, note: "Walter on meeting his wife here"),
  mark(:star, 126, 140, note: "The empty chair"),
]

const corner_table: List<Mark> = [
  mark(:seen(june), 10, 100),
  mark(:heard(june), 14, 50),
  mark(:seen(henrik), 22, 92),
  mark(:heard(henrik), 46, 80),
  mark(:heard(radio), 84, 108),
  mark(:heard(priya), 100, 112),
  mark(:star, 16, 54, note: "Sharing the last slice"),
  mark(:star, 102, 116, note: "“Last orders!”"),
]

pub fn sample_shoot() -> Shoot {
  claim result.can_be_backed_up()

  var shoot = Shoot("Last Day at Café Marisol")
  shoot.is_sample = true
  for subject in subjects { shoot.add_subject(subject) }
  film(edit shoot, "Opening up", 95, opening_up)
  film(edit shoot, "The window seat", 150, window_seat)
  film(edit shoot, "The corner table", 120, corner_table)
  shoot.locate_shot(1, "A001C001", Timecode { hours: 10 })
  shoot.locate_shot(2, "A001C002", Timecode { hours: 10, minutes: 5 })
  shoot.locate_shot(3, "A001C003", Timecode { hours: 10, minutes: 12, seconds: 30, frames: 10 })
  for track in [Track.seen(marisol), :heard(marisol), :seen(walter), :heard(priya)] {
    shoot.toggle(track, any_time)
  }

  shoot.identified()
}

const any_time = Moment.checked_from_ms(0) else panic("that's the start of 1970")

fn film(edit shoot: Shoot, title: Str, length: Second, marks: [Mark]) {
  claim if (old shoot).can_be_backed_up() { shoot.can_be_backed_up() }

  number = shoot.recording.number
  end = any_time + 1s * (length - 1)
  shoot.roll(any_time)
  shoot.cut(end, Presence.unbroken_until(end))
  shoot.name_shot(number, title)
  for it in marks { _ = shoot.add_mark(number, it) }
}
