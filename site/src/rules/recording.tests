import ./examples { ada, ben, mark, start }

fn Recording.tap(edit self, track: Track, after: Duration) {
  @advance(start + after)
  @toggle(track)
}

fn rolling() -> Recording {
  var recording = Recording()
  recording.roll(start, none)
  recording
}

test "an appearance is rounded outward, and one that's still on runs to the end" {
  var recording = rolling()
  recording.tap(:seen(ada), 3.9s)
  recording.tap(:seen(ada), 5.1s)
  recording.tap(:heard(ben), 7s)
  recording.advance(start + 9.5s)
  expect recording.shot().marks == [mark(:seen(ada), 3, 6), mark(:heard(ben), 7, 10)]
}

test "a glimpse shorter than a second is still logged" {
  var recording = rolling()
  recording.tap(:seen(ada), 2.1s)
  recording.tap(:seen(ada), 2.2s)
  expect recording.shot().marks == [mark(:seen(ada), 2, 3)]
}

test "taps before the camera rolls only set who's there at the start" {
  var recording = Recording()
  recording.tap(:seen(ada), -50s)
  recording.tap(:seen(ben), -40s)
  recording.tap(:seen(ada), -30s)
  recording.roll(start, none)
  recording.advance(start + 4.5s)
  expect recording.shot().marks == [mark(:seen(ben), 0, 5)]
}

test "a star reaches back, but not to before the shot" {
  var recording = rolling()
  for second in [1, 2, 10, 12] { recording.tap(:star, 1s * second) }
  expect recording.shot().marks == [mark(:star, 0, 3), mark(:star, 7, 13)]
}

test "a clock that jumps neither shrinks the shot nor takes it past a day" {
  var recording = rolling()
  recording.tap(:seen(ada), 20s)
  recording.tap(:seen(ada), -1h)
  expect recording.shot().marks == [mark(:seen(ada), 20, 21)]
  recording.advance(start + 24h * 9000)
  expect recording.length == 86_400
}

test "rolling twice doesn't restart the clock" {
  var recording = rolling()
  recording.roll(start + 5s, none)
  recording.advance(start + 6.5s)
  expect recording.length == 7
}

test "a note goes to the latest star, and no other" {
  var recording = rolling()
  recording.note_star("Too soon")
  recording.tap(:star, 5s)
  recording.note_star("A laugh")
  for second in [6, 10, 12] { recording.tap(:star, 1s * second) }
  recording.note_star("A toast")
  recording.tap(:seen(ada), 13s)
  recording.tap(:star, 20s)
  expect recording.shot().marks.map(it => it.note) == ["A laugh", "A toast", "", ""]
}
