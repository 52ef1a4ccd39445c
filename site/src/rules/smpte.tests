// A camera's counter, which knows nothing of the sums that the page does.
fn tick(timecode: Timecode, base: Int, is_drop_frame: Bool) -> Timecode {
  Timecode { hours, minutes, seconds, frames } = copy timecode
  if frames + 1 < base {
    return Timecode { hours, minutes, seconds, frames: frames + 1 }
  }

  if seconds < 59 { return Timecode { hours, minutes, seconds: seconds + 1 } }
  if minutes == 59 { return Timecode { hours: (hours + 1) % 24 } }
  Timecode {
    hours,
    minutes: minutes + 1,
    frames: if is_drop_frame and minutes % 10 != 9 { 2 } else { 0 },
  }
}

test "timecodes follow a camera's counter through ten minutes on each side of midnight" {
  (rate, base, day) = each(
    (Rate.fps_23_976, 24, 2_073_600),
    (Rate.fps_24, 24, 2_073_600),
    (Rate.fps_25, 25, 2_160_000),
    (Rate.fps_29_97, 30, 2_592_000),
    (Rate.fps_29_97_drop, 30, 2_589_408),
  )
  expect rate.day() == day
  first = Timecode { hours: 23, minutes: 50 }
  var shown = copy first
  for frames in 0..37_000 {
    expect first.plus(rate, frames) == shown
    shown = tick(shown, base, rate == :fps_29_97_drop)
  }
}

test "a timecode reads back as it was written" (rate: Rate, count: Int) {
  timecode = rate.timecode_of(count)
  expect rate.read(timecode.written(rate)) == timecode
}

test "either separator will do, or none, and the rate decides which is written" {
  typed = each("10:02:03:04", "10:02:03;04", "10;02;03;04", "10020304", " 10020304 ")
  (rate, written) = each((Rate.fps_29_97, "10:02:03:04"), (Rate.fps_29_97_drop, "10:02:03;04"))
  expect rate.read(typed).written(rate) == written
}

test "a mistyped timecode is refused" {
  typed = each(
    "",
    "10:00:00",
    "1:00:00:00",
    "1000000",
    "100000000",
    "1000000000",
    "1000:00:00",
    "10:00:00:00:",
    "10.00.00.00",
    "+1000000",
    "10:-1:00:00",
    "10 00 00 00",
    "１０００",
    "1é00000",
  )
  expect Rate.fps_25.read(typed) fails TimecodeProblem.unreadable
}

test "a timecode that doesn't exist at the rate is refused, with the reason" {
  expect Rate.fps_25.read("24:00:00:00") fails TimecodeProblem.hours
  expect Rate.fps_25.read("10:60:00:00") fails TimecodeProblem.minutes
  expect Rate.fps_25.read("10:00:60:00") fails TimecodeProblem.seconds
  expect Rate.fps_25.read("10:00:00:25") fails TimecodeProblem.frames
  expect Rate.fps_23_976.read("10:00:00:24") fails TimecodeProblem.frames
  expect Rate.fps_29_97_drop.read("10:01:00;01") fails TimecodeProblem.dropped
  for typed in ["10:10:00;00", "10:01:00;02", "10:01:01;00", "23:59:59;29"] {
    expect Rate.fps_29_97_drop.read(typed).written(:fps_29_97_drop) == typed
  }

  expect Rate.fps_29_97.read("10:01:00;01") == Timecode { hours: 10, minutes: 1, frames: 1 }
}
