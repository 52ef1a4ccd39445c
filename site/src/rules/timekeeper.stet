// The time that shots are measured by. It's the device's date, plus all that the date has been set
// back, so it never goes backward.
import json { Json }
import time

// Two clocks never quite agree, so a date that's behind by no more than this is just waited for.
pub const tolerance = 250ms

pub type Timekeeper {
  pub readonly latest: Moment = Moment.epoch(),
  correction: time.Milliseconds = 0s,
}
  claim every method { @latest >= old @latest }

pub Timekeeper is Json

pub fn Timekeeper.new() -> Timekeeper { Timekeeper {} }

// `expected` is the time by a stopwatch that was started at an earlier reading. A stopwatch stands
// still while the device sleeps, so a date that's ahead of it is believed.
pub fn Timekeeper.read(edit self, date: Moment, expected: Moment) -> Moment {
  claim result == @latest and result >= expected - tolerance
  claim result <= max(max(old @latest, expected), date + old @correction)
  claim result >= date + old @correction

  at_least = max(@latest, expected)
  if date + @correction < at_least - tolerance { @correction = at_least - date }
  @latest = max(@latest, date + @correction)
  @latest
}
