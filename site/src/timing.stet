// Tells the time for the whole page. rules/timekeeper.stet says how.
import storage
import ./rules/timekeeper { Timekeeper }

// This is a port so that a test can set the date back.
pub port Device {
  date() -> Moment
}

pub data ThisDevice {}

pub ThisDevice is Device {
  fn date(self) -> Moment { Clock.now() }
}

data Stopwatch { time: Moment, started: MonotonicTime }

// It's saved at each reading, so that a reload or another tab goes on from the same time. It has a
// slot of its own, since saving the shoot every second would be slow, and end other tabs' Undo.
live keeper = storage.slot("timekeeper", Timekeeper(), area: :unsent, shows_notice: false)

var stopwatch: Stopwatch? = none

pub live latest = @keeper.value.latest

pub fn now() -> Moment {
  (date, steady) = (Device.date(), Clock.monotonic())
  expected = if @stopwatch is some(it) { it.time + (steady - it.started) } else { @latest }
  time = @keeper.change(it => it.read(date, expected))
  @stopwatch = Stopwatch { time, started: steady }
  time
}
