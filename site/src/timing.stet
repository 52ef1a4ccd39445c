// Tells the time for the whole page, and notes when it's on screen. rules/timekeeper.stet and
// rules/presence.stet say how.
import browser
import storage
import ./rules/presence { Presence }
import ./rules/timekeeper { Timekeeper }
import ./state

// This is a port so that a test can set the date back.
pub port Device {
  date() -> Moment
}

pub data ThisDevice {}

pub ThisDevice is Device {
  fn date(self) -> Moment { Clock.now() }
}

data Stopwatch { time: Moment, started: MonotonicTime }

// It's saved at each reading, so that a reload or another tab goes on from the same time. It has a
// slot of its own, since saving the shoot every second would be slow, and end other tabs' Undo.
live keeper = storage.slot("timekeeper", Timekeeper(), area: :unsent, shows_notice: false)

// Every tab adds to this. It's kept apart from the shoot too, so Undo can't take an absence back.
live on_screen = storage.slot("presence", Presence(), area: :unsent, shows_notice: false)

var stopwatch: Stopwatch? = none

pub live latest = @keeper.value.latest
pub live presence = @on_screen.value

pub fn now() -> Moment {
  (date, steady) = (Device.date(), Clock.monotonic())
  expected = by_stopwatch(steady)
  time = @keeper.change(it => it.read(date, expected))
  @stopwatch = Stopwatch { time, started: steady }
  if Window.is_visible() { @on_screen.change(it => it.note(time)) }
  time
}

fn by_stopwatch(steady: MonotonicTime) -> Moment {
  if @stopwatch is some(it) { it.time + (steady - it.started) } else { @latest }
}

// This wakes as each second of the shot begins. Times come from the clock and not from counting,
// so a reload or a sleeping screen loses nothing. Closing a tab hides it first.
task follow_clock {
  restart on state.shoot.recording.started

  started = copy (state.shoot.recording.started else return)
  document.on_visibilitychange(_ => if Window.is_visible() { _ = now() } else { note_hidden() })
  loop {
    elapsed = now() - started
    await sleep(Duration.from_ms(1000 - elapsed.ms().floor_mod(1000)))
  }
}

// This goes by the stopwatch, since a jump in the date isn't time on screen.
fn note_hidden() {
  time = by_stopwatch(Clock.monotonic())
  @on_screen.change(it => it.note_leaving(time))
}

pub fn forget_presence_before(time: Moment) { @on_screen.change(it => it.forget_before(time)) }
