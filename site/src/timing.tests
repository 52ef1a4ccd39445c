import test_tabs { BrowserTab, css, open_tab, wait }
import ./helpers { back_up, bars, newest_shot, rolled_for, sync, sync_reading }

shared type FakeDevice { error: Duration = 0s }

FakeDevice is Device {
  fn date(self) -> Moment { Clock.now() + @error }
}

with test_tabs, Device = FakeDevice {}

// During one `wait`, the fake's date lags a whole timer behind the page, which would look like a
// clock that's being set back. Short waits keep the two together.
fn pass(time: Duration) {
  for _ in 0..time / 100ms { wait(100ms) }
}

// The shot has rolled for a minute. June came in at 0:05, and nothing was tapped after that.
fn with_june_in_shot() -> BrowserTab {
  tab = rolled_for(0s)
  pass(5.5s)
  tab.click("June seen")
  pass(55s)
  tab
}

test "a clock that's set back just before the cut takes nothing off the shot" {
  tab = with_june_in_shot()
  Device.error = each(-50s, -24h)
  tab.click("Cut")
  expect newest_shot(tab) == "0:05 of 1:01 cleared"
}

test "after the clock is set back, taps are still logged at the camera's time" {
  tab = with_june_in_shot()
  tab.set_storage_full(each(false, true))
  Device.error = -50s
  pass(10s)
  tab.click("June seen")
  pass(9s)
  expect tab.texts(css(".clock")) == ["1:19"]
  tab.click("Cut")
  expect bars(tab, "[aria-label='Shot 4'] .stretches")
    == ["0+6 0:00–0:05 Cleared", "6+83 0:05–1:11 Blocked by June", "89+11 1:11–1:20 Cleared"]
}

test "a clock that's set back while the page is closed takes off nothing that was shown" {
  with_june_in_shot().close()
  Device.error = -50s
  tab = open_tab("/")
  expect tab.texts(css(".clock")) == ["1:00"]
  pass(10.5s)
  tab.click("Cut")
  expect newest_shot(tab) == "0:05 of 1:11 cleared"
}

test "two tabs make up for the clock once between them, and keep their Undo" {
  first = with_june_in_shot()
  second = open_tab("/")
  Device.error = -50s
  pass(10s)
  expect first.texts(css(".clock")) == ["1:10"] and second.texts(css(".clock")) == ["1:10"]
  first.click("Undo")
  second.click("Cut")
  expect newest_shot(first) == "1:11 of 1:11 cleared"
}

test "a backup has all of the rolling shot, though the clock was set back" {
  tab = with_june_in_shot()
  Device.error = -50s
  expect back_up(tab).contains(`"from":5,"to":61`)
}

test "a shot goes on while the device sleeps, when only the date moves" {
  tab = with_june_in_shot()
  Device.error = 2m
  tab.click("Cut")
  expect newest_shot(tab) == "0:05 of 3:01 cleared"
}

test "setting the clock back doesn't make an old cut recent" {
  tab = with_june_in_shot()
  tab.click("Cut")
  pass(30s)
  Device.error = -29s
  tab.click("Undo")
  expect tab.is_visible("Roll") and newest_shot(tab) == "0:05 of 1:01 cleared"
}

test "a clock that jumps forward, as after a sleep, leaves a span if that's over ten seconds" {
  tab = with_june_in_shot()
  jump = each(8s, 2m)
  Device.error = jump
  tab.click("June seen")
  pass(5s)
  spans: List<Text> = if jump == 8s { [] } else { ["32+65 1:00–3:01 Not watched"] }
  expect bars(tab, ".marks.unwatched") == spans
}

test "a sync keeps in step if the clock is set back, and follows it forward as after a sleep" {
  (error, reading) = each((-1h, "11:00:04"), (1h, "12:00:04"))
  tab = open_tab("/")
  sync(tab, "11:00:00:00")
  pass(2.5s)
  Device.error = error
  pass(2s)
  expect sync_reading(tab) == reading
}
