// Logging with fingers, on a phone.
import test_tabs { BrowserTab, css, open_blank_tab, wait }
import ./helpers { bars, newest_shot }

with test_tabs

fn open_phone() -> BrowserTab {
  tab = open_blank_tab()
  tab.add_touch_screen()
  tab.resize(390, 800)
  tab.visit("/")
  tab
}

fn is_tapped_in(tab: BrowserTab, track: Str) -> Bool {
  tab.attribute(track, "aria-pressed") == "true"
}

test "two thumbs tap two people in" {
  set_time_limit(120s)
  tab = open_phone()
  for button in ["Walter seen", "Roll"] { tab.tap(button) }
  tab.scroll_by(css("html"), 0.0, 300.0)
  wait(2.5s)
  tab.finger_down("June seen", 20.0, 20.0, finger: 1)
  tab.finger_down("Henrik seen", 20.0, 20.0, finger: 2)
  for finger in each([1, 2], [2, 1]) { tab.finger_up(finger: finger) }
  wait(7s)
  tab.tap("Cut")
  expect newest_shot(tab) == "0:02 of 0:10 cleared"
  expect bars(tab, "[aria-label='Shot 4'] .stretches")
    == ["0+20 0:00–0:02 Cleared", "20+80 0:02–0:10 Blocked by June and Henrik"]
}

test "a finger that scrolls the page, or is interrupted, logs nothing" {
  set_time_limit(120s)
  tab = open_phone()
  tab.tap("Walter seen")
  top = tab.bounding_box(css(".monitor")).y
  tab.finger_down("Walter seen", 20.0, 20.0)
  if each(true, false) {
    tab.finger_move("Walter seen", 20.0, -150.0)
    tab.finger_up()
    expect tab.bounding_box(css(".monitor")).y < top
  } else {
    tab.cancel_touch()
  }

  expect not is_tapped_in(tab, "Walter seen")
  tab.tap("Walter seen")
  expect is_tapped_in(tab, "Walter seen")
}
