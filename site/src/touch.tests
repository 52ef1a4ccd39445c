// Logging with fingers, on a phone.
import test_tabs { BrowserTab, css, open_blank_tab, wait }
import ./helpers { bars, is_tapped_in, newest_shot }

with test_tabs

fn open_phone() -> BrowserTab {
  tab = open_blank_tab()
  tab.add_touch_screen()
  tab.resize(390, 800)
  tab.visit("/")
  tab
}

test "two thumbs tap two people in" {
  set_time_limit(120s)
  tab = open_phone()
  for button in ["Walter seen", "Roll"] { tab.tap(button) }
  tab.scroll_by(css("html"), 0.0, 300.0)
  wait(2.5s)
  tab.finger_down("June seen", 20.0, 20.0, finger: 1)
  tab.finger_down("Henrik seen", 20.0, 20.0, finger: 2)
  for finger in each([1, 2], [2, 1]) { tab.finger_up(finger: finger) }
  wait(7s)
  tab.tap("Cut")
  expect newest_shot(tab) == "0:02 of 0:10 cleared"
  expect bars(tab, "[aria-label='Shot 4'] .stretches")
    == ["0+20 0:00–0:02 Cleared", "20+80 0:02–0:10 Blocked by June and Henrik"]
}

test "a finger that scrolls the page, or is interrupted, logs nothing" {
  set_time_limit(120s)
  tab = open_phone()
  tab.tap("Walter seen")
  top = tab.bounding_box(css(".monitor")).y
  tab.finger_down("Walter seen", 20.0, 20.0)
  if each(true, false) {
    tab.finger_move("Walter seen", 20.0, -150.0)
    tab.finger_up()
    expect tab.bounding_box(css(".monitor")).y < top
  } else {
    tab.cancel_touch()
  }

  expect not is_tapped_in(tab, "Walter seen")
  tab.tap("Walter seen")
  expect is_tapped_in(tab, "Walter seen")
}

test "beside another finger, one that slides off its button logs nothing" {
  set_time_limit(120s)
  tab = open_phone()
  tab.finger_down("Marisol seen", 20.0, 20.0, finger: 1)
  tab.finger_down("Walter seen", 20.0, 20.0, finger: 2)
  tab.finger_move("Walter seen", -60.0, 20.0, finger: 2)
  for finger in [2, 1] { tab.finger_up(finger: finger) }
  expect is_tapped_in(tab, "Walter seen") and not is_tapped_in(tab, "Marisol seen")
}

test "a tap finishes the note that's being typed, which stays with its own star" {
  set_time_limit(120s)
  tab = open_phone()
  for button in ["Roll", "Star this", "End star"] { tab.tap(button) }
  wait(9.5s)
  for (note, button) in [(" A toast ", "Star this"), (" Tears ", "Cut")] {
    expect tab.value("★ What happened?") == ""
    tab.type("★ What happened?", note)
    tab.tap(button)
  }

  expect bars(tab, "[aria-label='Shot 4'] .stars")
    == ["0+10 0:00–0:01 ★ A toast", "60+40 0:06–0:10 ★ Tears"]
}

fn tap_at(tab: BrowserTab, target: Str, x: F64) {
  tab.finger_down(target, x, tab.bounding_box(target).height / 2.0)
  tab.finger_up()
}

test "Cut counts just after End star beside it, and a double tap on Roll counts once" {
  set_time_limit(120s)
  tab = open_phone()
  for button in ["Roll", "Star this"] { tab.tap(button) }
  wait(5s)
  tap_at(tab, "End star", 4.0)
  wait(0.3s)
  tap_at(tab, "Cut", tab.bounding_box("Cut").width - 4.0)
  expect tab.is_visible("Standby · Shot 5")
  expect bars(tab, "[aria-label='Shot 4'] .stars") == ["0+100 0:00–0:06 ★"]
  wait(2s)
  tab.tap("Roll")
  wait(0.2s)
  tab.tap(css(".roll"))
  expect tab.is_visible("Rolling · Shot 5")
}

type Press =
  | tap
  | long_tap
  | beside_a_resting_finger
  | then_a_resting_finger
  | with_a_wobble
  | mouse
  | enter
  | space

fn press(tab: BrowserTab, target: Str, how: Press) {
  resting = css(".star-note")
  match how {
    :tap => tab.tap(target)
    :long_tap => {
      tab.finger_down(target, 20.0, 20.0)
      wait(1.5s)
      tab.finger_up()
    }
    :beside_a_resting_finger | :with_a_wobble => {
      tab.finger_down(resting, 20.0, 10.0, finger: 2)
      tab.finger_down(target, 10.0, 10.0)
      if how == :with_a_wobble { tab.finger_move(target, 45.0, 40.0) }
      for finger in [1, 2] { tab.finger_up(finger: finger) }
    }
    :then_a_resting_finger => {
      tab.finger_down(target, 20.0, 20.0)
      tab.finger_down(resting, 20.0, 10.0, finger: 2)
      for finger in [2, 1] { tab.finger_up(finger: finger) }
    }
    :mouse => tab.click(target)
    :enter => tab.press_in(target, "enter")
    :space => tab.press_in(target, "space")
  }
}

// The logging buttons that are on.
fn lit(tab: BrowserTab) -> Int {
  tab.count(css(".roll.is-rolling, .starring.is-on, .toggle[aria-pressed=true]"))
}

test "however a logging button is pressed, after whatever press, it does its job once" {
  set_time_limit(120s)
  (tab, how) = (open_phone(), each(Press.all))
  tab.scroll_by(css("html"), 0.0, 450.0)
  for target in [
    css(".roll"), css(".starring"), "June seen", "Henrik heard", "Café radio playing",
  ] {
    before = lit(tab)
    for (way, added) in [
      (how, 1),
      (:mouse, 0),
      (:beside_a_resting_finger, 1),
      (how, 0),
      (:tap, 1),
    ] {
      press(tab, target, way)
      expect lit(tab) == before + added
      wait(1s)
    }
  }
}

fn is_rolling(tab: BrowserTab) -> Bool { tab.count(css(".roll.is-rolling")) == 1 }

test "a tap on Roll or Cut counts, unless the last one was there too and under half a second ago" {
  set_time_limit(120s)
  (tab, gap) = (open_phone(), each(0s, 0.3s, 0.45s, 0.6s))
  var should_roll = false
  for between in ["", "", "", css(".starring"), "Walter seen", "", css(".clock"), css("h1"), ""] {
    if not between.is_empty() { tap_at(tab, between, 10.0) }
    wait(gap)
    is_first = tab.is_disabled("Undo")
    tab.tap(css(".roll"))
    if is_first or not between.is_empty() or gap > 0.5s { should_roll = not should_roll }
    expect is_rolling(tab) == should_roll
  }
}

test "a tap on Roll counts just after one that closed a dialog over it" {
  set_time_limit(120s)
  tab = open_phone()
  tab.resize(390, 590)
  tab.tap("Start your own shoot")
  wait(1s)
  (cancel, roll) = (tab.bounding_box("Cancel"), tab.bounding_box(css(".roll")))
  tab.finger_down("Cancel", 20.0, 15.0)
  tab.finger_up()
  wait(0.2s)
  tab.finger_down("Roll", cancel.x + 20.0 - roll.x, cancel.y + 15.0 - roll.y)
  tab.finger_up()
  expect is_rolling(tab)
}
