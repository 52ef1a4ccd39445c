// Time in which a shot rolled with no tab of the page on screen.
import test_tabs { BrowserTab, open_tab, wait }
import ./helpers { bars, newest_shot }
import ./rules/timecode { read_span }

with test_tabs

// Everyone who's left in the room has signed. The page is closed at 9.5 seconds, and opened again.
fn closed_for(time: Duration) -> BrowserTab {
  tab = open_tab("/")
  for button in ["Walter seen", "Roll"] { tab.click(button) }
  wait(9.5s)
  tab.close()
  wait(time)
  open_tab("/")
}

test "fourteen hours with the page closed aren't cleared" {
  tab = closed_for(14h)
  tab.click("Cut")
  expect newest_shot(tab) == "0:09 of 14:00:10 cleared"
}

type Step =
  | hide_or_show(is_second: Bool)
  | close_or_open(is_second: Bool)
  | tap
  | undo
  | short_wait
  | long_wait

type Steps = List<Step> where it.size <= 14

data Place { tab: BrowserTab? = none, is_on_screen: Bool = false }

fn blocked_seconds(tab: BrowserTab) -> List<Int> {
  var seconds = List<Int>()
  for bar in bars(tab, "[aria-label='Shot 4'] .stretches") {
    if bar.ends_with("Cleared") { continue }
    times = bar.words().list()[1].split_text("–").list()
    (from, to) = read_span(times[0], times[1], 999)
    for second in from..to { seconds.push(second) }
  }

  seconds
}

test "however two tabs come and go, just the gaps of over ten seconds are blocked" (steps: Steps) {
  set_time_limit(120s)
  first = open_tab("/")
  for button in ["Walter seen", "Roll"] { first.click(button) }
  wait(0.5s)
  first.close()

  // Every step is taken in the middle of a second.
  var places = [Place {}, Place {}], second = 0, went = 0, unwatched = Set<Int>()
  for step in [Step.short_wait] + steps {
    if places.any(it => it.is_on_screen) { went = second }
    match step {
      :hide_or_show(is_second) => {
        edit place = places[Int(is_second)]
        tab = place.tab else continue
        if place.is_on_screen { tab.hide() } else { tab.show() }
        place.is_on_screen = not place.is_on_screen
      }
      :close_or_open(is_second) => {
        edit place = places[Int(is_second)]
        if place.tab.take() is some(tab) { tab.close() } else { place.tab = open_tab("/") }
        place.is_on_screen = place.tab is not none
      }
      :tap | :undo => if places.first_where(it => it.is_on_screen)?.tab is some(tab) {
        tab.press(if step == :tap { "1" } else { "ctrl+z" })
      }
      :short_wait | :long_wait => {
        seconds = if step == :short_wait { 4 } else { 7 }
        wait(1s * seconds)
        second += seconds
        if second - went > 10 and not places.any(it => it.is_on_screen) {
          for it in went..=second { unwatched.add(it) }
        }
      }
    }
  }

  last = open_tab("/")
  last.click("Cut")
  expect Set.of(blocked_seconds(last)) == unwatched
}
