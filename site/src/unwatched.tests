// Time in which a shot rolled with no tab of the page on screen.
import test_tabs { BrowserTab, css, open_tab, wait }
import ./helpers {
  back_up, bars, edit_shot, go_to, monitor, newest_shot, open_backup, record, rolled_for, rows,
  save_unheard, sheet_rows, start_shoot,
}
import ./rules/shot_time { read_span }

with test_tabs

fn closed_for(time: Duration) -> BrowserTab {
  rolled_for(9.5s).close()
  wait(time)
  open_tab("/")
}

fn hide_for(tab: BrowserTab, time: Duration) {
  tab.hide()
  wait(time)
  tab.show()
}

fn offers(tab: BrowserTab) -> List<Text> { tab.texts(css(".confirm-offer button")) }

test "fourteen hours with the page closed aren't cleared" {
  tab = closed_for(14h)
  tab.click("Cut")
  expect newest_shot(tab) == "0:09 of 14:00:10 cleared"
}

test "the sheet, the timeline and the monitor say what wasn't watched" {
  tab = closed_for(5m)
  expect tab.texts(css(".verdict")) == ["Blocked: Not watched"]
  wait(10s)
  expect tab.texts(css(".verdict")) == ["Cleared"]
  tab.click("Cut")
  expect newest_shot(tab) == "0:19 of 5:20 cleared"
  expect sheet_rows(tab, 4) == [
    "4,,00:00:00,00:00:09,Cleared,,0,,,,",
    "4,,00:00:09,00:05:10,Blocked,Not watched,0,,,,",
    "4,,00:05:10,00:05:20,Cleared,,0,,,,",
  ]
  go_to(tab, "Shots")
  expect bars(tab, ".timeline .stretches")[1] == "3+94 0:09–5:10 Blocked: Not watched"
  expect bars(tab, ".marks.unwatched") == ["3+94 0:09–5:10 Not watched"]
  tab.type("Playhead", "8")
  expect monitor(tab) == "0:08 | Marisol | Marisol, Priya | Cleared"
  tab.type("Playhead", "9")
  expect monitor(tab) == "0:09 | Marisol | Marisol, Priya | Blocked: Not watched"
}

test "a span is trimmed with its shot, and outlasts a reload and a backup" {
  tab = closed_for(5m)
  wait(10s)
  tab.click("Cut")
  edit_shot(tab, 4, "Ends at", "0:30")
  expect newest_shot(tab) == "0:09 of 0:30 cleared"
  tab.reload()
  phone = open_tab("/", browser: "phone")
  open_backup(phone, back_up(tab))
  for it in [tab, phone] {
    go_to(it, "Shots")
    expect rows(it, ".stretch-table")
      == ["0:00–0:09 | Cleared |  | 0:09 | ", "0:09–0:30 | Blocked | Not watched | 0:21 | "]
  }
}

test "a backup that's made while the shot rolls has its span" {
  backup = back_up(closed_for(5m))
  phone = open_tab("/", browser: "phone")
  open_backup(phone, backup)
  expect newest_shot(phone) == "0:09 of 5:10 cleared"
}

test "the page can be hidden or closed for ten seconds, and no longer" {
  (away, cleared) = each((8s, "0:20"), (9.9s, "0:20"), (10.1s, "0:09"))
  is_closed = each(false, true)
  tab = if is_closed { closed_for(away) } else { rolled_for(9.5s) }
  if not is_closed { hide_for(tab, away) }
  wait(10.1s - away)
  tab.click("Cut")
  expect newest_shot(tab) == "{cleared} of 0:20 cleared"
  go_to(tab, "Shots")
  expect offers(tab).is_empty() == (cleared == "0:20")
}

test "a second tab that stays on screen watches for a hidden one" {
  (tab, second) = (rolled_for(9.5s), open_tab("/"))
  hide_for(tab, 1m)
  expect offers(tab).is_empty()
  tab.click("Cut")
  expect newest_shot(second) == "1:10 of 1:10 cleared"
}

test "a span outlasts an Undo of a tap that came before it, even if nothing can be saved" {
  tab = rolled_for(9.5s)
  tab.set_storage_full(each(false, true))
  tab.click("June seen")
  hide_for(tab, 1m)
  tab.click("Undo")
  wait(5s)
  tab.click("Cut")
  expect newest_shot(tab) == "0:14 of 1:15 cleared"
}

test "a span outlasts an Undo of the next Roll and of its own Cut, early or late" {
  tab = rolled_for(9.5s)
  hide_for(tab, 1m)
  tab.click("Cut")
  (delay, shot) = each((5s, "0:14 of 1:15 cleared"), (1m, "0:09 of 1:10 cleared"))
  wait(delay)
  for button in ["Roll", "Undo", "Undo"] { tab.click(button) }
  if delay == 5s { tab.click("Cut") }
  expect newest_shot(tab) == shot
}

test "confirming a span on Shots clears it, and is one step of Undo" {
  tab = closed_for(5m)
  wait(10s)
  tab.click("Cut")
  go_to(tab, "Shots")
  tab.click("Confirm 0:09–5:10")
  expect newest_shot(tab) == "5:20 of 5:20 cleared" and offers(tab).is_empty()
  expect sheet_rows(tab, 4) == ["4,,00:00:00,00:05:20,Cleared,,0,,,,"]
  tab.click("Undo")
  expect newest_shot(tab) == "0:19 of 5:20 cleared"
}

test "each span is confirmed by itself on Log, and a second that two share needs both" {
  tab = rolled_for(9.5s)
  for _ in 0..2 { hide_for(tab, 20s) }
  tab.double_click("Confirm 0:09–0:30")
  expect offers(tab) == ["Confirm 0:29–0:50"]
  tab.click("Undo")
  tab.click("Confirm 0:29–0:50")
  tab.reload()
  expect offers(tab) == ["Confirm 0:09–0:30"]
  tab.click("Cut")
  expect newest_shot(tab) == "0:29 of 0:50 cleared"
}

test "a held Enter confirms one span, and the logging keys work afterward" {
  tab = rolled_for(9.5s)
  for _ in 0..2 { hide_for(tab, 20s) }
  tab.focus("Confirm 0:09–0:30")
  tab.key_down("enter")
  tab.key_repeat("enter")
  tab.key_up("enter")
  tab.press("c")
  expect newest_shot(tab) == "0:29 of 0:50 cleared"
}

test "a confirmation doesn't carry over to the same seconds of the next shot" {
  tab = closed_for(1m)
  for button in ["Confirm 0:09–1:10", "Cut", "Roll"] { tab.click(button) }
  wait(9.5s)
  hide_for(tab, 1m)
  expect offers(tab) == ["Confirm 0:09–1:10"]
}

test "a confirmation is refused if another tab has changed the shot's log" {
  tab = closed_for(1m)
  tab.click("Cut")
  go_to(tab, "Shots")
  save_unheard(tab, other => {
    go_to(other, "Shots")
    for button in ["Correct the log", "Add a missed mark", "Save"] { other.click(button) }
  })

  tab.click("Confirm 0:09–1:10")
  expect newest_shot(tab) == "0:09 of 1:10 cleared"
}

test "no signature is credited with a span until it's confirmed" {
  tab = open_tab("/")
  tab.click("Roll")
  wait(5.5s)
  tab.click("Star this")
  wait(4s)
  hide_for(tab, 1m)
  wait(10s)
  tab.click("Cut")
  expect sheet_rows(tab, 4) == [
    "4,,00:00:00,00:00:09,Blocked,Walter,7,,,,",
    "4,,00:00:09,00:01:10,Blocked,Walter; Not watched,61,,,,",
    "4,,00:01:10,00:01:20,Blocked,Walter,10,,,,",
  ]
  go_to(tab, "Whom to ask")
  expect tab.texts(css(".lead h3"))[0].starts_with("Walter")
  expect tab.texts(css(".gain strong"))[0] == "+1:09"
  expect tab.has_text(css(".unconfirmed"), "There’s unconfirmed time in shot 4.")
  expect tab.texts(css(".standing")).last()
    == "0:00 of 1:18 cleared. Blocked by Walter; Not watched"
  go_to(tab, "Shots")
  tab.click("Confirm 0:09–1:10")
  go_to(tab, "Whom to ask")
  expect tab.texts(css(".gain strong"))[0] == "+2:10" and tab.count(css(".unconfirmed")) == 0
}

test "someone who's only in a span is still listed, and their signature isn't a wrap" {
  tab = open_tab("/")
  start_shoot(tab, "Bakery")
  for button in ["Add person", "Person 1 seen", "Roll", "Star this"] { tab.click(button) }
  hide_for(tab, 19.5s)
  tab.click("Cut")
  go_to(tab, "Whom to ask")
  expect tab.texts(css(".request")) == ["Ask for a release. That frees nothing by itself."]
  record(tab, "Person 1", "Signed")
  expect tab.is_visible("Nobody is left to ask.") and tab.has_text(css(".unconfirmed"), "shot 1")
  expect tab.texts(css(".standing")) == ["0:00 of 0:20 cleared. Blocked: Not watched"]
}

test "the offer neither moves nor covers a tap button, at any width" {
  set_time_limit(120s)
  tab = rolled_for(9.5s)
  tab.resize(each(320, 390, 992, 1280), 800)
  buttons = css(".toggle, .transport button")
  before = tab.bounding_boxes(buttons)
  for _ in 0..4 { hide_for(tab, 11s) }
  expect tab.bounding_boxes(buttons) == before and not tab.overflows_horizontally(css("html"))
  offer = tab.bounding_box(css(".confirm-offer"))
  expect before.all(it => it.y >= offer.y + offer.height or it.x >= offer.x + offer.width)
}

test "on a phone, the label of the timeline's unwatched row can be read in full" {
  tab = open_tab("/")
  tab.resize(each(390, 320), 800)
  tab.click("Roll")
  hide_for(tab, 20s)
  tab.click("Cut")
  go_to(tab, "Shots")
  label = css(".lane:has(.unwatched) .lane-name span")
  expect tab.texts(label) == ["Not watched"] and not tab.overflows_horizontally(label)
}

type Step =
  | hide_or_show(is_second: Bool)
  | close_or_open(is_second: Bool)
  | tap
  | undo
  | short_wait
  | long_wait

type Steps = List<Step> where it.size <= 14

data Place { tab: BrowserTab? = none, is_on_screen: Bool = false }

fn blocked_seconds(tab: BrowserTab) -> List<Int> {
  var seconds = List<Int>()
  for row in sheet_rows(tab, 4) {
    cells = row.split(',').list()
    if cells[4] == "Cleared" { continue }
    (from, to) = read_span(cells[2], cells[3], 999)
    for second in from..to { seconds.push(second) }
  }

  seconds
}

test "however two tabs come and go, just the gaps of over ten seconds are blocked" (steps: Steps) {
  set_time_limit(120s)
  rolled_for(0.5s).close()

  // Every step is taken in the middle of a second.
  var places = [Place {}, Place {}], second = 0, went = 0, unwatched = Set<Int>()
  for step in [Step.short_wait] + steps {
    if places.any(it => it.is_on_screen) { went = second }
    match step {
      :hide_or_show(is_second) => {
        edit place = places[Int(is_second)]
        tab = place.tab else continue
        if place.is_on_screen { tab.hide() } else { tab.show() }
        place.is_on_screen = not place.is_on_screen
      }
      :close_or_open(is_second) => {
        edit place = places[Int(is_second)]
        if place.tab.take() is some(tab) { tab.close() } else { place.tab = open_tab("/") }
        place.is_on_screen = place.tab is not none
      }
      :tap | :undo => if places.first_where(it => it.is_on_screen)?.tab is some(tab) {
        tab.press(if step == :tap { "1" } else { "ctrl+z" })
      }
      :short_wait | :long_wait => {
        seconds = if step == :short_wait { 4 } else { 7 }
        wait(1s * seconds)
        second += seconds
        if second - went > 10 and not places.any(it => it.is_on_screen) {
          for it in went..=second { unwatched.add(it) }
        }
      }
    }
  }

  last = open_tab("/")
  last.click("Cut")
  expect Set.of(blocked_seconds(last)) == unwatched
}
