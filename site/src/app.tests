import json
import test_tabs { BrowserTab, css, open_tab, wait }
import ./documents { backup_text }
import ./helpers {
  ask_to_open, cleared, exported, go_to, last_toast, newest_shot, open_saved, ranking, record,
}
import ./rules/cast { Subject }
import ./rules/examples { mark, start, watched }
import ./rules/shoot { Shoot }

with test_tabs

test "a first visit opens the sample" {
  tab = open_tab("/")
  expect tab.texts(css("h1")) == ["Last Day at Café Marisol"]
}

test "README.md's example runs as it's shown" {
  tab = open_tab("/")
  tab.click("Roll")
  for (pause, clock, button) in [(5.5s, "0:05", "Star this"), (14s, "0:19", "Cut")] {
    wait(pause)
    expect tab.texts(css(".clock")) == [clock]
    tab.click(button)
  }

  expect newest_shot(tab) == "0:00 of 0:20 cleared" and cleared(tab)[1] == "0:42"
  go_to(tab, "Whom to ask")
  expect ranking(tab)[0] == "Walter +1:10" and tab.texts(css(".gain"))[0] == "+1:10 starred"
  expect tab.texts(css(".request"))[0] == "Ask for a release. That frees 1:48 in all."
  record(tab, "Walter", "Signed")
  expect last_toast(tab)
    == "Walter: Signed. Updated shots 2 and 4. Cleared footage goes from 1:58 to 3:46."
  go_to(tab, "Shots")
  expect newest_shot(tab) == "0:20 of 0:20 cleared" and tab.is_visible("2:10 of 2:30 cleared")
}

// Thirty people take turns in ten-minute shots, and all but the first have signed. A new turn
// starts every six seconds and lasts for twenty, so the first is there for 80 seconds of each shot.
fn long_day(shot_count: Int) -> Shoot {
  var shoot = Shoot("A very long day in a very busy café, with a title to match")
  for i in 1..=30 {
    name = "Guest {i} Featherstonehaugh-Cholmondeley-Wolfeschlegelstein"
    shoot.add_subject(Subject {
      name,
      description: name,
      permission: if i == 1 { :not_asked } else { :full },
    })
  }

  for number in 1..=shot_count {
    shoot.roll(start)
    shoot.cut(start + 599s, watched)
    for turn in 0..96 {
      expect shoot.add_mark(number, mark(:seen(turn % 30 + 1), turn * 6, turn * 6 + 20))
    }

    expect shoot.add_mark(number, mark(:star, 10, 40))
  }

  for id in 1..=9 { shoot.toggle(:seen(id), start) }
  shoot
}

test "a long day's log still adds up" {
  set_time_limit(120s)
  tab = open_saved(json.encode(long_day(40)))
  expect cleared(tab) == ["8:40", "8:40", "8:40", "8:40"]
  tab.click("Roll")
  wait(4.5s)
  tab.click(css(".board li:first-child .toggle:first-child"))
  go_to(tab, "Whom to ask")
  expect tab.texts(css(".gain strong")) == ["+6:40"]
  wait(3s)
  expect tab.texts(css(".request")) == ["Ask for a release. That frees 53:25 in all."]
}

test "a long day's reel has every event, though every shot is over the same footage" {
  set_time_limit(120s)
  var shoot = long_day(40)
  for number in 1..=40 { shoot.locate_shot(number, "", shoot.rate.timecode_of(0)) }
  lines = exported(open_saved(json.encode(shoot)), "Download the reel (EDL)").lines()
  expect lines.last()
    == "160  AX       AA/V  C        00:09:20:00 00:10:00:00 06:46:00:00 06:46:40:00"
}

test "every screen fits a small phone, even with a crowd of long names" {
  set_time_limit(120s)
  tab = open_saved(json.encode(long_day(2)))
  tab.resize(340, 700)
  tab.click("Roll")
  for screen in ["Shots", "Whom to ask", "Releases", "Log"] {
    go_to(tab, screen)
    expect not tab.overflows_horizontally(css("html"))
  }
}

test "a small phone can merge two of a crowd with long names, through a long day" {
  set_time_limit(120s)
  shoot = long_day(40)
  tab = open_saved(json.encode(shoot))
  tab.resize(340, 700)
  for button in ["Edit {shoot.cast[1].name}", "Merge into…"] { tab.click(button) }
  expect not tab.overflows_horizontally(css("dialog [role=menu]"))
  tab.click(css("dialog [role=menuitem]:last-child"))
  expect not tab.overflows_horizontally(css("dialog.confirm"))
  tab.click("Merge")
  expect cleared(tab) == ["10:00", "10:00", "10:00", "10:00"]
}

// All of the first is within the height of the second.
fn is_within(tab: BrowserTab, inner: Str, outer: Str) -> Bool {
  (it, frame) = (tab.bounding_box(inner), tab.bounding_box(outer))
  it.y >= frame.y - 1.0 and it.y + it.height <= frame.y + frame.height + 1.0
}

test "a phone shows a backup's long lists from their start, with the buttons in reach" {
  set_time_limit(120s)
  var shoot = long_day(4)
  backup = backup_text(long_day(2), start, watched)
  for id in 1..=30 {
    shoot.set_permission(id, :withdrawn)
    for number in 1..=4 { shoot.set_withheld(id, number, true) }
  }

  tab = open_saved(json.encode(shoot))
  (width, height) = each((340, 700), (700, 340))
  tab.resize(width, height)
  expect ask_to_open(tab, backup).size == 30 and tab.count(css(".losses li")) == 30
  (question, lists) = (css("[role=alertdialog]"), css(".question"))
  expect not tab.overflows_horizontally(question) and not tab.overflows_horizontally(lists)
  expect tab.bounding_box(question).height <= F64(height)
  for part in [css("[role=alertdialog] h2"), lists, "Cancel", "Open"] {
    expect is_within(tab, part, question)
  }

  first = css(".losses li:first-child")
  tab.scroll_by(lists, 0.0, tab.bounding_box(first).y - tab.bounding_box(lists).y)
  expect is_within(tab, first, lists)
  tab.scroll_by(lists, 0.0, 9000.0)
  expect is_within(tab, css(".differences li:last-child"), lists)
  tab.click("Open")
  expect cleared(tab).size == 2
}

test "random taps, typing and reloads never break the page" {
  set_time_limit(120s)
  tab = open_tab("/")
  go_to(tab, each("Log", "Shots", "Whom to ask", "Releases"))
  tab.run_random_steps(40)
}
