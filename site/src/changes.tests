// Undo and Redo, and changes that meet another tab's save.
import test_tabs { css, open_tab, role, wait }
import ./helpers { cleared, last_toast, newest_shot, record, rolled_for, save_unheard, start_shoot }
import ./rules/shot_time { read_time }

with test_tabs

test "undoing a cut ten minutes later doesn't lengthen the shot" {
  tab = rolled_for(9.5s)
  tab.click("Cut")
  wait(10m)
  tab.click("Undo")
  expect last_toast(tab) == "Shot 4 stopped over 10 seconds ago, so it stays cut."
  wait(1s)
  expect tab.is_visible("Standby · Shot 5") and newest_shot(tab) == "0:10 of 0:10 cleared"
}

test "a cut can be taken back for ten seconds, and no longer" {
  (gap, caption) = each((10s, "Rolling · Shot 4"), (10.1s, "Standby · Shot 5"))
  tab = rolled_for(30.5s)
  tab.click("Cut")
  wait(gap)
  tab.click("Undo")
  expect tab.texts(css(".monitor .caption")) == [caption]
}

test "a tap can be undone long afterward, and the shot rolls on" {
  tab = rolled_for(4.5s)
  tab.click("June seen")
  wait(1m)
  tab.click("Undo")
  wait(5s)
  tab.click("Cut")
  expect newest_shot(tab) == "1:10 of 1:10 cleared"
}

test "undo and redo go on past an old cut, and the shot keeps its length" {
  tab = rolled_for(4.5s)
  tab.click("June seen")
  wait(5s)
  tab.click("Cut")
  wait(1m)
  for (button, shot) in [
    ("Undo", "0:04 of 0:10 cleared"),
    ("Undo", "0:10 of 0:10 cleared"),
    ("Undo", "0:22 of 2:00 cleared"),
    ("Redo", "0:10 of 0:10 cleared"),
    ("Redo", "0:04 of 0:10 cleared"),
    ("Redo", "0:04 of 0:10 cleared"),
  ] {
    tab.click(button)
    expect tab.is_visible("Roll") and newest_shot(tab) == shot
  }

  expect tab.is_disabled("Redo")
}

test "a Roll that's redone late brings back only the seconds that it had" {
  tab = rolled_for(4.5s)
  tab.click("Undo")
  wait(10m)
  tab.click("Redo")
  expect last_toast(tab) == "Redid “Roll”. Shot 4 stopped over 10 seconds ago, so it stays cut."
  expect tab.is_visible("Roll") and newest_shot(tab) == "0:05 of 0:05 cleared"
}

test "a shoot that was replaced in mid-shot comes back with that shot cut" {
  tab = rolled_for(19.5s)
  start_shoot(tab, "Oops")
  wait(10m)
  tab.click("Undo")
  expect tab.is_visible("Roll") and newest_shot(tab) == "0:20 of 0:20 cleared"
}

test "undo and redo can't erase a withdrawal that this tab hadn't heard of" {
  tab = open_tab("/")
  record(tab, "June", "Signed")
  record(tab, "Henrik", "Signed")
  tab.click("Undo")
  save_unheard(tab, other => record(other, "Marisol", "Withdrawn"))
  tab.click(each("Undo", "Redo"))
  tab.reload()
  expect cleared(tab) == ["0:00", "0:00", "0:34"]
}

test "undoing a change keeps a withdrawal that came unheard before it" {
  tab = open_tab("/")
  save_unheard(tab, other => record(other, "Marisol", "Withdrawn"))
  record(tab, "Walter", "Signed")
  expect cleared(tab) == ["0:00", "0:56", "0:22"]
  tab.click("Undo")
  expect cleared(tab) == ["0:00", "0:00", "0:22"] and tab.is_disabled("Undo")
}

test "tapping someone in doesn't tap them out, if another tab has just tapped them in" {
  tab = open_tab("/")
  save_unheard(tab, other => other.click("June seen"))
  tab.click("June seen")
  expect tab.texts(css(".verdict")) == ["Blocked by Walter and June"]
}

test "undo and redo work on what the browser couldn't save" {
  tab = open_tab("/")
  record(tab, "June", "Signed")
  tab.set_storage_full(true)
  record(tab, "Marisol", "Withdrawn")
  record(tab, "Walter", "Signed")
  tab.click("Undo")
  expect cleared(tab) == ["0:00", "0:00", "0:34"]
  tab.click("Redo")
  expect cleared(tab) == ["0:00", "0:56", "0:34"]
}

type Step = roll_or_cut | tap | undo | redo | short_wait | long_wait
type Steps = List<Step> where it.size <= 14

test "no mix of undo and redo puts a long wait between shots into one" (steps: Steps) {
  set_time_limit(120s)
  tab = open_tab("/")
  start_shoot(tab, "Bakery")
  tab.click("Add person")
  tab.reload()
  tab.click("Roll")
  var watched = 0
  for step in steps {
    match step {
      :roll_or_cut => tab.press("c")
      :tap => tab.press("1")
      :undo => tab.press("ctrl+z")
      :redo => tab.press("ctrl+shift+z")
      :short_wait => {
        watched += 1
        wait(1s)
      }
      :long_wait => {
        if tab.is_visible(role(:button, "Cut")) { watched += 20 }
        wait(20s)
      }
    }

    // A shot's clock reads one second less than its length.
    lengths = tab.texts(css(".shot-line small")).map(line => line.words().list()[2])
    for shown in lengths + tab.texts(css(".clock")) {
      expect read_time(shown) is some(seconds) and seconds <= watched + 1
    }
  }
}
