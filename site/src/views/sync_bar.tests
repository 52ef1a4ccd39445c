import test_tabs { BrowserTab, css, open_tab, wait }
import ../helpers {
  back_up, change_rate, last_toast, location, open_backup, save_unheard, start_shoot, sync,
  sync_reading,
}

with test_tabs

fn film(tab: BrowserTab) {
  for button in ["Roll", "Cut"] { tab.click(button) }
}

test "a sync outlasts closing the page for 12 hours, and reaches no earlier shot or other device" {
  set_time_limit(120s)
  first = open_tab("/")
  change_rate(first, "23.976")
  sync(first, "14:00:00:00")
  first.close()
  wait(1h)
  tab = open_tab("/")
  expect sync_reading(tab) == "14:59:56"
  tab.click("Roll")
  sync(tab, "16:00:00:00")
  tab.click("Cut")
  expect location(tab, 4) == " | 14:59:56:09"
  backup = back_up(tab)
  expect not backup.contains("sync")
  tab.close()

  phone = open_tab("/", browser: "phone")
  open_backup(phone, backup)
  film(phone)
  expect location(phone, 4) == " | 14:59:56:09" and location(phone, 5) == " | "

  wait(13h)
  later = open_tab("/")
  film(later)
  expect sync_reading(later) == "No sync" and location(later, 5) == " | "
}

test "Log shows the timecode running, and turns each second with the camera" {
  tab = open_tab("/")
  expect sync_reading(tab) == "No sync" and tab.is_disabled("Stop the sync")
  sync(tab, "23595820")
  for (pause, reading) in [(150ms, "23:59:58"), (100ms, "23:59:59"), (1s, "00:00:00")] {
    wait(pause)
    expect sync_reading(tab) == reading
  }

  tab.hide()
  wait(1h)
  tab.show()
  expect sync_reading(tab) == "01:00:00"
  tab.hide()
  wait(11h - 3s)
  tab.show()
  expect sync_reading(tab) == "11:59:57"
  wait(2s)
  expect sync_reading(tab) == "No sync"
}

type Ending = stop | rate | backup | new_shoot

test "a sync and whatever ends it are each one step of Undo" {
  tab = open_tab("/")
  backup = back_up(tab)
  sync(tab, "11:00:00:00")
  match each(Ending.all) {
    :stop => tab.click("Stop the sync")
    :rate => change_rate(tab, "24")
    :backup => open_backup(tab, backup)
    :new_shoot => start_shoot(tab, "Bakery")
  }

  expect sync_reading(tab) == "No sync"
  wait(5.5s)
  for (button, reading) in [("Undo", "11:00:05"), ("Undo", "No sync"), ("Redo", "11:00:05")] {
    tab.click(button)
    expect sync_reading(tab) == reading
  }
}

test "a refused timecode says why, and leaves the sync as it was" {
  tab = open_tab("/")
  sync(tab, "11:00:00:00")
  sync(tab, "12:00:00:25")
  expect tab.texts(css(".sync .alert")) == ["At 25 fps, frames go up to 24."]
  expect sync_reading(tab) == "11:00:00"
  tab.type("Camera timecode", "12:00:00:2")
  expect tab.count(css(".sync .alert")) == 0
}

test "typing a timecode taps nobody in, and Enter syncs and gives the keys back" {
  tab = open_tab("/")
  tab.press_in("Camera timecode", "4")
  expect tab.is_disabled("Undo")
  tab.type("Camera timecode", "11000000")
  tab.press("enter")
  tab.press("c")
  expect sync_reading(tab) == "11:00:00" and tab.is_visible("Cut")
}

test "a Roll goes by another tab's sync, even one that this tab hadn't heard of" {
  set_time_limit(120s)
  tab = open_tab("/")
  sync(tab, "11:00:00:00")
  save_unheard(tab, other => sync(other, "12:00:00:00"))
  wait(2s)
  film(tab)
  expect location(tab, 4) == " | 12:00:02:00"
}

test "a sync is refused if another tab has changed the rate or the shoot" {
  tab = open_tab("/")
  save_unheard(tab, other => if each(false, true) {
    change_rate(other, "24")
  } else {
    start_shoot(other, "Bakery")
  })

  sync(tab, "11:00:00:24")
  expect last_toast(tab).starts_with("That wasn’t saved") and sync_reading(tab) == "No sync"
}
