import test_tabs { css, open_tab, wait }
import ./helpers { cleared, go_to, monitor, newest_shot }

with test_tabs

test "a whole shot can be logged from the keyboard" {
  tab = open_tab("/")
  for key in ["2", "e", "c"] { tab.press(key) }
  wait(5.5s)
  for key in ["4", "u", "s"] { tab.press(key) }
  expect monitor(tab)
    == "0:05 | Marisol, June | Marisol, Café radio | Blocked by June and Café radio"
  tab.type("★ What happened?", "A sneeze")
  tab.press("enter")
  wait(4s)
  tab.press("c")
  expect cleared(tab).size == 4 and newest_shot(tab) == "0:05 of 0:10 cleared"
  go_to(tab, "Whom to ask")
  expect tab.is_visible("A sneeze")
}

test "a held key taps once" {
  tab = open_tab("/")
  tab.key_down("2")
  tab.key_repeat("2")
  tab.key_up("2")
  expect tab.texts(css(".verdict")) == ["Cleared"]
}

test "keys log nothing from a field, a menu, a dialog or another screen" {
  tab = open_tab("/")
  tab.press_in("Name to add", "c")
  tab.click("Permission for Walter: No release")
  for key in ["w", "c", "2", "escape"] { tab.press(key) }
  tab.press("?")
  expect tab.is_visible("Keys on this screen")
  for key in ["c", "escape"] { tab.press(key) }
  go_to(tab, "Whom to ask")
  tab.press("c")
  expect tab.is_disabled("Undo")
}

test "the keys undo and redo, as far back as a hundred changes" {
  set_time_limit(120s)
  tab = open_tab("/")
  tab.press("4")
  for _ in 0..100 { tab.press("2") }
  for _ in 0..99 { tab.press("ctrl+z") }
  expect tab.texts(css(".verdict")) == ["Blocked by June"]
  for _ in 0..2 { tab.press("ctrl+z") }
  expect tab.texts(css(".verdict")) == ["Blocked by Walter and June"] and tab.is_disabled("Undo")
  tab.press("ctrl+shift+z")
  expect tab.texts(css(".verdict")) == ["Blocked by June"]
}
