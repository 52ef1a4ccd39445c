import test_tabs { css, open_tab, wait }
import ../helpers { cleared, last_toast, newest_shot, record, rolled_for }

with test_tabs

test "undoing a wrong tap and an early cut leaves the shot as if neither had happened" {
  tab = rolled_for(2.5s)
  tab.click("June seen")
  wait(2s)
  tab.click("Undo")
  expect last_toast(tab) == "Undid “June seen: in”"
  tab.click("Cut")
  wait(2s)
  tab.click("Undo")
  expect tab.texts(css(".clock")) == ["0:06"]
  wait(3s)
  tab.click("Cut")
  expect cleared(tab).size == 4 and newest_shot(tab) == "0:10 of 0:10 cleared"
}

test "undo and redo name each change, and stop at the ends" {
  tab = open_tab("/")
  expect tab.is_disabled("Undo")
  record(tab, "Walter", "Signed")
  record(tab, "Priya", "Signed")
  tab.click("Undo")
  tab.click("Undo")
  expect last_toast(tab) == "Undid “Walter: Signed”" and tab.is_disabled("Undo")
  expect cleared(tab) == ["0:54", "0:42", "0:22"]
  tab.click("Redo")
  tab.click("Redo")
  expect last_toast(tab) == "Redid “Priya: Signed”" and tab.is_disabled("Redo")
  expect cleared(tab) == ["1:12", "2:10", "0:22"]
}

test "undo can't erase a withdrawal that was recorded in another tab" {
  (first, second) = (open_tab("/"), open_tab("/"))
  record(first, "Walter", "Signed")
  record(second, "Marisol", "Withdrawn")
  expect first.is_disabled("Undo")
  expect cleared(first) == ["0:00", "0:56", "0:22"]
}
