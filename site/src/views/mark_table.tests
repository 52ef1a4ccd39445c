import test_tabs { BrowserTab, css, open_tab, role }
import ../helpers { cleared, go_to, open_screen, rows, sheet_rows }

with test_tabs

fn correcting_first_shot() -> BrowserTab {
  tab = open_screen("Shots")
  tab.click("Shot 1: Opening up")
  tab.click("Correct the log")
  tab
}

test "a late tap can be moved, and a wrong one deleted" {
  tab = correcting_first_shot()
  tab.click("Edit Priya seen, 0:38–0:56")
  tab.type("From", "0:35")
  tab.click("Save")
  expect cleared(tab) == ["0:51", "0:42", "0:22"]
  tab.click("Edit Café radio playing, 1:12–1:35")
  tab.click("Delete")
  expect cleared(tab) == ["1:14", "0:42", "0:22"]
  expect rows(tab, ".mark-table") == [
    "Marisol seen | 0:00–1:35 |  | ",
    "Marisol heard | 0:08–1:00 |  | ",
    "Starred | 0:12–0:34 | Unlocking for the last time | ",
    "Priya heard | 0:30–0:44 |  | ",
    "Priya seen | 0:35–0:56 |  | ",
    "Starred | 0:48–0:58 | The first pour | ",
  ]
}

test "of two marks on a track, the one that's chosen is the one that's changed" {
  tab = correcting_first_shot()
  tab.click("Edit Starred, 0:48–0:58")
  tab.type("To", "1:00")
  tab.click("Save")
  expect rows(tab, ".mark-table").filter(row => row.starts_with("Starred")) == [
    "Starred | 0:12–0:34 | Unlocking for the last time | ",
    "Starred | 0:48–1:00 | The first pour | ",
  ]
  tab.click("Shot 2: The window seat")
  tab.click("Correct the log")
  tab.click("Edit Marisol seen, 1:50–2:30")
  tab.click("Delete")
  expect rows(tab, ".mark-table").filter(row => row.starts_with("Marisol seen"))
    == ["Marisol seen | 0:00–0:40 |  | "]
}

test "a tap on the wrong person can be given to the right one" {
  tab = correcting_first_shot()
  tab.click("Edit Marisol heard, 0:08–1:00")
  tab.type("What happened", "June heard")
  tab.click("Save")
  expect rows(tab, ".mark-table")[1] == "June heard | 0:08–1:00 |  | "
  expect cleared(tab) == ["0:20", "0:42", "0:22"]
}

test "a missed mark starts at the playhead, and blocks what it should" {
  tab = correcting_first_shot()
  tab.type("Playhead", "2")
  tab.click("Add a missed mark")
  tab.type("What happened", "June heard")
  tab.click("Save")
  tab.click("Stretches")
  expect rows(tab, ".stretch-table")[1]
    == "0:02–0:07 | 10:00:02:00 | 10:00:07:00 | Blocked | June | 0:05 | "
}

test "times that can't be right are explained, and nothing is saved" {
  tab = correcting_first_shot()
  tab.click("Edit Priya seen, 0:38–0:56")
  for (end, reason) in [
    ("", "Write the end as minutes and seconds, such as 1:05."),
    ("0:38", "The end has to come after the start."),
    ("1:36", "This shot ends at 1:35."),
  ] {
    tab.type("To", end)
    tab.click("Save")
    expect tab.texts(css("dialog .alert")) == [reason]
  }

  tab.press("escape")
  expect cleared(tab) == ["0:54", "0:42", "0:22"]
}

test "a mistyped start is explained, and times with no colon are read as seconds" {
  tab = correcting_first_shot()
  tab.click("Add a missed mark")
  for (field, text) in [("What happened", "Man with laptop seen"), ("From", "1:5"), ("To", "70")] {
    tab.type(field, text)
  }

  tab.click("Save")
  expect tab.texts(css("dialog .alert"))
    == ["Write the start as minutes and seconds, such as 1:05."]
  tab.type("From", "5")
  tab.click("Save")
  expect cleared(tab)[0] == "0:07"
  expect sheet_rows(tab, 1).filter(row => row.contains(",Cleared,"))[1]
    == "1,Opening up,00:01:10,00:01:12,Cleared,,0,,A001C001,10:01:10:00,10:01:12:00"
}

test "a shot can't be corrected while it rolls" {
  tab = open_tab("/")
  tab.click("Roll")
  go_to(tab, "Shots")
  tab.click(role(:tab, "Correct the log"))
  expect tab.is_visible("This shot is still rolling. You can correct it after the cut.")
}
