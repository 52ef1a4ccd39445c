import test_tabs { css, open_tab, role }
import ../helpers {
  add, bars, cleared, go_to, keep_out, last_toast, monitor, open_screen, record, rename, rolled_for,
  rows,
}

with test_tabs

test "a signature frees footage, and the page says how much" {
  tab = open_tab("/")
  record(tab, "Walter", "Signed")
  expect cleared(tab) == ["0:54", "2:10", "0:22"]
  expect last_toast(tab)
    == "Walter: Signed. Updated shot 2. Cleared footage goes from 1:58 to 3:26."
  expect tab.texts(css(".verdict")) == ["Cleared"]
}

test "a limited release frees only what it covers" {
  tab = open_tab("/")
  record(tab, "Walter", "Voice only")
  expect last_toast(tab) == "Walter: Voice only. No shot has changed."
  record(tab, "Walter", "Picture only")
  expect cleared(tab) == ["0:54", "1:04", "0:22"]
}

test "a withdrawal reaches every shot, including the one that's rolling" {
  tab = rolled_for(9.5s)
  record(tab, "Marisol", "Withdrawn")
  expect last_toast(tab)
    == "Marisol: Withdrawn. Updated shots 1, 2, and 4. Cleared footage goes from 2:08 to 0:22."
  tab.click("Cut")
  tab.reload()
  expect cleared(tab) == ["0:00", "0:00", "0:22", "0:00"]
}

test "music is approved or not, and has no limited release" {
  tab = open_tab("/")
  tab.click("Permission for Café radio: Not approved")
  expect tab.count(role(:menuitemradio)) == 4
  tab.click("Approved")
  expect cleared(tab) == ["1:17", "0:42", "0:30"]
}

test "someone who's added starts with no permission, and always has a name of their own" {
  tab = open_tab("/")
  tab.click("Add person")
  tab.type("Name to add", " walter ")
  tab.press("enter")
  add(tab, "Ringtone", button: "Add music")
  expect tab.texts(css(".who strong"))[8..] == ["Person 1", "walter 2", "Ringtone"]
  expect tab.value("Name to add") == ""
  tab.click("Person 1 heard")
  tab.click("Ringtone playing")
  expect monitor(tab).ends_with("Blocked by Walter, Person 1, and Ringtone")
}

test "someone can be kept out of one shot, and a new signature doesn't lift that" {
  tab = open_tab("/")
  tab.click("Permission for Marisol: Signed")
  expect tab.texts(role(:menuitemcheckbox)) == ["Shot 1: Opening up", "Shot 2: The window seat"]
  tab.click(role(:menuitemcheckbox, "Shot 2: The window seat"))
  tab.press("escape")
  record(tab, "Marisol", "Withdrawn")
  record(tab, "Marisol", "Signed")
  expect cleared(tab) == ["0:54", "0:00", "0:22"]
  tab.click("Permission for Marisol: Signed · not shot 2")
  tab.click(role(:menuitemcheckbox, "Shot 2: The window seat"))
  expect cleared(tab) == ["0:54", "0:42", "0:22"]
}

test "being kept out of the rolling shot shows on the monitor, the board and the timeline" {
  tab = rolled_for(4.5s)
  expect tab.count(css(".lacks-permission[aria-pressed=true]")) == 0
  keep_out(tab, "Priya", "Shot 4")
  expect tab.texts(css(".verdict")) == ["Blocked by Priya"]
  expect tab.texts(css(".in-sound .lacks-permission")) == ["Priya"]
  expect tab.name_of(css(".lacks-permission[aria-pressed=true]")) == "Priya heard"
  expect bars(tab, ".marks:has(.blocked)") == ["0+100 0:00–0:05 Priya heard"]
}

test "being kept out of a shot survives a new name, and being let back into another" {
  tab = open_tab("/")
  (first, second) = ("Shot 1: Opening up", "Shot 2: The window seat")
  for shot in [first, second] { keep_out(tab, "Marisol", shot) }
  rename(tab, "Marisol", "Mari")
  expect cleared(tab) == ["0:00", "0:00", "0:22"]
  (unticked, amounts) = each((first, "0:54 0:00 0:22"), (second, "0:00 0:42 0:22"))
  keep_out(tab, "Mari", unticked)
  expect cleared(tab).join(" ") == amounts
}

test "a finished shot that someone is kept out of is blocked wherever it's drawn" {
  tab = open_screen("Releases")
  keep_out(tab, "Marisol", "Shot 2: The window seat")
  go_to(tab, "Shots")
  tab.click("Shot 2: The window seat")
  tab.type("Playhead", "2")
  expect monitor(tab) == "0:02 | Marisol |  | Blocked by Marisol"
  expect rows(tab, ".stretch-table")[0]
    == "0:00–0:14 | 10:05:00:00 | 10:05:14:00 | Blocked | Marisol | 0:14 | "
  expect tab.count(css(".timeline .stretches .blocked")) == 7
  expect tab.count(css(".timeline .stretches .cleared")) == 0
}

test "a shot that someone is kept out of stays in their menu after their last mark goes" {
  tab = open_screen("Releases")
  keep_out(tab, "Accordion", "Shot 2: The window seat")
  go_to(tab, "Shots")
  tab.click("Shot 2: The window seat")
  tab.click("Correct the log")
  tab.click("Edit Accordion playing, 2:00–2:30")
  tab.click("Delete")
  go_to(tab, "Releases")
  tab.click("Permission for Accordion: Approved · not shot 2")
  expect tab.texts(role(:menuitemcheckbox)) == ["Shot 2: The window seat"]
}
