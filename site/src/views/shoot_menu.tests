import test_tabs { css, open_tab, wait }
import ../helpers { cleared, go_to, record, rename_shoot, start_shoot }

with test_tabs

test "a new shoot is empty, and every screen says what to do" {
  tab = open_tab("/")
  tab.click("Start your own shoot")
  tab.click("Start")
  expect tab.texts(css("h1")) == ["Untitled shoot"] and not tab.is_visible("Start your own shoot")
  expect tab.is_visible("Add the people in the room, and any music that’s playing.")
  go_to(tab, "Shots")
  expect tab.is_visible("No shots yet. Each one appears here once you roll.")
  go_to(tab, "Whom to ask")
  expect tab.is_visible("Nobody to ask yet. Log a shot, and star its best moments.")
  go_to(tab, "Releases")
  expect tab.is_visible("Nobody yet. Add people and music on the Log screen.")
}

test "a shoot goes from nothing to a wrap" {
  tab = open_tab("/")
  start_shoot(tab, "Bakery")
  tab.click("Roll")
  wait(3.5s)
  tab.click("Add person")
  tab.click("Person 1 seen")
  wait(6s)
  tab.click("Star this")
  tab.click("Cut")
  expect cleared(tab) == ["0:03"]
  go_to(tab, "Whom to ask")
  expect tab.texts(css(".gain strong")) == ["+0:04"]
  record(tab, "Person 1", "Signed")
  expect tab.is_visible("Every second is cleared. That’s a wrap.")
}

test "a renamed shoot is kept, and starting over by mistake can be undone" {
  tab = open_tab("/")
  rename_shoot(tab, "Day two")
  start_shoot(tab, "Oops")
  tab.click("Undo")
  tab.reload()
  expect tab.texts(css("h1")) == ["Day two"] and cleared(tab) == ["0:54", "0:42", "0:22"]
}

test "renaming the shoot leaves a shot rolling" {
  tab = open_tab("/")
  tab.click("Roll")
  wait(4.5s)
  tab.click("Shoot menu")
  tab.click("Rename this shoot…")
  tab.click("Save")
  expect tab.texts(css(".monitor .caption")) == ["Rolling · Shot 4"]
}

test "it isn't a wrap while anything is blocked, starred or not" {
  tab = open_tab("/")
  start_shoot(tab, "Bakery")
  tab.click("Add person")
  tab.click("Person 1 seen")
  tab.click("Roll")
  record(tab, "Person 1", "Declined")
  go_to(tab, "Whom to ask")
  expect tab.is_visible("Nobody is left to ask. What’s still blocked was refused.")
}

test "if the browser can't save, the log goes on and can be downloaded" {
  tab = open_tab("/")
  tab.set_storage_full(true)
  record(tab, "Marisol", "Withdrawn")
  record(tab, "Walter", "Signed")
  expect cleared(tab) == ["0:00", "0:56", "0:22"]
  expect tab.has_text(css("main .alert"), "This browser isn’t saving the log.")
  tab.click("Download a backup")
  expect tab.downloads()[0].text().contains("withdrawn")
}
