// A save that the page can't read is never put out of her reach.
import test_tabs { open_tab }
import ./helpers { exported, last_download, open_files, open_saved, start_shoot }

with test_tabs

test "a damaged save is reported, and set aside" {
  damaged = `{"shots":[{"number":1,"length":-5}]}`
  tab = open_saved(damaged)
  expect tab.is_visible(
    "The shoot that was saved in this browser couldn’t be read, so this is the sample."
  )
  tab.click("Roll")
  expect tab.stored(:unsent, "shoot.unread") == damaged
}

test "a save that can't be read downloads as a text file" {
  tab = open_saved("[")
  expect exported(tab, "Download the unreadable save") == "["
  expect tab.downloads()[0].name == "Unreadable save.txt"
}

test "a save that can't be read can be downloaded after it's set aside" {
  tab = open_saved(`{"title": 5`)
  tab.click("Roll")
  tab.reload()
  expect exported(tab, "Download the unreadable save") == `{"title": 5`
}

test "each unreadable save is offered just as it was stored, before and after the next save" {
  tab = open_tab("/")
  (first, second) = (each("", " \u{feff}Café\r\n", `{"shots":[{"number":1,"length":-5}]}`), "[")
  open_files(tab)
  expect not tab.is_visible("Download the unreadable save")
  tab.store(:unsent, "shoot", first)
  for button in ["Download the unreadable save", "Close", "June seen"] { tab.click(button) }
  expect last_download(tab) == first
  tab.store(:unsent, "shoot", second)
  for _ in 0..2 {
    tab.reload()
    expect exported(tab, "Download unreadable save 1") == first
    expect exported(tab, "Download unreadable save 2") == second
    start_shoot(tab, "Bakery")
  }
}
