// Nothing that she has logged is put out of her reach.
import test_tabs { open_tab }
import ./helpers { cleared, exported, last_download, open_backup }

with test_tabs

test "a new shoot offers a backup of the sample once a shot is logged in it" {
  tab = open_tab("/")
  tab.click("Start your own shoot")
  expect not tab.is_visible("Download a backup")
  for button in ["Cancel", "Roll", "Cut", "Start your own shoot", "Download a backup", "Start"] {
    tab.click(button)
  }

  open_backup(tab, last_download(tab))
  expect cleared(tab).size == 4
}

test "a save that can't be read can be downloaded after it's set aside" {
  tab = open_tab("/")
  tab.store(:unsent, "shoot", `{"title": 5`)
  tab.reload()
  tab.click("Roll")
  tab.reload()
  expect exported(tab, "Download the unreadable save") == `{"title": 5`
}
