// The editor's sheet, and what holds for every download. The reel and backups have their own tests.
import test_tabs { css, open_tab, wait }
import ./helpers {
  back_up, cleared, exported, keep_out, last_download, open_backup, open_files, record, rename,
  rename_shoot, save_unheard, sheet, sheet_lines,
}

with test_tabs

test "the editor's sheet has every stretch, with today's permissions" {
  tab = open_tab("/")
  record(tab, "Henrik", "Signed")
  lines = sheet(tab)
  expect tab.downloads()[0].name == "Last Day at Café Marisol stretches.csv"
  expect lines[1..] == [
    "1,Opening up,00:00:00,00:00:38,Cleared,,22,Unlocking for the last time,A001C001,10:00:00:00,10:00:38:00",
    "1,Opening up,00:00:38,00:00:56,Blocked,Priya,8,The first pour,A001C001,10:00:38:00,10:00:56:00",
    "1,Opening up,00:00:56,00:01:12,Cleared,,2,The first pour,A001C001,10:00:56:00,10:01:12:00",
    "1,Opening up,00:01:12,00:01:35,Blocked,Café radio,0,,A001C001,10:01:12:00,10:01:35:00",
    "2,The window seat,00:00:00,00:00:14,Cleared,,0,,A001C002,10:05:00:00,10:05:14:00",
    "2,The window seat,00:00:14,00:01:36,Blocked,Walter,52,Walter on meeting his wife here,A001C002,10:05:14:00,10:06:36:00",
    "2,The window seat,00:01:36,00:01:56,Blocked,Walter and Man with laptop,4,Walter on meeting his wife here,A001C002,10:06:36:00,10:06:56:00",
    "2,The window seat,00:01:56,00:02:02,Blocked,Walter,0,,A001C002,10:06:56:00,10:07:02:00",
    "2,The window seat,00:02:02,00:02:30,Cleared,,14,The empty chair,A001C002,10:07:02:00,10:07:30:00",
    "3,The corner table,00:00:00,00:00:10,Cleared,,0,,A001C003,10:12:30:10,10:12:40:10",
    "3,The corner table,00:00:10,00:01:24,Blocked,June,38,Sharing the last slice,A001C003,10:12:40:10,10:13:54:10",
    "3,The corner table,00:01:24,00:01:40,Blocked,June and Café radio,0,,A001C003,10:13:54:10,10:14:10:10",
    "3,The corner table,00:01:40,00:01:48,Blocked,Café radio,6,“Last orders!”,A001C003,10:14:10:10,10:14:18:10",
    "3,The corner table,00:01:48,00:02:00,Cleared,,8,“Last orders!”,A001C003,10:14:18:10,10:14:30:10",
  ]
}

test "the sheet and a backup have a withdrawal that this tab hadn't heard of" {
  tab = open_tab("/")
  open_files(tab)
  save_unheard(tab, other => record(other, "Marisol", "Withdrawn"))
  if each(false, true) {
    tab.click("Download stretches (CSV)")
    expect sheet_lines(last_download(tab))[1]
      .starts_with("1,Opening up,00:00:00,00:00:38,Blocked,Marisol")
  } else {
    tab.click("Download a backup")
    expect last_download(tab).contains(`"permission":"withdrawn"`)
  }
}

test "a spreadsheet won't take a name or a note for a number or a date" {
  tab = open_tab("/")
  rename(tab, "Walter", "007")
  for button in ["Roll", "Star this"] { tab.click(button) }
  tab.type("★ What happened?", "9-11")
  expect sheet(tab).last() == "4,,00:00:00,00:00:01,Blocked,'007,1,'9-11,,,"
}

// Linux allows a name of 255 bytes, and Chromium adds to it while it writes a second copy.
fn can_be_written(name: Str) -> Bool { "{name} (99).crdownload".size <= 255 }

const buttons_and_endings: List<(Text, Text)> = [
  ("Download a backup", " backup.json"),
  ("Download the reel (EDL)", " cleared.edl"),
  ("Download stretches (CSV)", " stretches.csv"),
]

test "a long title is shortened in each file's name, and is whole inside it" {
  (tab, title) = (open_tab("/"), "喫".repeat(80))
  _ = back_up(tab)
  expect tab.downloads()[0].name == "Last Day at Café Marisol backup.json"
  rename_shoot(tab, title)
  for i, (button, ending) in buttons_and_endings {
    _ = exported(tab, button)
    name = tab.downloads()[i + 1].name
    expect can_be_written(name)
      and name.starts_with("喫".repeat(70))
      and name.ends_with("喫{ending}")
  }

  expect tab.downloads()[2].text().lines()[0] == "TITLE: {title}"
  phone = open_tab("/", browser: "phone")
  open_backup(phone, tab.downloads()[1].text())
  expect phone.texts(css("h1")) == [title]
}

test "the sheet has the shot that's rolling, with its hours" {
  tab = open_tab("/")
  tab.click("Roll")
  tab.close()
  wait(3724.5s)
  expect sheet(open_tab("/")).last() == "4,,00:00:00,01:02:05,Blocked,Walter; Not watched,0,,,,"
}

test "the sheet and a backup both keep someone out of a shot" {
  tab = open_tab("/")
  keep_out(tab, "Marisol", "Shot 2: The window seat")
  tab.reload()
  board = tab.texts(css(".board li"))
  expect sheet(tab).has(
    "2,The window seat,00:02:02,00:02:30,Blocked,Marisol,14,The empty chair,A001C002,10:07:02:00,10:07:30:00"
  )

  phone = open_tab("/", browser: "phone")
  open_backup(phone, back_up(tab))
  expect cleared(phone) == ["0:54", "0:00", "0:22"] and phone.texts(css(".board li")) == board
}
