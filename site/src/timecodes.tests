// Each shot's clip name and timecode, and the shoot's frame rate.
import test_tabs { BrowserTab, css, open_tab }
import ./helpers {
  back_up, change_rate, choose_rate, edit_shot, go_to, last_download, last_toast, location,
  open_backup, open_shot_dialog, rate_of, save_unheard, sheet_rows, start_shoot,
}

with test_tabs

const sample_locations: List<Text> = [
  "A001C001 | 10:00:00:00",
  "A001C002 | 10:05:00:00",
  "A001C003 | 10:12:30:10",
]

test "the sample's shots have clip names and timecodes, and a new shot has neither" {
  set_time_limit(120s)
  tab = open_tab("/")
  for button in ["Roll", "Cut"] { tab.click(button) }
  expect [1, 2, 3].map(number => location(tab, number)) == sample_locations
  expect location(tab, 4) == " | "
}

test "a clip name and a timecode outlast shortening, a reload and a backup, and can be emptied" {
  set_time_limit(120s)
  tab = open_tab("/")
  edit_shot(tab, 2, "Clip name", " B7 ")
  edit_shot(tab, 2, "Timecode", "09;08;07;06")
  edit_shot(tab, 2, "Ends at", "0:20")
  tab.reload()
  phone = open_tab("/", browser: "phone")
  open_backup(phone, back_up(tab))
  for it in [tab, phone] { expect location(it, 2) == "B7 | 09:08:07:06" }
  edit_shot(tab, 2, "Timecode", " ")
  expect location(tab, 2) == "B7 | "
  edit_shot(tab, 2, "Clip name", "")
  expect location(tab, 2) == " | " and location(tab, 1) == sample_locations[0]
}

test "a change of rate asks first, removes every timecode, and is one step of Undo" {
  set_time_limit(120s)
  tab = open_tab("/")
  choose_rate(tab, "25")
  expect tab.count(css("dialog")) == 0
  choose_rate(tab, "23.976")
  expect tab.is_visible("Change the frame rate to 23.976 fps?")
  tab.click("Cancel")
  expect rate_of(tab) == "25" and tab.is_disabled("Undo")

  change_rate(tab, "23.976")
  expect rate_of(tab) == "23.976"
  expect [1, 2, 3].map(it => location(tab, it)) == ["A001C001 | ", "A001C002 | ", "A001C003 | "]
  tab.click("Undo")
  expect rate_of(tab) == "25" and tab.is_disabled("Undo")
  expect [1, 2, 3].map(it => location(tab, it)) == sample_locations
  tab.click("Redo")
  expect rate_of(tab) == "23.976" and location(tab, 1) == "A001C001 | "
}

test "a backup has the rate, and a new shoot is at 25" {
  set_time_limit(120s)
  tab = open_tab("/")
  change_rate(tab, "29.97 drop-frame")
  edit_shot(tab, 2, "Timecode", "10:10:00;00")
  backup = back_up(tab)
  start_shoot(tab, "Bakery")
  expect rate_of(tab) == "25"
  open_backup(tab, backup)
  expect rate_of(tab) == "29.97 drop-frame" and location(tab, 2) == "A001C002 | 10:10:00;00"
}

test "a timecode that doesn't exist is refused with the reason, and nothing is changed" {
  set_time_limit(120s)
  (rate, typed, reason) = each(
    ("23.976", "10:00:00:24", "At 23.976 fps, frames go up to 23."),
    ("23.976", "24:00:00:00", "A timecode’s hours go up to 23."),
    ("23.976", "10:00:00", "Write the timecode as 10:00:00:00, or as eight digits."),
    (
      "29.97 drop-frame",
      "10:01:00;01",
      "Drop-frame skips frames 00 and 01 at the start of each minute, except every tenth.",
    ),
  )
  tab = open_tab("/")
  change_rate(tab, rate)
  before = tab.stored(:unsent, "shoot")
  open_shot_dialog(tab, 2)
  for (field, text) in [("Title", "Cake"), ("Clip name", "B7"), ("Timecode", typed)] {
    tab.type(field, text)
  }

  tab.click("Save")
  expect tab.texts(css("dialog .alert")) == [reason] and tab.stored(:unsent, "shoot") == before
}

test "a timecode isn't saved at a rate that this tab hadn't heard of" {
  set_time_limit(120s)
  tab = open_tab("/")
  edit_shot(tab, 1, "Timecode", "")
  save_unheard(tab, other => change_rate(other, "24"))
  edit_shot(tab, 1, "Timecode", "10:00:00:24")
  expect last_toast(tab).starts_with("That wasn’t saved")
  expect rate_of(tab) == "24" and location(tab, 1) == "A001C001 | "
}

// The last three cells of a shot's rows in the sheet.
fn sheet_ends(tab: BrowserTab, number: Int) -> List<Text> {
  sheet_rows(tab, number).map(line => {
    cells = line.split(',').list()
    cells[cells.size - 3..].join(",")
  })
}

// Both the sheet and Shots have this shot's rows meeting at these timecodes.
fn expect_rows_meet(tab: BrowserTab, number: Int, points: [Text]) {
  pairs = List.filled_by(points.size - 1, i => [points[i], points[i + 1]])
  expect sheet_ends(tab, number) == pairs.map(pair => "A001C00{number},{pair.join(",")}")
  go_to(tab, "Shots")
  tab.click(css(".shot[aria-label^='Shot {number}']"))
  expect tab.texts(css(".stretch-table td:is(:nth-child(2), :nth-child(3))"))
    == pairs.flat_map(pair => pair)
}

test "the sheet and Shots give each stretch's in and out" {
  set_time_limit(120s)
  tab = open_tab("/")
  expect_rows_meet(tab, 1, [
    "10:00:00:00", "10:00:38:00", "10:00:56:00", "10:01:12:00", "10:01:35:00",
  ])
  expect last_download(tab).lines()[0].ends_with("Starred moments,Clip,Timecode in,Timecode out")
  edit_shot(tab, 3, "Timecode", "")
  expect sheet_ends(tab, 3) == List.filled(7, "A001C003,,")
}

test "at 23.976, the rows meet at whole frames, and the totals stay in seconds" {
  set_time_limit(120s)
  tab = open_tab("/")
  change_rate(tab, "23.976")
  edit_shot(tab, 1, "Timecode", "10000000")
  expect_rows_meet(tab, 1, [
    "10:00:00:00", "10:00:37:23", "10:00:55:23", "10:01:11:22", "10:01:34:21",
  ])
  expect tab.is_visible("0:54 of 1:35 cleared")
}

test "in drop-frame, the rows run on through midnight" {
  set_time_limit(120s)
  tab = open_tab("/")
  change_rate(tab, "29.97 drop-frame")
  edit_shot(tab, 2, "Timecode", "23:59:00:02")
  expect_rows_meet(tab, 2, [
    "23:59:00;02", "23:59:14;01", "00:00:35;29", "00:00:55;28", "00:01:02;01", "00:01:29;29",
  ])
}
