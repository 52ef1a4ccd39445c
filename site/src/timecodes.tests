// Each shot's clip name and timecode, and the shoot's frame rate.
import test_tabs { css, open_tab }
import ./helpers { back_up, choose, cleared, edit_shot, location, open_backup, open_files }

with test_tabs

const sample_locations: List<Text> = [
  "A001C001 | 10:00:00:00",
  "A001C002 | 10:05:00:00",
  "A001C003 | 10:12:30:10",
]

test "the sample's shots have clip names and timecodes, and a new shot has neither" {
  tab = open_tab("/")
  for button in ["Roll", "Cut"] { tab.click(button) }
  expect [1, 2, 3].map(number => location(tab, number)) == sample_locations
  expect location(tab, 4) == " | "
}

test "a clip name and a timecode outlast shortening, a reload and a backup, and can be emptied" {
  tab = open_tab("/")
  edit_shot(tab, 2, "Clip name", " B7 ")
  edit_shot(tab, 2, "Timecode", "09;08;07;06")
  edit_shot(tab, 2, "Ends at", "0:20")
  tab.reload()
  phone = open_tab("/", browser: "phone")
  open_backup(phone, back_up(tab))
  for it in [tab, phone] { expect location(it, 2) == "B7 | 09:08:07:06" }
  edit_shot(tab, 2, "Timecode", " ")
  expect location(tab, 2) == "B7 | "
  edit_shot(tab, 2, "Clip name", "")
  expect location(tab, 2) == " | " and location(tab, 1) == sample_locations[0]
}

test "a backup with a timecode that doesn't exist at its rate is refused as damaged" {
  tab = open_tab("/")
  sound = back_up(tab)
  backup = each(
    sound.replace(`"frames":10`, `"frames":25`),
    sound.replace(`"frames":10`, `"frames":-1`),
    sound.replace(`"hours":10`, `"hours":24`),
    sound.replace(`"minutes":12`, `"minutes":60`),
    sound.replace(`"frames":10`, `"frames":24`).replace("fps_25", "fps_24"),
    sound.replace("fps_25", "fps_29_97_drop"),
    sound.replace("fps_25", "fps_50"),
  )
  open_files(tab)
  choose(tab, backup)
  expect tab.has_text(css("dialog .alert"), "it’s damaged. Nothing was changed.")
  tab.click("Close")
  expect tab.is_disabled("Undo") and back_up(tab) == sound
}
