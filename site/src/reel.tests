// The edit list that "Export and back up" downloads.
import test_tabs { BrowserTab, css, open_tab, wait }
import ./documents { edit_list }
import ./helpers {
  change_rate, cleared, edit_shot, exported, open_files, record, save_unheard, sync,
}
import ./rules/examples { start, watched }
import ./rules/frames { Run }
import ./rules/shoot { Shoot }
import ./rules/smpte { Timecode }

const button = "Download the reel (EDL)"

const sample_reel = """
  TITLE: Last Day at Café Marisol
  FCM: NON-DROP FRAME

  001  AX       AA/V  C        10:00:00:00 10:00:38:00 01:00:00:00 01:00:38:00
  * FROM CLIP NAME: A001C001
  002  AX       AA/V  C        10:00:56:00 10:01:12:00 01:00:38:00 01:00:54:00
  * FROM CLIP NAME: A001C001
  003  AX       AA/V  C        10:05:00:00 10:05:14:00 01:00:54:00 01:01:08:00
  * FROM CLIP NAME: A001C002
  004  AX       AA/V  C        10:07:02:00 10:07:30:00 01:01:08:00 01:01:36:00
  * FROM CLIP NAME: A001C002
  005  AX       AA/V  C        10:12:30:10 10:12:40:10 01:01:36:00 01:01:46:00
  * FROM CLIP NAME: A001C003
  006  AX       AA/V  C        10:14:18:10 10:14:30:10 01:01:46:00 01:01:58:00
  * FROM CLIP NAME: A001C003

  """

// Each event's number and its four times.
fn events_in(reel: Str) -> List<Text> {
  reel.lines()
    .filter(it => it.contains("AA/V"))
    .map(it => it.replace("  AX       AA/V  C       ", ""))
}

fn events(tab: BrowserTab) -> List<Text> { events_in(exported(tab, button)) }

fn notices(tab: BrowserTab) -> List<Text> { tab.texts(css("dialog .left-out")) }

const nothing_to_give = "There’s no reel, as no finished shot with a timecode has a cleared frame."

test "the sample's reel is laid out as the editor needs" with test_tabs {
  tab = open_tab("/")
  open_files(tab)
  expect notices(tab).is_empty()
  tab.click(button)
  expect tab.downloads()[0].name == "Last Day at Café Marisol cleared.edl"
  expect tab.downloads()[0].text() == sample_reel
}

test "the reel has another tab's withdrawal, and names the shots that lack a timecode"
    with test_tabs {
  set_time_limit(120s)
  tab = open_tab("/")
  open_files(tab)
  if each(false, true) {
    record(open_tab("/"), "Marisol", "Withdrawn")
  } else {
    save_unheard(tab, other => record(other, "Marisol", "Withdrawn"))
  }

  for target in [button, "Close"] { tab.click(target) }
  expect events_in(tab.downloads()[0].text()) == [
    "001 10:12:30:10 10:12:40:10 01:00:00:00 01:00:10:00",
    "002 10:14:18:10 10:14:30:10 01:00:10:00 01:00:22:00",
  ]
  edit_shot(tab, 3, "Timecode", "")
  open_files(tab)
  expect notices(tab) == ["Left out for lack of a timecode: shot 3.", nothing_to_give]
  expect tab.is_disabled(button)
}

test "nothing is downloaded if the last cleared frame went in a change that wasn't heard"
    with test_tabs {
  tab = open_tab("/")
  open_files(tab)
  save_unheard(tab, other => change_rate(other, "24"))
  tab.click(button)
  expect tab.downloads().is_empty()
  expect notices(tab) == ["Left out for lack of a timecode: shots 1, 2, and 3.", nothing_to_give]
}

test "a drop-frame reel says so, and counts both sides in drop-frame" with test_tabs {
  set_time_limit(120s)
  tab = open_tab("/")
  change_rate(tab, "29.97 drop-frame")
  edit_shot(tab, 2, "Timecode", "23:59:00:02")
  reel = exported(tab, button)
  expect reel.lines()[1] == "FCM: DROP FRAME"
  expect events_in(reel) == [
    "001 23:59:00;02 23:59:14;01 01:00:00;00 01:00:13;29",
    "002 00:01:02;01 00:01:29;29 01:00:13;29 01:00:41;27",
  ]
}

test "a shot joins the reel at its Cut, and its unwatched span once that's confirmed"
    with test_tabs {
  set_time_limit(120s)
  tab = open_tab("/")
  tab.click("Walter seen")
  sync(tab, "11:00:00:00")
  wait(2s)
  tab.click("Roll")
  wait(9.5s)
  tab.hide()
  wait(1m)
  tab.show()
  expect exported(tab, button) == sample_reel
  wait(10s)
  tab.click("Cut")
  expect exported(tab, button)
    == sample_reel
      + "007  AX       AA/V  C        11:00:02:00 11:00:11:00 01:01:58:00 01:02:07:00\n"
      + "008  AX       AA/V  C        11:01:12:00 11:01:22:00 01:02:07:00 01:02:17:00\n"
  tab.click("Shot 4")
  tab.click("Confirm 0:09–1:10")
  expect events(tab)[6..] == ["007 11:00:02:00 11:01:22:00 01:01:58:00 01:03:18:00"]
}

test "shared frames are left out if either shot blocks them, and come twice if neither does"
    with test_tabs {
  set_time_limit(120s)
  tab = open_tab("/")
  edit_shot(tab, 3, "Timecode", "10:00:30:00")
  expect events(tab).size == 6
  edit_shot(tab, 3, "Clip name", "")
  expect events(tab) == [
    "001 10:00:00:00 10:00:38:00 01:00:00:00 01:00:38:00",
    "002 10:05:00:00 10:05:14:00 01:00:38:00 01:00:52:00",
    "003 10:07:02:00 10:07:30:00 01:00:52:00 01:01:20:00",
    "004 10:00:30:00 10:00:38:00 01:01:20:00 01:01:28:00",
    "005 10:02:18:00 10:02:30:00 01:01:28:00 01:01:40:00",
  ]
  expect cleared(tab) == ["0:54", "0:42", "0:22"]
}

test "a shot that's still rolling blocks shared frames, as far as it has got" with test_tabs {
  tab = open_tab("/")
  sync(tab, "10:00:10:00")
  tab.click("Roll")
  open_files(tab)
  wait(4.5s)
  tab.click(button)
  expect events_in(tab.downloads()[0].text())[..2] == [
    "001 10:00:00:00 10:00:10:00 01:00:00:00 01:00:10:00",
    "002 10:00:15:00 10:00:38:00 01:00:10:00 01:00:33:00",
  ]
}

fn one_shot(title: Str, clip: Str) -> Shoot {
  var shoot = Shoot(title)
  shoot.roll(start)
  shoot.cut(start + 1h, watched)
  shoot.locate_shot(1, clip, Timecode { hours: 23, minutes: 59 })
  shoot
}

test "events count on past 999, and one runs on through midnight" {
  runs = List.filled_by(1001, i => Run { from: i * 50 + 40, to: i * 50 + 65 })
  lines = edit_list(one_shot("Long", ""), [runs]).lines()
  expect lines[32] == "030  AX       AA/V  C        23:59:59:15 00:00:00:15 01:00:29:00 01:00:30:00"
  expect lines.last()
    == "1001  AX       AA/V  C        00:32:21:15 00:32:22:15 01:16:40:00 01:16:41:00"
}

test "a line break in a title or a clip name, from an edited backup, adds no event" {
  shoot = one_shot("A\n009  AX", "B\r\n010  AX\u{2028}C")
  lines = edit_list(shoot, [[Run { from: 0, to: 25 }]]).lines()
  expect lines.size == 5 and lines[0] == "TITLE: A 009  AX"
  expect lines[4] == "* FROM CLIP NAME: B  010  AX C"
}
