import test_tabs { BrowserTab, css, open_tab, wait }
import ../helpers { edit_shot, go_to, open_files, sync }

with test_tabs

fn warnings(tab: BrowserTab) -> List<Text> { tab.texts(css("main .overlaps li")) }

test "Shots and the dialog name the shots that overlap, unless their clip names differ" {
  set_time_limit(120s)
  tab = open_tab("/")
  edit_shot(tab, 3, "Timecode", "10:00:30:00")
  expect warnings(tab).is_empty()
  edit_shot(tab, 3, "Clip name", "")
  expect warnings(tab) == ["Shots 1 and 3 overlap."]
  edit_shot(tab, 2, "Timecode", "10:01:00:00")
  edit_shot(tab, 2, "Clip name", "a001c001")
  expect warnings(tab) == ["Shot 1 overlaps shots 2 and 3.", "Shots 2 and 3 overlap."]
  open_files(tab)
  expect tab.texts(css("dialog .overlaps li")) == warnings(tab)
}

test "a shot is warned of once it has rolled into another's timecodes" {
  set_time_limit(120s)
  tab = open_tab("/")
  sync(tab, "09:59:55:00")
  tab.click("Roll")
  go_to(tab, "Shots")
  wait(4.5s)
  expect warnings(tab).is_empty()
  wait(1s)
  expect warnings(tab) == ["Shots 1 and 4 overlap."]
}
