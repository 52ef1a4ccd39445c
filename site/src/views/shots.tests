import test_tabs { css }
import ../helpers { bars, edit_shot, go_to, left_of, monitor, open_screen, rows }

with test_tabs

test "each shot says how much of it is cleared" {
  tab = open_screen("Shots")
  expect tab.texts(css(".shot-line small"))
    == ["0:54 of 1:35 cleared", "0:42 of 2:30 cleared", "0:22 of 2:00 cleared"]
  expect tab.is_visible("1:58 of 6:05 cleared in all")
}

test "a shot's clip name is shown with its title, if it has one" {
  tab = open_screen("Shots")
  expect tab.texts(css(".shot .clip-name")) == ["A001C001", "A001C002", "A001C003"]
  expect tab.texts(css("article header .clip-name")) == ["A001C003"]
  edit_shot(tab, 2, "Clip name", "B7")
  edit_shot(tab, 3, "Clip name", "")
  expect tab.texts(css(".clip-name")) == ["A001C001", "B7"]
}

test "a long clip name fits a phone" {
  tab = open_screen("Shots")
  tab.resize(340, 700)
  edit_shot(tab, 3, "Clip name", "A001C003".repeat(20))
  expect not tab.overflows_horizontally(css("html"))
  expect not tab.overflows_horizontally(css(".shot-list"))
}

test "a shot's stretches are listed with whom they're waiting on" {
  tab = open_screen("Shots")
  tab.click("Shot 2: The window seat")
  expect rows(tab, ".stretch-table") == [
    "0:00–0:14 | 10:05:00:00 | 10:05:14:00 | Cleared |  | 0:14 | ",
    "0:14–1:36 | 10:05:14:00 | 10:06:36:00 | Blocked | Walter | 1:22 | ★ 0:52",
    "1:36–1:56 | 10:06:36:00 | 10:06:56:00 | Blocked | Walter and Man with laptop | 0:20 | ★ 0:04",
    "1:56–2:02 | 10:06:56:00 | 10:07:02:00 | Blocked | Walter | 0:06 | ",
    "2:02–2:30 | 10:07:02:00 | 10:07:30:00 | Cleared |  | 0:28 | ★ 0:14",
  ]
}

test "the timeline draws each stretch and mark at its time" {
  tab = open_screen("Shots")
  tab.click("Shot 1: Opening up")
  expect bars(tab, ".timeline .stretches") == [
    "0+40 0:00–0:38 Cleared",
    "40+19 0:38–0:56 Blocked by Priya",
    "59+17 0:56–1:12 Cleared",
    "76+24 1:12–1:35 Blocked by Café radio",
  ]
  expect tab.count(css(".timeline .stretches .blocked[aria-label*=Blocked]")) == 2
  expect tab.texts(css(".lane-name"))
    == ["Footage", "Starred", "Marisol", "Marisol", "Priya", "Priya", "Café radio"]

  // Priya's release covers her voice, and not her picture.
  expect bars(tab, ".marks:has(.blocked[aria-label*=Priya])") == ["40+19 0:38–0:56 Priya seen"]
  expect bars(tab, ".marks:has(.permitted[aria-label*=Priya])") == ["32+15 0:30–0:44 Priya heard"]
}

test "the monitor shows who was there at the playhead, right up to a mark's edges" {
  tab = open_screen("Shots")
  tab.click("Shot 1: Opening up")
  tab.type("Playhead", "37")
  expect monitor(tab) == "0:37 | Marisol | Marisol, Priya | Cleared"
  tab.type("Playhead", "38")
  expect monitor(tab) == "0:38 | Marisol, Priya | Marisol, Priya | Blocked by Priya"
  expect tab.texts(css(".in-picture .lacks-permission")) == ["Priya"]
  expect tab.count(css(".in-sound .lacks-permission")) == 0
  tab.type("Playhead", "94")
  expect monitor(tab) == "1:34 | Marisol | Café radio | Blocked by Café radio"
  expect tab.texts(css(".in-sound .lacks-permission")) == ["Café radio"]
}

test "a shot can be renamed and shortened, but not lengthened" {
  tab = open_screen("Shots")
  tab.click("Edit shot")
  tab.type("Title", "Cake")
  tab.type("Ends at", "2:01")
  tab.click("Save")
  expect tab.is_visible("Write a time from 0:01 to 2:00.")
  tab.type("Ends at", "0:20")
  tab.click("Save")
  expect tab.texts(css("article h2")) == ["Shot 3: Cake"]
  expect rows(tab, ".stretch-table") == [
    "0:00–0:10 | 10:12:30:10 | 10:12:40:10 | Cleared |  | 0:10 | ",
    "0:10–0:20 | 10:12:40:10 | 10:12:50:10 | Blocked | June | 0:10 | ★ 0:04",
  ]
}

test "renaming or deleting an earlier shot changes nothing else" {
  tab = open_screen("Shots")
  edit_shot(tab, 1, "Title", "Dawn")
  tab.click("Shot 2: The window seat")
  tab.click("Delete shot")
  tab.click("Delete")
  expect tab.texts(css(".shot-line strong")) == ["Shot 1: Dawn", "Shot 3: The corner table"]
  expect tab.texts(css(".shot-line small")) == ["0:54 of 1:35 cleared", "0:22 of 2:00 cleared"]
}

test "the playhead stays inside a shot that's been shortened" {
  tab = open_screen("Shots")
  tab.type("Playhead", "110")
  edit_shot(tab, 3, "Ends at", "0:12")
  expect monitor(tab) == "0:11 | June |  | Blocked by June"
}

test "a shot is deleted only after a yes, and its number isn't used again" {
  tab = open_screen("Shots")
  tab.click("Delete shot")
  tab.click("Cancel")
  expect tab.count(css(".shot")) == 3
  tab.click("Delete shot")
  tab.click("Delete")
  expect tab.texts(css("article h2")) == ["Shot 2: The window seat"]
  go_to(tab, "Log")
  expect tab.is_visible("Standby · Shot 4")
}

test "the playhead follows the pointer, against a true ruler" {
  tab = open_screen("Shots")
  expect tab.texts(css(".ruler span")) == ["0:00", "0:30", "1:00", "1:30"]
  expect left_of(tab, ".ruler span:last-child") == "75"
  box = tab.bounding_box(css(".timeline .stretches"))
  tab.point_at("Playhead", 10.0, 40.0)
  tab.pointer_down()
  tab.point_at("Playhead", box.width * 90.5 / 120.0, 60.0)
  tab.pointer_up()
  expect tab.texts(css(".clock")) == ["1:30"] and left_of(tab, ".playhead") == "75"
}
