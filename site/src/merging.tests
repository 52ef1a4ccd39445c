// Merging someone who was logged twice.
import test_tabs { BrowserTab, css, open_tab, wait }
import ./helpers {
  add, ask_to_merge, back_up, cleared, exported, go_to, is_tapped_in, keep_out, last_toast, merge,
  newest_shot, open_backup, ranking, record, rolled_for, rows, sheet, start_shoot,
}

with test_tabs

fn board(tab: BrowserTab) -> List<Text> { tab.texts(css(".board .who strong")) }

// The rows of Releases that have these words.
fn releases(tab: BrowserTab, words: Str) -> List<Text> {
  go_to(tab, "Releases")
  found = rows(tab, ".releases").filter(row => row.contains(words))
  go_to(tab, "Log")
  found
}

// The newest shot's stretches, and whom each is waiting on.
fn stretches(tab: BrowserTab) -> List<Text> {
  go_to(tab, "Shots")
  rows(tab, ".stretch-table").map(row => {
    cells = row.split_text(" | ").list()

    // The timecodes, which come second and third, aren't there in every shot.
    "{cells[0]} {cells[cells.size - 4]} {cells[cells.size - 3]}".trim()
  })
}

fn question(tab: BrowserTab) -> List<Text> { tab.texts(css("dialog.confirm :is(h2, p)")) }

test "a man who was added twice is cleared by one release, and Undo brings both back" {
  tab = open_tab("/")
  add(tab, "Man in cap")
  for button in ["Walter seen", "Man in cap seen", "Roll"] { tab.click(button) }
  wait(19.5s)
  tab.click("Cut")
  record(tab, "Walter", "Signed")
  expect newest_shot(tab) == "0:00 of 0:20 cleared"
  before = back_up(tab)
  merge(tab, "Man in cap", "Walter")
  expect newest_shot(tab) == "0:20 of 0:20 cleared"
  expect releases(tab, "cap")
    == ["W Walter Gray cap, by the window | Signed | 2, 4 | 2:08 | 1:15 | "]
  expect is_tapped_in(tab, "Walter seen") and not board(tab).has("Man in cap")
  after = back_up(tab)

  tab.click("Undo")
  expect is_tapped_in(tab, "Man in cap seen") and not is_tapped_in(tab, "Walter seen")
  expect newest_shot(tab) == "0:00 of 0:20 cleared" and back_up(tab) == before
  tab.click("Redo")
  expect newest_shot(tab) == "0:20 of 0:20 cleared" and back_up(tab) == after
}

test "seconds that both had count once, even after a reload or on another device" {
  set_time_limit(120s)
  var tab = open_tab("/")
  merge(tab, "Henrik", "June")
  match each("at once", "reloaded", "from a backup") {
    "reloaded" => tab.reload()
    "from a backup" => {
      backup = back_up(tab)
      tab = open_tab("/", browser: "phone")
      open_backup(tab, backup)
    }
    else => {}
  }

  expect board(tab)
    == ["Marisol", "Walter", "Priya", "June", "Man with laptop", "Café radio", "Accordion"]
  expect releases(tab, "June")
    == ["J June Yellow coat, corner table | No release | 3 | 1:30 | 1:06 | "]
  expect stretches(tab) == [
    "0:00–0:10 Cleared",
    "0:10–1:24 Blocked June",
    "1:24–1:40 Blocked June and Café radio",
    "1:40–1:48 Blocked Café radio",
    "1:48–2:00 Cleared",
  ]
  go_to(tab, "Whom to ask")
  expect ranking(tab) == ["Walter +0:52", "June +0:38", "Priya +0:08", "Café +0:06"]
  lines = sheet(tab)
  expect lines.any(it => it.contains("June")) and not lines.any(it => it.contains("Henrik"))
}

test "a release under the other name counts, and the toast and the reel follow" {
  tab = open_tab("/")
  record(tab, "Henrik", "Signed")
  merge(tab, "Henrik", "June")
  expect tab.is_visible("Permission for June: Signed")
  expect newest_shot(tab) == "1:36 of 2:00 cleared"
  expect last_toast(tab)
    == "Henrik: Merged into June. Updated shot 3. Cleared footage goes from 1:58 to 3:12."
  events = exported(tab, "Download the reel (EDL)").lines().filter(it => it.contains("AA/V"))
  expect events[4..].map(it => it.words().list()[4..6].join(" to "))
    == ["10:12:30:10 to 10:13:54:10", "10:14:18:10 to 10:14:30:10"]
}

test "a merge reaches the shot that's rolling" {
  tab = rolled_for(0.5s)
  for button in ["June seen", "Henrik seen", "June seen"] {
    wait(2s)
    tab.click(button)
  }

  wait(3s)
  merge(tab, "Henrik", "June")
  expect tab.is_visible("Rolling · Shot 4") and is_tapped_in(tab, "June seen")
  wait(2s)
  tab.click("June seen")
  wait(8s)
  tab.click("Cut")
  expect stretches(tab) == ["0:00–0:02 Cleared", "0:02–0:12 Blocked June", "0:12–0:20 Cleared"]
}

fn choices(tab: BrowserTab, name: Str) -> List<Text> {
  tab.click("Edit {name}")
  var names = List<Text>()
  if tab.is_visible("Merge into…") {
    tab.click("Merge into…")
    names = tab.texts(css("dialog [role=menuitem]"))
    expect not names.is_empty()
    tab.press("escape")
  }

  tab.click("Cancel")
  names
}

test "only others of the same kind are offered" {
  tab = open_tab("/")
  add(tab, "Kitchen radio", button: "Add music")
  expect choices(tab, "Walter") == [
    "Marisol Owner, behind the counter",
    "Priya Barista, camera shy",
    "June Yellow coat, corner table",
    "Henrik Sitting with June",
    "Man with laptop Along the back wall",
  ]
  expect choices(tab, "Kitchen radio")
    == ["Café radio Speaker over the bar", "Accordion Busker outside"]
  start_shoot(tab, "Bakery")
  for button in ["Add person", "Add music"] { tab.click(button) }
  expect choices(tab, "Person 1").is_empty() and choices(tab, "Music 1").is_empty()
}

test "typing a name to find it among the others doesn't tap anyone in, or roll" {
  tab = open_tab("/")
  before = back_up(tab)
  for button in ["Edit Henrik", "Merge into…"] { tab.click(button) }
  for key in ["w", "c", "escape"] { tab.press(key) }
  tab.click("Cancel")
  expect back_up(tab) == before
}

test "music is merged only after a yes, and takes the description that it lacked" {
  tab = open_tab("/")
  add(tab, "Kitchen radio", button: "Add music")
  before = back_up(tab)
  ask_to_merge(tab, "Café radio", "Kitchen radio")
  expect question(tab) == [
    "Merge Café radio into Kitchen radio?",
    "Kitchen radio gets all of Café radio’s time in every shot, and Café radio is removed.",
  ]
  tab.click(css("dialog.confirm button", text: "Cancel"))
  tab.click("Cancel")
  expect back_up(tab) == before
  merge(tab, "Café radio", "Kitchen radio")
  expect board(tab)[6..] == ["Accordion", "Kitchen radio"]
  expect releases(tab, "radio")
    == ["Kr Kitchen radio Speaker over the bar | Not approved | 1, 3 |  | 0:47 | "]
}

test "a refusal outweighs a signature under either name, and the question says so" {
  tab = open_tab("/")
  keep_out(tab, "Marisol", "Shot 1: Opening up")
  if each(false, true) {
    ask_to_merge(tab, "Marisol", "Man with laptop")
    expect question(tab)[1].ends_with(
      "Marisol is marked “Signed” and Man with laptop “Declined”, so Man with laptop will be marked “Declined”. Man with laptop will be kept out of shot 1."
    )
  } else {
    ask_to_merge(tab, "Man with laptop", "Marisol")
  }

  tab.click("Merge")
  expect tab.texts(css(".board .is-declined")) == ["Declined · not shot 1"]
  expect cleared(tab) == ["0:00", "0:00", "0:22"]
}

test "music that's merged into approved music is cleared, but stays out of its shot" {
  tab = open_tab("/")
  keep_out(tab, "Café radio", "Shot 3: The corner table")
  ask_to_merge(tab, "Café radio", "Accordion")
  expect question(tab)[1]
    .ends_with("so Accordion will be marked “Approved”. Accordion will be kept out of shot 3.")
  tab.click("Merge")
  expect last_toast(tab)
    == "Café radio: Merged into Accordion. Updated shots 1 and 3. Cleared footage goes from 1:58 to 2:21."
  expect cleared(tab) == ["1:17", "0:42", "0:22"]
}

test "two limits and a signature come to Declined, in either order" {
  tab = open_tab("/")
  record(tab, "June", "Picture only")
  record(tab, "Henrik", "Signed")
  for name in each(["June", "Henrik"], ["Henrik", "June"]) { merge(tab, name, "Priya") }
  expect tab.is_visible("Permission for Priya: Declined")
  expect cleared(tab) == ["0:46", "0:42", "0:18"]
}

test "undoing a merge while the shot rolls on gives each their own seconds again" {
  tab = open_tab("/")
  for button in ["Walter seen", "Henrik seen", "Roll"] { tab.click(button) }
  wait(4.5s)
  tab.click("June seen")
  merge(tab, "Henrik", "June")
  wait(15s)
  for button in ["Undo", "Cut"] { tab.click(button) }
  expect stretches(tab) == ["0:00–0:04 Blocked Henrik", "0:04–0:20 Blocked June and Henrik"]
}
