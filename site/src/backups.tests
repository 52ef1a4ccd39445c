// What opening a backup keeps of the shoot that it replaces.
import test_tabs { BrowserTab, css, open_tab }
import ./helpers {
  add, ask_to_merge, ask_to_open, back_up, badges, cleared, go_to, keep_out, merge, open_backup,
  record, rename, save_unheard, start_shoot,
}

with test_tabs

test "an older backup doesn't lift a withdrawal" {
  tab = open_tab("/")
  backup = back_up(tab)
  record(tab, "Marisol", "Withdrawn")
  open_backup(tab, backup)
  expect cleared(tab) == ["0:00", "0:00", "0:22"]
}

test "the question names a withdrawal through a rename, and the backup decides the rest" {
  tab = open_tab("/")
  backup = back_up(tab)
  rename(tab, "Marisol", "Marisol Vega")
  record(tab, "Marisol Vega", "Withdrawn")
  record(tab, "Walter", "Signed")
  expect ask_to_open(tab, backup) == ["Marisol (now Marisol Vega): Withdrawn instead of Signed"]
  tab.click("Open")
  expect tab.is_visible("Permission for Marisol: Withdrawn")
  expect tab.is_visible("Permission for Walter: No release")
  expect cleared(tab) == ["0:00", "0:00", "0:22"]
}

test "the question names a limit and a kept-out shot, but not a namesake in another shoot" {
  tab = open_tab("/")
  for name in ["Priya", "Walter"] { record(tab, name, "Signed") }
  backup = back_up(tab)
  record(tab, "Priya", "Voice only")
  keep_out(tab, "Walter", "Shot 2: The window seat")
  expect ask_to_open(tab, backup)
    == ["Walter: kept out of shot 2", "Priya: Voice only instead of Signed"]
  tab.click("Open")
  expect cleared(tab) == ["0:54", "0:42", "0:22"]

  phone = open_tab("/", browser: "phone")
  start_shoot(phone, "Bakery")
  for name in ["Ann", "Walter"] { add(phone, name) }
  record(phone, "Walter", "Withdrawn")
  expect ask_to_open(phone, backup).is_empty()
  phone.click("Open")
  expect cleared(phone) == ["1:12", "2:10", "0:22"]
}

test "what's recorded while the question is open counts, whether or not this tab hears of it" {
  tab = open_tab("/")
  expect ask_to_open(tab, back_up(tab)).is_empty()
  record(open_tab("/"), "Marisol", "Withdrawn")
  expect tab.texts(css(".differences li")) == ["Marisol: Withdrawn instead of Signed"]
  save_unheard(tab, other => record(other, "Priya", "Declined"))
  tab.click("Open")
  expect badges(tab)[..3] == ["Withdrawn", "No release", "Declined"]
}

test "two people who swap names keep their own answers" {
  tab = open_tab("/")
  start_shoot(tab, "Bakery")
  for name in ["Ann", "Bob"] { add(tab, name) }
  backup = back_up(tab)
  for (name, new_name) in [("Ann", "Cy"), ("Bob", "Ann"), ("Cy", "Bob")] {
    rename(tab, name, new_name)
  }

  record(tab, "Ann", "Declined")
  open_backup(tab, backup)
  expect badges(tab) == ["No release", "Declined"]
}

test "a namesake is someone else, in a shoot of the same title or after an Undo" {
  tab = open_tab("/")
  start_shoot(tab, "Bakery")
  add(tab, "Ann")
  backup = back_up(tab)
  if each(false, true) { tab.click("Undo") } else { start_shoot(tab, "Bakery") }
  add(tab, "Ann")
  record(tab, "Ann", "Declined")
  open_backup(tab, backup)
  expect badges(tab) == ["No release"]
}

test "being kept out of a shot that the backup lacks doesn't reach the next shot" {
  tab = open_tab("/")
  tab.click("Walter seen")
  backup = back_up(tab)
  for button in ["Roll", "Cut"] { tab.click(button) }
  keep_out(tab, "Marisol", "Shot 4")
  open_backup(tab, backup)
  expect tab.texts(css(".verdict")) == ["Cleared"]
}

test "a backup from before a merge brings both back, and lifts the merged one's refusal for neither" {
  tab = open_tab("/")
  for name in ["June", "Henrik"] { record(tab, name, "Signed") }
  backup = back_up(tab)
  merge(tab, "Henrik", "June")
  record(tab, "June", "Withdrawn")
  expect ask_to_open(tab, backup)
    == ["June: Withdrawn instead of Signed", "Henrik (now June): Withdrawn instead of Signed"]
  tab.click("Open")
  expect badges(tab)[3..5] == ["Withdrawn", "Withdrawn"] and cleared(tab)[2] == "0:22"
}

test "Voice only against a backup's Picture only is Declined, however often that's opened" {
  set_time_limit(120s)
  tab = open_tab("/")
  record(tab, "Priya", "Picture only")
  backup = back_up(tab)
  record(tab, "Priya", "Voice only")
  for _ in 0..2 {
    expect ask_to_open(tab, backup) == ["Priya: Declined instead of Picture only"]
    tab.click("Open")
    expect cleared(tab) == ["0:46", "0:42", "0:18"]
    go_to(tab, "Whom to ask")
    expect tab.texts(css(".lead h3")).map(it => it.cut(' ').0).sorted()
      == ["Café", "Henrik", "June", "Walter"]
    go_to(tab, "Log")
    tab.reload()
  }

  record(tab, "Priya", "Voice only")
  expect cleared(tab) == ["0:54", "0:42", "0:22"]
}

test "a backup from before two limits were merged lifts neither" {
  tab = open_tab("/")
  for name in ["June", "Henrik"] { record(tab, name, "Signed") }
  backup = back_up(tab)
  record(tab, "June", "Picture only")
  record(tab, "Henrik", "Voice only")
  ask_to_merge(tab, "Henrik", "June")
  expect tab.has_text(css("dialog.confirm"), "so June will be marked “Declined”.")
  tab.click("Merge")
  expect ask_to_open(tab, backup)
    == ["June: Declined instead of Signed", "Henrik (now June): Declined instead of Signed"]
  tab.click("Open")
  expect badges(tab)[3..5] == ["Declined", "Declined"] and cleared(tab)[2] == "0:22"
}

test "two people whom a backup has parted again don't share their later refusals" {
  tab = open_tab("/")
  backup = back_up(tab)
  merge(tab, "Henrik", "June")
  open_backup(tab, backup)
  record(tab, "Henrik", "Declined")
  open_backup(tab, each(backup, back_up(tab)))
  expect badges(tab)[3..5] == ["No release", "Declined"]
}

test "a backup from after a merge keeps what either has refused on this device" {
  (tab, phone) = (open_tab("/"), open_tab("/", browser: "phone"))
  record(tab, "June", "Signed")
  merge(tab, "June", "Henrik")
  record(phone, each("June", "Henrik"), "Withdrawn")
  expect ask_to_open(phone, back_up(tab)) == ["Henrik: Withdrawn instead of Signed"]
  phone.click("Open")
  expect phone.is_visible("Permission for Henrik: Withdrawn") and cleared(phone)[2] == "0:22"
}

const people: List<Text> = ["Marisol", "Walter", "Priya", "June", "Henrik", "Man with laptop"]

const answers: List<Text> = [
  "No release", "Signed", "Voice only", "Picture only", "Declined", "Withdrawn",
]

// A row for each answer in the open shoot, and a column for each in the backup.
const outcomes: List<List<Text>> = [
  answers,
  answers,
  ["No release", "Voice only", "Voice only", "Declined", "Declined", "Withdrawn"],
  ["No release", "Picture only", "Declined", "Picture only", "Declined", "Withdrawn"],
  List.filled(6, "Declined"),
  List.filled(6, "Withdrawn"),
]

test "every answer in the open shoot meets every answer in a backup" {
  set_time_limit(120s)
  row = each(0..6)
  tab = open_tab("/")
  for column, name in people { record(tab, name, answers[column]) }
  keep_out(tab, "Café radio", "Shot 1: Opening up")
  backup = back_up(tab)
  for name in people { record(tab, name, answers[row]) }
  keep_out(tab, "Café radio", "Shot 1: Opening up")
  keep_out(tab, "Café radio", "Shot 3: The corner table")
  record(tab, "Accordion", "Declined")
  rename(tab, "Walter", "Wally")
  open_backup(tab, backup)
  expect badges(tab)[..6] == outcomes[row]
  expect badges(tab)[6..] == ["Not approved · 2 shots out", "Declined"]
}
