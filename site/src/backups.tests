// What opening a backup keeps of the shoot that it replaces.
import test_tabs { BrowserTab, css, open_tab }
import ./helpers {
  add, ask_to_merge, ask_to_open, back_up, cleared, go_to, is_tapped_in, keep_out, merge,
  open_backup, open_saved, record, rename, save_unheard, start_shoot,
}

with test_tabs

fn badges(tab: BrowserTab) -> List<Text> { tab.texts(css(".board .permission")) }

test "an older backup doesn't lift a withdrawal" {
  tab = open_tab("/")
  backup = back_up(tab)
  record(tab, "Marisol", "Withdrawn")
  open_backup(tab, backup)
  expect cleared(tab) == ["0:00", "0:00", "0:22"]
}

test "the question names a withdrawal through a rename, and the backup decides the rest" {
  tab = open_tab("/")
  backup = back_up(tab)
  rename(tab, "Marisol", "Marisol Vega")
  record(tab, "Marisol Vega", "Withdrawn")
  record(tab, "Walter", "Signed")
  expect ask_to_open(tab, backup) == ["Marisol (now Marisol Vega): Withdrawn instead of Signed"]
  tab.click("Open")
  expect tab.is_visible("Permission for Marisol: Withdrawn")
  expect tab.is_visible("Permission for Walter: No release")
  expect cleared(tab) == ["0:00", "0:00", "0:22"]
}

test "the question names a limit and a kept-out shot, but not a namesake in another shoot" {
  tab = open_tab("/")
  for name in ["Priya", "Walter"] { record(tab, name, "Signed") }
  backup = back_up(tab)
  record(tab, "Priya", "Voice only")
  keep_out(tab, "Walter", "Shot 2: The window seat")
  expect ask_to_open(tab, backup)
    == ["Walter: kept out of shot 2", "Priya: Voice only instead of Signed"]
  tab.click("Open")
  expect cleared(tab) == ["0:54", "0:42", "0:22"]

  phone = open_tab("/", browser: "phone")
  start_shoot(phone, "Bakery")
  for name in ["Ann", "Walter"] { add(phone, name) }
  record(phone, "Walter", "Withdrawn")
  expect ask_to_open(phone, backup).is_empty()
  phone.click("Open")
  expect cleared(phone) == ["1:12", "2:10", "0:22"]
}

test "what's recorded while the question is open counts, whether or not this tab hears of it" {
  tab = open_tab("/")
  expect ask_to_open(tab, back_up(tab)).is_empty()
  record(open_tab("/"), "Marisol", "Withdrawn")
  expect tab.texts(css(".differences li")) == ["Marisol: Withdrawn instead of Signed"]
  save_unheard(tab, other => record(other, "Priya", "Declined"))
  tab.click("Open")
  expect badges(tab)[..3] == ["Withdrawn", "No release", "Declined"]
}

test "two people who swap names keep their own answers" {
  tab = open_tab("/")
  start_shoot(tab, "Bakery")
  for name in ["Ann", "Bob"] { add(tab, name) }
  backup = back_up(tab)
  for (name, new_name) in [("Ann", "Cy"), ("Bob", "Ann"), ("Cy", "Bob")] {
    rename(tab, name, new_name)
  }

  record(tab, "Ann", "Declined")
  open_backup(tab, backup)
  expect badges(tab) == ["No release", "Declined"]
}

test "a namesake is someone else, in a shoot of the same title or after an Undo" {
  tab = open_tab("/")
  start_shoot(tab, "Bakery")
  add(tab, "Ann")
  backup = back_up(tab)
  if each(false, true) { tab.click("Undo") } else { start_shoot(tab, "Bakery") }
  add(tab, "Ann")
  record(tab, "Ann", "Declined")
  open_backup(tab, backup)
  expect badges(tab) == ["No release"]
}

test "being kept out of a shot that the backup lacks doesn't reach the next shot" {
  tab = open_tab("/")
  tab.click("Walter seen")
  backup = back_up(tab)
  for button in ["Roll", "Cut"] { tab.click(button) }
  keep_out(tab, "Marisol", "Shot 4")
  open_backup(tab, backup)
  expect tab.texts(css(".verdict")) == ["Cleared"]
}

test "a backup from before a merge brings both back, and lifts the merged one's refusal for neither" {
  tab = open_tab("/")
  for name in ["June", "Henrik"] { record(tab, name, "Signed") }
  backup = back_up(tab)
  merge(tab, "Henrik", "June")
  record(tab, "June", "Withdrawn")
  expect ask_to_open(tab, backup)
    == ["June: Withdrawn instead of Signed", "Henrik (now June): Withdrawn instead of Signed"]
  tab.click("Open")
  expect badges(tab)[3..5] == ["Withdrawn", "Withdrawn"] and cleared(tab)[2] == "0:22"
}

test "Voice only against a backup's Picture only is Declined, however often that's opened" {
  set_time_limit(120s)
  tab = open_tab("/")
  record(tab, "Priya", "Picture only")
  backup = back_up(tab)
  record(tab, "Priya", "Voice only")
  for _ in 0..2 {
    expect ask_to_open(tab, backup) == ["Priya: Declined instead of Picture only"]
    tab.click("Open")
    expect cleared(tab) == ["0:46", "0:42", "0:18"]
    go_to(tab, "Whom to ask")
    expect tab.texts(css(".lead h3")).map(it => it.cut(' ').0).sorted()
      == ["Café", "Henrik", "June", "Walter"]
    go_to(tab, "Log")
    tab.reload()
  }

  record(tab, "Priya", "Voice only")
  expect cleared(tab) == ["0:54", "0:42", "0:22"]
}

test "a backup from before two limits were merged lifts neither" {
  tab = open_tab("/")
  for name in ["June", "Henrik"] { record(tab, name, "Signed") }
  backup = back_up(tab)
  record(tab, "June", "Picture only")
  record(tab, "Henrik", "Voice only")
  ask_to_merge(tab, "Henrik", "June")
  expect tab.has_text(css("dialog.confirm"), "so June will be marked “Declined”.")
  tab.click("Merge")
  expect ask_to_open(tab, backup)
    == ["June: Declined instead of Signed", "Henrik (now June): Declined instead of Signed"]
  tab.click("Open")
  expect badges(tab)[3..5] == ["Declined", "Declined"] and cleared(tab)[2] == "0:22"
}

test "two people whom a backup has parted again don't share their later refusals" {
  tab = open_tab("/")
  backup = back_up(tab)
  merge(tab, "Henrik", "June")
  open_backup(tab, backup)
  record(tab, "Henrik", "Declined")
  open_backup(tab, each(backup, back_up(tab)))
  expect badges(tab)[3..5] == ["No release", "Declined"]
}

test "a backup from after a merge keeps what either has refused on this device" {
  (tab, phone) = (open_tab("/"), open_tab("/", browser: "phone"))
  record(tab, "June", "Signed")
  merge(tab, "June", "Henrik")
  record(phone, each("June", "Henrik"), "Withdrawn")
  expect ask_to_open(phone, back_up(tab)) == ["Henrik: Withdrawn instead of Signed"]
  phone.click("Open")
  expect phone.is_visible("Permission for Henrik: Withdrawn") and cleared(phone)[2] == "0:22"
}

// This is how a shoot was written before there were identities or unwatched spans.
const old_shoot = `{"title":"Bakery","is_sample":false,"cast":[`
  + `[1,{"name":"Ann","kind":"person","description":"","permission":"full","withheld_shots":[]}],`
  + `[2,{"name":"Banjo","kind":"music","description":"","permission":"full","withheld_shots":[]}]],`
  + `"shots":[{"number":1,"title":"","length":60,"marks":[{"track":{"seen":1},"from":0,"to":20,"note":""}]}],`
  + `"recording":{"number":2,"length":1,"closed":[],"open":[],"open_star_note":""},"next_id":3}`

const old_backup = `{"who_is_in_shot":` + old_shoot + `}`

test "an old backup goes by kind and name" {
  tab = open_tab("/")
  for name in ["Banjo", "ann"] {
    add(tab, name)
    record(tab, name, "Withdrawn")
  }

  open_backup(tab, old_backup)
  expect badges(tab) == ["Withdrawn", "Approved"] and cleared(tab) == ["0:40"]
}

test "someone in an old save stays the same through a rename, on each device that has it" {
  (tab, phone) = (open_saved(old_shoot), open_saved(old_shoot, browser: "phone"))
  expect cleared(tab) == ["1:00"]
  backup = back_up(tab)
  for it in [tab, phone] {
    rename(it, "Ann", "Annie")
    record(it, "Annie", "Withdrawn")
    it.reload()
    open_backup(it, backup)
    expect badges(it) == ["Withdrawn", "Approved"]
  }
}

test "namesakes in two old saves are told apart by a new backup" {
  tab = open_saved(old_shoot.replace("Bakery", "Harbor"))
  record(tab, "Ann", "Withdrawn")
  open_backup(tab, back_up(open_saved(old_shoot, browser: "phone")))
  expect badges(tab) == ["Signed", "Approved"]
}

test "someone who was matched by name is still known to a newer backup" {
  tab = open_saved(old_shoot.replace("Bakery", "Bakery, renamed"))
  newer = back_up(tab)
  open_backup(tab, old_backup)
  record(tab, "Ann", "Withdrawn")
  open_backup(tab, newer)
  expect badges(tab) == ["Withdrawn", "Approved"]
}

test "a stranger's mark in an old save goes to nobody else, and doesn't spoil its backup" {
  tab = open_saved(old_shoot.replace(`{"seen":1}`, `{"seen":3}`))
  add(tab, "Bob")
  record(tab, "Bob", "Signed")
  expect cleared(tab) == ["0:40"] and tab.is_visible("Permission for Someone unknown: No release")
  phone = open_tab("/", browser: "phone")
  open_backup(phone, back_up(tab))
  expect cleared(phone) == ["0:40"]
}

test "an old save whose next shot already has a length doesn't spoil its backup" {
  tab = open_saved(
    old_shoot.replace(
      `"length":1,"closed":[],"open":[]`,
      `"length":7200,"closed":[],"open":[[{"seen":1},90]]`,
    )
  )
  phone = open_tab("/", browser: "phone")
  open_backup(phone, back_up(tab))
  for button in ["Roll", "Cut"] { phone.click(button) }
  expect cleared(phone) == ["1:00", "0:01"] and is_tapped_in(phone, "Ann seen")
}

const people: List<Text> = ["Marisol", "Walter", "Priya", "June", "Henrik", "Man with laptop"]

const answers: List<Text> = [
  "No release", "Signed", "Voice only", "Picture only", "Declined", "Withdrawn",
]

// A row for each answer in the open shoot, and a column for each in the backup.
const outcomes: List<List<Text>> = [
  answers,
  answers,
  ["No release", "Voice only", "Voice only", "Declined", "Declined", "Withdrawn"],
  ["No release", "Picture only", "Declined", "Picture only", "Declined", "Withdrawn"],
  List.filled(6, "Declined"),
  List.filled(6, "Withdrawn"),
]

test "every answer in the open shoot meets every answer in a backup" {
  set_time_limit(120s)
  row = each(0..6)
  tab = open_tab("/")
  for column, name in people { record(tab, name, answers[column]) }
  keep_out(tab, "Café radio", "Shot 1: Opening up")
  backup = back_up(tab)
  for name in people { record(tab, name, answers[row]) }
  keep_out(tab, "Café radio", "Shot 1: Opening up")
  keep_out(tab, "Café radio", "Shot 3: The corner table")
  record(tab, "Accordion", "Declined")
  rename(tab, "Walter", "Wally")
  open_backup(tab, backup)
  expect badges(tab)[..6] == outcomes[row]
  expect badges(tab)[6..] == ["Not approved · 2 shots out", "Declined"]
}
