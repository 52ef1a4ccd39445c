// Changes that are chosen in one tab, and made after another tab has saved.
import json
import test_tabs { BrowserTab, css, open_tab, role }
import ./helpers {
  add, ask_to_merge, cleared, go_to, last_toast, merge, open_saved, open_screen, record, rename,
  rows, save_unheard, start_shoot,
}
import ./documents { backup_text }
import ./rules/cast { Subject }
import ./rules/examples { mark, start, watched }
import ./rules/shoot { Shoot }

with test_tabs

// Bob has the id that Walter has in the sample, and both shoots have a shot 3.
fn film_bakery(tab: BrowserTab) {
  start_shoot(tab, "Bakery")
  for name in ["Ann", "Bob"] { add(tab, name) }
  tab.click("Bob seen")
  for _ in 0..6 { tab.press("c") }
}

test "a yes to deleting a shot doesn't delete one from another tab's new shoot" {
  tab = open_screen("Shots")
  tab.click("Delete shot")
  other = open_tab("/")
  film_bakery(other)
  tab.click("Delete")
  expect other.texts(css(".shot-line strong")) == ["Shot 1", "Shot 2", "Shot 3"]
}

test "a signature doesn't go to someone in a new shoot that this tab hadn't heard of" {
  tab = open_tab("/")
  save_unheard(tab, other => film_bakery(other))
  record(tab, "Walter", "Signed")
  expect tab.is_visible("Permission for Bob: No release")
}

test "a withdrawal is recorded, though this tab showed one that another had since lifted" {
  tab = open_tab("/")
  record(tab, "Marisol", "Withdrawn")
  save_unheard(tab, other => record(other, "Marisol", "Signed"))
  record(tab, "Marisol", "Withdrawn")
  tab.reload()
  expect cleared(tab) == ["0:00", "0:00", "0:22"]
}

test "a mark that two tabs correct doesn't become two marks" {
  (first, second) = (open_tab("/"), open_tab("/"))
  for tab in [first, second] {
    go_to(tab, "Shots")
    tab.click("Correct the log")
    tab.click("Edit June seen, 0:10–1:40")
  }

  for (tab, from) in [(first, "0:05"), (second, "0:12")] {
    tab.type("From", from)
    tab.click("Save")
  }

  expect rows(second, ".mark-table").filter(row => row.starts_with("June seen"))
    == ["June seen | 0:05–1:40 |  | "]
}

test "in a tab that couldn't save, Undo and Redo don't erase another tab's withdrawal" {
  (tab, other) = (open_tab("/"), open_tab("/"))
  tab.set_storage_full(true)
  for button in ["June seen", "June heard", "Undo"] { tab.click(button) }
  tab.set_storage_full(false)
  record(other, "Marisol", "Withdrawn")
  tab.click(each("Undo", "Redo"))
  other.reload()
  expect cleared(other) == ["0:00", "0:00", "0:22"]
  expect tab.has_text(css("main .alert"), "This browser isn’t saving the log.")
}

fn redescribe_walter(tab: BrowserTab) {
  tab.click("Edit Walter")
  tab.type("Description", "Gone to the bar")
  tab.click("Save")
}

test "a rename is refused if another tab has changed only that person's description" {
  tab = open_tab("/")
  tab.click("Edit Walter")
  redescribe_walter(open_tab("/"))
  tab.type("Name", "Wally")
  tab.click("Save")
  expect last_toast(tab).starts_with("That wasn’t saved")
  expect tab.texts(css(".board .who"))[1] == "Walter Gone to the bar"
}

test "a signature is refused once, if this tab hadn't heard of that person's new description" {
  tab = open_tab("/")
  save_unheard(tab, other => redescribe_walter(other))
  record(tab, "Walter", "Signed")
  expect last_toast(tab).starts_with("That wasn’t saved") and cleared(tab)[1] == "0:42"
  record(tab, "Walter", "Signed")
  expect cleared(tab)[1] == "2:10"
}

test "a merge is refused if another tab has renamed either one" {
  set_time_limit(120s)
  tab = open_tab("/")
  ask_to_merge(tab, "Henrik", "June")
  (name, new_name) = each(("June", "Joan"), ("Henrik", "Hank"))
  if each(false, true) {
    rename(open_tab("/"), name, new_name)
  } else {
    save_unheard(tab, other => rename(other, name, new_name))
  }

  tab.click("Merge")
  expect last_toast(tab).starts_with("That wasn’t saved")
  go_to(tab, "Shots")
  tab.click("Correct the log")
  expect rows(tab, ".mark-table").filter(row => row.contains(" seen"))
    == ["June seen | 0:10–1:40 |  | ", "Henrik seen | 0:22–1:32 |  | "].map(
      it => it.replace(name, new_name)
    )
}

test "a merge is refused if another tab has put a namesake in the place of either one" {
  tab = open_tab("/")
  tab.click("Add person")
  other = open_tab("/")
  other.click("Add person")
  (extra, kept) = each(("Person 1", "Person 2"), ("Person 2", "Person 1"))
  ask_to_merge(tab, extra, kept)
  for button in ["Undo", "Add person"] { other.click(button) }
  tab.click("Merge")
  expect last_toast(tab).starts_with("That wasn’t saved")
  expect tab.texts(css(".who strong"))[8..] == ["Person 1", "Person 2"]
}

test "if two tabs merge a pair in opposite ways, the second is refused" {
  (tab, other) = (open_tab("/"), open_tab("/"))
  ask_to_merge(tab, "Henrik", "June")
  merge(other, "June", "Henrik")
  tab.click("Merge")
  expect last_toast(tab).starts_with("That wasn’t saved")
  expect tab.is_visible("Edit Henrik") and not tab.is_visible("Edit June")
}

test "a merge keeps a withdrawal that another tab saved while the question was open" {
  tab = open_tab("/")
  record(tab, "Henrik", "Signed")
  ask_to_merge(tab, "Henrik", "June")
  save_unheard(tab, other => record(other, "Henrik", "Withdrawn"))
  tab.click("Merge")
  expect tab.is_visible("Permission for June: Withdrawn") and cleared(tab)[2] == "0:22"
}

// Any two of these use the same ids and shot numbers, for different people and footage.
fn shoot_at(place: Str, rolled: Moment) -> Shoot {
  var shoot = Shoot(place)
  for job in ["cook", "guest"] { shoot.add_subject(Subject { name: "{place} {job}" }) }
  shoot.roll(rolled - 1m)
  shoot.toggle(:seen(1), rolled - 50s)
  shoot.cut(rolled - 30s, watched)
  shoot.name_shot(1, place)
  shoot.roll(rolled)
  shoot.toggle(:star, rolled)
  shoot.identified()
}

// Every change to something that's already there. A dialog can stay open while another tab saves.
table Change    | is_in_dialog: Bool {
  sign          | false
  keep_out      | false
  tap           | false
  end_star      | false
  note_star     | false
  cut           | false
  start_shoot   | false
  rename_shoot  | true
  change_rate   | true
  open_backup   | true
  rename_person | true
  remove_person | true
  merge_person  | true
  shorten_shot  | true
  delete_shot   | true
  add_mark      | true
  move_mark     | true
  delete_mark   | true
}

// Takes every step of a change in the café's shoot. `meanwhile` runs before the one that makes it.
fn make(change: Change, tab: BrowserTab, meanwhile: fn()) {
  if change == :note_star {
    meanwhile()
    tab.type("★ What happened?", "!")
    tab.press("enter")
  } else {
    last_click = lead_up_to(change, tab)
    meanwhile()
    tab.click(last_click)
  }
}

fn lead_up_to(change: Change, tab: BrowserTab) -> Text {
  if change is :shorten_shot | :delete_shot | :add_mark | :move_mark | :delete_mark {
    go_to(tab, "Shots")
    tab.click("Shot 1: Café")
    tab.click("Correct the log")
  }

  if change == :open_backup {
    tab.add_file("old.json", "application/json", backup_text(Shoot("Old"), start, watched).bytes)
  }

  (clicks, typing, last_click) = steps_of(change)
  for target in clicks { tab.click(target) }
  if typing is some((field, text)) { tab.type(field, text) }
  last_click
}

fn steps_of(change: Change) -> (List<Text>, (Text, Text)?, Text) {
  (badge, edit_mark) = ("Permission for Café cook: No release", "Edit Café cook seen, 0:10–0:31")
  match change {
    :sign => ([badge], none, "Signed")
    :keep_out => ([badge], none, role(:menuitemcheckbox, "Shot 1: Café"))
    :tap => ([], none, "Café cook seen")
    :end_star => ([], none, "End star")
    :note_star => panic("a note is typed, and has no last click")
    :cut => ([], none, "Cut")
    :start_shoot => (["Shoot menu", "Start a new shoot…"], none, "Start")
    :rename_shoot => (["Shoot menu", "Rename this shoot…"], ("Title", "Day two"), "Save")
    :change_rate => (["Shoot menu", role(:menuitemradio, "24")], none, "Change")
    :open_backup =>
      (["Shoot menu", "Export and back up…"], (css("input[type=file]"), "old.json"), "Open")
    :rename_person => (["Edit Café cook"], ("Name", "Ann"), "Save")
    :remove_person => (["Edit Café guest"], none, "Remove")
    :merge_person =>
      (["Edit Café cook", "Merge into…", role(:menuitem, "Café guest")], none, "Merge")
    :shorten_shot => (["Edit shot"], ("Ends at", "0:20"), "Save")
    :delete_shot => (["Delete shot"], none, "Delete")
    :add_mark => (["Add a missed mark"], none, "Save")
    :move_mark => ([edit_mark], ("From", "0:05"), "Save")
    :delete_mark => ([edit_mark], none, "Delete")
  }
}

fn saved_in(tab: BrowserTab) -> Shoot { json.decode<Shoot>(tab.stored(:unsent, "shoot") else "") }

test "a change that was chosen in one shoot is never made to another, and the page says so" {
  set_time_limit(120s)
  change = each(Change.all)
  is_heard = change.is_in_dialog and each(true, false)
  tab = open_saved(json.encode(shoot_at("Café", Clock.now() - 9s)))
  bakery = shoot_at("Bakery", Clock.now() - 5s)
  make(change, tab, () => tab.store(:unsent, "shoot", json.encode(bakery), is_heard: is_heard))
  expect saved_in(tab) == bakery
  expect last_toast(tab).starts_with("That wasn’t saved")
}

test "a change is still made after another tab has changed something else" {
  set_time_limit(120s)
  change = each(Change.all)
  var shoot = shoot_at("Café", Clock.now() - 9s)
  tab = open_saved(json.encode(shoot))
  shoot.set_permission(2, :withdrawn)
  make(change, tab, () => tab.store(:unsent, "shoot", json.encode(shoot), is_heard: false))

  // The backup would lose that withdrawal, so it's named first.
  if change == :open_backup {
    expect saved_in(tab) == shoot and tab.texts(css(".losses li")) == ["Café guest: Withdrawn"]
    tab.click("Open")
  }

  expect saved_in(tab) != shoot
  tab.press("escape")
  tab.click("Undo")
  expect saved_in(tab) == shoot
}
