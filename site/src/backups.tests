// What opening a backup keeps of the shoot that it replaces.
import test_tabs { BrowserTab, css, open_tab }
import ./helpers { back_up, cleared, keep_out, open_backup, record }

with test_tabs

fn rename(tab: BrowserTab, name: Str, new_name: Str) {
  tab.click("Edit {name}")
  tab.type("Name", new_name)
  tab.click("Save")
}

fn badges(tab: BrowserTab) -> List<Text> { tab.texts(css(".board .permission")) }

test "an older backup doesn't lift a withdrawal" {
  tab = open_tab("/")
  backup = back_up(tab)
  record(tab, "Marisol", "Withdrawn")
  open_backup(tab, backup)
  expect cleared(tab) == ["0:00", "0:00", "0:22"]
}

const people: List<Text> = ["Marisol", "Walter", "Priya", "June", "Henrik", "Man with laptop"]

const answers: List<Text> = [
  "No release", "Signed", "Voice only", "Picture only", "Declined", "Withdrawn",
]

// A row for each answer in the open shoot, and a column for each in the backup.
const outcomes: List<List<Text>> = [
  answers,
  answers,
  ["No release", "Voice only", "Voice only", "No release", "Declined", "Withdrawn"],
  ["No release", "Picture only", "No release", "Picture only", "Declined", "Withdrawn"],
  List.filled(6, "Declined"),
  List.filled(6, "Withdrawn"),
]

test "every answer in the open shoot meets every answer in a backup" {
  set_time_limit(120s)
  row = each(0..6)
  tab = open_tab("/")
  for column, name in people { record(tab, name, answers[column]) }
  keep_out(tab, "Café radio", "Shot 1: Opening up")
  backup = back_up(tab)
  for name in people { record(tab, name, answers[row]) }
  keep_out(tab, "Café radio", "Shot 1: Opening up")
  keep_out(tab, "Café radio", "Shot 3: The corner table")
  record(tab, "Accordion", "Declined")
  rename(tab, "Walter", "Wally")
  open_backup(tab, backup)
  expect badges(tab)[..6] == outcomes[row]
  expect badges(tab)[6..] == ["Not approved · 2 shots out", "Declined"]
}
