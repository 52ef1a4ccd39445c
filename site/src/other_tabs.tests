// Changes that are chosen in one tab, and made after another tab has saved.
import test_tabs { BrowserTab, css, open_tab }
import ./helpers { cleared, go_to, open_screen, record, rows, save_unheard, start_shoot }

with test_tabs

// Bob has the id that Walter has in the sample, and both shoots have a shot 3.
fn film_bakery(tab: BrowserTab) {
  start_shoot(tab, "Bakery")
  for name in ["Ann", "Bob"] {
    tab.type("Name to add", name)
    tab.click("Add person")
  }

  tab.click("Bob seen")
  for _ in 0..6 { tab.press("c") }
}

test "a yes to deleting a shot doesn't delete one from another tab's new shoot" {
  tab = open_screen("Shots")
  tab.click("Delete shot")
  other = open_tab("/")
  film_bakery(other)
  tab.click("Delete")
  expect other.texts(css(".shot-line strong")) == ["Shot 1", "Shot 2", "Shot 3"]
}

test "a signature doesn't go to someone in a new shoot that this tab hadn't heard of" {
  tab = open_tab("/")
  save_unheard(tab, other => film_bakery(other))
  record(tab, "Walter", "Signed")
  expect tab.is_visible("Permission for Bob: No release")
}

test "a withdrawal is recorded, though this tab showed one that another had since lifted" {
  tab = open_tab("/")
  record(tab, "Marisol", "Withdrawn")
  save_unheard(tab, other => record(other, "Marisol", "Signed"))
  record(tab, "Marisol", "Withdrawn")
  tab.reload()
  expect cleared(tab) == ["0:00", "0:00", "0:22"]
}

test "a mark that two tabs correct doesn't become two marks" {
  (first, second) = (open_tab("/"), open_tab("/"))
  for tab in [first, second] {
    go_to(tab, "Shots")
    tab.click("Correct the log")
    tab.click("Edit June seen, 0:10–1:40")
  }

  for (tab, from) in [(first, "0:05"), (second, "0:12")] {
    tab.type("From", from)
    tab.click("Save")
  }

  expect rows(second, ".mark-table").filter(row => row.starts_with("June seen"))
    == ["June seen | 0:05–1:40 |  | "]
}
