import test_tabs { css, open_tab }
import ../helpers { go_to, open_screen, record, rows }

with test_tabs

test "the register has everyone's permission, shots and time" {
  tab = open_screen("Releases")
  record(tab, "Henrik", "Picture only")
  expect rows(tab, ".releases") == [
    "M Marisol Owner, behind the counter | Signed | 1, 2 | 2:55 | 1:15 | ",
    "W Walter Gray cap, by the window | No release | 2 | 1:48 | 1:15 | ",
    "P Priya Barista, camera shy | Voice only | 1, 3 | 0:18 | 0:26 | ",
    "J June Yellow coat, corner table | No release | 3 | 1:30 | 0:36 | ",
    "H Henrik Sitting with June | Picture only | 3 | 1:10 | 0:34 | ",
    "Ml Man with laptop Along the back wall | Declined | 2 | 0:20 |  | ",
    "Cr Café radio Speaker over the bar | Not approved | 1, 3 |  | 0:47 | ",
    "A Accordion Busker outside | Approved | 2 |  | 0:30 | ",
  ]
  tab.type("Find someone", "yellow")
  expect tab.texts(css(".name strong")) == ["June"]
}

test "a new name shows everywhere, and a canceled or blank one is dropped" {
  tab = open_screen("Releases")
  tab.click("Edit Walter")
  tab.type("Name", "Wally")
  tab.click("Cancel")
  tab.click("Edit Walter")
  expect tab.value("Name") == "Walter"
  tab.type("Name", " ")
  tab.type("Description", "Gone to the bar")
  tab.click("Save")
  tab.click("Edit Walter")
  tab.type("Name", "Walter Okafor")
  tab.press("enter")
  go_to(tab, "Log")
  expect tab.is_visible("Blocked by Walter Okafor") and tab.is_visible("Gone to the bar")
}

test "someone can be removed only if they aren't in the log" {
  tab = open_tab("/")
  tab.click("Edit Man with laptop")
  expect tab.is_disabled("Remove")
  tab.press("escape")
  tab.click("Add person")
  expect tab.is_visible("Person 1")
  tab.click("Edit Person 1")
  tab.click("Remove")
  expect not tab.is_visible("Person 1")
}

test "someone who's only in the rolling shot can't be removed" {
  tab = open_tab("/")
  tab.click("Add person")
  tab.click("Roll")
  for _ in 0..2 { tab.click("Person 1 heard") }
  tab.click("Edit Person 1")
  expect tab.is_disabled("Remove")
}
