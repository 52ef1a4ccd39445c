import test_tabs { css, open_tab, wait }
import ../helpers { bars, go_to, keep_out, last_toast, monitor, open_screen, ranking, record }

with test_tabs

test "people are ranked by starred footage, with what they'd free alone and together" {
  tab = open_screen("Whom to ask")
  expect ranking(tab) == ["Walter +0:52", "Priya +0:08", "June +0:06", "Café +0:06", "Henrik +0:00"]
  expect tab.texts(css(".request")) == [
    "Ask for a release. That frees 1:28 in all.",
    "Ask to add picture. That frees 0:18 in all.",
    "Ask for a release. That frees 0:12 in all.",
    "Get it approved. That frees 0:31 in all.",
    "Ask for a release. That frees nothing by itself.",
  ]
  expect tab.texts(css(".share"))
    == ["+0:32 starred together with Henrik", "+0:32 starred together with June"]
  expect tab.is_visible("Left off the list, as the answer was no: Man with laptop.")
}

test "one of a pair signing moves the other up, and a refusal leaves the list" {
  tab = open_screen("Whom to ask")
  record(tab, "June", "Signed")
  record(tab, "Walter", "Declined")
  expect ranking(tab) == ["Henrik +0:32", "Priya +0:08", "Café +0:06"]
  expect tab.texts(css(".headline")) == ["0:52 of 2:34 starred is cleared"]
  for name in ["Henrik", "Priya"] { record(tab, name, "Signed") }
  record(tab, "Café radio", "Approved")
  expect tab.is_visible("Nobody is left to ask. What’s still blocked was refused.")
}

test "a signature that frees nothing moves its partner up, and a limited release stays listed" {
  tab = open_screen("Whom to ask")
  record(tab, "Henrik", "Signed")
  expect last_toast(tab) == "Henrik: Signed. Updated shot 3. Cleared footage stays at 1:58."
  record(tab, "Walter", "Picture only")
  expect ranking(tab) == ["Walter +0:52", "June +0:38", "Priya +0:08", "Café +0:06"]
  expect tab.texts(css(".request"))[0] == "Ask to add voice. That frees 1:06 in all."
}

test "each starred moment says how much of it is cleared" {
  tab = open_screen("Whom to ask")
  expect tab.texts(css(".standing")) == [
    "All 0:22 cleared",
    "0:02 of 0:10 cleared. Blocked by Priya",
    "0:00 of 0:56 cleared. Blocked by Walter and Man with laptop",
    "All 0:14 cleared",
    "0:00 of 0:38 cleared. Blocked by June and Henrik",
    "0:08 of 0:14 cleared. Blocked by Café radio",
  ]
  tab.click(css(".highlight", showing: "The empty chair"))
  expect monitor(tab) == "2:06 | Marisol | Accordion | Cleared"
}

test "pointing at someone shows what they'd free" {
  tab = open_screen("Whom to ask")
  expect tab.is_visible("With Walter, it would be 1:38.")
  expect bars(tab, ".progress .bar") == ["0+30 Cleared", "30+34 Would be freed"]
  tab.hover(css(".lead", showing: "Yellow coat"))
  expect tab.is_visible("With June, it would be 0:52.")
  expect bars(tab, ".highlight .bar:has(.freed)")
    == ["0+16 Blocked by June", "16+84 Blocked by June and Henrik"]
  expect tab.count(css(".highlight .freed")) == 1
}

test "the shot that's rolling already counts" {
  tab = open_tab("/")
  tab.click("Roll")
  tab.click("Star this")
  go_to(tab, "Whom to ask")
  wait(9.5s)
  expect ranking(tab)[0] == "Walter +1:02"
  tab.click("Back to the shot that’s rolling")
  expect tab.is_visible("Cut")
}

test "a shot that someone is kept out of isn't shown as theirs to free" {
  tab = open_screen("Whom to ask")
  tab.hover(css(".lead", showing: "Speaker over the bar"))
  expect tab.count(css(".highlight .freed")) == 1
  keep_out(tab, "Café radio", "Shot 3: The corner table")
  tab.hover(css(".lead", showing: "Speaker over the bar"))
  expect tab.is_visible("With Café radio, it would be 0:46.")
  expect tab.count(css(".highlight .freed")) == 0
}
