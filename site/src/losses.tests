// A refusal that opening a backup will lose is named first.
import test_tabs { BrowserTab, css, open_tab, wait }
import ./helpers {
  add, ask_to_open, back_up, cleared, keep_out, merge, record, rename, save_unheard, start_shoot,
}

with test_tabs

fn lost(tab: BrowserTab) -> List<Text> { tab.texts(css(".losses li")) }

test "the question names a limit that becomes No release, and someone whom the backup lacks" {
  tab = open_tab("/")
  backup = back_up(tab)
  add(tab, "Ann")
  record(tab, "Ann", "Withdrawn")
  record(tab, "Walter", "Voice only")
  before = tab.stored(:unsent, "shoot")
  expect ask_to_open(tab, backup).is_empty()
  expect lost(tab) == ["Walter: Voice only", "Ann: Withdrawn"]
  expect tab.is_visible("These refusals will be lost:")
  for button in ["Cancel", "Close"] { tab.click(button) }
  expect tab.stored(:unsent, "shoot") == before
  _ = ask_to_open(tab, backup)
  tab.click("Open")
  expect not tab.is_visible("Edit Ann") and tab.is_visible("Permission for Walter: No release")
  expect cleared(tab) == ["0:54", "0:42", "0:22"]
}

test "the question tells a kept-out shot that stays from one that the backup lacks" {
  tab = open_tab("/")
  backup = back_up(tab)
  tab.click("Roll")
  wait(9.5s)
  if each(true, false) { tab.click("Cut") }
  for shot in ["Shot 1: Opening up", "Shot 4"] { keep_out(tab, "Marisol", shot) }
  expect ask_to_open(tab, backup) == ["Marisol: kept out of shot 1"]
  expect lost(tab) == ["Marisol: being kept out of shot 4"]
  tab.click("Open")
  expect cleared(tab) == ["0:00", "0:42", "0:22"]
}

test "another shoot's backup loses every refusal, but none is named in the untouched sample" {
  (tab, phone) = (open_tab("/"), open_tab("/", browser: "phone"))
  start_shoot(phone, "Bakery")
  expect ask_to_open(tab, back_up(phone)).is_empty() and lost(tab).is_empty()
  expect not tab.is_visible("These refusals will be lost:")
  other = open_tab("/")
  record(other, "Café radio", "Declined")
  for shot in ["Shot 3: The corner table", "Shot 1: Opening up"] { keep_out(other, "Priya", shot) }
  expect lost(tab) == [
    "Priya: Voice only, and being kept out of shots 1 and 3",
    "Man with laptop: Declined",
    "Café radio: Declined",
  ]
}

test "someone who was renamed or merged since the backup is named both ways" {
  tab = open_tab("/")
  record(tab, "June", "Signed")
  backup = back_up(tab)
  merge(tab, "Henrik", "June")
  rename(tab, "Walter", "Wally")
  for name in ["Wally", "June"] { record(tab, name, "Picture only") }
  expect ask_to_open(tab, backup) == ["June: Picture only instead of Signed"]
  expect lost(tab) == ["Walter (now Wally): Picture only", "Henrik (now June): Picture only"]
}

test "a refusal that this tab hadn't heard of is named before Open can lose it" {
  tab = open_tab("/")
  _ = ask_to_open(tab, back_up(tab))
  save_unheard(tab, other => record(other, "Walter", "Voice only"))
  before = tab.stored(:unsent, "shoot")
  tab.click("Open")
  expect lost(tab) == ["Walter: Voice only"] and tab.stored(:unsent, "shoot") == before
  expect tab.has_text(css("dialog .alert"), "Another tab has recorded more that will be lost.")
  tab.click("Open")
  expect tab.is_visible("Permission for Walter: No release")
}
