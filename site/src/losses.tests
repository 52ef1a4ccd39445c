// A refusal that opening a backup will lose is named first.
import json
import test_tabs { BrowserTab, css, open_tab, wait }
import ./helpers {
  add, ask_to_open, back_up, cleared, keep_out, merge, record, rename, save_unheard, start_shoot,
}
import ./documents { backup_text }
import ./rules/cast { Permission, Subject }
import ./rules/examples { start, watched }
import ./rules/shoot { Shoot }
import ./wording { permission_label }

with test_tabs

fn lost(tab: BrowserTab) -> List<Text> { tab.texts(css(".losses li")) }

test "the question names a limit that becomes No release, and someone whom the backup lacks" {
  tab = open_tab("/")
  backup = back_up(tab)
  add(tab, "Ann")
  record(tab, "Ann", "Withdrawn")
  record(tab, "Walter", "Voice only")
  before = tab.stored(:unsent, "shoot")
  expect ask_to_open(tab, backup).is_empty()
  expect lost(tab) == ["Walter: Voice only", "Ann: Withdrawn"]
  expect tab.is_visible("These refusals will be lost:")
  for button in ["Cancel", "Close"] { tab.click(button) }
  expect tab.stored(:unsent, "shoot") == before
  _ = ask_to_open(tab, backup)
  tab.click("Open")
  expect not tab.is_visible("Edit Ann") and tab.is_visible("Permission for Walter: No release")
  expect cleared(tab) == ["0:54", "0:42", "0:22"]
}

test "the question tells a kept-out shot that stays from one that the backup lacks" {
  tab = open_tab("/")
  backup = back_up(tab)
  tab.click("Roll")
  wait(9.5s)
  if each(true, false) { tab.click("Cut") }
  for shot in ["Shot 1: Opening up", "Shot 4"] { keep_out(tab, "Marisol", shot) }
  expect ask_to_open(tab, backup) == ["Marisol: kept out of shot 1"]
  expect lost(tab) == ["Marisol: being kept out of shot 4"]
  tab.click("Open")
  expect cleared(tab) == ["0:00", "0:42", "0:22"]
}

test "another shoot's backup loses every refusal, but none is named in the untouched sample" {
  (tab, phone) = (open_tab("/"), open_tab("/", browser: "phone"))
  start_shoot(phone, "Bakery")
  expect ask_to_open(tab, back_up(phone)).is_empty() and lost(tab).is_empty()
  expect not tab.is_visible("These refusals will be lost:")
  other = open_tab("/")
  record(other, "Café radio", "Declined")
  for shot in ["Shot 3: The corner table", "Shot 1: Opening up"] { keep_out(other, "Priya", shot) }
  expect lost(tab) == [
    "Priya: Voice only, and being kept out of shots 1 and 3",
    "Man with laptop: Declined",
    "Café radio: Declined",
  ]
}

test "someone who was renamed or merged since the backup is named both ways" {
  tab = open_tab("/")
  record(tab, "June", "Signed")
  backup = back_up(tab)
  merge(tab, "Henrik", "June")
  rename(tab, "Walter", "Wally")
  for name in ["Wally", "June"] { record(tab, name, "Picture only") }
  expect ask_to_open(tab, backup) == ["June: Picture only instead of Signed"]
  expect lost(tab) == ["Walter (now Wally): Picture only", "Henrik (now June): Picture only"]
}

test "a refusal that this tab hadn't heard of is named before Open can lose it" {
  tab = open_tab("/")
  _ = ask_to_open(tab, back_up(tab))
  save_unheard(tab, other => record(other, "Walter", "Voice only"))
  before = tab.stored(:unsent, "shoot")
  tab.click("Open")
  expect lost(tab) == ["Walter: Voice only"] and tab.stored(:unsent, "shoot") == before
  expect tab.has_text(css("dialog .alert"), "Another tab has changed what will be lost.")
  tab.click("Open")
  expect tab.is_visible("Permission for Walter: No release")
}

type OneOfFour = Int where 1 <= it <= 4

// What one device knows of someone.
data Entry { is_there: Bool, permission: Permission, kept_out_of: OneOfFour }
data Device { entries: (Entry, Entry, Entry), shot_count: OneOfFour, is_merged: Bool }

// Ann, Bob and Cy are the same people on every device, and Bob may have been merged into Ann.
fn shoot_on(device: Device) -> Shoot {
  var shoot = Shoot("Bakery")
  for _ in 0..device.shot_count {
    shoot.roll(start)
    shoot.cut(start, watched)
  }

  (ann, bob, cy) = device.entries
  for (name, entry) in [("Ann", ann), ("Bob", bob), ("Cy", cy)] {
    id = shoot.add_subject(Subject { name, permission: entry.permission, identities: [name] })
    if entry.kept_out_of <= device.shot_count { shoot.set_withheld(id, entry.kept_out_of, true) }
    if not entry.is_there { shoot.remove_subject(id) }
  }

  if device.is_merged { shoot.merge(2, 1) }
  shoot
}

fn says_no_to_as_much(now: Permission, was: Permission) -> Bool {
  was is :not_asked | :full or now == was or now.is_refusal
}

test "each refusal is kept, or else is named as lost" (here: Device, backed_up: Device) {
  set_time_limit(120s)
  (tab, before) = (open_tab("/"), shoot_on(here))
  tab.store(:unsent, "shoot", json.encode(before))
  _ = ask_to_open(tab, backup_text(shoot_on(backed_up), start, watched))
  lines = lost(tab)
  tab.click("Open")
  after = json.decode<Shoot>(tab.stored(:unsent, "shoot") else "")
  for _, was in before.cast {
    said =
      lines.filter(it => it.starts_with("{was.name}:") or it.contains("(now {was.name})")).join(" ")
    heirs = after.cast.values().filter(it => it.identities.any(id => was.identities.has(id)))
    answers = if heirs.is_empty() {
      List.filled(1, Permission.not_asked)
    } else {
      heirs.map(it => it.permission)
    }

    expect said.contains(permission_label(:person, was.permission))
      == not answers.all(now => says_no_to_as_much(now, was.permission))
    for number in 1..=4 {
      is_kept = not heirs.is_empty() and heirs.all(it => it.withheld_shots.has(number))
      expect said.contains("{number}") == (was.withheld_shots.has(number) and not is_kept)
    }
  }
}
