// Making a backup and opening one. Those that older versions made are in older_saves.tests.
import json
import test_tabs { BrowserTab, css, open_tab, wait }
import ./documents { backup_text }
import ./helpers {
  add, ask_to_merge, ask_to_open, back_up, badges, choose, cleared, go_to, keep_out, last_download,
  merge, open_backup, open_files, record, rename, save_unheard, start_shoot,
}
import ./rules/cast { Permission, Subject }
import ./rules/examples { start, watched }
import ./rules/shoot { Shoot }
import ./wording { permission_label }

with test_tabs

// ---- Which files open ----

test "a backup opens on another device, with the rolling shot cut where it had got to" {
  tab = open_tab("/")
  record(tab, "Walter", "Signed")
  tab.click("Roll")
  wait(6.5s)
  backup = back_up(tab)
  tab.close()
  wait(1h)

  phone = open_tab("/", browser: "phone")
  start_shoot(phone, "Other")
  _ = ask_to_open(phone, backup)
  phone.click("Cancel")
  expect phone.texts(css("h1")) == ["Other"]
  choose(phone, backup)
  phone.click("Open")
  expect cleared(phone) == ["0:54", "2:10", "0:22", "0:07"] and phone.is_visible("Roll")
  expect phone.count(css("dialog")) == 0
}

test "a file that isn't a backup, or is damaged, changes nothing" {
  tab = open_tab("/")
  open_files(tab)
  choose(
    tab,
    each(
      "Dear diary",
      `{}`,
      `{"who_is_in_shot":{"shots":[{"number":1,"length":5}]}}`,
      `{"who_is_in_shot":{"recording":{"number":2},"shots":[{"number":1,"length":5,"marks":[{"track":"star","from":2,"to":9}]}]}}`,
      `{"who_is_in_shot":{"recording":{"number":3},"shots":[{"number":2,"length":5},{"number":1,"length":5}]}}`,
      `{"who_is_in_shot":{"next_id":2,"cast":[[1,{"name":"Radio","kind":"music","permission":"voice_only"}]]}}`,
    ),
  )
  expect tab.has_text(css("dialog .alert"), "Nothing was changed.")
  tab.click("Close")
  expect tab.is_disabled("Undo")
}

test "a backup with a rolling shot, or with a mark for a stranger, is refused" {
  (intact, damaged) = each(
    (`"recording":{`, `"recording":{"started":"2027-03-01T07:00:00Z",`),
    (`{"seen":6}`, `{"seen":9}`),
    (`[{"heard":3},0]`, `[{"heard":9},0]`),
    (`"length":1,`, `"length":7200,`),
  )
  tab = open_tab("/")
  backup = back_up(tab).replace(intact, damaged)
  open_files(tab)
  choose(tab, backup)
  expect tab.has_text(css("dialog .alert"), "it’s damaged. Nothing was changed.")
  tab.click("Close")
  expect tab.is_disabled("Undo") and cleared(tab) == ["0:54", "0:42", "0:22"]
}

test "a backup with a timecode that doesn't exist at its rate is refused as damaged" {
  tab = open_tab("/")
  intact = back_up(tab)
  backup = each(
    intact.replace(`"frames":10`, `"frames":25`),
    intact.replace(`"frames":10`, `"frames":-1`),
    intact.replace(`"hours":10`, `"hours":24`),
    intact.replace(`"minutes":12`, `"minutes":60`),
    intact.replace(`"frames":10`, `"frames":24`).replace("fps_25", "fps_24"),
    intact.replace("fps_25", "fps_29_97_drop"),
    intact.replace("fps_25", "fps_50"),
  )
  open_files(tab)
  choose(tab, backup)
  expect tab.has_text(css("dialog .alert"), "it’s damaged. Nothing was changed.")
  tab.click("Close")
  expect tab.is_disabled("Undo") and back_up(tab) == intact
}

// ---- The offer of a backup, before the shoot is replaced ----

test "a new shoot offers a backup of the sample once a shot is logged in it" {
  tab = open_tab("/")
  tab.click("Start your own shoot")
  expect not tab.is_visible("Download a backup")
  for button in ["Cancel", "Roll", "Cut", "Start your own shoot", "Download a backup", "Start"] {
    tab.click(button)
  }

  open_backup(tab, last_download(tab))
  expect cleared(tab).size == 4
}

type Work = nothing | undone | tap | shot | permission | kept_out | person | own_shoot

fn do_work(work: Work, tab: BrowserTab) {
  match work {
    :nothing => {}
    :undone => for button in ["June seen", "Undo"] { tab.click(button) }
    :tap => tab.click("June seen")
    :shot => for button in ["Roll", "Cut"] { tab.click(button) }
    :permission => record(tab, "June", "Signed")
    :kept_out => keep_out(tab, "June", "Shot 3: The corner table")
    :person => tab.click("Add person")
    :own_shoot => start_shoot(tab, "Bakery")
  }
}

test "both questions offer a backup of any work at all, even if this tab hadn't heard of it" {
  set_time_limit(120s)
  (work, tab) = (each(Work.all), open_tab("/"))
  sample = back_up(tab)
  if each(false, true) {
    do_work(work, tab)
  } else {
    save_unheard(tab, other => do_work(work, other))
  }

  if each(false, true) {
    for button in ["Shoot menu", "Start a new shoot…"] { tab.click(button) }
  } else {
    _ = ask_to_open(tab, sample)
  }

  offer = css("dialog form button", text: "Download a backup")
  if work is :nothing | :undone {
    expect not tab.is_visible(offer)
    return
  }

  tab.click(offer)
  offered = last_download(tab)
  tab.reload()
  expect offered == back_up(tab) and offered != sample
}

// ---- The refusals that are kept ----

test "an older backup doesn't lift a withdrawal" {
  tab = open_tab("/")
  backup = back_up(tab)
  record(tab, "Marisol", "Withdrawn")
  open_backup(tab, backup)
  expect cleared(tab) == ["0:00", "0:00", "0:22"]
}

test "the question names a withdrawal through a rename, and the backup decides the rest" {
  tab = open_tab("/")
  backup = back_up(tab)
  rename(tab, "Marisol", "Marisol Vega")
  record(tab, "Marisol Vega", "Withdrawn")
  record(tab, "Walter", "Signed")
  expect ask_to_open(tab, backup) == ["Marisol (now Marisol Vega): Withdrawn instead of Signed"]
  tab.click("Open")
  expect tab.is_visible("Permission for Marisol: Withdrawn")
  expect tab.is_visible("Permission for Walter: No release")
  expect cleared(tab) == ["0:00", "0:00", "0:22"]
}

test "the question names a limit and a kept-out shot, but not a namesake in another shoot" {
  tab = open_tab("/")
  for name in ["Priya", "Walter"] { record(tab, name, "Signed") }
  backup = back_up(tab)
  record(tab, "Priya", "Voice only")
  keep_out(tab, "Walter", "Shot 2: The window seat")
  expect ask_to_open(tab, backup)
    == ["Walter: kept out of shot 2", "Priya: Voice only instead of Signed"]
  tab.click("Open")
  expect cleared(tab) == ["0:54", "0:42", "0:22"]

  phone = open_tab("/", browser: "phone")
  start_shoot(phone, "Bakery")
  for name in ["Ann", "Walter"] { add(phone, name) }
  record(phone, "Walter", "Withdrawn")
  expect ask_to_open(phone, backup).is_empty()
  phone.click("Open")
  expect cleared(phone) == ["1:12", "2:10", "0:22"]
}

test "what's recorded while the question is open counts, whether or not this tab hears of it" {
  tab = open_tab("/")
  expect ask_to_open(tab, back_up(tab)).is_empty()
  record(open_tab("/"), "Marisol", "Withdrawn")
  expect tab.texts(css(".differences li")) == ["Marisol: Withdrawn instead of Signed"]
  save_unheard(tab, other => record(other, "Priya", "Declined"))
  tab.click("Open")
  expect badges(tab)[..3] == ["Withdrawn", "No release", "Declined"]
}

test "two people who swap names keep their own answers" {
  tab = open_tab("/")
  start_shoot(tab, "Bakery")
  for name in ["Ann", "Bob"] { add(tab, name) }
  backup = back_up(tab)
  for (name, new_name) in [("Ann", "Cy"), ("Bob", "Ann"), ("Cy", "Bob")] {
    rename(tab, name, new_name)
  }

  record(tab, "Ann", "Declined")
  open_backup(tab, backup)
  expect badges(tab) == ["No release", "Declined"]
}

test "a namesake is someone else, in a shoot of the same title or after an Undo" {
  tab = open_tab("/")
  start_shoot(tab, "Bakery")
  add(tab, "Ann")
  backup = back_up(tab)
  if each(false, true) { tab.click("Undo") } else { start_shoot(tab, "Bakery") }
  add(tab, "Ann")
  record(tab, "Ann", "Declined")
  open_backup(tab, backup)
  expect badges(tab) == ["No release"]
}

test "being kept out of a shot that the backup lacks doesn't reach the next shot" {
  tab = open_tab("/")
  tab.click("Walter seen")
  backup = back_up(tab)
  for button in ["Roll", "Cut"] { tab.click(button) }
  keep_out(tab, "Marisol", "Shot 4")
  open_backup(tab, backup)
  expect tab.texts(css(".verdict")) == ["Cleared"]
}

test "a backup from before a merge brings both back, and lifts the merged one's refusal for neither" {
  tab = open_tab("/")
  for name in ["June", "Henrik"] { record(tab, name, "Signed") }
  backup = back_up(tab)
  merge(tab, "Henrik", "June")
  record(tab, "June", "Withdrawn")
  expect ask_to_open(tab, backup)
    == ["June: Withdrawn instead of Signed", "Henrik (now June): Withdrawn instead of Signed"]
  tab.click("Open")
  expect badges(tab)[3..5] == ["Withdrawn", "Withdrawn"] and cleared(tab)[2] == "0:22"
}

test "Voice only against a backup's Picture only is Declined, however often that's opened" {
  set_time_limit(120s)
  tab = open_tab("/")
  record(tab, "Priya", "Picture only")
  backup = back_up(tab)
  record(tab, "Priya", "Voice only")
  for _ in 0..2 {
    expect ask_to_open(tab, backup) == ["Priya: Declined instead of Picture only"]
    tab.click("Open")
    expect cleared(tab) == ["0:46", "0:42", "0:18"]
    go_to(tab, "Whom to ask")
    expect tab.texts(css(".lead h3")).map(it => it.cut(' ').0).sorted()
      == ["Café", "Henrik", "June", "Walter"]
    go_to(tab, "Log")
    tab.reload()
  }

  record(tab, "Priya", "Voice only")
  expect cleared(tab) == ["0:54", "0:42", "0:22"]
}

test "a backup from before two limits were merged lifts neither" {
  tab = open_tab("/")
  for name in ["June", "Henrik"] { record(tab, name, "Signed") }
  backup = back_up(tab)
  record(tab, "June", "Picture only")
  record(tab, "Henrik", "Voice only")
  ask_to_merge(tab, "Henrik", "June")
  expect tab.has_text(css("dialog.confirm"), "so June will be marked “Declined”.")
  tab.click("Merge")
  expect ask_to_open(tab, backup)
    == ["June: Declined instead of Signed", "Henrik (now June): Declined instead of Signed"]
  tab.click("Open")
  expect badges(tab)[3..5] == ["Declined", "Declined"] and cleared(tab)[2] == "0:22"
}

test "two people whom a backup has parted again don't share their later refusals" {
  tab = open_tab("/")
  backup = back_up(tab)
  merge(tab, "Henrik", "June")
  open_backup(tab, backup)
  record(tab, "Henrik", "Declined")
  open_backup(tab, each(backup, back_up(tab)))
  expect badges(tab)[3..5] == ["No release", "Declined"]
}

test "a backup from after a merge keeps what either has refused on this device" {
  (tab, phone) = (open_tab("/"), open_tab("/", browser: "phone"))
  record(tab, "June", "Signed")
  merge(tab, "June", "Henrik")
  record(phone, each("June", "Henrik"), "Withdrawn")
  expect ask_to_open(phone, back_up(tab)) == ["Henrik: Withdrawn instead of Signed"]
  phone.click("Open")
  expect phone.is_visible("Permission for Henrik: Withdrawn") and cleared(phone)[2] == "0:22"
}

const people: List<Text> = ["Marisol", "Walter", "Priya", "June", "Henrik", "Man with laptop"]

const answers: List<Text> = [
  "No release", "Signed", "Voice only", "Picture only", "Declined", "Withdrawn",
]

// A row for each answer in the open shoot, and a column for each in the backup.
const outcomes: List<List<Text>> = [
  answers,
  answers,
  ["No release", "Voice only", "Voice only", "Declined", "Declined", "Withdrawn"],
  ["No release", "Picture only", "Declined", "Picture only", "Declined", "Withdrawn"],
  List.filled(6, "Declined"),
  List.filled(6, "Withdrawn"),
]

test "every answer in the open shoot meets every answer in a backup" {
  set_time_limit(120s)
  row = each(0..6)
  tab = open_tab("/")
  for column, name in people { record(tab, name, answers[column]) }
  keep_out(tab, "Café radio", "Shot 1: Opening up")
  backup = back_up(tab)
  for name in people { record(tab, name, answers[row]) }
  keep_out(tab, "Café radio", "Shot 1: Opening up")
  keep_out(tab, "Café radio", "Shot 3: The corner table")
  record(tab, "Accordion", "Declined")
  rename(tab, "Walter", "Wally")
  open_backup(tab, backup)
  expect badges(tab)[..6] == outcomes[row]
  expect badges(tab)[6..] == ["Not approved · 2 shots out", "Declined"]
}

// ---- The refusals that are lost, which are named first ----

fn lost(tab: BrowserTab) -> List<Text> { tab.texts(css(".losses li")) }

test "the question names a limit that becomes No release, and someone whom the backup lacks" {
  tab = open_tab("/")
  backup = back_up(tab)
  add(tab, "Ann")
  record(tab, "Ann", "Withdrawn")
  record(tab, "Walter", "Voice only")
  before = tab.stored(:unsent, "shoot")
  expect ask_to_open(tab, backup).is_empty()
  expect lost(tab) == ["Walter: Voice only", "Ann: Withdrawn"]
  expect tab.is_visible("These refusals will be lost:")
  for button in ["Cancel", "Close"] { tab.click(button) }
  expect tab.stored(:unsent, "shoot") == before
  _ = ask_to_open(tab, backup)
  tab.click("Open")
  expect not tab.is_visible("Edit Ann") and tab.is_visible("Permission for Walter: No release")
  expect cleared(tab) == ["0:54", "0:42", "0:22"]
}

test "the question tells a kept-out shot that stays from one that the backup lacks" {
  tab = open_tab("/")
  backup = back_up(tab)
  tab.click("Roll")
  wait(9.5s)
  if each(true, false) { tab.click("Cut") }
  for shot in ["Shot 1: Opening up", "Shot 4"] { keep_out(tab, "Marisol", shot) }
  expect ask_to_open(tab, backup) == ["Marisol: kept out of shot 1"]
  expect lost(tab) == ["Marisol: being kept out of shot 4"]
  tab.click("Open")
  expect cleared(tab) == ["0:00", "0:42", "0:22"]
}

test "another shoot's backup loses every refusal, but none is named in the untouched sample" {
  (tab, phone) = (open_tab("/"), open_tab("/", browser: "phone"))
  start_shoot(phone, "Bakery")
  expect ask_to_open(tab, back_up(phone)).is_empty() and lost(tab).is_empty()
  expect not tab.is_visible("These refusals will be lost:")
  other = open_tab("/")
  record(other, "Café radio", "Declined")
  for shot in ["Shot 3: The corner table", "Shot 1: Opening up"] { keep_out(other, "Priya", shot) }
  expect lost(tab) == [
    "Priya: Voice only, and being kept out of shots 1 and 3",
    "Man with laptop: Declined",
    "Café radio: Declined",
  ]
}

test "someone who was renamed or merged since the backup is named both ways" {
  tab = open_tab("/")
  record(tab, "June", "Signed")
  backup = back_up(tab)
  merge(tab, "Henrik", "June")
  rename(tab, "Walter", "Wally")
  for name in ["Wally", "June"] { record(tab, name, "Picture only") }
  expect ask_to_open(tab, backup) == ["June: Picture only instead of Signed"]
  expect lost(tab) == ["Walter (now Wally): Picture only", "Henrik (now June): Picture only"]
}

test "the question has music that's lost, and all that's kept for someone who was renamed" {
  tab = open_tab("/")
  record(tab, "Priya", "Signed")
  backup = back_up(tab)
  rename(tab, "Priya", "Pri")
  record(tab, "Pri", "Voice only")
  for shot in ["Shot 3: The corner table", "Shot 1: Opening up"] { keep_out(tab, "Pri", shot) }
  add(tab, "Jukebox", button: "Add music")
  record(tab, "Jukebox", "Withdrawn")
  expect ask_to_open(tab, backup)
    == ["Priya (now Pri): Voice only instead of Signed, and kept out of shots 1 and 3"]
  expect lost(tab) == ["Jukebox: Withdrawn"]
  tab.click("Open")
  expect tab.is_visible("Edit Priya") and not tab.is_visible("Edit Jukebox")
  expect cleared(tab) == ["0:46", "0:42", "0:18"]
}

test "Undo brings back the refusals that a backup lost, and a later backup keeps them" {
  set_time_limit(120s)
  tab = open_tab("/")
  first = back_up(tab)
  add(tab, "Ann")
  for name in ["Ann", "Walter"] { record(tab, name, "Signed") }
  second = back_up(tab)
  record(tab, "Ann", "Withdrawn")
  record(tab, "Walter", "Voice only")
  open_backup(tab, first)
  tab.click("Undo")
  expect tab.is_visible("Permission for Ann: Withdrawn")
  expect tab.is_visible("Permission for Walter: Voice only")
  expect ask_to_open(tab, second)
    == ["Walter: Voice only instead of Signed", "Ann: Withdrawn instead of Signed"]
  expect lost(tab).is_empty()
  tab.click("Open")
  expect cleared(tab) == ["0:54", "0:42", "0:22"]
}

test "a refusal that this tab hadn't heard of is named before Open can lose it" {
  tab = open_tab("/")
  _ = ask_to_open(tab, back_up(tab))
  save_unheard(tab, other => record(other, "Walter", "Voice only"))
  before = tab.stored(:unsent, "shoot")
  tab.click("Open")
  expect lost(tab) == ["Walter: Voice only"] and tab.stored(:unsent, "shoot") == before
  expect tab.has_text(css("dialog .alert"), "Another tab has changed what will be lost.")
  tab.click("Open")
  expect tab.is_visible("Permission for Walter: No release")
}

type OneOfFour = Int where 1 <= it <= 4

// What one device knows of someone.
data Entry { is_there: Bool, permission: Permission, kept_out_of: OneOfFour }
data Device { entries: (Entry, Entry, Entry), shot_count: OneOfFour, is_merged: Bool }

// Ann, Bob and Cy are the same people on every device, and Bob may have been merged into Ann.
fn shoot_on(device: Device) -> Shoot {
  var shoot = Shoot("Bakery")
  for _ in 0..device.shot_count {
    shoot.roll(start)
    shoot.cut(start, watched)
  }

  (ann, bob, cy) = device.entries
  for (name, entry) in [("Ann", ann), ("Bob", bob), ("Cy", cy)] {
    id = shoot.add_subject(Subject { name, permission: entry.permission, identities: [name] })
    if entry.kept_out_of <= device.shot_count { shoot.set_withheld(id, entry.kept_out_of, true) }
    if not entry.is_there { shoot.remove_subject(id) }
  }

  if device.is_merged { shoot.merge(2, 1) }
  shoot
}

fn says_no_to_as_much(now: Permission, was: Permission) -> Bool {
  was is :not_asked | :full or now == was or now.refuses_all
}

test "each refusal is kept, or else is named as lost" (here: Device, backed_up: Device) {
  set_time_limit(120s)
  (tab, before) = (open_tab("/"), shoot_on(here))
  tab.store(:unsent, "shoot", json.encode(before))
  _ = ask_to_open(tab, backup_text(shoot_on(backed_up), start, watched))
  lines = lost(tab)
  tab.click("Open")
  after = json.decode<Shoot>(tab.stored(:unsent, "shoot") else "")
  for _, was in before.cast {
    said =
      lines.filter(it => it.starts_with("{was.name}:") or it.contains("(now {was.name})")).join(" ")
    heirs = after.cast.values().filter(it => it.identities.any(id => was.identities.has(id)))
    inherited = if heirs.is_empty() {
      List.filled(1, Permission.not_asked)
    } else {
      heirs.map(it => it.permission)
    }

    expect said.contains(permission_label(:person, was.permission))
      == not inherited.all(now => says_no_to_as_much(now, was.permission))
    for number in 1..=4 {
      is_kept = not heirs.is_empty() and heirs.all(it => it.withheld_shots.has(number))
      expect said.contains("{number}") == (was.withheld_shots.has(number) and not is_kept)
    }
  }
}
