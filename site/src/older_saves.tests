// Saves and backups that older versions of the page wrote, and saves that need mending.
import json
import test_tabs { css, open_tab }
import ./helpers {
  add, back_up, badges, change_rate, cleared, is_tapped_in, location, open_backup, open_files,
  open_saved, rate_of, record, rename,
}
import ./sample { sample_shoot }

with test_tabs

// This is how a shoot was written before there were identities or unwatched spans.
const before_identities = `{"title":"Bakery","is_sample":false,"cast":[`
  + `[1,{"name":"Ann","kind":"person","description":"","permission":"full","withheld_shots":[]}],`
  + `[2,{"name":"Banjo","kind":"music","description":"","permission":"full","withheld_shots":[]}]],`
  + `"shots":[{"number":1,"title":"","length":60,"marks":[{"track":{"seen":1},"from":0,"to":20,"note":""}]}],`
  + `"recording":{"number":2,"length":1,"closed":[],"open":[],"open_star_note":""},"next_id":3}`

// This is how it was written once there were those, but before there were timecodes.
const before_timecodes =
  `{"title":"Bakery","is_sample":false,"cast":[[1,{"name":"Ann","kind":"person",`
    + `"description":"","permission":"declined","withheld_shots":[],"identities":["a"]}]],`
    + `"shots":[{"number":1,"title":"","length":60,`
    + `"marks":[{"track":{"seen":1},"from":0,"to":20,"note":""}],"unwatched":[{"from":50,"to":55}]}],`
    + `"recording":{"number":2,"length":1,"closed":[],"open":[],"open_star_note":"","confirmed":[]},`
    + `"next_id":2}`

fn as_backup(shoot: Str) -> Text { `{"who_is_in_shot":` + shoot + `}` }

test "an older save or backup opens at 25, with the same stretches and no timecodes or reel" {
  set_time_limit(120s)
  tab = open_tab("/")
  change_rate(tab, "24")
  if each(false, true) {
    tab.store(:unsent, "shoot", before_timecodes)
    tab.reload()
  } else {
    open_backup(tab, as_backup(before_timecodes))
  }

  expect rate_of(tab) == "25" and cleared(tab) == ["0:35"] and location(tab, 1) == " | "
  open_files(tab)
  expect tab.is_disabled("Download the reel (EDL)")
}

test "an old backup goes by kind and name" {
  tab = open_tab("/")
  for name in ["Banjo", "ann"] {
    add(tab, name)
    record(tab, name, "Withdrawn")
  }

  open_backup(tab, as_backup(before_identities))
  expect badges(tab) == ["Withdrawn", "Approved"] and cleared(tab) == ["0:40"]
}

test "someone in an old save stays the same through a rename, on each device that has it" {
  (tab, phone) = (open_saved(before_identities), open_saved(before_identities, browser: "phone"))
  expect cleared(tab) == ["1:00"]
  backup = back_up(tab)
  for it in [tab, phone] {
    rename(it, "Ann", "Annie")
    record(it, "Annie", "Withdrawn")
    it.reload()
    open_backup(it, backup)
    expect badges(it) == ["Withdrawn", "Approved"]
  }
}

test "namesakes in two old saves are told apart by a new backup" {
  tab = open_saved(before_identities.replace("Bakery", "Harbor"))
  record(tab, "Ann", "Withdrawn")
  open_backup(tab, back_up(open_saved(before_identities, browser: "phone")))
  expect badges(tab) == ["Signed", "Approved"]
}

test "someone who was matched by name is still known to a newer backup" {
  tab = open_saved(before_identities.replace("Bakery", "Bakery, renamed"))
  newer = back_up(tab)
  open_backup(tab, as_backup(before_identities))
  record(tab, "Ann", "Withdrawn")
  open_backup(tab, newer)
  expect badges(tab) == ["Withdrawn", "Approved"]
}

test "a stranger's mark in an old save goes to nobody else, and doesn't spoil its backup" {
  tab = open_saved(before_identities.replace(`{"seen":1}`, `{"seen":3}`))
  add(tab, "Bob")
  record(tab, "Bob", "Signed")
  expect cleared(tab) == ["0:40"] and tab.is_visible("Permission for Someone unknown: No release")
  phone = open_tab("/", browser: "phone")
  open_backup(phone, back_up(tab))
  expect cleared(phone) == ["0:40"]
}

test "two strangers in a save each join the cast, with no release" {
  saved = json.encode(sample_shoot())
  tab = open_saved(
    saved.replace(`{"seen":6}`, `{"seen":20}`).replace(`{"heard":8}`, `{"heard":21}`)
  )
  phone = open_tab("/", browser: "phone")
  open_backup(phone, back_up(tab))
  for it in [tab, phone] {
    expect it.texts(css(".board .who strong"))[8..] == ["Someone unknown", "Someone unknown 2"]
    expect badges(it)[8..] == ["No release", "No release"]
    expect cleared(it) == ["0:54", "0:14", "0:22"]
  }
}

test "an old save whose next shot already has a length doesn't spoil its backup" {
  tab = open_saved(
    before_identities.replace(
      `"length":1,"closed":[],"open":[]`,
      `"length":7200,"closed":[],"open":[[{"seen":1},90]]`,
    )
  )
  phone = open_tab("/", browser: "phone")
  open_backup(phone, back_up(tab))
  for button in ["Roll", "Cut"] { phone.click(button) }
  expect cleared(phone) == ["1:00", "0:01"] and is_tapped_in(phone, "Ann seen")
}
