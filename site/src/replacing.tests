// Nothing that she has logged is put out of her reach.
import test_tabs { BrowserTab, css, open_tab }
import ./helpers {
  ask_to_open, back_up, cleared, keep_out, last_download, open_backup, record, save_unheard,
  start_shoot,
}

with test_tabs

test "a new shoot offers a backup of the sample once a shot is logged in it" {
  tab = open_tab("/")
  tab.click("Start your own shoot")
  expect not tab.is_visible("Download a backup")
  for button in ["Cancel", "Roll", "Cut", "Start your own shoot", "Download a backup", "Start"] {
    tab.click(button)
  }

  open_backup(tab, last_download(tab))
  expect cleared(tab).size == 4
}

type Work = nothing | undone | tap | shot | permission | kept_out | person | own_shoot

fn do_work(work: Work, tab: BrowserTab) {
  match work {
    :nothing => {}
    :undone => for button in ["June seen", "Undo"] { tab.click(button) }
    :tap => tab.click("June seen")
    :shot => for button in ["Roll", "Cut"] { tab.click(button) }
    :permission => record(tab, "June", "Signed")
    :kept_out => keep_out(tab, "June", "Shot 3: The corner table")
    :person => tab.click("Add person")
    :own_shoot => start_shoot(tab, "Bakery")
  }
}

test "both questions offer a backup of any work at all, even if this tab hadn't heard of it" {
  set_time_limit(120s)
  (work, tab) = (each(Work.all), open_tab("/"))
  sample = back_up(tab)
  if each(false, true) {
    do_work(work, tab)
  } else {
    save_unheard(tab, other => do_work(work, other))
  }

  if each(false, true) {
    for button in ["Shoot menu", "Start a new shoot…"] { tab.click(button) }
  } else {
    _ = ask_to_open(tab, sample)
  }

  offer = css("dialog form button", text: "Download a backup")
  if work is :nothing | :undone {
    expect not tab.is_visible(offer)
    return
  }

  tab.click(offer)
  offered = last_download(tab)
  tab.reload()
  expect offered == back_up(tab) and offered != sample
}
