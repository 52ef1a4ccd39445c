// Steps and questions that the page tests share.
import test_tabs { BrowserTab, css, open_tab, role, wait }

pub fn open_screen(title: Str) -> BrowserTab {
  tab = open_tab("/")
  go_to(tab, title)
  tab
}

// Opens the page in a browser that has saved this text as its shoot.
pub fn open_saved(shoot: Str, browser: Str = "tab") -> BrowserTab {
  tab = open_tab("/", browser: browser)
  tab.store(:unsent, "shoot", shoot)
  tab.reload()
  tab
}

// The sample, with shot 4 rolling. Walter is tapped out, so everyone who's left has given the
// permission that they need, and each second is cleared.
pub fn rolled_for(time: Duration) -> BrowserTab {
  tab = open_tab("/")
  for button in ["Walter seen", "Roll"] { tab.click(button) }
  wait(time)
  tab
}

pub fn go_to(tab: BrowserTab, title: Str) { tab.click(role(:tab, title)) }

// Each row of a table, with a bar between its cells.
pub fn rows(tab: BrowserTab, table: Str) -> List<Text> {
  width = tab.count(css("{table} th"))
  tab.texts(css("{table} td")).chunks(width).map(cells => cells.join(" | "))
}

// Where each bar is drawn, in percent of its row, and what it's called.
pub fn bars(tab: BrowserTab, row: Str) -> List<Text> {
  List.filled_by(tab.count(css("{row} .span")), i => {
    bar = css("{row} .span:nth-child({i + 1})")
    style = tab.attribute(bar, "style") else ""
    label = tab.attribute(bar, "aria-label") else ""
    "{percent_in(style, "left:")}+{percent_in(style, "width:")} {label}"
  })
}

fn percent_in(style: Str, property: Str) -> Text {
  rest = style.cut_text(property).1 else panic("a bar has no {property}")
  amount = rest.cut('%').0.trim().to_float() else panic("that isn't a number")
  amount.to_fixed(0)
}

// The monitor's clock, who's in picture, who's in sound, and its verdict.
pub fn monitor(tab: BrowserTab) -> Text {
  parts = [".clock", ".in-picture li", ".in-sound li:not(.quiet)", ".verdict"]
  parts.map(part => tab.texts(css(part)).join(", ")).join(" | ")
}

pub fn is_tapped_in(tab: BrowserTab, track: Str) -> Bool {
  tab.attribute(track, "aria-pressed") == "true"
}

pub fn record(tab: BrowserTab, name: Str, permission: Str) {
  tab.click(css("[aria-label^='Permission for {name}:']"))
  tab.click(role(:menuitemradio, permission))
}

pub fn badges(tab: BrowserTab) -> List<Text> { tab.texts(css(".board .permission")) }

// How much of each shot is cleared, as the list of shots has it.
pub fn cleared(tab: BrowserTab) -> List<Text> {
  tab.texts(css(".shot-line small")).map(text => text.cut(' ').0)
}

pub fn newest_shot(tab: BrowserTab) -> Text? { tab.texts(css(".shot-line small")).last() }

// The first word of each name on Whom to ask, and the starred time that they'd free.
pub fn ranking(tab: BrowserTab) -> List<Text> {
  names = tab.texts(css(".lead h3")).map(heading => heading.cut(' ').0)
  List.filled_by(names.size, i => "{names[i]} {tab.texts(css(".gain strong"))[i]}")
}

// The newest toast's words, without its button.
pub fn last_toast(tab: BrowserTab) -> Text {
  (tab.texts(css(".toast")).first() else "").replace(" ×", "")
}

pub fn start_shoot(tab: BrowserTab, title: Str) {
  tab.click("Shoot menu")
  tab.click("Start a new shoot…")
  tab.type("Title", title)
  tab.click("Start")
}

pub fn rename_shoot(tab: BrowserTab, title: Str) {
  for button in ["Shoot menu", "Rename this shoot…"] { tab.click(button) }
  tab.type("Title", title)
  tab.click("Save")
}

pub fn keep_out(tab: BrowserTab, name: Str, shot: Str) {
  tab.click(css("[aria-label^='Permission for {name}:']"))
  tab.click(role(:menuitemcheckbox, shot))
  tab.press("escape")
}

// How far along the timeline something is drawn, in percent.
pub fn left_of(tab: BrowserTab, selector: Str) -> Text {
  percent_in(tab.attribute(css(selector), "style") else "", "left:")
}

// A tab that's frozen in the background misses what another one saves.
pub fn save_unheard(tab: BrowserTab, steps: fn(BrowserTab)) {
  other = open_tab("/", browser: "other")
  other.store(:unsent, "shoot", tab.stored(:unsent, "shoot"))
  steps(other)
  tab.store(:unsent, "shoot", other.stored(:unsent, "shoot"), is_heard: false)
}

pub fn open_files(tab: BrowserTab) {
  tab.click("Shoot menu")
  tab.click("Export and back up…")
}

pub fn choose(tab: BrowserTab, text: Str) {
  tab.add_file("chosen.json", "application/json", text.bytes)
  tab.type(css("input[type=file]"), "chosen.json")
}

pub fn last_download(tab: BrowserTab) -> Text {
  (tab.downloads().last() else panic("nothing was downloaded")).text()
}

// What this button of "Export and back up" downloads.
pub fn exported(tab: BrowserTab, button: Str) -> Text {
  open_files(tab)
  for target in [button, "Close"] { tab.click(target) }
  last_download(tab)
}

pub fn back_up(tab: BrowserTab) -> Text { exported(tab, "Download a backup") }

// The lines of the editor's sheet, without their quotes.
pub fn sheet_lines(csv: Str) -> List<Text> { csv.replace("\"", "").lines().map(line => "{line}") }

pub fn sheet(tab: BrowserTab) -> List<Text> {
  sheet_lines(exported(tab, "Download stretches (CSV)"))
}

// One shot's rows in the sheet.
pub fn sheet_rows(tab: BrowserTab, number: Int) -> List<Text> {
  sheet(tab).filter(line => line.starts_with("{number},"))
}

// Chooses a backup, and returns the refusals that the question says are kept.
pub fn ask_to_open(tab: BrowserTab, backup: Str) -> List<Text> {
  open_files(tab)
  choose(tab, backup)
  tab.texts(css(".differences li"))
}

pub fn open_backup(tab: BrowserTab, backup: Str) {
  _ = ask_to_open(tab, backup)
  tab.click("Open")
}

pub fn open_shot_dialog(tab: BrowserTab, number: Int) {
  go_to(tab, "Shots")
  tab.click(css(".shot[aria-label^='Shot {number}']"))
  tab.click("Edit shot")
}

pub fn edit_shot(tab: BrowserTab, number: Int, field: Str, text: Str) {
  open_shot_dialog(tab, number)
  tab.type(field, text)
  tab.click("Save")
}

// A shot's clip name and timecode, as Edit shot has them.
pub fn location(tab: BrowserTab, number: Int) -> Text {
  open_shot_dialog(tab, number)
  both = "{tab.value("Clip name")} | {tab.value("Timecode")}"
  tab.click("Cancel")
  both
}

pub fn choose_rate(tab: BrowserTab, rate: Str) {
  tab.click("Shoot menu")
  tab.click(role(:menuitemradio, rate))
}

pub fn change_rate(tab: BrowserTab, rate: Str) {
  choose_rate(tab, rate)
  tab.click("Change")
}

pub fn rate_of(tab: BrowserTab) -> Text {
  tab.click("Shoot menu")
  rate = tab.texts(css("[aria-label='Frame rate'] [aria-checked=true]")).join(", ")
  tab.press("escape")
  rate
}

pub fn sync(tab: BrowserTab, timecode: Str) {
  tab.type("Camera timecode", timecode)
  tab.click("Sync")
}

pub fn sync_reading(tab: BrowserTab) -> Text { tab.texts(css(".sync strong")).join(", ") }

pub fn add(tab: BrowserTab, name: Str, button: Str = "Add person") {
  tab.type("Name to add", name)
  tab.click(button)
}

pub fn rename(tab: BrowserTab, name: Str, new_name: Str) {
  tab.click("Edit {name}")
  tab.type("Name", new_name)
  tab.click("Save")
}

// Gets as far as the question.
pub fn ask_to_merge(tab: BrowserTab, extra: Str, kept: Str) {
  for target in ["Edit {extra}", "Merge into…", role(:menuitem, kept)] { tab.click(target) }
}

pub fn merge(tab: BrowserTab, extra: Str, kept: Str) {
  ask_to_merge(tab, extra, kept)
  tab.click("Merge")
}
