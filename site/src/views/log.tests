import test_tabs { BrowserTab, css, open_tab, role, wait }
import ../helpers { bars, go_to, is_tapped_in, monitor, newest_shot, record, sync }

with test_tabs

test "the monitor follows the taps, and names whoever blocks the shot" {
  tab = open_tab("/")
  expect monitor(tab) == "0:00 | Marisol, Walter | Marisol, Priya | Blocked by Walter"
  tab.click("Walter seen")
  expect monitor(tab) == "0:00 | Marisol | Marisol, Priya | Cleared"
  tab.click("Priya seen")
  tab.click("Café radio playing")
  expect tab.texts(css(".verdict")) == ["Blocked by Priya and Café radio"]
  expect is_tapped_in(tab, "Priya seen")
  expect tab.attribute("Walter seen", "aria-pressed") == "false"
}

test "a shot is drawn as it rolls, and is kept at the cut" {
  tab = open_tab("/")
  expect tab.is_disabled("Star this")
  tab.click("Roll")
  wait(4.5s)
  tab.click("Walter seen")
  wait(5s)
  tab.click("Star this")
  wait(3s)
  tab.click("End star")
  wait(2s)
  tab.click("June heard")
  wait(5s)
  expect tab.texts(css(".clock")) == ["0:19"]
  stretches: List<Text> = [
    "0+25 0:00–0:05 Blocked by Walter",
    "25+45 0:05–0:14 Cleared",
    "70+30 0:14–0:20 Blocked by June",
  ]
  expect bars(tab, ".timeline .stretches") == stretches

  tab.click("Cut")
  expect bars(tab, "[aria-label='Shot 4'] .stretches") == stretches
  expect bars(tab, "[aria-label='Shot 4'] .stars") == ["30+35 0:06–0:13 ★"]
  expect monitor(tab) == "0:00 | Marisol | Marisol, Priya, June | Blocked by June"
}

test "a shot goes on rolling through a reload" {
  tab = open_tab("/")
  tab.click("Roll")
  wait(30.5s)
  tab.click("Walter seen")
  tab.reload()
  wait(9s)
  tab.click("Cut")
  expect newest_shot(tab) == "0:09 of 0:40 cleared"
}

test "a double click on Roll or Cut counts once" {
  tab = open_tab("/")
  tab.double_click(css(".roll"))
  expect tab.is_visible("Shot 4 so far")
  wait(5s)
  tab.double_click(css(".roll"))
  expect tab.is_visible("Roll") and tab.count(css(".shot")) == 4
}

test "two tabs log the same shot together" {
  (first, second) = (open_tab("/"), open_tab("/"))
  first.click("Roll")
  wait(2.5s)
  second.click("Walter seen")
  first.click("Accordion playing")
  wait(7s)
  expect monitor(first) == "0:09 | Marisol | Marisol, Priya, Accordion | Cleared"
  expect monitor(second) == monitor(first)
  second.click("Cut")
  expect newest_shot(first) == "0:07 of 0:10 cleared"
}

test "a note on a star survives the clock, the next star and the cut" {
  tab = open_tab("/")
  tab.click("Roll")
  tab.click("Star this")
  tab.type("★ What happened?", "A toast")
  wait(9.5s)
  tab.click("End star")
  tab.click("Star this")
  expect tab.value("★ What happened?") == ""
  tab.type("★ What happened?", "Tears")
  tab.click("Cut")
  expect bars(tab, "[aria-label='Shot 4'] .stars")
    == ["0+100 0:00–0:10 ★ A toast", "60+40 0:06–0:10 ★ Tears"]
}

test "a note on a star survives a reload, though Enter wasn't pressed" {
  tab = open_tab("/")
  tab.click("Roll")
  tab.click("Star this")
  tab.type("★ What happened?", "A toast")
  wait(20s)
  tab.reload()
  expect tab.value("★ What happened?") == "A toast"
}

type Interruption = reload | close | cut_elsewhere | star_elsewhere | cut_in_focus | leave_in_focus

// In some browsers, a tap on a button leaves the focus in the field.
test "what's typed about a star is kept, whatever takes its field away" {
  (tab, other) = (open_tab("/"), open_tab("/"))
  for button in ["Roll", "Star this"] { tab.click(button) }
  if each(false, true) { tab.click("End star") }
  tab.type("★ What happened?", "A long toast")
  match each(Interruption.all) {
    :reload => tab.reload()
    :close => tab.close()
    :cut_elsewhere => other.click("Cut")
    :star_elsewhere => for _ in 0..2 { other.press("s") }
    :cut_in_focus => tab.fire_event("Cut", "click")
    :leave_in_focus => tab.fire_event(role(:tab, "Whom to ask"), "click")
  }

  go_to(other, "Whom to ask")
  expect other.texts(css(".highlight strong"))[6] == "A long toast"
}

test "a note is trimmed, and is one step of Undo each time that it's written" {
  tab = open_tab("/")
  for button in ["Roll", "Star this"] { tab.click(button) }
  for note in [" A toast ", "Tears"] {
    tab.type("★ What happened?", note)
    tab.press("enter")
    tab.click("June seen")
  }

  for note in ["Tears", "A toast", "A toast"] {
    tab.click("Undo")
    expect tab.value("★ What happened?") == note
  }

  for note in ["Cake", "Candles"] {
    tab.type("★ What happened?", note)
    tab.press("enter")
  }

  expect tab.is_disabled("Redo")
  for note in ["Cake", "A toast", ""] {
    tab.click("Undo")
    expect tab.value("★ What happened?") == note
  }
}

test "on any screen, toasts keep left of the buttons that tap people in, however far it's scrolled" {
  set_time_limit(120s)
  tab = open_tab("/")
  tab.resize(each(320, 390, 560, 640, 992, 1280), 800)
  record(tab, "Marisol", "Withdrawn")
  tab.click("Undo")
  buttons = tab.bounding_boxes(css(".toggle"))
  for toast in tab.bounding_boxes(css(".toast")) {
    expect buttons.all(button => toast.x + toast.width <= button.x)
  }
}

const tap_buttons = ".roll, .starring, .toggle"

// All of it is between the top of the screen and a phone's tabs, and it covers no tap button.
fn is_clear(tab: BrowserTab, selector: Str) -> Bool {
  it = tab.bounding_box(css(selector))
  it.y >= 0.0
    and it.y + it.height <= tab.bounding_box(css(".screens")).y
    and tab.bounding_boxes(css(tap_buttons)).all(button => {
      button.y >= it.y + it.height or button.y + button.height <= it.y
    })
}

test "on a phone, a star's note is in view, and neither it nor a sync moves or covers a button" {
  set_time_limit(120s)
  tab = open_tab("/")
  tab.resize(each(320, 390), 800)
  tab.click("Roll")
  places = tab.bounding_boxes(css(tap_buttons))
  tab.click("Star this")
  expect is_clear(tab, ".star-note input") and not tab.is_disabled("★ What happened?")
  expect tab.bounding_boxes(css(tap_buttons)) == places
  sync(tab, "11:00:00:99")
  expect is_clear(tab, ".sync .alert") and tab.bounding_boxes(css(tap_buttons)) == places
  sync(tab, "11:00:00:00")
  expect is_clear(tab, ".sync") and tab.bounding_boxes(css(tap_buttons)) == places
  tab.click("Stop the sync")
  expect tab.bounding_boxes(css(tap_buttons)) == places
}

test "a star's note stays in view when the board has been scrolled" {
  set_time_limit(120s)
  tab = open_tab("/")
  tab.resize(390, 800)
  tab.click("Roll")
  tab.scroll_by(css("html"), 0.0, 450.0)
  places = tab.bounding_boxes(css(tap_buttons))
  tab.press("s")
  expect tab.bounding_box(css(".monitor")).y < 0.0
  expect 0.0 < tab.bounding_box("★ What happened?").y < 100.0
  tab.type("★ What happened?", "A toast")
  tab.press("enter")
  expect tab.bounding_boxes(css(tap_buttons)) == places
}

test "between shots, the page says whom to ask next" {
  tab = open_tab("/")
  expect tab.texts(css(".next-to-ask"))
    == ["Next to ask: Walter. A yes would free 0:52 of starred footage."]
  record(tab, "Walter", "Signed")
  tab.click("Next to ask: Priya. A yes would free 0:08 of starred footage.")
  expect tab.is_visible("Before you leave")
}
