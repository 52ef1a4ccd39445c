// Time in which a shot rolled with no tab of the page on screen.
import test_tabs { BrowserTab, open_tab, wait }
import ./helpers { newest_shot }

with test_tabs

// Everyone who's left in the room has signed. The page is closed at 9.5 seconds, and opened again.
fn closed_for(time: Duration) -> BrowserTab {
  tab = open_tab("/")
  for button in ["Walter seen", "Roll"] { tab.click(button) }
  wait(9.5s)
  tab.close()
  wait(time)
  open_tab("/")
}

test "fourteen hours with the page closed aren't cleared" {
  tab = closed_for(14h)
  tab.click("Cut")
  expect newest_shot(tab) == "0:09 of 14:00:10 cleared"
}
