import test_tabs { css, open_tab }

with test_tabs

test "a first visit shows the sample's shots, with how much of each is cleared" {
  tab = open_tab("/")
  expect tab.texts(css(".shot-line small"))
    == ["0:54 of 1:35 cleared", "0:42 of 2:30 cleared", "0:22 of 2:00 cleared"]
}
