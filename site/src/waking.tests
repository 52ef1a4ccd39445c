import test_tabs { open_tab }

shared type FakeDisplay { requests: List<Bool> = [] }

FakeDisplay is Display {
  fn stay_awake(edit self, is_wanted: Bool) -> Display.stay_awake {
    @requests.push(is_wanted)
    :ok
  }
}

with test_tabs, Display = FakeDisplay {}

test "the screen is kept awake from Roll to Cut, and asked for again after a hide or a reload" {
  page = open_tab("/")
  expect Display.requests.is_empty()
  page.click("Roll")
  expect Display.requests == [true]
  page.hide()
  page.show()
  expect Display.requests == [true, false, true]
  page.reload()
  expect Display.requests.count(it => it) == 3
  page.click("Cut")
  expect Display.requests.last() == false
}
