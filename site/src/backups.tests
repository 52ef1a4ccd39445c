// What opening a backup keeps of the shoot that it replaces.
import test_tabs { open_tab }
import ./helpers { back_up, cleared, open_backup, record }

with test_tabs

test "an older backup doesn't lift a withdrawal" {
  tab = open_tab("/")
  backup = back_up(tab)
  record(tab, "Marisol", "Withdrawn")
  open_backup(tab, backup)
  expect cleared(tab) == ["0:00", "0:00", "0:22"]
}
