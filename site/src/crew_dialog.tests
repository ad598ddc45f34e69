import test_tabs { open_tab }

with test_tabs

test "a crew can't be saved with a lead that's out of range" {
  tab = open_tab("/")
  tab.click("Crew settings")
  tab.type("Days to stay ahead", "11")
  expect tab.is_disabled("Save")
}
