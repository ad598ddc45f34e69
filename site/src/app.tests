import test_tabs { css, open_tab, role }

with test_tabs

test "the help opens by its key, and lists the others" {
  tab = open_tab("/")
  tab.press("?")
  expect tab.has_text(css("dialog"), "Redo")
}

test "the page and its dialogs fit a phone" {
  tab = open_tab("/")
  tab.resize(360, 740)
  for name in ["Machines", "Diary", "Board"] {
    tab.click(role(:tab, name))
    expect not tab.overflows_horizontally(css("html"))
  }

  for button in [
    "Log the day",
    "Design change",
    "Change Paver 1",
    "Open Left base 139+00 – 145+00",
  ] {
    tab.click(button)
    expect not tab.overflows_horizontally(css("dialog"))
    tab.press("escape")
  }
}

test "the printout is the crew's list" {
  tab = open_tab("/")
  expect tab.is_visible("Log the day") and tab.is_visible("Board")
  tab.set_printing(true)
  expect tab.is_visible("Stake 145+00 – 148+50")
  expect not tab.is_visible("Log the day") and not tab.is_visible("Board")
}

test "clicking and typing at random never breaks the page" {
  set_time_limit(120s)
  open_tab("/").run_random_steps(120)
}
