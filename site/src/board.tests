import test_tabs { css, open_tab, wait }
import ./screen { cards, drag_card, show_lane }

with test_tabs

test "each column lists its cards, and adds up the lanes that are shown" {
  tab = open_tab("/")
  expect tab.texts(css(".column h3 small")) == ["23,550 ft", "1,700 ft", "6,850 ft", "15,900 ft"]
  show_lane(tab, "Right", "Base")
  expect tab.texts(css(".column h3 small")) == ["4,000 ft", "0 ft", "1,600 ft", "2,400 ft"]
  expect cards(tab, "built") == [
    "100+00 – 112+00 Right base · 1,200 ft · Rev 1",
    "112+00 – 118+00 Right base · 600 ft · Rev 2",
    "118+00 – 124+00 Right base · 600 ft · Rev 1",
  ]
  expect tab.texts(css(".note")) == ["Stops Grader 9 in 3.2 days", "Built to Rev 1"]
  expect tab.attribute(css(".column[data-status=checked] .whereabouts span"), "style")
    == "left: 30%; width: 20%;"
  expect tab.is_visible("Nothing is staked.")
}

test "a card that's moved merges with its neighbor, and that's saved and can be undone" {
  tab = open_tab("/")
  show_lane(tab, "Left", "Base")
  tab.click("Mark Left base 139+00 – 145+00 checked")
  expect cards(tab, "checked") == ["129+00 – 145+00 Left base · 1,600 ft · Rev 1"]
  tab.click("Undo")
  expect cards(tab, "checked") == ["129+00 – 139+00 Left base · 1,000 ft · Rev 1"]
  expect tab.is_disabled("Undo")
  tab.press("ctrl+shift+z")
  tab.reload()
  show_lane(tab, "Left", "Base")
  expect cards(tab, "checked") == ["129+00 – 145+00 Left base · 1,600 ft · Rev 1"]
}

test "a card is dragged one column forward, but not two" {
  tab = open_tab("/")
  tab.resize(1440, 1400)
  show_lane(tab, "Left", "Base")
  drag_card(tab, "requested", "checked")
  expect tab.is_visible("That stretch has to be staked first.")
  expect cards(tab, "requested").size == 1 and tab.count(css("dialog")) == 0
  wait(1s)
  drag_card(tab, "requested", "staked")
  expect cards(tab, "staked") == ["139+00 – 180+00 Left base · 4,100 ft · Rev 1"]
}

test "built work isn't dragged back to Checked, nor staked work on to Built" {
  tab = open_tab("/")
  tab.resize(1440, 1400)
  show_lane(tab, "Left", "Base")
  drag_card(tab, "built", "checked")
  expect tab.is_visible("Built work can only go back to Requested, to be done again.")
  wait(1s)
  drag_card(tab, "staked", "built")
  expect tab.is_visible("That stretch has to be checked first.")
  expect tab.is_disabled("Undo")
}

test "a double click doesn't also move the card that slides up under it" {
  tab = open_tab("/")
  tab.double_click("Mark Left subgrade 163+00 – 168+00 checked")
  expect cards(tab, "staked").size == 2 and tab.count(css("dialog")) == 0
}

test "the key for Undo does nothing while a form is open" {
  tab = open_tab("/")
  tab.click("Mark Left subgrade 163+00 – 168+00 checked")
  tab.click("Log the day")
  tab.press("ctrl+z")
  tab.click("Cancel")
  expect cards(tab, "staked").size == 2
}
