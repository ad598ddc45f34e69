import test_tabs { BrowserTab, css, open_tab }

with test_tabs

const left_base = "[data-lane=left_base] .track"

fn point_at_fraction(tab: BrowserTab, fraction: F64) {
  tab.point_at(css(left_base), tab.bounding_box(css(left_base)).width * fraction, 30.0)
}

fn typed_range(tab: BrowserTab) -> Text { "{tab.value("From station")} {tab.value("To station")}" }

test "the map draws each card, machine and stall at its station" {
  tab = open_tab("/")
  lane = "[data-lane=right_subgrade]"
  bands = [
    ("built", "left: 0%; width: 52.5%;"),
    ("checked", "left: 52.5%; width: 3.75%;"),
    ("requested", "left: 56.25%; width: 4.375%;"),
    ("checked", "left: 60.625%; width: 14.375%;"),
    ("requested", "left: 75%; width: 25%;"),
  ]
  expect tab.count(css("{lane} .band")) == bands.size
  for i, (status, style) in bands {
    band = css("{lane} .band:nth-child({i + 1})")
    expect tab.attribute(band, "data-status") == status and tab.attribute(band, "style") == style
  }

  expect tab.attribute(css("{lane} .machine"), "style") == "left: 52.5%;"
  expect tab.attribute(css("{lane} .stall"), "style") == "left: 56.25%;"
  expect tab.texts(css(".stall")) == ["2.1 days", "1.6 days", "1.8 days", "3.2 days", "0.4 days"]
  expect tab.attribute(css("{lane} .runway"), "style") == "left: 52.5%; width: 3.75%;"
  expect tab.texts(css("[data-urgency=urgent] .stall")) == ["0.4 days"]
  expect tab.texts(css("[data-urgency=easy] .stall")) == ["3.2 days"]
  expect tab.count(css(".band.flagged")) == 1
}

test "a click opens the card under it, and a drag opens the stretch that it covered" {
  tab = open_tab("/")
  point_at_fraction(tab, 0.5)
  tab.pointer_down()
  tab.pointer_up()
  expect typed_range(tab) == "139+00 145+00"
  tab.press("escape")

  point_at_fraction(tab, 0.75)
  tab.pointer_down()
  point_at_fraction(tab, 0.501)
  expect tab.texts(css(".selection")) == ["140+00 – 160+00"]
  tab.pointer_up()
  expect typed_range(tab) == "140+00 160+00" and tab.count(css(".selection")) == 0
}

test "Escape drops a drag" {
  tab = open_tab("/")
  point_at_fraction(tab, 0.25)
  tab.pointer_down()
  point_at_fraction(tab, 0.5)
  tab.press("escape")
  tab.pointer_up()
  expect tab.count(css(".selection, dialog")) == 0
}

test "a tap opens a card" {
  tab = open_tab("/")
  tab.tap(css("{left_base} .band[data-status=staked]"))
  expect typed_range(tab) == "139+00 145+00"
}

test "zooming in redraws the map, and a card that's cut off still opens whole" {
  tab = open_tab("/")
  tab.type("Start of the map", "50")
  tab.type("End of the map", "75")
  expect tab.texts(css(".ruler span")) == List.filled_by(11, n => "{140 + n * 2}+00")
  expect tab.attribute(css("{left_base} .band[data-status=staked]"), "style")
    == "left: 0%; width: 25%;"
  expect tab.count(css("{left_base} .machine")) == 0
  tab.click(css("{left_base} .band[data-status=staked]"))
  expect typed_range(tab) == "139+00 145+00"
}

test "a finger drags out a stretch, unless the browser takes over to scroll" {
  tab = open_tab("/")
  width = tab.bounding_box(css(left_base)).width
  tab.finger_down(css(left_base), width * 0.25, 30.0)
  tab.finger_move(css(left_base), width * 0.5, 30.0)
  tab.cancel_touch()
  expect tab.count(css(".selection, dialog")) == 0

  tab.finger_down(css(left_base), width * 0.25, 30.0)
  tab.finger_move(css(left_base), width * 0.5, 30.0)
  tab.finger_up()
  expect typed_range(tab) == "120+00 140+00"
}
