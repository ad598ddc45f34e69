import test_tabs { css, open_tab }

with test_tabs

test "the map draws each card, machine and stall at its station" {
  tab = open_tab("/")
  lane = "[data-lane=right_subgrade]"
  bands = [
    ("built", "left: 0%; width: 52.5%;"),
    ("checked", "left: 52.5%; width: 3.75%;"),
    ("requested", "left: 56.25%; width: 4.375%;"),
    ("checked", "left: 60.625%; width: 14.375%;"),
    ("requested", "left: 75%; width: 25%;"),
  ]
  expect tab.count(css("{lane} .band")) == bands.size
  for i, (status, style) in bands {
    band = css("{lane} .band:nth-child({i + 1})")
    expect tab.attribute(band, "data-status") == status and tab.attribute(band, "style") == style
  }

  expect tab.attribute(css("{lane} .machine"), "style") == "left: 52.5%;"
  expect tab.attribute(css("{lane} .stall"), "style") == "left: 56.25%;"
  expect tab.texts(css(".stall")) == ["2.1 days", "1.6 days", "1.8 days", "3.2 days", "0.4 days"]
  expect tab.count(css(".band.flagged")) == 1
}
