import test_tabs { BrowserTab, css, open_tab }
import ./screen {
  accept_turn_lane, cards, flags, issue_rev_3, show_lane, start_setback, type_range,
}
import ./units { Units }

with test_tabs

fn choices(tab: BrowserTab) -> List<Text> { tab.texts(css(".choices button")) }

// Each built card that's shown, with what it says of the drawing that it was built to.
fn built(tab: BrowserTab) -> List<Text> {
  tab.texts(css(".column[data-status=built] :is(.title, .details, .note)"))
}

test "moving the middle of a card leaves a card on either side" {
  tab = open_tab("/")
  show_lane(tab, "Left", "Paving")
  tab.click("Open Left paving 123+00 – 180+00")
  expect choices(tab) == ["Mark 5,700 ft staked"]
  type_range(tab, "130+00", "134+25")
  tab.click("Mark 425 ft staked")
  expect cards(tab, "staked") == ["130+00 – 134+25 Left paving · 425 ft · Rev 1"]
  expect cards(tab, "requested") == [
    "123+00 – 130+00 Left paving · 700 ft · Rev 1",
    "134+25 – 180+00 Left paving · 4,575 ft · Rev 1",
  ]
}

test "a range across several cards offers each change for the length that it applies to" {
  tab = open_tab("/")
  tab.click("Open Left base 139+00 – 145+00")
  type_range(tab, "128+00", "147+00")
  expect choices(tab) == [
    "Mark 200 ft staked",
    "Mark 600 ft checked",
    "Mark 1,000 ft built",
    "Report 1,600 ft damaged",
    "Send 600 ft back to restake",
    "Send 1,000 ft back to recheck",
    "Send 100 ft back for rework",
  ]
}

test "each way of sending work back does what its button says, and is named in the lane's history" {
  (button, title, lengths) = each(
    ("Report 1,600 ft damaged", "Stakes damaged, 129+00 – 145+00", "5,100 ft|0 ft|0 ft|2,900 ft"),
    (
      "Send 600 ft back to restake",
      "Sent back to restake, 139+00 – 145+00",
      "4,100 ft|0 ft|1,000 ft|2,900 ft",
    ),
    (
      "Send 1,000 ft back to recheck",
      "Check withdrawn, 129+00 – 139+00",
      "3,500 ft|1,600 ft|0 ft|2,900 ft",
    ),
    (
      "Send 100 ft back for rework",
      "Sent back for rework, 128+00 – 129+00",
      "3,600 ft|600 ft|1,000 ft|2,800 ft",
    ),
  )

  tab = open_tab("/")
  show_lane(tab, "Left", "Base")
  tab.click("Open Left base 139+00 – 145+00")
  type_range(tab, "128+00", "147+00")
  tab.click(button)
  expect tab.texts(css(".column h3 small")).join("|") == lengths
  tab.click(css(".column[data-status=built] .title"))
  type_range(tab, "128+00", "147+00")
  expect tab.texts(css(".history .what"))
    == [title, "Built, 100+00 – 129+00", "Checked, 100+00 – 139+00"]
}

test "the slider moves one end, and leaves a typed end where it was" {
  tab = open_tab("/")
  tab.click("Open Left base 139+00 – 145+00")
  type_range(tab, "140+50", "143+50")
  expect tab.attribute(css(".picked"), "style") == "left: 25%; width: 50%;"
  tab.type("From station", "140+37")
  expect tab.value("Start of the part") == "14000"
  tab.type("End of the part", "14300")
  expect tab.value("From station") == "140+37" and tab.value("To station") == "143+00"
}

test "the slider moves the right end of a range that was typed down station" {
  tab = open_tab("/")
  tab.click("Open Left base 139+00 – 145+00")
  type_range(tab, "145+00", "139+00")
  tab.type("Start of the part", "14000")
  expect choices(tab)[0] == "Mark 500 ft checked"
}

test "a thumb moves its own end of the range and leaves the other, however that was typed" {
  // The ends are on stakes, between stakes, or beyond the card that was opened.
  (low, high) = each((139_00, 145_00), (140_37, 143_12), (128_00, 147_00))
  (from, to) = each((low, high), (high, low))
  (thumb, expected) =
    each(("Start of the part", [142_00, high]), ("End of the part", [low, 142_00]))

  tab = open_tab("/")
  tab.click("Open Left base 139+00 – 145+00")
  type_range(tab, "{from}", "{to}")
  tab.type(thumb, "14200")
  ends = ["From station", "To station"].filter_map(field => Units.feet.read(tab.value(field)))
  expect ends.sorted() == expected
}

test "a bad range is explained, and offers nothing" {
  tab = open_tab("/")
  tab.click("Open Left base 139+00 – 145+00")
  for (to, why) in [
    ("", "Enter both stations, like 122+50."),
    ("145+0", "Write a station like 122+50."),
    ("181+00", "The road runs from 100+00 to 180+00."),
    ("139+00", "The two stations have to differ."),
  ] {
    tab.type("To station", to)
    expect tab.is_visible(why) and choices(tab).is_empty()
  }

  tab.press("escape")
  expect tab.count(css("dialog")) == 0 and tab.is_disabled("Undo")
}

test "a dialog closes when another tab changes the job" {
  (first, second) = (open_tab("/"), open_tab("/"))
  first.click("Open Left base 139+00 – 145+00")
  expect first.count(css("dialog")) == 1
  second.click("Mark Left base 139+00 – 145+00 checked")
  expect first.count(css("dialog")) == 0
}

test "part of a flagged card is accepted, and the rest is sent back" {
  tab = open_tab("/")
  show_lane(tab, "Right", "Base")
  tab.click("Open Right base 112+00 – 118+00")
  expect tab.texts(css(".history .what"))[0]
    == "Design change, Rev 2, 112+00 – 118+00: Turn lane added at Mill Road"
  tab.type("To station", "114+00")
  tab.click("Accept 200 ft as built")
  tab.click("Open Right base 114+00 – 118+00")
  tab.click("Send 400 ft back for rework")
  expect cards(tab, "requested")[0] == "114+00 – 118+00 Right base · 400 ft · Rev 2"
  expect tab.count(css(".flagged.band")) == 0
}

test "a flagged card's dialog names the drawing that it was built to" {
  tab = open_tab("/")
  tab.click("Open Right base 112+00 – 118+00")
  expect tab.texts(css(".drawing span")) == ["Built to Rev 1"]
  tab.click("Accept 600 ft as built")
  tab.click("Open Right base 112+00 – 118+00")
  expect tab.texts(css(".drawing span")) == ["Built · Rev 2"]
}

test "accepted work keeps the drawing that it was built to, and a later flag names that" {
  tab = open_tab("/")
  accept_turn_lane(tab)
  tab.reload()
  show_lane(tab, "Right", "Base")
  accepted = built(tab)[2..5].list()
  expect tab.count(css(".flag, .flagged.band")) == 0

  issue_rev_3(tab, "110+00", "120+00")
  expect flags(tab) == ["Built to Rev 1"]
  expect built(tab)[2..5] == ["110+00 – 120+00", "Right base · 1,000 ft · Rev 3", "Built to Rev 1"]
  expect accepted == ["112+00 – 118+00", "Right base · 600 ft · Rev 2", "Accepted, built to Rev 1"]
}

test "accepted work can only be sent back, and is then built to the newer drawing" {
  tab = open_tab("/")
  show_lane(tab, "Right", "Base")
  accept_turn_lane(tab)
  expect tab.count(css(".note.accepted")) == 1
  tab.click("Open Right base 112+00 – 118+00")
  expect choices(tab) == ["Send 600 ft back for rework"]
  tab.click("Send 600 ft back for rework")
  expect cards(tab, "requested")[0] == "112+00 – 118+00 Right base · 600 ft · Rev 2"
  expect tab.count(css(".note.accepted")) == 0

  for status in ["staked", "checked", "built"] {
    tab.press_in("Mark Right base 112+00 – 118+00 {status}", "enter")
  }

  start_setback(tab, "Design change", "112+00", "118+00", [:right_base])
  tab.click("Issue Rev 3")
  expect flags(tab) == ["Built to Rev 2"]
}

test "accepted work doesn't merge with work that was done again, and each gets its own flag" {
  tab = open_tab("/")
  show_lane(tab, "Right", "Base")
  tab.click("Open Right base 112+00 – 118+00")
  tab.type("To station", "115+00")
  tab.click("Accept 300 ft as built")
  tab.click("Open Right base 115+00 – 118+00")
  tab.click("Send 300 ft back for rework")
  for status in ["staked", "checked", "built"] {
    tab.press_in("Mark Right base 115+00 – 118+00 {status}", "enter")
  }

  expect cards(tab, "built")[1..3] == [
    "112+00 – 115+00 Right base · 300 ft · Rev 2",
    "115+00 – 118+00 Right base · 300 ft · Rev 2",
  ]

  issue_rev_3(tab, "110+00", "120+00")
  expect tab.texts(css(".face:has(.flag) :is(.title, .flag)")) == [
    "110+00 – 115+00", "Built to Rev 1",
    "115+00 – 118+00", "Built to Rev 2",
    "118+00 – 120+00", "Built to Rev 1",
  ]
}
