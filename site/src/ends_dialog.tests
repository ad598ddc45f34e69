import test_tabs { BrowserTab, css, open_tab, role }
import ./lane { Lane }
import ./screen {
  accept_turn_lane, behind, cards, flags, headline, orders, pick, show_lane, start_job,
  start_setback, stored_job, type_range,
}

with test_tabs

fn type_ends(tab: BrowserTab, from: Str, to: Str) {
  pick(tab, "Change the ends…")
  type_range(tab, from, to)
}

const submit = "dialog button.primary"

// Changes the ends, and returns what the form said first.
fn change_ends(tab: BrowserTab, from: Str, to: Str) -> List<Text> {
  type_ends(tab, from, to)
  cost = tab.texts(css(".cost li"))
  tab.click(css(submit))
  cost
}

fn outlook(tab: BrowserTab) -> List<Text> { tab.texts(css(".stall, .tomorrow")) }

fn refusal(card: Str) -> Text {
  "That would cut off flagged work in {card}. Accept it or send it back first."
}

test "road that's added is requested in every lane, as one step for Undo" {
  tab = open_tab("/")
  (sample, before) = (tab.texts(css("main")), outlook(tab))
  pick(tab, "Change the ends…")
  expect (tab.value("From station"), tab.value("To station")) == ("100+00", "180+00")
  tab.click("Cancel")

  expect change_ends(tab, "100+00", "200+00")
    == ["2,000 ft is added, as Requested at Rev 2.", "No road is cut off."]
  longer = cards(tab, "requested")
  expect longer.size == 14
  expect longer.filter(card => card.starts_with("180+00 – 200+00"))
    == Lane.all.map(lane => "180+00 – 200+00 {lane.label} · 2,000 ft · Rev 2")
  expect outlook(tab) == before and tab.count(css(".stall")) == 5

  tab.click("Undo")
  expect tab.texts(css("main")) == sample and tab.is_disabled("Undo")
  tab.click("Redo")
  expect cards(tab, "requested") == longer
}

test "the ends are read in the job's units, in either order" {
  tab = open_tab("/")
  start_job(tab, :meters, "1+000", "2+000")
  expect change_ends(tab, "2+500", "0+500")
    == ["1,000 m is added, as Requested at Rev 1.", "No road is cut off."]
  expect tab.count(css(".face")) == 6
  expect cards(tab, "requested")
    == Lane.all.map(lane => "0+500 – 2+500 {lane.label} · 2,000 m · Rev 1")
}

test "stakes that are cut off leave the list, and don't come back with the road" {
  tab = open_tab("/")
  expect change_ends(tab, "100+00", "165+00")
    == ["No road is added.", "1,500 ft is cut off, with 300 ft of stakes and no built work."]
  expect orders(tab)[3] == "Check 163+00 – 165+00"
  expect tab.is_visible("2,400 ft of the crew's 2,500 ft, aiming 3 days ahead")
  expect not tab.is_visible("What doesn't fit")

  _ = change_ends(tab, "100+00", "180+00")
  before = tab.texts(css("main"))
  tab.reload()
  expect tab.texts(css("main")) == before
  show_lane(tab, "Left", "Subgrade")
  expect cards(tab, "staked") == ["163+00 – 165+00 Left subgrade · 200 ft · Rev 1"]
  expect cards(tab, "requested") == ["165+00 – 180+00 Left subgrade · 1,500 ft · Rev 2"]
}

test "a machine that's cut off moves to the end, and the diary is as it was" {
  tab = open_tab("/")
  tab.click(role(:tab, "Diary"))
  diary = tab.texts(css("tbody tr"))
  expect change_ends(tab, "100+00", "145+00") == [
    "No road is added.",
    "3,500 ft is cut off, with 3,150 ft of stakes and 300 ft of built work.",
    "Grader 14 moves to 145+00.",
  ]
  expect headline(tab).starts_with("Trimmer 3 runs out of stakes in 1.6 days.")
  expect orders(tab) == ["Check 139+00 – 145+00", "Stake 123+00 – 129+00"]
  expect tab.attribute(css("[data-lane=left_subgrade] .machine"), "style") == "left: 100%;"
  expect tab.texts(css("tbody tr")) == diary
  expect diary.any(row => row.contains("Stakes damaged") and row.contains("145+00 – 148+50"))
}

test "road that's added behind the machines waits there" {
  tab = open_tab("/")
  tasks = tab.texts(css(".tomorrow ol li"))
  expect change_ends(tab, "90+00", "180+00")
    == ["1,000 ft is added, as Requested at Rev 2.", "No road is cut off."]
  expect stored_job(tab).machines.map(it => it.position) == [148_00, 129_00, 110_00, 124_00, 142_00]
  expect tab.texts(css(".tomorrow ol li")) == tasks

  expect tab.texts(css("{behind} .order")) == List.filled(5, "Stake 90+00 – 100+00")
  expect tab.texts(css("{behind} .details"))
    == Lane.all.filter(it => it != :right_paving).map(lane => "{lane.label} · 1,000 ft · Rev 2")
}

test "ends that can't be used are refused with a reason, and the same ends are no step" {
  tab = open_tab("/")
  start_job(tab, :feet, "10+00", "30+00")
  before = stored_job(tab)
  apart = "The new range has to share some length with the old one, 10+00 – 30+00."
  pick(tab, "Change the ends…")
  for (from, to, why) in [
    ("30+00", "50+00", apart[..]),
    ("0+00", "10+00", apart[..]),
    ("20+00", "20+00", "The two stations have to differ."),
    ("10+00", "12+5", "Write a station like 122+50."),
    ("10+00", "", "Enter both stations, like 122+50."),
  ] {
    type_range(tab, from, to)
    tab.press("enter")
    expect tab.texts(css(".reading, .cost")) == [why] and tab.is_disabled(css(submit))
  }

  type_range(tab, "10+00", "30+00")
  tab.click(css(submit))
  expect stored_job(tab) == before and tab.count(css("dialog")) == 0
  tab.click("Undo")
  expect tab.texts(css("h1")) == ["Route 9 widening (sample)"]
}

test "the map shows the whole road once the ends have moved, and not before" {
  tab = open_tab("/")
  start_job(tab, :feet, "10+00", "30+00")
  tab.type("Start of the map", "50")
  tab.type("End of the map", "75")
  expect change_ends(tab, "10+00", "30+00") == ["No road is added.", "No road is cut off."]
  expect tab.texts(css(".ruler span"))[..2] == ["20+00", "20+50"]

  expect change_ends(tab, "29+99", "50+00") == [
    "2,000 ft is added, as Requested at Rev 1.",
    "1,999 ft is cut off, with no stakes and no built work.",
  ]
  expect (tab.value("Start of the map"), tab.value("End of the map")) == ("0", "100")
  expect tab.texts(css(".ruler span")) == ["30+00", "35+00", "40+00", "45+00", "50+00"]
  expect tab.attribute(css("[data-lane=left_base] .band"), "aria-label")
    == "Requested, 29+99 – 50+00"

  tab.type("Start of the map", "50")
  for button in ["Undo", "Redo"] {
    tab.click(button)
    expect tab.value("Start of the map") == "50"
  }
}

test "a job that has lost its newest cards opens from a copy, and keeps its revision" {
  tab = open_tab("/")
  accept_turn_lane(tab)
  expect change_ends(tab, "125+00", "147+00")[2..]
    == ["Grader 14 moves to 147+00.", "Paver 1 moves to 125+00.", "Grader 9 moves to 125+00."]
  pick(tab, "Save a copy")

  other = open_tab("/", browser: "truck")
  other.add_file("short.json", "application/json", tab.downloads()[0].body)
  pick(other, "Open a copy…")
  other.drop_files(css(".drop-zone"), ["short.json"])
  expect stored_job(other) == stored_job(tab)
  expect other.has_text(css("hgroup"), "125+00 – 147+00 · Rev 2")
  other.click("Design change")
  expect other.is_visible("Issue Rev 3")
}

test "the sample can grow to the longest road, and shrink to a foot" {
  tab = open_tab("/")
  expect change_ends(tab, "0", "99999+99")[0] == "9,991,999 ft is added, as Requested at Rev 2."
  expect headline(tab).starts_with("Grader 12 runs out of stakes in 0.4 days.")
  accept_turn_lane(tab)
  expect change_ends(tab, "99999+98", "99999+99")[1..3] == [
    "9,999,998 ft is cut off, with 8,550 ft of stakes and 15,900 ft of built work.",
    "Grader 14 moves to 99999+98.",
  ]
  tab.reload()
  expect cards(tab, "requested")
    == Lane.all.map(lane => "99999+98 – 99999+99 {lane.label} · 1 ft · Rev 2")
}

test "ends that would cut off a flagged foot are refused, and the form names its whole card" {
  tab = open_tab("/")
  (from, to) = each(("120+00", "180+00"), ("112+01", "180+00"), ("100+00", "117+99"))
  type_ends(tab, from, to)
  expect tab.texts(css(".reading, .cost")) == [refusal("Right base 112+00 – 118+00")]
  expect tab.is_disabled(css(submit))
  tab.press("enter")
  tab.click("Cancel")
  expect tab.stored(:local, "job") is none and flags(tab) == ["Built to Rev 1"]
}

test "the ends can meet a flag, and can cut its work off once that's accepted" {
  tab = open_tab("/")
  _ = change_ends(tab, "112+00", "180+00")
  expect stored_job(tab).road.span.from == 112_00 and flags(tab) == ["Built to Rev 1"]
  accept_turn_lane(tab)
  _ = change_ends(tab, "120+00", "180+00")
  expect stored_job(tab).road.span.from == 120_00
}

test "the form names the first flag in the board's order, until each is accepted or sent back" {
  tab = open_tab("/")
  start_setback(tab, "Design change", "140+00", "146+00", [:left_subgrade])
  tab.click("Issue Rev 3")
  type_ends(tab, "120+00", "143+00")
  expect tab.texts(css(".reading")) == [refusal("Left subgrade 140+00 – 146+00")]
  tab.click("Cancel")
  tab.click("Open Left subgrade 140+00 – 146+00")
  tab.click("Send 600 ft back for rework")
  type_ends(tab, "120+00", "143+00")
  expect tab.texts(css(".reading")) == [refusal("Right base 112+00 – 118+00")]
}
