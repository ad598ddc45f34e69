import test_tabs { css, open_tab, role, wait }
import ./helpers { fast_paver }
import ./lane { Lane }
import ./screen { open_job, tick }

with test_tabs

test "looking ahead moves each machine at its pace until it stalls, and changes nothing" {
  tab = open_tab("/")
  tab.type("Tenths of a day ahead", "15")
  expect tab.attribute(css("[data-lane=left_subgrade] .machine"), "style") == "left: 73.125%;"
  tab.type("Tenths of a day ahead", "20")
  expect tab.texts(css("output")) == ["In 2 days"]
  expect tab.texts(css(".stall")) == ["0.1 days", "Stalled", "Stalled", "1.2 days", "Stalled"]
  expect tab.attribute(css("[data-lane=left_subgrade] .machine"), "style") == "left: 77.5%;"
  expect tab.attribute(css("[data-lane=left_subgrade] .band[data-status=built]"), "style")
    == "left: 0%; width: 77.5%;"

  tab.click("With tomorrow's list done")
  expect tab.texts(css(".stall")) == ["0.8 days", "0.8 days", "0.7 days", "1.2 days", "0.8 days"]
  tab.click("Leave the preview")
  expect tab.texts(css(".stall")) == ["2.1 days", "1.6 days", "1.8 days", "3.2 days", "0.4 days"]
  expect tab.is_disabled("Undo")
}

test "playing can be paused, and ends after five days" {
  tab = open_tab("/")
  tab.click("Play ahead")
  wait(1s)
  tab.click("Pause")
  paused = tab.texts(css("output"))
  wait(1s)
  expect tab.texts(css("output")) == paused and paused != ["Now"]
  tab.click("Play ahead")
  wait(8s)
  expect tab.texts(css("output")) == ["In 5 days"] and tab.is_visible("Play ahead")
}

test "a change to the job ends the preview, and so does a click on the map" {
  tab = open_tab("/")
  tab.click("Play ahead")
  tab.click("Mark task 1 staked")
  wait(1s)
  expect tab.texts(css("output")) == ["Now"]

  tab.type("Tenths of a day ahead", "20")
  tab.click(css("[data-lane=left_base] .track"))
  expect tab.texts(css("output")) == ["Now"] and tab.count(css("dialog")) == 0
}

test "the keyboard can find out how far a preview has built" {
  tab = open_tab("/")
  tab.type("Tenths of a day ahead", "20")
  tab.focus("Leave the preview")
  tab.press("tab")
  tab.press("tab")
  wait(1s)
  expect tab.texts(role(:tooltip)) == ["Built, 100+00 – 162+00"]
}

test "each card on the map is either on the board or reached by Tab, and never both" {
  tab = open_tab("/")
  tab.type("Tenths of a day ahead", each("0", "20"))
  if each(false, true) { tab.click("With tomorrow's list done") }
  for lane in Lane.all {
    for nth in 1..=tab.count(css("[data-lane={lane.name}] .band")) {
      band = css("[data-lane={lane.name}] .band:nth-child({nth})")
      tip = tab.attribute(band, "data-tip") else ""
      (status, range) = tip.cut_text(", ")
      column = ".column[data-status={status.lower_ascii()}]"
      on_board = tab.count(css("{column} [aria-label='Open {lane.label} {range else ""}']"))
      expect on_board + Int(tab.attribute(band, "tabindex") == "0") == 1
    }
  }
}

test "a preview has a paver wait for its base, and go on the next morning" {
  tab = open_job(fast_paver())
  for (tenths, station, flag) in [
    ("0", "110+00", "No base in 1.6 days"),
    ("5", "117+50", "No base in 1.1 days"),
    ("10", "125+00", "No base in 0.6 days"),
    ("19", "135+00", "No base now"),
    ("20", "135+00", "No base in 0.2 days"),
    ("30", "139+00", "No base now"),
  ] {
    tab.type("Tenths of a day ahead", tenths)
    expect tab.attribute(css("[data-lane=left_paving] .band[data-status=built]"), "data-tip")
      == "Built, 100+00 – {station}"
    expect tab.texts(css(".stall.for-ground")) == [flag]
  }
}

test "a preview of a list that's partly ticked off does just what's left of it" {
  tab = open_tab("/")
  tick(tab, 1)
  tick(tab, 1)
  expect tab.count(css("[data-lane] .planned")) == 5
  tab.type("Tenths of a day ahead", "20")
  tab.click("With tomorrow's list done")
  expect tab.texts(css(".stall")) == ["0.8 days", "0.8 days", "0.7 days", "1.2 days", "0.8 days"]
}
