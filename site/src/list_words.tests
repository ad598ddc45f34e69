import test_tabs { css, open_tab }
import ./helpers { flagged, second_paver, short_road, unbuilt, warnings_due }
import ./screen {
  accept_turn_lane, below, copied_lines, open_job, orders, save_machine, set_crew, warnings,
}
import ./sheet { plan_for }

with test_tabs

test "the copied list says all that the screen does about each task" {
  tab = open_tab("/")
  set_crew(tab, each("500", "9000"), each("2", "10"))
  lines = copied_lines(tab)
  expect lines.size == 1 + orders(tab).size + tab.count(css(".waiting h3, .waiting li"))
  expect orders(tab).size > 1
  for number in 1..=orders(tab).size {
    for shown in tab.texts(css(".tomorrow li:nth-child({number}) > div > *")) {
      expect lines[number].contains(shown)
    }
  }
}

test "a task over flagged work says so, until the work is accepted" {
  tab = open_tab("/")
  tab.click("Add a machine to Right paving")
  save_machine(tab, "Paver 2", "106+00", "700")
  expect [0, 2, 4].map(i => orders(tab)[i])
    == ["Check 106+00 – 112+00", "Stake 112+00 – 118+00", "Stake 118+00 – 121+50"]
  expect warnings(tab, 3) == [flagged]
  expect warnings(tab, 1) == [] and warnings(tab, 5) == []

  tab.set_printing(true)
  expect tab.is_visible(flagged)
  tab.set_printing(false)
  accept_turn_lane(tab)
  expect warnings(tab, 3) == []
}

test "a line over a layer that's flagged and unfinished gives both warnings" {
  tab = open_job(second_paver())
  tab.click("Open Right base 112+00 – 118+00")
  tab.type("To station", "114+00")
  tab.click("Send 200 ft back for rework")
  expect tab.texts(css("{below} li:nth-child(2) .caution")) == [unbuilt, flagged]
  expect copied_lines(tab)
    .has("Stake 112+00 – 118+00, Right paving · 600 ft · Rev 2. {unbuilt} {flagged}")
}

test "each task warns of just what's directly beneath it, on the screen, in print and in the copy" {
  job = short_road(each(0..12))
  tab = open_job(job)
  lines = copied_lines(tab)
  for is_printing in [false, true] {
    tab.set_printing(is_printing)
    for i, task in plan_for(job).tasks {
      due = warnings_due(job, task.lane, task.span)
      expect warnings(tab, i + 1) == due
      expect [unbuilt, flagged].all(words => lines[i + 1].contains(words) == due.has(words))
    }
  }
}
