import test_tabs { css, open_tab, wait }
import ./helpers { close_behind, fast_paver }
import ./screen { copied_lines, issue_rev_3, open_job, orders, set_crew }

with test_tabs

test "the list has what each machine reaches within the lead, soonest first" {
  tab = open_tab("/")
  set_crew(tab, "5000", "3")
  expect orders(tab) == [
    "Stake 145+00 – 148+50",
    "Check 139+00 – 145+00",
    "Stake 123+00 – 129+00",
    "Check 163+00 – 168+00",
    "Stake 160+00 – 164+50",
    "Stake 145+00 – 147+00",
    "Stake 168+00 – 169+00",
  ]
  expect tab.texts(css(".tomorrow .due"))[..3] == [
    "Grader 12 needs it in 0.4 days",
    "Trimmer 3 needs it in 1.6 days",
    "Paver 1 needs it in 1.8 days",
  ]
  expect tab.texts(css(".tomorrow .due.danger")) == ["Grader 12 needs it in 0.4 days"]
  expect tab.is_visible("2,800 ft of the crew's 5,000 ft, aiming 3 days ahead")
  expect tab.attribute(css(".meter span"), "style") == "width: 56%;"
  expect tab.texts(css(".outcome")) == ["Once this is all checked, the first stall is in 2.7 days."]
  expect tab.count(css(".caution")) == 1 and tab.count(css(".waiting .caution")) == 1

  expect tab.texts(css("[data-lane=right_subgrade] .planned")) == ["1", "5"]
  expect tab.attribute(css(".planned", text: "1"), "style") == "left: 56.25%; width: 4.375%;"
}

test "after a design change, each task names the drawing to stake it from" {
  tab = open_tab("/")
  set_crew(tab, "2500", "1")
  issue_rev_3(tab, "145+00", "146+00")
  expect orders(tab) == ["Stake 145+00 – 146+00", "Stake 146+00 – 148+50"]
  expect tab.texts(css(".tomorrow .details"))
    == ["Right subgrade · 100 ft · Rev 3", "Right subgrade · 250 ft · Rev 1"]
}

test "a short day says what's left over, and when that will stall a machine" {
  tab = open_tab("/")
  set_crew(tab, "500", "2")
  expect orders(tab) == ["Stake 145+00 – 148+50", "Check 139+00 – 140+50"]
  expect tab.texts(css(".outcome > p")) == [
    "Once this is all checked, the first stall is in 1.8 days. Staying 2 days ahead takes 150 ft more.",
  ]
  tab.click("What doesn't fit")
  expect tab.texts(css(".overflow"))
    == ["Stake 123+00 – 124+00, Left paving", "Check 140+50 – 141+00, Left base"]

  expect copied_lines(tab)[1]
    == "1. Stake 145+00 – 148+50, Right subgrade · 350 ft · Rev 1. Grader 12 needs it in 0.4 days."
}

test "a list that all fits promises no stall, unless the layer below will cause one" {
  tab = open_tab("/")
  set_crew(tab, "2500", "2")
  expect tab.is_visible("Once this is all checked, no machine will stall for at least 2 days.")

  fast = open_job(fast_paver())
  expect fast.is_visible("2,200 ft of the crew's 2,500 ft, aiming 3 days ahead")
  expect fast.texts(css(".outcome"))
    == ["Once this is all checked, the first stall is in 1.6 days, when Paver 1 runs out of base."]
}

test "with nothing to stake, the closing sentence still gives a stall for the layer below" {
  expect open_job(close_behind(600)).texts(css(".outcome"))
    == ["There's nothing to stake. No machine will stall for at least 3 days."]
  expect open_job(close_behind(601)).texts(css(".outcome")) == [
    "There's nothing to stake. The first stall is in 0.9 days, when Trimmer runs out of subgrade.",
  ]
}

test "staking leaves a check to do, even after a double click" {
  tab = open_tab("/")
  set_crew(tab, "2500", "1")
  tab.double_click("Mark task 1 staked")
  expect orders(tab) == ["Check 145+00 – 148+50"]
  tab.click("Mark task 1 checked")
  expect tab.is_visible("There's nothing to stake. No machine will stall for at least 1 day.")
}

test "a double tap marks a task staked, and not checked as well" {
  tab = open_tab("/")
  tab.tap(css(".tomorrow li:first-child .done"))
  wait(100ms)
  tab.tap(css(".tomorrow li:first-child .done"))
  expect orders(tab)[0] == "Check 145+00 – 148+50"
}

test "the keyboard stays on a task from its staking to its check, and then in the list" {
  tab = open_tab("/")
  tab.press_in("Mark task 1 staked", "enter")
  expect tab.is_focused("Mark task 1 checked")
  tab.press("enter")
  expect orders(tab)[0] == "Check 139+00 – 145+00" and tab.is_focused(css(".tomorrow ol"))
}

test "the keyboard stays in the list when the task that it staked joins an earlier one" {
  tab = open_tab("/")
  tab.press_in("Mark task 6 staked", "enter")
  expect orders(tab).size == 5 and orders(tab)[1] == "Check 139+00 – 146+00"
  expect tab.is_focused(css(".tomorrow ol"))
}
