import test_tabs { css, open_tab, role }
import ./screen { behind, headline, issue_rev_3 }

with test_tabs

test "the first stall follows the cards and the machines" {
  tab = open_tab("/")
  expect headline(tab)
    == "Grader 12 runs out of stakes in 0.4 days. Right subgrade at 145+00 needs staking."
  expect tab.attribute(css(".headline"), "data-urgency") == "urgent"
  tab.click("Change Grader 12")
  tab.type("Pace, in ft a day", "100")
  tab.click("Save")
  expect headline(tab)
    == "Trimmer 3 runs out of stakes in 1.6 days. Left base at 139+00 is staked, but not checked."
  expect tab.attribute(css(".headline"), "data-urgency") == "soon"
}

test "a machine can be placed at the end of the road, or just short of its stall" {
  tab = open_tab("/")
  for (name, station) in [("Grader 14", "180+00"), ("Grader 12", "144+50")] {
    tab.click("Change {name}")
    tab.type("Now at station", station)
    tab.click("Save")
  }

  expect headline(tab).starts_with("Grader 12 runs out of stakes in under 0.1 day.")
  expect tab.texts(css("{behind} .order")) == ["Check 163+00 – 168+00", "Stake 168+00 – 180+00"]
  tab.click(role(:tab, "Machines"))
  expect tab.texts(css("tbody tr:first-child td"))
    == ["Grader 14", "Left subgrade", "180+00", "700 ft", "180+00", "Nothing left ahead"]
}

test "a machine is added, heading down station" {
  tab = open_tab("/")
  tab.click("Add a machine to Right paving")
  expect tab.is_disabled("Save")
  tab.type("Name", " Paver 2 ")
  tab.type("Pace, in ft a day", "400")
  tab.type("Heading", "Down station")
  tab.type("Now at station", "190+00")
  expect tab.is_visible("The road runs from 100+00 to 180+00.") and tab.is_disabled("Save")
  tab.type("Now at station", "110+00")
  tab.click("Save")
  expect headline(tab)
    == "Paver 2 runs out of stakes now. Right paving at 110+00 is staked, but not checked."

  // Saving the form as it opens changes nothing.
  saved = tab.stored(:local, "job")
  tab.click("Change Paver 2")
  tab.click("Save")
  expect saved is not none and tab.stored(:local, "job") == saved
}

test "a machine moves only to a free lane, and leaves its old one" {
  tab = open_tab("/")
  tab.click("Change Paver 1")
  expect tab.count(css("dialog option")) == 2 + 2
  tab.type("Side and layer", "Right paving")
  tab.click("Save")
  expect tab.is_visible("Add a machine to Left paving")
  expect tab.count(css("[data-lane=right_paving] .machine")) == 1
}

test "with every machine removed, the page asks for one" {
  tab = open_tab("/")
  for name in ["Grader 14", "Trimmer 3", "Paver 1", "Grader 9", "Grader 12"] {
    tab.click("Change {name}")
    tab.click("Remove")
  }

  expect headline(tab) == "No machines yet. Add one to see where it will run out of stakes."
}

test "looking at a machine and saving it doesn't change tomorrow's list" {
  tab = open_tab("/")
  issue_rev_3(tab, "100+00", "180+00")
  orders = tab.texts(css(".tomorrow .order"))
  tab.click("Change Grader 14")
  tab.click("Save")
  expect tab.texts(css(".tomorrow .order")) == orders
}
