import json
import test_tabs { css, open_tab, role }
import ./sample { sample_job }
import ./screen { type_range }

with test_tabs

test "the machines are listed by how soon they stop" {
  tab = open_tab("/")
  tab.click("Mark Right base 140+00 – 180+00 staked")
  tab.click("Mark Right base 140+00 – 180+00 checked")
  tab.click("Mark Left subgrade 168+00 – 180+00 staked")
  tab.click("Mark Left subgrade 163+00 – 180+00 checked")
  tab.click(role(:tab, "Machines"))
  expect tab.texts(css("tbody tr:first-child td"))
    == ["Grader 12", "Right subgrade", "142+00", "750 ft", "145+00", "Needs stakes in 0.4 days"]
  expect tab.texts(css("tbody td:last-child"))[1..] == [
    "Needs a check in 1.6 days",
    "Needs stakes in 1.8 days",
    "Needs subgrade in 4.2 days",
    "Finishes in 4.5 days",
  ]
}

test "the diary leads with the latest change, and has only the stretch that it affected" {
  tab = open_tab("/")
  tab.click("Open Left base 139+00 – 145+00")
  type_range(tab, "120+00", "142+00")
  tab.type("Note for the diary", "Ana and Luis")
  tab.click("Mark 300 ft checked")
  tab.click(role(:tab, "Diary"))
  expect tab.texts(css("tbody tr:first-child td"))[1..]
    == ["Checked", "Left base", "139+00 – 142+00", "300 ft", "Ana and Luis"]
  tab.click("Undo")
  expect tab.texts(css("tbody tr:first-child td"))[1] == "Stakes damaged"
}

test "a saved diary is shown, however far off its dates are" {
  at = each("0001-01-01T00:00:00Z", "9999-12-31T23:59:59Z")
  job = sample_job(Clock.now())
  saved = json.encode(job).replace(json.encode(job.diary[0].at), "\"{at}\"")
  expect saved.contains(at)
  tab = open_tab("/")
  tab.store(:local, "job", saved)
  tab.click(role(:tab, "Diary"))
  expect tab.count(role(:alert)) == 0 and tab.count(css("tbody tr")) == job.diary.size
}

test "the diary doesn't say that a stretch was checked because those on either side were" {
  tab = open_tab("/")
  tab.click("Open Left paving 123+00 – 180+00")
  type_range(tab, "130+00", "131+00")
  tab.click("Mark 100 ft staked")
  tab.click("Open Left paving 131+00 – 180+00")
  type_range(tab, "135+00", "137+00")
  tab.click("Mark 200 ft staked")
  tab.click("Open Left paving 130+00 – 131+00")
  type_range(tab, "130+00", "137+00")
  tab.click("Mark 300 ft checked")
  expect tab.is_visible("Checked: Left paving, 130+00 – 131+00, and 1 other stretch")
  tab.click("Open Left paving 131+00 – 135+00")
  expect tab.texts(css(".history .what")) == []
}
