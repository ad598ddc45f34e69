import test_tabs { css, open_tab }
import ./machine { Machine }
import ./screen { cards, headline, pick, tick, type_range }
import ./span { Span }

with test_tabs

test "a new job in meters is requested from end to end" {
  tab = open_tab("/")
  pick(tab, "Start a new job…")
  tab.type("Name", "Ring road")
  type_range(tab, "1+000", "3+500")
  expect tab.is_disabled("Start")
  tab.type("Stations", "In meters, as 1+250")
  expect tab.is_visible("2,500 m of road")
  tab.click("Start")
  expect cards(tab, "requested").size == 6
  expect cards(tab, "requested")[0] == "1+000 – 3+500 Left subgrade · 2,500 m · Rev 1"

  tab.click("Add a machine")
  tab.type("Name", "Grader")
  tab.type("Pace, in m a day", "130")
  tab.click("Save")
  expect tab.texts(css(".order")) == ["Stake 1+000 – 1+400"]
  expect tab.is_visible("400 m of the crew's 2,500 m, aiming 3 days ahead")
  tab.click("Mark Left subgrade 1+000 – 3+500 staked")
  tab.click("Mark Left subgrade 1+000 – 3+500 checked")
  expect headline(tab) == "Nothing will stall. Every machine is clear to the end of the road."
}

test "the sample only replaces a job after a yes" {
  tab = open_tab("/")
  pick(tab, "Rename…")
  tab.type("Name", "Mill Road")
  tab.press("enter")
  pick(tab, "Load the sample")
  tab.press("escape")
  expect tab.texts(css("h1")) == ["Mill Road"]
  pick(tab, "Load the sample")
  tab.click("Load it")
  expect tab.texts(css("h1")) == ["Route 9 widening (sample)"]
  tab.click("Undo")
  expect tab.texts(css("h1")) == ["Mill Road"]
}

test "a saved copy opens in another browser, unless its cards have a gap" {
  tab = open_tab("/")
  tab.click("Mark task 1 staked")
  pick(tab, "Save a copy")
  saved = tab.downloads()[0].body.utf8_lossy()

  other = open_tab("/", browser: "truck")
  other.add_file("good.json", "application/json", saved.bytes)
  other.add_file(
    "gap.json",
    "application/json",
    saved.replace(`"from":14800`, `"from":14900`).bytes,
  )
  pick(other, "Open a copy…")
  other.drop_files(css(".drop-zone"), ["gap.json"])
  expect other.has_text(css("dialog"), "Nothing was changed.")
  other.drop_files(css(".drop-zone"), ["good.json"])
  expect cards(other, "staked") == cards(tab, "staked") and cards(other, "staked").size == 4
}

test "a copy can be saved from the form for a new job, which stays as it was typed" {
  tab = open_tab("/")
  tab.click("Mark task 1 staked")
  pick(tab, "Start a new job…")
  tab.type("Name", "Spur")
  tab.click("Save a copy first")
  expect tab.downloads().map(file => file.name) == ["Route 9 widening (sample).json"]
  expect tab.stored(:local, "job") == tab.downloads()[0].text()
  expect tab.is_visible("Start a new job") and tab.value("Name") == "Spur"
}

test "Undo goes back as far as the warning says, to a job that was replaced" {
  set_time_limit(120s)
  tab = open_tab("/")
  var long = Job("Spur", :feet, Span.between(0, 100_000))
  long.place(Machine { lane: :left_subgrade, name: "Rig", position: 0, pace: 10_000 })
  long.crew.capacity = 50
  tab.add_file("spur.json", "application/json", json.encode(long).bytes)
  pick(tab, "Open a copy…")
  expect tab.has_text(
    css("dialog"),
    "goes back 100 changes, unless you leave the page or work in another tab",
  )
  tab.drop_files(css(".drop-zone"), ["spur.json"])

  for _ in 1..100 { tick(tab, 1) }
  for _ in 0..100 { tab.press("ctrl+z") }
  expect tab.texts(css("h1")) == ["Route 9 widening (sample)"]
}
