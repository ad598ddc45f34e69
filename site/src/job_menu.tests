import random
import test_tabs { BrowserTab, css, open_tab, role, wait }
import ./machine { Machine }
import ./screen { cards, headline, open_job, pick, tick, type_range }
import ./span { Span }

with test_tabs

test "a new job in meters is requested from end to end" {
  tab = open_tab("/")
  pick(tab, "Start a new job…")
  tab.type("Name", "Ring road")
  type_range(tab, "1+000", "3+500")
  expect tab.is_disabled("Start")
  tab.type("Stations", "In meters, as 1+250")
  expect tab.is_visible("2,500 m of road")
  tab.click("Start")
  expect cards(tab, "requested").size == 6
  expect cards(tab, "requested")[0] == "1+000 – 3+500 Left subgrade · 2,500 m · Rev 1"

  tab.click("Add a machine")
  tab.type("Name", "Grader")
  tab.type("Pace, in m a day", "130")
  tab.click("Save")
  expect tab.texts(css(".order")) == ["Stake 1+000 – 1+400"]
  tab.click("Mark Left subgrade 1+000 – 3+500 staked")
  tab.click("Mark Left subgrade 1+000 – 3+500 checked")
  expect headline(tab) == "Nothing will stall. Every machine is clear to the end of the road."
}

test "the sample only replaces a job after a yes" {
  tab = open_tab("/")
  pick(tab, "Rename…")
  tab.type("Name", "Mill Road")
  tab.press("enter")
  pick(tab, "Load the sample")
  tab.press("escape")
  expect tab.texts(css("h1")) == ["Mill Road"]
  pick(tab, "Load the sample")
  tab.click("Load it")
  expect tab.texts(css("h1")) == ["Route 9 widening (sample)"]
  tab.click("Undo")
  expect tab.texts(css("h1")) == ["Mill Road"]
}

test "a saved copy opens in another browser, unless its cards have a gap" {
  tab = open_tab("/")
  tab.click("Mark task 1 staked")
  pick(tab, "Save a copy")
  saved = tab.downloads()[0].body.utf8_lossy()

  other = open_tab("/", browser: "truck")
  other.add_file("good.json", "application/json", saved.bytes)
  other.add_file(
    "gap.json",
    "application/json",
    saved.replace(`"from":14800`, `"from":14900`).bytes,
  )
  pick(other, "Open a copy…")
  other.drop_files(css(".drop-zone"), ["gap.json"])
  expect other.has_text(css("dialog"), "Nothing was changed.")
  other.drop_files(css(".drop-zone"), ["good.json"])
  expect cards(other, "staked") == cards(tab, "staked") and cards(other, "staked").size == 4
}

test "a copy can be saved from the form for a new job, which stays as it was typed" {
  tab = open_tab("/")
  tab.click("Mark task 1 staked")
  pick(tab, "Start a new job…")
  tab.type("Name", "Spur")
  tab.click("Save a copy first")
  expect tab.downloads().map(file => file.name) == ["Route 9 widening (sample).json"]
  expect tab.stored(:local, "job") == tab.downloads()[0].text()
  expect tab.is_visible("Start a new job") and tab.value("Name") == "Spur"
}

test "a saved job that can't be read is reported, and isn't thrown away" {
  tab = open_tab("/")
  tab.store(:local, "job", "not a job")
  tab.reload()
  expect tab.has_text(role(:alert), "couldn't be read")
  tab.click("Mark task 1 staked")
  expect tab.stored(:local, "job.unread") == "not a job"
}

test "when storage is full, the page says so" {
  tab = open_tab("/")
  tab.set_storage_full(true)
  tab.click("Mark task 1 staked")
  expect tab.has_text(css(".page > .alert"), "wasn't saved")
  tab.click("Mark task 1 checked")
  expect cards(tab, "checked").has("142+00 – 160+00 Right subgrade · 1,800 ft · Rev 1")
}

test "Undo goes back as far as the warning says, to a job that was replaced" {
  set_time_limit(120s)
  tab = open_tab("/")
  var long = Job("Spur", :feet, Span.between(0, 100_000))
  long.place(Machine { lane: :left_subgrade, name: "Rig", position: 0, pace: 10_000 })
  long.crew.capacity = 50
  tab.add_file("spur.json", "application/json", json.encode(long).bytes)
  pick(tab, "Open a copy…")
  expect tab.has_text(
    css("dialog"),
    "goes back 100 changes, unless you leave the page or work in another tab",
  )
  tab.drop_files(css(".drop-zone"), ["spur.json"])

  for _ in 1..100 { tick(tab, 1) }
  for _ in 0..100 { tab.press("ctrl+z") }
  expect tab.texts(css("h1")) == ["Route 9 widening (sample)"]
}

test "a job that's still on the screen isn't called the sample when the saved one can't be read" {
  tab = open_job(Job("Spur", :feet, Span.between(0, 900)))
  tab.store(:local, "job", "not a job")
  expect tab.texts(css("h1, .page > .alert")) == [
    "Spur",
    "The job saved in this browser couldn't be read, so it isn't the one shown here. To download it, choose “Save the unread job” from the Job menu.",
  ]
}

test "a job that couldn't be read can still be saved after a change and a reload" {
  tab = open_tab("/")
  tab.click("Job")
  expect tab.is_visible("Save a copy") and not tab.is_visible("Save the unread job")
  tab.store(:local, "job", "not a job")
  tab.reload()
  tab.click("Mark task 1 staked")
  tab.reload()
  pick(tab, "Save the unread job")
  expect tab.downloads().map(file => file.text()) == ["not a job"]
}

// What "Save the unread job" downloads, or none if the menu doesn't offer it.
fn handed_over(tab: BrowserTab) -> List<Text>? {
  before = tab.downloads().size
  tab.press_in("Job", "enter")
  if not tab.is_visible("Save the unread job") {
    tab.press("escape")
    return none
  }

  tab.press_in("Save the unread job", "enter")
  wait(2s)
  tab.downloads()[before..].map(file => file.text()).sorted()
}

type Event = spoil | work | reload | fill_or_empty | clear

test "each unread job is handed over exactly, for just as long as the browser keeps it" {
  set_time_limit(120s)
  var rng = random.new(each(0..4))
  spur = json.encode(Job("Côte – 東", :feet, Span.between(0, 900)))
  texts: List<Text> = ["", " not a job\r\n", spur.replace(`"revision":1`, `"revision":0`)]
  tab = open_tab("/")
  var is_full = false, spoiled = rng.below(texts.size)

  // Every run has a second unread job, and a save that fails while it's there.
  opening: List<Event> = [
    :work, :spoil, :work, :spoil, :fill_or_empty, :work, :fill_or_empty, :work,
  ]
  for event in opening + List.filled_by(10, _ => Event.all[rng.below(Event.all.size)]) {
    match event {
      :spoil => {
        spoiled += 1
        tab.store(:local, "job", texts[spoiled % texts.size])
      }
      :work => tick(tab, 1)
      :reload => tab.reload()
      :fill_or_empty => {
        is_full = not is_full
        tab.set_storage_full(is_full)
      }
      :clear => {
        for key in tab.stored_keys(:local) { tab.store(:local, key, none) }
      }
    }

    kept = texts.filter(text => tab.stored_keys(:local).any(key => tab.stored(:local, key) == text))
    expect handed_over(tab) == if kept.is_empty() { none } else { some(kept.sorted()) }
  }
}
