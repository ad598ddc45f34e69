// What page tests share: ways to open the page, to read it and to work it. The jobs that they open
// are in helpers.tests.
import json
import test_tabs { BrowserTab, css, open_tab }
import ./job { Job }
import ./lane { Lane }
import ./machine { Heading }
import ./units { Units }

// The browser's storage.

pub fn open_job(job: Job) -> BrowserTab {
  tab = open_tab("/")
  tab.store(:local, "job", json.encode(job))
  tab
}

pub fn stored_job(tab: BrowserTab) -> Job {
  json.try_decode<Job>(tab.stored(:local, "job") else "") else panic("the tab has saved a job")
}

// Saves a job as another tab would, without this one hearing of it.
pub fn store_unheard(tab: BrowserTab, job: Job) {
  tab.store(:local, "job", json.encode(job), is_heard: false)
}

// Reading the page.

pub const behind = ".waiting[aria-label='Waiting behind a machine']"
pub const below = ".waiting[aria-label='Waiting on the layer below']"

// The cards in a column, as in "100+00 – 110+00 Left base · 1,000 ft · Rev 1".
pub fn cards(tab: BrowserTab, status: Str) -> List<Text> {
  titles = tab.texts(css(".column[data-status={status}] .title"))
  details = tab.texts(css(".column[data-status={status}] .details"))
  List.filled_by(titles.size, i => "{titles[i]} {details[i]}")
}

pub fn flags(tab: BrowserTab) -> List<Text> { tab.texts(css(".note.flag")) }

pub fn headline(tab: BrowserTab) -> Text { tab.texts(css(".headline p")).join(". ") }

// The numbered tasks, as in "Stake 145+00 – 148+50".
pub fn orders(tab: BrowserTab) -> List<Text> { tab.texts(css(".tomorrow ol .order")) }

pub fn warnings(tab: BrowserTab, number: Int) -> List<Text> {
  tab.texts(css(".tomorrow ol li:nth-child({number}) .caution"))
}

pub fn copied_lines(tab: BrowserTab) -> List<Text> {
  tab.click("Copy the list")
  (tab.copied() else "").lines().map(line => "{line}")
}

// Working the page.

pub fn pick(tab: BrowserTab, item: Str) {
  tab.click("Job")
  tab.click(item)
}

pub fn show_lane(tab: BrowserTab, side: Str, layer: Str) {
  tab.click(css(".filters button", text: side))
  tab.click(css(".filters button", text: layer))
}

pub fn type_range(tab: BrowserTab, from: Str, to: Str) {
  tab.type("From station", from)
  tab.type("To station", to)
}

// Drags the only card in one column onto the only card in another.
pub fn drag_card(tab: BrowserTab, from: Str, to: Str) {
  tab.drag(css(".column[data-status={from}] .details"), css(".column[data-status={to}] .details"))
}

// This uses the keyboard, since a second click in the same place would be taken for a double click.
pub fn tick(tab: BrowserTab, number: Int) {
  tab.press_in(css(".tomorrow ol li:nth-child({number}) .done"), "enter")
}

pub fn start_job(tab: BrowserTab, units: Units, from: Str, to: Str) {
  pick(tab, "Start a new job…")
  tab.type("Name", "Spur")
  tab.type("Stations", if units == :feet { "In feet, as 12+50" } else { "In meters, as 1+250" })
  type_range(tab, from, to)
  tab.click("Start")
}

pub fn set_crew(tab: BrowserTab, capacity: Str, lead: Str) {
  tab.click("Crew settings")
  tab.type("Covers, in ft a day", capacity)
  tab.type("Days to stay ahead", lead)
  tab.click("Save")
}

// Fills in the machine's form that's open, and saves it.
pub fn save_machine(tab: BrowserTab, name: Str, station: Str, pace: Str, heading: Heading = :up) {
  tab.type("Name", name)
  tab.type("Now at station", station)
  if heading == :down { tab.type("Heading", "Down station") }
  tab.type("Pace, in ft a day", pace)
  tab.click("Save")
}

// Opens Design change or Report damage, and fills in its range and lanes.
pub fn start_setback(tab: BrowserTab, button: Str, from: Str, to: Str, lanes: [Lane]) {
  tab.click(button)
  type_range(tab, from, to)
  for lane in Lane.all {
    if tab.is_checked(lane.label) != lanes.has(lane) { tab.click(lane.label) }
  }
}

// Working the sample. Its turn lane is the one design change so far, and the one flagged card.

pub fn accept_turn_lane(tab: BrowserTab) {
  tab.click("Open Right base 112+00 – 118+00")
  tab.click("Accept 600 ft as built")
}

pub fn rework_turn_lane(tab: BrowserTab) {
  tab.click("Open Right base 112+00 – 118+00")
  tab.click("Send 600 ft back for rework")
}

// Issues the next design change, over every lane.
pub fn issue_rev_3(tab: BrowserTab, from: Str, to: Str) {
  tab.click("Design change")
  type_range(tab, from, to)
  tab.click("Issue Rev 3")
}
