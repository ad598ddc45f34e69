// Ways for page tests to read the page.
import json
import test_tabs { BrowserTab, css, open_tab }
import ./job { Job }
import ./lane { Lane }

// The cards in a column, as in "100+00 – 110+00 Left base · 1,000 ft · Rev 1".
pub fn cards(tab: BrowserTab, status: Str) -> List<Text> {
  titles = tab.texts(css(".column[data-status={status}] .title"))
  details = tab.texts(css(".column[data-status={status}] .details"))
  List.filled_by(titles.size, i => "{titles[i]} {details[i]}")
}

pub fn show_lane(tab: BrowserTab, side: Str, layer: Str) {
  tab.click(css(".filters button", text: side))
  tab.click(css(".filters button", text: layer))
}

pub fn type_range(tab: BrowserTab, from: Str, to: Str) {
  tab.type("From station", from)
  tab.type("To station", to)
}

pub fn headline(tab: BrowserTab) -> Text { tab.texts(css(".headline p")).join(". ") }

pub fn pick(tab: BrowserTab, item: Str) {
  tab.click("Job")
  tab.click(item)
}

pub fn open_job(job: Job) -> BrowserTab {
  tab = open_tab("/")
  tab.store(:local, "job", json.encode(job))
  tab
}

pub fn stored_job(tab: BrowserTab) -> Job {
  json.try_decode<Job>(tab.stored(:local, "job") else "") else panic("the tab has saved a job")
}

// Opens Design change or Report damage, and fills in its range and lanes.
pub fn start_setback(tab: BrowserTab, button: Str, from: Str, to: Str, lanes: [Lane]) {
  tab.click(button)
  type_range(tab, from, to)
  for lane in Lane.all {
    if tab.is_checked(lane.label) != lanes.has(lane) { tab.click(lane.label) }
  }
}
