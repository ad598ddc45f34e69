// Ways for page tests to read the page.
import test_tabs { BrowserTab, css }

// The cards in a column, as in "100+00 – 110+00 Left base · 1,000 ft · Rev 1".
pub fn cards(tab: BrowserTab, status: Str) -> List<Text> {
  titles = tab.texts(css(".column[data-status={status}] .title"))
  details = tab.texts(css(".column[data-status={status}] .details"))
  List.filled_by(titles.size, i => "{titles[i]} {details[i]}")
}

pub fn show_lane(tab: BrowserTab, side: Str, layer: Str) {
  tab.click(css(".filters button", text: side))
  tab.click(css(".filters button", text: layer))
}

pub fn type_range(tab: BrowserTab, from: Str, to: Str) {
  tab.type("From station", from)
  tab.type("To station", to)
}

pub fn headline(tab: BrowserTab) -> Text { tab.texts(css(".headline p")).join(". ") }

pub fn pick(tab: BrowserTab, item: Str) {
  tab.click("Job")
  tab.click(item)
}
