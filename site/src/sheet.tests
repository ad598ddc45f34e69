import random
import test_tabs { BrowserTab, css, open_tab }
import ./helpers { patchwork }
import ./screen { cards, open_job, orders, set_crew, stored_job, tick }

with test_tabs

// The sample's list, once its first task is checked.
const rest_of_sheet: List<Text> = [
  "Check 139+00 – 145+00",
  "Stake 123+00 – 129+00",
  "Check 163+00 – 168+00",
  "Stake 160+00 – 163+50",
  "Stake 145+00 – 146+00",
]

// The feet of a numbered task, read from the screen.
fn feet_on_row(tab: BrowserTab, job: Job, number: Int) -> List<(Int, Int)> {
  row = tab.texts(css(".tomorrow ol li:nth-child({number}) :is(.order, .details)"))
  [_, from, _, to] = row[0].words().list() else panic("an order has a verb and a range")
  lane = Lane.all.first_where(it => row[1].starts_with(it.label)) else panic("it has a lane")
  (some(first), some(end)) = (job.units.read(from), job.units.read(to)) else panic("no stations")
  List.filled_by(end - first, n => (Int(lane), first + n))
}

fn numbered_feet(tab: BrowserTab, job: Job) -> List<(Int, Int)> {
  List.filled_by(orders(tab).size, i => i + 1).flat_map(n => feet_on_row(tab, job, n)).sorted()
}

fn feet_changed(was: Job, now: Job) -> List<(Int, Int)> {
  Lane.all.flat_map(lane => {
    List
      .filled_by(was.road.span.length(), n => (Int(lane), was.road.span.from + n))
      .filter(((_, foot)) => was.road.at(lane, foot) != now.road.at(lane, foot))
  })
}

fn closing(tab: BrowserTab) -> List<Text> { tab.texts(css(".outcome > p, .overflow")) }

test "ticking a task off leaves the others as they were printed, and so does Undo" {
  tab = open_tab("/")
  tick(tab, 1)
  tick(tab, 1)
  expect orders(tab) == rest_of_sheet
  expect tab.texts(css(".outcome > p")) == [
    "Once this is all checked, the first stall is in 2.7 days. Staying 3 days ahead takes 300 ft more. Another 200 ft is waiting on the layer below.",
  ]

  tick(tab, 1)
  tab.click("Undo")
  expect orders(tab) == rest_of_sheet
}

test "ticking off the whole sheet records just what was on it, and then the list refills" {
  tab = open_tab("/")
  for order in orders(tab) {
    if order.starts_with("Stake") { tick(tab, 1) }
    tick(tab, 1)
  }

  checked = cards(tab, "checked")
  expect checked.has("142+00 – 163+50 Right subgrade · 2,150 ft · Rev 1")
  expect checked.has("129+00 – 146+00 Left base · 1,700 ft · Rev 1")
  expect orders(tab) == ["Stake 146+00 – 147+00", "Stake 168+00 – 169+00", "Stake 163+50 – 164+50"]
}

test "until the sheet is done, the list is just what's left of it, whatever is ticked or undone" {
  set_time_limit(120s)
  seed = each(0..8)
  job = patchwork(seed)
  tab = open_job(job)
  tab.click("What doesn't fit")
  var rng = random.new(seed), left = numbered_feet(tab, job)
  printed = closing(tab)
  while not left.is_empty() {
    expect numbered_feet(tab, job) == left and closing(tab) == printed
    (before, rows) = (stored_job(tab), orders(tab))
    number = 1 + rng.below(rows.size)
    ticked = feet_on_row(tab, job, number)
    tick(tab, number)
    expect feet_changed(before, stored_job(tab)) == ticked
    if rows[number - 1].starts_with("Check") { left.retain(foot => not ticked.has(foot)) }
    if left.is_empty() or rng.below(3) == 0 {
      after = orders(tab)
      tab.press("ctrl+z")
      expect orders(tab) == rows and stored_job(tab) == before
      tab.press("ctrl+shift+z")
      expect orders(tab) == after
    }
  }

  // It has refilled, to just what a reload gives.
  refilled = orders(tab)
  tab.reload()
  expect orders(tab) == refilled and not refilled.is_empty()
}

test "a task that's staked joins the check that it carries on from" {
  tab = open_tab("/")
  tab.click("Mark task 6 staked")
  expect orders(tab).size == 5 and orders(tab)[1] == "Check 139+00 – 146+00"
  expect tab.is_visible("Staked: Left base, 145+00 – 146+00")
}

test "a change that isn't a tick refills the list, and undoing it brings the sheet back" {
  tab = open_tab("/")
  tick(tab, 1)
  tick(tab, 1)
  set_crew(tab, "2500", "3")
  expect orders(tab) == rest_of_sheet
  tab.click("Mark Right paving 106+00 – 112+00 checked")
  expect orders(tab).last() == "Stake 168+00 – 169+00"
  tab.click("Undo")
  expect orders(tab) == rest_of_sheet

  open_tab("/").click("Mark Left base 139+00 – 145+00 checked")
  expect orders(tab)[0] == "Stake 123+00 – 129+00" and orders(tab).has("Stake 168+00 – 169+00")
}

test "the sheet is kept on coming back to the tab, even if its ticks couldn't be saved" {
  tab = open_tab("/")
  tab.set_storage_full(each(false, true))
  tick(tab, 1)
  tick(tab, 1)
  tab.hide()
  tab.show()
  expect orders(tab) == rest_of_sheet
}
