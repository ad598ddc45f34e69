import test_tabs { BrowserTab, css, open_tab }
import ./card { State }
import ./helpers { second_paver, short_road, unbuilt, warnings_due }
import ./screen {
  behind, below, copied_lines, open_job, orders, rework_turn_lane, save_machine, start_job, tick,
  warnings,
}
import ./sheet { plan_for }

with test_tabs

fn orders_behind(tab: BrowserTab) -> List<Text> { tab.texts(css("{behind} .order")) }

// Goes a foot at a time, and starts a new line wherever the card changes.
fn waiting_due(job: Job) -> List<(Lane, Span, State)> {
  var due = List<(Lane, Span, State)>()
  for lane in Lane.all {
    machine = job.machine_in(lane) else continue
    for foot in job.road.span.from..job.road.span.to {
      state = job.road.at(lane, foot) else panic("it's on the road")
      is_behind = (foot < machine.position) == (machine.heading == :up)
      if not is_behind or state.status is :checked | :built { continue }
      if edit due.last() is some(last) and (last.0, last.1.to, last.2) == (lane, foot, state) {
        last.1.to = foot + 1
      } else {
        due.push((lane, Span.between(foot, foot + 1), state))
      }
    }
  }

  due
}

test "rework behind a machine is listed until it's checked, and takes none of the crew's day" {
  tab = open_tab("/")
  (tasks, copied) = (tab.texts(css(".tomorrow .load, .tomorrow ol li")), copied_lines(tab))
  expect not tab.is_visible("Waiting behind a machine") and copied.size == 1 + 6 + 2
  rework_turn_lane(tab)
  expect tab.is_visible("Waiting behind a machine")
  expect tab.texts(css("{behind} li > *"))
    == ["Stake 112+00 – 118+00", "Right base · 600 ft · Rev 2"]
  expect tab.texts(css(".tomorrow .load, .tomorrow ol li")) == tasks
  expect copied_lines(tab)
    == copied[..7]
      + ["Waiting behind a machine", "Stake 112+00 – 118+00, Right base · 600 ft · Rev 2."]
      + copied[7..]

  tab.click("Stake 112+00 – 118+00")
  tab.type("To station", "115+00")
  tab.click("Mark 300 ft staked")
  expect orders_behind(tab) == ["Check 112+00 – 115+00", "Stake 115+00 – 118+00"]
  tab.click("Stake 115+00 – 118+00")
  tab.click("Mark 300 ft staked")
  tab.click("Check 112+00 – 118+00")
  tab.click("Mark 600 ft checked")
  expect not tab.is_visible("Waiting behind a machine") and copied_lines(tab) == copied
}

test "a list with nothing but waiting work can be copied, and isn't called empty" {
  tab = open_tab("/")
  start_job(tab, :feet, "0+00", "20+00")
  expect orders_behind(tab) == [] and tab.is_disabled("Copy the list")
  tab.click("Add a machine")
  save_machine(tab, "Grader", "12+00", "500", heading: :down)
  expect orders_behind(tab) == ["Stake 12+00 – 20+00"]

  // The line opens its own part of the card.
  tab.click("Stake 12+00 – 20+00")
  expect tab.value("From station") == "12+00" and tab.value("To station") == "20+00"
  tab.press("escape")

  tick(tab, 1)
  tick(tab, 1)
  expect orders(tab) == []
  expect tab.texts(css(".outcome")) == ["No machine will stall for at least 3 days."]
  expect copied_lines(tab) == [
    "Tomorrow's staking, Spur",
    "Waiting behind a machine",
    "Stake 12+00 – 20+00, Left subgrade · 800 ft · Rev 1.",
  ]
}

test "the sample's paving is listed as far as its base, and the rest waits on the layer below" {
  tab = open_tab("/")
  expect orders(tab)[2] == "Stake 123+00 – 129+00" and warnings(tab, 3) == []
  expect orders(tab)[4] == "Stake 160+00 – 163+50"
  expect tab.is_visible("2,500 ft of the crew's 2,500 ft, aiming 3 days ahead")
  expect tab.texts(css("{below} li > *"))
    == ["Stake 129+00 – 131+00", "Left paving · 200 ft · Rev 1", unbuilt]
  expect copied_lines(tab)[3]
    == "3. Stake 123+00 – 129+00, Left paving · 600 ft · Rev 1. Paver 1 needs it in 1.8 days."
  expect copied_lines(tab)[7..] == [
    "Waiting on the layer below",
    "Stake 129+00 – 131+00, Left paving · 200 ft · Rev 1. The layer below isn't all built yet.",
  ]

  expect tab.texts(css(".outcome > p")) == [
    "Once this is all checked, the first stall is in 2.7 days. Staying 3 days ahead takes 300 ft more. Another 200 ft is waiting on the layer below.",
  ]

  // It can still be staked.
  tab.click("Stake 129+00 – 131+00")
  tab.click("Mark 200 ft staked")
  expect tab.texts(css("{below} .order")) == ["Check 129+00 – 131+00"]
}

test "all that's beyond a gap waits on the layer below, even where it has ground" {
  tab = open_job(second_paver())
  rework_turn_lane(tab)
  expect not tab.texts(css(".tomorrow ol .details")).any(it => it.starts_with("Right paving"))
  expect tab.texts(css(".waiting h3")) == ["Waiting behind a machine", "Waiting on the layer below"]
  expect tab.texts(css("{below} .order, {below} .details")) == [
    "Stake 129+00 – 131+00",
    "Left paving · 200 ft · Rev 1",
    "Stake 112+00 – 118+00",
    "Right paving · 600 ft · Rev 2",
    "Stake 118+00 – 127+00",
    "Right paving · 900 ft · Rev 1",
  ]
}

test "the crew is told once of each foot that's waiting, and of no other" {
  job = short_road(each(0..12))

  // The model in model.tests checks which feet wait on the layer below.
  on_ground = waiting_on_ground(job).map(it => (it.lane, it.card.span, it.card.state))
  var shown = List<Text>(), copied = List<Text>()
  for (heading, lines) in [
    ("Waiting behind a machine", waiting_due(job)),
    ("Waiting on the layer below", on_ground),
  ] {
    if not lines.is_empty() {
      shown.push(heading)
      copied.push(heading)
    }

    for (lane, span, state) in lines {
      title = "{if state.status == :staked { "Check" } else { "Stake" }} {job.units.range(span)}"
      facts = "{lane.label} · {job.units.length(span.length())} · Rev {state.revision}"
      shown += [title, facts] + warnings_due(job, lane, span)
      copied.push((["{title}, {facts}."] + warnings_due(job, lane, span)).join(" "))
    }
  }

  tab = open_job(job)
  expect tab.texts(css(".waiting h3, .waiting li > *")) == shown
  expect copied_lines(tab)[1 + plan_for(job).tasks.size..] == copied
  tab.set_printing(true)
  expect tab.texts(css(".waiting h3, .waiting li > *")) == shown
}
