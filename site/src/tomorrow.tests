import random
import test_tabs { BrowserTab, css, open_tab, wait }
import ./card { Change, State }
import ./helpers { close_behind, fast_paver, patchwork, saved_with, second_paver }
import ./job { Job }
import ./lane { Lane }
import ./machine { Heading, Machine }
import ./road { Edit, Road }
import ./screen {
  accept_turn_lane, behind, below, cards, copied_lines, headline, issue_rev_3, open_job, orders,
  pick, rework_turn_lane, save_machine, set_crew, start_job, stored_job, tick, type_range,
}
import ./span { Span }
import ./waiting { waiting_on_ground }

with test_tabs

test "the list has what each machine reaches within the lead, soonest first" {
  tab = open_tab("/")
  set_crew(tab, "5000", "3")
  expect orders(tab) == [
    "Stake 145+00 – 148+50",
    "Check 139+00 – 145+00",
    "Stake 123+00 – 129+00",
    "Check 163+00 – 168+00",
    "Stake 160+00 – 164+50",
    "Stake 145+00 – 147+00",
    "Stake 168+00 – 169+00",
  ]
  expect tab.texts(css(".tomorrow .due"))[..3] == [
    "Grader 12 needs it in 0.4 days",
    "Trimmer 3 needs it in 1.6 days",
    "Paver 1 needs it in 1.8 days",
  ]
  expect tab.texts(css(".tomorrow .due.danger")) == ["Grader 12 needs it in 0.4 days"]
  expect tab.is_visible("2,800 ft of the crew's 5,000 ft, aiming 3 days ahead")
  expect tab.attribute(css(".meter span"), "style") == "width: 56%;"
  expect tab.texts(css(".outcome")) == ["Once this is all checked, the first stall is in 2.7 days."]
  expect tab.count(css(".caution")) == 1 and tab.count(css(".waiting .caution")) == 1

  expect tab.texts(css("[data-lane=right_subgrade] .planned")) == ["1", "5"]
  expect tab.attribute(css(".planned", text: "1"), "style") == "left: 56.25%; width: 4.375%;"
}

test "a short day says what's left over, and when that will stall a machine" {
  tab = open_tab("/")
  set_crew(tab, "500", "2")
  expect orders(tab) == ["Stake 145+00 – 148+50", "Check 139+00 – 140+50"]
  expect tab.texts(css(".outcome > p")) == [
    "Once this is all checked, the first stall is in 1.8 days. Staying 2 days ahead takes 150 ft more.",
  ]
  tab.click("What doesn't fit")
  expect tab.texts(css(".overflow"))
    == ["Stake 123+00 – 124+00, Left paving", "Check 140+50 – 141+00, Left base"]

  expect copied_lines(tab)[1]
    == "1. Stake 145+00 – 148+50, Right subgrade · 350 ft · Rev 1. Grader 12 needs it in 0.4 days."
}

test "a list that all fits promises no stall, unless the layer below will cause one" {
  tab = open_tab("/")
  set_crew(tab, "2500", "2")
  expect tab.is_visible("Once this is all checked, no machine will stall for at least 2 days.")

  fast = open_job(fast_paver())
  expect fast.is_visible("2,200 ft of the crew's 2,500 ft, aiming 3 days ahead")
  expect fast.texts(css(".outcome"))
    == ["Once this is all checked, the first stall is in 1.6 days, when Paver 1 runs out of base."]
}

test "with nothing to stake, the closing sentence still gives a stall for the layer below" {
  expect open_job(close_behind(600)).texts(css(".outcome"))
    == ["There's nothing to stake. No machine will stall for at least 3 days."]
  expect open_job(close_behind(601)).texts(css(".outcome")) == [
    "There's nothing to stake. The first stall is in 0.9 days, when Trimmer runs out of subgrade.",
  ]
}

test "staking leaves a check to do, even after a double click" {
  tab = open_tab("/")
  set_crew(tab, "2500", "1")
  tab.double_click("Mark task 1 staked")
  expect orders(tab) == ["Check 145+00 – 148+50"]
  tab.click("Mark task 1 checked")
  expect tab.is_visible("There's nothing to stake. No machine will stall for at least 1 day.")
}

test "a crew can't be saved with a lead that's out of range" {
  tab = open_tab("/")
  tab.click("Crew settings")
  tab.type("Days to stay ahead", "11")
  expect tab.is_disabled("Save")
}

test "after a design change, each task names the drawing to stake it from" {
  tab = open_tab("/")
  set_crew(tab, "2500", "1")
  issue_rev_3(tab, "145+00", "146+00")
  expect orders(tab) == ["Stake 145+00 – 146+00", "Stake 146+00 – 148+50"]
  expect tab.texts(css(".tomorrow .details"))
    == ["Right subgrade · 100 ft · Rev 3", "Right subgrade · 250 ft · Rev 1"]
}

test "a double tap marks a task staked, and not checked as well" {
  tab = open_tab("/")
  tab.tap(css(".tomorrow li:first-child .done"))
  wait(100ms)
  tab.tap(css(".tomorrow li:first-child .done"))
  expect orders(tab)[0] == "Check 145+00 – 148+50"
}

test "the keyboard stays on a task from its staking to its check, and then in the list" {
  tab = open_tab("/")
  tab.press_in("Mark task 1 staked", "enter")
  expect tab.is_focused("Mark task 1 checked")
  tab.press("enter")
  expect orders(tab)[0] == "Check 139+00 – 145+00" and tab.is_focused(css(".tomorrow ol"))
}

test "the sample's paving is listed as far as its base, and the rest waits on the layer below" {
  tab = open_tab("/")
  expect orders(tab)[2] == "Stake 123+00 – 129+00" and warnings(tab, 3) == []
  expect orders(tab)[4] == "Stake 160+00 – 163+50"
  expect tab.is_visible("2,500 ft of the crew's 2,500 ft, aiming 3 days ahead")
  expect tab.texts(css("{below} li > *"))
    == ["Stake 129+00 – 131+00", "Left paving · 200 ft · Rev 1", unbuilt]
  expect copied_lines(tab)[3]
    == "3. Stake 123+00 – 129+00, Left paving · 600 ft · Rev 1. Paver 1 needs it in 1.8 days."
  expect copied_lines(tab)[7..] == [
    "Waiting on the layer below",
    "Stake 129+00 – 131+00, Left paving · 200 ft · Rev 1. The layer below isn't all built yet.",
  ]

  expect tab.texts(css(".outcome > p")) == [
    "Once this is all checked, the first stall is in 2.7 days. Staying 3 days ahead takes 300 ft more. Another 200 ft is waiting on the layer below.",
  ]

  // It can still be staked.
  tab.click("Stake 129+00 – 131+00")
  tab.click("Mark 200 ft staked")
  expect tab.texts(css("{below} .order")) == ["Check 129+00 – 131+00"]
}

test "all that's beyond a gap waits on the layer below, even where it has ground" {
  tab = open_job(second_paver())
  rework_turn_lane(tab)
  expect not tab.texts(css(".tomorrow ol .details")).any(it => it.starts_with("Right paving"))
  expect tab.texts(css(".waiting h3")) == ["Waiting behind a machine", "Waiting on the layer below"]
  expect tab.texts(css("{below} .order, {below} .details")) == [
    "Stake 129+00 – 131+00",
    "Left paving · 200 ft · Rev 1",
    "Stake 112+00 – 118+00",
    "Right paving · 600 ft · Rev 2",
    "Stake 118+00 – 127+00",
    "Right paving · 900 ft · Rev 1",
  ]
}

test "the copied list says all that the screen does about each task" {
  tab = open_tab("/")
  set_crew(tab, each("500", "9000"), each("2", "10"))
  lines = copied_lines(tab)
  expect lines.size == 1 + orders(tab).size + tab.count(css(".waiting h3, .waiting li"))
  expect orders(tab).size > 1
  for number in 1..=orders(tab).size {
    for shown in tab.texts(css(".tomorrow li:nth-child({number}) > div > *")) {
      expect lines[number].contains(shown)
    }
  }
}

const unbuilt = "The layer below isn't all built yet."
const flagged = "The layer below is flagged."

fn warnings(tab: BrowserTab, number: Int) -> List<Text> {
  tab.texts(css(".tomorrow ol li:nth-child({number}) .caution"))
}

test "a task over flagged work says so, until the work is accepted" {
  tab = open_tab("/")
  tab.click("Add a machine to Right paving")
  save_machine(tab, "Paver 2", "106+00", "700")
  expect [0, 2, 4].map(i => orders(tab)[i])
    == ["Check 106+00 – 112+00", "Stake 112+00 – 118+00", "Stake 118+00 – 121+50"]
  expect warnings(tab, 3) == [flagged]
  expect warnings(tab, 1) == [] and warnings(tab, 5) == []

  tab.set_printing(true)
  expect tab.is_visible(flagged)
  tab.set_printing(false)
  accept_turn_lane(tab)
  expect warnings(tab, 3) == []
}

test "a line over a layer that's flagged and unfinished gives both warnings" {
  tab = open_job(second_paver())
  tab.click("Open Right base 112+00 – 118+00")
  tab.type("To station", "114+00")
  tab.click("Send 200 ft back for rework")
  expect tab.texts(css("{below} li:nth-child(2) .caution")) == [unbuilt, flagged]
  expect copied_lines(tab)
    .has("Stake 112+00 – 118+00, Right paving · 600 ft · Rev 2. {unbuilt} {flagged}")
}

// The road is short, so that cards in different layers often just meet, or share a single foot.
fn drawn_job(seed: Int) -> Job {
  var rng = random.new(seed)
  var road = Road(Span.between(10, 30)), machines = List<Machine>()
  for lane in Lane.all {
    for _ in 0..4 {
      span = Span.between(10 + rng.below(21), 10 + rng.below(21))
      changes: List<Change> = [
        :move(:requested, :staked),
        :move(:staked, :checked),
        :move(:checked, :built),
        :redesign(road.revision() + 1),
        :move(:built, :requested),
      ]

      for change in changes[..1 + rng.below(5)] {
        road = road.after(Edit { lanes: [lane], span, change })
      }
    }

    (position, heading) = (10 + rng.below(21), Heading.all[rng.below(2)])
    if rng.below(6) > 0 {
      machines.push(Machine { lane, name: "Rig", position, pace: 10, heading })
    }
  }

  var job = saved_with(road, if seed % 2 == 0 { :feet } else { :meters })
  for machine in machines { job.place(machine) }
  job
}

// Looks at the layer below, a foot at a time.
fn warnings_due(job: Job, lane: Lane, span: Span) -> List<Text> {
  beneath = lane.beneath() else return []
  feet = List.filled_by(span.length(), n => job.road.at(beneath, span.from + n))
  var due = List<Text>()
  if feet.any(state => state?.status != :built) { due.push(unbuilt) }
  if feet.any(state => state?.built_to is not none and state?.is_accepted == false) {
    due.push(flagged)
  }

  due
}

test "each task warns of just what's directly beneath it, on the screen, in print and in the copy" {
  job = drawn_job(each(0..12))
  tab = open_job(job)
  lines = copied_lines(tab)
  for is_printing in [false, true] {
    tab.set_printing(is_printing)
    for i, task in job.plan().tasks {
      due = warnings_due(job, task.lane, task.span)
      expect warnings(tab, i + 1) == due
      expect [unbuilt, flagged].all(words => lines[i + 1].contains(words) == due.has(words))
    }
  }
}

fn waiting(tab: BrowserTab) -> List<Text> { tab.texts(css("{behind} .order")) }

test "rework behind a machine is listed until it's checked, and takes none of the crew's day" {
  tab = open_tab("/")
  (tasks, copied) = (tab.texts(css(".tomorrow .load, .tomorrow ol li")), copied_lines(tab))
  expect not tab.is_visible("Waiting behind a machine") and copied.size == 1 + 6 + 2
  rework_turn_lane(tab)
  expect tab.is_visible("Waiting behind a machine")
  expect tab.texts(css("{behind} li > *"))
    == ["Stake 112+00 – 118+00", "Right base · 600 ft · Rev 2"]
  expect tab.texts(css(".tomorrow .load, .tomorrow ol li")) == tasks
  expect copied_lines(tab)
    == copied[..7]
      + ["Waiting behind a machine", "Stake 112+00 – 118+00, Right base · 600 ft · Rev 2."]
      + copied[7..]

  tab.click("Stake 112+00 – 118+00")
  tab.type("To station", "115+00")
  tab.click("Mark 300 ft staked")
  expect waiting(tab) == ["Check 112+00 – 115+00", "Stake 115+00 – 118+00"]
  tab.click("Stake 115+00 – 118+00")
  tab.click("Mark 300 ft staked")
  tab.click("Check 112+00 – 118+00")
  tab.click("Mark 600 ft checked")
  expect not tab.is_visible("Waiting behind a machine") and copied_lines(tab) == copied
}

test "a list with nothing but waiting work can be copied, and isn't called empty" {
  tab = open_tab("/")
  start_job(tab, :feet, "0+00", "20+00")
  expect waiting(tab) == [] and tab.is_disabled("Copy the list")
  tab.click("Add a machine")
  save_machine(tab, "Grader", "12+00", "500", heading: :down)
  expect waiting(tab) == ["Stake 12+00 – 20+00"]

  // The line opens its own part of the card.
  tab.click("Stake 12+00 – 20+00")
  expect tab.value("From station") == "12+00" and tab.value("To station") == "20+00"
  tab.press("escape")

  tick(tab, 1)
  tick(tab, 1)
  expect orders(tab) == []
  expect tab.texts(css(".outcome")) == ["No machine will stall for at least 3 days."]
  expect copied_lines(tab) == [
    "Tomorrow's staking, Spur",
    "Waiting behind a machine",
    "Stake 12+00 – 20+00, Left subgrade · 800 ft · Rev 1.",
  ]
}

// Goes a foot at a time, and starts a new line wherever the card changes.
fn waiting_due(job: Job) -> List<(Lane, Span, State)> {
  var due = List<(Lane, Span, State)>()
  for lane in Lane.all {
    machine = job.machine_in(lane) else continue
    for foot in job.road.span.from..job.road.span.to {
      state = job.road.at(lane, foot) else panic("it's on the road")
      is_behind = (foot < machine.position) == (machine.heading == :up)
      if not is_behind or state.status is :checked | :built { continue }
      if edit due.last() is some(last) and (last.0, last.1.to, last.2) == (lane, foot, state) {
        last.1.to = foot + 1
      } else {
        due.push((lane, Span.between(foot, foot + 1), state))
      }
    }
  }

  due
}

test "the crew is told once of each foot that's waiting, and of no other" {
  job = drawn_job(each(0..12))

  // The model in model.tests checks which feet wait on the layer below.
  on_ground = waiting_on_ground(job).map(it => (it.lane, it.card.span, it.card.state))
  var shown = List<Text>(), copied = List<Text>()
  for (heading, lines) in [
    ("Waiting behind a machine", waiting_due(job)),
    ("Waiting on the layer below", on_ground),
  ] {
    if not lines.is_empty() {
      shown.push(heading)
      copied.push(heading)
    }

    for (lane, span, state) in lines {
      title = "{if state.status == :staked { "Check" } else { "Stake" }} {job.units.range(span)}"
      facts = "{lane.label} · {job.units.length(span.length())} · Rev {state.revision}"
      shown += [title, facts] + warnings_due(job, lane, span)
      copied.push((["{title}, {facts}."] + warnings_due(job, lane, span)).join(" "))
    }
  }

  tab = open_job(job)
  expect tab.texts(css(".waiting h3, .waiting li > *")) == shown
  expect copied_lines(tab)[1 + job.plan().tasks.size..] == copied
  tab.set_printing(true)
  expect tab.texts(css(".waiting h3, .waiting li > *")) == shown
}

// This is as the page saved it before the layers waited for each other.
fn saved_on_nothing() -> Text {
  strips = Lane.all.map(lane => {
    cards = if lane == :left_paving {
      `{"span":{"from":0,"to":500},"state":{"status":"built","revision":1}},`
        + `{"span":{"from":500,"to":2000},"state":{"status":"requested","revision":1}}`
    } else {
      `{"span":{"from":0,"to":2000},"state":{"status":"requested","revision":1}}`
    }

    `{"span":{"from":0,"to":2000},"cards":[` + cards + `]}`
  })

  `{"name":"Spur","units":"feet","road":{"span":{"from":0,"to":2000},"strips":[`
    + strips.join(",")
    + `]},"machines":[{"lane":"left_paving","name":"Paver","position":0,"pace":500,"heading":"up"}],`
    + `"crew":{"capacity":2500,"lead":3},"diary":[]}`
}

test "a job that was saved with work built on nothing opens unchanged, and has a list to copy" {
  tab = open_tab("/")
  tab.store(:local, "job", saved_on_nothing())
  expect cards(tab, "built") == ["0+00 – 5+00 Left paving · 500 ft · Rev 1"]
  expect cards(tab, "requested").size == 6 and tab.stored(:local, "job") == saved_on_nothing()
  expect headline(tab) == "Paver runs out of base now. Left base at 5+00 won't be built in time."
  expect orders(tab) == [] and tab.texts(css("{below} .order")) == ["Stake 5+00 – 20+00"]
  expect tab.texts(css(".outcome")) == ["The first stall is now, when Paver runs out of base."]
  expect copied_lines(tab) == [
    "Tomorrow's staking, Spur",
    "Waiting on the layer below",
    "Stake 5+00 – 20+00, Left paving · 1,500 ft · Rev 1. {unbuilt}",
  ]
}

const rest_of_sheet: List<Text> = [
  "Check 139+00 – 145+00",
  "Stake 123+00 – 129+00",
  "Check 163+00 – 168+00",
  "Stake 160+00 – 163+50",
  "Stake 145+00 – 146+00",
]

test "ticking a task off leaves the others as they were printed, and so does Undo" {
  tab = open_tab("/")
  tick(tab, 1)
  tick(tab, 1)
  expect orders(tab) == rest_of_sheet
  expect tab.texts(css(".outcome > p")) == [
    "Once this is all checked, the first stall is in 2.7 days. Staying 3 days ahead takes 300 ft more. Another 200 ft is waiting on the layer below.",
  ]

  tick(tab, 1)
  tab.click("Undo")
  expect orders(tab) == rest_of_sheet
}

test "ticking off the whole sheet records just what was on it, and then the list refills" {
  tab = open_tab("/")
  for order in orders(tab) {
    if order.starts_with("Stake") { tick(tab, 1) }
    tick(tab, 1)
  }

  checked = cards(tab, "checked")
  expect checked.has("142+00 – 163+50 Right subgrade · 2,150 ft · Rev 1")
  expect checked.has("129+00 – 146+00 Left base · 1,700 ft · Rev 1")
  expect orders(tab) == ["Stake 146+00 – 147+00", "Stake 168+00 – 169+00", "Stake 163+50 – 164+50"]
}

// The feet of a numbered task, read from the screen.
fn feet_on_row(tab: BrowserTab, job: Job, number: Int) -> List<(Int, Int)> {
  row = tab.texts(css(".tomorrow ol li:nth-child({number}) :is(.order, .details)"))
  [_, from, _, to] = row[0].words().list() else panic("an order has a verb and a range")
  lane = Lane.all.first_where(it => row[1].starts_with(it.label)) else panic("it has a lane")
  (some(first), some(end)) = (job.units.read(from), job.units.read(to)) else panic("no stations")
  List.filled_by(end - first, n => (Int(lane), first + n))
}

fn numbered_feet(tab: BrowserTab, job: Job) -> List<(Int, Int)> {
  List.filled_by(orders(tab).size, i => i + 1).flat_map(n => feet_on_row(tab, job, n)).sorted()
}

fn feet_changed(was: Job, now: Job) -> List<(Int, Int)> {
  Lane.all.flat_map(lane => {
    List
      .filled_by(was.road.span.length(), n => (Int(lane), was.road.span.from + n))
      .filter(((_, foot)) => was.road.at(lane, foot) != now.road.at(lane, foot))
  })
}

fn closing(tab: BrowserTab) -> List<Text> { tab.texts(css(".outcome > p, .overflow")) }

test "until the sheet is done, the list is just what's left of it, whatever is ticked or undone" {
  set_time_limit(120s)
  seed = each(0..8)
  job = patchwork(seed)
  tab = open_job(job)
  tab.click("What doesn't fit")
  var rng = random.new(seed), left = numbered_feet(tab, job)
  printed = closing(tab)
  while not left.is_empty() {
    expect numbered_feet(tab, job) == left and closing(tab) == printed
    (before, rows) = (stored_job(tab), orders(tab))
    number = 1 + rng.below(rows.size)
    ticked = feet_on_row(tab, job, number)
    tick(tab, number)
    expect feet_changed(before, stored_job(tab)) == ticked
    if rows[number - 1].starts_with("Check") { left.retain(foot => not ticked.has(foot)) }
    if left.is_empty() or rng.below(3) == 0 {
      after = orders(tab)
      tab.press("ctrl+z")
      expect orders(tab) == rows and stored_job(tab) == before
      tab.press("ctrl+shift+z")
      expect orders(tab) == after
    }
  }

  // It has refilled, to just what a reload gives.
  refilled = orders(tab)
  tab.reload()
  expect orders(tab) == refilled and not refilled.is_empty()
}

test "a task that's staked joins the check that it carries on from" {
  tab = open_tab("/")
  tab.click("Mark task 6 staked")
  expect orders(tab).size == 5 and orders(tab)[1] == "Check 139+00 – 146+00"
  expect tab.is_visible("Staked: Left base, 145+00 – 146+00")
}

test "a change that isn't a tick refills the list, and undoing it brings the sheet back" {
  tab = open_tab("/")
  tick(tab, 1)
  tick(tab, 1)
  set_crew(tab, "2500", "3")
  expect orders(tab) == rest_of_sheet
  tab.click("Mark Right paving 106+00 – 112+00 checked")
  expect orders(tab).last() == "Stake 168+00 – 169+00"
  tab.click("Undo")
  expect orders(tab) == rest_of_sheet

  open_tab("/").click("Mark Left base 139+00 – 145+00 checked")
  expect orders(tab)[0] == "Stake 123+00 – 129+00" and orders(tab).has("Stake 168+00 – 169+00")
}

test "the sheet is kept on coming back to the tab, even if its ticks couldn't be saved" {
  tab = open_tab("/")
  tab.set_storage_full(each(false, true))
  tick(tab, 1)
  tick(tab, 1)
  tab.hide()
  tab.show()
  expect orders(tab) == rest_of_sheet
}
