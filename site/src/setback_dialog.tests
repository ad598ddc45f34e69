import json
import random
import test_tabs { BrowserTab, css, open_tab, role }
import ./helpers { Afternoon, drawn_afternoon, fast_paver }
import ./job { Job }
import ./sample { sample_job }
import ./screen { cards, open_job, show_lane, start_setback, store_unheard, stored_job, type_range }
import ./span { Span, Station }

with test_tabs

// The lengths, which are with the buttons, and then the stalls.
fn cost(tab: BrowserTab) -> List<Text> {
  tab.texts(css(".summary li:not(.asked)")) + tab.texts(css(".cost .danger"))
}

fn asked_about(tab: BrowserTab) -> List<Text> { tab.texts(css(".machine-row strong")) }

fn cards_in(job: Job, lane: Lane) -> List<Text> {
  job.road.strip(lane).cards.map(card => {
    flag = card.state.built_to.map(revision => ", built to {revision}") else ""
    "{job.units.range(card.span)} {card.state.status.name} at {card.state.revision}{flag}"
  })
}

// What the diary has beyond the sample's.
fn new_entries(tab: BrowserTab) -> List<Text> {
  stored_job(tab).diary[sample_job(Clock.now()).diary.size..]
    .map(entry => "{entry.title()} {entry.length}, {entry.note}")
}

// The sample as it's saved, with its one design change given another number.
fn sample_at(revision: Int) -> Text {
  json.encode(sample_job(Clock.now())).replace(`"revision":2`, "\"revision\":{revision}")
}

// Tells the open form where each machine that it asks about has got to, and submits it.
fn answer_truly(tab: BrowserTab, job: Job, moves: [(Lane, Station)]) {
  for (lane, to) in moves {
    field = "Rig {Int(lane)} got to"
    if tab.is_visible(field) { tab.type(field, job.units.station(to)) }
  }

  expect tab.texts(css(".result.danger")) == []
  tab.click(css("dialog .primary"))
}

// Whether the form says this where it can be seen, and not under the buttons or out of the window.
fn is_in_view(tab: BrowserTab, words: Str, height: Int) -> Bool {
  if tab.count(css("dialog :is(li, button)", text: words)) != 1 { return false }
  box = tab.bounding_box(css("dialog :is(li, button)", text: words))
  (dialog, footer) = (tab.bounding_box(css("dialog")), tab.bounding_box(css("dialog footer")))
  is_with_buttons = tab.count(css("dialog footer :is(li, button)", text: words)) == 1
  bottom = if is_with_buttons { dialog.y + dialog.height } else { footer.y }
  max(dialog.y, 0.0) <= box.y and box.y + box.height <= min(bottom, F64(height))
}

test "damage sends back just its stretch, and says who that will stall" {
  tab = open_tab("/")
  tab.click("Report damage")
  type_range(tab, "128+00", "131+00")
  expect cost(tab) == ["Tick at least one side and layer."]
  tab.click("Left paving")
  expect cost(tab) == ["There are no stakes standing there."]
  expect tab.is_disabled("Send back")
  tab.click("Right base")
  expect cost(tab)
    == ["Sends back 300 ft of stakes.", "Grader 9 would stall in 0.8 days, at 128+00."]
  tab.click("Send back")

  show_lane(tab, "Right", "Base")
  expect cards(tab, "checked") == [
    "124+00 – 128+00 Right base · 400 ft · Rev 1",
    "131+00 – 140+00 Right base · 900 ft · Rev 1",
  ]
}

test "a design change recalls and flags what it said that it would" {
  tab = open_tab("/")
  tab.click("Design change")
  expect tab.is_disabled("Issue Rev 3")
  type_range(tab, "127+00", "141+00")
  tab.click("Left subgrade")
  expect cost(tab) == [
    "Recalls 2,500 ft of stakes.",
    "Flags 1,600 ft of built work.",
    "Trimmer 3 would stall now, at 129+00.",
    "Grader 9 would stall in 0.6 days, at 127+00.",
  ]
  tab.click("Issue Rev 3")

  expect tab.count(css(".band.flagged")) == 3
  show_lane(tab, "Left", "Base")
  expect cards(tab, "requested") == [
    "129+00 – 141+00 Left base · 1,200 ft · Rev 3",
    "145+00 – 180+00 Left base · 3,500 ft · Rev 1",
  ]
  expect tab.texts(css(".note")) == ["Stops Trimmer 3 now", "Built to Rev 1"]
}

test "a design change over road with no stakes costs nothing, and is one entry for all the lanes" {
  tab = open_tab("/")
  start_setback(tab, "Design change", "170+00", "175+00", Lane.all)
  expect tab.texts(css(".cost li"))
    == ["Asks about 0 machines.", "Recalls 0 ft of stakes.", "Flags 0 ft of built work."]
  tab.click("Issue Rev 3")
  expect tab.is_visible("Design change, Rev 3: All sides and layers, 170+00 – 175+00")
  expect new_entries(tab).size == 1
  tab.click(role(:tab, "Diary"))
  expect tab.texts(css("tbody tr:first-child td"))[1..5]
    == ["Design change, Rev 3", "All sides and layers", "170+00 – 175+00", "3,000 ft"]
}

test "a form that was canceled starts afresh" {
  tab = open_tab("/")
  tab.click("Design change")
  type_range(tab, "127+00", "141+00")
  tab.click("Cancel")
  tab.click("Design change")
  expect tab.value("From station") == "" and tab.is_disabled("Issue Rev 3")
}

test "the last revision can be issued, and then the form says that there are no more" {
  tab = open_tab("/")
  tab.store(:local, "job", sample_at(999_998))
  tab.click("Design change")
  type_range(tab, "127+00", "141+00")
  tab.click("Issue Rev 999999")
  tab.reload()
  tab.click("Design change")
  expect tab.is_visible("This job has used its last revision number.")
}

test "a revision isn't issued twice, even if this tab hasn't heard of the first" {
  var other = sample_job(Clock.now())
  other.make(
    Edit { lanes: [:left_base], span: Span.between(170_00, 171_00), change: :redesign(3) },
    Clock.now(),
  )

  tab = open_tab("/")
  tab.click("Design change")
  type_range(tab, "127+00", "141+00")
  store_unheard(tab, other)
  tab.click("Issue Rev 3")
  expect tab.is_visible("That wasn't done, since this tab was out of date.")
  expect tab.count(css(".toast[data-kind=success]")) == 0 and tab.count(css(".band.flagged")) == 1
}

test "a design change flags what a machine has built since it was last logged" {
  tab = open_tab("/")
  start_setback(tab, "Design change", "150+00", "158+00", [:left_subgrade])
  expect asked_about(tab) == ["Grader 14"]
  expect tab.value("Grader 14 got to") == "148+00"
  expect cost(tab) == [
    "Recalls 800 ft of stakes.",
    "Flags 0 ft of built work.",
    "Grader 14 would stall in 0.2 days, at 150+00.",
  ]
  tab.type("Grader 14 got to", "155+00")
  expect cost(tab) == [
    "Recalls 300 ft of stakes.",
    "Flags 500 ft of built work.",
    "Grader 14 would stall now, at 155+00.",
  ]
  tab.click("Issue Rev 3")

  expect tab.is_visible("Design change, Rev 3: Left subgrade, 150+00 – 158+00")
  expect cards_in(stored_job(tab), :left_subgrade)[..4] == [
    "100+00 – 150+00 built at 1",
    "150+00 – 155+00 built at 3, built to 1",
    "155+00 – 158+00 requested at 3",
    "158+00 – 163+00 checked at 1",
  ]
  expect stored_job(tab).machine_in(:left_subgrade)?.position == 155_00

  tab.click("Undo")
  (undone, sample) = (stored_job(tab), sample_job(Clock.now()))
  expect undone.road == sample.road and undone.machines == sample.machines
  expect undone.diary.size == sample.diary.size and tab.is_disabled("Undo")
}

test "an answer is refused as it is in the day's log, and then nothing can be issued" {
  tab = open_tab("/")
  start_setback(tab, "Design change", "150+00", "158+00", [:left_subgrade])
  for (answer, why) in [
    ("147+00", "It can only work within 148+00 – 163+00."),
    ("163+50", "It can only work within 148+00 – 163+00."),
    ("190+00", "The road runs from 100+00 to 180+00."),
    ("", "Write a station like 122+50."),
  ] {
    tab.type("Grader 14 got to", answer)
    tab.press("enter")
    expect tab.texts(css(".result")) == [why] and tab.is_disabled("Issue Rev 3")
    expect cost(tab) == ["Give each machine a station that it can reach."]
  }

  tab.type("Grader 14 got to", "163+00")
  expect tab.is_enabled("Issue Rev 3")
}

test "an answer counts for nothing once its machine is no longer asked about" {
  tab = open_tab("/")
  start_setback(tab, "Design change", "150+00", "158+00", [:left_subgrade])
  tab.type("Grader 14 got to", each("155+00", "147+00"))
  type_range(tab, "164+00", "168+00")
  expect asked_about(tab) == []
  tab.click("Issue Rev 3")
  job = stored_job(tab)
  expect job.road.revision() == 3 and job.machine_in(:left_subgrade)?.position == 148_00
  expect cards_in(job, :left_subgrade)[0] == "100+00 – 148+00 built at 1"
}

test "Cancel logs no move" {
  tab = open_tab("/")
  start_setback(tab, "Design change", "150+00", "158+00", [:left_subgrade])
  tab.type("Grader 14 got to", "155+00")
  tab.click("Cancel")
  expect tab.is_disabled("Undo") and tab.stored(:local, "job") is none
  start_setback(tab, "Design change", "150+00", "158+00", [:left_subgrade])
  expect tab.value("Grader 14 got to") == "148+00"
}

test "damage sends back only the stakes that a machine hasn't yet built to" {
  tab = open_tab("/")
  start_setback(tab, "Report damage", "130+00", "134+00", [:left_base])
  tab.type("Trimmer 3 got to", "132+00")
  expect cost(tab) == ["Sends back 200 ft of stakes.", "Trimmer 3 would stall now, at 132+00."]
  tab.type("What happened", "Haul truck")
  tab.click("Send back")
  expect cards_in(stored_job(tab), :left_base)[..3] == [
    "100+00 – 132+00 built at 1",
    "132+00 – 134+00 requested at 1",
    "134+00 – 139+00 checked at 1",
  ]
  expect new_entries(tab) == ["Built 300, Trimmer 3", "Stakes damaged 200, Haul truck"]
}

test "damage that's all behind a machine logs just its move" {
  tab = open_tab("/")
  start_setback(tab, "Report damage", "130+00", "134+00", [:left_base])
  tab.type("Trimmer 3 got to", "135+00")
  expect cost(tab)
    == ["There are no stakes standing there.", "Just the machines' work will be logged."]
  tab.click("Send back")
  expect cards_in(stored_job(tab), :left_base)[..2]
    == ["100+00 – 135+00 built at 1", "135+00 – 139+00 checked at 1"]
  expect stored_job(tab).machine_in(:left_base)?.position == 135_00
  expect new_entries(tab) == ["Built 600, Trimmer 3"]
  expect tab.is_visible("Built: Left base, 129+00 – 135+00")
}

test "the day's log still can't cross stakes that were recalled ahead of a machine" {
  tab = open_tab("/")
  start_setback(tab, "Design change", "150+00", "158+00", Lane.all)

  // Grader 12 has stakes there too, but it stalls before them.
  expect asked_about(tab) == ["Grader 14"]
  tab.click("Issue Rev 3")
  tab.click("Log the day")
  tab.type("Grader 14 got to", "155+00")
  expect tab.is_visible("It can only work within 148+00 – 150+00.")
  expect tab.is_disabled("Mark it built")
}

test "damage to the base asks about its own machine, and says what it costs the paver too" {
  tab = open_job(fast_paver())
  start_setback(tab, "Report damage", "131+00", "133+00", [:left_base])
  expect asked_about(tab) == ["Trimmer 3"]
  expect cost(tab) == [
    "Sends back 200 ft of stakes.",
    "Trimmer 3 would stall in 0.3 days, at 131+00.",
    "Paver 1 would stall in 1.4 days, at 131+00.",
  ]
}

test "a machine is asked about by its stakes, even if it would run out of ground before them" {
  tab = open_job(fast_paver())
  start_setback(tab, "Report damage", "150+00", "152+00", [:left_paving])
  expect asked_about(tab) == ["Paver 1"] and cost(tab) == ["Sends back 200 ft of stakes."]
}

test "a setback accepts a move over ground that another of its moves builds" {
  (form, button) = each(("Design change", "Issue Rev 3"), ("Report damage", "Send back"))
  tab = open_job(fast_paver())
  start_setback(tab, form, "136+00", "138+00", [:left_base, :left_paving])
  tab.type("Paver 1 got to", "133+00")
  expect tab.is_visible("Left base 129+00 – 133+00 isn't built yet.") and tab.is_disabled(button)
  tab.type("Trimmer 3 got to", "133+00")
  tab.click(button)
  expect cards_in(stored_job(tab), :left_paving)[0] == "100+00 – 133+00 built at 1"
}

test "a move over today's base is refused if the form doesn't ask about the base's machine" {
  tab = open_job(fast_paver())
  start_setback(tab, "Design change", "130+00", "138+00", [:left_paving])
  tab.type("Paver 1 got to", "133+00")
  expect asked_about(tab) == ["Paver 1"] and tab.is_disabled("Issue Rev 3")
  expect tab.is_visible("Left base 129+00 – 133+00 isn't built yet.")
}

test "by evening, it makes no difference that a setback came in before the day was logged" {
  set_time_limit(120s)
  Afternoon { job, moves, made } =
    drawn_afternoon(each(0..8), each(Change.damage, Change.redesign(2)))
  var logged_first = copy job
  expect logged_first.log_day(moves, Clock.now())
  logged_first.make(made, Clock.now())

  tab = open_job(job)
  button = if made.change == :damage { "Report damage" } else { "Design change" }
  (from, to) = (job.units.station(made.span.from), job.units.station(made.span.to))
  start_setback(tab, button, from, to, made.lanes)
  answer_truly(tab, job, moves)
  tab.click("Log the day")
  answer_truly(tab, job, moves)
  expect stored_job(tab).road == logged_first.road
  expect stored_job(tab).machines == logged_first.machines
}

test "the buttons stay in view with five machines asked about" {
  (width, height) = each((1440, 900), (1280, 600), (360, 740))
  tab = open_tab("/")
  tab.resize(width, height)
  start_setback(tab, "Design change", "100+00", "180+00", Lane.all)
  expect asked_about(tab).size == 5
  dialog = tab.bounding_box(css("dialog"))
  for button in ["Cancel", "Issue Rev 3"] {
    box = tab.bounding_box(button)
    expect 0.0 <= box.y and box.y + box.height <= min(dialog.y + dialog.height, F64(height))
  }
}

test "on a small screen, what a design change asks and costs is in view with its button" {
  set_time_limit(120s)
  (width, height) = each((390, 664), (1366, 650), (1280, 720))
  tab = open_tab("/")
  tab.resize(width, height)
  start_setback(tab, "Design change", "120+00", "155+00", Lane.all)
  expect is_in_view(tab, "Issue Rev 3", height)
  expect is_in_view(tab, "Recalls 5,150 ft of stakes.", height)
  expect is_in_view(tab, "Flags 6,300 ft of built work.", height)
  expect is_in_view(tab, "Asks about 5 machines.", height)
  tab.type("Grader 14 got to", "150+00")
  expect is_in_view(tab, "Recalls 4,950 ft of stakes.", height)
  expect is_in_view(tab, "Flags 6,500 ft of built work.", height)
}

test "wherever a setback's form is scrolled to, its button comes with what it asks and costs" {
  set_time_limit(120s)
  seed = each(0..8)
  var rng = random.new(seed)
  (width, height) = (320 + rng.below(2) * rng.below(1100), 360 + rng.below(400))
  Afternoon { job, made, .. } = drawn_afternoon(seed, if seed < 4 { :damage } else { :redesign(2) })
  feet = made.lanes.flat_map(
    lane => List.filled_by(made.span.length(), n => job.road.at(lane, made.span.from + n)?.status)
  )

  stakes = job.units.length(feet.count(it => it is some(:staked | :checked)))
  built = job.units.length(feet.count(it => it is some(:built)))
  (form, due): (Str, List<Text>) = if made.change == :damage {
    ("Report damage", ["Send back", "Sends back {stakes} of stakes."])
  } else {
    (
      "Design change",
      ["Issue Rev 2", "Recalls {stakes} of stakes.", "Flags {built} of built work."],
    )
  }

  tab = open_job(job)
  tab.resize(width, height)
  start_setback(tab, form, "{made.span.from}", "{made.span.to}", made.lanes)
  asked = asked_about(tab)
  for field in ["From station"] + asked.map(name => "{name} got to") {
    tab.focus(field)
    for words in due + ["Asks about {asked.size.with_noun("machine", "machines")}."] {
      expect is_in_view(tab, words, height)
    }

    // They don't cover the field that's being filled in.
    box = tab.bounding_box(field)
    expect box.y + box.height <= tab.bounding_box(css("dialog footer")).y
  }
}
