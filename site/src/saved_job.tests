import json
import random
import test_tabs { BrowserTab, css, open_tab, role, wait }
import ./road { Edit }
import ./screen { cards, open_job, pick, store_unheard, stored_job, tick, type_range }
import ./span { Span }

with test_tabs

test "two tabs keep each other's work, and neither can undo it" {
  (first, second) = (open_tab("/"), open_tab("/"))
  first.click("Mark Left base 139+00 – 145+00 checked")
  second.click("Mark Left subgrade 163+00 – 168+00 checked")
  expect cards(first, "staked") == ["106+00 – 112+00 Right paving · 600 ft · Rev 1"]
  expect first.is_disabled("Undo") and not second.is_disabled("Undo")
}

test "stakes that were set to one drawing aren't marked against a newer one from another tab" {
  var other = sample_job(Clock.now())
  other.make(
    Edit { lanes: [:right_subgrade], span: Span.between(145_00, 149_00), change: :redesign(3) },
    Clock.now(),
  )

  tab = open_tab("/")
  store_unheard(tab, other)
  expect tab.texts(css(".tomorrow .details"))[0] == "Right subgrade · 350 ft · Rev 1"
  tab.click("Mark task 1 staked")
  expect stored_job(tab).road.at(:right_subgrade, 145_00)?.status == :requested
  expect tab.texts(css(".tomorrow .details"))[0] == "Right subgrade · 400 ft · Rev 3"
}

test "Undo doesn't erase the work of a tab that this one hasn't heard from" {
  tab = open_tab("/")
  tab.click("Mark task 1 staked")
  var other = stored_job(tab)
  other.name = "Mill Road"
  store_unheard(tab, other)
  tab.click("Undo")
  expect stored_job(tab).name == "Mill Road"
}

test "a machine isn't saved onto a road that another tab has replaced" {
  other = Job("Spur", :meters, Span.between(0, 1000))
  tab = open_tab("/")
  tab.click("Change Grader 12")
  store_unheard(tab, other)
  tab.click("Save")
  expect stored_job(tab) == other
}

test "a tab that missed a change while it was hidden shows it on coming back" {
  tab = open_tab("/")
  tab.hide()
  store_unheard(tab, Job("Spur", :feet, Span.between(0, 900)))
  tab.show()
  expect tab.texts(css("h1")) == ["Spur"]
}

// Every way that a person has of changing the job.
type Way =
  | task_button
  | card_arrow
  | stretch
  | damage
  | design
  | day
  | crew
  | machine
  | removal
  | rename
  | ends
  | new_job
  | sample
  | file
  | undo
  | redo

// Goes as far as the last step, with something to undo and something to redo.
fn get_ready(tab: BrowserTab, way: Way) {
  tab.click("Mark Left base 139+00 – 145+00 checked")
  tab.click("Mark Right paving 106+00 – 112+00 checked")
  tab.click("Undo")
  match way {
    :task_button | :card_arrow | :undo | :redo => {}
    :stretch => tab.click("Open Right base 112+00 – 118+00")
    :damage => {
      tab.click("Report damage")
      type_range(tab, "128+00", "131+00")
      tab.click("Right base")
    }
    :design => {
      tab.click("Design change")
      type_range(tab, "128+00", "131+00")
    }
    :day => tab.click("Log the day")
    :crew => {
      tab.click("Crew settings")
      tab.type("Days to stay ahead", "5")
    }
    :machine | :removal => {
      tab.click("Change Grader 12")
      tab.type("Pace, in ft a day", "100")
    }
    :rename => {
      pick(tab, "Rename…")
      tab.type("Name", "Bypass")
    }
    :ends => {
      pick(tab, "Change the ends…")
      type_range(tab, "90+00", "145+00")
    }
    :new_job => {
      pick(tab, "Start a new job…")
      tab.type("Name", "Bypass")
      type_range(tab, "0+00", "9+00")
    }
    :sample => pick(tab, "Load the sample")
    :file => {
      text = json.encode(Job("Bypass", :feet, Span.between(0, 900)))
      tab.add_file("bypass.json", "application/json", text.bytes)
      pick(tab, "Open a copy…")
    }
  }
}

fn take_last_step(tab: BrowserTab, way: Way) {
  match way {
    :task_button => tab.click("Mark task 1 staked")
    :card_arrow => tab.click("Mark Left subgrade 163+00 – 168+00 checked")
    :stretch => tab.click("Accept 600 ft as built")
    :damage => tab.click("Send back")
    :design => tab.click("Issue Rev 3")
    :day => tab.click("Mark it built")
    :crew | :machine | :rename => tab.click("Save")
    :removal => tab.click("Remove")
    :ends => tab.click(css("dialog button.primary"))
    :new_job => tab.click("Start")
    :sample => tab.click("Load it")
    :file => tab.drop_files(css(".drop-zone"), ["bypass.json"])
    :undo => tab.click("Undo")
    :redo => tab.click("Redo")
  }
}

test "a change is saved exactly when it was made to the job on the screen" {
  (way, is_behind) = (each(Way.all), each(false, true))
  tab = open_tab("/")
  get_ready(tab, way)
  var before = stored_job(tab)
  if is_behind {
    before.name = "Mill Road"
    store_unheard(tab, before)
  }

  take_last_step(tab, way)
  expect (stored_job(tab) == before) == is_behind
  expect tab.count(css(".toast[data-kind=warning]")) == Int(is_behind)
  expect tab.texts(css("h1")) == [stored_job(tab).name] and tab.count(css("dialog")) == 0
}

test "when storage is full, the page says so" {
  tab = open_tab("/")
  tab.set_storage_full(true)
  tab.click("Mark task 1 staked")
  expect tab.has_text(css(".page > .alert"), "wasn't saved")
  tab.click("Mark task 1 checked")
  expect cards(tab, "checked").has("142+00 – 160+00 Right subgrade · 1,800 ft · Rev 1")
}

test "a tab whose save failed doesn't later erase what another tab has saved" {
  (first, second) = (open_tab("/"), open_tab("/"))
  first.set_storage_full(true)
  first.click("Mark task 1 staked")
  first.set_storage_full(false)
  second.click("Mark Left base 139+00 – 145+00 checked")
  first.click("Mark Left subgrade 163+00 – 168+00 checked")
  expect stored_job(first).road.at(:left_base, 139_00)?.status == :checked

  // It can still save a copy, which has its own work.
  pick(first, "Save a copy")
  kept = json.decode<Job>(first.downloads()[0].text())
  expect kept.road.at(:right_subgrade, 145_00)?.status == :staked
}

test "the browser asks before a change that wasn't saved is left behind" {
  tab = open_tab("/")
  tab.set_storage_full(true)
  tab.click("Mark task 1 staked")
  tab.reload()
  expect tab.browser_messages() == ["Leave site?"]
}

type Which = first | second
type TabEvent = work(Which) | reload(Which) | set_full(Bool)

// Each run opens two tabs in Chromium, so there are a few long runs and not hundreds of short ones.
fn drawn_events(seed: Int) -> List<TabEvent> {
  var rng = random.new(seed)
  List.filled_by(20, _ => {
    which = Which.all[rng.below(2)]
    match rng.below(5) {
      0 | 1 => TabEvent.work(which)
      2 => :reload(which)
      else => :set_full(rng.below(2) == 0)
    }
  })
}

// Each piece of work is one entry in the diary, so counting those shows whether any was lost.
test "two tabs lose no work unasked, however the storage fills and empties" {
  events = drawn_events(each(0..8))
  tabs = [open_tab("/"), open_tab("/")]
  var entries = sample_job(Clock.now()).diary.size
  var is_full = false, unsaved = [0, 0], is_overtaken = [false, false]

  // Every run starts with a failed save.
  opening: List<TabEvent> = [:work(:second), :set_full(true), :work(:first), :set_full(false)]
  for event in opening + events {
    match event {
      :set_full(is_now_full) => {
        is_full = is_now_full
        for tab in tabs { tab.set_storage_full(is_full) }
      }
      :work(which) => {
        (this, other) = (Int(which), 1 - Int(which))
        tick(tabs[this], 1)
        if not is_overtaken[this] { unsaved[this] += 1 }
        if not is_overtaken[this] and not is_full {
          entries += replace(edit unsaved[this], 0)
          is_overtaken[other] = unsaved[other] > 0
        }
      }
      :reload(which) => {
        this = Int(which)
        questions = tabs[this].browser_messages().size
        tabs[this].reload()
        expect tabs[this].browser_messages().size == questions + Int(unsaved[this] > 0)
        (unsaved[this], is_overtaken[this]) = (0, false)
      }
    }

    expect stored_job(tabs[0]).diary.size == entries
    for at, tab in tabs {
      expect tab.count(css(".page > .alert")) == Int(unsaved[at] > 0)
    }
  }
}

type Held = readable | unreadable | full

test "coming back to a tab keeps its open form and its Undo, if no other has saved" {
  held = each(Held.all)
  tab = open_tab("/")
  if held == :unreadable {
    tab.store(:local, "job", "not a job")
  } else {
    tab.set_storage_full(held == :full)
    tab.click("Mark task 1 staked")
  }

  tab.click("Report damage")
  tab.type("What happened", "Haul truck")
  tab.hide()
  tab.show()
  expect tab.value("What happened") == "Haul truck"
  tab.click("Cancel")
  expect tab.is_disabled("Undo") == (held == :unreadable)
}

test "a saved job that can't be read is reported, and isn't thrown away" {
  tab = open_tab("/")
  tab.store(:local, "job", "not a job")
  tab.reload()
  expect tab.has_text(role(:alert), "couldn't be read")
  tab.click("Mark task 1 staked")
  expect tab.stored(:local, "job.unread") == "not a job"
}

test "a job that's still on the screen isn't called the sample when the saved one can't be read" {
  tab = open_job(Job("Spur", :feet, Span.between(0, 900)))
  tab.store(:local, "job", "not a job")
  expect tab.texts(css("h1, .page > .alert")) == [
    "Spur",
    "The job saved in this browser couldn't be read, so it isn't the one shown here. To download it, choose “Save the unread job” from the Job menu.",
  ]
}

test "a job that couldn't be read can still be saved after a change and a reload" {
  tab = open_tab("/")
  tab.click("Job")
  expect tab.is_visible("Save a copy") and not tab.is_visible("Save the unread job")
  tab.store(:local, "job", "not a job")
  tab.reload()
  tab.click("Mark task 1 staked")
  tab.reload()
  pick(tab, "Save the unread job")
  expect tab.downloads().map(file => file.text()) == ["not a job"]
}

// What "Save the unread job" downloads, or none if the menu doesn't offer it.
fn handed_over(tab: BrowserTab) -> List<Text>? {
  before = tab.downloads().size
  tab.press_in("Job", "enter")
  if not tab.is_visible("Save the unread job") {
    tab.press("escape")
    return none
  }

  tab.press_in("Save the unread job", "enter")
  wait(2s)
  tab.downloads()[before..].map(file => file.text()).sorted()
}

type StorageEvent = spoil | work | reload | fill_or_empty | clear

test "each unread job is handed over exactly, for just as long as the browser keeps it" {
  set_time_limit(120s)
  var rng = random.new(each(0..4))
  spur = json.encode(Job("Côte – 東", :feet, Span.between(0, 900)))
  texts: List<Text> = ["", " not a job\r\n", spur.replace(`"revision":1`, `"revision":0`)]
  tab = open_tab("/")
  var is_full = false, spoiled = rng.below(texts.size)

  // Every run has a second unread job, and a save that fails while it's there.
  opening: List<StorageEvent> = [
    :work, :spoil, :work, :spoil, :fill_or_empty, :work, :fill_or_empty, :work,
  ]
  for event in opening
      + List.filled_by(10, _ => StorageEvent.all[rng.below(StorageEvent.all.size)]) {
    match event {
      :spoil => {
        spoiled += 1
        tab.store(:local, "job", texts[spoiled % texts.size])
      }
      :work => tick(tab, 1)
      :reload => tab.reload()
      :fill_or_empty => {
        is_full = not is_full
        tab.set_storage_full(is_full)
      }
      :clear => {
        for key in tab.stored_keys(:local) { tab.store(:local, key, none) }
      }
    }

    kept = texts.filter(text => tab.stored_keys(:local).any(key => tab.stored(:local, key) == text))
    expect handed_over(tab) == if kept.is_empty() { none } else { some(kept.sorted()) }
  }
}
