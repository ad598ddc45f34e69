// The job that's open. Every change to it goes through here, and is saved at once.
import json
import router
import storage
import extra/undo
import widgets/toasts
import ./ground { obstacle_to }
import ./job { Job }
import ./lane { Lane }
import ./outlook { forecasts_of, stall_after }
import ./overlay
import ./plan { Task }
import ./road { Edit }
import ./sample { sample_job }
import ./sheet { Sheet }
import ./span { Span, Station }
import ./stretch_words { stretch_name }
import ./waiting { waiting_behind, waiting_on_ground }

const storage_key = "job"
pub const undo_steps = 100

var opened_at = Clock.now()
var history = undo.History<Sheet>.new(max_steps: undo_steps)

// The job and its list after this tab's latest step. The list isn't saved.
var latest: Sheet? = none

// What the browser held just after this tab last tried to save.
var last_stored: Text? = none

live saved = storage.slot(
  storage_key,
  sample_job(@opened_at),
  shows_notice: false,
  on.outside_change: catch_up(),
)

pub live job: Job = @saved.value
pub live forecasts = forecasts_of(@job)
live sheet = if @latest is some(it) and it.job == @job { it } else { Sheet(@job) }
pub live plan = @sheet.plan
pub live stall_after_list = stall_after(@job, @plan.tasks)
pub live behind_machines = waiting_behind(@job)
pub live beyond_ground = waiting_on_ground(@job)
pub live is_unreadable = @saved.is_unreadable
pub live is_unsaved = @saved.has_failed
pub live can_undo = @history.can_undo()
pub live can_redo = @history.can_redo()

// The text of each job that the browser keeps, but that couldn't be read. One stays in the job's
// place until a save succeeds. The slot then moves it to "job.unread", or "job.unread.2" and so on.
pub fn unread_jobs() -> List<Text> {
  var texts = Storage.keys(:local)
    .filter(key => key.starts_with("{storage_key}.unread"))
    .filter_map(key => Storage.get(:local, key))

  if (@is_unreadable or @is_unsaved)
      and Storage.get(:local, storage_key) is some(text)
      and json.try_decode<Job>(text) is none
      and not texts.has(text) {
    texts.push(text)
  }

  texts
}

// After another tab has saved, Undo would erase its work, and a form could be about cards that have
// gone.
fn catch_up() {
  @history.clear()
  if overlay.current is not none { toasts.show("The job was changed in another tab.") }
  overlay.close()
}

// A tab that's frozen, or in the back/forward cache, doesn't hear the others save.
task look_on_return {
  loop {
    await Window.wait_for(["visibilitychange", "pageshow", "focus"])
    @saved.read_again()
  }
}

task keep_unsaved_work {
  run while @is_unsaved

  await router.ask_before_leaving("Your latest change wasn't saved. Leave anyway?")
}

// This is the only way that the job is saved. A person means a step for the job that they can see,
// so it's refused if another tab has since saved a different one.
fn save_after(step: fn(edit Sheet)) {
  var next = copy @sheet
  @saved.read_again()
  if @job != next.job {
    return toasts.show("That wasn't done, since this tab was out of date.", kind: :warning)
  }

  // After a failed save the slot keeps this tab's job, whatever the others save.
  if @is_unsaved and Storage.get(:local, storage_key) != @last_stored {
    return toasts.show(
      "That wasn't done, since it would erase another tab's work. Save a copy of this tab's job, and reload.",
      kind: :warning,
      duration: 10s,
    )
  }

  step(edit next)
  @saved.set(next.job)
  @latest = next
  @last_stored = Storage.get(:local, storage_key)
}

// Makes one step that Undo can take back.
fn take_step(step: fn(edit Sheet)) {
  save_after(next => @history.change(edit next, it => step(edit it)))
}

pub fn change(make_change: fn(edit Job)) {
  take_step(next => next.change(it => make_change(edit it)))
}

pub fn tick(task: Task) {
  now = Clock.now()
  take_step(next => {
    entries = next.job.diary.size
    next.tick(task, now)
    announce(next.job, entries)
  })
}

// Why the other layers don't allow a change, if they don't.
pub fn refusal(made: Edit) -> Text? {
  obstacle = try obstacle_to(@job.road, made)
  place = stretch_name(obstacle.lane, obstacle.span, @job.units)
  if obstacle.is_built {
    "That can't be sent back, since {place} is built over it."
  } else {
    "That can't be marked built, since {place} isn't built yet."
  }
}

// Logs any moves and then changes the cards, as one step, and says what happened.
pub fn make(made: Edit, note: Str = "", moves: [(Lane, Station)] = []) {
  if refusal(made) is some(why) { return toasts.show(why, kind: :warning) }
  now = Clock.now()
  change(it => {
    if not it.road.allows(made.change) { panic("the form offers only the next revision") }
    entries = it.diary.size
    if not it.log_and_make(moves, made, now, note: note.trim()) {
      panic("the form has checked each move")
    }

    announce(it, entries)
  })
}

// Says what's been added to the diary since it had this many entries.
fn announce(changed: Job, entries: Int) {
  // The moves are only the news if they left the change nothing to do.
  last = changed.diary[entries..].last() else return
  told = changed.diary[entries..].filter(added => added.made.change == last.made.change)
  entry = told[0]
  var news = "{entry.title()}: {entry.place()}, {changed.units.range(entry.made.span)}"
  others = told.size - 1
  if others > 0 {
    news.add(", and {others.with_noun("other stretch", "other stretches")}")
  }

  toasts.show(news, kind: :success, duration: 3s)
}

pub fn undo_change() {
  if @can_undo { save_after(next => @history.undo(edit next)) }
}

pub fn redo_change() {
  if @can_redo { save_after(next => @history.redo(edit next)) }
}

pub fn station(at: Station) -> Text { @job.units.station(at) }

pub fn range(span: Span) -> Text { @job.units.range(span) }

pub fn length(distance: Int) -> Text { @job.units.length(distance) }
