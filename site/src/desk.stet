// The job that's open, and the list that its crew is working from. A form changes them by one of
// three calls, each of which is saved at once and is one step for Undo:
//
// - `change_cards` to move a card, accept work, report damage or issue a design change.
// - `tick` for a numbered task's button, which is the only change that doesn't refill the list.
// - `change_job` for anything else, such as a machine, the crew, the day's log or a whole new job.
import extra/undo
import widgets/toasts
import ./change_words { announcement, refusal }
import ./job { Job }
import ./lane { Lane }
import ./outlook { forecasts_of, stall_after }
import ./overlay
import ./plan { Task }
import ./road { Edit }
import ./saved_job { saved_job }
import ./sheet { Sheet }
import ./span { Span, Station }
import ./waiting

pub const undo_steps = 100

live saved = saved_job(on.outside_change: catch_up())

pub live job: Job = @saved.job

// The sheet as this tab's latest step left it. A list that's partly ticked off can't be worked out
// from the job, since a new one would fill the room that the ticks have made. So it's held here.
var held: Sheet? = none

// The held list is only true of the job that it was held with, so any other job gets a new one.
//
// - After a step in this tab the jobs match, and the step has chosen the list. A tick keeps what's
//   left of it, another change refills it, and Undo or Redo brings back the one that it had then.
// - After another tab changes the job they differ, so the list refills.
// - After a reload nothing is held, since only the job is saved, so the list refills.
live sheet = if @held is some(it) and it.job == @job { it } else { Sheet(@job) }

// This has whole sheets, so that Undo brings back the list along with the job.
var history = undo.History<Sheet>.new(max_steps: undo_steps)

pub live plan = @sheet.plan
pub live forecasts = forecasts_of(@job)
pub live stall_after_list = stall_after(@job, @plan.tasks)
pub live waiting_behind = waiting.waiting_behind(@job)
pub live waiting_on_ground = waiting.waiting_on_ground(@job)
pub live is_unreadable = @saved.is_unreadable
pub live is_unsaved = @saved.is_unsaved
pub live can_undo = @history.can_undo()
pub live can_redo = @history.can_redo()

// Logs any moves and then changes the cards. It says what happened, or why it's refused.
pub fn change_cards(made: Edit, note: Str = "", moves: [(Lane, Station)] = []) {
  if refusal(@job, made) is some(why) { return toasts.show(why, kind: :warning) }
  now = Clock.now()
  change_job(it => {
    if not it.road.allows(made.change) { panic("the form offers only the next revision") }
    entries = it.diary.size
    if not it.log_and_make(moves, made, now, note: note.trim()) {
      panic("the form has checked each move")
    }

    announce(it, entries)
  })
}

pub fn tick(task: Task) {
  now = Clock.now()
  save_with_undo(next => {
    entries = next.job.diary.size
    next.tick(task, now)
    announce(next.job, entries)
  })
}

// The closure isn't called if another tab's work is in the way, so say "done" from inside it.
pub fn change_job(make_change: fn(edit Job)) {
  save_with_undo(next => next.change(it => make_change(edit it)))
}

pub fn undo_change() {
  if @can_undo { save_and_hold(next => @history.undo(edit next)) }
}

pub fn redo_change() {
  if @can_redo { save_and_hold(next => @history.redo(edit next)) }
}

fn save_with_undo(step: fn(edit Sheet)) {
  save_and_hold(next => @history.change(edit next, it => step(edit it)))
}

// This is the only way that the job is saved, or that a sheet is held.
fn save_and_hold(step: fn(edit Sheet)) {
  var next = copy @sheet
  if not @saved.may_save_over(next.job) { return }
  step(edit next)
  @saved.save(next.job)
  @held = next
}

// Says what's been added to the diary since it had this many entries.
fn announce(changed: Job, entries: Int) {
  news = announcement(changed.diary[entries..], changed.units) else return
  toasts.show(news, kind: :success, duration: 3s)
}

// After another tab has saved, Undo would erase its work, and a form could be about cards that have
// gone.
fn catch_up() {
  @history.clear()
  if overlay.current is not none { toasts.show("The job was changed in another tab.") }
  overlay.close()
}

pub fn unread_jobs() -> List<Text> { @saved.unread_jobs() }

pub fn station(at: Station) -> Text { @job.units.station(at) }

pub fn range(span: Span) -> Text { @job.units.range(span) }

pub fn length(distance: Int) -> Text { @job.units.length(distance) }
