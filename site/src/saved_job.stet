// Keeps the job in the browser's storage, which other tabs share, and which may be full or may hold
// something that isn't a job.
import json
import router
import storage
import widgets/toasts
import ./job { Job }
import ./sample { sample_job }

const storage_key = "job"

// desk.stet has the only instance, so nothing else can save. `on.outside_change` runs when this tab
// takes up a job that another has saved.
pub helper saved_job(on.outside_change) {
  var opened_at = Clock.now()

  // What the browser held just after this tab last tried to save.
  var last_stored: Text? = none

  live slot = storage.slot(
    storage_key,
    sample_job(@opened_at),
    shows_notice: false,
    on.outside_change: on.outside_change(),
  )

  pub live job: Job = @slot.value
  pub live is_unreadable = @slot.is_unreadable
  pub live is_unsaved = @slot.has_failed

  // A person means a step for the job that they can see, so it's refused, with a warning, if
  // another tab has since saved a different one.
  pub fn may_save_over(shown: Job) -> Bool {
    @slot.read_again()
    if @job != shown {
      toasts.show("That wasn't done, since this tab was out of date.", kind: :warning)
      return false
    }

    // After a failed save the slot keeps this tab's job, whatever the others save.
    if @is_unsaved and Storage.get(:local, storage_key) != @last_stored {
      toasts.show(
        "That wasn't done, since it would erase another tab's work. Save a copy of this tab's job, and reload.",
        kind: :warning,
        duration: 10s,
      )
      return false
    }

    true
  }

  pub fn save(changed: Job) {
    @slot.set(changed)
    @last_stored = Storage.get(:local, storage_key)
  }

  // The text of each job that the browser keeps, but that couldn't be read. One stays in the job's
  // place until a save succeeds. The slot then moves it to "job.unread", or "job.unread.2" and so
  // on.
  pub fn unread_jobs() -> List<Text> {
    var texts = Storage.keys(:local)
      .filter(key => key.starts_with("{storage_key}.unread"))
      .filter_map(key => Storage.get(:local, key))

    if (@is_unreadable or @is_unsaved)
        and Storage.get(:local, storage_key) is some(text)
        and json.try_decode<Job>(text) is none
        and not texts.has(text) {
      texts.push(text)
    }

    texts
  }

  // A tab that's frozen, or in the back/forward cache, doesn't hear the others save.
  task look_on_return {
    loop {
      await Window.wait_for(["visibilitychange", "pageshow", "focus"])
      @slot.read_again()
    }
  }

  task keep_unsaved_work {
    run while @is_unsaved

    await router.ask_before_leaving("Your latest change wasn't saved. Leave anyway?")
  }
}
