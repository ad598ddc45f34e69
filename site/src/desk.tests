import json
import test_tabs { BrowserTab, css, open_tab }
import ./road { Edit }
import ./span { Span }

with test_tabs

fn stored_job(tab: BrowserTab) -> Job {
  json.try_decode<Job>(tab.stored(:local, "job") else "") else panic("the tab has saved a job")
}

test "stakes that were set to one drawing aren't marked against a newer one from another tab" {
  var other = sample_job(Clock.now())
  other.make(
    Edit { lanes: [:right_subgrade], span: Span.between(145_00, 149_00), change: :redesign(3) },
    Clock.now(),
  )

  tab = open_tab("/")
  tab.store(:local, "job", json.encode(other), is_heard: false)
  expect tab.texts(css(".tomorrow .details"))[0] == "Right subgrade · 350 ft · Rev 1"
  tab.click("Mark task 1 staked")
  expect stored_job(tab).road.at(:right_subgrade, 145_00)?.status == :requested
  expect tab.texts(css(".tomorrow .details"))[0] == "Right subgrade · 400 ft · Rev 3"
}

test "Undo doesn't erase the work of a tab that this one hasn't heard from" {
  tab = open_tab("/")
  tab.click("Mark task 1 staked")
  var other = stored_job(tab)
  other.name = "Mill Road"
  tab.store(:local, "job", json.encode(other), is_heard: false)
  tab.click("Undo")
  expect stored_job(tab).name == "Mill Road"
}

test "a machine isn't saved onto a road that another tab has replaced" {
  other = Job("Spur", :meters, Span.between(0, 1000))
  tab = open_tab("/")
  tab.click("Change Grader 12")
  tab.store(:local, "job", json.encode(other), is_heard: false)
  tab.click("Save")
  expect stored_job(tab) == other
}

test "a tab that missed a change while it was hidden shows it on coming back" {
  tab = open_tab("/")
  tab.hide()
  tab.store(:local, "job", json.encode(Job("Spur", :feet, Span.between(0, 900))), is_heard: false)
  tab.show()
  expect tab.texts(css("h1")) == ["Spur"]
}
