import test_tabs { css, open_tab }
import ./helpers { check, fast_paver }
import ./job { Job }
import ./lane { Lane, Layer, Side }
import ./machine { Machine }
import ./road { Edit }
import ./sample { sample_job }
import ./screen { headline, open_job, store_unheard, stored_job, type_range }
import ./span { Span }

with test_tabs

test "a day's work builds what each machine crossed, and is undone as one step" {
  tab = open_tab("/")
  tab.click("Log the day")
  expect tab.value("Grader 14 got to") == "155+00" and tab.value("Grader 12 got to") == "145+00"
  tab.type("Paver 1 got to", "110+00")
  tab.type("Grader 9 got to", "126+25")
  expect tab.texts(css(".result"))
    == ["Builds 700 ft", "Builds 600 ft", "Builds 0 ft", "Builds 225 ft", "Builds 300 ft"]
  tab.click("Mark it built")

  expect tab.texts(css(".column[data-status=built] h3 small")) == ["17,725 ft"]
  expect tab.texts(css(".stall")) == ["1.1 days", "0.6 days", "1.8 days", "2.7 days", "Stalled"]
  expect headline(tab).starts_with("Grader 12 runs out of stakes now.")
  tab.click("Undo")
  expect tab.texts(css(".column[data-status=built] h3 small")) == ["15,900 ft"]
  expect tab.is_disabled("Undo")
}

test "work that's already built takes none of a machine's day" {
  tab = open_tab("/")
  tab.click("Open Left base 129+00 – 139+00")
  type_range(tab, "131+00", "133+00")
  tab.click("Mark 200 ft built")
  tab.click("Log the day")
  expect tab.value("Trimmer 3 got to") == "137+00"
  expect tab.texts(css(".result"))[1] == "Builds 600 ft"
}

test "a machine can't be logged past its stakes, or backward" {
  tab = open_tab("/")
  tab.click("Log the day")
  for to in ["150+00", "141+00"] {
    tab.type("Grader 12 got to", to)
    expect tab.is_visible("It can only work within 142+00 – 145+00.")
      and tab.is_disabled("Mark it built")
  }

  tab.type("Grader 12 got to", "")
  tab.press("enter")
  expect tab.is_visible("Write a station like 122+50.")
}

test "a machine that has stalled is offered its own station, and can't go on from there" {
  tab = open_tab("/")
  tab.click("Log the day")
  tab.click("Mark it built")
  tab.click("Log the day")
  expect tab.value("Grader 12 got to") == "145+00" and tab.texts(css(".result"))[4] == "Builds 0 ft"
  expect tab.is_enabled("Mark it built")
  tab.type("Grader 12 got to", "146+00")
  expect tab.texts(css(".result"))[4] == "It can't go on from 145+00."
  expect tab.is_disabled("Mark it built")
}

test "the form closes cleanly when another tab removes a machine" {
  (first, second) = (open_tab("/"), open_tab("/"))
  first.click("Log the day")
  second.click("Change Grader 12")
  second.click("Remove")
  expect first.is_visible("The job was changed in another tab.") and first.count(css("dialog")) == 0
}

test "a day isn't called logged if a tab that this one hasn't heard from took the stakes away" {
  var other = sample_job(Clock.now())
  other.make(
    Edit { lanes: [:left_base], span: Span.between(130_00, 131_00), change: :damage },
    Clock.now(),
  )

  tab = open_tab("/")
  tab.click("Log the day")
  store_unheard(tab, other)
  tab.click("Mark it built")
  expect tab.count(css(".toast[data-kind=success]")) == 0
  expect tab.is_visible("That wasn't done, since this tab was out of date.")
  expect tab.texts(css(".column[data-status=built] h3 small")) == ["15,900 ft"]
}

test "no station is offered beyond the logged ground, but another move can build more" {
  tab = open_job(fast_paver(pace: 2500))
  tab.click("Log the day")
  expect tab.value("Paver 1 got to") == "129+00" and tab.value("Trimmer 3 got to") == "135+00"
  tab.type("Paver 1 got to", "135+00")
  tab.click("Mark it built")
  job = stored_job(tab)
  expect job.machine_in(:left_paving)?.position == 135_00
  expect job.machine_in(:left_base)?.position == 135_00
}

test "a machine can't be logged a foot past the ground that the form builds" {
  tab = open_job(fast_paver(pace: 2500))
  tab.click("Log the day")
  tab.type("Trimmer 3 got to", "132+00")
  tab.type("Paver 1 got to", "132+01")
  expect tab.texts(css(".machine-row .danger"))
    == ["It can only work within 110+00 – 132+00.", "Left base 132+00 – 132+01 isn't built yet."]
  expect tab.is_disabled("Mark it built")

  // A move that's refused builds no ground.
  tab.type("Paver 1 got to", "132+00")
  tab.type("Trimmer 3 got to", "140+00")
  expect tab.texts(css(".result.danger"))
    == ["It can only work within 129+00 – 139+00.", "It can only work within 110+00 – 129+00."]

  tab.type("Trimmer 3 got to", "132+00")
  tab.click("Mark it built")
  expect stored_job(tab).machine_in(:left_paving)?.position == 132_00
}

test "each of three layers can be logged over the one below, on either side" {
  side = each(Side.all)
  var job = Job("Spur", :feet, Span.between(0, 1000))
  for layer in Layer.all {
    lane = Lane.at(side, layer)
    check(edit job, lane, job.road.span)
    job.place(Machine { lane, name: layer.label, position: 1000, pace: 300, heading: :down })
  }

  tab = open_job(job)
  tab.click("Log the day")
  expect Layer.all.map(it => tab.value("{it.label} got to")) == ["7+00", "10+00", "10+00"]
  tab.type("Paving got to", "7+00")
  tab.type("Base got to", "6+99")
  expect tab.count(css(".result.danger")) == 2
  tab.type("Base got to", "7+00")
  tab.click("Mark it built")
  expect stored_job(tab).road.length_of(:built, Lane.all, job.road.span) == 900
}
