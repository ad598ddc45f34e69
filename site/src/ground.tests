import test_tabs { open_tab }
import ./helpers { check, laid }
import ./job { Job }
import ./sample { sample_job }
import ./screen { drag_card, open_job, show_lane, stored_job, type_range }

fn paving_checked_past_its_base() -> Job {
  var job = sample_job(Clock.now())
  check(edit job, :left_paving, Span.between(123_00, 135_00))
  job
}

const no_base = "That can't be marked built, since Left base 129+00 – 135+00 isn't built yet."

type Route = arrow | drag | dialog

test "what's in the way is the first unbroken stretch, however many cards it has" {
  var road = laid(Road(Span.between(0, 600)), :left_paving, [(500, :checked)])
  road = laid(road, :left_base, [(100, :built), (50, :checked), (50, :staked), (100, :built)])
  build = Edit { lanes: [:left_paving], span: road.span, change: :move(:checked, :built) }
  expect obstacle_to(road, build)
    == Obstacle { lane: :left_base, span: Span.between(100, 200), is_built: false }
  expect obstacle_to(road, Edit { ..build, span: Span.between(200, 300) }) is none

  // Nothing is checked there, so nothing would be built.
  expect obstacle_to(road, Edit { ..build, span: Span.between(500, 600) }) is none
}

test "a card that runs past its ground isn't marked built, by any route" with test_tabs {
  job = paving_checked_past_its_base()
  tab = open_job(job)
  show_lane(tab, "Left", "Paving")
  match each(Route.all) {
    :arrow => tab.click("Mark Left paving 110+00 – 135+00 built")
    :drag => {
      tab.resize(1440, 1400)
      drag_card(tab, "checked", "built")
    }
    :dialog => {
      tab.click("Open Left paving 110+00 – 135+00")
      tab.click("Mark 2,500 ft built")
    }
  }

  expect tab.is_visible(no_base)
  tab.press("escape")
  expect stored_job(tab) == job and tab.is_disabled("Undo")
}

test "after a refusal, the part that has ground can be marked built" with test_tabs {
  tab = open_job(paving_checked_past_its_base())
  tab.click("Open Left paving 110+00 – 135+00")
  tab.click("Mark 2,500 ft built")
  expect tab.is_visible(no_base)
  tab.type("To station", "129+00")
  expect not tab.is_visible(no_base)
  tab.click("Mark 1,900 ft built")
  expect tab.is_visible("Built: Left paving, 110+00 – 129+00")
}

test "work isn't sent back from under what's built on it" with test_tabs {
  tab = open_tab("/")
  tab.click("Open Left base 100+00 – 129+00")
  type_range(tab, "105+00", "115+00")
  tab.click("Send 1,000 ft back for rework")
  expect tab.is_visible(
    "That can't be sent back, since Left paving 105+00 – 110+00 is built over it."
  )
  expect tab.stored(:local, "job") is none
  tab.type("From station", "110+00")
  tab.click("Send 500 ft back for rework")
  expect tab.is_visible("Sent back for rework: Left base, 110+00 – 115+00")
}
