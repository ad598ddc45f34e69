// Jobs that earlier versions of the page saved still open.
import json
import test_tabs { css, open_tab }
import ./card { State }
import ./helpers { unbuilt }
import ./job { Job }
import ./lane { Lane }
import ./road { Edit }
import ./sample { sample_job }
import ./screen { below, cards, copied_lines, headline, orders, stored_job }

// This is as the page saved it before the layers waited for each other.
fn saved_on_nothing() -> Text {
  strips = Lane.all.map(lane => {
    cards = if lane == :left_paving {
      `{"span":{"from":0,"to":500},"state":{"status":"built","revision":1}},`
        + `{"span":{"from":500,"to":2000},"state":{"status":"requested","revision":1}}`
    } else {
      `{"span":{"from":0,"to":2000},"state":{"status":"requested","revision":1}}`
    }

    `{"span":{"from":0,"to":2000},"cards":[` + cards + `]}`
  })

  `{"name":"Spur","units":"feet","road":{"span":{"from":0,"to":2000},"strips":[`
    + strips.join(",")
    + `]},"machines":[{"lane":"left_paving","name":"Paver","position":0,"pace":500,"heading":"up"}],`
    + `"crew":{"capacity":2500,"lead":3},"diary":[]}`
}

test "a job that was saved with work built on nothing opens unchanged, and has a list to copy"
    with test_tabs {
  tab = open_tab("/")
  tab.store(:local, "job", saved_on_nothing())
  expect cards(tab, "built") == ["0+00 – 5+00 Left paving · 500 ft · Rev 1"]
  expect cards(tab, "requested").size == 6 and tab.stored(:local, "job") == saved_on_nothing()
  expect headline(tab) == "Paver runs out of base now. Left base at 5+00 won't be built in time."
  expect orders(tab) == [] and tab.texts(css("{below} .order")) == ["Stake 5+00 – 20+00"]
  expect tab.texts(css(".outcome")) == ["The first stall is now, when Paver runs out of base."]
  expect copied_lines(tab) == [
    "Tomorrow's staking, Spur",
    "Waiting on the layer below",
    "Stake 5+00 – 20+00, Left paving · 1,500 ft · Rev 1. {unbuilt}",
  ]
}

test "Undo can put back work that was saved as built on nothing" with test_tabs {
  tab = open_tab("/")
  tab.store(:local, "job", saved_on_nothing())
  was = stored_job(tab)
  tab.click("Open Left paving 0+00 – 5+00")
  tab.click("Send 500 ft back for rework")
  expect cards(tab, "built") == []
  tab.click("Undo")
  expect stored_job(tab) == was
}

test "a job that was saved before its ends could move opens as it was" {
  job = sample_job(Clock.now())
  older = json.encode(job).replace(`,"least_revision":1`, "")
  expect not older.contains("least_revision") and json.try_decode<Job>(older) == job
}

test "a job that was saved before accepted work kept its drawing has just the flags that it had" {
  job = sample_job(Clock.now())
  older = json.encode(job).replace(`,"is_accepted":false`, "")
  expect not older.contains("is_accepted") and json.try_decode<Job>(older) == job

  // Work that was accepted then counts as built to its card's revision.
  var accepted = json.try_decode<Job>(older.replace(`,"built_to":1`, "")) else panic("it opens")
  accepted.make(
    Edit { lanes: [:right_base], span: job.road.span, change: :redesign(3) },
    Clock.now(),
  )
  expect accepted.road.at(:right_base, 112_00) == State { status: :built, revision: 3, built_to: 2 }
}
