import test_tabs { BrowserTab, css, role }
import ./helpers { close_behind, fast_paver, laid, saved_with, second_paver }
import ./job { Job }
import ./machine { Machine }
import ./road { Road }
import ./screen { below, headline, open_job, orders, rework_turn_lane, save_machine }
import ./span { Span }

with test_tabs

fn stops(tab: BrowserTab, card: Str) -> List<Text> {
  tab.texts(css(".face:has([aria-label='Open {card}']) .stops"))
}

// The trimmer catches up with the subgrade on the first day, and has stakes as far as this.
fn waiting_trimmer(stakes_end: Int) -> Job {
  road = laid(Road(Span.between(0, 100_00)), :left_subgrade, [(10_00, :built), (50_00, :checked)])
  var job =
    saved_with(laid(road, :left_base, [(5_00, :built), (stakes_end - 5_00, :checked)]), :feet)
  job.place(Machine { lane: :left_subgrade, name: "Grader", position: 10_00, pace: 1000 })
  job.place(Machine { lane: :left_base, name: "Trimmer", position: 5_00, pace: 600 })
  job
}

test "a paver that outruns its base stalls for that, which the base's card and the table say" {
  tab = open_job(fast_paver())
  expect stops(tab, "Left base 129+00 – 139+00") == ["Stops Paver 1 in 1.6 days"]
  expect stops(tab, "Left paving 110+00 – 180+00") == []

  // The first stall is for stakes, so it's only given once.
  expect headline(tab)
    == "Grader 12 runs out of stakes in 0.4 days. Right subgrade at 145+00 needs staking."
  tab.click(role(:tab, "Machines"))
  expect tab.texts(css("tbody tr:nth-child(3) td"))
    == ["Paver 1", "Left paving", "110+00", "1,500 ft", "135+00", "Needs base in 1.6 days"]
}

test "a first stall for the layer below comes with the soonest for stakes" {
  tab = open_job(second_paver())
  expect headline(tab)
    == "Paver 2 runs out of stakes in 0.8 days. Right paving at 112+00 needs staking."
  rework_turn_lane(tab)
  expect tab.texts(css(".headline p")) == [
    "Paver 2 runs out of base in 0.8 days",
    "Right base at 112+00 won't be built in time.",
    "Trimmer 3 is the first to run out of stakes, in 1.6 days. Left base at 139+00 is staked, but not checked.",
  ]
  expect stops(tab, "Right base 112+00 – 118+00") == ["Stops Paver 2 in 0.8 days"]
  expect stops(tab, "Right paving 112+00 – 118+00") == []
}

test "reaching new ground just as the morning comes isn't a stall, but any sooner is" {
  expect headline(open_job(close_behind(600))).starts_with("Nothing will stall.")
  tab = open_job(close_behind(601))
  expect headline(tab)
    == "Trimmer runs out of subgrade in 0.9 days. Left subgrade at 24+00 won't be built in time."
  expect stops(tab, "Left subgrade 0+00 – 24+00") == ["Stops Trimmer in 0.9 days"]
}

test "the first to run out of stakes may be a machine that waits for the layer below before that" {
  (stakes_end, name, time, place) = each(
    (12_00, "Trimmer", "1.3 days", "Left base at 12+00"),
    (10_00, "Trimmer", "1 day", "Left base at 10+00"),
    (33_00, "Trimmer", "4.8 days", "Left base at 33+00"),
    (34_00, "Grader", "5 days", "Left subgrade at 60+00"),
  )

  expect open_job(waiting_trimmer(stakes_end)).texts(css(".headline p")) == [
    "Trimmer runs out of subgrade in 0.8 days",
    "Left subgrade at 10+00 won't be built in time.",
    "{name} is the first to run out of stakes, in {time}. {place} needs staking.",
  ]
}

test "a machine that heads down station waits for the layer below, and then runs out of stakes" {
  var road = Road(Span.between(0, 100_00))
  road = laid(road, :left_subgrade, [(40_00, :requested), (50_00, :checked), (10_00, :built)])
  road = laid(road, :left_base, [(88_00, :requested), (7_00, :checked), (5_00, :built)])
  tab = open_job(saved_with(road, :feet))
  tab.click("Add a machine to Left subgrade")
  save_machine(tab, "Grader", "90+00", "1000", heading: :down)
  tab.click("Add a machine to Left base")
  save_machine(tab, "Trimmer", "95+00", "600", heading: :down)

  expect tab.texts(css(".headline p")) == [
    "Trimmer runs out of subgrade in 0.8 days",
    "Left subgrade at 90+00 won't be built in time.",
    "Trimmer is the first to run out of stakes, in 1.3 days. Left base at 88+00 needs staking.",
  ]
  expect tab.texts(css("[data-lane=left_base] .stall")) == ["No subgrade in 0.8 days"]
  expect orders(tab) == [] and tab.texts(css("{below} .order")) == ["Stake 77+00 – 88+00"]
}

test "the fastest machines can wait for days, and the soonest is still named" {
  var job = waiting_trimmer(59_00)
  job.place(Machine { lane: :left_subgrade, name: "Grader", position: 10_00, pace: 50 })
  job.place(Machine { lane: :left_base, name: "Trimmer", position: 5_00, pace: 9_999_999 })
  job.place(Machine { lane: :left_paving, name: "Paver", position: 59_00, pace: 9_999_998 })
  expect headline(open_job(job)).ends_with(
    "Trimmer is the first to run out of stakes, in 99 days. Left base at 59+00 needs staking."
  )
}
