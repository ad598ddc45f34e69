import json
import ./card { Change }
import ./helpers { Afternoon, drawn_afternoon }
import ./sample { sample_job }

// The sample with its flagged work accepted, so that any of it can be cut off.
fn judged_sample() -> Job {
  var job = sample_job(Clock.now())
  job.make(Edit { lanes: [:right_base], span: job.road.span, change: :accept }, Clock.now())
  job
}

test "a machine can be driven up to its stall, but not past it or backward" {
  var job = sample_job(Clock.now())
  expect not job.drive(:right_subgrade, 145_01, Clock.now())
  expect not job.drive(:right_subgrade, 141_99, Clock.now())
  expect not job.drive(:right_paving, 107_00, Clock.now())
  expect job.drive(:right_subgrade, 145_00, Clock.now())
  expect job.machine_in(:right_subgrade)?.position == 145_00
  expect job.road.length_of(:built, [:right_subgrade], job.road.span) == 4500
}

test "a setback with moves leaves the diary, too, as logging them first would" (seed: u16) {
  Afternoon { job, moves, made } = drawn_afternoon(seed, each(Change.damage, Change.redesign(2)))
  var together = copy job, in_turn = copy job
  now = Clock.now()
  expect together.log_and_make(moves, made, now, note: "Culvert") and in_turn.log_day(moves, now)
  in_turn.make(made, now, note: "Culvert")
  expect together == in_turn
}

test "the diary has how much road a change applied to, and skips one that did nothing" {
  var job = Job("Spur", :meters, Span.between(0, 1000))
  job.make(
    Edit { lanes: [:left_base], span: Span.between(0, 300), change: :move(:requested, :staked) },
    Clock.now(),
  )
  damage = Edit { lanes: [:left_base, :right_base], span: Span.between(200, 900), change: :damage }
  job.make(damage, Clock.now())
  job.make(damage, Clock.now())
  expect job.diary.map(entry => "{entry.title()} {entry.length}")
    == ["Staked 300", "Stakes damaged 100"]
  expect job.diary[1].made == Edit { ..damage, lanes: [:left_base], span: Span.between(200, 300) }
}

test "a machine that's left off the road goes to the nearer end, and builds nothing" {
  sample = judged_sample()
  var job = copy sample
  job.change_ends(Span.between(120_00, 142_00))
  expect job.machines.map(it => it.position) == [142_00, 129_00, 120_00, 124_00, 142_00]
  expect job.road.length_of(:built, [:left_paving], job.road.span) == 0
  expect job.diary == sample.diary and json.try_decode<Job>(json.encode(job)) == job
}

test "a revision isn't issued again once all its cards have been cut off" {
  var job = judged_sample()
  job.change_ends(Span.between(120_00, 180_00))
  job.make(Edit { lanes: [:left_base], span: job.road.span, change: :damage }, Clock.now())
  var reopened = json.try_decode<Job>(json.encode(job)) else panic("it reads back")
  expect reopened.road.next_revision() == 3
  reopened.change_ends(Span.between(100_00, 180_00))
  expect reopened.road.at(:left_base, 100_00) == State { status: :requested, revision: 2 }
}

test "the same ends change nothing" {
  var job = sample_job(Clock.now())
  job.change_ends(copy job.road.span)
  expect job == sample_job(Clock.now())
}

test "a saved job reads back, unless it's been made to break a rule" {
  job = sample_job(Clock.now())
  saved = json.encode(job)
  expect json.try_decode<Job>(saved) == job

  (good, bad) = each(
    (`"from":14800,"to":16300`, `"from":14801,"to":16300`),
    (`"from":14800,"to":16300`, `"from":14799,"to":16300`),
    (`"position":14800`, `"position":18001`),
    (`"lane":"left_base"`, `"lane":"left_paving"`),
    (`"pace":700`, `"pace":0`),
    (`"revision":2,"built_to":1`, `"revision":2,"built_to":7`),
    (`"revision":2,"built_to":1`, `"revision":2,"built_to":2`),
    (`"revision":1,"is_accepted":false`, `"revision":1,"is_accepted":true`),
    (`"least_revision":1`, `"least_revision":0`),
    (`"least_revision":1`, `"least_revision":1000000`),
    (`"revision":2`, `"revision":1000000`),
    (`"revision":2`, `"revision":9223372036854775807`),
  )
  expect saved.contains(good)
  expect json.try_decode<Job>(saved.replace(good, bad)) is none
}
