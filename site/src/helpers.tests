// The roads and jobs that tests share. Ways to work the page are in screen.tests.
import json
import random
import ./card { Change, Status }
import ./days { Pace }
import ./ground { advance, gaps_in }
import ./job { Job }
import ./lane { Lane }
import ./machine { Heading, Machine }
import ./plan { Crew }
import ./road { Edit, Road }
import ./sample { sample_job }
import ./setback { machines_losing_stakes }
import ./span { Span, Station }
import ./strip { Strip }
import ./units { Units }

// Takes a requested span forward, a step at a time, until it has this status.
pub fn advanced(road: Road, lane: Lane, span: Span, status: Status) -> Road {
  var changed = road
  for step in 0..Int(status) {
    changed = changed.after(Edit {
      lanes: [lane],
      span,
      change: :move(Status.all[step], Status.all[step + 1]),
    })
  }

  changed
}

// Lays out a lane from the start of the road, given the length and status of each card.
pub fn laid(road: Road, lane: Lane, cards: [(Int, Status)]) -> Road {
  var changed = road, from = road.span.from
  for (length, status) in cards {
    to = road.span.nearest(from + length)
    changed = advanced(changed, lane, Span { from, to }, status)
    from = to
  }

  changed
}

// A lane with these cards, for the machine that `grader` gives.
pub fn strip_of(length: Station, cards: [(Int, Status)]) -> Strip {
  laid(Road(Span.between(0, length)), :left_base, cards).strip(:left_base)
}

pub fn grader(position: Station, pace: Int, heading: Heading = :up) -> Machine {
  Machine { lane: :left_base, name: "Grader", position, pace, heading }
}

// A job that was saved with these cards, which may have work built on nothing.
pub fn saved_with(road: Road, units: Units) -> Job {
  empty = Job("Spur", units, road.span)
  saved = json.encode(empty).replace(json.encode(empty.road), json.encode(road))
  json.try_decode<Job>(saved) else panic("any road can be saved")
}

// Stakes and checks whatever in a span still needs it.
pub fn check(edit job: Job, lane: Lane, span: Span) {
  job.make(Edit { lanes: [lane], span, change: :move(:requested, :staked) }, Clock.now())
  job.make(Edit { lanes: [lane], span, change: :move(:staked, :checked) }, Clock.now())
}

// The sample, with all of Left paving staked and checked, and Paver 1 at this pace.
pub fn fast_paver(pace: Pace = 1500) -> Job {
  var job = sample_job(Clock.now())
  check(edit job, :left_paving, Span.between(123_00, 180_00))
  job.place(Machine { lane: :left_paving, name: "Paver 1", position: 110_00, pace })
  job
}

// The sample with a paver on the right, whose stakes end at 112+00, and with Grader 12's mended.
pub fn second_paver() -> Job {
  var job = sample_job(Clock.now())
  job.place(Machine { lane: :right_paving, name: "Paver 2", position: 106_00, pace: 700 })
  check(edit job, :right_paving, Span.between(106_00, 112_00))
  check(edit job, :right_subgrade, Span.between(145_00, 148_50))
  job
}

// A trimmer at this pace heads down station, just a day's work behind a grader at 600 ft a day.
pub fn close_behind(pace: Pace) -> Job {
  var job = Job("Spur", :feet, Span.between(0, 30_00))
  check(edit job, :left_subgrade, job.road.span)
  check(edit job, :left_base, job.road.span)
  built = Span.between(24_00, 30_00)
  job.make(
    Edit { lanes: [:left_subgrade], span: built, change: :move(:checked, :built) },
    Clock.now(),
  )
  job.place(Machine {
    lane: :left_subgrade,
    name: "Grader",
    position: 24_00,
    pace: 600,
    heading: :down,
  })

  job.place(Machine { lane: :left_base, name: "Trimmer", position: 30_00, pace, heading: :down })
  job
}

// The left side is checked from end to end, and has a machine on each of its lowest layers.
pub fn convoy(length: Station, rigs: [(Station, Int)]) -> Job {
  var job = Job("Spur", :feet, Span.between(0, length))
  for layer, (position, pace) in rigs {
    lane = Lane.all[layer]
    machine = Machine { lane, name: lane.label, position: 0, pace }
    check(edit job, lane, job.road.span)
    job.make(machine.building_to(position), Clock.now())
    job.place(Machine { ..machine, position })
  }

  job
}

// Machines on the subgrade and the base need more than the crew can do. Their cards are short, and
// end between stakes, so staking one often merges it with the next.
pub fn patchwork(seed: Int) -> Job {
  var rng = random.new(seed)
  var road = laid(Road(Span.between(0, 600)), :left_subgrade, [(600, :built)])
  lanes: List<Lane> = [:left_base, :right_base, :right_subgrade]
  for lane in lanes {
    road = laid(road, lane, List.filled_by(15, _ => (10 + rng.below(60), Status.all[rng.below(4)])))
  }

  var job = saved_with(road, if seed % 2 == 0 { :feet } else { :meters })
  for lane in lanes {
    (position, heading) = (250 + rng.below(100), Heading.all[rng.below(2)])
    job.place(Machine { lane, name: "Rig", position, pace: 70 + rng.below(60), heading })
  }

  job.crew = Crew { capacity: 100 + rng.below(60), lead: 3 }
  job
}

// The road is short, so that cards in different layers often just meet, or share a single foot.
pub fn short_road(seed: Int) -> Job {
  var rng = random.new(seed)
  var road = Road(Span.between(10, 30)), machines = List<Machine>()
  for lane in Lane.all {
    for _ in 0..4 {
      span = Span.between(10 + rng.below(21), 10 + rng.below(21))
      changes: List<Change> = [
        :move(:requested, :staked),
        :move(:staked, :checked),
        :move(:checked, :built),
        :redesign(road.revision() + 1),
        :move(:built, :requested),
      ]

      for change in changes[..1 + rng.below(5)] {
        road = road.after(Edit { lanes: [lane], span, change })
      }
    }

    (position, heading) = (10 + rng.below(21), Heading.all[rng.below(2)])
    if rng.below(6) > 0 {
      machines.push(Machine { lane, name: "Rig", position, pace: 10, heading })
    }
  }

  var job = saved_with(road, if seed % 2 == 0 { :feet } else { :meters })
  for machine in machines { job.place(machine) }
  job
}

// A job as it was last logged, where its machines have really got to, and what has just come in.
pub data Afternoon { job: Job, moves: List<(Lane, Station)>, made: Edit }

pub fn drawn_afternoon(seed: Int, change: Change) -> Afternoon {
  var rng = random.new(seed)
  var road = Road(Span.between(0, 2000)), machines = List<Machine>(), lanes = List<Lane>()
  for lane in Lane.all {
    // The lower layers are mostly further on, so that the upper ones have somewhere to go.
    lead = (2 - Int(lane.layer)) * 200
    ready = Span.between(rng.below(3) * 200, 2000 - rng.below(3) * 200)
    built = Span.between(900 - lead, 700 + lead + rng.below(5) * 100)
    road = advanced(road, lane, ready, :checked)
      .after(Edit { lanes: [lane], span: built, change: :move(:checked, :built) })

    (position, heading) = (700 - lead + rng.below(5 + lead / 50) * 100, Heading.all[rng.below(2)])
    machines.push(Machine { lane, name: "Rig {Int(lane)}", position, pace: 500, heading })
    if lanes.is_empty() or rng.below(3) > 0 { lanes.push(lane) }
  }

  var job = saved_with(road, if seed % 2 == 0 { :feet } else { :meters })
  for machine in machines { job.place(machine) }
  span = Span.between(rng.below(10) * 100, 1200 + rng.below(9) * 100)
  made = Edit { lanes, span, change }

  // The form only hears of the machines that it asks about, so those keep to each other's ground.
  asked = machines_losing_stakes(job, made).map(it => it.lane)
  var moves = List<(Lane, Station)>(), heard = copy road
  for machine in machines.sorted_by(it => Int(it.lane.layer)) {
    gaps = gaps_in(if asked.has(machine.lane) { heard } else { road }, machine.lane)
    way = machine.way_to(advance(road.strip(machine.lane), gaps, machine, 2000))
    to = way.from + rng.below(way.length() + 1)
    moves.push((machine.lane, to))
    road = road.after(machine.building_to(to))
    if asked.has(machine.lane) { heard = heard.after(machine.building_to(to)) }
  }

  Afternoon { job, moves: moves.sorted_by(move => Int(move.0)), made }
}

pub const unbuilt = "The layer below isn't all built yet."
pub const flagged = "The layer below is flagged."

// The warnings that a line of the list should have. This looks below it a foot at a time.
pub fn warnings_due(job: Job, lane: Lane, span: Span) -> List<Text> {
  beneath = lane.beneath() else return []
  feet = List.filled_by(span.length(), n => job.road.at(beneath, span.from + n))
  var due = List<Text>()
  if feet.any(state => state?.status != :built) { due.push(unbuilt) }
  if feet.any(state => state?.built_to is not none and state?.is_accepted == false) {
    due.push(flagged)
  }

  due
}
