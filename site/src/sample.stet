// The job that a first visit opens with. It's a few weeks in, and has had a bad couple of days.
import ./card { Status }
import ./job { Job }
import ./lane { Lane }
import ./machine { Machine }
import ./road { Edit }
import ./span { Span, Station }

const start = 100_00

// How far each kind of work has got. Station 148+00 is written 148_00.
table Progress   | lane: Lane      | staked: Station | checked: Station | built: Station {
  left_subgrade  | :left_subgrade  | 168_00          | 163_00           | 148_00
  right_subgrade | :right_subgrade | 160_00          | 160_00           | 142_00
  left_base      | :left_base      | 145_00          | 139_00           | 129_00
  right_base     | :right_base     | 140_00          | 140_00           | 124_00
  left_paving    | :left_paving    | 123_00          | 123_00           | 110_00
  right_paving   | :right_paving   | 115_00          | 106_00           | 106_00
}

const machines = [
  Machine { lane: :left_subgrade, name: "Grader 14", position: 148_00, pace: 700 },
  Machine { lane: :left_base, name: "Trimmer 3", position: 129_00, pace: 600 },
  Machine { lane: :left_paving, name: "Paver 1", position: 110_00, pace: 700 },
  Machine { lane: :right_base, name: "Grader 9", position: 124_00, pace: 500 },
  Machine { lane: :right_subgrade, name: "Grader 12", position: 142_00, pace: 750 },
]

pub fn sample_job(now: Moment) -> Job {
  replayed(now) catch _ { panic("the sample is built from the bottom up") }
}

fn replayed(now: Moment) -> Job {
  var job = Job("Route 9 widening (sample)", :feet, Span { from: start, to: 180_00 })
  for row in Progress.all {
    move_cards_to(edit job, row.lane, row.staked, :requested, :staked, now - 120h)
  }

  for row in Progress.all {
    move_cards_to(edit job, row.lane, row.checked, :staked, :checked, now - 96h)
  }

  for row in Progress.all {
    move_cards_to(edit job, row.lane, row.built, :checked, :built, now - 48h)
  }

  for machine in machines { job.place(machine) }

  turn_lane = Edit {
    lanes: [:right_paving, :right_base],
    span: Span { from: 112_00, to: 118_00 },
    change: :redesign(job.road.next_revision() else panic("this is the first design change")),
  }

  job.make(turn_lane, now - 24h, note: "Turn lane added at Mill Road")
  run_over = Edit {
    lanes: [:right_subgrade],
    span: Span { from: 145_00, to: 148_50 },
    change: :damage,
  }

  job.make(run_over, now - 2h, note: "Haul truck cut the corner")
  job
}

fn move_cards_to(edit job: Job, lane: Lane, end: Station, from: Status, to: Status, at: Moment) {
  job.make(Edit { lanes: [lane], span: Span.between(start, end), change: :move(from, to) }, at)
}
