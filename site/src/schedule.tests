import ./forecast { Stall }
import ./helpers { check }
import ./job { Job }
import ./road { Edit }

// The left side is checked from end to end, and has a machine on each of its lowest layers.
fn convoy(length: Station, rigs: [(Station, Int)]) -> Job {
  var job = Job("Spur", :feet, Span.between(0, length))
  for layer, (position, pace) in rigs {
    lane = Lane.all[layer]
    machine = Machine { lane, name: lane.label, position: 0, pace }
    check(edit job, lane, job.road.span)
    job.make(machine.building_to(position), Clock.now())
    job.place(Machine { ..machine, position })
  }

  job
}

test "a machine that waits for ground goes on, and the one above counts on that" {
  // The base gets to 100 in a day, and then to 110. The paver is there early on the third day.
  job = convoy(1000, [(100, 10), (90, 50), (20, 40)])
  expect job.forecasts().map(it => it.stall)
    == [none, Stall { station: 100, need: :ground }, Stall { station: 110, need: :ground }]
}

test "the forecast counts on a hundred days of the layer below, and no more" {
  expect convoy(1010, [(10, 10), (0, 10)]).forecasts()[1].stall is none
  late = convoy(1011, [(10, 10), (0, 10)]).forecasts()[1]
  expect late.stall == Stall { station: 1010, need: :ground } and late.runway.label() == "101 days"
}

test "a machine runs out of stakes after a wait only if its ground comes within the days counted" {
  (stakes_end, time) = each((1009, "100 days"), (1010, "never"))
  var job = convoy(2000, [(10, 10), (0, last_station)])
  job.make(
    Edit { lanes: [:left_base], span: Span.between(stakes_end, 2000), change: :damage },
    Clock.now(),
  )
  expect (job.first_out_of_stakes()?.runway.label() else "never") == time
}

test "stakes that outlast the days counted still run out" {
  var job = convoy(2000, [(0, 10)])
  job.make(
    Edit { lanes: [:left_subgrade], span: Span.between(1505, 2000), change: :damage },
    Clock.now(),
  )
  expect job.first_out_of_stakes()?.runway.label() == "150.5 days"
}
