// Where and when a machine runs out of stakes. That needn't be its first stall, since it may wait
// for the layer below on the way.
import ./days { Days, days_counted, is_sooner, soonest }
import ./forecast { Forecast, Need, forecast_by_stakes, is_right_forecast, need_at }
import ./ground { short_of }
import ./job { Job }
import ./machine { Machine, work_adds_up, work_grows }
import ./schedule { Ground, grounds, mornings }
import ./span { Station }
import ./strip { Strip, clear_feet_are_checked_or_built, is_clear }

part proofs/out_of_stakes

// At `time`, which counts its waits, the machine stands at `station`. The next foot has ground, and
// `need` is whether it lacks stakes or just their check.
pub data OutOfStakes { machine: Machine, station: Station, need: Need, time: Days }

// The machine that runs out of stakes soonest. Of two that tie, it's the higher on the map.
pub fn first_out_of_stakes(job: Job) -> OutOfStakes? {
  spec expected = grounds(job.road, job.machines)

  claim never panics

  // No machine runs out of stakes sooner than the page says.
  claim every machine in job.machines {
    has_stakes_until(
      result?.time,
      job.road.strip(machine.lane),
      machine,
      expected[Int(machine.lane)],
    )
  }

  claim if result is some(first) {
    lane = first.machine.lane
    job.machines.has(first.machine)
      and is_out_of_stakes(first, job.road.strip(lane), expected[Int(lane)])
  }

  by_lane = grounds(job.road, job.machines)
  found = job.machines
    .sorted_by(machine => Int(machine.lane))
    .filter_map(it => out_of_stakes(job.road.strip(it.lane), it, by_lane[Int(it.lane)]))
  prove every it in found {
    lane = it.machine.lane
    job.machines.has(it.machine) and is_out_of_stakes(it, job.road.strip(lane), by_lane[Int(lane)])
  }

  first = soonest(found, it => it.time)
  prove every machine in job.machines {
    has_stakes_until(first?.time, job.road.strip(machine.lane), machine, by_lane[Int(machine.lane)])
  } by {
    spec (strip, ground) = (job.road.strip(machine.lane), by_lane[Int(machine.lane)])
    spec own = out_of_stakes(strip, machine, ground)
    prove has_stakes_until(own?.time, strip, machine, ground)
    if own is some(it) {
      prove found.has(it) and it.time.pace == machine.pace
      prove first is some(named) and not is_sooner(it.time, named.time)
    }
  }

  first
}

// Gives none if the machine's stakes reach the end of the road, or if it would still be waiting for
// ground after the days that are counted.
fn out_of_stakes(strip: Strip, machine: Machine, ground: Ground) -> OutOfStakes? {
  require strip.span.reaches(machine.position)
  claim has_stakes_until(result?.time, strip, machine, ground)
  claim if result is some(it) {
    it.machine == machine and is_out_of_stakes(it, strip, ground)
  }

  by_stakes = forecast_by_stakes(strip, machine)
  (end, next_foot) = (by_stakes.end, machine.foot_beyond(by_stakes.end))
  stations = mornings(strip, machine, ground)

  // Waiting changes when the stakes run out, and not where.
  prove every day, position in stations {
    every station: Station {
      if time_out_of_stakes(strip, Machine { ..machine, position }, ground, day, station)
          is not none {
        station == end and by_stakes.stall is not none
      }
    }
  }

  need = try by_stakes.stall?.need
  for day, position in stations {
    invariant every earlier, was in stations[..day] {
      time_out_of_stakes(strip, Machine { ..machine, position: was }, ground, earlier, end) is none
    }

    (moved, gaps) = (Machine { ..machine, position }, ground.gaps_on(day))
    prove machine.way_to(end).reaches(position)
    if short_of(gaps, moved, end) != end or gaps.any(gap => gap.has(next_foot)) { continue }
    work = moved.work_to(strip, end)
    if work < machine.pace or day == days_counted {
      time = Days { work: day * machine.pace + work, pace: machine.pace }
      prove time_out_of_stakes(strip, moved, ground, day, end) == time.work
      return OutOfStakes { machine, station: end, need, time }
    }
  }

  none
}

// When a machine runs out of stakes, if that's at this station on this day. It then stands at an
// unbuilt foot that has ground and isn't checked. `moved` is the machine as it stood that morning.
// The time is the work that its pace would do by then, and the last day that's counted goes on for
// as long as it takes.
spec fn time_out_of_stakes(
  strip: Strip,
  moved: Machine,
  ground: Ground,
  day: Int,
  station: Station,
) -> Int? {
  (way, next_foot) = (moved.way_to(station), moved.foot_beyond(station))
  work = moved.unbuilt_to(strip, station)
  gets_there = moved.faces(station)
    and is_clear(strip, way)
    and (every foot in way.from..way.to { not ground.lacks(foot, day) })
    and (work < moved.pace or day == days_counted)

  is_out = need_at(strip, next_foot) is not none and not ground.lacks(next_foot, day)
  if gets_there and is_out { day * moved.pace + work } else { none }
}

// The machine does run out of stakes there and then, for the reason that's given.
spec fn is_out_of_stakes(out: OutOfStakes, strip: Strip, ground: Ground) -> Bool {
  OutOfStakes { machine, station, need, time } = out
  need == need_at(strip, machine.foot_beyond(station))
    and time.pace == machine.pace
    and if mornings(strip, machine, ground) returns stations {
      any day, position in stations {
        time_out_of_stakes(strip, Machine { ..machine, position }, ground, day, station)
          == time.work
      }
    }
}

// The machine doesn't run out of stakes before this time, or at all if there's none.
spec fn has_stakes_until(time: Days?, strip: Strip, machine: Machine, ground: Ground) -> Bool {
  if mornings(strip, machine, ground) returns stations {
    every day, position in stations {
      every station: Station {
        if time_out_of_stakes(strip, Machine { ..machine, position }, ground, day, station)
            is some(work) {
          time is some(given) and given.work * machine.pace <= work * given.pace
        }
      }
    }
  }
}
