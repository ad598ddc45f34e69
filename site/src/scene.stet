// The job as it would stand after some days' work, for the map to draw.
import ./days { days_counted }
import ./forecast { Forecast, forecast, is_right_forecast }
import ./ground { advance, is_built, keeps_ground }
import ./job { Job }
import ./lane { Lane }
import ./machine { Machine }
import ./plan { Task, with_tasks_done }
import ./road { Road }
import ./schedule { Ground, grounds, mornings }
import ./span { Station }
import ./strip { Strip, is_clear }

pub data Scene { road: Road, forecasts: List<Forecast> }

// Each machine works for this many tenths of a day, as its stakes and its ground allow. The crew
// sets no more stakes, apart from the tasks in `done`, which start out staked and checked.
pub fn look_ahead(job: Job, tenths: Int, done: [Task]) -> Scene {
  require 0 <= tenths <= days_counted * 10

  spec expected = grounds(start_of(job, done), job.machines)

  // Every machine is there, with a true forecast for the cards that are drawn.
  claim result.forecasts.size == job.machines.size and every i, it in result.forecasts {
    is_shown(it, job.machines[i], result.road, expected, tenths)
  }

  // Unless it's previewing, the map is given the job as it is.
  claim if tenths == 0 and done.is_empty() {
    shows(result.road, job.road)
      and every i, it in result.forecasts { it.machine == job.machines[i] }
  }

  // Nothing is drawn as built before the morning that it has ground, or over what's drawn as
  // unbuilt.
  claim has_built_on(expected, tenths / 10, job.road, result.road)
  claim keeps_ground(job.road, result.road)

  (start, day) = (start_of(job, done), tenths / 10)
  by_lane = grounds(start, job.machines)
  var road = copy start
  var forecasts = List<Forecast>()
  for at, machine in job.machines {
    invariant road.span == start.span and forecasts.size == at
    invariant every i, it in forecasts { is_shown(it, job.machines[i], road, by_lane, tenths) }
    invariant if tenths == 0 {
      shows(road, start) and every i, it in forecasts { it.machine == job.machines[i] }
    }

    invariant has_built_on(by_lane, day, start, road)
    invariant every earlier in job.machines[..at] { has_laid(road, earlier, by_lane, day) }
    invariant every later in job.machines[at..] {
      identical(road.strip(later.lane), start.strip(later.lane))
    }

    (strip, ground) = (start.strip(machine.lane), by_lane[Int(machine.lane)])
    morning = mornings(strip, machine, ground)[day]
    position = station_after(tenths, strip, Machine { ..machine, position: morning }, ground)
    prove is_clear(strip, machine.way_to(position)) and machine.way_to(position).reaches(morning)
    prove every foot: Int {
      not (machine.way_to(position).has(foot) and ground.lacks(foot, day))
    }

    prove every lane: Lane {
      if lane.beneath() == machine.lane { by_lane[Int(lane)].laid[day] == machine.way_to(morning) }
    }

    road = road.after(machine.building_to(position))
    moved = Machine { ..machine, position }
    forecasts.push(
      forecast(road.strip(machine.lane), moved, ground, since: machine.pace * tenths / 10)
    )
  }

  Scene { road, forecasts }
}

fn start_of(job: Job, done: [Task]) -> Road {
  claim result.span == job.road.span and (not done.is_empty() or identical(result, job.road))
  claim every lane: Lane {
    every foot: Int {
      is_built(result, lane, foot) == is_built(job.road, lane, foot)
    }
  }

  if done.is_empty() { job.road } else { with_tasks_done(job.road, done) }
}

// Where a machine is part of the way through a day, given where it stood that morning.
fn station_after(tenths: Int, strip: Strip, machine: Machine, ground: Ground) -> Station {
  if tenths % 10 == 0 { return machine.position }
  advance(strip, ground.gaps_on(tenths / 10), machine, machine.pace * (tenths % 10) / 10)
}

spec fn is_shown(
  it: Forecast,
  machine: Machine,
  drawn: Road,
  by_lane: [Ground],
  tenths: Int,
) -> Bool {
  it.machine == Machine { ..machine, position: it.machine.position }
    and is_right_forecast(
      it,
      drawn.strip(machine.lane),
      by_lane[Int(machine.lane)],
      machine.pace * tenths / 10,
    )
}

// What was built still is, and each foot that's newly built had ground on the morning of this day.
spec fn has_built_on(by_lane: [Ground], day: Int, was: Road, drawn: Road) -> Bool {
  every lane: Lane {
    every foot: Int {
      if is_built(was, lane, foot) {
        is_built(drawn, lane, foot)
      } else {
        not (is_built(drawn, lane, foot) and by_lane[Int(lane)].lacks(foot, day))
      }
    }
  }
}

// All that the lane above counts on this machine for, by the morning of a day, is drawn as built.
spec fn has_laid(drawn: Road, machine: Machine, by_lane: [Ground], day: Int) -> Bool {
  every lane: Lane {
    every foot: Int {
      if lane.beneath() == machine.lane and by_lane[Int(lane)].laid[day].has(foot) {
        is_built(drawn, machine.lane, foot)
      }
    }
  }
}

spec fn shows(drawn: Road, road: Road) -> Bool {
  every lane: Lane {
    every foot: Int { drawn.at(lane, foot) == road.at(lane, foot) }
  }
}
