// The job as it would stand after some days' work, for the map to draw.
import ./forecast { Forecast, forecast, is_right }
import ./ground { advance }
import ./job { Job }
import ./lane { Lane }
import ./machine { Machine }
import ./plan { with_tasks_done }
import ./road { Road }
import ./schedule { Ground, days_counted, ground_for, mornings }
import ./span { Station }
import ./strip { Strip }

pub data Scene { road: Road, forecasts: List<Forecast> }

// Each machine works for this many tenths of a day, as its stakes and its ground allow. The crew
// sets no more stakes, unless `is_list_done`, which starts with tomorrow's list staked and checked.
pub fn look_ahead(job: Job, tenths: Int, is_list_done: Bool) -> Scene {
  require 0 <= tenths <= days_counted * 10

  // Every machine is there, with a true forecast for the cards that are drawn.
  claim result.forecasts.size == job.machines.size and every i, it in result.forecasts {
    it.machine == Machine { ..job.machines[i], position: it.machine.position }
      and is_right(
        it,
        result.road.strip(it.machine.lane),
        ground_for(start_of(job, is_list_done), job.machines, it.machine.lane),
        it.machine.pace * tenths / 10,
      )
  }

  // Unless it's previewing, the map is given the job as it is.
  claim if tenths == 0 and not is_list_done {
    shows(result.road, job.road)
      and every i, it in result.forecasts { it.machine == job.machines[i] }
  }

  start = start_of(job, is_list_done)
  var road = copy start
  var forecasts = List<Forecast>()
  for machine in job.machines {
    ground = ground_for(start, job.machines, machine.lane)
    position = station_after(tenths, start.strip(machine.lane), machine, ground)
    road = road.after(machine.building_to(position))
    moved = Machine { ..machine, position }
    forecasts.push(
      forecast(road.strip(machine.lane), moved, ground, since: machine.pace * tenths / 10)
    )
  }

  Scene { road, forecasts }
}

fn start_of(job: Job, is_list_done: Bool) -> Road {
  if is_list_done { with_tasks_done(job.road, job.plan().tasks) } else { job.road }
}

fn station_after(tenths: Int, strip: Strip, machine: Machine, ground: Ground) -> Station {
  if tenths == 0 { return machine.position }
  day = tenths / 10
  moved = Machine { ..machine, position: mornings(strip, machine, ground)[day] }
  advance(strip, ground.gaps_on(day), moved, machine.pace * (tenths % 10) / 10)
}

spec fn shows(drawn: Road, road: Road) -> Bool {
  every lane: Lane {
    every foot: Int { drawn.at(lane, foot) == road.at(lane, foot) }
  }
}
