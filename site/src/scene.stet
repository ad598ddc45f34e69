// The job as it would stand after some days' work, for the map to draw.
import ./forecast { Forecast, forecast_by_stakes, is_right_by_stakes }
import ./job { Job }
import ./lane { Lane }
import ./machine { Machine }
import ./plan { with_tasks_done }
import ./road { Edit, Road }

pub data Scene { road: Road, forecasts: List<Forecast> }

// Each machine works at its pace for this many tenths of a day, or until it stalls. The crew sets
// no more stakes, unless `is_list_done`, which starts with tomorrow's list staked and checked.
pub fn look_ahead(job: Job, tenths: Int, is_list_done: Bool) -> Scene {
  // Every machine is there, with a true forecast for the cards that are drawn.
  claim result.forecasts.size == job.machines.size and every i, it in result.forecasts {
    it.machine == Machine { ..job.machines[i], position: it.machine.position }
      and is_right_by_stakes(it, result.road.strip(it.machine.lane))
  }

  // Unless it's previewing, the map is given the job as it is.
  claim if tenths == 0 and not is_list_done {
    shows(result.road, job.road)
      and every i, it in result.forecasts { it.machine == job.machines[i] }
  }

  var road = if is_list_done { with_tasks_done(job.road, job.plan().tasks) } else { copy job.road }
  var forecasts = List<Forecast>()
  for at, machine in job.machines {
    invariant forecasts.size == at and every i, it in forecasts {
      it.machine == Machine { ..job.machines[i], position: it.machine.position }
        and is_right_by_stakes(it, road.strip(it.machine.lane))
    }

    position = if tenths == 0 {
      machine.position
    } else {
      machine.reach(road.strip(machine.lane), machine.pace * tenths / 10)
    }

    road = road.after(Edit {
      lanes: [machine.lane],
      span: machine.way_to(position),
      change: :move(:checked, :built),
    })

    forecasts.push(forecast_by_stakes(road.strip(machine.lane), Machine { ..machine, position }))
  }

  Scene { road, forecasts }
}

spec fn shows(drawn: Road, road: Road) -> Bool {
  every lane: Lane {
    every foot: Int { drawn.at(lane, foot) == road.at(lane, foot) }
  }
}
