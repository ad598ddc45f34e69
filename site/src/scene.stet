// The job as it would stand after some days' work, for the map to draw.
import ./forecast { Forecast, forecast }
import ./job { Job }
import ./machine { Machine }
import ./plan { with_tasks_done }
import ./road { Edit, Road }

pub data Scene { road: Road, forecasts: List<Forecast> }

// Each machine works at its pace for this many tenths of a day, or until it stalls. The crew sets
// no more stakes, unless `is_list_done`, which starts with tomorrow's list staked and checked.
pub fn look_ahead(job: Job, tenths: Int, is_list_done: Bool) -> Scene {
  var road = if is_list_done { with_tasks_done(job.road, job.plan().tasks) } else { copy job.road }
  var forecasts = List<Forecast>()
  for machine in job.machines {
    position = if tenths == 0 {
      machine.position
    } else {
      machine.reach(road.strip(machine.lane), machine.pace * tenths / 10)
    }

    road = road.after(Edit {
      lanes: [machine.lane],
      span: machine.way_to(position),
      change: :move(:checked, :built),
    })

    forecasts.push(forecast(road.strip(machine.lane), Machine { ..machine, position }))
  }

  Scene { road, forecasts }
}
