// What the views ask about a job's stalls, and how they word and color them.
import ./days { Days, is_sooner, sooner_is_under }
import ./forecast { Forecast, Need, are_right_forecasts, first_stall, forecast_all }
import ./job { Job }
import ./lane { Lane }
import ./plan { Task, with_tasks_done }
import ./road { LaneCard }
import ./schedule { grounds }

pub fn forecasts_of(job: Job) -> List<Forecast> {
  claim never panics
  claim are_right_forecasts(result, job.road, job.machines, grounds(job.road, job.machines))

  forecast_all(job.road, job.machines)
}

// The first stall of either kind once these tasks are done, if that's within the lead.
pub fn stall_after(job: Job, tasks: [Task]) -> Forecast? {
  spec outlook = forecast_all(with_tasks_done(job.road, tasks), job.machines)

  claim never panics

  // No machine stalls sooner than the page says, or within the lead if it gives no stall.
  claim every it in outlook {
    it.stall is none
      or not is_sooner(it.runway, result?.runway else Days { work: job.crew.lead, pace: 1 })
  }

  claim if result is some(first) {
    outlook.has(first)
      and first.stall is not none
      and first.runway.work < job.crew.lead * first.runway.pace
  }

  forecasts = forecast_all(with_tasks_done(job.road, tasks), job.machines)
  first = try first_stall(forecasts)
  prove every it in forecasts {
    if it.stall is not none and it.runway.work < job.crew.lead * it.runway.pace {
      first.runway.work < job.crew.lead * first.runway.pace
    }
  } by {
    sooner_is_under(first.runway, it.runway, job.crew.lead)
  }

  if first.runway.is_under(job.crew.lead) { first } else { none }
}

// The lane below, if that's what the machine stalls for.
pub fn awaited_lane(forecast: Forecast) -> Lane? {
  if forecast.stall?.need == Need.ground { forecast.machine.lane.beneath() } else { none }
}

// What the machine runs out of, as in "stakes" or "base".
pub fn shortage(forecast: Forecast) -> Str { awaited_lane(forecast)?.layer.name else "stakes" }

// Whether this is the card that gets the machine's "Stops …" note.
pub fn is_stopped_by(forecast: Forecast, item: LaneCard) -> Bool {
  item.lane == (awaited_lane(forecast) else forecast.machine.lane)
    and item.card.span.has(forecast.machine.foot_beyond(forecast.end))
}

pub type Urgency = urgent | soon | easy

// A stall is urgent if it comes tomorrow, and is soon if it's within the lead that the crew keeps.
pub fn urgency_of(forecast: Forecast, lead: Int) -> Urgency {
  if forecast.stall is none or not forecast.runway.is_under(lead) { return :easy }
  if forecast.runway.is_under(1) { :urgent } else { :soon }
}
