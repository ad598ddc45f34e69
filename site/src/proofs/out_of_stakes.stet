// The lemmas that tie running out of stakes to a machine's first stall.
part of out_of_stakes

// Waiting only makes stakes last longer, so a first stall that's for stakes needs no second
// sentence.
pub proof fn stakes_last_until_the_stall(forecast: Forecast, strip: Strip, ground: Ground) {
  spec machine = forecast.machine

  require strip.span.reaches(machine.position) and is_right_forecast(forecast, strip, ground, 0)

  claim has_stakes_until(forecast.stall.map(_ => forecast.runway), strip, machine, ground)

  way = machine.way_to(forecast.end)
  clear_feet_are_checked_or_built(strip, way.from, way.to)
  if mornings(strip, machine, ground) returns stations {
    prove every day, position in stations {
      every station: Station {
        if time_out_of_stakes(strip, Machine { ..machine, position }, ground, day, station)
            is some(work) {
          forecast.stall is not none and forecast.runway.work <= work
        }
      }
    } by {
      if time_out_of_stakes(strip, Machine { ..machine, position }, ground, day, station)
          is not none {
        keeps_to_its_pace(strip, machine, stations, day)
        work_adds_up(strip, machine, position, station)
        work_grows(machine, strip, forecast.end, station)
      }
    }
  }
}

proof fn keeps_to_its_pace(strip: Strip, machine: Machine, stations: [Station], day: Int) {
  require 0 <= day < stations.size and stations[0] == machine.position
  require every station in stations { machine.faces(station) }
  require every done in 0..day {
    moved = Machine { ..machine, position: stations[done] }
    moved.faces(stations[done + 1]) and moved.unbuilt_to(strip, stations[done + 1]) <= machine.pace
  }

  claim machine.unbuilt_to(strip, stations[day]) <= day * machine.pace

  if day > 0 {
    keeps_to_its_pace(strip, machine, stations, day - 1)
    work_adds_up(strip, machine, stations[day - 1], stations[day])
  }
}
