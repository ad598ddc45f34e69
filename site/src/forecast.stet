// Where and when each machine first has to stop, for lack of checked stakes or of ground.
import ./days { Days, days_counted, soonest }
import ./ground { short_of }
import ./machine { Machine, work_before, work_grows }
import ./road { Road }
import ./schedule { Ground, grounds }
import ./span { Span, Station }
import ./strip { Strip, clear_feet_are_checked_or_built, feet_with, is_clear }

// What the foot that stops a machine is short of.
pub type Need = stakes | check | ground

pub data Stall { station: Station, need: Need }

// A machine's run up to its first stop. `end` is the stall, or else the end of the road, and
// `runway` is the time that it takes to build its way there.
pub data Forecast { machine: Machine, stall: Stall?, end: Station, runway: Days }

fn find_stall(strip: Strip, machine: Machine) -> Stall? {
  position = machine.position
  card = try if machine.heading == :up {
    strip.cards.first_where(card => card.span.to > position and not card.state.status.is_ready())
  } else {
    strip.cards.last_where(card => card.span.from < position and not card.state.status.is_ready())
  }

  need: Need = if card.state.status == :staked { :check } else { :stakes }
  Stall { station: card.span.nearest(position), need }
}

// The machine comes to its end by checked or built road, and in the time that's given.
spec fn has_true_runway(forecast: Forecast, strip: Strip) -> Bool {
  Forecast { machine, stall, end, runway } = forecast
  way = Span.between(machine.position, end)

  // The machine is never told that it can cross a foot that isn't checked or built.
  is_clear(strip, way)
    and (if machine.heading == :up {
      machine.position <= end <= strip.span.to
    } else {
      strip.span.from <= end <= machine.position
    })
    and (if stall is some(found) {
      found.station == end
    } else {
      end == if machine.heading == :up { strip.span.to } else { strip.span.from }
    })
    // The time is that of building each checked foot on the way, at the machine's own pace.
    and runway.work == feet_with(strip, :checked, way.from, way.to)
    and runway.pace == machine.pace
}

// What a foot's own card leaves it short of.
pub spec fn need_at(strip: Strip, foot: Int) -> Need? {
  match strip.at(foot)?.status {
    some(:requested) => :stakes
    some(:staked) => :check
    else => none
  }
}

// All that a forecast by stakes alone promises.
pub spec fn is_right_by_stakes(forecast: Forecast, strip: Strip) -> Bool {
  next_foot = if forecast.machine.heading == :up { forecast.end } else { forecast.end - 1 }

  // There's no false alarm, since the very next foot is one that the machine can't cross.
  has_true_runway(forecast, strip) and forecast.stall?.need == need_at(strip, next_foot)
}

// How far a machine's stakes would take it, if there were ground everywhere.
pub fn forecast_by_stakes(strip: Strip, machine: Machine) -> Forecast {
  require strip.span.reaches(machine.position)
  claim result.machine == machine and is_right_by_stakes(result, strip)

  forecast_to(find_stall(strip, machine), strip, machine)
}

fn forecast_to(stall: Stall?, strip: Strip, machine: Machine) -> Forecast {
  spec station = stall?.station else machine.far_end(strip.span)

  proved require machine.faces(station) and strip.span.reaches(station)
  proved require is_clear(strip, machine.way_to(station))
  claim result.machine == machine and result.stall == stall and has_true_runway(result, strip)

  end = stall?.station else machine.far_end(strip.span)

  // The code counts what isn't built, and the claim counts what's checked.
  proof clear_feet_are_checked_or_built(strip, machine.way_to(end).from, machine.way_to(end).to)
  Forecast {
    machine,
    stall,
    end,
    runway: Days { work: machine.work_to(strip, end), pace: machine.pace },
  }
}

// Whether a foot still lacks ground on the day that the machine comes to it, if it hasn't stopped.
pub spec fn is_late(strip: Strip, machine: Machine, ground: Ground, since: Int, foot: Int) -> Bool {
  ground.lacks(foot, (since + work_before(strip, machine, foot)) / machine.pace)
}

// All that a forecast promises.
pub spec fn is_right_forecast(
  forecast: Forecast,
  strip: Strip,
  ground: Ground,
  since: Int,
) -> Bool {
  Forecast { machine, stall, end, .. } = forecast
  way = Span.between(machine.position, end)
  next_foot = if machine.heading == :up { end } else { end - 1 }
  has_true_runway(forecast, strip)
    // The machine is never told that it can build a foot before that has ground.
    and (every foot in way.from..way.to { not is_late(strip, machine, ground, since, foot) })
    // It stalls just if it can't cross the next foot. With no ground there, the stakes don't
    // matter.
    and if strip.span.has(next_foot) and is_late(strip, machine, ground, since, next_foot) {
      stall?.need == Need.ground
    } else {
      stall?.need == need_at(strip, next_foot)
    }
}

// A preview forecasts from later than tomorrow morning. `since` is how much later, as the work that
// the machine's pace would do in that time.
pub fn forecast(strip: Strip, machine: Machine, ground: Ground, since: Int = 0) -> Forecast {
  require strip.span.reaches(machine.position) and 0 <= since <= days_counted * machine.pace
  claim result.machine == machine and is_right_forecast(result, strip, ground, since)

  by_stakes = forecast_by_stakes(strip, machine)
  road_end = machine.far_end(strip.span)
  var day = since / machine.pace, reached = machine.position
  loop {
    // The machine has come as far as `reached` without stopping, and isn't there before this day.
    invariant 0 <= day <= days_counted and machine.way_to(by_stakes.end).reaches(reached)
    invariant day * machine.pace <= since + machine.unbuilt_to(strip, reached)
    invariant every foot: Int {
      if machine.way_to(reached).has(foot) {
        not ground.lacks(foot, day) and not is_late(strip, machine, ground, since, foot)
      }
    }

    edge = short_of(ground.gaps_on(day), machine, road_end)

    // Ground only grows, so each day's edge is no nearer than the last.
    prove machine.way_to(edge).reaches(reached)
    prove every foot: Int {
      if machine.way_to(edge).has(foot) { not is_late(strip, machine, ground, since, foot) }
    } by {
      if machine.way_to(edge).has(foot) and not machine.way_to(reached).has(foot) {
        work_grows(machine, strip, reached, if machine.heading == :up { foot } else { foot + 1 })
        prove (since + work_before(strip, machine, foot)) / machine.pace >= day
      }
    }

    if edge == road_end or not machine.way_to(by_stakes.end).reaches(edge) { return by_stakes }

    // A machine that gets to the edge just as the next morning comes has that morning's ground.
    if day == days_counted or since + machine.work_to(strip, edge) < (day + 1) * machine.pace {
      prove is_late(strip, machine, ground, since, machine.foot_beyond(edge))
      return forecast_to(Stall { station: edge, need: :ground }, strip, machine)
    }

    (day, reached) = (day + 1, edge)
  }
}

pub spec fn are_right_forecasts(
  forecasts: [Forecast],
  road: Road,
  machines: [Machine],
  by_lane: [Ground],
) -> Bool {
  // Every machine is forecast once, in the order of the map.
  is_permutation(forecasts.map(it => it.machine), machines)
    and (every i in 1..forecasts.size {
      Int(forecasts[i - 1].machine.lane) < Int(forecasts[i].machine.lane)
    })
    // Each is forecast against the cards and the ground of its own side and layer.
    and every it in forecasts {
      is_right_forecast(it, road.strip(it.machine.lane), by_lane[Int(it.machine.lane)], 0)
    }
}

pub fn forecast_all(road: Road, machines: [Machine]) -> List<Forecast> {
  proved require machines.all_distinct(machine => machine.lane)
  proved require every machine in machines { road.span.reaches(machine.position) }
  claim are_right_forecasts(result, road, machines, grounds(road, machines))

  by_lane = grounds(road, machines)
  in_order = machines.sorted_by(machine => Int(machine.lane))
  forecasts =
    in_order.map(machine => forecast(road.strip(machine.lane), machine, by_lane[Int(machine.lane)]))
  prove forecasts.map(it => it.machine) == in_order
  prove every i in 1..in_order.size { Int(in_order[i - 1].lane) < Int(in_order[i].lane) }
  forecasts
}

// The forecast of the machine that stalls soonest.
pub fn first_stall(forecasts: [Forecast]) -> Forecast? {
  claim never panics
  claim (result is none) == forecasts.all(it => it.stall is none)
  claim if result is some(first) {
    forecasts.has(first) and first.stall is not none and every other in forecasts {
      other.stall is none
        or first.runway.work * other.runway.pace <= other.runway.work * first.runway.pace
    }
  }

  soonest(forecasts.filter(it => it.stall is not none), it => it.runway)
}
