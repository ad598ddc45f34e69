// Where and when each machine runs out of checked stakes.
import ./card { Card, Status }
import ./machine { Days, Machine }
import ./road { Edit, LaneCard, Road }
import ./span { Span, Station }
import ./strip { Strip, feet_with }

// `status` is that of the card that stops the machine.
pub data Stall { station: Station, status: Status }

// `end` is the stall, or else the end of the road, and `runway` is the time until the machine is
// there.
pub data Forecast { machine: Machine, stall: Stall?, end: Station, runway: Days }

pub spec fn is_clear(strip: Strip, span: Span) -> Bool {
  every foot in span.from..span.to { strip.at(foot)?.status is some(:checked | :built) }
}

fn find_stall(strip: Strip, machine: Machine) -> Stall? {
  position = machine.position
  card = try if machine.heading == :up {
    strip.cards.first_where(card => card.span.to > position and not card.state.status.is_ready())
  } else {
    strip.cards.last_where(card => card.span.from < position and not card.state.status.is_ready())
  }

  Stall { station: card.span.nearest(position), status: card.state.status }
}

// All that a forecast promises.
pub spec fn is_right(forecast: Forecast, strip: Strip) -> Bool {
  Forecast { machine, stall, end, runway } = forecast
  way = Span.between(machine.position, end)

  // The machine is never told that it can cross a foot that isn't checked or built.
  is_clear(strip, way)
    and (if machine.heading == :up {
      machine.position <= end <= strip.span.to
    } else {
      strip.span.from <= end <= machine.position
    })
    // Nor is there a false alarm, since the very next foot is one that it can't cross.
    and (if stall is some(found) {
      next_foot = if machine.heading == :up { end } else { end - 1 }
      found.station == end
        and strip.at(next_foot)?.status == found.status
        and found.status is :requested | :staked
    } else {
      end == if machine.heading == :up { strip.span.to } else { strip.span.from }
    })
    // The time is that of building each checked foot on the way, at the machine's own pace.
    and runway.work == feet_with(strip, :checked, way.from, way.to)
    and runway.pace == machine.pace
}

pub fn forecast(strip: Strip, machine: Machine) -> Forecast {
  require strip.span.reaches(machine.position)
  claim result.machine == machine and is_right(result, strip)

  stall = find_stall(strip, machine)
  end = stall?.station else machine.far_end(strip.span)
  prove is_clear(strip, machine.way_to(end))

  // The code counts what isn't built, and the claim counts what's checked.
  proof clear_feet_are_checked_or_built(strip, machine.way_to(end).from, machine.way_to(end).to)
  Forecast {
    machine,
    stall,
    end,
    runway: Days { work: machine.work_to(strip, end), pace: machine.pace },
  }
}

proof fn clear_feet_are_checked_or_built(strip: Strip, from: Station, to: Station) {
  require from <= to and is_clear(strip, Span { from, to })
  claim feet_with(strip, :checked, from, to) + feet_with(strip, :built, from, to) == to - from

  if from < to { clear_feet_are_checked_or_built(strip, from, to - 1) }
}

// The forecast of the machine that stalls soonest.
pub fn first_stall(forecasts: [Forecast]) -> Forecast? {
  claim never panics
  claim (result is none) == forecasts.all(it => it.stall is none)
  claim if result is some(first) {
    forecasts.has(first) and first.stall is not none and every other in forecasts {
      other.stall is none
        or first.runway.work * other.runway.pace <= other.runway.work * first.runway.pace
    }
  }

  var first: Forecast? = none
  for it in forecasts {
    if it.stall is none { continue }
    if first is some(soonest) and not it.runway.is_before(soonest.runway) { continue }
    first = it
  }

  first
}

pub fn Forecast.is_stopped_by(self, item: LaneCard) -> Bool {
  next_foot = if @machine.heading == :up { @end } else { @end - 1 }
  item.lane == @machine.lane and item.card.span.has(next_foot)
}

// Whether a setback to this road would bring the machine's stall forward.
pub fn Forecast.is_held_up_by(self, made: Edit, road: Road) -> Bool {
  spec way = @machine.way_to(@end)

  proved require is_right(self, road.strip(@machine.lane))

  // That's just when the machine could have built to a stake that the setback takes away.
  claim if made.change is :damage | :redesign(_) and road.allows(made.change) {
    result == any foot in way.from..way.to {
      made.touches(@machine.lane, foot) and road.at(@machine.lane, foot)?.status == :checked
    }
  }

  made.lanes.has(@machine.lane)
    and forecast(road.strip(@machine.lane).after(made.span, made.change), @machine).end != @end
}

pub type Urgency = urgent | soon | easy

// A stall is urgent if it comes tomorrow, and is soon if it's within the lead that the crew keeps.
pub fn Forecast.urgency(self, lead: Int) -> Urgency {
  if @stall is none or not @runway.is_under(lead) { return :easy }
  if @runway.is_under(1) { :urgent } else { :soon }
}
