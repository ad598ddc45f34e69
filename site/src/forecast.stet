// Where and when each machine runs out of checked stakes.
import ./card { Card, Status }
import ./machine { Days, Machine }
import ./road { Road }
import ./road { LaneCard }
import ./span { Span, Station }
import ./strip { Strip }

// `status` is that of the card that stops the machine.
pub data Stall { station: Station, status: Status }

// `end` is the stall, or else the end of the road, and `runway` is the time until the machine is
// there.
pub data Forecast { machine: Machine, stall: Stall?, end: Station, runway: Days }

pub spec fn is_clear(strip: Strip, span: Span) -> Bool {
  every foot in span.from..span.to { strip.at(foot)?.status is some(:checked | :built) }
}

fn find_stall(strip: Strip, machine: Machine) -> Stall? {
  position = machine.position
  card = try if machine.heading == :up {
    strip.cards.first_where(card => card.span.to > position and not card.state.status.is_ready())
  } else {
    strip.cards.last_where(card => card.span.from < position and not card.state.status.is_ready())
  }

  Stall { station: card.span.nearest(position), status: card.state.status }
}

pub fn forecast(strip: Strip, machine: Machine) -> Forecast {
  require strip.span.reaches(machine.position)

  // The machine is never told that it can cross a foot that isn't checked or built.
  claim is_clear(strip, machine.way_to(result.end))
  claim if machine.heading == :up {
    machine.position <= result.end <= strip.span.to
  } else {
    strip.span.from <= result.end <= machine.position
  }

  // Nor is there a false alarm, since the very next foot is one that it can't cross.
  claim if result.stall is some(stall) {
    next_foot = if machine.heading == :up { stall.station } else { stall.station - 1 }
    result.end == stall.station
      and strip.at(next_foot)?.status == stall.status
      and stall.status is :requested | :staked
  } else {
    result.end == if machine.heading == :up { strip.span.to } else { strip.span.from }
  }

  stall = find_stall(strip, machine)
  end = stall?.station else machine.far_end(strip.span)
  Forecast {
    machine,
    stall,
    end,
    runway: Days { work: machine.work_to(strip, end), pace: machine.pace },
  }
}

// The forecast of the machine that stalls soonest.
pub fn first_stall(forecasts: [Forecast]) -> Forecast? {
  claim (result is none) == forecasts.all(it => it.stall is none)
  claim if result is some(first) {
    forecasts.has(first) and first.stall is not none and every other in forecasts {
      other.stall is none
        or first.runway.work * other.runway.pace <= other.runway.work * first.runway.pace
    }
  }

  var first: Forecast? = none
  for it in forecasts {
    if it.stall is none { continue }
    if first is some(soonest) and not it.runway.is_before(soonest.runway) { continue }
    first = it
  }

  first
}

pub fn Forecast.is_stopped_by(self, item: LaneCard) -> Bool {
  next_foot = if @machine.heading == :up { @end } else { @end - 1 }
  item.lane == @machine.lane and item.card.span.has(next_foot)
}

pub type Urgency = urgent | soon | easy

// A stall is urgent if it comes tomorrow, and is soon if it's within the lead that the crew keeps.
pub fn Forecast.urgency(self, lead: Int) -> Urgency {
  if @stall is none or not @runway.is_under(lead) { return :easy }
  if @runway.is_under(1) { :urgent } else { :soon }
}
