// The days ahead. Each day every machine works at its pace, and what it builds is ground for the
// layer above from the next morning. Day 0 is tomorrow.
import ./ground { advance, gaps_in, is_advance, is_gap }
import ./lane { Lane }
import ./machine { Machine }
import ./road { Road }
import ./span { Span, Station, holds, in_both, last_station }
import ./strip { Strip }

// The forecast counts on at most this many days of the lower layers' work.
pub const days_counted = 100

// Where a lane has ground on each morning. `gaps` are as they're logged now, and `laid` has all
// that the machine below will have crossed by each morning.
pub type Ground { pub readonly gaps: List<Span>, pub readonly laid: List<Span> }
  claim @laid.size == days_counted + 1
  claim every later, span in @laid {
    every day in 0..later { span.covers(@laid[day]) }
  }

// Whether a foot is still a gap on the morning of a day.
pub spec fn Ground.lacks(self, foot: Int, day: Int) -> Bool {
  holds(@gaps, foot) and not @laid[min(max(day, 0), days_counted)].has(foot)
}

pub fn Ground.gaps_on(self, day: Int) -> List<Span> {
  require 0 <= day <= days_counted
  claim every foot: Int { holds(result, foot) == @lacks(foot, day) }

  laid = @laid[day]
  in_both(@gaps, [Span { from: 0, to: laid.from }, Span { from: laid.to, to: last_station }])
}

pub fn ground_for(road: Road, machines: [Machine], lane: Lane) -> Ground {
  require every machine in machines { road.span.reaches(machine.position) }

  laid = if machines.first_where(it => lane.beneath() == it.lane) is some(below) {
    mornings(road.strip(below.lane), below, ground_for(road, machines, below.lane))
      .map(station => below.way_to(station))
  } else {
    List.filled(days_counted + 1, Span { from: 0, to: 0 })
  }

  Ground { gaps: gaps_in(road, lane), laid }
}

// Where a machine stands on each morning. One that's short of ground goes on once it has some.
pub fn mornings(strip: Strip, machine: Machine, ground: Ground) -> List<Station> {
  require strip.span.reaches(machine.position)
  claim result.size == days_counted + 1 and result[0] == machine.position
  claim every day in 0..days_counted {
    moved = Machine { ..machine, position: result[day] }
    is_advance(result[day + 1], strip, ground.gaps_on(day), moved, machine.pace)
  }

  var stations: List<Station> = [machine.position]
  for day in 0..days_counted {
    moved = Machine { ..machine, position: stations[day] }
    stations.push(advance(strip, ground.gaps_on(day), moved, machine.pace))
  }

  stations
}
