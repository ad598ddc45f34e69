// The days ahead. Each day every machine works at its pace, and what it builds is ground for the
// layer above from the next morning. Day 0 is tomorrow.
import ./days { days_counted }
import ./ground { advance, gaps_in, is_advance, is_gap }
import ./lane { Lane }
import ./machine { Machine }
import ./road { Road }
import ./span { Span, Station, holds, in_both, last_station }
import ./strip { Strip, is_clear }

// Where a lane has ground on each morning. `gaps` are as they're logged now, and `laid` has all
// that the machine below will have crossed by each morning.
pub type Ground { pub readonly gaps: List<Span>, pub readonly laid: List<Span> }
  claim @laid.size == days_counted + 1
  claim every later, span in @laid {
    every day in 0..later { span.covers(@laid[day]) }
  }

// Whether a foot is still a gap on the morning of a day.
pub spec fn Ground.lacks(self, foot: Int, day: Int) -> Bool {
  holds(@gaps, foot) and not @laid[min(max(day, 0), days_counted)].has(foot)
}

pub fn Ground.gaps_on(self, day: Int) -> List<Span> {
  require 0 <= day <= days_counted
  claim every foot: Int { holds(result, foot) == @lacks(foot, day) }

  laid = @laid[day]
  in_both(@gaps, [Span { from: 0, to: laid.from }, Span { from: laid.to, to: last_station }])
}

// The ground of each lane, in the order of `Lane.all`.
pub fn grounds(road: Road, machines: [Machine]) -> List<Ground> {
  proved require machines.all_distinct(machine => machine.lane)
  proved require every machine in machines { road.span.reaches(machine.position) }
  claim result.size == Lane.all.size
  claim every lane: Lane {
    is_laid_over(result[Int(lane)], result[Int(lane.beneath() else lane)], road, machines, lane)
  }

  subgrade = Ground { gaps: [], laid: nothing_laid() }
  left = ground_over(subgrade, road, machines, :left_base)
  right = ground_over(subgrade, road, machines, :right_base)
  Lane.all.map(lane => match lane {
    :left_subgrade | :right_subgrade => subgrade
    :left_base => left
    :right_base => right
    :left_paving => ground_over(left, road, machines, lane)
    :right_paving => ground_over(right, road, machines, lane)
  })
}

// New ground is just what the machine directly below crosses, as it waits for ground of its own.
spec fn is_laid_over(
  ground: Ground,
  beneath: Ground,
  road: Road,
  machines: [Machine],
  lane: Lane,
) -> Bool {
  (every foot: Int { holds(ground.gaps, foot) == is_gap(road, lane, foot) })
    and (machines.any(it => lane.beneath() == it.lane)
      or every span in ground.laid { span.is_empty() })
    and every below in machines {
      if lane.beneath() == below.lane {
        stations = mornings(road.strip(below.lane), below, beneath)
        every day, span in ground.laid { span == below.way_to(stations[day]) }
      }
    }
}

fn ground_over(beneath: Ground, road: Road, machines: [Machine], lane: Lane) -> Ground {
  proved require machines.all_distinct(machine => machine.lane)
  proved require every machine in machines { road.span.reaches(machine.position) }
  claim is_laid_over(result, beneath, road, machines, lane)

  laid = if machines.first_where(it => lane.beneath() == it.lane) is some(below) {
    mornings(road.strip(below.lane), below, beneath).map(station => below.way_to(station))
  } else {
    nothing_laid()
  }

  Ground { gaps: gaps_in(road, lane), laid }
}

fn nothing_laid() -> List<Span> { List.filled(days_counted + 1, Span { from: 0, to: 0 }) }

// Where a machine stands on each morning. One that's short of ground goes on once it has some.
pub fn mornings(strip: Strip, machine: Machine, ground: Ground) -> List<Station> {
  require strip.span.reaches(machine.position)
  claim result.size == days_counted + 1 and result[0] == machine.position
  claim every day in 0..days_counted {
    moved = Machine { ..machine, position: result[day] }
    is_advance(result[day + 1], strip, ground.gaps_on(day), moved, machine.pace)
  }

  // It never turns back, or leaves the road.
  claim every later, station in result {
    strip.span.reaches(station)
      and machine.faces(station)
      and every day in 0..later { machine.way_to(station).reaches(result[day]) }
  }

  // All that it has crossed by a morning is checked or built, and had ground the morning before.
  claim every day, station in result { has_worked(strip, machine, ground, station, day - 1) }

  var stations: List<Station> = [machine.position]
  for day in 0..days_counted {
    invariant stations.size == day + 1
    invariant every done, station in stations {
      has_worked(strip, machine, ground, station, done - 1)
    }

    moved = Machine { ..machine, position: stations[day] }
    stations.push(advance(strip, ground.gaps_on(day), moved, machine.pace))
  }

  stations
}

spec fn has_worked(strip: Strip, machine: Machine, ground: Ground, to: Station, day: Int) -> Bool {
  way = machine.way_to(to)
  is_clear(strip, way) and every foot in way.from..way.to { not ground.lacks(foot, day) }
}
