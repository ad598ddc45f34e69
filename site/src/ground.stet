// Each layer is built on the one below. A foot has ground when the foot directly beneath it is
// built.
import ./forecast { is_clear }
import ./lane { Lane }
import ./machine { Machine }
import ./road { Edit, Road }
import ./span { Span, Station, holds, in_both }
import ./strip { Strip }

pub spec fn is_built(road: Road, lane: Lane, foot: Int) -> Bool {
  road.at(lane, foot)?.status == :built
}

pub spec fn has_ground(road: Road, lane: Lane, foot: Int) -> Bool {
  if lane.beneath() is some(below) { is_built(road, below, foot) } else { true }
}

// A job that was saved before the layers waited for each other may have such feet.
pub spec fn is_on_nothing(road: Road, lane: Lane, foot: Int) -> Bool {
  is_built(road, lane, foot) and not has_ground(road, lane, foot)
}

// No foot is left built over an unbuilt one, unless it already was.
pub spec fn keeps_ground(was: Road, now: Road) -> Bool {
  every lane: Lane {
    every foot: Int {
      is_on_nothing(was, lane, foot) or not is_on_nothing(now, lane, foot)
    }
  }
}

// The stretches of a lane that are now built on nothing, and weren't before.
fn newly_on_nothing(was: Road, now: Road, lane: Lane) -> List<Span> {
  proved require was.span == now.span
  claim every foot: Int {
    holds(result, foot) == (is_on_nothing(now, lane, foot) and not is_on_nothing(was, lane, foot))
  }

  claim every span in result { not span.is_empty() }

  below = lane.beneath() else return []
  on_nothing = in_both(now.strip(lane).spans(true), now.strip(below).spans(false))
  in_both(on_nothing, was.strip(lane).spans(false) + was.strip(below).spans(true))
}

pub fn has_kept_ground(was: Road, now: Road) -> Bool {
  proved require was.span == now.span
  claim result == keeps_ground(was, now)

  Lane.all.all(lane => newly_on_nothing(was, now, lane).is_empty())
}

// A stretch that's in the way of a change. It's either unbuilt and beneath what would be built, or
// built and over what would be sent back.
pub data Obstacle { lane: Lane, span: Span, is_built: Bool }

// The first unbroken stretch that's in the way of a change.
pub fn obstacle_to(road: Road, made: Edit) -> Obstacle? {
  claim (result is none) == keeps_ground(road, road.after(made))

  if made.change is not (:move(_, :built) | :move(:built, _)) { return none }
  after = road.after(made)
  for lane in Lane.all {
    below = lane.beneath() else continue
    span = first_unbroken(newly_on_nothing(road, after, lane)) else continue
    is_rework = made.change is :move(:built, _)
    return Obstacle { lane: if is_rework { lane } else { below }, span, is_built: is_rework }
  }

  none
}

// The first span, with any that carry on from it.
fn first_unbroken(spans: [Span]) -> Span? {
  claim (result is none) == spans.is_empty()

  var first = try spans.first()
  for next in spans[1..] {
    if next.from == first.to { first.to = next.to }
  }

  first
}

// A gap is a foot that's still to be built, and has no ground.
pub spec fn is_gap(road: Road, lane: Lane, foot: Int) -> Bool {
  road.span.has(foot) and not is_built(road, lane, foot) and not has_ground(road, lane, foot)
}

pub fn gaps_in(road: Road, lane: Lane) -> List<Span> {
  claim every foot: Int { holds(result, foot) == is_gap(road, lane, foot) }

  below = lane.beneath() else return []
  in_both(road.strip(lane).spans(false), road.strip(below).spans(false))
}

// Where a machine that's making for a station has to stop, which is there or at the first gap.
pub fn short_of(gaps: [Span], machine: Machine, goal: Station) -> Station {
  proved require machine.faces(goal)
  claim machine.way_to(goal).reaches(result)
  claim every foot: Int { not (machine.way_to(result).has(foot) and holds(gaps, foot)) }
  claim result == goal or holds(gaps, machine.foot_beyond(result))

  var end = goal
  for gap in gaps {
    way = machine.way_to(end)
    if gap.overlaps(way) { end = machine.near_end(gap.within(way)) }
  }

  end
}

// Where the first gap ahead of a machine starts, or else the end of the road.
pub fn ground_end(road: Road, machine: Machine) -> Station {
  require road.span.reaches(machine.position)
  claim machine.faces(result) and road.span.reaches(result)
  claim every foot: Int {
    not (machine.way_to(result).has(foot) and is_gap(road, machine.lane, foot))
  }

  claim result == machine.far_end(road.span)
    or is_gap(road, machine.lane, machine.foot_beyond(result))

  short_of(gaps_in(road, machine.lane), machine, machine.far_end(road.span))
}

// Where a machine gets to by building this much more, unless it runs out of stakes, ground or road.
pub fn advance(strip: Strip, gaps: [Span], machine: Machine, work: Int) -> Station {
  require strip.span.reaches(machine.position) and work >= 0
  claim is_advance(result, strip, gaps, machine, work)

  short_of(gaps, machine, machine.reach(strip, work))
}

pub spec fn is_advance(
  end: Station,
  strip: Strip,
  gaps: [Span],
  machine: Machine,
  work: Int,
) -> Bool {
  (way, next_foot) = (machine.way_to(end), machine.foot_beyond(end))
  machine.faces(end)
    and strip.span.reaches(end)
    and is_clear(strip, way)
    and (every foot in way.from..way.to { not holds(gaps, foot) })
    and machine.unbuilt_to(strip, end) <= work
    // It only builds less if it can't go a foot further.
    and (machine.unbuilt_to(strip, end) == work
      or strip.at(next_foot)?.status is not some(:checked | :built)
      or holds(gaps, next_foot))
}
