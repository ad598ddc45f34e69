// Each layer is built on the one below. A foot has ground when the foot directly beneath it is
// built.
import ./lane { Lane }
import ./machine { Machine }
import ./road { Edit, Road }
import ./span { Span, Station, holds, in_both }
import ./strip { Strip, is_clear }

pub spec fn is_built(road: Road, lane: Lane, foot: Int) -> Bool {
  road.at(lane, foot)?.status == :built
}

pub spec fn has_ground(road: Road, lane: Lane, foot: Int) -> Bool {
  if lane.beneath() is some(below) { is_built(road, below, foot) } else { true }
}

// A job that was saved before the layers waited for each other may have such feet.
pub spec fn is_on_nothing(road: Road, lane: Lane, foot: Int) -> Bool {
  is_built(road, lane, foot) and not has_ground(road, lane, foot)
}

// No foot is left built over an unbuilt one, unless it already was.
pub spec fn keeps_ground(was: Road, now: Road) -> Bool {
  every lane: Lane {
    every foot: Int {
      is_on_nothing(was, lane, foot) or not is_on_nothing(now, lane, foot)
    }
  }
}

// The stretches of a lane that are now built on nothing, and weren't before.
fn newly_on_nothing(was: Road, now: Road, lane: Lane) -> List<Span> {
  proved require was.span == now.span
  claim every foot: Int {
    holds(result, foot) == (is_on_nothing(now, lane, foot) and not is_on_nothing(was, lane, foot))
  }

  claim every span in result { not span.is_empty() }

  below = lane.beneath() else return []
  on_nothing = in_both(now.strip(lane).spans(true), now.strip(below).spans(false))
  in_both(on_nothing, was.strip(lane).spans(false) + was.strip(below).spans(true))
}

// The first unbroken stretch that's now built on nothing, and wasn't before.
fn first_on_nothing(was: Road, now: Road) -> (Lane, Span)? {
  proved require was.span == now.span
  claim (result is none) == keeps_ground(was, now)
  claim if result is some((lane, span)) {
    not span.is_empty() and every foot in span.from..span.to {
      is_on_nothing(now, lane, foot) and not is_on_nothing(was, lane, foot)
    }
  }

  for at, lane in Lane.all {
    invariant every done: Lane {
      every foot: Int {
        Int(done) >= at or is_on_nothing(was, done, foot) or not is_on_nothing(now, done, foot)
      }
    }

    span = first_unbroken(newly_on_nothing(was, now, lane)) else continue
    return (lane, span)
  }

  none
}

pub fn has_kept_ground(was: Road, now: Road) -> Bool {
  proved require was.span == now.span
  claim result == keeps_ground(was, now)

  first_on_nothing(was, now) is none
}

// A stretch that's in the way of a change. It's either unbuilt and beneath what would be built, or
// built and over what would be sent back.
pub data Obstacle { lane: Lane, span: Span, is_built: Bool }

// The first unbroken stretch that's in the way of a change.
pub fn obstacle_to(road: Road, made: Edit) -> Obstacle? {
  claim (result is none) == keeps_ground(road, road.after(made))
  claim if made.change is not (:move(:checked, :built) | :move(:built, :requested)) {
    result is none
  }

  claim if result is some(found) {
    not found.span.is_empty()
      and made.span.covers(found.span)
      and every foot in found.span.from..found.span.to {
        is_built(road, found.lane, foot) == found.is_built
      }
  }

  after = road.after(made)

  // Only building and sending back change what's built, and only within their span.
  prove every lane: Lane {
    every foot: Int {
      is_built(after, lane, foot) == is_built(road, lane, foot)
        or (made.span.has(foot)
          and made.change is :move(:checked, :built) | :move(:built, :requested))
    }
  }

  (above, span) = try first_on_nothing(road, after)
  prove every foot in span.from..span.to {
    made.span.has(foot) and made.change is :move(:checked, :built) | :move(:built, :requested)
  }

  prove is_on_nothing(after, above, span.from) and not is_on_nothing(road, above, span.from)
  prove made.span.has(span.from) and made.span.has(span.to - 1)
  if made.change is :move(:built, _) { return Obstacle { lane: above, span, is_built: true } }
  Obstacle { lane: above.beneath() else panic("subgrade has ground"), span, is_built: false }
}

// Says just which changes to a lane are refused, without relying on `State.after`.
pub proof fn what_is_refused(road: Road, made: Edit, lane: Lane, after: Road) {
  require made.lanes == [lane] and identical(after, road.after(made))

  spec builds_on_nothing = made.change == :move(:checked, :built)
    and any foot in made.span.from..made.span.to {
      road.at(lane, foot)?.status == :checked and not has_ground(road, lane, foot)
    }

  spec undermines = made.change == :move(:built, :requested)
    and any foot in made.span.from..made.span.to {
      is_built(road, lane, foot)
        and any above: Lane { above.beneath() == lane and is_built(road, above, foot) }
    }

  claim keeps_ground(road, after) == not (builds_on_nothing or undermines)
}

// The first span, with any that carry on from it.
fn first_unbroken(spans: [Span]) -> Span? {
  proved require every span in spans { not span.is_empty() }
  claim (result is none) == spans.is_empty()
  claim if result is some(span) {
    not span.is_empty() and every foot in span.from..span.to { holds(spans, foot) }
  }

  var first = try spans.first()
  for next in spans[1..] {
    if next.from == first.to { first.to = next.to }
  }

  first
}

// A gap is a foot that's still to be built, and has no ground.
pub spec fn is_gap(road: Road, lane: Lane, foot: Int) -> Bool {
  road.span.has(foot) and not is_built(road, lane, foot) and not has_ground(road, lane, foot)
}

pub fn gaps_in(road: Road, lane: Lane) -> List<Span> {
  claim every foot: Int { holds(result, foot) == is_gap(road, lane, foot) }

  below = lane.beneath() else return []
  in_both(road.strip(lane).spans(false), road.strip(below).spans(false))
}

// Where a machine that's making for a station has to stop, which is there or at the first gap.
pub fn short_of(gaps: [Span], machine: Machine, goal: Station) -> Station {
  proved require machine.faces(goal)
  claim machine.way_to(goal).reaches(result)
  claim every foot: Int { not (machine.way_to(result).has(foot) and holds(gaps, foot)) }
  claim result == goal or holds(gaps, machine.foot_beyond(result))

  var end = goal
  for gap in gaps {
    way = machine.way_to(end)
    if gap.overlaps(way) { end = machine.near_end(gap.within(way)) }
  }

  end
}

// Whether a station is where the first gap ahead of a machine starts, or else the end of the road.
pub spec fn is_ground_end(end: Station, road: Road, machine: Machine) -> Bool {
  way = machine.way_to(end)
  machine.faces(end)
    and road.span.reaches(end)
    and (every foot in way.from..way.to { not is_gap(road, machine.lane, foot) })
    and (end == machine.far_end(road.span) or is_gap(road, machine.lane, machine.foot_beyond(end)))
}

pub fn ground_end(road: Road, machine: Machine) -> Station {
  require road.span.reaches(machine.position)
  claim is_ground_end(result, road, machine)
  claim every end: Station { end == result or not is_ground_end(end, road, machine) }

  short_of(gaps_in(road, machine.lane), machine, machine.far_end(road.span))
}

// Where a machine gets to by building this much more, unless it runs out of stakes, ground or road.
pub fn advance(strip: Strip, gaps: [Span], machine: Machine, work: Int) -> Station {
  require strip.span.reaches(machine.position) and work >= 0
  claim is_advance(result, strip, gaps, machine, work)

  short_of(gaps, machine, machine.reach(strip, work))
}

pub spec fn is_advance(
  end: Station,
  strip: Strip,
  gaps: [Span],
  machine: Machine,
  work: Int,
) -> Bool {
  (way, next_foot) = (machine.way_to(end), machine.foot_beyond(end))
  machine.faces(end)
    and strip.span.reaches(end)
    and is_clear(strip, way)
    and (every foot in way.from..way.to { not holds(gaps, foot) })
    and machine.unbuilt_to(strip, end) <= work
    // It only builds less if it can't go a foot further.
    and (machine.unbuilt_to(strip, end) == work
      or strip.at(next_foot)?.status is not some(:checked | :built)
      or holds(gaps, next_foot))
}
