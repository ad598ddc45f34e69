// Each layer is built on the one below. A foot has ground when the foot directly beneath it is
// built.
import ./lane { Lane }
import ./road { Edit, Road }
import ./span { Span, holds, in_both }

pub spec fn is_built(road: Road, lane: Lane, foot: Int) -> Bool {
  road.at(lane, foot)?.status == :built
}

pub spec fn has_ground(road: Road, lane: Lane, foot: Int) -> Bool {
  if lane.beneath() is some(below) { is_built(road, below, foot) } else { true }
}

// A job that was saved before the layers waited for each other may have such feet.
pub spec fn is_on_nothing(road: Road, lane: Lane, foot: Int) -> Bool {
  is_built(road, lane, foot) and not has_ground(road, lane, foot)
}

// No foot is left built over an unbuilt one, unless it already was.
pub spec fn keeps_ground(was: Road, now: Road) -> Bool {
  every lane: Lane {
    every foot: Int {
      is_on_nothing(was, lane, foot) or not is_on_nothing(now, lane, foot)
    }
  }
}

// The stretches of a lane that are now built on nothing, and weren't before.
fn newly_on_nothing(was: Road, now: Road, lane: Lane) -> List<Span> {
  proved require was.span == now.span
  claim every foot: Int {
    holds(result, foot) == (is_on_nothing(now, lane, foot) and not is_on_nothing(was, lane, foot))
  }

  claim every span in result { not span.is_empty() }

  below = lane.beneath() else return []
  on_nothing = in_both(now.strip(lane).spans(true), now.strip(below).spans(false))
  in_both(on_nothing, was.strip(lane).spans(false) + was.strip(below).spans(true))
}

// A stretch that's in the way of a change. It's either unbuilt and beneath what would be built, or
// built and over what would be sent back.
pub data Obstacle { lane: Lane, span: Span, is_built: Bool }

// The first unbroken stretch that's in the way of a change.
pub fn obstacle_to(road: Road, made: Edit) -> Obstacle? {
  claim (result is none) == keeps_ground(road, road.after(made))

  if made.change is not (:move(_, :built) | :move(:built, _)) { return none }
  after = road.after(made)
  for lane in Lane.all {
    below = lane.beneath() else continue
    span = first_unbroken(newly_on_nothing(road, after, lane)) else continue
    is_rework = made.change is :move(:built, _)
    return Obstacle { lane: if is_rework { lane } else { below }, span, is_built: is_rework }
  }

  none
}

// The first span, with any that carry on from it.
fn first_unbroken(spans: [Span]) -> Span? {
  claim (result is none) == spans.is_empty()

  var first = try spans.first()
  for next in spans[1..] {
    if next.from == first.to { first.to = next.to }
  }

  first
}
