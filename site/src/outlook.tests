import ./forecast { forecast_by_stakes }
import ./helpers { grader, strip_of }
import ./machine { Heading }

test "the card that stops a machine is the one in front of it, whichever way it heads" {
  strip = strip_of(300, [(100, :staked), (100, :checked), (100, :staked)])
  (heading, from) = each((Heading.up, 200), (Heading.down, 0))
  found = forecast_by_stakes(strip, grader(150, 10, heading: heading))
  stoppers = strip.cards.filter(card => is_stopped_by(found, LaneCard { lane: :left_base, card }))
  expect stoppers.map(card => card.span.from) == [from]
}

test "a stall is urgent within a day and soon within the lead, and the road's end is neither" {
  strip = strip_of(1000, [(500, :checked)])
  expect [401, 400, 201, 200].map(at => urgency_of(forecast_by_stakes(strip, grader(at, 100)), 3))
    == [:urgent, :soon, :soon, :easy]
  expect urgency_of(forecast_by_stakes(strip, grader(10, 100, heading: :down)), 3) == :easy
}
