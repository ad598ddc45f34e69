import ./helpers { grader, strip_of }
import ./machine { Heading }
import ./card { Status }

test "a machine drives over built work, and stops at stakes that aren't checked" {
  strip = strip_of(1000, [
    (300, :checked), (200, :built), (100, :checked), (100, :staked), (300, :checked),
  ])
  up = forecast_by_stakes(strip, grader(100, 200))
  expect up.stall == Stall { station: 600, need: :check } and up.runway.label() == "1.5 days"
  expect forecast_by_stakes(strip, grader(650, 200)).runway.work == 0
  expect forecast_by_stakes(strip, grader(700, 200)).stall is none
  expect forecast_by_stakes(strip, grader(700, 200, heading: :down)).stall
    == Stall { station: 700, need: :check }
}

test "the first stall is the soonest, and not the nearest" {
  strip = strip_of(2000, [(1000, :checked)])
  slow = forecast_by_stakes(strip, grader(900, 50))
  fast = forecast_by_stakes(strip, grader(0, 501))
  clear = forecast_by_stakes(strip, grader(1, 500, heading: :down))
  expect first_stall([clear, slow, fast]) == fast
  expect first_stall([clear]) is none
}

type Short = Int where 0 <= it <= 8
type Near = Int where 0 <= it <= 30

test "a forecast agrees with a machine that goes a foot at a time" (
  cards: List<(Short, Status)>,
  position: Near,
  heading: Heading,
  work: Near,
) {
  strip = strip_of(30, cards.map(((length, status)) => (length + 0, status)))
  machine = grader(position, 7, heading: heading)
  var at: Int = position, built = 0, reached: Int = position
  while strip.at(if heading == :up { at } else { at - 1 }) is some(state) {
    if state.status is :requested | :staked { break }
    at += if heading == :up { 1 } else { -1 }
    if built < work { reached = at }
    if state.status == :checked { built += 1 }
  }

  found = forecast_by_stakes(strip, machine)
  expect found.end == at and found.runway == Days { work: built, pace: 7 }
  expect machine.reach(strip, work) == reached
}
