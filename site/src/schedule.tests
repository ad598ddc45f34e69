import ./forecast { Stall }
import ./helpers { convoy }
import ./outlook { forecasts_of }

test "a machine that waits for ground goes on, and the one above counts on that" {
  // The base gets to 100 in a day, and then to 110. The paver is there early on the third day.
  job = convoy(1000, [(100, 10), (90, 50), (20, 40)])
  expect forecasts_of(job).map(it => it.stall)
    == [none, Stall { station: 100, need: :ground }, Stall { station: 110, need: :ground }]
}

test "the forecast counts on a hundred days of the layer below, and no more" {
  expect forecasts_of(convoy(1010, [(10, 10), (0, 10)]))[1].stall is none
  late = forecasts_of(convoy(1011, [(10, 10), (0, 10)]))[1]
  expect late.stall == Stall { station: 1010, need: :ground } and late.runway.label() == "101 days"
}
