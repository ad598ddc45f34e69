import ./helpers { convoy }
import ./road { Edit }
import ./span { Span, last_station }

test "a machine runs out of stakes after a wait only if its ground comes within the days counted" {
  (stakes_end, time) = each((1009, "100 days"), (1010, "never"))
  var job = convoy(2000, [(10, 10), (0, last_station)])
  job.make(
    Edit { lanes: [:left_base], span: Span.between(stakes_end, 2000), change: :damage },
    Clock.now(),
  )
  expect (first_out_of_stakes(job)?.time.label() else "never") == time
}

test "stakes that outlast the days counted still run out" {
  var job = convoy(2000, [(0, 10)])
  job.make(
    Edit { lanes: [:left_subgrade], span: Span.between(1505, 2000), change: :damage },
    Clock.now(),
  )
  expect first_out_of_stakes(job)?.time.label() == "150.5 days"
}
