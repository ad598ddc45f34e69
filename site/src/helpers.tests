import ./card { Status }
import ./lane { Lane }
import ./road { Edit, Road }
import ./span { Span }

// Takes a requested span forward, a step at a time, until it has this status.
pub fn advanced(road: Road, lane: Lane, span: Span, status: Status) -> Road {
  var changed = road
  for step in 0..Int(status) {
    changed = changed.after(Edit {
      lanes: [lane],
      span,
      change: :move(Status.all[step], Status.all[step + 1]),
    })
  }

  changed
}

// Lays out a lane from the start of the road, given the length and status of each card.
pub fn laid(road: Road, lane: Lane, cards: [(Int, Status)]) -> Road {
  var changed = road, from = road.span.from
  for (length, status) in cards {
    to = road.span.nearest(from + length)
    changed = advanced(changed, lane, Span { from, to }, status)
    from = to
  }

  changed
}
