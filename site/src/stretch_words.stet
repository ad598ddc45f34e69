// A stretch of road in words, as the board, the list, the forms and the messages all give it.
import ./card { State }
import ./lane { Lane }
import ./road { LaneCard }
import ./span { Span }
import ./units { Units }

// As in "Left base 139+00 – 145+00".
pub fn stretch_name(lane: Lane, span: Span, units: Units) -> Text {
  "{lane.label} {units.range(span)}"
}

// As in "Left base · 600 ft · Rev 1".
pub fn stretch_details(stretch: LaneCard, units: Units) -> Text {
  card = stretch.card
  "{stretch.lane.label} · {units.length(card.span.length())} · Rev {card.state.revision}"
}

// Work that was built to an older drawing has one of these two notes.
pub fn flag_note(state: State) -> Text? {
  if state.is_accepted { none } else { "Built to Rev {try state.built_to}" }
}

pub fn accepted_note(state: State) -> Text? {
  if state.is_accepted { "Accepted, built to Rev {try state.built_to}" } else { none }
}
