// A range of stations as it's being typed.
import ./road { Road }
import ./span { Span, every_station }
import ./stretch_words { stretch_name }
import ./units { Units }

pub data TypedRange { from: Text = "", to: Text = "" }

pub type Reading = unfinished | wrong(Text) | valid(Span)

pub fn Reading.span(self) -> Span? {
  if self is :valid(span) { span } else { none }
}

pub fn TypedRange.of(span: Span, units: Units) -> TypedRange {
  TypedRange { from: units.station(span.from), to: units.station(span.to) }
}

// The ends may come in either order, since a crew can work down station.
pub fn TypedRange.read(self, units: Units, road: Span) -> Reading {
  claim if result is :valid(span) { road.covers(span) and not span.is_empty() }

  if @from.is_blank() or @to.is_blank() { return :unfinished }
  (some(from), some(to)) =
    (units.read(@from), units.read(@to)) else return :wrong(how_to_write(units))
  span = Span.between(from, to)
  if not road.covers(span) { return :wrong(where_the_road_is(units, road)) }
  if span.is_empty() { return :wrong("The two stations have to differ.") }
  :valid(span)
}

// Reads new ends for a road. They're written as a new job's are, but have to keep some of it, and
// all of its flags.
pub fn TypedRange.read_ends(self, units: Units, road: Road) -> Reading {
  claim every ends: Span {
    (result == :valid(ends))
      == (@read(units, every_station) == :valid(ends)
        and road.span.overlaps(ends)
        and road.has_flags_within(ends))
  }

  reading = @read(units, every_station)
  ends = reading.span() else return reading
  if not ends.overlaps(road.span) {
    return :wrong(
      "The new range has to share some length with the old one, {units.range(road.span)}."
    )
  }

  if road.flag_beyond(ends) is some(it) {
    card = stretch_name(it.lane, it.card.span, units)
    return :wrong("That would cut off flagged work in {card}. Accept it or send it back first.")
  }

  reading
}

// Says what's wrong, unless the text is a station on the road.
pub fn station_problem(text: Str, units: Units, road: Span) -> Text? {
  station = units.read(text) else return how_to_write(units)
  if road.reaches(station) { none } else { where_the_road_is(units, road) }
}

fn how_to_write(units: Units) -> Text { "Write a station like {units.station(12_250)}." }

fn where_the_road_is(units: Units, road: Span) -> Text {
  "The road runs from {units.station(road.from)} to {units.station(road.to)}."
}

test "a range is read in either order, and only on the road" {
  road = Span.between(1000, 2000)
  expect TypedRange { from: "20+00", to: "10+00" }.read(:feet, road) == :valid(road)
  expect TypedRange { from: "10+00", to: " " }.read(:feet, road) == :unfinished
  expect TypedRange { from: "10+00", to: each("20+01", "9+99", "10+00", "12+5") }.read(:feet, road)
    is :wrong(_)
}
