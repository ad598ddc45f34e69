// How surveyors write distances. Station 112+50 is 11,250 feet along, and 1+250 is 1,250 meters.
import json { Json }
import ./span { Span, Station }

// `full` is the distance that the number before the plus counts, and `spacing` is the usual
// distance between stakes.
pub table Units | symbol: Str | full: Int | digits: Size | spacing: Int {
  feet          | "ft"        | 100       | 2            | 50
  meters        | "m"         | 1000      | 3            | 20
}

pub Units is Json

pub fn Units.station(self, station: Station) -> Text {
  "{station / @full}+{(station % @full).zero_pad(@digits)}"
}

pub fn Units.range(self, span: Span) -> Text { "{@station(span.from)} – {@station(span.to)}" }

pub fn Units.length(self, length: Int) -> Text { "{length.with_commas()} {@symbol}" }

// Reads "112+50", or the plain distance "11250". "112+5" is refused, since it could be a slip for
// either 112+05 or 112+50.
pub fn Units.read(self, text: Str) -> Station? {
  (before, after) = text.trim().cut('+')
  first = try Station.of(try before.trim().parse_digits(10))
  rest = after?.trim() else return first
  if rest.size != @digits { return none }
  Station.of(first * @full + try rest.parse_digits(10))
}

test "stations are written as on the drawings" {
  expect Units.feet.station(11_205) == "112+05"
  expect Units.meters.station(1_050) == "1+050"
  expect Units.feet.range(Span.between(0, 150)) == "0+00 – 1+50"
  expect Units.meters.length(1_200) == "1,200 m"
}

test "a station reads back" (units: Units, station: Station) {
  expect units.read(units.station(station)) == station
  expect units.read(" {station} ") == station
}

test "what isn't a station is refused" {
  text =
    each("", "+", "12+", "+50", "12+5", "12+500", "-1+00", "1+-5", "1+00+00", "ten", "100000+00")
  expect Units.feet.read(text) is none
}
