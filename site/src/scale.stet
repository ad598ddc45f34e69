// Converts between stations and places across a drawing of part of the road.
import ./span { Span, Station }

pub data Scale { shown: Span } where not shown.is_empty()

// How far across the drawing a station is, as a percentage.
pub fn Scale.left(self, station: Station) -> F64 {
  F64(station - @shown.from) * 100.0 / F64(@shown.length())
}

pub fn Scale.width(self, span: Span) -> F64 { F64(span.length()) * 100.0 / F64(@shown.length()) }

// The foot of road that's this fraction of the way across the drawing.
pub fn Scale.foot_at(self, fraction: F64) -> Int {
  @shown.from + (fraction * F64(@shown.length())).floor().to_int_clamped(0, @shown.length() - 1)
}

// The nearest stake to that, or an end of the drawing if the fraction is past it.
pub fn Scale.stake_at(self, fraction: F64, spacing: Int) -> Station {
  if fraction <= 0.0 { return @shown.from }
  if fraction >= 1.0 { return @shown.to }
  @shown.nearest((@foot_at(fraction) + spacing / 2) / spacing * spacing)
}

// Shows the road from one percentage of its length to another, and never less than 1% of it.
pub fn Scale.zoomed(road: Span, low: Int, high: Int) -> Scale {
  require not road.is_empty() and 0 <= low <= high <= 100

  first = min(low, 99)
  from = road.from + road.length() * first / 100
  to = road.from + (road.length() * max(high, first + 1)).ceil_div(100)
  Scale { shown: Span { from, to } }
}

// The round stations to label, of which there are at most eleven.
pub fn Scale.ticks(self) -> List<Station> {
  step = round_step(@shown.length().ceil_div(10))
  var ticks = List<Station>()
  for n in @shown.from.ceil_div(step)..=@shown.to / step { ticks.push(n * step) }
  ticks
}

// The least of 1, 2, 5, 10, 20, 50 and so on that's as large as this.
fn round_step(least: Int) -> Int {
  var power = 1
  loop {
    for factor in [1, 2, 5] {
      if factor * power >= least { return factor * power }
    }

    power *= 10
  }
}

test "a scale places stations and labels the round ones" {
  scale = Scale { shown: Span.between(1030, 2030) }
  expect scale.left(1280) == 25.0 and scale.width(Span.between(0, 100)) == 10.0
  expect scale.ticks() == List.filled_by(10, n => 1100 + n * 100)
}

test "the pointer picks the nearest stake, and stops at the ends" {
  scale = Scale { shown: Span.between(1010, 2010) }
  expect [-0.5, 0.06, 0.07, 1.5].map(fraction => scale.stake_at(fraction, 50))
    == [1010, 1050, 1100, 2010]
  expect scale.foot_at(1.0) == 2009
}

test "any zoom shows some of the road" (road: Span, a: u8, b: u8) {
  if road.is_empty() { return }
  (low, high) = (min(a % 101, b % 101), max(a % 101, b % 101))
  expect road.covers(Scale.zoomed(road, low, high).shown)
  expect Scale.zoomed(road, 0, 100).shown == road
}
