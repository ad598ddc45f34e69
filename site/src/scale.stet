// Converts between stations and places across a drawing of part of the road.
import ./span { Span, Station }

pub data Scale { shown: Span } where not shown.is_empty()

// How far across the drawing a station is, as a percentage.
pub fn Scale.left(self, station: Station) -> F64 {
  F64(station - @shown.from) * 100.0 / F64(@shown.length())
}

pub fn Scale.width(self, span: Span) -> F64 { F64(span.length()) * 100.0 / F64(@shown.length()) }

// The round stations to label, of which there are at most eleven.
pub fn Scale.ticks(self) -> List<Station> {
  step = round_step(@shown.length().ceil_div(10))
  var ticks = List<Station>()
  for n in @shown.from.ceil_div(step)..=@shown.to / step { ticks.push(n * step) }
  ticks
}

// The least of 1, 2, 5, 10, 20, 50 and so on that's as large as this.
fn round_step(least: Int) -> Int {
  var power = 1
  loop {
    for factor in [1, 2, 5] {
      if factor * power >= least { return factor * power }
    }

    power *= 10
  }
}

test "a scale places stations and labels the round ones" {
  scale = Scale { shown: Span.between(1030, 2030) }
  expect scale.left(1280) == 25.0 and scale.width(Span.between(0, 100)) == 10.0
  expect scale.ticks() == List.filled_by(10, n => 1100 + n * 100)
}
