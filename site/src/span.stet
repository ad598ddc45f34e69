// Places and ranges along the road.
import json { Json }

// Station 99999+99 is nearly 1,900 miles out, and is the longest that the page has room to print.
pub const last_station = 9_999_999

// A distance along the centerline, in whole feet or meters.
pub type Station = Int where 0 <= it <= last_station

// A span has `from` in it and stops short of `to`, so two that meet share nothing. The foot that
// runs from station n to station n + 1 is called foot n.
pub data Span { from: Station, to: Station } where from <= to
pub Span is Json

// Where a job's ends may be.
pub const every_station = Span { from: 0, to: last_station }

pub fn Span.between(a: Station, b: Station) -> Span { Span { from: min(a, b), to: max(a, b) } }

pub fn Span.length(self) -> Int { @to - @from }

pub fn Span.is_empty(self) -> Bool { @from == @to }

pub fn Span.has(self, foot: Int) -> Bool { @from <= foot < @to }

// Unlike `has`, this counts the far end, where a machine can stand.
pub fn Span.reaches(self, station: Int) -> Bool { @from <= station <= @to }

pub fn Span.covers(self, other: Span) -> Bool { @from <= other.from and other.to <= @to }

pub fn Span.overlaps(self, other: Span) -> Bool { max(@from, other.from) < min(@to, other.to) }

pub fn Span.nearest(self, station: Int) -> Station { min(max(station, @from), @to) }

// The part of this span that's inside the other, which may be empty.
pub fn Span.within(self, other: Span) -> Span {
  claim every foot: Int { result.has(foot) == (@has(foot) and other.has(foot)) }

  Span { from: other.nearest(@from), to: other.nearest(@to) }
}

pub spec fn holds(spans: [Span], foot: Int) -> Bool {
  any span in spans { span.has(foot) }
}

// The road that's in both lists. If they're in order, so is this.
pub fn in_both(these: [Span], those: [Span]) -> List<Span> {
  claim every foot: Int {
    holds(result, foot) == (holds(these, foot) and holds(those, foot))
  }

  claim every span in result { not span.is_empty() }

  var found = List<Span>()
  for span in these {
    for other in those {
      if span.overlaps(other) { found.push(span.within(other)) }
    }
  }

  found
}

test "spans that only meet don't overlap" {
  span = Span.between(200, 100)
  expect span.has(100) and not span.has(200) and span.reaches(200)
  expect not span.overlaps(Span.between(200, 300))
  expect span.overlaps(Span.between(199, 300))
  expect span.within(Span.between(150, 300)) == Span.between(150, 200)
  expect span.within(Span.between(250, 300)).is_empty()
}
