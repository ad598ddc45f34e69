// Time, in working days from tomorrow morning.
import ./span { last_station }

// The forecast counts on at most this many days of the lower layers' work.
pub const days_counted = 100

// A distance for each working day.
pub type Pace = Int where 1 <= it <= last_station, "Enter a whole number above 0."

// What a machine's pace would build in some time. That's at most the whole road, after waiting for
// every day that the forecast counts.
type Work = Int where 0 <= it <= (days_counted + 1) * last_station

// A time is kept as a fraction, so that close calls come out right.
pub data Days { work: Work, pace: Pace }

pub fn Days.is_before(self, other: Days) -> Bool { @work * other.pace < other.work * @pace }

pub fn Days.is_under(self, days: Int) -> Bool { @work < days * @pace }

// Claims use this in place of `is_before`, so that they don't share a slip with the code.
pub spec fn is_sooner(a: Days, b: Days) -> Bool { a.work * b.pace < b.work * a.pace }

pub proof fn sooner_is_under(first: Days, other: Days, days: Int) {
  claim if first.work * other.pace <= other.work * first.pace and other.work < days * other.pace {
    first.work < days * first.pace
  }
}

// The item whose time comes soonest. Of those that tie, it's the first.
pub fn soonest<T: Copy + Equal>(items: [T], time_of: pure fn(T) -> Days) -> T? {
  claim (result is none) == items.is_empty()
  claim if result is some(first) {
    items.has(first) and every other in items { not is_sooner(time_of(other), time_of(first)) }
  }

  var first: T? = none
  for it in items {
    if first is some(best) and not time_of(it).is_before(time_of(best)) { continue }
    first = it
  }

  first
}

// This rounds down, so it never promises more time than there is.
pub fn Days.label(self) -> Text {
  tenths = @work * 10 / @pace
  if tenths == 0 and @work > 0 { return "under 0.1 day" }
  if tenths % 10 == 0 {
    (tenths / 10).with_noun("day", "days")
  } else {
    "{tenths / 10}.{tenths % 10} days"
  }
}

pub fn Days.from_now(self) -> Text {
  if @work == 0 { "now" } else { "in {@label()}" }
}

expect Days { work: 1999, pace: 1000 }.label() == "1.9 days"
expect Days { work: 1000, pace: 1000 }.label() == "1 day"
expect Days { work: 99, pace: 1000 }.label() == "under 0.1 day"

test "a time is never shown as more than it is, or as a tenth of a day less" {
  (work, pace) = (each(0..60), each(1, 3, 7, 11, 21, 59))
  label = Days { work, pace }.label()
  shown = if label == "under 0.1 day" { "0" } else { label.cut(' ').0 }
  (whole, tenth) = shown.cut('.')
  tenths = "{whole}{tenth else "0"}".to_int() else panic("it starts with a number")
  expect tenths * pace <= work * 10 < (tenths + 1) * pace
}
