// The machine that leads the work in a lane, and how far its pace takes it.
import json { Json }
import ./card { Card }
import ./forecast { is_clear }
import ./lane { Lane }
import ./road { Edit }
import ./schedule { days_counted }
import ./span { Span, Station, last_station }
import ./strip { Strip, all_or_no_feet, feet_add_up, feet_with }

pub table Heading | label: Str {
  up              | "Up station"
  down            | "Down station"
}

pub Heading is Json

// A distance for each working day.
pub type Pace = Int where 1 <= it <= last_station, "Enter a whole number above 0."

pub data Machine {
  key lane: Lane,
  name: Text,
  position: Station,
  pace: Pace,
  heading: Heading = :up,
}

pub Machine is Json

// The end of a span that the machine comes to first.
pub fn Machine.near_end(self, span: Span) -> Station {
  if @heading == :up { span.from } else { span.to }
}

pub fn Machine.far_end(self, span: Span) -> Station {
  if @heading == :up { span.to } else { span.from }
}

// A machine that's beyond these ends goes to the nearer one.
pub fn Machine.kept_within(self, ends: Span) -> Machine {
  Machine { ..self, position: ends.nearest(@position) }
}

// The road between the machine and a station.
pub fn Machine.way_to(self, station: Station) -> Span { Span.between(@position, station) }

// The foot that the machine comes to next, once it's at a station.
pub fn Machine.foot_beyond(self, station: Station) -> Int {
  if @heading == :up { station } else { station - 1 }
}

// The change to the cards when the machine works its way to a station.
pub fn Machine.building_to(self, station: Station) -> Edit {
  Edit { lanes: [@lane], span: @way_to(station), change: :move(:checked, :built) }
}

// Whether a station is ahead of the machine, or is where it stands.
pub spec fn Machine.faces(self, station: Int) -> Bool {
  if @heading == :up { station >= @position } else { station <= @position }
}

// The cards from the machine to a station ahead, in the order that it comes to them.
pub fn Machine.cards_to(self, strip: Strip, end: Station) -> List<Card> {
  require strip.span.reaches(@position)
  proved require strip.span.reaches(end) and @faces(end)
  claim every card in result {
    strip.agrees_with(card) and not card.span.is_empty() and @faces(@near_end(card.span))
  }

  claim every i, card in result { @near_end(card.span) == @end_of(result, i) }
  claim @end_of(result, result.size) == end
  claim every card in result { @way_to(end).covers(card.span) }

  cards = strip.within(@way_to(end))
  if @heading == :up { cards } else { cards.reversed() }
}

// Where the machine is once it has crossed this many of the cards ahead.
pub spec fn Machine.end_of(self, ahead: [Card], count: Int) -> Int {
  if 0 < count <= ahead.size { @far_end(ahead[count - 1].span) } else { @position }
}

// How much the machine has to build on its way to a station. Driving over finished work takes no
// time to speak of.
pub fn Machine.work_to(self, strip: Strip, station: Station) -> Int {
  claim result == @unbuilt_to(strip, station)

  @way_to(station).length() - strip.length_of(:built, @way_to(station))
}

// The number of feet between the machine and a station that aren't built.
pub spec fn Machine.unbuilt_to(self, strip: Strip, station: Int) -> Int {
  (from, to) = (min(@position, station), max(@position, station))
  to - from - feet_with(strip, :built, from, to)
}

// How much the machine has to build before it comes to a foot.
pub spec fn work_before(strip: Strip, machine: Machine, foot: Int) -> Int {
  machine.unbuilt_to(strip, if machine.heading == :up { foot } else { foot + 1 })
}

// The work to a station further on is no less.
pub proof fn work_grows(machine: Machine, strip: Strip, near: Station, far: Station) {
  require machine.faces(far) and machine.way_to(far).reaches(near)
  claim 0 <= machine.unbuilt_to(strip, near) <= machine.unbuilt_to(strip, far)
}

// Each foot of a card adds one to the work, unless the card is built.
pub proof fn work_across(machine: Machine, strip: Strip, card: Card, station: Station) {
  spec near = machine.near_end(card.span)

  require strip.agrees_with(card) and machine.faces(near) and card.span.reaches(station)

  claim machine.unbuilt_to(strip, station)
    == machine.unbuilt_to(strip, near)
      + if card.state.status == :built { 0 } else { (station - near).abs() }

  all_or_no_feet(strip, :built, min(near, station), max(near, station))

  // The way to the station is the way to the card, and then part of the card.
  if machine.heading == :up {
    feet_add_up(strip, :built, machine.position, near, station)
  } else {
    feet_add_up(strip, :built, station, near, machine.position)
  }
}

// Where the machine gets to by building this much more, unless it runs out of stakes or road.
pub fn Machine.reach(self, strip: Strip, work: Int) -> Station {
  require strip.span.reaches(@position) and work >= 0
  claim @faces(result) and strip.span.reaches(result) and is_clear(strip, @way_to(result))

  // It only builds less if it can't go a foot further.
  claim @unbuilt_to(strip, result) <= work
  claim @unbuilt_to(strip, result) == work
    or strip.at(if @heading == :up { result } else { result - 1 })?.status
      is not some(:checked | :built)

  var reached = @position, left = work
  ahead = @cards_to(strip, @far_end(strip.span))
  for i, card in ahead {
    invariant reached == @end_of(ahead, i) and @faces(reached) and strip.span.reaches(reached)
    invariant is_clear(strip, @way_to(reached))
    invariant left >= 0 and left == work - @unbuilt_to(strip, reached)

    prove strip.at(if @heading == :up { reached } else { reached - 1 }) == card.state
    prove strip.at(card.span.from) == card.state and strip.at(card.span.to - 1) == card.state
    if left <= 0 or not card.state.status.is_ready() { break }
    if card.state.status == :checked {
      if left < card.span.length() {
        stop = if @heading == :up { reached + left } else { reached - left }
        proof work_across(self, strip, card, stop)
        return stop
      }

      left -= card.span.length()
    }

    reached = @far_end(card.span)
    proof work_across(self, strip, card, reached)
  }

  reached
}

// What a machine's pace would build in some time. That's at most the whole road, after waiting for
// every day that the forecast counts.
type Work = Int where 0 <= it <= (days_counted + 1) * last_station

// Working time from tomorrow morning. It's kept as a fraction, so that close calls come out right.
pub data Days { work: Work, pace: Pace }

pub fn Days.is_before(self, other: Days) -> Bool { @work * other.pace < other.work * @pace }

pub fn Days.is_under(self, days: Int) -> Bool { @work < days * @pace }

pub proof fn sooner_is_under(first: Days, other: Days, days: Int) {
  claim if first.work * other.pace <= other.work * first.pace and other.work < days * other.pace {
    first.work < days * first.pace
  }
}

// This rounds down, so it never promises more time than there is.
pub fn Days.label(self) -> Text {
  tenths = @work * 10 / @pace
  if tenths == 0 and @work > 0 { return "under 0.1 day" }
  if tenths % 10 == 0 {
    (tenths / 10).with_noun("day", "days")
  } else {
    "{tenths / 10}.{tenths % 10} days"
  }
}

pub fn Days.from_now(self) -> Text {
  if @work == 0 { "now" } else { "in {@label()}" }
}

expect Days { work: 1999, pace: 1000 }.label() == "1.9 days"
expect Days { work: 1000, pace: 1000 }.label() == "1 day"
expect Days { work: 99, pace: 1000 }.label() == "under 0.1 day"

test "a time is never shown as more than it is, or as a tenth of a day less" {
  (work, pace) = (each(0..60), each(1, 3, 7, 11, 21, 59))
  label = Days { work, pace }.label()
  shown = if label == "under 0.1 day" { "0" } else { label.cut(' ').0 }
  (whole, tenth) = shown.cut('.')
  tenths = "{whole}{tenth else "0"}".to_int() else panic("it starts with a number")
  expect tenths * pace <= work * 10 < (tenths + 1) * pace
}
