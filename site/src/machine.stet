// The machine that leads the work in a lane, and how far its pace takes it.
import json { Json }
import ./card { Card }
import ./lane { Lane }
import ./span { Span, Station, last_station }
import ./strip { Strip }

pub table Heading | label: Str {
  up              | "Up station"
  down            | "Down station"
}

pub Heading is Json

// A distance for each working day.
pub type Pace = Int where 1 <= it <= last_station, "Enter a whole number above 0."

pub data Machine {
  key lane: Lane,
  name: Text,
  position: Station,
  pace: Pace,
  heading: Heading = :up,
}

pub Machine is Json

// The end of a span that the machine comes to first.
pub fn Machine.near_end(self, span: Span) -> Station {
  if @heading == :up { span.from } else { span.to }
}

pub fn Machine.far_end(self, span: Span) -> Station {
  if @heading == :up { span.to } else { span.from }
}

// The road between the machine and a station.
pub fn Machine.way_to(self, station: Station) -> Span { Span.between(@position, station) }

pub fn Machine.cards_ahead(self, strip: Strip) -> List<Card> {
  cards = strip.within(@way_to(@far_end(strip.span)))
  if @heading == :up { cards } else { cards.reversed() }
}

// How much the machine has to build on its way to a station. Driving over finished work takes no
// time to speak of.
pub fn Machine.work_to(self, strip: Strip, station: Station) -> Int {
  @way_to(station).length() - strip.length_of(:built, @way_to(station))
}

// Where the machine gets to by building this much more, unless it runs out of stakes or road.
pub fn Machine.reach(self, strip: Strip, work: Int) -> Station {
  var reached = @position, left = work
  for card in @cards_ahead(strip) {
    if left <= 0 or not card.state.status.is_ready() { break }
    if card.state.status == :checked {
      if left < card.span.length() {
        return if @heading == :up { reached + left } else { reached - left }
      }

      left -= card.span.length()
    }

    reached = @far_end(card.span)
  }

  reached
}

// Working time from tomorrow morning. It's kept as a fraction, so that close calls come out right.
pub data Days { work: Int, pace: Pace }

pub fn Days.is_before(self, other: Days) -> Bool { @work * other.pace < other.work * @pace }

pub fn Days.is_under(self, days: Int) -> Bool { @work < days * @pace }

// This rounds down, so it never promises more time than there is.
pub fn Days.label(self) -> Text {
  tenths = @work * 10 / @pace
  if tenths == 0 and @work > 0 { return "under 0.1 day" }
  if tenths % 10 == 0 {
    (tenths / 10).with_noun("day", "days")
  } else {
    "{tenths / 10}.{tenths % 10} days"
  }
}

pub fn Days.from_now(self) -> Text {
  if @work == 0 { "now" } else { "in {@label()}" }
}

expect Days { work: 1999, pace: 1000 }.label() == "1.9 days"
expect Days { work: 1000, pace: 1000 }.label() == "1 day"
expect Days { work: 99, pace: 1000 }.label() == "under 0.1 day"
