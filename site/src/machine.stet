// The machine that leads the work in a lane, and how far its pace takes it.
import json { Json }
import ./card { Card }
import ./days { Pace }
import ./lane { Lane }
import ./road { Edit }
import ./span { Span, Station }
import ./strip { Strip, all_or_no_feet, feet_add_up, feet_with, is_clear }

pub table Heading | label: Str {
  up              | "Up station"
  down            | "Down station"
}

pub Heading is Json

pub data Machine {
  key lane: Lane,
  name: Text,
  position: Station,
  pace: Pace,
  heading: Heading = :up,
}

pub Machine is Json

// The end of a span that the machine comes to first.
pub fn Machine.near_end(self, span: Span) -> Station {
  if @heading == :up { span.from } else { span.to }
}

pub fn Machine.far_end(self, span: Span) -> Station {
  if @heading == :up { span.to } else { span.from }
}

// A machine that's beyond these ends goes to the nearer one.
pub fn Machine.kept_within(self, ends: Span) -> Machine {
  Machine { ..self, position: ends.nearest(@position) }
}

// The road between the machine and a station.
pub fn Machine.way_to(self, station: Station) -> Span { Span.between(@position, station) }

// The foot that the machine comes to next, once it's at a station.
pub fn Machine.foot_beyond(self, station: Station) -> Int {
  if @heading == :up { station } else { station - 1 }
}

// The change to the cards when the machine works its way to a station.
pub fn Machine.building_to(self, station: Station) -> Edit {
  Edit { lanes: [@lane], span: @way_to(station), change: :move(:checked, :built) }
}

// Whether a station is ahead of the machine, or is where it stands.
pub spec fn Machine.faces(self, station: Int) -> Bool {
  if @heading == :up { station >= @position } else { station <= @position }
}

// The cards from the machine to a station ahead, in the order that it comes to them.
pub fn Machine.cards_to(self, strip: Strip, end: Station) -> List<Card> {
  require strip.span.reaches(@position)
  proved require strip.span.reaches(end) and @faces(end)
  claim every card in result {
    strip.agrees_with(card) and not card.span.is_empty() and @faces(@near_end(card.span))
  }

  claim every i, card in result { @near_end(card.span) == @end_of(result, i) }
  claim @end_of(result, result.size) == end
  claim every card in result { @way_to(end).covers(card.span) }

  cards = strip.within(@way_to(end))
  if @heading == :up { cards } else { cards.reversed() }
}

// Where the machine is once it has crossed this many of the cards ahead.
pub spec fn Machine.end_of(self, ahead: [Card], count: Int) -> Int {
  if 0 < count <= ahead.size { @far_end(ahead[count - 1].span) } else { @position }
}

// How much the machine has to build on its way to a station. Driving over finished work takes no
// time to speak of.
pub fn Machine.work_to(self, strip: Strip, station: Station) -> Int {
  claim result == @unbuilt_to(strip, station)

  @way_to(station).length() - strip.length_of(:built, @way_to(station))
}

// The number of feet between the machine and a station that aren't built.
pub spec fn Machine.unbuilt_to(self, strip: Strip, station: Int) -> Int {
  (from, to) = (min(@position, station), max(@position, station))
  to - from - feet_with(strip, :built, from, to)
}

// How much the machine has to build before it comes to a foot.
pub spec fn work_before(strip: Strip, machine: Machine, foot: Int) -> Int {
  machine.unbuilt_to(strip, if machine.heading == :up { foot } else { foot + 1 })
}

// The work to a station further on is no less.
pub proof fn work_grows(machine: Machine, strip: Strip, near: Station, far: Station) {
  require machine.faces(far) and machine.way_to(far).reaches(near)
  claim 0 <= machine.unbuilt_to(strip, near) <= machine.unbuilt_to(strip, far)
}

// The work to a station is the work to a position on the way, and then the work from there.
pub proof fn work_adds_up(strip: Strip, machine: Machine, position: Station, station: Station) {
  spec moved = Machine { ..machine, position }

  require machine.faces(position) and moved.faces(station)

  claim machine.unbuilt_to(strip, station)
    == machine.unbuilt_to(strip, position) + moved.unbuilt_to(strip, station)

  feet_add_up(strip, :built, machine.way_to(station).from, position, machine.way_to(station).to)
}

// Each foot of a card adds one to the work, unless the card is built.
pub proof fn work_across(machine: Machine, strip: Strip, card: Card, station: Station) {
  spec near = machine.near_end(card.span)

  require strip.agrees_with(card) and machine.faces(near) and card.span.reaches(station)

  claim machine.unbuilt_to(strip, station)
    == machine.unbuilt_to(strip, near)
      + if card.state.status == :built { 0 } else { (station - near).abs() }

  all_or_no_feet(strip, :built, min(near, station), max(near, station))

  // The way to the station is the way to the card, and then part of the card.
  if machine.heading == :up {
    feet_add_up(strip, :built, machine.position, near, station)
  } else {
    feet_add_up(strip, :built, station, near, machine.position)
  }
}

// Where the machine gets to by building this much more, unless it runs out of stakes or road.
pub fn Machine.reach(self, strip: Strip, work: Int) -> Station {
  require strip.span.reaches(@position) and work >= 0
  claim @faces(result) and strip.span.reaches(result) and is_clear(strip, @way_to(result))

  // It only builds less if it can't go a foot further.
  claim @unbuilt_to(strip, result) <= work
  claim @unbuilt_to(strip, result) == work
    or strip.at(if @heading == :up { result } else { result - 1 })?.status
      is not some(:checked | :built)

  var reached = @position, left = work
  ahead = @cards_to(strip, @far_end(strip.span))
  for i, card in ahead {
    invariant reached == @end_of(ahead, i) and @faces(reached) and strip.span.reaches(reached)
    invariant is_clear(strip, @way_to(reached))
    invariant left >= 0 and left == work - @unbuilt_to(strip, reached)

    prove strip.at(if @heading == :up { reached } else { reached - 1 }) == card.state
    prove strip.at(card.span.from) == card.state and strip.at(card.span.to - 1) == card.state
    if left <= 0 or not card.state.status.is_ready() { break }
    if card.state.status == :checked {
      if left < card.span.length() {
        stop = if @heading == :up { reached + left } else { reached - left }
        proof work_across(self, strip, card, stop)
        return stop
      }

      left -= card.span.length()
    }

    reached = @far_end(card.span)
    proof work_across(self, strip, card, reached)
  }

  reached
}
