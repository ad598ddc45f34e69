// The cards of every side and layer, and the rules of the brief, stated for each foot of road.
import json { Json }
import ./card { Card, Change, Revision, State, Status, can_move, last_revision }
import ./lane { Lane }
import ./span { Span }
import ./strip { Strip, changed }

pub type Road { pub readonly span: Span, strips: List<Strip> }
  claim @strips.size == Lane.all.size
  claim every strip in @strips { strip.span == @span }

pub Road is Json

// A new road is requested from end to end.
pub fn Road.new(span: Span) -> Road {
  require not span.is_empty()
  claim result.span == span

  Road { span, strips: List.filled(Lane.all.size, Strip(span)) }
}

pub fn Road.strip(self, lane: Lane) -> read Strip { @strips[Int(lane)] }

pub fn Road.at(self, lane: Lane, foot: Int) -> State? { @strip(lane).at(foot) }

pub data LaneCard { lane: Lane, card: Card }

// A column of the board, in order of lane and then of station.
pub fn Road.cards_with(self, status: Status, lanes: [Lane]) -> List<LaneCard> {
  lanes.flat_map(
    lane => @strip(lane).cards
      .filter(card => card.state.status == status)
      .map(card => LaneCard { lane, card })
  )
}

// A change, and where it's made.
pub data Edit { lanes: List<Lane>, span: Span, change: Change }
pub Edit is Json

pub fn Edit.touches(self, lane: Lane, foot: Int) -> Bool { @lanes.has(lane) and @span.has(foot) }

pub fn Road.after(self, made: Edit) -> Road {
  claim result.span == @span
  claim every lane: Lane {
    every foot: Int {
      result.at(lane, foot)
        == if made.lanes.has(lane) {
          changed(@strip(lane), foot, made.span, made.change)
        } else {
          @at(lane, foot)
        }
    }
  }

  strips = Lane.all.map(lane => {
    if made.lanes.has(lane) { @strip(lane).after(made.span, made.change) } else { @strip(lane) }
  })

  Road { span: @span, strips }
}

// The parts of cards that a change would alter, as they are before it.
fn Road.affected_by(self, made: Edit) -> List<LaneCard> {
  made.lanes
    .flat_map(lane => @strip(lane).within(made.span).map(card => LaneCard { lane, card }))
    .filter(it => it.card.state.after(made.change) != it.card.state)
}

pub fn Road.length_affected_by(self, made: Edit) -> Int {
  @affected_by(made).sum(it => it.card.span.length())
}

// The same change, without the lanes and the ends of its span where it would do nothing.
pub fn Road.trimmed(self, made: Edit) -> Edit? {
  parts = @affected_by(made)
  from = try parts.map(it => it.card.span.from).min()
  to = try parts.map(it => it.card.span.to).max()
  lanes = made.lanes.filter(lane => parts.any(it => it.lane == lane))
  Edit { lanes, span: Span.between(from, to), change: made.change }
}

// The newest drawing that's been issued for any part of the road.
pub fn Road.revision(self) -> Revision {
  claim every strip in @strips {
    every card in strip.cards { card.state.revision <= result }
  }

  claim result == 1 or @has_revision(result)

  var newest: Revision = 1
  for strip in @strips {
    invariant newest == 1 or @has_revision(newest)

    for card in strip.cards {
      invariant newest == 1 or @has_revision(newest)

      newest = max(newest, card.state.revision)
    }
  }

  newest
}

spec fn Road.has_revision(self, revision: Int) -> Bool {
  any strip in @strips {
    any card in strip.cards { card.state.revision == revision }
  }
}

// The number of the next design change, unless the numbers have run out.
pub fn Road.next_revision(self) -> Revision? {
  claim never panics
  claim (result is none) == (@revision() == last_revision)
  claim if result is some(next) { next == @revision() + 1 and @allows(:redesign(next)) }

  newest = @revision()
  if newest < last_revision { newest + 1 } else { none }
}

// A design change has to be newer than every drawing on the road, even outside its own range.
pub fn Road.allows(self, change: Change) -> Bool {
  claim if result and change is :redesign(revision) {
    every lane: Lane {
      every card in @strip(lane).cards { card.state.revision < revision }
    }
  }

  if change is :redesign(revision) { @revision() < revision <= last_revision } else { true }
}

// How much of these lanes, within the span, has this status.
pub fn Road.length_of(self, status: Status, lanes: [Lane], span: Span) -> Int {
  lanes.sum(lane => @strip(lane).length_of(status, span))
}

pub proof fn every_foot_has_a_card(road: Road, lane: Lane, foot: Int) {
  claim (road.at(lane, foot) is not none) == road.span.has(foot)
}

pub proof fn nothing_else_changes(road: Road, made: Edit, lane: Lane, foot: Int) {
  require not made.touches(lane, foot)
  claim road.after(made).at(lane, foot) == road.at(lane, foot)
}

// The road's revision never goes back, so no number is issued twice.
pub proof fn revisions_never_go_back(road: Road, made: Edit) {
  claim road.after(made).revision() >= road.revision()

  after = road.after(made)
  prove every lane: Lane {
    every card in road.strip(lane).cards { card.state.revision <= after.revision() }
  } by {
    prove road.at(lane, card.span.from) == card.state
    prove after.at(lane, card.span.from) is some(now) and now.revision >= card.state.revision
  }

  prove every i, strip in road.strips { identical(strip, road.strip(Lane.all[i])) }
}

// Says what becomes of a foot that a change touches, without relying on `State.after`.
pub proof fn each_change_keeps_its_rule(
  road: Road,
  made: Edit,
  lane: Lane,
  foot: Int,
  was: State,
  now: State,
) {
  require road.allows(made.change) and made.touches(lane, foot)
  require road.at(lane, foot) == was and road.after(made).at(lane, foot) == now

  // A move takes the cards of one status, and keeps their revision.
  claim if made.change is :move(from, to) {
    if was.status == from and can_move(from, to) {
      now == State { status: to, revision: was.revision }
    } else {
      now == was
    }
  }

  // Damage sends stakes back, and never unbuilds anything.
  claim if made.change == :damage {
    if was.status == :built {
      now == was
    } else {
      now == State { status: :requested, revision: was.revision }
    }
  }

  // Accepting work takes its flag away, and nothing else.
  claim if made.change == :accept { now == State { status: was.status, revision: was.revision } }

  // A design change leaves no stakes standing, and no built work without a flag. The flag names the
  // drawing that the work was built to, however many changes have come since.
  claim if made.change is :redesign(revision) {
    now.revision == revision
      and revision > was.revision
      and if was.status == :built {
        now.status == :built and now.built_to == (was.built_to else was.revision)
      } else {
        now.status == :requested
      }
  }
}

test "a design change reaches only the lanes that it names" {
  whole = Span.between(0, 1000)
  road = Road(whole)
    .after(Edit { lanes: Lane.all.list(), span: whole, change: :move(:requested, :staked) })
    .after(Edit {
      lanes: [:left_base, :right_base],
      span: Span.between(900, 2000),
      change: :redesign(2),
    })

  expect Lane.all.map(lane => road.strip(lane).cards.size) == [1, 2, 1, 1, 2, 1]
  expect road.length_of(:requested, Lane.all, whole) == 200
  expect road.revision() == 2
}
