// The cards of every side and layer, and the rules of the brief, stated for each foot of road.
import json { Json }
import ./card { Card, Change, Revision, State, Status, can_move, last_revision }
import ./lane { Lane, Layer, Side }
import ./span { Span }
import ./strip { Strip, changed, kept_or_added }

type SoundRevision = Int where 1 <= it <= last_revision

// `least_revision` is the road's revision when its ends last moved, which may have cut off every
// card that had it.
pub type Road { pub readonly span: Span, strips: List<Strip>, least_revision: SoundRevision = 1 }
  claim @strips.size == Lane.all.size
  claim every strip in @strips { strip.span == @span }

pub Road is Json

// A new road is requested from end to end.
pub fn Road.new(span: Span) -> Road {
  require not span.is_empty()
  claim result.span == span and every lane: Lane { result.strip(lane).is_untouched() }
  claim result.revision() == 1

  Road { span, strips: List.filled(Lane.all.size, Strip(span)) }
}

pub fn Road.strip(self, lane: Lane) -> read Strip { @strips[Int(lane)] }

pub fn Road.at(self, lane: Lane, foot: Int) -> State? { @strip(lane).at(foot) }

pub spec fn Road.is_flagged(self, lane: Lane, foot: Int) -> Bool {
  @at(lane, foot) is some(state) and state.is_flagged()
}

// The foot still has any flag that it had.
pub spec fn keeps_flag(was: Road, now: Road, lane: Lane, foot: Int) -> Bool {
  not was.is_flagged(lane, foot)
    or (now.is_flagged(lane, foot) and now.at(lane, foot)?.built_to == was.at(lane, foot)?.built_to)
}

pub data LaneCard { lane: Lane, card: Card }

// The board's columns, one for each status.
pub fn Road.columns(self, side: Side?, layer: Layer?) -> List<List<LaneCard>> {
  claim never panics
  claim result.size == Status.all.size

  // Each card that the filters show is in its own status's column, and in no other.
  claim every lane: Lane {
    every card in @strip(lane).cards {
      is_shown = (side else lane.side) == lane.side and (layer else lane.layer) == lane.layer
      every at, column in result {
        column.has(LaneCard { lane, card }) == (is_shown and at == Int(card.state.status))
      }
    }
  }

  // A column has nothing but the road's cards, and has none of them twice.
  claim every column in result {
    is_in_road_order(column) and every it in column { @strip(it.lane).cards.has(it.card) }
  }

  Status.all.map(status => @cards_with(status, side, layer))
}

// In order of lane and then of station, with no ties.
spec fn is_in_road_order(column: [LaneCard]) -> Bool {
  every j, b in column {
    every i in 0..j {
      a = column[i]
      Int(a.lane) < Int(b.lane) or (a.lane == b.lane and a.card.span.from < b.card.span.from)
    }
  }
}

fn Road.cards_with(self, status: Status, side: Side?, layer: Layer?) -> List<LaneCard> {
  claim is_in_road_order(result)
  claim every it in result {
    it.lane.matches(side, layer)
      and it.card.state.status == status
      and @strip(it.lane).cards.has(it.card)
  }

  claim every lane: Lane {
    if lane.matches(side, layer) { has_all(result, lane, @strip(lane).cards, status) }
  }

  var column = List<LaneCard>()
  for at, lane in Lane.all {
    if not lane.matches(side, layer) { continue }
    cards = @strip(lane).cards
    for n, card in cards {
      invariant is_in_road_order(column) and has_all(column, lane, cards[..n], status)
      invariant every done: Lane {
        if Int(done) < at and done.matches(side, layer) {
          has_all(column, done, @strip(done).cards, status)
        }
      }

      invariant every it in column {
        Int(it.lane) < at
          or (it.lane == lane and n > 0 and it.card.span.from < cards[n - 1].span.to)
      }

      if card.state.status == status { column.push(LaneCard { lane, card }) }
    }
  }

  column
}

spec fn has_all(column: [LaneCard], lane: Lane, cards: [Card], status: Status) -> Bool {
  every card in cards {
    card.state.status != status or column.has(LaneCard { lane, card })
  }
}

// A change, and where it's made.
pub data Edit { lanes: List<Lane>, span: Span, change: Change }
pub Edit is Json

pub fn Edit.touches(self, lane: Lane, foot: Int) -> Bool { @lanes.has(lane) and @span.has(foot) }

pub fn Road.after(self, made: Edit) -> Road {
  claim result.span == @span
  claim every lane: Lane {
    every foot: Int {
      result.at(lane, foot)
        == if made.lanes.has(lane) {
          changed(@strip(lane), foot, made.span, made.change)
        } else {
          @at(lane, foot)
        }
    }
  }

  claim every lane: Lane {
    made.lanes.has(lane) or identical(result.strip(lane), @strip(lane))
  }

  strips = Lane.all.map(lane => {
    if made.lanes.has(lane) { @strip(lane).after(made.span, made.change) } else { @strip(lane) }
  })

  Road { ..self, strips }
}

// The first flagged card on the board that these ends would cut off, in whole or in part.
pub fn Road.flag_beyond(self, ends: Span) -> LaneCard? {
  claim (result is none) == @has_flags_within(ends)
  claim if result is some(it) {
    @strip(it.lane).cards.has(it.card)
      and it.card.state.is_flagged()
      and not ends.covers(it.card.span)
  }

  found = @cards_with(:built, none, none)
    .first_where(it => it.card.state.is_flagged() and not ends.covers(it.card.span))
  prove if found is some(it) {
    @is_flagged(it.lane, it.card.span.from) and @is_flagged(it.lane, it.card.span.to - 1)
  }

  found
}

pub spec fn Road.has_flags_within(self, ends: Span) -> Bool {
  every lane: Lane {
    every foot: Int { ends.has(foot) or not @is_flagged(lane, foot) }
  }
}

// The road between other ends. What's added is requested, at the road's revision.
pub fn Road.with_ends(self, ends: Span) -> Road {
  require not ends.is_empty()
  proved require @has_flags_within(ends)
  claim result.span == ends and result.revision() == @revision()
  claim if ends == @span { identical(result, self) }
  claim every lane: Lane {
    every foot: Int { keeps_flag(self, result, lane, foot) }
  }

  claim every lane: Lane {
    every foot in ends.from..ends.to {
      result.at(lane, foot) == kept_or_added(@strip(lane), foot, @revision())
    }
  }

  if ends == @span { return self }
  revision = @revision()
  strips = @strips.map(strip => strip.with_ends(ends, revision))
  prove every lane: Lane {
    every card in strips[Int(lane)].cards { card.state.revision <= revision }
  } by {
    prove strips[Int(lane)].at(card.span.from) == card.state
  }

  Road { span: ends, strips, least_revision: revision }
}

// The parts of cards that a change would alter, as they are before it.
fn Road.affected_by(self, made: Edit) -> List<LaneCard> {
  made.lanes
    .flat_map(lane => @strip(lane).within(made.span).map(card => LaneCard { lane, card }))
    .filter(it => it.card.state.after(made.change) != it.card.state)
}

pub fn Road.length_affected_by(self, made: Edit) -> Int {
  @affected_by(made).sum(it => it.card.span.length())
}

// The same change, cut down to each unbroken stretch that it would alter. Lanes in which that's the
// same stretch share a piece.
pub fn Road.pieces_of(self, made: Edit) -> List<Edit> {
  var stretches = List<(Lane, Span)>()
  for it in @affected_by(made) {
    if edit stretches.last() is some(last)
        and last.0 == it.lane
        and last.1.to == it.card.span.from {
      last.1.to = it.card.span.to
    } else {
      stretches.push((it.lane, it.card.span))
    }
  }

  var lanes_by_span = Map<Span, List<Lane>>()
  for (lane, span) in stretches { lanes_by_span.get_or_insert(span, []).push(lane) }
  lanes_by_span.map((span, lanes) => Edit { lanes, span, change: made.change })
}

// The newest drawing that's been issued for any part of the road, even one that's since been cut
// off.
pub fn Road.revision(self) -> Revision {
  claim every strip in @strips {
    every card in strip.cards { card.state.revision <= result }
  }

  claim result >= @least_revision and (result == @least_revision or @has_revision(result))

  var newest: Revision = @least_revision
  for strip in @strips {
    for card in strip.cards { newest = max(newest, card.state.revision) }
  }

  newest
}

spec fn Road.has_revision(self, revision: Int) -> Bool {
  any strip in @strips {
    any card in strip.cards { card.state.revision == revision }
  }
}

// The number of the next design change, unless the numbers have run out.
pub fn Road.next_revision(self) -> Revision? {
  claim never panics
  claim (result is none) == (@revision() == last_revision)
  claim if result is some(next) { next == @revision() + 1 and @allows(:redesign(next)) }

  newest = @revision()
  if newest < last_revision { newest + 1 } else { none }
}

// A design change has to be newer than every drawing on the road, even outside its own range.
pub fn Road.allows(self, change: Change) -> Bool {
  claim result or change is :redesign(_)
  claim if result and change is :redesign(revision) {
    every lane: Lane {
      every card in @strip(lane).cards { card.state.revision < revision }
    }
  }

  if change is :redesign(revision) { @revision() < revision <= last_revision } else { true }
}

// How much of these lanes, within the span, has this status.
pub fn Road.length_of(self, status: Status, lanes: [Lane], span: Span) -> Int {
  lanes.sum(lane => @strip(lane).length_of(status, span))
}

// How much of these lanes, within the span, has stakes standing, checked or not.
pub fn Road.length_of_stakes(self, lanes: [Lane], span: Span) -> Int {
  @length_of(:staked, lanes, span) + @length_of(:checked, lanes, span)
}

// Whether the layer under a stretch still has some building to be done.
pub fn Road.is_unbuilt_beneath(self, lane: Lane, span: Span) -> Bool {
  beneath = lane.beneath() else return false
  @strip(beneath).length_of(:built, span) < span.length()
}

pub fn Road.is_flagged_beneath(self, lane: Lane, span: Span) -> Bool {
  // One flagged foot is enough, and a flag that only meets the stretch isn't.
  claim if lane.beneath() is some(below) {
    result == any foot in span.from..span.to { @is_flagged(below, foot) }
  } else {
    not result
  }

  beneath = lane.beneath() else return false
  cards = @strip(beneath).cards
  prove every card in cards {
    if card.span.overlaps(span) { @at(beneath, max(card.span.from, span.from)) == card.state }
  }

  cards.any(card => card.state.is_flagged() and card.span.overlaps(span))
}

pub proof fn every_foot_has_a_card(road: Road, lane: Lane, foot: Int) {
  claim (road.at(lane, foot) is not none) == road.span.has(foot)
}

pub proof fn nothing_else_changes(road: Road, made: Edit, lane: Lane, foot: Int) {
  require not made.touches(lane, foot)
  claim road.after(made).at(lane, foot) == road.at(lane, foot)
}

// A road only changes by `after` and `with_ends`, and the second keeps every flag.
pub proof fn a_flag_stays_until_it_is_judged(road: Road, made: Edit, lane: Lane, foot: Int) {
  claim keeps_flag(road, road.after(made), lane, foot)
    or (made.touches(lane, foot) and made.change is :accept | :move(:built, :requested))
}

// The road's revision never goes back, so no number is issued twice.
pub proof fn revisions_never_go_back(road: Road, made: Edit) {
  claim road.after(made).revision() >= road.revision()

  after = road.after(made)
  prove every lane: Lane {
    every card in road.strip(lane).cards { card.state.revision <= after.revision() }
  } by {
    prove road.at(lane, card.span.from) == card.state
  }
}

pub proof fn only_a_design_change_is_a_revision(road: Road, made: Edit) {
  require made.change is not :redesign(_)
  claim road.after(made).revision() == road.revision()

  revisions_never_go_back(road, made)
  after = road.after(made)
  prove every lane: Lane {
    every card in after.strip(lane).cards { card.state.revision <= road.revision() }
  } by {
    prove after.at(lane, card.span.from) == card.state
  }
}

// Says what becomes of a foot that a change touches, without relying on `State.after`.
pub proof fn each_change_keeps_its_rule(
  road: Road,
  made: Edit,
  lane: Lane,
  foot: Int,
  was: State,
  now: State,
) {
  require road.allows(made.change) and made.touches(lane, foot)
  require road.at(lane, foot) == was and road.after(made).at(lane, foot) == now

  // A move takes the cards of one status, and keeps their revision.
  claim if made.change is :move(from, to) {
    if was.status == from and can_move(from, to) {
      now == State { status: to, revision: was.revision }
    } else {
      now == was
    }
  }

  // Damage sends stakes back, and never unbuilds anything.
  claim if made.change == :damage {
    if was.status == :built {
      now == was
    } else {
      now == State { status: :requested, revision: was.revision }
    }
  }

  // Accepting work takes its flag away, and nothing else.
  claim if made.change == :accept {
    not now.is_flagged() and now == State { ..was, is_accepted: was.built_to is not none }
  }

  // A design change leaves no stakes standing, and no built work without a flag. The flag names the
  // drawing that the work was built to, however many changes have come since.
  claim if made.change is :redesign(revision) {
    now.revision == revision
      and revision > was.revision
      and if was.status == :built {
        now.status == :built
          and now.is_flagged()
          and now.built_to == (was.built_to else was.revision)
      } else {
        now.status == :requested
      }
  }
}

test "a design change reaches only the lanes that it names" {
  whole = Span.between(0, 1000)
  road = Road(whole)
    .after(Edit { lanes: Lane.all.list(), span: whole, change: :move(:requested, :staked) })
    .after(Edit {
      lanes: [:left_base, :right_base],
      span: Span.between(900, 2000),
      change: :redesign(2),
    })

  expect Lane.all.map(lane => road.strip(lane).cards.size) == [1, 2, 1, 1, 2, 1]
  expect road.length_of(:requested, Lane.all, whole) == 200
  expect road.revision() == 2
}
