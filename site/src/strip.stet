// The cards of one side and layer. This is the only code that splits or merges them.
import json { Json }
import ./card { Card, Change, Revision, State, Status, last_revision }
import ./span { Span, Station, holds, last_station }

pub type Strip { pub readonly span: Span, pub readonly cards: List<Card> }
  // allow(slow-guard): A strip has a few hundred cards at most, since matching neighbors merge.
  claim covers_exactly(@cards, @span) and not @span.is_empty()
  claim is_merged(@cards)
  claim every card in @cards { card.state.has_sound_revisions() }

pub Strip is Json

// The cards run in order from one end of the span to the other, with no gaps and no overlaps.
pub spec fn covers_exactly(cards: [Card], span: Span) -> Bool {
  (if cards.is_empty() {
    span.from == span.to
  } else {
    cards[0].span.from == span.from and cards[cards.size - 1].span.to == span.to
  })
    and (every card in cards { span.from <= card.span.from < card.span.to <= span.to })
    and (every i in 1..cards.size { cards[i - 1].span.to == cards[i].span.from })
    and (every j in 0..cards.size {
      every i in 0..j { cards[i].span.to <= cards[j].span.from }
    })
}

// No two neighbors say the same thing.
spec fn is_merged(cards: [Card]) -> Bool {
  every i in 1..cards.size { cards[i - 1].state != cards[i].state }
}

pub fn Strip.new(span: Span) -> Strip {
  require not span.is_empty()
  claim result.span == span and result.is_untouched()

  Strip { span, cards: [Card { span, state: State { status: :requested, revision: 1 } }] }
}

// Nothing has been staked or built, and the first drawing governs it all.
pub spec fn Strip.is_untouched(self) -> Bool {
  every card in @cards { card.state.status == :requested and card.state.revision == 1 }
}

// What the cards say about one foot of road.
pub fn Strip.at(self, foot: Int) -> State? {
  claim (result is none) == not @span.has(foot)
  claim every card in @cards {
    if card.span.has(foot) { result == card.state }
  }

  claim if result is some(state) {
    any card in @cards { card.span.has(foot) and card.state == state }
  }

  if foot < @span.from { return none }
  for card in @cards {
    if foot < card.span.to { return card.state }
  }

  none
}

// What a foot of road should say once a change has been made to a span.
pub spec fn changed(strip: Strip, foot: Int, span: Span, change: Change) -> State? {
  state = try strip.at(foot)
  if span.has(foot) { state.after(change) } else { state }
}

// Makes a change to just this span. Cards are split at its ends, and merged where they now match.
pub fn Strip.after(self, span: Span, change: Change) -> Strip {
  claim result.span == @span
  claim every foot: Int { result.at(foot) == changed(self, foot, span, change) }

  var cards = List<Card>()
  for i, card in @cards {
    invariant covers_exactly(cards, Span {
      from: @span.from,
      to: if i == 0 { @span.from } else { @cards[i - 1].span.to },
    })

    invariant every made in cards {
      every foot in made.span.from..made.span.to { changed(self, foot, span, change) == made.state }
    }

    inside = span.within(card.span)
    append(edit cards, Span { from: card.span.from, to: inside.from }, card.state)
    append(edit cards, inside, card.state.after(change))
    append(edit cards, Span { from: inside.to, to: card.span.to }, card.state)
  }

  Strip { span: @span, cards }
}

// What a foot between the new ends should say.
pub spec fn kept_or_added(strip: Strip, foot: Int, revision: Revision) -> State {
  strip.at(foot) else State { status: :requested, revision }
}

// The same cards between other ends. Road that's added is requested, at this revision.
pub fn Strip.with_ends(self, ends: Span, revision: Revision) -> Strip {
  require not ends.is_empty() and revision <= last_revision
  claim result.span == ends
  claim every foot in ends.from..ends.to { result.at(foot) == kept_or_added(self, foot, revision) }

  (kept, added) = (@span.within(ends), State { status: :requested, revision })
  var cards = List<Card>()
  append(edit cards, Span { from: ends.from, to: kept.from }, added)
  parts = @within(ends)
  for i, part in parts {
    invariant covers_exactly(cards, Span {
      from: ends.from,
      to: if i == 0 { kept.from } else { parts[i - 1].span.to },
    })

    invariant every made in cards {
      every foot in made.span.from..made.span.to {
        kept_or_added(self, foot, revision) == made.state
      }
    }

    append(edit cards, part.span, part.state)
  }

  append(edit cards, Span { from: kept.to, to: ends.to }, added)
  Strip { span: ends, cards }
}

// Adds the next stretch. It joins the last card only if all that they say matches.
fn append(edit cards: List<Card>, span: Span, state: State) {
  if span.is_empty() { return }
  if edit cards.last() is some(last) and last.state == state {
    last.span.to = span.to
  } else {
    cards.push(Card { span, state })
  }
}

// The cards that reach into a span, cut down to it.
pub fn Strip.within(self, span: Span) -> List<Card> {
  claim covers_exactly(result, @span.within(span))
  claim every card in result { @agrees_with(card) }

  var parts = List<Card>()
  for i, card in @cards {
    invariant covers_exactly(
      parts,
      Span { from: @span.from, to: if i == 0 { @span.from } else { @cards[i - 1].span.to } }.within(
        span
      ),
    )

    if card.span.overlaps(span) {
      parts.push(Card { span: card.span.within(span), state: card.state })
    }
  }

  parts
}

pub spec fn Strip.agrees_with(self, card: Card) -> Bool {
  every foot in card.span.from..card.span.to { @at(foot) == card.state }
}

// Every foot is checked or built, so a machine can cross it.
pub spec fn is_clear(strip: Strip, span: Span) -> Bool {
  every foot in span.from..span.to { strip.at(foot)?.status is some(:checked | :built) }
}

// The spans of the cards that are built, or of those that aren't, in order.
pub fn Strip.spans(self, is_built: Bool) -> List<Span> {
  claim every foot: Int {
    holds(result, foot) == (@span.has(foot) and (@at(foot)?.status == :built) == is_built)
  }

  @cards.filter(card => (card.state.status == :built) == is_built).map(card => card.span)
}

// How much of a span has this status.
pub fn Strip.length_of(self, status: Status, span: Span) -> Int {
  claim result == feet_with(self, status, span.from, span.to)

  proof cards_add_up(self, status, span, @cards.size)
  @cards.sum(card => length_with(card, status, span))
}

fn length_with(card: Card, status: Status, span: Span) -> Int {
  if card.state.status == status { card.span.within(span).length() } else { 0 }
}

// Counts a foot at a time, where the code adds up whole cards.
pub spec fn feet_with(strip: Strip, status: Status, from: Int, to: Int) -> Int {
  range_list(from, to).count(foot => strip.at(foot)?.status == status)
}

pub proof fn feet_add_up(strip: Strip, status: Status, from: Int, middle: Int, to: Int) {
  require 0 <= from <= middle <= to <= last_station
  claim feet_with(strip, status, from, to)
    == feet_with(strip, status, from, middle) + feet_with(strip, status, middle, to)
  claim 0 <= feet_with(strip, status, middle, to) <= to - middle
}

pub proof fn all_or_no_feet(strip: Strip, status: Status, from: Int, to: Int) {
  require 0 <= from <= to <= last_station
  claim if every foot in from..to { strip.at(foot)?.status == status } {
    feet_with(strip, status, from, to) == to - from
  }

  claim if every foot in from..to { strip.at(foot)?.status != status } {
    feet_with(strip, status, from, to) == 0
  }
}

pub proof fn clear_feet_are_checked_or_built(strip: Strip, from: Station, to: Station) {
  require from <= to and is_clear(strip, Span { from, to })
  claim feet_with(strip, :checked, from, to) + feet_with(strip, :built, from, to) == to - from

  if from < to { clear_feet_are_checked_or_built(strip, from, to - 1) }
}

// The first `count` cards account for the span as far as they reach.
proof fn cards_add_up(strip: Strip, status: Status, span: Span, count: Int) {
  require 0 <= count <= strip.cards.size

  spec reached = if count == strip.cards.size {
    span.to
  } else {
    span.nearest(strip.cards[count].span.from)
  }

  claim strip.cards[..count].sum(card => length_with(card, status, span))
    == feet_with(strip, status, span.from, reached)

  if count > 0 {
    part = strip.cards[count - 1].span.within(span)
    cards_add_up(strip, status, span, count - 1)
    feet_add_up(strip, status, span.from, part.from, part.to)
    feet_add_up(strip, status, span.from, part.to, reached)
    all_or_no_feet(strip, status, part.from, part.to)
    all_or_no_feet(strip, status, part.to, reached)
  }
}
