import ./card { Change, Status }
import ./span { Span }

fn summary(strip: Strip) -> List<Text> {
  strip.cards.map(card => {
    flag = if card.state.is_flagged() { "!" } else { "" }
    "{card.span.from}-{card.span.to} {card.state.status.name} {card.state.revision}{flag}"
  })
}

fn staked_strip() -> Strip {
  Strip(Span.between(0, 900)).after(Span.between(0, 900), :move(:requested, :staked))
}

test "moving part of a card splits it, and moving the rest merges it again" {
  split = staked_strip().after(Span.between(300, 500), :move(:staked, :checked))
  expect summary(split) == ["0-300 staked 1", "300-500 checked 1", "500-900 staked 1"]
  expect summary(split.after(split.span, :move(:staked, :checked))) == ["0-900 checked 1"]
}

test "damage sends back just the stakes in its stretch" {
  strip = staked_strip()
    .after(Span.between(0, 400), :move(:staked, :checked))
    .after(Span.between(0, 200), :move(:checked, :built))
    .after(Span.between(100, 600), :damage)
  expect summary(strip) == ["0-200 built 1", "200-600 requested 1", "600-900 staked 1"]
}

test "neighbors with different revisions stay apart" {
  strip = staked_strip().after(Span.between(300, 500), :redesign(2))
  expect summary(strip.after(strip.span, :move(:requested, :staked)))
    == ["0-300 staked 1", "300-500 staked 2", "500-900 staked 1"]
}

test "a design change recalls stakes and flags what's built" {
  strip = staked_strip()
    .after(Span.between(0, 400), :move(:staked, :checked))
    .after(Span.between(0, 200), :move(:checked, :built))
    .after(Span.between(100, 600), :redesign(2))
  expect summary(strip)
    == ["0-100 built 1", "100-200 built 2!", "200-600 requested 2", "600-900 staked 1"]
}

test "new ends shorten the cards that cross them, and added road joins only a card that matches" {
  strip = staked_strip().after(Span.between(600, 900), :damage).with_ends(Span.between(200, 700), 1)
  expect summary(strip) == ["200-600 staked 1", "600-700 requested 1"]
  expect summary(strip.with_ends(Span.between(0, 900), 1))
    == ["0-200 requested 1", "200-600 staked 1", "600-900 requested 1"]
  expect summary(strip.with_ends(Span.between(600, 900), 2))
    == ["600-700 requested 1", "700-900 requested 2"]
}

type Near = Int where 0 <= it <= 24

test "the cards agree with a note kept for every foot" (changes: List<(Near, Near, Change)>) {
  road = Span.between(2, 22)
  var strip = Strip(road)
    .after(Span.between(6, 22), :move(:requested, :staked))
    .after(Span.between(10, 22), :move(:staked, :checked))
    .after(Span.between(16, 22), :move(:checked, :built))
  var feet = List.filled_by(24, foot => strip.at(foot))
  for (a, b, change) in changes {
    strip = strip.after(Span.between(a, b), change)
    for foot in min(a, b)..max(a, b) { feet[foot] = feet[foot].map(state => state.after(change)) }
    expect List.filled_by(24, foot => strip.at(foot)) == feet

    for status in Status.all {
      expect strip.length_of(status, Span.between(5, 15))
        == feet[5..15].count(it => it?.status == status)
    }
  }
}
