// The record of each change to the cards.
import json { Json }
import ./lane { Lane }
import ./road { Edit }
import ./span { Span }

// `length` is how much road the change applied to, added up over its lanes.
pub data Entry { at: Moment, made: Edit, length: Size, note: Text = "" }
pub Entry is Json

pub fn Entry.touches(self, lane: Lane, span: Span) -> Bool {
  @made.lanes.has(lane) and @made.span.overlaps(span)
}

pub fn Entry.title(self) -> Text {
  match @made.change {
    :move(:built, _) => "Sent back for rework"
    :move(_, :requested) => "Sent back to restake"
    :move(:checked, :staked) => "Check withdrawn"
    :move(_, to) => to.label
    :damage => "Stakes damaged"
    :redesign(revision) => "Design change, Rev {revision}"
    :accept => "Accepted as built"
  }
}

pub fn Entry.place(self) -> Text {
  if @made.lanes.size == Lane.all.size { return "All sides and layers" }
  @made.lanes.map(lane => lane.label).join(", ")
}
