// What the page says of a change to the cards, when it's refused and when it's made.
import ./diary { Entry }
import ./ground { obstacle_to }
import ./job { Job }
import ./road { Edit }
import ./stretch_words { stretch_name }
import ./units { Units }

// Why the other layers don't allow a change, if they don't.
pub fn refusal(job: Job, made: Edit) -> Text? {
  obstacle = try obstacle_to(job.road, made)
  place = stretch_name(obstacle.lane, obstacle.span, job.units)
  if obstacle.is_built {
    "That can't be sent back, since {place} is built over it."
  } else {
    "That can't be marked built, since {place} isn't built yet."
  }
}

// Sums up the entries that one step added to the diary, if it added any.
pub fn announcement(added: [Entry], units: Units) -> Text? {
  // Any machines' moves come first, and are only the news if they left the change nothing to do.
  last = try added.last()
  told = added.filter(it => it.made.change == last.made.change)
  (entry, others) = (told[0], told.size - 1)
  news = "{entry.title()}: {entry.place()}, {units.range(entry.made.span)}"
  if others == 0 { return news }
  "{news}, and {others.with_noun("other stretch", "other stretches")}"
}
