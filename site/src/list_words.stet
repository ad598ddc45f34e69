// Tomorrow's list in words, for the screen and for the copy that's sent to the crew.
import ./job { Job }
import ./plan { Task }
import ./road { LaneCard }
import ./stretch_words { stretch_details }

pub const behind_title = "Waiting behind a machine"
pub const ground_title = "Waiting on the layer below"

// As in "Stake 145+00 – 148+50".
pub fn order(job: Job, stretch: LaneCard) -> Text {
  verb = if stretch.card.state.status == :requested { "Stake" } else { "Check" }
  "{verb} {job.units.range(stretch.card.span)}"
}

pub fn deadline(job: Job, task: Task) -> Text {
  machine = job.machine_in(task.lane) else return ""
  "{machine.name} needs it {task.due.from_now()}"
}

pub fn cautions(job: Job, stretch: LaneCard) -> List<Text> {
  road = job.road
  (lane, span) = (stretch.lane, stretch.card.span)
  var found = List<Text>()
  if road.is_unbuilt_beneath(lane, span) { found.push("The layer below isn't all built yet.") }
  if road.is_flagged_beneath(lane, span) { found.push("The layer below is flagged.") }
  found
}

pub fn list_as_text(job: Job, tasks: [Task], behind: [LaneCard], on_ground: [LaneCard]) -> Text {
  var lines: List<Text> = ["Tomorrow's staking, {job.name}"]
  for i, task in tasks {
    lines.push("{i + 1}. {line_of(job, task.stretch(), due: deadline(job, task))}")
  }

  lines += section_of(job, behind_title, behind) + section_of(job, ground_title, on_ground)
  lines.join("\n")
}

fn section_of(job: Job, title: Str, stretches: [LaneCard]) -> List<Text> {
  if stretches.is_empty() { return [] }
  ["{title}"] + stretches.map(it => line_of(job, it))
}

fn line_of(job: Job, stretch: LaneCard, due: Text? = none) -> Text {
  var line = "{order(job, stretch)}, {stretch_details(stretch, job.units)}."
  if due is some(words) { line.add(" {words}.") }
  for words in cautions(job, stretch) { line.add(" {words}") }
  line
}
