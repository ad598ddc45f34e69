import ./card { Status }
import ./forecast { first_stall, forecast_by_stakes }
import ./helpers { laid }
import ./machine { Heading }

fn summary(tasks: [Task]) -> List<Text> {
  tasks.map(task => "{task.lane.name} {task.span.from}-{task.span.to} {task.state.status.name}")
}

// A road on which the base has ground everywhere.
fn graded(length: Station) -> Road {
  road = laid(Road(Span.between(0, length)), :left_subgrade, [(length, :built)])
  laid(road, :right_subgrade, [(length, :built)])
}

fn busy_road() -> Road {
  road = laid(graded(5000), :left_base, [(500, :checked), (200, :staked)])
  laid(road, :right_base, [(4000, :requested), (900, :built)])
}

const machines = [
  Machine { lane: :left_base, name: "Grader", position: 0, pace: 1000 },
  Machine { lane: :right_base, name: "Trimmer", position: 5000, pace: 310, heading: :down },
]

test "the list reaches as far as each machine gets within the lead, to the next stake" {
  made = plan(busy_road(), machines, Crew { capacity: 5000, lead: 2 }, 50)
  expect summary(made.tasks) == [
    "right_base 4900-5000 requested",
    "right_base 3450-4000 requested",
    "left_base 500-700 staked",
    "left_base 700-2000 requested",
  ]
  expect made.overflow.is_empty()
}

test "a short day is shared between the machines" {
  made = plan(busy_road(), machines, Crew { capacity: 850, lead: 2 }, 50)
  expect summary(made.tasks) == [
    "right_base 4900-5000 requested",
    "right_base 3750-4000 requested",
    "left_base 500-700 staked",
    "left_base 700-1000 requested",
  ]
  expect summary(made.overflow)
    == ["left_base 1000-2000 requested", "right_base 3450-3750 requested"]
}

test "a machine's tasks end at the first gap in its ground, and its room goes to the others" {
  gap = Edit {
    lanes: [:left_subgrade],
    span: Span.between(620, 621),
    change: :move(:built, :requested),
  }

  made = plan(busy_road().after(gap), machines, Crew { capacity: 850, lead: 2 }, 50)
  expect summary(made.tasks) == [
    "right_base 4900-5000 requested",
    "right_base 3450-4000 requested",
    "left_base 500-620 staked",
  ]
  expect made.overflow.is_empty()
}

type Short = Int where 0 <= it <= 60
type Near = Int where 0 <= it <= 200
type Slow = Int where 1 <= it <= 90
data Sketch { cards: List<(Short, Status)>, position: Near, pace: Slow, heading: Heading }

test "once the list is done, a machine only stalls within the lead for work that didn't fit" (
  left: Sketch,
  right: Sketch,
  spare: Near,
  lead: Lead,
) {
  var road = graded(200), fleet = List<Machine>()
  for (lane, sketch) in [(Lane.left_base, left), (Lane.right_base, right)] {
    road = laid(road, lane, sketch.cards.map(((length, status)) => (length + 0, status)))
    fleet.push(Machine {
      lane,
      name: "Grader",
      position: sketch.position,
      pace: sketch.pace,
      heading: sketch.heading,
    })
  }

  made = plan(road, fleet, Crew { capacity: 50 + spare, lead }, 20)
  done = with_tasks_done(road, made.tasks)
  for machine in fleet {
    after = forecast_by_stakes(done.strip(machine.lane), machine)
    stalls_early = after.stall is not none and after.runway.is_under(lead)
    expect stalls_early == made.overflow.any(task => task.lane == machine.lane)

    // Nothing on the list could have waited longer than what was left off it.
    expect not stalls_early or made.tasks.all(task => not after.runway.is_before(task.due))
  }

  // Going by stakes alone, the next stall comes just when the first thing left off is needed.
  if made.overflow.first() is some(next) {
    stall = first_stall(fleet.map(it => forecast_by_stakes(done.strip(it.lane), it)))
      else panic("no stall")
    expect not stall.runway.is_before(next.due) and not next.due.is_before(stall.runway)
  }

  // No foot is listed twice, and the day is only left short by less than an interval.
  newly_checked =
    done.length_of(:checked, Lane.all, road.span) - road.length_of(:checked, Lane.all, road.span)
  expect newly_checked == total_length(made.tasks)
  expect made.overflow.is_empty() or newly_checked > 50 + spare - 20
  expect made.tasks.all(task => task.due.is_under(lead))
  for i in 1..made.tasks.size {
    expect not made.tasks[i].due.is_before(made.tasks[i - 1].due)
  }
}
