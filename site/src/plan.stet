// Tomorrow's staking. The road ahead of each machine is cut into the intervals between stakes, and
// the crew takes those in the order that the machines will reach them, until its day is full. So
// one long card can't use up the day while another machine stands waiting.
import json { Json }
import ./card { State }
import ./lane { Lane }
import ./machine { Days, Machine }
import ./road { Edit, Road }
import ./span { Span, last_station }
import ./strip { Strip }

// The least is one interval between stakes, so that there's always room for something.
pub type Capacity = Int where 50 <= it <= last_station, "Enter 50 or more."
pub type Lead = Int where 1 <= it <= 10, "Enter from 1 to 10 days."

// The crew can stake and check `capacity` in a day, and tries to stay `lead` days ahead.
pub data Crew { capacity: Capacity = 2500, lead: Lead = 3 }
pub Crew is Json

// A stretch to stake or to check. `due` is when the lane's machine reaches it.
pub data Task { lane: Lane, span: Span, state: State, due: Days }

// `overflow` is what's needed within the lead, but doesn't fit in the day.
pub data Plan { tasks: List<Task>, overflow: List<Task> }

pub fn total_length(tasks: [Task]) -> Int { tasks.sum(task => task.span.length()) }

// The whole of the task's stretch is as the task says, and is waiting for the crew.
spec fn is_waiting(strip: Strip, task: Task) -> Bool {
  task.state.status is :requested | :staked
    and every foot in task.span.from..task.span.to { strip.at(foot) == task.state }
}

spec fn are_waiting(road: Road, tasks: [Task]) -> Bool {
  every task in tasks { is_waiting(road.strip(task.lane), task) }
}

spec fn covered(tasks: [Task]) -> Int { tasks.sum(task => task.span.to - task.span.from) }

pub fn plan(road: Road, machines: [Machine], crew: Crew, spacing: Int) -> Plan {
  require spacing > 0
  claim covered(result.tasks) <= crew.capacity

  // The crew is never sent to a stretch that's already checked or built.
  claim are_waiting(road, result.tasks)

  var needed = List<Task>()
  for machine in machines {
    invariant are_waiting(road, needed)

    needed.append(intervals(road.strip(machine.lane), machine, crew.lead, spacing))
  }

  needed.sort_with((a, b) => a.due.is_before(b.due))

  var tasks = List<Task>(), overflow = List<Task>(), room: Int = crew.capacity
  for interval in needed {
    invariant room >= 0 and covered(tasks) + room == crew.capacity

    // Joining two intervals that are waiting gives a task that's waiting.
    invariant are_waiting(road, tasks)

    if overflow.is_empty() and interval.span.length() <= room {
      room -= interval.span.length()
      add_joining(edit tasks, interval)
    } else {
      add_joining(edit overflow, interval)
    }
  }

  Plan { tasks, overflow }
}

// The intervals that a machine reaches within the lead and that aren't ready, nearest first.
fn intervals(strip: Strip, machine: Machine, lead: Lead, spacing: Int) -> List<Task> {
  require spacing > 0
  claim every task in result { task.lane == machine.lane and is_waiting(strip, task) }

  var found = List<Task>(), work = 0
  for card in machine.cards_ahead(strip) {
    if card.state.status == :built { continue }
    var rest = card.span
    while not rest.is_empty() and work < lead * machine.pace {
      invariant card.span.covers(rest)
      invariant every task in found { task.lane == machine.lane and is_waiting(strip, task) }

      (span, beyond) = split_at_next_stake(rest, machine, spacing)
      if not card.state.status.is_ready() {
        found.push(Task {
          lane: machine.lane,
          span,
          state: card.state,
          due: Days { work, pace: machine.pace },
        })
      }

      work += span.length()
      rest = beyond
    }
  }

  found
}

// Gives the part of a span that the machine comes to first, and then the rest.
fn split_at_next_stake(span: Span, machine: Machine, spacing: Int) -> (Span, Span) {
  claim span.covers(result.0) and span.covers(result.1)

  next_stake = if machine.heading == :up {
    (span.from / spacing + 1) * spacing
  } else {
    (span.to.ceil_div(spacing) - 1) * spacing
  }

  cut = span.nearest(next_stake)
  (Span.between(machine.near_end(span), cut), Span.between(cut, machine.far_end(span)))
}

// Lengthens the task that this interval carries on from, if there is one.
fn add_joining(edit tasks: List<Task>, interval: Task) {
  claim covered(tasks) == covered(old tasks) + (interval.span.to - interval.span.from)
  claim every road: Road {
    if are_waiting(road, old tasks) and is_waiting(road.strip(interval.lane), interval) {
      are_waiting(road, tasks)
    }
  }

  at = tasks.find_where(task => task.carries_on_to(interval)) else return tasks.push(interval)
  span = tasks[at].span
  tasks[at].span = Span {
    from: min(span.from, interval.span.from),
    to: max(span.to, interval.span.to),
  }
}

fn Task.carries_on_to(self, other: Task) -> Bool {
  @lane == other.lane
    and @state == other.state
    and (@span.to == other.span.from or @span.from == other.span.to)
}

// The road as it will be once these tasks are staked and checked.
pub fn with_tasks_done(road: Road, tasks: [Task]) -> Road {
  var done = road
  for task in tasks {
    done = done
      .after(Edit { lanes: [task.lane], span: task.span, change: :move(:requested, :staked) })
      .after(Edit { lanes: [task.lane], span: task.span, change: :move(:staked, :checked) })
  }

  done
}

// Whether the layer under a task still has some building to be done.
pub fn Task.is_on_unbuilt_layer(self, road: Road) -> Bool {
  beneath = @lane.beneath() else return false
  road.strip(beneath).length_of(:built, @span) < @span.length()
}
