// Tomorrow's staking. The road ahead of each machine is cut into the intervals between stakes, and
// the crew takes those in the order that the machines will reach them, until its day is full. So
// one long card can't use up the day while another machine stands waiting. A machine's
// intervals end where its ground does.
import json { Json }
import ./card { Card, State, Status }
import ./days { Days, is_sooner }
import ./ground { ground_end, is_built, is_ground_end }
import ./lane { Lane }
import ./machine { Machine, work_across, work_before, work_grows }
import ./plan_rules {
  are_apart, are_soonest_first, are_true, covered, cutoff_of, is_apart, is_done, is_fair_to,
  is_in_order, is_in_the_way, is_true, is_true_and_full_plan, is_true_plan, lists, lists_all_before,
  lists_none_after,
}
import ./road { Edit, LaneCard, Road }
import ./span { Span, Station, last_station }
import ./strip { Strip }

part proofs/plan

// The least is one interval between stakes, so that there's always room for something.
pub type Capacity = Int where 50 <= it <= last_station, "Enter 50 or more."
pub type Lead = Int where 1 <= it <= 10, "Enter from 1 to 10 days."

// The crew can stake and check `capacity` in a day, and tries to stay `lead` days ahead.
pub data Crew { capacity: Capacity = 2500, lead: Lead = 3 }
pub Crew is Json

// A stretch to stake or to check. `due` is when the lane's machine reaches it.
pub data Task { lane: Lane, span: Span, state: State, due: Days }

pub fn Task.stretch(self) -> LaneCard {
  LaneCard { lane: @lane, card: Card { span: @span, state: @state } }
}

pub fn Task.next_status(self) -> Status {
  if @state.status == :requested { :staked } else { :checked }
}

// The change to the cards when the task is ticked.
pub fn Task.tick(self) -> Edit {
  Edit { lanes: [@lane], span: @span, change: :move(@state.status, @next_status()) }
}

// `overflow` is what's needed within the lead, but doesn't fit in the day.
pub data Plan { tasks: List<Task>, overflow: List<Task> }

// What's left once a task is ticked. One that's been staked still has to be checked.
pub fn Plan.after_tick(self, task: Task) -> Plan {
  proved require @tasks.has(task) and are_soonest_first(@tasks) and are_apart(@tasks)
  proved require every it in @tasks { it.span.from < it.span.to }
  claim is_rest_of(result, self, task)

  at = @tasks.find(task) else panic("it's one of the tasks")
  var tasks = copy @tasks
  if task.next_status() == :staked {
    tasks[at].state = State { status: :staked, revision: task.state.revision }
  } else {
    _ = tasks.remove(at)
  }

  prove are_ticked(tasks, @tasks, task)

  Plan { ..self, tasks: joined(tasks) }
}

pub fn total_length(tasks: [Task]) -> Int {
  claim result == covered(tasks)

  tasks.sum(task => task.span.length())
}

pub fn plan(road: Road, machines: [Machine], crew: Crew, spacing: Int) -> Plan {
  require spacing > 0
  proved require machines.all_distinct(machine => machine.lane)
  proved require every machine in machines { road.span.reaches(machine.position) }
  claim is_true_and_full_plan(result, road, machines, crew, spacing)

  needed = soonest_first(road, machines, crew.lead, spacing)
  fit = count_fitting(needed, crew.capacity)
  made = Plan { tasks: joined(needed[..fit]), overflow: joined(needed[fit..]) }
  proof cut_is_true(made.tasks, needed[..fit], road, machines, crew.lead, spacing)
  proof cut_is_true(made.overflow, needed[fit..], road, machines, crew.lead, spacing)
  proof cut_is_in_order(made, needed, fit, crew.lead)
  prove every machine in machines {
    every end: Station {
      if is_ground_end(end, road, machine) {
        is_fair_to(made, road.strip(machine.lane), machine, end, crew.lead, spacing)
      }
    }
  } by {
    if is_ground_end(end, road, machine) {
      cut_is_fair(made, needed, fit, road.strip(machine.lane), machine, end, crew.lead, spacing)
    }
  }

  made
}

// Every machine's intervals, in the order that they'll be reached.
fn soonest_first(road: Road, machines: [Machine], lead: Lead, spacing: Int) -> List<Task> {
  require spacing > 0
  proved require machines.all_distinct(machine => machine.lane)
  proved require every machine in machines { road.span.reaches(machine.position) }
  claim are_soonest_first(result) and are_apart(result)
  claim every task in result {
    any machine in machines {
      is_interval(task, road.strip(machine.lane), machine, lead, spacing)
    }
  }

  claim every machine in machines { lists_to_ground_end(result, road, machine, lead) }

  var needed = List<Task>()
  for at, machine in machines {
    invariant are_apart(needed)
    invariant every task in needed {
      any done in machines[..at] {
        is_interval(task, road.strip(done.lane), done, lead, spacing)
      }
    }

    invariant every done in machines[..at] { lists_to_ground_end(needed, road, done, lead) }

    needed.append(
      intervals(road.strip(machine.lane), machine, ground_end(road, machine), lead, spacing)
    )
  }

  needed.sort_with((a, b) => a.due.is_before(b.due))
  needed
}

// Where the staking that a machine needs within the lead ends, whether or not that has ground.
pub fn lead_end(strip: Strip, machine: Machine, lead: Lead, spacing: Int) -> Station {
  require spacing > 0 and strip.span.reaches(machine.position)
  claim machine.faces(result)
  claim every foot: Int {
    if is_in_the_way(strip, machine, foot) {
      work = work_before(strip, machine, foot)
      if machine.way_to(result).has(foot) {
        work < lead * machine.pace + spacing
      } else {
        work >= lead * machine.pace
      }
    }
  }

  needed = intervals(strip, machine, machine.far_end(strip.span), lead, spacing)
  end = machine.far_end(needed.last()?.span else return machine.position)
  prove every foot in machine.way_to(end).from..machine.way_to(end).to {
    work_before(strip, machine, foot) <= machine.unbuilt_to(strip, end)
  } by {
    work_grows(machine, strip, if machine.heading == :up { foot } else { foot + 1 }, end)
  }

  end
}

// The intervals short of `end` that a machine reaches within the lead and that aren't ready,
// nearest first.
fn intervals(strip: Strip, machine: Machine, end: Station, lead: Lead, spacing: Int) -> List<Task> {
  require spacing > 0 and strip.span.reaches(machine.position)
  proved require strip.span.reaches(end) and machine.faces(end)
  claim every task in result {
    is_interval(task, strip, machine, lead, spacing) and machine.way_to(end).covers(task.span)
  }

  claim are_apart(result) and lists_the_lead(result, strip, machine, end, lead)
  claim if result.last() is some(last) {
    every task in result { machine.way_to(machine.far_end(last.span)).covers(task.span) }
  }

  var found = List<Task>(), work = 0
  ahead = machine.cards_to(strip, end)
  for at, card in ahead {
    invariant is_done_to(machine.end_of(ahead, at), found, work, strip, machine, lead)

    proof work_across_feet(machine, strip, card)
    if card.state.status == :built { continue }
    var rest = card.span
    while not rest.is_empty() and work < lead * machine.pace {
      invariant card.span.covers(rest) and machine.far_end(rest) == machine.far_end(card.span)
      invariant is_done_to(machine.near_end(rest), found, work, strip, machine, lead)

      (span, beyond) = split_at_next_stake(rest, machine, spacing)
      proof work_across(machine, strip, card, span.from)
      proof work_across(machine, strip, card, span.to)
      if not card.state.status.is_ready() {
        found.push(Task {
          lane: machine.lane,
          span,
          state: card.state,
          due: Days { work, pace: machine.pace },
        })

        prove is_interval(found[found.size - 1], strip, machine, lead, spacing)
      }

      work += span.length()
      rest = beyond
    }

    proof work_across(machine, strip, card, machine.near_end(rest))
    proof work_across(machine, strip, card, machine.far_end(rest))
    prove is_done_to(machine.far_end(card.span), found, work, strip, machine, lead)
  }

  found
}

// Gives the part of a span that the machine comes to first, and then the rest.
fn split_at_next_stake(span: Span, machine: Machine, spacing: Int) -> (Span, Span) {
  proved require spacing > 0 and not span.is_empty()
  claim span.covers(result.0) and span.covers(result.1) and 0 < result.0.length() <= spacing
  claim machine.near_end(result.0) == machine.near_end(span)
    and machine.far_end(result.0) == machine.near_end(result.1)
    and machine.far_end(result.1) == machine.far_end(span)

  next_stake = if machine.heading == :up {
    (span.from / spacing + 1) * spacing
  } else {
    (span.to.ceil_div(spacing) - 1) * spacing
  }

  cut = span.nearest(next_stake)
  (Span.between(machine.near_end(span), cut), Span.between(cut, machine.far_end(span)))
}

// How many of the first intervals fit in a day.
fn count_fitting(needed: [Task], capacity: Capacity) -> Int {
  claim 0 <= result <= needed.size and covered(needed[..result]) <= capacity
  claim result == needed.size or covered(needed[..result]) + needed[result].span.length() > capacity

  var room: Int = capacity
  for at, interval in needed {
    if interval.span.length() > room { return at }
    room -= interval.span.length()
  }

  needed.size
}

// Makes one task of intervals that carry on from each other.
fn joined(needed: [Task]) -> List<Task> {
  proved require are_soonest_first(needed) and are_apart(needed)
  proved require every interval in needed { interval.span.from < interval.span.to }
  claim is_joined(result, needed)
  claim every strip: Strip {
    every machine: Machine {
      if are_true_of(needed, strip, machine) { are_true_of(result, strip, machine) }
    }
  }

  var tasks = List<Task>()
  for at, interval in needed {
    // The tasks so far cover just the intervals so far.
    invariant is_joined(tasks, needed[..at])

    proof stays_apart(tasks, needed[..at], interval)
    add_joining(edit tasks, interval)
  }

  tasks
}

// Lengthens the task that this interval carries on from, if there is one.
fn add_joining(edit tasks: List<Task>, interval: Task) {
  proved require are_soonest_first(tasks)
    and are_apart(tasks)
    and interval.span.from < interval.span.to
  proved require every task in tasks {
    task.span.from < task.span.to
      and is_apart(task, interval)
      and not is_sooner(interval.due, task.due)
  }

  claim covered(tasks) == covered(old tasks) + (interval.span.to - interval.span.from)
  claim are_soonest_first(tasks) and are_apart(tasks)
  claim tasks.size >= max(old tasks.size, 1) and every i, task in tasks {
    source = (old tasks).get(i) else interval
    task.span.from < task.span.to and task.lane == source.lane and task.due == source.due
  }

  claim every lane: Lane {
    every foot: Int {
      lists(tasks, lane, foot)
        == (lists(old tasks, lane, foot) or (lane == interval.lane and interval.span.has(foot)))
    }
  }

  claim every strip: Strip {
    every machine: Machine {
      if are_true_of(old tasks, strip, machine)
          and (interval.lane != machine.lane or is_true(interval, strip, machine)) {
        are_true_of(tasks, strip, machine)
      }
    }
  }

  at = tasks.find_where(task => task.carries_on_to(interval)) else return tasks.push(interval)
  span = tasks[at].span
  tasks[at].span = Span {
    from: min(span.from, interval.span.from),
    to: max(span.to, interval.span.to),
  }
}

fn Task.carries_on_to(self, other: Task) -> Bool {
  @lane == other.lane
    and @state == other.state
    and (@span.to == other.span.from or @span.from == other.span.to)
}

// The road as it will be once these tasks are staked and checked.
pub fn with_tasks_done(road: Road, tasks: [Task]) -> Road {
  claim is_done(result, road, tasks)

  var done = road
  for at, task in tasks {
    invariant is_done(done, road, tasks[..at])

    done = done
      .after(Edit { lanes: [task.lane], span: task.span, change: :move(:requested, :staked) })
      .after(Edit { lanes: [task.lane], span: task.span, change: :move(:staked, :checked) })
  }

  done
}
