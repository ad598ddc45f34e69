// What tomorrow's list promises, stated for each foot of road. None of this runs.
import ./card { State }
import ./days { Days, is_sooner }
import ./forecast { Forecast, is_right_by_stakes }
import ./ground { is_ground_end }
import ./lane { Lane }
import ./machine { Machine, work_before }
import ./plan { Crew, Lead, Plan, Task }
import ./road { Road }
import ./span { Station }
import ./strip { Strip, feet_add_up }

// What a new list promises. It also leaves nothing over while there's room for another interval.
pub spec fn is_true_and_full_plan(
  plan: Plan,
  road: Road,
  machines: [Machine],
  crew: Crew,
  spacing: Int,
) -> Bool {
  is_true_plan(plan, road, machines, crew, spacing)
    and (plan.overflow.is_empty() or covered(plan.tasks) > crew.capacity - spacing)
}

// What a list promises even when it's partly ticked off.
pub spec fn is_true_plan(
  plan: Plan,
  road: Road,
  machines: [Machine],
  crew: Crew,
  spacing: Int,
) -> Bool {
  covered(plan.tasks) <= crew.capacity
    and are_true(plan.tasks, road, machines)
    and are_true(plan.overflow, road, machines)
    and is_in_order(plan, crew.lead)
    and every machine in machines {
      every end: Station {
        if is_ground_end(end, road, machine) {
          is_fair_to(plan, road.strip(machine.lane), machine, end, crew.lead, spacing)
        }
      }
    }
}

// The time that the tasks keep the machines in stakes until. That's when the first work that didn't
// fit is needed, or else the end of the lead. A machine may still stall sooner for the layer below,
// so the page's closing sentence uses `stall_after`.
pub spec fn cutoff_of(plan: Plan, lead: Lead) -> Days {
  plan.overflow.first()?.due else Days { work: lead, pace: 1 }
}

// The soonest comes first, and no foot is named twice.
pub spec fn is_in_order(plan: Plan, lead: Lead) -> Bool {
  opaque
  are_soonest_first(plan.tasks)
    and are_soonest_first(plan.overflow)
    and (every task in plan.tasks { not is_sooner(cutoff_of(plan, lead), task.due) })
    and (every task in plan.overflow { task.due.work < lead * task.due.pace })
    and are_apart(plan.tasks)
    and are_apart(plan.overflow)
    and every task in plan.tasks {
      every other in plan.overflow { is_apart(task, other) }
    }
}

// The list has all that a machine needs before the cutoff, and nothing that could wait. With what
// didn't fit, the same goes for the whole lead. Both stop at `end`, where the machine's ground
// does.
pub spec fn is_fair_to(
  plan: Plan,
  strip: Strip,
  machine: Machine,
  end: Station,
  lead: Lead,
  spacing: Int,
) -> Bool {
  opaque
  whole_lead = Days { work: lead, pace: 1 }
  lists_all_before(plan.tasks, strip, machine, end, cutoff_of(plan, lead))
    and lists_none_after(plan.tasks, strip, machine, cutoff_of(plan, lead), spacing)
    and lists_all_before(plan.tasks + plan.overflow, strip, machine, end, whole_lead)
    and lists_none_after(plan.overflow, strip, machine, whole_lead, spacing)
    and lists_none_beyond(plan.tasks, machine, end)
    and lists_none_beyond(plan.overflow, machine, end)
}

pub spec fn covered(tasks: [Task]) -> Int { tasks.sum(task => task.span.to - task.span.from) }

pub spec fn are_true(tasks: [Task], road: Road, machines: [Machine]) -> Bool {
  every task in tasks {
    any machine in machines { is_true(task, road.strip(machine.lane), machine) }
  }
}

// The stretch is waiting, is ahead of the machine, and has its true status, revision and time.
pub spec fn is_true(task: Task, strip: Strip, machine: Machine) -> Bool {
  Task { lane, span, state, due } = task
  lane == machine.lane
    and span.from < span.to
    and state.status is :requested | :staked
    and (every foot in span.from..span.to { strip.at(foot) == state })
    and machine.faces(machine.near_end(span))
    and due.pace == machine.pace
    and due.work == machine.unbuilt_to(strip, machine.near_end(span))
    and due.work + (span.to - span.from) == machine.unbuilt_to(strip, machine.far_end(span))
}

pub spec fn are_soonest_first(tasks: [Task]) -> Bool {
  every j in 0..tasks.size {
    every i in 0..j { not is_sooner(tasks[j].due, tasks[i].due) }
  }
}

pub spec fn is_apart(a: Task, b: Task) -> Bool {
  a.lane != b.lane or a.span.to <= b.span.from or b.span.to <= a.span.from
}

pub spec fn are_apart(tasks: [Task]) -> Bool {
  every j in 0..tasks.size {
    every i in 0..j { is_apart(tasks[i], tasks[j]) }
  }
}

pub spec fn lists(tasks: [Task], lane: Lane, foot: Int) -> Bool {
  any task in tasks { task.lane == lane and task.span.from <= foot < task.span.to }
}

// Whether a foot is ahead of the machine, and would stall it.
pub spec fn is_in_the_way(strip: Strip, machine: Machine, foot: Int) -> Bool {
  strip.at(foot)?.status is some(:requested | :staked)
    and if machine.heading == :up { foot >= machine.position } else { foot < machine.position }
}

pub spec fn lists_none_beyond(tasks: [Task], machine: Machine, end: Station) -> Bool {
  every foot: Int {
    if lists(tasks, machine.lane, foot) { machine.way_to(end).has(foot) }
  }
}

// Every foot short of `end` that would stall the machine before this time is listed.
pub spec fn lists_all_before(
  tasks: [Task],
  strip: Strip,
  machine: Machine,
  end: Station,
  time: Days,
) -> Bool {
  every foot in strip.span.from..strip.span.to {
    if is_in_the_way(strip, machine, foot)
        and machine.way_to(end).has(foot)
        and work_before(strip, machine, foot) * time.pace < time.work * machine.pace {
      lists(tasks, machine.lane, foot)
    }
  }
}

// Every foot that's listed is less than one interval beyond where the machine is at this time.
pub spec fn lists_none_after(
  tasks: [Task],
  strip: Strip,
  machine: Machine,
  time: Days,
  spacing: Int,
) -> Bool {
  every foot in strip.span.from..strip.span.to {
    if lists(tasks, machine.lane, foot) {
      (work_before(strip, machine, foot) - spacing) * time.pace < time.work * machine.pace
    }
  }
}

// Each listed foot that isn't built is now checked, at the same revision, and the rest are the
// same.
pub spec fn is_done(done: Road, road: Road, tasks: [Task]) -> Bool {
  done.span == road.span and every lane: Lane {
    every foot: Int {
      if road.at(lane, foot) is some(state)
          and state.status != :built
          and lists(tasks, lane, foot) {
        done.at(lane, foot) == State { status: :checked, revision: state.revision }
      } else {
        done.at(lane, foot) == road.at(lane, foot)
      }
    }
  }
}

spec fn is_short_of(forecast: Forecast, end: Station) -> Bool {
  if forecast.machine.heading == :up { forecast.end < end } else { forecast.end > end }
}

// The harm that the list is there to prevent. Once the crew has done it, no machine runs out of
// stakes before the cutoff, short of where its ground ends now. The first work that didn't fit ends
// its machine's stakes at just its own time.
pub proof fn doing_the_list_keeps_machines_going(
  plan: Plan,
  road: Road,
  machines: [Machine],
  crew: Crew,
  spacing: Int,
  done: Road,
  after: Forecast,
  end: Station,
) {
  require is_true_plan(plan, road, machines, crew, spacing) and is_done(done, road, plan.tasks)
  require machines.all_distinct(it => it.lane) and machines.has(after.machine)
  require is_right_by_stakes(after, done.strip(after.machine.lane))
  require is_ground_end(end, road, after.machine)
  claim if is_short_of(after, end) { not is_sooner(after.runway, cutoff_of(plan, crew.lead)) }

  claim if plan.overflow.first() is some(first) and first.lane == after.machine.lane {
    after.stall is not none and after.runway == first.due
  }

  machine = after.machine
  (was, now) = (road.strip(machine.lane), done.strip(machine.lane))
  way = machine.way_to(after.end)

  // The crew builds nothing, so the time to any station is the same before and after.
  count_same(
    range_list(way.from, way.to),
    foot => was.at(foot)?.status == :built,
    foot => now.at(foot)?.status == :built,
  )
  prove after.runway.work == machine.unbuilt_to(was, after.end)
  prove lists_all_before(plan.tasks, was, machine, end, cutoff_of(plan, crew.lead))
  next_foot = if machine.heading == :up { after.end } else { after.end - 1 }
  prove if after.stall is not none {
    done.at(machine.lane, next_foot)?.status is some(:requested | :staked)
      and is_in_the_way(was, machine, next_foot)
      and not lists(plan.tasks, machine.lane, next_foot)
  }

  if plan.overflow.first() is some(first) and first.lane == machine.lane {
    prove is_true(first, was, machine)
    near = machine.near_end(first.span)
    first_foot = if machine.heading == :up { near } else { near - 1 }
    prove is_in_order(plan, crew.lead)
    prove not lists(plan.tasks, machine.lane, first_foot)
    prove done.at(machine.lane, first_foot) == first.state
    prove lists(plan.overflow, machine.lane, first_foot)
    prove lists_none_beyond(plan.overflow, machine, end)
    if machine.heading == :up {
      feet_add_up(was, :built, machine.position, after.end, near)
    } else {
      feet_add_up(was, :built, near, after.end, machine.position)
    }
  }
}
