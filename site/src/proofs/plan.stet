// The lemmas behind plan.stet, and the terms that its helpers' claims use.
part of plan

proof fn cut_is_true(
  tasks: [Task],
  part: [Task],
  road: Road,
  machines: [Machine],
  lead: Lead,
  spacing: Int,
) {
  require machines.all_distinct(machine => machine.lane) and is_joined(tasks, part)
  require every task in part {
    any machine in machines {
      is_interval(task, road.strip(machine.lane), machine, lead, spacing)
    }
  }

  require every machine in machines {
    if are_true_of(part, road.strip(machine.lane), machine) {
      are_true_of(tasks, road.strip(machine.lane), machine)
    }
  }

  claim are_true(tasks, road, machines)

  prove every task in tasks {
    any machine in machines { machine.lane == task.lane }
  }
}

spec fn is_cut(plan: Plan, needed: [Task], fit: Int) -> Bool {
  0 <= fit <= needed.size
    and is_joined(plan.tasks, needed[..fit])
    and is_joined(plan.overflow, needed[fit..])
}

proof fn cut_is_in_order(plan: Plan, needed: [Task], fit: Int, lead: Lead) {
  require is_cut(plan, needed, fit) and are_soonest_first(needed) and are_apart(needed)
  require every task in needed {
    task.span.from < task.span.to and task.due.work < lead * task.due.pace
  }

  claim is_in_order(plan, lead)

  prove every task in plan.tasks {
    every other in needed[fit..] { is_apart(task, other) }
  } by {
    stays_apart(plan.tasks, needed[..fit], other)
  }

  prove every task in plan.tasks {
    every other in plan.overflow { is_apart(other, task) }
  } by {
    stays_apart(plan.overflow, needed[fit..], task)
  }
}

proof fn cut_is_fair(
  plan: Plan,
  needed: [Task],
  fit: Int,
  strip: Strip,
  machine: Machine,
  end: Station,
  lead: Lead,
  spacing: Int,
) {
  require is_cut(plan, needed, fit)
    and are_soonest_first(needed)
    and lists_the_lead(needed, strip, machine, end, lead)
  require every task in needed { task.due.work < lead * task.due.pace }
  require every task in needed {
    task.lane != machine.lane
      or (is_interval(task, strip, machine, lead, spacing)
        and machine.way_to(end).covers(task.span))
  }

  claim is_fair_to(plan, strip, machine, end, lead, spacing)

  spec cutoff = cutoff_of(plan, lead)
  prove cutoff.work <= lead * cutoff.pace
  prove every task in needed[..fit] { not is_sooner(cutoff, task.due) }
  prove every task in needed[fit..] { not is_sooner(task.due, cutoff) }
  prove lists_all_before(needed[..fit], strip, machine, end, cutoff)
  prove lists_none_after(needed[..fit], strip, machine, cutoff, spacing)
  prove lists_none_after(needed[fit..], strip, machine, Days { work: lead, pace: 1 }, spacing)
  prove every foot in strip.span.from..strip.span.to {
    if lists(needed, machine.lane, foot) { lists(plan.tasks + plan.overflow, machine.lane, foot) }
  } by {
    prove lists(needed[..fit], machine.lane, foot) or lists(needed[fit..], machine.lane, foot)
  }
}

spec fn is_interval(task: Task, strip: Strip, machine: Machine, lead: Lead, spacing: Int) -> Bool {
  is_true(task, strip, machine)
    and task.span.to - task.span.from <= spacing
    and task.due.work < lead * machine.pace
    and every foot in task.span.from..task.span.to {
      task.due.work <= work_before(strip, machine, foot) < task.due.work + spacing
    }
}

spec fn lists_the_lead(
  tasks: [Task],
  strip: Strip,
  machine: Machine,
  end: Station,
  lead: Lead,
) -> Bool {
  every foot in strip.span.from..strip.span.to {
    if is_in_the_way(strip, machine, foot)
        and machine.way_to(end).has(foot)
        and work_before(strip, machine, foot) < lead * machine.pace {
      lists(tasks, machine.lane, foot)
    }
  }
}

spec fn lists_to_ground_end(tasks: [Task], road: Road, machine: Machine, lead: Lead) -> Bool {
  every end: Station {
    if is_ground_end(end, road, machine) {
      lists_the_lead(tasks, road.strip(machine.lane), machine, end, lead) and every task in tasks {
        task.lane != machine.lane or machine.way_to(end).covers(task.span)
      }
    }
  }
}

// `found` has all that it should between the machine and a station, and nothing past that. `work`
// stops counting at the lead.
spec fn is_done_to(
  station: Int,
  found: [Task],
  work: Int,
  strip: Strip,
  machine: Machine,
  lead: Lead,
) -> Bool {
  (from, to) = (min(machine.position, station), max(machine.position, station))
  machine.faces(station)
    and (work == machine.unbuilt_to(strip, station)
      or lead * machine.pace <= work <= machine.unbuilt_to(strip, station))
    and (every task in found { from <= task.span.from and task.span.to <= to })
    and every foot in from..to {
      if is_in_the_way(strip, machine, foot)
          and work_before(strip, machine, foot) < lead * machine.pace {
        lists(found, machine.lane, foot)
      }
    }
}

proof fn work_across_feet(machine: Machine, strip: Strip, card: Card) {
  spec near = machine.near_end(card.span)

  require strip.agrees_with(card) and machine.faces(near)

  claim if card.state.status == :built {
    machine.unbuilt_to(strip, machine.far_end(card.span)) == machine.unbuilt_to(strip, near)
  }

  claim every foot in card.span.from..card.span.to {
    offset = if machine.heading == :up { foot - near } else { near - foot - 1 }
    if card.state.status != :built {
      work_before(strip, machine, foot) == machine.unbuilt_to(strip, near) + offset
    }
  } by {
    work_across(machine, strip, card, if machine.heading == :up { foot } else { foot + 1 })
  }
}

spec fn is_joined(tasks: [Task], needed: [Task]) -> Bool {
  covered(tasks) == covered(needed)
    and are_soonest_first(tasks)
    and are_apart(tasks)
    and tasks.first()?.due == needed.first()?.due
    and (every task in tasks {
      task.span.from < task.span.to
        and any interval in needed { interval.lane == task.lane and interval.due == task.due }
    })
    and every lane: Lane {
      every foot: Int { lists(tasks, lane, foot) == lists(needed, lane, foot) }
    }
}

spec fn are_true_of(tasks: [Task], strip: Strip, machine: Machine) -> Bool {
  every task in tasks { task.lane != machine.lane or is_true(task, strip, machine) }
}

// Two stretches that overlap share the later of their first feet.
proof fn stays_apart(tasks: [Task], needed: [Task], other: Task) {
  require is_joined(tasks, needed) and other.span.from < other.span.to
  require every interval in needed { is_apart(interval, other) }
  claim every task in tasks { is_apart(task, other) } by {
    spec foot = max(task.span.from, other.span.from)
    prove is_apart(task, other) or lists(tasks, task.lane, foot)
  }
}

// The tasks are as they were, but for this one, which is now a check or else has gone.
spec fn are_ticked(now: [Task], was: [Task], task: Task) -> Bool {
  is_staking = task.state.status == :requested
  staked = Task { ..task, state: State { status: :staked, revision: task.state.revision } }
  covered(now) <= covered(was)
    and are_soonest_first(now)
    and are_apart(now)
    and (every it in now {
      it.span.from < it.span.to
        and any source in was { source.lane == it.lane and source.due == it.due }
    })
    and (every lane: Lane {
      every foot: Int {
        lists(now, lane, foot)
          == (lists(was, lane, foot)
            and (is_staking or lane != task.lane or not task.span.has(foot)))
      }
    })
    and every strip: Strip {
      every machine: Machine {
        if (every it in was {
          it == task or it.lane != machine.lane or is_true(it, strip, machine)
        }) and (not is_staking or task.lane != machine.lane or is_true(staked, strip, machine)) {
          are_true_of(now, strip, machine)
        }
      }
    }
}

spec fn is_rest_of(rest: Plan, plan: Plan, task: Task) -> Bool {
  identical(rest.overflow, plan.overflow) and are_ticked(rest.tasks, plan.tasks, task)
}

// `now` is the road once the task is ticked, which builds nothing and alters no other foot.
spec fn has_ticked(now: Road, was: Road, task: Task) -> Bool {
  now.span == was.span and every lane: Lane {
    every foot: Int {
      is_built(now, lane, foot) == is_built(was, lane, foot)
        and if lane == task.lane and task.span.has(foot) {
          now.at(lane, foot) == State { status: task.next_status(), revision: task.state.revision }
        } else {
          now.at(lane, foot) == was.at(lane, foot)
        }
    }
  }
}

// The crew builds nothing, so the time to any station is the same before and after.
proof fn times_stay(was: Strip, now: Strip, machine: Machine) {
  require every foot: Int {
    (was.at(foot)?.status == :built) == (now.at(foot)?.status == :built)
  }

  claim every station: Station {
    machine.unbuilt_to(now, station) == machine.unbuilt_to(was, station)
  }
}

proof fn rest_is_in_order(rest: Plan, plan: Plan, task: Task, lead: Lead) {
  require is_rest_of(rest, plan, task) and is_in_order(plan, lead)
  require every other in plan.overflow { other.span.from < other.span.to }
  claim is_in_order(rest, lead)

  prove every it in rest.tasks {
    every other in rest.overflow { is_apart(it, other) }
  } by {
    spec foot = max(it.span.from, other.span.from)
    prove is_apart(it, other) or lists(rest.tasks, it.lane, foot)
  }
}

proof fn rest_is_true_of(
  rest: Plan,
  plan: Plan,
  task: Task,
  was: Road,
  now: Road,
  machine: Machine,
) {
  spec (before, after) = (was.strip(machine.lane), now.strip(machine.lane))

  require is_rest_of(rest, plan, task) and has_ticked(now, was, task) and plan.tasks.has(task)
  require every it in plan.tasks { it == task or is_apart(it, task) }
  require every it in plan.overflow { is_apart(task, it) }
  require are_true_of(plan.tasks, before, machine) and are_true_of(plan.overflow, before, machine)

  claim are_true_of(rest.tasks, after, machine) and are_true_of(rest.overflow, after, machine)

  times_stay(before, after, machine)
  prove every it in plan.tasks {
    it == task or it.lane != machine.lane or is_true(it, after, machine)
  }

  staked = Task { ..task, state: State { status: :staked, revision: task.state.revision } }
  prove task.state.status != :requested
    or task.lane != machine.lane
    or is_true(staked, after, machine)
}

proof fn rest_is_fair(
  rest: Plan,
  plan: Plan,
  task: Task,
  was: Road,
  now: Road,
  machine: Machine,
  end: Station,
  lead: Lead,
  spacing: Int,
) {
  spec (before, after) = (was.strip(machine.lane), now.strip(machine.lane))

  require is_rest_of(rest, plan, task) and has_ticked(now, was, task)
  require every foot in task.span.from..task.span.to { was.at(task.lane, foot) == task.state }
  require task.state.status is :requested | :staked
  require is_fair_to(plan, before, machine, end, lead, spacing)

  claim is_fair_to(rest, after, machine, end, lead, spacing)

  times_stay(before, after, machine)
  prove after.span == before.span
  prove every foot in before.span.from..before.span.to {
    work_before(after, machine, foot) == work_before(before, machine, foot)
  }

  prove every foot: Int {
    if is_in_the_way(after, machine, foot) {
      is_in_the_way(before, machine, foot)
        and lists(rest.tasks, machine.lane, foot) == lists(plan.tasks, machine.lane, foot)
    }
  }

  prove every foot: Int {
    lists(rest.tasks + rest.overflow, machine.lane, foot)
      == (lists(rest.tasks, machine.lane, foot) or lists(rest.overflow, machine.lane, foot))
  }

  prove every foot: Int {
    lists(plan.tasks + plan.overflow, machine.lane, foot)
      == (lists(plan.tasks, machine.lane, foot) or lists(plan.overflow, machine.lane, foot))
  }

  prove lists_all_before(rest.tasks, after, machine, end, cutoff_of(plan, lead))
}

pub proof fn ticking_keeps_the_list_true(
  rest: Plan,
  plan: Plan,
  task: Task,
  was: Road,
  now: Road,
  machines: [Machine],
  crew: Crew,
  spacing: Int,
) {
  require is_true_plan(plan, was, machines, crew, spacing) and plan.tasks.has(task)
  require machines.all_distinct(machine => machine.lane)
  require is_rest_of(rest, plan, task) and has_ticked(now, was, task)
  claim is_true_plan(rest, now, machines, crew, spacing)

  // What's left is just the listed feet that still aren't checked.
  claim every lane: Lane {
    every foot: Int {
      lists(rest.tasks, lane, foot)
        == (lists(plan.tasks, lane, foot) and now.at(lane, foot)?.status != :checked)
    }
  }

  rest_is_in_order(rest, plan, task, crew.lead)
  prove every machine in machines {
    are_true_of(rest.tasks, now.strip(machine.lane), machine)
      and are_true_of(rest.overflow, now.strip(machine.lane), machine)
  } by {
    rest_is_true_of(rest, plan, task, was, now, machine)
  }

  prove are_true(rest.overflow, now, machines)
  prove every machine in machines {
    every end: Station {
      if is_ground_end(end, now, machine) {
        is_fair_to(rest, now.strip(machine.lane), machine, end, crew.lead, spacing)
      }
    }
  } by {
    if is_ground_end(end, now, machine) {
      prove is_ground_end(end, was, machine)
      rest_is_fair(rest, plan, task, was, now, machine, end, crew.lead, spacing)
    }
  }
}
