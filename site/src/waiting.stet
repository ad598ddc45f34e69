// The staking that isn't part of the crew's day. No machine turns back for what's behind it, and
// what's beyond a machine's ground has to wait for the layer below.
import ./card { Card }
import ./days { Days }
import ./ground { ground_end, has_ground, is_ground_end }
import ./job { Job }
import ./lane { Lane }
import ./machine { Machine, work_before }
import ./plan { Plan, lead_end }
import ./plan_rules {
  is_fair_to, is_in_order, is_in_the_way, is_true_plan, lists, lists_all_before,
}
import ./road { LaneCard, Road }
import ./span { Span, Station }

const nowhere = Span { from: 0, to: 0 }

// Each requested or staked card, or part of one, that's behind its lane's machine.
pub fn waiting_behind(job: Job) -> List<LaneCard> {
  claim never panics
  claim are_true_lines(result, job.road)

  // Every foot that's waiting is named, and no other is.
  claim every lane: Lane {
    every foot: Int { names(result, lane, foot) == is_waiting(job, lane, foot) }
  }

  lines_within(job.road, Lane.all.map(lane => road_behind_machine(job, lane)))
}

fn road_behind_machine(job: Job, lane: Lane) -> Span {
  machine = job.machine_in(lane) else return nowhere
  machine.way_to(machine.near_end(job.road.span))
}

// The rest of what each machine needs within the lead, from the first gap in its ground.
pub fn waiting_on_ground(job: Job) -> List<LaneCard> {
  claim never panics
  claim are_true_lines(result, job.road) and are_rest_of_lead(result, job)

  lines_within(job.road, Lane.all.map(lane => lead_beyond_ground(job, lane)))
}

// The lines have each foot beyond a machine's ground that it needs within the lead. They have
// nothing else, to within one interval between stakes.
spec fn are_rest_of_lead(lines: [LaneCard], job: Job) -> Bool {
  (every it in lines { job.machine_in(it.lane) is not none }) and every machine in job.machines {
    every end: Station {
      if is_ground_end(end, job.road, machine) { has_rest_of_lead(lines, job, machine, end) }
    }
  }
}

spec fn has_rest_of_lead(lines: [LaneCard], job: Job, machine: Machine, end: Station) -> Bool {
  (strip, lead) = (job.road.strip(machine.lane), job.crew.lead * machine.pace)
  every foot: Station {
    is_named = names(lines, machine.lane, foot)
    if is_in_the_way(strip, machine, foot) and not machine.way_to(end).has(foot) {
      work = work_before(strip, machine, foot)
      if is_named { work < lead + job.units.spacing } else { work >= lead }
    } else {
      not is_named
    }
  }
}

// The crew hears just once of each foot that it's needed for, and is never sent where there's no
// ground.
pub proof fn each_foot_is_named_once(
  job: Job,
  plan: Plan,
  lines: [LaneCard],
  machine: Machine,
  end: Station,
  foot: Station,
) {
  spec (lane, strip) = (machine.lane, job.road.strip(machine.lane))

  require is_true_plan(plan, job.road, job.machines, job.crew, job.units.spacing)
  require are_rest_of_lead(lines, job) and job.machines.has(machine)
  require is_ground_end(end, job.road, machine)

  claim if is_in_the_way(strip, machine, foot)
      and work_before(strip, machine, foot) < job.crew.lead * machine.pace {
    Int(lists(plan.tasks, lane, foot))
        + Int(lists(plan.overflow, lane, foot))
        + Int(names(lines, lane, foot))
      == 1
  }

  claim if lists(plan.tasks, lane, foot) or lists(plan.overflow, lane, foot) {
    has_ground(job.road, lane, foot)
  }

  prove is_in_order(plan, job.crew.lead)
  prove is_fair_to(plan, strip, machine, end, job.crew.lead, job.units.spacing)
  prove lists(plan.tasks + plan.overflow, lane, foot)
    == (lists(plan.tasks, lane, foot) or lists(plan.overflow, lane, foot))
  prove not (lists(plan.tasks, lane, foot) and lists(plan.overflow, lane, foot))
  prove lists_all_before(plan.tasks + plan.overflow, strip, machine, end, Days {
    work: job.crew.lead,
    pace: 1,
  })

  prove if lists(plan.tasks, lane, foot) or lists(plan.overflow, lane, foot) {
    machine.way_to(end).has(foot) and needs_crew(job.road, lane, foot)
  }
}

fn lead_beyond_ground(job: Job, lane: Lane) -> Span {
  machine = job.machine_in(lane) else return nowhere
  needed = machine.way_to(lead_end(job.road.strip(lane), machine, job.crew.lead, job.units.spacing))
  needed.within(Span.between(ground_end(job.road, machine), machine.far_end(job.road.span)))
}

// The cards that aren't ready, cut down to a span for each lane.
fn lines_within(road: Road, spans: [Span]) -> List<LaneCard> {
  proved require spans.size == Lane.all.size
  claim are_true_lines(result, road)
  claim every lane: Lane {
    every foot: Int {
      names(result, lane, foot) == (spans[Int(lane)].has(foot) and needs_crew(road, lane, foot))
    }
  }

  var lines = List<LaneCard>()
  for at, lane in Lane.all {
    invariant are_in_board_order(lines) and every it in lines { Int(it.lane) < at }
    invariant every other: Lane {
      every foot: Int {
        names(lines, other, foot)
          == (Int(other) < at and spans[Int(other)].has(foot) and needs_crew(road, other, foot))
      }
    }

    lines.append(lines_in(road, lane, spans[at]))
  }

  lines
}

fn lines_in(road: Road, lane: Lane, span: Span) -> List<LaneCard> {
  claim every foot: Int {
    names(result, lane, foot) == (span.has(foot) and needs_crew(road, lane, foot))
  }

  claim are_true_lines(result, road) and every it in result { it.lane == lane }

  road.strip(lane).cards
    .filter(card => card.span.overlaps(span) and not card.state.status.is_ready())
    .map(card => LaneCard { lane, card: Card { ..card, span: card.span.within(span) } })
}

// The lines are in the board's order, no two share a foot, and each has its true status and
// revision.
spec fn are_true_lines(lines: [LaneCard], road: Road) -> Bool {
  are_in_board_order(lines) and every it in lines {
    not it.card.span.is_empty() and road.strip(it.lane).agrees_with(it.card)
  }
}

spec fn needs_crew(road: Road, lane: Lane, foot: Int) -> Bool {
  road.at(lane, foot)?.status is some(:requested | :staked)
}

spec fn is_waiting(job: Job, lane: Lane, foot: Int) -> Bool {
  needs_crew(job.road, lane, foot)
    and job.machine_in(lane) is some(machine)
    and if machine.heading == :up { foot < machine.position } else { foot >= machine.position }
}

spec fn names(lines: [LaneCard], lane: Lane, foot: Int) -> Bool {
  any it in lines { it.lane == lane and it.card.span.has(foot) }
}

spec fn are_in_board_order(lines: [LaneCard]) -> Bool {
  every j, b in lines {
    every i in 0..j {
      a = lines[i]
      Int(a.lane) < Int(b.lane) or (a.lane == b.lane and a.card.span.to <= b.card.span.from)
    }
  }
}
