// The staking that's behind a machine. No machine turns back for it, so it has no time, and isn't
// part of the crew's day.
import ./card { Card }
import ./job { Job }
import ./lane { Lane }
import ./road { LaneCard }

// Each requested or staked card, or part of one, that's behind its lane's machine.
pub fn waiting_behind(job: Job) -> List<LaneCard> {
  claim never panics

  // Every foot that's waiting is named, and no other is.
  claim every lane: Lane {
    every foot: Int { names(result, lane, foot) == is_waiting(job, lane, foot) }
  }

  // The lines are in the board's order, and no two share a foot.
  claim are_in_order(result)

  // Each has its true status and revision.
  claim every it in result {
    not it.card.span.is_empty() and job.road.strip(it.lane).agrees_with(it.card)
  }

  var lines = List<LaneCard>()
  for at, lane in Lane.all {
    invariant are_in_order(lines) and every it in lines { Int(it.lane) < at }
    invariant every other: Lane {
      every foot: Int {
        names(lines, other, foot) == (Int(other) < at and is_waiting(job, other, foot))
      }
    }

    lines.append(waiting_in(job, lane))
  }

  lines
}

fn waiting_in(job: Job, lane: Lane) -> List<LaneCard> {
  claim every foot: Int { names(result, lane, foot) == is_waiting(job, lane, foot) }
  claim are_in_order(result)
  claim every it in result {
    it.lane == lane and not it.card.span.is_empty() and job.road.strip(lane).agrees_with(it.card)
  }

  machine = job.machine_in(lane) else return []
  behind = machine.way_to(machine.near_end(job.road.span))
  job.road.strip(lane).cards
    .filter(card => card.span.overlaps(behind) and not card.state.status.is_ready())
    .map(card => LaneCard { lane, card: Card { ..card, span: card.span.within(behind) } })
}

spec fn is_waiting(job: Job, lane: Lane, foot: Int) -> Bool {
  job.road.at(lane, foot)?.status is some(:requested | :staked)
    and job.machine_in(lane) is some(machine)
    and if machine.heading == :up { foot < machine.position } else { foot >= machine.position }
}

spec fn names(lines: [LaneCard], lane: Lane, foot: Int) -> Bool {
  any it in lines { it.lane == lane and it.card.span.has(foot) }
}

spec fn are_in_order(lines: [LaneCard]) -> Bool {
  every j, b in lines {
    every i in 0..j {
      a = lines[i]
      Int(a.lane) < Int(b.lane) or (a.lane == b.lane and a.card.span.to <= b.card.span.from)
    }
  }
}
