// Logging where the machines have got to, which builds what they crossed. It's a part of `job`,
// since no other module may change a job's cards or machines.
part of job

// The station that the day's log offers. It counts only on the ground that's logged now.
pub fn Job.offer(self, machine: Machine) -> Station {
  require @road.span.reaches(machine.position)
  claim is_advance(
    result,
    @road.strip(machine.lane),
    gaps_in(@road, machine.lane),
    machine,
    machine.pace,
  )
  claim keeps_ground(@road, @road.after(machine.building_to(result)))

  advance(@road.strip(machine.lane), gaps_in(@road, machine.lane), machine, machine.pace)
}

// Records that a lane's machine has worked its way to a station, and built what it crossed.
// Returns false, and changes nothing, if that's behind it or beyond its checked stakes. Its ground
// may come from another move, so that's left to `log_day`.
fn Job.drive(edit self, lane: Lane, to: Station, at: Moment) -> Bool {
  spec driven = (old self).machine_in(lane)

  claim result == is_fair_move(old self, lane, to)
  claim result or identical(self, old self)

  // The machine ends at the logged station, and no other machine moves.
  claim if result and driven is some(machine) {
    @machine_in(lane) == Machine { ..machine, position: to }
  }

  claim keeps_other_machines(old self, self, lane)
  claim every other: Lane {
    other == lane or identical(@road.strip(other), (old @road).strip(other))
  }

  claim keeps_the_rest(old self, self)
  claim @road.revision() == (old @road).revision()

  // All that it crossed is built, and any work that was already waiting behind it still is.
  claim if result { has_built_the_way(old self, self, lane, to) }

  machine = @machine_in(lane) else return false
  stakes_end = forecast_by_stakes(@road.strip(lane), machine).end
  if not machine.way_to(stakes_end).reaches(to) { return false }
  work = machine.building_to(to)
  proof only_a_design_change_is_a_revision(@road, work)
  @record(work, at, machine.name)
  @place(Machine { ..machine, position: to })
  true
}

// The lane has a machine, the station isn't behind it, and every foot between is checked or built.
spec fn is_fair_move(job: Job, lane: Lane, to: Station) -> Bool {
  job.machine_in(lane) is some(machine)
    and machine.faces(to)
    and is_clear(job.road.strip(lane), machine.way_to(to))
}

// What the lane's machine crossed is built, with its revision and any flag, and the rest of the
// lane is as it was.
spec fn has_built_the_way(was: Job, now: Job, lane: Lane, to: Station) -> Bool {
  was.machine_in(lane) is some(machine) and every foot: Int {
    before = was.road.at(lane, foot)
    if machine.way_to(to).has(foot) and before is some(state) {
      now.road.at(lane, foot) == State { ..state, status: :built }
    } else {
      now.road.at(lane, foot) == before
    }
  }
}

// Logs every machine's move. Returns false, and logs none, if any of them is refused.
pub fn Job.log_day(edit self, moves: [(Lane, Station)], at: Moment) -> Bool {
  claim result or identical(self, old self)
  claim keeps_the_rest(old self, self)
  claim @road.revision() == (old @road).revision()
  claim keeps_ground(old @road, @road)
  claim if moves.is_empty() { result and identical(self, old self) }
  claim if moves.all_distinct(move => move.0) { result == is_fair_day(old self, moves) }

  claim if result and moves.all_distinct(move => move.0) { has_logged(old self, self, moves) }

  var next = copy self
  for done, (lane, to) in moves {
    invariant keeps_the_rest(self, next) and next.road.revision() == @road.revision()
    invariant if moves.all_distinct(move => move.0) {
      has_logged(self, next, moves[..done])
        and every move in moves[..done] { is_fair_move(self, move.0, move.1) }
    }

    if not next.drive(lane, to, at) { return false }
  }

  if not has_kept_ground(@road, next.road) { return false }
  self = next
  true
}

// Each move is fair, and whatever it builds has ground, or gets it from another of the moves.
spec fn is_fair_day(job: Job, moves: [(Lane, Station)]) -> Bool {
  (every move in moves { is_fair_move(job, move.0, move.1) }) and every lane: Lane {
    every foot: Int {
      if crosses(job, moves, lane, foot) and is_gap(job.road, lane, foot) {
        lane.beneath() is some(below) and crosses(job, moves, below, foot)
      }
    }
  }
}

spec fn crosses(job: Job, moves: [(Lane, Station)], lane: Lane, foot: Int) -> Bool {
  job.machine_in(lane) is some(machine)
    and any move in moves { move.0 == lane and machine.way_to(move.1).has(foot) }
}

// Each of these machines has made its move, and nothing has changed in the other lanes.
spec fn has_logged(was: Job, now: Job, moves: [(Lane, Station)]) -> Bool {
  (every move in moves {
    (lane, to) = move
    was.machine_in(lane) is some(machine)
      and now.machine_in(lane) == Machine { ..machine, position: to }
      and has_built_the_way(was, now, lane, to)
  })
    and every other: Lane {
      moves.any(move => move.0 == other)
        or (now.machine_in(other) == was.machine_in(other)
          and identical(now.road.strip(other), was.road.strip(other)))
    }
}

// Logs the moves that machines have made so far today, and then makes a change. Returns false, and
// does neither, if any move or the change is refused.
pub fn Job.log_and_make(
  edit self,
  moves: [(Lane, Station)],
  made: Edit,
  at: Moment,
  note: Str = "",
) -> Bool {
  proved require @road.allows(made.change)
  claim result or identical(self, old self)
  claim keeps_the_rest(old self, self)
  claim keeps_ground(old @road, @road)
  claim if moves.is_empty() { result == keeps_ground(old @road, (old @road).after(made)) }
  claim if moves.all_distinct(move => move.0) and made.change is :damage | :redesign(_) {
    result == is_fair_day(old self, moves)
  }

  // The cards and machines are just what logging the day, and then making the change, would leave.
  claim if result and moves.all_distinct(move => move.0) {
    any logged: Job {
      has_logged(old self, logged, moves)
        and identical(@road, logged.road.after(made))
        and identical(@machines, logged.machines)
    }
  }

  // Today's work never passes as built to a drawing that came after it.
  claim if result and moves.all_distinct(move => move.0) and made.change is :redesign(_) {
    every move in moves { has_flagged_the_way(old self, self, move.0, move.1, made) }
  }

  var next = copy self
  if not next.log_day(moves, at) { return false }
  next.make(made, at, note: note) catch _ { return false }
  self = next
  true
}

// Each foot of the change that the lane's machine crossed is flagged, with the drawing that it was
// built to.
spec fn has_flagged_the_way(was: Job, now: Job, lane: Lane, to: Station, made: Edit) -> Bool {
  was.machine_in(lane) is some(machine) and every foot: Int {
    if machine.way_to(to).has(foot)
        and made.touches(lane, foot)
        and was.road.at(lane, foot) is some(state) {
      now.road.is_flagged(lane, foot)
        and now.road.at(lane, foot)?.built_to == (state.built_to else state.revision)
    }
  }
}
