// Everything that the page saves: the road's cards, the machines, the crew and the diary. It has
// the changes to those too. What's worked out from a job is in outlook, sheet, waiting and setback.
import json { Json }
import ./card { State }
import ./diary { Entry }
import ./forecast { forecast_by_stakes }
import ./ground { advance, gaps_in, has_kept_ground, is_advance, is_gap, keeps_ground, obstacle_to }
import ./lane { Lane }
import ./machine { Machine }
import ./plan { Crew }
import ./road { Edit, Road, only_a_design_change_is_a_revision }
import ./span { Span, Station }
import ./strip { is_clear }
import ./units { Units }

part day_log

pub type Job {
  pub name: Text,
  pub readonly units: Units,
  pub readonly road: Road,
  pub readonly machines: List<Machine> = [],
  pub crew: Crew = Crew {},
  pub readonly diary: List<Entry> = [],
}
  claim every machine in @machines { @road.span.reaches(machine.position) }
  // allow(slow-guard): There are only six lanes, and the test stops at the first one that's shared.
  claim every j in 0..@machines.size {
    every i in 0..j { @machines[i].lane != @machines[j].lane }
  }

pub Job is Json

pub fn Job.new(name: Str, units: Units, span: Span) -> Job {
  require not span.is_empty()
  claim result.units == units and result.road.span == span
  claim every lane: Lane { result.road.strip(lane).is_untouched() }

  Job { name, units, road: Road(span) }
}

// Changes the cards, unless that would leave work built on nothing. It then fails with what's in
// the way, and changes nothing.
pub fn Job.make(edit self, made: Edit, at: Moment, note: Str = "") {
  proved require @road.allows(made.change)
  claim succeeds == keeps_ground(old @road, (old @road).after(made))
  claim succeeds or made.change is :move(:checked, :built) | :move(:built, :requested)
  claim if fails {
    identical(self, old self)
  } else {
    identical(self, Job { ..old self, road: (old @road).after(made), diary: @diary })
  }

  claim keeps_the_rest(old self, self)

  if obstacle_to(@road, made) is some(obstacle) { fail obstacle }
  @record(made, at, note)
}

// Changes the cards, and notes each stretch that it altered in the diary.
fn Job.record(edit self, made: Edit, at: Moment, note: Str) {
  proved require @road.allows(made.change)
  claim identical(self, Job { ..old self, road: (old @road).after(made), diary: @diary })
  claim keeps_the_rest(old self, self)

  for piece in @road.pieces_of(made) {
    @diary.push(Entry { at, made: piece, length: piece.span.length() * piece.lanes.size, note })
  }

  @road = @road.after(made)
}

// The diary is only added to, and the name, units and crew are as they were.
spec fn keeps_the_rest(was: Job, now: Job) -> Bool {
  now.diary.size >= was.diary.size
    and now.diary[..was.diary.size] == was.diary
    and now.name == was.name
    and now.units == was.units
    and now.crew == was.crew
}

pub fn Job.machine_in(self, lane: Lane) -> Machine? {
  claim every machine in @machines { (result == machine) == (machine.lane == lane) }
  claim if result is some(machine) { @machines.has(machine) }

  @machines.first_where(it => it.lane == lane)
}

// Puts a machine in its lane, in place of any that was there.
pub fn Job.place(edit self, machine: Machine) {
  require @road.span.reaches(machine.position)
  claim @machine_in(machine.lane) == machine
  claim keeps_other_machines(old self, self, machine.lane)
  claim identical(self, Job { ..old self, machines: @machines })

  if @machines.find_where(it => it.lane == machine.lane) is some(at) {
    @machines[at] = machine
  } else {
    @machines.push(machine)
  }
}

pub fn Job.remove_machine(edit self, lane: Lane) {
  claim @machine_in(lane) is none
  claim keeps_other_machines(old self, self, lane)
  claim identical(self, Job { ..old self, machines: @machines })

  if @machines.find_where(it => it.lane == lane) is some(at) { _ = @machines.remove(at) }
}

spec fn keeps_other_machines(was: Job, now: Job, lane: Lane) -> Bool {
  every other: Lane {
    other == lane or now.machine_in(other) == was.machine_in(other)
  }
}

// Moves the ends of the road. A machine that has to move with them builds nothing.
pub fn Job.change_ends(edit self, ends: Span) {
  require @road.span.overlaps(ends) and @road.flag_beyond(ends) is none
  claim @road.span == ends
  claim identical(self, Job { ..old self, road: @road, machines: @machines })
  claim if ends == (old @road).span { self == old self }

  // A foot that stays keeps just what was recorded for it, and one that's added is requested.
  claim every lane: Lane {
    every foot in ends.from..ends.to {
      if (old @road).span.has(foot) {
        @road.at(lane, foot) == (old @road).at(lane, foot)
      } else {
        @road.at(lane, foot) == State { status: :requested, revision: (old @road).revision() }
      }
    }
  }

  // A machine only moves if it's beyond an end, and then just to that end.
  claim @machines.size == (old @machines).size and every i, was in old @machines {
    position = if was.position < ends.from {
      ends.from
    } else if was.position > ends.to {
      ends.to
    } else {
      was.position
    }

    @machines[i] == Machine { ..was, position }
  }

  // No number is issued twice, and no work is left on nothing.
  claim @road.revision() == (old @road).revision()
  claim keeps_ground(old @road, @road)

  @machines = @machines.map(it => it.kept_within(ends))
  @road = @road.with_ends(ends)
}
