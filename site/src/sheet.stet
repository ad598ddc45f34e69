// A job, and the list that its crew is working from. The list may have been printed, so ticking it
// off takes in no new work until it's all done.
import ./job { Job }
import ./lane { Lane }
import ./plan { Plan, Task, plan, ticking_keeps_the_list_true }
import ./plan_rules { is_true_and_full_plan, is_true_plan, lists }

pub type Sheet { pub readonly job: Job, pub readonly plan: Plan }
  claim is_true_plan(@plan, @job.road, @job.machines, @job.crew, @job.units.spacing)
  // The crew is never given an empty list while a machine needs stakes.
  claim @plan.overflow.is_empty() or not @plan.tasks.is_empty()

pub fn Sheet.new(job: Job) -> Sheet {
  claim identical(result.job, job) and result.is_full()

  Sheet { job, plan: plan_for(job) }
}

// A new list, with all that fits in the crew's day.
pub fn plan_for(job: Job) -> Plan {
  claim never panics
  claim is_true_and_full_plan(result, job.road, job.machines, job.crew, job.units.spacing)

  // The crew is never given an empty list while a machine needs stakes.
  claim result.overflow.is_empty() or not result.tasks.is_empty()

  plan(job.road, job.machines, job.crew, job.units.spacing)
}

// The list has all that fits in the crew's day.
spec fn Sheet.is_full(self) -> Bool {
  is_true_and_full_plan(@plan, @job.road, @job.machines, @job.crew, @job.units.spacing)
}

// Whether a foot was on the earlier list, and hasn't been checked since.
spec fn Sheet.has_yet_to_check(self, earlier: Plan, lane: Lane, foot: Int) -> Bool {
  lists(earlier.tasks, lane, foot) and @job.road.at(lane, foot)?.status != :checked
}

// Marks a numbered task staked, or checked if it's already staked.
pub fn Sheet.tick(edit self, task: Task, at: Moment) {
  require @plan.tasks.has(task)
  claim identical(@job.road, (old @job).road.after(task.tick()))

  // No foot is recorded that wasn't on the list.
  claim every lane: Lane {
    every foot: Int {
      lists((old @plan).tasks, lane, foot)
        or @job.road.at(lane, foot) == (old @job).road.at(lane, foot)
    }
  }

  // The tasks are just what's left of the list, until that's nothing, and then the list refills.
  claim if any lane: Lane {
    any foot: Int { @has_yet_to_check(old @plan, lane, foot) }
  } {
    identical(@plan.overflow, (old @plan).overflow) and every lane: Lane {
      every foot: Int {
        lists(@plan.tasks, lane, foot) == @has_yet_to_check(old @plan, lane, foot)
      }
    }
  } else {
    @is_full()
  }

  spec was = @job.road
  @job.make(task.tick(), at) catch _ { panic("staking and checking need no ground") }
  prove task.state.status is :requested | :staked
  prove every foot in task.span.from..task.span.to { was.at(task.lane, foot) == task.state }
  rest = @plan.after_tick(task)
  proof ticking_keeps_the_list_true(
    rest, @plan, task, was, @job.road, @job.machines, @job.crew, @job.units.spacing,
  )
  prove if rest.tasks.first() is some(first) { lists(rest.tasks, first.lane, first.span.from) }
  @plan = if rest.tasks.is_empty() { plan_for(@job) } else { rest }
}

// Any other change to the job starts a new list.
pub fn Sheet.change(edit self, make_change: fn(edit Job)) {
  var job = copy @job
  make_change(edit job)
  if job != @job { self = Sheet(job) }
}
