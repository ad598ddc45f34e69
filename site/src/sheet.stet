// A job, and the list that its crew is working from. The list may have been printed, so ticking it
// off takes in no new work until it's all done.
import ./job { Job }
import ./plan { Plan, Task }

pub type Sheet { pub readonly job: Job, pub readonly plan: Plan }

pub fn Sheet.new(job: Job) -> Sheet { Sheet { job, plan: job.plan() } }

// Marks a numbered task staked, or checked if it's already staked.
pub fn Sheet.tick(edit self, task: Task, at: Moment) {
  require @plan.tasks.has(task)

  @job.make(task.tick(), at) catch _ { panic("staking and checking need no ground") }
  rest = @plan.after_tick(task)
  @plan = if rest.tasks.is_empty() { @job.plan() } else { rest }
}

// Any other change to the job starts a new list.
pub fn Sheet.change(edit self, make_change: fn(edit Job)) {
  var job = copy @job
  make_change(edit job)
  if job != @job { self = Sheet(job) }
}
