// What moving the ends of a job would add, cut off and displace.
import ./card { Status }
import ./job { Job }
import ./lane { Lane }
import ./machine { Machine }
import ./road { Road }
import ./span { Span }

// `added` and `cut_off` are lengths of road. The `stakes` and `built` work that would go are added
// up over every lane. `moved` has the machines that would move, where they would then stand.
pub data EndsCost { added: Int, cut_off: Int, stakes: Int, built: Int, moved: List<Machine> }

pub fn cost_of_ends(job: Job, ends: Span) -> EndsCost {
  road = job.road
  kept = road.span.within(ends)
  EndsCost {
    added: ends.length() - kept.length(),
    cut_off: road.span.length() - kept.length(),
    stakes: length_beyond(road, :staked, ends) + length_beyond(road, :checked, ends),
    built: length_beyond(road, :built, ends),
    moved: Lane.all.filter_map(lane => {
      machine = try job.machine_in(lane)
      if ends.reaches(machine.position) { none } else { machine.kept_within(ends) }
    }),
  }
}

fn length_beyond(road: Road, status: Status, ends: Span) -> Int {
  road.length_of(status, Lane.all, road.span) - road.length_of(status, Lane.all, ends)
}
