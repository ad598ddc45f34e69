// What moving the ends of a job would add, cut off and displace.
import ./job { Job }
import ./lane { Lane }
import ./machine { Machine }
import ./span { Span }

// `added` and `cut_off` are lengths of road. The `stakes` and `built` work that would go are added
// up over every lane. `moved` has the machines that would move, where they would then stand.
pub data EndsCost { added: Int, cut_off: Int, stakes: Int, built: Int, moved: List<Machine> }

pub fn cost_of_ends(job: Job, ends: Span) -> EndsCost {
  road = job.road
  kept = road.span.within(ends)
  EndsCost {
    added: ends.length() - kept.length(),
    cut_off: road.span.length() - kept.length(),
    stakes: road.length_of_stakes(Lane.all, road.span) - road.length_of_stakes(Lane.all, ends),
    built: road.length_of(:built, Lane.all, road.span) - road.length_of(:built, Lane.all, ends),
    moved: Lane.all.filter_map(lane => {
      machine = try job.machine_in(lane)
      if ends.reaches(machine.position) { none } else { machine.kept_within(ends) }
    }),
  }
}
