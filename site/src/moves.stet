// Which stations a form accepts for its machines, and why it refuses the others. `Job.log_day` has
// the last word, but can only say yes or no to the whole day.
import ./forecast { forecast_by_stakes }
import ./ground { gaps_in, obstacle_to, short_of }
import ./job { Job }
import ./lane { Lane }
import ./machine { Machine }
import ./road { Road }
import ./span { Station }
import ./stretch_words { stretch_name }
import ./typed_range { station_problem }
import ./units { Units }

// Where a form says that a machine has got to.
pub data Answer { machine: Machine, typed: Text }

pub type Verdict = builds(length: Int) | refused(why: Text, missing_ground: Text?)

// `answers` are all of the form's, since one move can build the ground for another.
pub fn verdict_on(job: Job, answer: Answer, answers: [Answer]) -> Verdict {
  (machine, units) = (answer.machine, job.units)
  road = road_beneath(job, machine, answers)
  if problem(road, units, answer) is some(why) {
    return :refused(why, missing_ground(road, units, answer))
  }

  :builds(machine.work_to(road.strip(machine.lane), answer.station(units)))
}

// Gives none if any of the answers is refused.
pub fn read_moves(job: Job, answers: [Answer]) -> List<(Lane, Station)>? {
  for it in answers {
    if problem(road_beneath(job, it.machine, answers), job.units, it) is not none { return none }
  }

  answers.map(it => (it.machine.lane, it.station(job.units)))
}

// The road once the moves beneath a machine are logged. An answer that's refused builds nothing.
fn road_beneath(job: Job, machine: Machine, answers: [Answer]) -> Road {
  below =
    answers.first_where(it => machine.lane.beneath() == it.machine.lane) else return copy job.road
  road = road_beneath(job, below.machine, answers)
  if problem(road, job.units, below) is not none { return road }
  road.after(below.machine.building_to(below.station(job.units)))
}

fn Answer.station(self, units: Units) -> Station {
  units.read(@typed) else panic("`problem` has checked it")
}

fn problem(road: Road, units: Units, answer: Answer) -> Text? {
  if station_problem(answer.typed, units, road.span) is some(why) { return why }
  machine = answer.machine
  stakes_end = forecast_by_stakes(road.strip(machine.lane), machine).end
  way = machine.way_to(short_of(gaps_in(road, machine.lane), machine, stakes_end))
  if way.reaches(answer.station(units)) { return none }
  if way.is_empty() {
    "It can't go on from {units.station(way.from)}."
  } else {
    "It can only work within {units.range(way)}."
  }
}

// Names the first stretch of the layer below that's in the way of a move forward.
fn missing_ground(road: Road, units: Units, answer: Answer) -> Text? {
  (machine, to) = (answer.machine, try units.read(answer.typed))
  if not machine.way_to(machine.far_end(road.span)).reaches(to) { return none }
  obstacle = try obstacle_to(road, machine.building_to(to))
  "{stretch_name(obstacle.lane, obstacle.span, units)} isn't built yet."
}
