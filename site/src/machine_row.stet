// Asks where a machine has got to, for each form that logs its move.
import ./desk
import ./ground { gaps_in, obstacle_to, short_of }
import ./lane { Lane }
import ./machine { Machine }
import ./road { Road }
import ./span { Station }
import ./stretch_words { stretch_name }
import ./typed_range { station_problem }

pub data Answer { machine: Machine, typed: Text }

// `answers` are all of the form's, since one move can build the ground for another.
pub view MachineRow(machine: Machine, answers: [Answer], edit typed: Text) {
  road = road_beneath(machine, answers)

  <div class="machine-row">
    <div>
      <strong>{machine.name}</strong>
      <small>"{machine.lane.label}, from {desk.station(machine.position)}"</small>
    </div>
    <input aria-label="{machine.name} got to" autocomplete="off" value={edit @typed}/>
    if problem(road, machine, @typed) is some(why) {
      <small class="result danger">"{why}"</small>
      if missing_ground(road, machine, @typed) is some(words) {
        <small class="obstacle danger">"{words}"</small>
      }
    } else {
      work = machine.work_to(road.strip(machine.lane), reached(@typed))
      <small class="result">"Builds {desk.length(work)}"</small>
    }
  </div>
}

// Gives none if any of the answers is refused.
pub fn read_moves(answers: [Answer]) -> List<(Lane, Station)>? {
  if answers.any(
    it => problem(road_beneath(it.machine, answers), it.machine, it.typed) is not none
  ) {
    return none
  }

  answers.map(it => (it.machine.lane, reached(it.typed)))
}

// The road once the moves beneath a machine are logged. An answer that's refused builds nothing.
fn road_beneath(machine: Machine, answers: [Answer]) -> Road {
  below =
    answers.first_where(it => machine.lane.beneath() == it.machine.lane) else return desk.job.road
  road = road_beneath(below.machine, answers)
  if problem(road, below.machine, below.typed) is not none { return road }
  road.after(below.machine.building_to(reached(below.typed)))
}

fn reached(typed: Str) -> Station {
  desk.job.units.read(typed) else panic("the form has checked it")
}

fn problem(road: Road, machine: Machine, typed: Str) -> Text? {
  if station_problem(typed, desk.job.units, road.span) is some(why) { return why }
  stakes_end = desk.job.forecast_by_stakes(machine).end
  way = machine.way_to(short_of(gaps_in(road, machine.lane), machine, stakes_end))
  if way.reaches(reached(typed)) { return none }
  if way.is_empty() {
    "It can't go on from {desk.station(way.from)}."
  } else {
    "It can only work within {desk.range(way)}."
  }
}

// Names the first stretch of the layer below that's in the way of a move forward.
fn missing_ground(road: Road, machine: Machine, typed: Str) -> Text? {
  to = try desk.job.units.read(typed)
  if not machine.way_to(machine.far_end(road.span)).reaches(to) { return none }
  obstacle = try obstacle_to(road, machine.building_to(to))
  "{stretch_name(obstacle.lane, obstacle.span, desk.job.units)} isn't built yet."
}
