// Asks where a machine has got to, for each form that logs its move.
import ./desk
import ./forecast { Forecast }
import ./span { Station }
import ./typed_range { station_problem }

pub view MachineRow(forecast: Forecast, edit typed: Text) {
  machine = forecast.machine

  <div class="machine-row">
    <div>
      <strong>{machine.name}</strong>
      <small>"{machine.lane.label}, from {desk.station(machine.position)}"</small>
    </div>
    <input aria-label="{machine.name} got to" autocomplete="off" value={edit @typed}/>
    if problem(forecast, @typed) is some(why) {
      <small class="result danger">"{why}"</small>
    } else {
      work = machine.work_to(desk.job.road.strip(machine.lane), reached(@typed))
      <small class="result">"Builds {desk.length(work)}"</small>
    }
  </div>
}

pub fn reached(typed: Str) -> Station {
  desk.job.units.read(typed) else panic("the form has checked it")
}

pub fn problem(forecast: Forecast, typed: Str) -> Text? {
  if station_problem(typed, desk.job.units, desk.job.road.span) is some(why) { return why }
  way = forecast.machine.way_to(forecast.end)
  if way.reaches(reached(typed)) { return none }
  if way.is_empty() {
    "It can't go on from {desk.station(way.from)}."
  } else {
    "It can only work within {desk.range(way)}."
  }
}
