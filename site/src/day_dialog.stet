// Logs where each machine got to, which marks what it crossed as built.
import widgets/toasts
import ./desk
import ./forecast { Forecast }
import ./forms { FormDialog }
import ./overlay
import ./span { Station }
import ./typed_range { station_problem }

data Row { forecast: Forecast, typed: Text }

fn Row.new(forecast: Forecast) -> Row {
  machine = forecast.machine
  Row {
    forecast,
    typed: desk.station(machine.reach(desk.job.road.strip(machine.lane), machine.pace)),
  }
}

pub view DayDialog() {
  var rows = desk.forecasts.map(forecast => Row(forecast))

  live is_valid = @rows.all(row => problem(row.forecast, row.typed) is none)

  fn save() {
    now = Clock.now()
    moves = @rows.map(row => (row.forecast.machine.lane, reached(row.typed)))
    desk.change(it => {
      if not it.log_day(moves, now) { panic("the form has checked each move") }
      toasts.show("The day's work is logged.", kind: :success, duration: 3s)
    })

    overlay.close()
  }

  <FormDialog
    title="Log the day's work"
    about="Where did each machine get to? What it crossed is marked built. These start at a full day's pace, as far as the stakes allow."
  >
    <form on.submit={save()}>
      <div>
        for i, row in @rows key i {
          <MachineRow forecast={row.forecast} typed={edit @rows[i].typed}/>
        }
      </div>
      <footer>
        <button type="button" on.click={overlay.close()}>"Cancel"</button>
        <button class="primary" disabled={not @is_valid}>"Mark it built"</button>
      </footer>
    </form>
  </FormDialog>
}

view MachineRow(forecast: Forecast, edit typed: Text) {
  machine = forecast.machine

  <div class="machine-row">
    <div>
      <strong>{machine.name}</strong>
      <small>"{machine.lane.label}, from {desk.station(machine.position)}"</small>
    </div>
    <input aria-label="{machine.name} got to" autocomplete="off" value={edit @typed}/>
    if problem(forecast, @typed) is some(why) {
      <small class="result danger">"{why}"</small>
    } else {
      work = machine.work_to(desk.job.road.strip(machine.lane), reached(@typed))
      <small class="result">"Builds {desk.length(work)}"</small>
    }
  </div>
}

fn reached(typed: Str) -> Station {
  desk.job.units.read(typed) else panic("the form has checked it")
}

fn problem(forecast: Forecast, typed: Str) -> Text? {
  if station_problem(typed, desk.job.units, desk.job.road.span) is some(why) { return why }
  way = forecast.machine.way_to(forecast.end)
  if way.reaches(reached(typed)) { return none }
  if way.is_empty() {
    "It can't go on from {desk.station(way.from)}."
  } else {
    "It can only work within {desk.range(way)}."
  }
}
