// Logs where each machine got to, which marks what it crossed as built.
import widgets/toasts
import ./desk
import ./forecast { Forecast }
import ./forms { FormDialog }
import ./machine_row { MachineRow, problem, reached }
import ./overlay

data Row { forecast: Forecast, typed: Text }

fn Row.new(forecast: Forecast) -> Row {
  machine = forecast.machine
  Row {
    forecast,
    typed: desk.station(machine.reach(desk.job.road.strip(machine.lane), machine.pace)),
  }
}

pub view DayDialog() {
  var rows = desk.forecasts.map(forecast => Row(forecast))

  live is_valid = @rows.all(row => problem(row.forecast, row.typed) is none)

  fn save() {
    now = Clock.now()
    moves = @rows.map(row => (row.forecast.machine.lane, reached(row.typed)))
    desk.change(it => {
      if not it.log_day(moves, now) { panic("the form has checked each move") }
      toasts.show("The day's work is logged.", kind: :success, duration: 3s)
    })

    overlay.close()
  }

  <FormDialog
    title="Log the day's work"
    about="Where did each machine get to? What it crossed is marked built. These start at a full day's pace, as far as the stakes allow."
  >
    <form on.submit={save()}>
      <div>
        for i, row in @rows key i {
          <MachineRow forecast={row.forecast} typed={edit @rows[i].typed}/>
        }
      </div>
      <footer>
        <button type="button" on.click={overlay.close()}>"Cancel"</button>
        <button class="primary" disabled={not @is_valid}>"Mark it built"</button>
      </footer>
    </form>
  </FormDialog>
}
