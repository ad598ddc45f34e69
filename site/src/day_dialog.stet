// Logs where each machine got to, which marks what it crossed as built.
import widgets/toasts
import ./desk
import ./forms { FormDialog }
import ./machine_row { MachineRow }
import ./moves { Answer, read_moves }
import ./overlay

pub view DayDialog() {
  var answers = desk.forecasts.map(it => Answer {
    machine: it.machine,
    typed: desk.station(desk.job.offer(it.machine)),
  })

  live moves = read_moves(desk.job, @answers)

  fn save() {
    now = Clock.now()
    logged = @moves else return
    desk.change_job(it => {
      if not it.log_day(logged, now) { panic("the form has checked each move") }
      toasts.show("The day's work is logged.", kind: :success, duration: 3s)
    })

    overlay.close()
  }

  <FormDialog
    title="Log the day's work"
    about="Where did each machine get to? What it crossed is marked built. These start at a full day's pace, as far as the stakes and the layer below allow."
  >
    <form on.submit={save()}>
      <div>
        for i, it in @answers key i {
          <MachineRow answer={it} answers={@answers} typed={edit @answers[i].typed}/>
        }
      </div>
      <footer>
        <button type="button" on.click={overlay.close()}>"Cancel"</button>
        <button class="primary" disabled={@moves is none}>"Mark it built"</button>
      </footer>
    </form>
  </FormDialog>
}
