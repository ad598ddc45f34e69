// Adds, changes or removes a machine.
import ./days { Pace }
import ./desk
import ./forms { FormDialog }
import ./lane { Lane }
import ./machine { Heading, Machine }
import ./overlay
import ./typed_range { station_problem }

pub view MachineDialog(opened: Lane) {
  var existing = desk.job.machine_in(opened)
  var name = @existing?.name else ""
  var lane = opened
  var typed_position = desk.station(@existing?.position else desk.job.road.span.from)
  var pace: Pace? = @existing?.pace
  var heading = @existing?.heading else Heading.up

  live problem = station_problem(@typed_position, desk.job.units, desk.job.road.span)
  live free_lanes = Lane.all.filter(it => it == opened or desk.job.machine_in(it) is none)

  fn save() {
    machine = Machine {
      lane: @lane,
      name: @name.trim(),
      position: desk.job.units.read(@typed_position) else return,
      pace: @pace else return,
      heading: @heading,
    }

    desk.change_job(it => {
      if machine.lane != opened { it.remove_machine(opened) }
      it.place(machine)
    })

    overlay.close()
  }

  fn remove() {
    desk.change_job(it => it.remove_machine(opened))
    overlay.close()
  }

  <FormDialog
    title={@existing?.name else "Add a machine"}
    about="Each side and layer has one lead machine. Placing it here doesn't change any cards."
  >
    <form on.submit={save()}>
      <div class="pair">
        <label>
          "Name"
          <input autocomplete="off" maxlength="40" placeholder="Grader 7" value={edit @name}/>
        </label>
        <label>
          "Side and layer"
          <select value={edit @lane}>
            for choice in @free_lanes { <option value={choice.name}>{choice.label}</option> }
          </select>
        </label>
        <label>"Now at station" <input autocomplete="off" value={edit @typed_position}/></label>
        <label>
          "Heading"
          <select value={edit @heading}>
            for choice in Heading.all { <option value={choice.name}>{choice.label}</option> }
          </select>
        </label>
        <label>
          "Pace, in {desk.job.units.symbol} a day" <input inputmode="numeric" value={edit @pace}/>
        </label>
      </div>
      <p class="problem" role="status">
        if @problem is some(why) {
          "{why}"
        } else if @name.is_blank() or @pace is none {
          "It needs a name, and a pace that's a whole number above 0."
        }
      </p>
      <footer>
        if @existing is not none {
          <button type="button" class="ghost apart" on.click={remove()}>"Remove"</button>
        }
        <button type="button" on.click={overlay.close()}>"Cancel"</button>
        <button
          class="primary"
          disabled={@problem is not none or @name.is_blank() or @pace is none}
        >
          "Save"
        </button>
      </footer>
    </form>
  </FormDialog>
}
