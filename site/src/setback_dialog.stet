// Reports damaged stakes, or issues a design change. Each shows what it will cost before it's made.
import ./card { Change }
import ./desk
import ./forecast { forecast }
import ./forms { FormDialog, RangeFields }
import ./lane { Lane, Layer, Side }
import ./overlay
import ./road { Edit }
import ./typed_range { TypedRange }

pub view DamageDialog() {
  <FormDialog
    title="Report damaged stakes"
    about="Just that stretch goes back to Requested. Built work isn't touched."
  >
    <SetbackForm change={:damage} first_lanes={[]} note_label="What happened" button="Send back"/>
  </FormDialog>
}

pub view DesignDialog() {
  <FormDialog
    title="Design change"
    about="Unbuilt stakes in the range are recalled, and anything built there is flagged."
  >
    if desk.job.road.next_revision() is some(revision) {
      <SetbackForm
        change={:redesign(revision)}
        first_lanes={Lane.all}
        note_label="What changed"
        button="Issue Rev {revision}"
      />
    } else {
      <p class="alert warning" role="alert">"This job has used its last revision number."</p>
    }
  </FormDialog>
}

view SetbackForm(change: Change, first_lanes: [Lane], note_label: Str, button: Str) {
  var is_ticked = Lane.all.map(lane => first_lanes.has(lane))
  var typed = TypedRange {}
  var note = ""

  live lanes = Lane.all.filter(lane => @is_ticked[Int(lane)])
  live reading = @typed.read(desk.job.units, desk.job.road.span)
  live made = @reading.span().map(span => Edit { lanes: @lanes, span, change })
  live has_effect = @made is some(it) and desk.job.road.length_affected_by(it) > 0

  fn submit() {
    desk.make(@made else return, note: @note)
    overlay.close()
  }

  <form on.submit={submit()}>
    <RangeFields typed={edit @typed} reading={@reading} units={desk.job.units}/>
    <fieldset>
      <legend>"Sides and layers"</legend>
      <div class="lanes">
        for side in Side.all {
          for layer in Layer.all {
            lane = Lane.at(side, layer)
            <label><input type="checkbox" checked={edit @is_ticked[Int(lane)]}/>{lane.label}</label>
          }
        }
      </div>
    </fieldset>
    <label>{note_label} <input placeholder="Optional" value={edit @note}/></label>
    if @made is some(made) { <Cost made={made}/> }
    <footer>
      <button type="button" on.click={overlay.close()}>"Cancel"</button>
      <button class="primary" disabled={not @has_effect}>{button}</button>
    </footer>
  </form>
}

view Cost(made: Edit) {
  road = desk.job.road
  after = road.after(made)
  stakes =
    road.length_of(:staked, made.lanes, made.span) + road.length_of(:checked, made.lanes, made.span)

  <ul class="cost" aria-live="polite">
    if made.lanes.is_empty() {
      <li>"Tick at least one side and layer."</li>
    } else if made.change is :redesign(_) {
      <li>"Recalls {desk.length(stakes)} of stakes."</li>
      <li>"Flags {desk.length(road.length_of(:built, made.lanes, made.span))} of built work."</li>
    } else if stakes == 0 {
      <li>"There are no stakes standing there."</li>
    } else {
      <li>"Sends back {desk.length(stakes)} of stakes."</li>
    }
    for before in desk.forecasts key before.machine.lane {
      machine = before.machine
      now = forecast(after.strip(machine.lane), machine)
      if now.end == before.end { continue }
      <li class="danger">
        "{machine.name} would stall {now.runway.from_now()}, at {desk.station(now.end)}."
      </li>
    }
  </ul>
}
