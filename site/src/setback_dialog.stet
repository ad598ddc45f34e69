// Reports damaged stakes, or issues a design change. Each shows what it will cost before it's made.
// A machine may have built part of the range since it was logged, so the form asks where it is.
import ./card { Change }
import ./desk
import ./forecast { Forecast }
import ./forms { FormDialog, RangeFields }
import ./lane { Lane, Layer, Side }
import ./machine_row { MachineRow }
import ./moves { Answer }
import ./overlay
import ./road { Edit }
import ./setback { Setback, machines_losing_stakes, read_setback }
import ./typed_range { TypedRange }

pub view DamageDialog() {
  <FormDialog
    title="Report damaged stakes"
    about="Just that stretch goes back to Requested. Built work isn't touched."
  >
    <SetbackForm change={:damage} first_lanes={[]} note_label="What happened" button="Send back"/>
  </FormDialog>
}

pub view DesignDialog() {
  <FormDialog
    title="Design change"
    about="Unbuilt stakes in the range are recalled, and anything built there is flagged."
  >
    if desk.job.road.next_revision() is some(revision) {
      <SetbackForm
        change={:redesign(revision)}
        first_lanes={Lane.all}
        note_label="What changed"
        button="Issue Rev {revision}"
      />
    } else {
      <p class="alert warning" role="alert">"This job has used its last revision number."</p>
    }
  </FormDialog>
}

// What the form holds for a lane. `got_to` only counts while the lane's machine is asked about.
data LaneFields { is_ticked: Bool, got_to: Text }

view SetbackForm(change: Change, first_lanes: [Lane], note_label: Str, button: Str) {
  var typed = TypedRange {}
  var note = ""
  var by_lane = Lane.all.map(lane => LaneFields {
    is_ticked: first_lanes.has(lane),
    got_to: desk.job.machine_in(lane).map(it => desk.station(it.position)) else "",
  })

  live lanes = Lane.all.filter(lane => @by_lane[Int(lane)].is_ticked)
  live reading = @typed.read(desk.job.units, desk.job.road.span)
  live made = @reading.span().map(span => Edit { lanes: @lanes, span, change })
  live asked = @made.map(it => machines_losing_stakes(desk.job, it)) else []
  live answers =
    @asked.map(machine => Answer { machine, typed: @by_lane[Int(machine.lane)].got_to })
  live ready = if @made is some(made) { read_setback(desk.job, made, @answers) } else { none }

  fn submit() {
    it = @ready else return
    desk.change_cards(it.made, note: @note, moves: it.moves)
    overlay.close()
  }

  <form on.submit={submit()}>
    <RangeFields typed={edit @typed} reading={@reading} units={desk.job.units}/>
    <fieldset>
      <legend>"Sides and layers"</legend>
      <div class="lanes">
        for side in Side.all {
          for layer in Layer.all {
            lane = Lane.at(side, layer)
            <label>
              <input type="checkbox" checked={edit @by_lane[Int(lane)].is_ticked}/>{lane.label}
            </label>
          }
        }
      </div>
    </fieldset>
    <label>{note_label} <input placeholder="Optional" value={edit @note}/></label>
    if not @answers.is_empty() {
      <fieldset>
        <legend>"Where has each machine got to? That's logged first."</legend>
        <div class="machines">
          for it in @answers key it.machine.lane {
            // allow(old-index): The fields are in the order of the lanes, which never changes.
            <MachineRow
              answer={it}
              answers={@answers}
              typed={edit @by_lane[Int(it.machine.lane)].got_to}
            />
          }
        </div>
      </fieldset>
    }
    <Stalls stalls={@ready?.cost.stalls else []}/>
    <footer>
      if @reading is :valid(_) {
        <ul class="cost summary" aria-live="polite">
          <li class="asked">"Asks about {@asked.size.with_noun("machine", "machines")}."</li>
          if @ready is some(ready) {
            <Lengths ready={ready}/>
          } else {
            <li>"Give each machine a station that it can reach."</li>
          }
        </ul>
      }
      <button type="button" on.click={overlay.close()}>"Cancel"</button>
      <button class="primary" disabled={@ready?.has_effect != true}>{button}</button>
    </footer>
  </form>
}

view Stalls(stalls: [Forecast]) {
  if stalls.is_empty() { return }
  <ul class="cost" aria-live="polite">
    for it in stalls key it.machine.lane {
      <li class="danger">
        "{it.machine.name} would stall {it.runway.from_now()}, at {desk.station(it.end)}."
      </li>
    }
  </ul>
}

view Lengths(ready: Setback) {
  (made, cost) = (ready.made, ready.cost)

  if made.lanes.is_empty() {
    <li>"Tick at least one side and layer."</li>
  } else if made.change is :redesign(_) {
    <li>"Recalls {desk.length(cost.stakes)} of stakes."</li>
    <li>"Flags {desk.length(cost.built)} of built work."</li>
  } else if cost.stakes > 0 {
    <li>"Sends back {desk.length(cost.stakes)} of stakes."</li>
  } else {
    <li>"There are no stakes standing there."</li>
    if not ready.moves.is_empty() { <li>"Just the machines' work will be logged."</li> }
  }
}
