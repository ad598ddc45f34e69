// Reports damaged stakes, or issues a design change. Each shows what it will cost before it's made.
// A machine may have built part of the range since it was logged, so the form asks where it is.
import ./card { Change }
import ./desk
import ./forms { FormDialog, RangeFields }
import ./job { Job }
import ./lane { Lane, Layer, Side }
import ./machine_row { MachineRow }
import ./moves { Answer, read_moves }
import ./overlay
import ./road { Edit, Road }
import ./span { Station }
import ./typed_range { TypedRange }

pub view DamageDialog() {
  <FormDialog
    title="Report damaged stakes"
    about="Just that stretch goes back to Requested. Built work isn't touched."
  >
    <SetbackForm change={:damage} first_lanes={[]} note_label="What happened" button="Send back"/>
  </FormDialog>
}

pub view DesignDialog() {
  <FormDialog
    title="Design change"
    about="Unbuilt stakes in the range are recalled, and anything built there is flagged."
  >
    if desk.job.road.next_revision() is some(revision) {
      <SetbackForm
        change={:redesign(revision)}
        first_lanes={Lane.all}
        note_label="What changed"
        button="Issue Rev {revision}"
      />
    } else {
      <p class="alert warning" role="alert">"This job has used its last revision number."</p>
    }
  </FormDialog>
}

view SetbackForm(change: Change, first_lanes: [Lane], note_label: Str, button: Str) {
  var is_ticked = Lane.all.map(lane => first_lanes.has(lane))
  var typed = TypedRange {}
  var note = ""
  var opened_at = Clock.now()

  // Each lane has an answer, which only counts while its machine is asked about.
  var answers =
    Lane.all.map(lane => desk.job.machine_in(lane).map(it => desk.station(it.position)) else "")

  live lanes = Lane.all.filter(lane => @is_ticked[Int(lane)])
  live reading = @typed.read(desk.job.units, desk.job.road.span)
  live made = @reading.span().map(span => Edit { lanes: @lanes, span, change })
  live has_effect = @made is some(it) and desk.job.road.length_affected_by(it) > 0
  live held_up = @made.map(it => desk.job.held_up_by(it)) else []
  live asked = @held_up.map(machine => Answer { machine, typed: @answers[Int(machine.lane)] })
  live moves = read_moves(desk.job, @asked)

  // The cost is what it will be once the moves are logged.
  live logged = if @made is none { none } else { @moves.map(it => job_after(it, @opened_at)) }
  live stalls = if @made is some(made) and @logged is some(logged) {
    logged.stalls_hastened_by(made)
  } else {
    []
  }

  fn submit() {
    desk.make(@made else return, note: @note, moves: @moves else return)
    overlay.close()
  }

  <form on.submit={submit()}>
    <RangeFields typed={edit @typed} reading={@reading} units={desk.job.units}/>
    <fieldset>
      <legend>"Sides and layers"</legend>
      <div class="lanes">
        for side in Side.all {
          for layer in Layer.all {
            lane = Lane.at(side, layer)
            <label><input type="checkbox" checked={edit @is_ticked[Int(lane)]}/>{lane.label}</label>
          }
        }
      </div>
    </fieldset>
    <label>{note_label} <input placeholder="Optional" value={edit @note}/></label>
    if not @asked.is_empty() {
      <fieldset>
        <legend>"Where has each machine got to? That's logged first."</legend>
        <div class="machines">
          for it in @asked key it.machine.lane {
            // allow(old-index): The answers are in the order of the lanes, which never changes.
            <MachineRow answer={it} answers={@asked} typed={edit @answers[Int(it.machine.lane)]}/>
          }
        </div>
      </fieldset>
    }
    if not @stalls.is_empty() {
      <ul class="cost" aria-live="polite">
        for it in @stalls key it.machine.lane {
          <li class="danger">
            "{it.machine.name} would stall {it.runway.from_now()}, at {desk.station(it.end)}."
          </li>
        }
      </ul>
    }
    <footer>
      if @made is some(made) {
        <ul class="cost summary" aria-live="polite">
          <li class="asked">"Asks about {@asked.size.with_noun("machine", "machines")}."</li>
          if @logged is some(logged) and @moves is some(moves) {
            <Lengths made={made} road={logged.road} has_moves={not moves.is_empty()}/>
          } else {
            <li>"Give each machine a station that it can reach."</li>
          }
        </ul>
      }
      <button type="button" on.click={overlay.close()}>"Cancel"</button>
      <button class="primary" disabled={not @has_effect or @moves is none}>{button}</button>
    </footer>
  </form>
}

fn job_after(moves: [(Lane, Station)], at: Moment) -> Job {
  var job = copy desk.job
  if not job.log_day(moves, at) { panic("the form has checked each move") }
  job
}

view Lengths(made: Edit, road: Road, has_moves: Bool) {
  stakes =
    road.length_of(:staked, made.lanes, made.span) + road.length_of(:checked, made.lanes, made.span)

  if made.lanes.is_empty() {
    <li>"Tick at least one side and layer."</li>
  } else if made.change is :redesign(_) {
    <li>"Recalls {desk.length(stakes)} of stakes."</li>
    <li>"Flags {desk.length(road.length_of(:built, made.lanes, made.span))} of built work."</li>
  } else if stakes > 0 {
    <li>"Sends back {desk.length(stakes)} of stakes."</li>
  } else {
    <li>"There are no stakes standing there."</li>
    if has_moves { <li>"Just the machines' work will be logged."</li> }
  }
}
