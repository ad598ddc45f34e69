// Moves the ends of the job, and first shows what that will cost.
import ./desk
import ./ends { cost_of_ends }
import ./forms { FormDialog, RangeFields }
import ./overlay
import ./road_map
import ./span { Span }
import ./typed_range { TypedRange }

pub view EndsDialog() {
  var typed = TypedRange.of(desk.job.road.span, desk.job.units)

  live reading = @typed.read_ends(desk.job.units, desk.job.road)

  fn submit() {
    ends = @reading.span() else return
    was = copy desk.job.road.span
    desk.change_job(it => it.change_ends(ends))
    if desk.job.road.span != was { road_map.show_whole_road() }
    overlay.close()
  }

  <FormDialog
    title="Change the ends"
    about="Road that's cut off takes its cards with it. Stakes and built work are added up over all sides and layers."
  >
    <form on.submit={submit()}>
      <RangeFields typed={edit @typed} reading={@reading} units={desk.job.units}/>
      if @reading is :valid(ends) {
        <ul class="cost" aria-live="polite"><Cost ends={ends}/></ul>
      }
      <footer>
        <button type="button" on.click={overlay.close()}>"Cancel"</button>
        <button class="primary" disabled={@reading is not :valid(_)}>"Change the ends"</button>
      </footer>
    </form>
  </FormDialog>
}

view Cost(ends: Span) {
  cost = cost_of_ends(desk.job, ends)

  if cost.added == 0 {
    <li>"No road is added."</li>
  } else {
    <li>"{desk.length(cost.added)} is added, as Requested at Rev {desk.job.road.revision()}."</li>
  }
  if cost.cut_off == 0 {
    <li>"No road is cut off."</li>
  } else {
    <li class.danger={cost.stakes > 0 or cost.built > 0}>
      "{desk.length(cost.cut_off)} is cut off, "
      "with {amount(cost.stakes)} stakes and {amount(cost.built)} built work."
    </li>
  }
  for machine in cost.moved {
    <li class="danger">"{machine.name} moves to {desk.station(machine.position)}."</li>
  }
}

fn amount(length: Int) -> Text {
  if length == 0 { "no" } else { "{desk.length(length)} of" }
}
