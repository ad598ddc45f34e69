// Sets how much the crew does in a day, and how far ahead it tries to stay.
import ./desk
import ./forms { FormDialog }
import ./overlay
import ./plan { Capacity, Crew, Lead }

pub view CrewDialog() {
  var capacity: Capacity? = desk.job.crew.capacity
  var lead: Lead? = desk.job.crew.lead

  fn save() {
    crew = Crew { capacity: @capacity else return, lead: @lead else return }
    desk.change_job(it => it.crew = crew)
    overlay.close()
  }

  <FormDialog
    title="The survey crew"
    about="Tomorrow's list takes the most urgent stakes that fit in one day."
  >
    <form on.submit={save()}>
      <div class="pair">
        <label>
          "Covers, in {desk.job.units.symbol} a day"
          <input
            aria-label="Covers, in {desk.job.units.symbol} a day"
            inputmode="numeric"
            value={edit @capacity}
          />
          <small>"50 or more, staked and checked"</small>
        </label>
        <label>
          "Days to stay ahead"
          <input aria-label="Days to stay ahead" inputmode="numeric" value={edit @lead}/>
          <small>"From 1 to 10"</small>
        </label>
      </div>
      <footer>
        <button type="button" on.click={overlay.close()}>"Cancel"</button>
        <button class="primary" disabled={@capacity is none or @lead is none}>"Save"</button>
      </footer>
    </form>
  </FormDialog>
}
