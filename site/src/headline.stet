// Where work will stall first.
import ./art { MachineArt }
import ./desk
import ./forecast { first_stall }
import ./overlay

pub view Headline() {
  first = first_stall(desk.forecasts)
  urgency = first?.urgency(desk.job.crew.lead) else :easy

  <section class="headline" aria-label="First stall" aria-live="polite" data-urgency={urgency.name}>
    <div>
      <h2>"First stall"</h2>
      if first is some(found) and found.stall is some(stall) {
        machine = found.machine
        <p class="answer">
          "{machine.name} runs out of stakes " <em>{found.runway.from_now()}</em>
        </p>
        <p class="why">
          "{machine.lane.label} at {desk.station(stall.station)} "
          if stall.status == :staked { "is staked, but not checked." } else { "needs staking." }
        </p>
      } else if desk.forecasts.is_empty() {
        <p class="answer">"No machines yet"</p>
        <p class="why">"Add one to see where it will run out of stakes."</p>
        <button class="small" on.click={overlay.open(:machine(:left_subgrade))}>
          "Add a machine"
        </button>
      } else {
        <p class="answer">"Nothing will stall"</p>
        <p class="why">"Every machine is clear to the end of the road."</p>
      }
    </div>
    <div class="picture"><MachineArt layer={first?.machine.lane.layer else :subgrade}/></div>
  </section>
}
