// Where work will stall first.
import ./art { MachineArt }
import ./desk
import ./forecast { Need, first_stall }
import ./lane { Lane }
import ./out_of_stakes { first_out_of_stakes }
import ./outlook { awaited_lane, shortage, urgency_of }
import ./overlay
import ./span { Station }

pub view Headline() {
  first = first_stall(desk.forecasts)
  urgency = first.map(it => urgency_of(it, desk.job.crew.lead)) else :easy

  <section class="headline" aria-label="First stall" aria-live="polite" data-urgency={urgency.name}>
    <div>
      <h2>"First stall"</h2>
      if first is some(found) and found.stall is some(stall) {
        lane = awaited_lane(found) else found.machine.lane
        <p class="answer">
          "{found.machine.name} runs out of {shortage(found)} " <em>{found.runway.from_now()}</em>
        </p>
        <p class="why">{reason(lane, stall.station, stall.need)}</p>
        if awaited_lane(found) is not none and first_out_of_stakes(desk.job) is some(next) {
          <p class="why stakes">
            "{next.machine.name} is the first to run out of stakes, {next.time.from_now()}. {reason(next.machine.lane, next.station, next.need)}"
          </p>
        }
      } else if desk.forecasts.is_empty() {
        <p class="answer">"No machines yet"</p>
        <p class="why">"Add one to see where it will run out of stakes."</p>
        <button class="small" on.click={overlay.open(:machine(:left_subgrade))}>
          "Add a machine"
        </button>
      } else {
        <p class="answer">"Nothing will stall"</p>
        <p class="why">"Every machine is clear to the end of the road."</p>
      }
    </div>
    <div class="picture"><MachineArt layer={first?.machine.lane.layer else :subgrade}/></div>
  </section>
}

// `lane` is the one whose card holds the machine up.
fn reason(lane: Lane, station: Station, need: Need) -> Text {
  place = "{lane.label} at {desk.station(station)}"
  match need {
    :stakes => "{place} needs staking."
    :check => "{place} is staked, but not checked."
    :ground => "{place} won't be built in time."
  }
}
