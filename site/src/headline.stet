// Where work will stall first.
import ./art { MachineArt }
import ./desk
import ./forecast { Forecast, first_stall }
import ./overlay

pub view Headline() {
  first = first_stall(desk.forecasts)
  urgency = first?.urgency(desk.job.crew.lead) else :easy

  <section class="headline" aria-label="First stall" aria-live="polite" data-urgency={urgency.name}>
    <div>
      <h2>"First stall"</h2>
      if first is some(found) {
        <p class="answer">
          "{found.machine.name} runs out of {found.shortage()} " <em>{found.runway.from_now()}</em>
        </p>
        <p class="why">{reason(found)}</p>
        if found.awaited_lane() is not none and desk.job.first_out_of_stakes() is some(next) {
          <p class="why stakes">
            "{next.machine.name} is the first to run out of stakes, {next.runway.from_now()}. {reason(next)}"
          </p>
        }
      } else if desk.forecasts.is_empty() {
        <p class="answer">"No machines yet"</p>
        <p class="why">"Add one to see where it will run out of stakes."</p>
        <button class="small" on.click={overlay.open(:machine(:left_subgrade))}>
          "Add a machine"
        </button>
      } else {
        <p class="answer">"Nothing will stall"</p>
        <p class="why">"Every machine is clear to the end of the road."</p>
      }
    </div>
    <div class="picture"><MachineArt layer={first?.machine.lane.layer else :subgrade}/></div>
  </section>
}

fn reason(stalled: Forecast) -> Text {
  place =
    "{(stalled.awaited_lane() else stalled.machine.lane).label} at {desk.station(stalled.end)}"
  match stalled.stall?.need {
    some(:ground) => "{place} won't be built in time."
    some(:check) => "{place} is staked, but not checked."
    else => "{place} needs staking."
  }
}
