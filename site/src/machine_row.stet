// Asks where a machine has got to, for each form that logs its move.
import ./desk
import ./moves { Answer, verdict_on }

// `answer` is one of the form's `answers`, and `typed` is where the form keeps its text.
pub view MachineRow(answer: Answer, answers: [Answer], edit typed: Text) {
  machine = answer.machine

  <div class="machine-row">
    <div>
      <strong>{machine.name}</strong>
      <small>"{machine.lane.label}, from {desk.station(machine.position)}"</small>
    </div>
    <input aria-label="{machine.name} got to" autocomplete="off" value={edit @typed}/>
    match verdict_on(desk.job, answer, answers) {
      :builds(length) => <small class="result">"Builds {desk.length(length)}"</small>
      :refused(why, missing_ground) => {
        <small class="result danger">"{why}"</small>
        if missing_ground is some(words) { <small class="obstacle danger">"{words}"</small> }
      }
    }
  </div>
}
