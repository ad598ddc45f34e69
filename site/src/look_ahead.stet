// The controls that run the map forward in time. They never change the job.
import icons { Icon }
import ./days { Days }
import ./desk
import ./scene

const last_tenth = 50

var tenths = 0
var is_list_done = false

pub live is_previewing = @tenths > 0 or @is_list_done

pub live shown =
  scene.look_ahead(desk.job, @tenths, if @is_list_done { desk.plan.tasks } else { [] })

pub fn back_to_now() {
  play.stop()
  (@tenths, @is_list_done) = (0, false)
}

// A change to the job should be seen as it is, and not through a preview.
task follow_the_job {
  restart on desk.job

  back_to_now()
}

action play() {
  skip if running

  if @tenths == last_tenth { @tenths = 0 }
  while @tenths < last_tenth {
    @tenths += 1
    await sleep(140ms)
  }
}

pub view LookAhead() {
  <div class="look-ahead" class.previewing={@is_previewing}>
    <button class="small" on.click={if play.running { play.stop() } else { play() }}>
      if play.running {
        <Icon name={icons.pause}/> "Pause"
      } else {
        <Icon name={icons.play}/> "Play ahead"
      }
    </button>
    <input
      type="range"
      aria-label="Tenths of a day ahead"
      min="0"
      max={last_tenth}
      value={edit @tenths}
      on.input={play.stop()}
    />
    <output>
      if @tenths == 0 { "Now" } else { "In {Days { work: @tenths, pace: 10 }.label()}" }
    </output>
    <label>
      <input type="checkbox" role="switch" checked={edit @is_list_done}/>"With tomorrow's list done"
    </label>
    if @is_previewing {
      <button class="small ghost end" on.click={back_to_now()}>"Leave the preview"</button>
    } else {
      <span class="hint end">"Click a card, or drag across part of one"</span>
    }
  </div>
}
