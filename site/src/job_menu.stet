// Naming, starting, saving and opening whole jobs.
import browser
import icons { Icon }
import json
import uploads
import widgets/dialog
import widgets/menus { Menu, MenuItem }
import ./desk
import ./forms { FormDialog, RangeFields }
import ./job { Job }
import ./overlay
import ./sample { sample_job }
import ./span { every_station }
import ./typed_range { TypedRange }
import ./units { Units }

pub view JobMenu() {
  <Menu class="ghost" aria-label="Job">
    view label() {
      <Icon name={icons.folder}/> <span class="wide-only">"Job"</span>
    }
    <MenuItem on.click={overlay.open(:new_job)}>"Start a new job…"</MenuItem>
    <MenuItem on.click={overlay.open(:rename)}>"Rename…"</MenuItem>
    <MenuItem on.click={overlay.open(:ends)}>"Change the ends…"</MenuItem>
    <MenuItem on.click={save_copy()}>"Save a copy"</MenuItem>
    <SaveUnreadItem/>
    <MenuItem on.click={overlay.open(:open_file)}>"Open a copy…"</MenuItem>
    <MenuItem on.click={load_sample()}>"Load the sample"</MenuItem>
  </Menu>
}

// This looks in the browser's storage each time that the menu opens.
view SaveUnreadItem() {
  var is_offered = not desk.unread_jobs().is_empty()

  if @is_offered {
    <MenuItem on.click={save_unread()}>"Save the unread job"</MenuItem>
  }
}

fn save_unread() {
  for i, text in desk.unread_jobs() {
    Files.download(File([text], if i == 0 { "Unread job.json" } else { "Unread job {i + 1}.json" }))
  }
}

fn save_copy() {
  Files.download(File([json.encode(desk.job)], "{desk.job.name}.json"))
}

fn replace_job(job: Job) {
  desk.change_job(it => it = job)
  overlay.close()
}

fn replacement_warning() -> Text {
  "This replaces {desk.job.name}. Undo goes back {desk.undo_steps} changes, unless you leave the page or work in another tab, so save a copy if you need it."
}

action load_sample() {
  skip if running

  if await dialog.confirm("Load the sample?", detail: replacement_warning(), accept: "Load it") {
    replace_job(sample_job(Clock.now()))
  }
}

pub view NewJobDialog() {
  var name = ""
  var units = desk.job.units
  var typed = TypedRange {}

  live reading = @typed.read(@units, every_station)

  <FormDialog title="Start a new job" about={replacement_warning()}>
    <form on.submit={replace_job(Job(@name.trim(), @units, @reading.span() else return))}>
      <div class="pair">
        <label>"Name" <input autocomplete="off" maxlength="60" value={edit @name}/></label>
        <label>
          "Stations"
          <select value={edit @units}>
            for choice in Units.all {
              <option value={choice.name}>"In {choice.name}, as {choice.station(1250)}"</option>
            }
          </select>
        </label>
      </div>
      <RangeFields typed={edit @typed} reading={@reading} units={@units}/>
      <footer>
        <button type="button" class="ghost apart" on.click={save_copy()}>
          "Save a copy first"
        </button>
        <button class="primary" disabled={@name.is_blank() or @reading is not :valid(_)}>
          "Start"
        </button>
      </footer>
    </form>
  </FormDialog>
}

pub view RenameDialog() {
  var name = copy desk.job.name

  fn save() {
    desk.change_job(it => it.name = @name.trim())
    overlay.close()
  }

  <FormDialog title="Rename the job" about="The name heads the page and the crew's list.">
    <form on.submit={save()}>
      <label>"Name" <input autocomplete="off" maxlength="60" value={edit @name}/></label>
      <footer><button class="primary" disabled={@name.is_blank()}>"Save"</button></footer>
    </form>
  </FormDialog>
}

pub view OpenFileDialog() {
  var is_refused = false

  action open_file(files: List<File>) {
    restart if running

    text = await Files.read_text(files.first() else return)
    if json.try_decode<Job>(text else "") is some(job) {
      replace_job(job)
    } else {
      @is_refused = true
    }
  }

  <FormDialog title="Open a copy" about={replacement_warning()}>
    <uploads.DropZone class="empty" on.files={open_file(value)}>
      <p>"Drop a saved job here."</p>
      <uploads.FileButton accept=".json" multiple={false} on.files={open_file(value)}>
        "Choose a file"
      </uploads.FileButton>
    </uploads.DropZone>
    if @is_refused {
      <p class="alert danger" role="alert">
        "That file isn't a saved job, or it's been damaged. Nothing was changed."
      </p>
    }
  </FormDialog>
}
