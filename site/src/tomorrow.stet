// Tomorrow's staking, as a list to tick off, print or send to the crew.
import icons { Icon }
import widgets/toasts
import ./desk
import ./list_words { behind_title, cautions, deadline, ground_title, list_as_text, order }
import ./outlook { awaited_lane, shortage }
import ./overlay
import ./plan { Task, total_length }
import ./road { LaneCard }
import ./stretch_words { stretch_details }

live is_list_empty = desk.plan.tasks.is_empty()
  and desk.waiting_behind.is_empty()
  and desk.waiting_on_ground.is_empty()

pub view Tomorrow() {
  live tasks = desk.plan.tasks
  live crew = desk.job.crew

  <section class="tomorrow panel">
    <header>
      <h2>"Tomorrow's staking"</h2>
      <div class="buttons">
        <button
          class="ghost icon small"
          aria-label="Copy the list"
          data-tip="Copy the list"
          disabled={@is_list_empty}
          on.click={copy_list()}
        >
          <Icon name={icons.clipboard_copy}/>
        </button>
        <button
          class="ghost icon small"
          aria-label="Print"
          data-tip="Print"
          on.click={Window.print()}
        >
          <Icon name={icons.printer}/>
        </button>
        <button
          class="ghost icon small"
          aria-label="Crew settings"
          data-tip="Crew settings"
          on.click={overlay.open(:crew)}
        >
          <Icon name={icons.sliders_horizontal}/>
        </button>
      </div>
    </header>
    <p class="load">
      "{desk.length(total_length(@tasks))} of the crew's {desk.length(@crew.capacity)}, aiming {@crew.lead.with_noun("day", "days")} ahead"
    </p>
    <div class="meter">
      <span style.width="{total_length(@tasks) * 100 / @crew.capacity}%"></span>
    </div>
    <ol tabindex="-1">
      for i, task in @tasks key (task.lane, task.span.from) {
        <TaskRow number={i + 1} task={task}/>
      }
    </ol>
    <Outcome/>
    <Waiting title={behind_title} lines={desk.waiting_behind}/>
    <Waiting title={ground_title} lines={desk.waiting_on_ground}/>
  </section>
}

view TaskRow(number: Int, task: Task) {
  live next = task.next_status()
  live button_id: HtmlName = "mark-{task.lane.name}-{task.span.from}"

  fn mark() {
    // Staking replaces this button with the check's, and the keyboard should follow. The focus only
    // moves once the tick is drawn. If the task has by then joined a check at a lower station, no
    // button has this id, and the focus falls to the list, as it does after a check.
    if @next == :staked { Window.focus(@button_id) }
    desk.tick(task)
  }

  <li>
    <span class="task-number">"{number}"</span>
    <div>
      <button class="order plain" on.click={overlay.open(:stretch(task.lane, task.span))}>
        {order(desk.job, task.stretch())}
      </button>
      <p class="details">{stretch_details(task.stretch(), desk.job.units)}</p>
      <p class="due" class.danger={task.due.is_under(1)}>{deadline(desk.job, task)}</p>
      for words in cautions(desk.job, task.stretch()) { <p class="caution">"{words}"</p> }
    </div>
    // The key makes the check a new button, which the rest of a double click or tap doesn't press.
    <button
      key={@next}
      id={@button_id}
      class="done small"
      aria-label="Mark task {number} {@next.name}"
      on.click={mark()}
    >
      "Mark {@next.name}"
    </button>
  </li>
}

view Outcome() {
  live lead = desk.job.crew.lead.with_noun("day", "days")

  if desk.job.machines.is_empty() {
    <p class="outcome">"The list fills in once there's a machine to stay ahead of."</p>
  } else if desk.stall_after_list is some(first) {
    overflow = desk.plan.overflow
    waiting = desk.waiting_on_ground.sum(it => it.card.span.length())
    <div class="outcome short">
      <p>
        if @is_list_empty { "There's nothing to stake. " }
        if desk.plan.tasks.is_empty() { "The " } else { "Once this is all checked, the " }
        "first stall is {first.runway.from_now()}"
        if awaited_lane(first) is not none {
          ", when {first.machine.name} runs out of {shortage(first)}"
        }
        "."
        if not overflow.is_empty() {
          " Staying {@lead} ahead takes {desk.length(total_length(overflow))} more."
          if waiting > 0 {
            " Another {desk.length(waiting)} is waiting on the layer below."
          }
        }
      </p>
      if not overflow.is_empty() {
        <details>
          <summary>"What doesn't fit"</summary>
          for task in overflow key (task.lane, task.span.from) {
            <p class="overflow">"{order(desk.job, task.stretch())}, {task.lane.label}"</p>
          }
        </details>
      }
    </div>
  } else {
    <p class="outcome">
      if @is_list_empty { "There's nothing to stake. " }
      if desk.plan.tasks.is_empty() { "No " } else { "Once this is all checked, no " }
      "machine will stall for at least {@lead}."
    </p>
  }
}

view Waiting(title: Str, lines: [LaneCard]) {
  if lines.is_empty() { return }
  <div class="waiting" role="group" aria-label={title}>
    <h3>{title}</h3>
    <ul tabindex="-1">
      for it in lines key (it.lane, it.card.span.from) {
        <li>
          <button class="order plain" on.click={overlay.open(:stretch(it.lane, it.card.span))}>
            {order(desk.job, it)}
          </button>
          <p class="details">{stretch_details(it, desk.job.units)}</p>
          for words in cautions(desk.job, it) { <p class="caution">"{words}"</p> }
        </li>
      }
    </ul>
  </div>
}

action copy_list() {
  skip if running

  text = list_as_text(desk.job, desk.plan.tasks, desk.waiting_behind, desk.waiting_on_ground)
  if await Clipboard.write(text) {
    toasts.show("The list is copied.", kind: :success)
  } else {
    toasts.show("This browser wouldn't copy the list.", kind: :error)
  }
}
