import icons { Icon }
import widgets/dialog
import widgets/shortcuts { Command }
import widgets/tabs
import widgets/toasts
import widgets/tooltips
import ./board { Board }
import ./crew_dialog { CrewDialog }
import ./day_dialog { DayDialog }
import ./desk
import ./ends_dialog { EndsDialog }
import ./headline { Headline }
import ./help_dialog { HelpDialog }
import ./job_menu { JobMenu, NewJobDialog, OpenFileDialog, RenameDialog }
import ./machine_dialog { MachineDialog }
import ./overlay
import ./road_map { RoadMap }
import ./setback_dialog { DamageDialog, DesignDialog }
import ./stretch_dialog { StretchDialog }
import ./tables { DiaryTable, MachineTable }
import ./tomorrow { Tomorrow }

type Shortcut = undo | redo | help

const commands = [
  Command { id: Shortcut.undo, label: "Undo", keys: "mod+z" },
  Command { id: Shortcut.redo, label: "Redo", keys: "mod+shift+z" },
  Command { id: Shortcut.help, label: "Show this help", keys: "?" },
]

fn run(shortcut: Shortcut) {
  // An open form relies on the job staying as it is.
  if overlay.current is not none { return }
  match shortcut {
    :undo => desk.undo_change()
    :redo => desk.redo_change()
    :help => overlay.open(:help)
  }
}

view Page() {
  var listener = shortcuts.Listener()

  <div
    class="page"
    on.keydown={if @listener.press(event, commands) is some(shortcut) { run(shortcut) }}
  >
    <Header/>
    if desk.is_unsaved {
      <p class="alert danger" role="alert">
        "Your latest change wasn't saved in this browser. To keep it, save a copy from the Job menu."
      </p>
    } else if desk.is_unreadable {
      <p class="alert warning" role="alert">
        "The job saved in this browser couldn't be read, so it isn't the one shown here. "
        "To download it, choose “Save the unread job” from the Job menu."
      </p>
    }
    <main>
      <div class="work">
        <RoadMap/>
        <Lists/>
      </div>
      <div class="outlook"><Headline/><Tomorrow/></div>
    </main>
    <Dialogs/>
    <dialog.ConfirmDialog/>
    <toasts.ToastList/>
    <tooltips.Tooltips/>
  </div>
}

table Tab  | label: Str {
  board    | "Board"
  machines | "Machines"
  diary    | "Diary"
}

view Lists() {
  var selected = Tab.board

  <div class="lists">
    <tabs.Tabs
      id="lists"
      aria-label="Lists"
      items={Tab.all}
      selected={@selected}
      on.select={@selected = value}
    >
      view label(tab) { {tab.label} }
    </tabs.Tabs>
    <tabs.Panel id="lists">
      match @selected {
        :board => <Board/>
        :machines => <div class="panel"><MachineTable/></div>
        :diary => <div class="panel"><DiaryTable/></div>
      }
    </tabs.Panel>
  </div>
}

view Dialogs() {
  current = overlay.current else return

  match current {
    :stretch(lane, span) => <StretchDialog lane={lane} opened={span}/>
    :machine(lane) => <MachineDialog opened={lane}/>
    :crew => <CrewDialog/>
    :day => <DayDialog/>
    :new_job => <NewJobDialog/>
    :rename => <RenameDialog/>
    :ends => <EndsDialog/>
    :open_file => <OpenFileDialog/>
    :help => <HelpDialog><shortcuts.Sheet commands={commands}/></HelpDialog>
    :damage => <DamageDialog/>
    :design => <DesignDialog/>
  }
}

view Header() {
  <header>
    <img src="/icon.svg" alt="" width="32" height="32"/>
    <hgroup>
      <h1>{desk.job.name}</h1>
      <p>
        <span class="wide-only">"Staking Ahead of Graders · "</span>
        "{desk.range(desk.job.road.span)} · Rev {desk.job.road.revision()}"
      </p>
    </hgroup>
    <div class="tools">
      <button
        class="ghost icon"
        aria-label="Undo"
        data-tip="Undo"
        disabled={not desk.can_undo}
        on.click={desk.undo_change()}
      >
        <Icon name={icons.undo_2}/>
      </button>
      <button
        class="ghost icon"
        aria-label="Redo"
        data-tip="Redo"
        disabled={not desk.can_redo}
        on.click={desk.redo_change()}
      >
        <Icon name={icons.redo_2}/>
      </button>
      <button
        class="ghost icon"
        aria-label="How it works"
        data-tip="How it works"
        on.click={overlay.open(:help)}
      >
        <Icon name={icons.circle_question_mark}/>
      </button>
      <JobMenu/>
    </div>
    <div class="tools events">
      <button on.click={overlay.open(:damage)}>
        <Icon name={icons.triangle_alert}/>"Report damage"
      </button>
      <button on.click={overlay.open(:design)}>
        <Icon name={icons.drafting_compass}/>"Design change"
      </button>
      <button class="primary" disabled={desk.job.machines.is_empty()} on.click={overlay.open(:day)}>
        <Icon name={icons.sunset}/>"Log the day"
      </button>
    </div>
  </header>
}
