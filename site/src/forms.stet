// The parts that the dialogs share.
import icons { Icon }
import widgets/dialog
import ./overlay
import ./typed_range { Reading, TypedRange }
import ./units { Units }

// A stray click outside doesn't close it, so that nothing typed is lost.
pub view FormDialog(title: Str, about: Str, children: view()) {
  <dialog.AlertDialog class="form-dialog" aria-label={title} on.close={overlay.close()}>
    <h2>{title}</h2>
    <p class="about">{about}</p>
    children()
    <button type="button" class="close ghost icon" aria-label="Close" on.click={overlay.close()}>
      <Icon name={icons.x}/>
    </button>
  </dialog.AlertDialog>
}

pub view RangeFields(edit typed: TypedRange, reading: Reading, units: Units) {
  <div class="range">
    <div class="pair">
      <label>"From station" <input autocomplete="off" value={edit @typed.from}/></label>
      <label>"To station" <input autocomplete="off" value={edit @typed.to}/></label>
    </div>
    <p class="reading" role="status" class.danger={reading is :wrong(_)}>
      match reading {
        :unfinished => "Enter both stations, like {units.station(12_250)}."
        :wrong(why) => "{why}"
        :valid(span) => "{units.length(span.length())} of road"
      }
    </p>
  </div>
}
