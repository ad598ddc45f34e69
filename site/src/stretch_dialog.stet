// Moves a stretch of one lane, which may be part of a card or may cross several.
import locale
import widgets/range_slider { Range }
import ./card { Change }
import ./change_words { refusal }
import ./desk
import ./forms { FormDialog, RangeFields }
import ./lane { Lane }
import ./overlay
import ./road { Edit }
import ./scale { Scale }
import ./span { Span }
import ./stretch_words { flag_note }
import ./typed_range { TypedRange }

// These are the changes on offer. A button's words go on either side of the length that it affects.
table Choice | change: Change             | before: Str | after: Str        | is_forward: Bool {
  stake      | :move(:requested, :staked) | "Mark"      | "staked"          | true
  check      | :move(:staked, :checked)   | "Mark"      | "checked"         | true
  build      | :move(:checked, :built)    | "Mark"      | "built"           | true
  accept     | :accept                    | "Accept"    | "as built"        | true
  damage     | :damage                    | "Report"    | "damaged"         | false
  restake    | :move(:staked, :requested) | "Send"      | "back to restake" | false
  recheck    | :move(:checked, :staked)   | "Send"      | "back to recheck" | false
  rework     | :move(:built, :requested)  | "Send"      | "back for rework" | false
}

pub view StretchDialog(lane: Lane, opened: Span) {
  var typed = TypedRange.of(opened, desk.job.units)
  var note = ""

  // The dialog stays open after a refusal, so that the range can be narrowed.
  var refused: Edit? = none

  live reading = @typed.read(desk.job.units, desk.job.road.span)

  fn choose(made: Edit) {
    if refusal(desk.job, made) is not none {
      @refused = made
      return
    }

    desk.change_cards(made, note: @note)
    overlay.close()
  }

  <FormDialog
    title={lane.label}
    about="Narrow the range to move just part of a card. The rest stays where it is."
  >
    <div class="stack">
      <Picker lane={lane} bounds={opened} picked={@reading.span()} typed={edit @typed}/>
      <RangeFields typed={edit @typed} reading={@reading} units={desk.job.units}/>
      <label>"Note for the diary" <input placeholder="Optional" value={edit @note}/></label>
      if @reading is :valid(span) {
        <div class="choices">
          for choice in Choice.all {
            made = Edit { lanes: [lane], span, change: choice.change }
            length = desk.job.road.length_affected_by(made)
            if length == 0 { continue }
            <button class.primary={choice.is_forward} on.click={choose(made)}>
              "{choice.before} {desk.length(length)} {choice.after}"
            </button>
          }
        </div>
        if @refused is some(made) and made.span == span and refusal(desk.job, made) is some(why) {
          <p class="alert warning" role="alert">"{why}"</p>
        }
        <History lane={lane} span={span}/>
      }
    </div>
  </FormDialog>
}

// A drawing of the stretch that was opened, with a slider that goes from stake to stake.
view Picker(lane: Lane, bounds: Span, picked: Span?, edit typed: TypedRange) {
  var thumbs = thumbs_round(bounds)

  task follow_typing {
    restart on picked

    if picked is some(span) { @thumbs = thumbs_round(span.within(bounds)) }
  }

  // An end that was typed between two stakes stays there until its own thumb moves.
  fn slide() {
    // The fields may have been typed in either order, but the thumbs always go up station.
    if picked is some(span) { @typed = TypedRange.of(span, desk.job.units) }
    was = picked.map(span => thumbs_round(span.within(bounds)))
    if was?.low != @thumbs.low { @typed.from = desk.station(bounds.nearest(@thumbs.low)) }
    if was?.high != @thumbs.high { @typed.to = desk.station(bounds.nearest(@thumbs.high)) }
  }

  scale = Scale { shown: bounds }
  ends = thumbs_round(bounds)

  <div class="picker">
    <div class="drawing">
      for card in desk.job.road.strip(lane).within(bounds) key card.span.from {
        label = flag_note(card.state) else "{card.state.status.label} · Rev {card.state.revision}"
        <div
          class="ground"
          class.flagged={card.state.is_flagged()}
          data-status={card.state.status.name}
          style.width="{scale.width(card.span)}%"
        >
          <span>"{label}"</span>
        </div>
      }
      if picked?.within(bounds) is some(span) {
        <div
          class="picked"
          style.left="{scale.left(span.from)}%"
          style.width="{scale.width(span)}%"
        ></div>
      }
    </div>
    <range_slider.Slider
      aria-label="Part to move"
      low_label="Start of the part"
      high_label="End of the part"
      min={ends.low}
      max={ends.high}
      step={desk.job.units.spacing}
      value={edit @thumbs}
      on.input={slide()}
    />
  </div>
}

// The nearest stakes outside a span.
fn thumbs_round(span: Span) -> Range {
  spacing = desk.job.units.spacing
  Range { low: span.from / spacing * spacing, high: span.to.ceil_div(spacing) * spacing }
}

view History(lane: Lane, span: Span) {
  entries = desk.job.diary.filter(entry => entry.touches(lane, span)).reversed()

  if entries.is_empty() { return }
  <div class="history">
    <h3>"Latest changes here"</h3>
    <ul>
      for i, entry in entries[..min(entries.size, 3)] key i {
        <li>
          <span class="what">
            "{entry.title()}, {desk.range(entry.made.span)}"
            if not entry.note.is_empty() { ": {entry.note}" }
          </span>
          <small class="muted">{locale.moment_date(entry.at, :month_and_day)}</small>
        </li>
      }
    </ul>
  </div>
}
