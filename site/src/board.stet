// The cards in a column for each status.
import icons { Icon }
import extra/sortable
import widgets/toasts
import ./card { Status, can_move }
import ./desk
import ./lane { Lane, Layer, Side }
import ./outlook { is_stopped_by, urgency_of }
import ./overlay
import ./road { Edit, LaneCard }
import ./scale { Scale }
import ./span { Station }
import ./stretch_words { accepted_note, flag_note, stretch_details, stretch_name }

pub view Board() {
  var side: Side? = none
  var layer: Layer? = none

  live columns = desk.job.road.columns(@side, @layer)
  live board = sortable.board(
    @columns,
    it => (it.lane, it.card.span.from),
    it => name_of(it),
    on.move: drop(value),
  )

  // Cards keep the road's order, so only a move to another column means anything.
  fn drop(move: sortable.Move<(Lane, Station)>) {
    if move.from.list == move.to.list { return }
    move_card(@columns[move.from.list][move.from.index], Status.all[move.to.list])
  }

  <div class="filters">
    <div class="segmented" role="group" aria-label="Side">
      <button aria-pressed={@side is none} on.click={@side = none}>"Both sides"</button>
      for choice in Side.all {
        <button aria-pressed={@side == choice} on.click={@side = choice}>{choice.label}</button>
      }
    </div>
    <div class="segmented" role="group" aria-label="Layer">
      <button aria-pressed={@layer is none} on.click={@layer = none}>"All layers"</button>
      for choice in Layer.all {
        <button aria-pressed={@layer == choice} on.click={@layer = choice}>{choice.label}</button>
      }
    </div>
  </div>
  <div class="board">
    for at, status in Status.all key status {
      <section class="column" data-status={status.name}>
        <h3>
          <span class="ground" data-status={status.name}></span>
          {status.label}
          <small>{desk.length(@columns[at].sum(it => it.card.span.length()))}</small>
        </h3>
        <sortable.Column board={@board} index={at} label={status.label} class="cards">
          view row(it) { <CardFace item={it}/> }
        </sortable.Column>
        if @columns[at].is_empty() { <p class="nothing">"Nothing is {status.name}."</p> }
      </section>
    }
  </div>
}

view CardFace(item: LaneCard) {
  (span, state) = (item.card.span, item.card.state)
  scale = Scale { shown: desk.job.road.span }

  // The title is a button for the keyboard's sake, and its click arrives here too.
  <div class="face" role="presentation" on.click={overlay.open(:stretch(item.lane, span))}>
    <button class="title plain" aria-label="Open {name_of(item)}">{desk.range(span)}</button>
    <p class="details">{stretch_details(item, desk.job.units)}</p>
    <div class="whereabouts">
      <span style.left="{scale.left(span.from)}%" style.width="{scale.width(span)}%"></span>
    </div>
    if flag_note(state) is some(note) { <p class="note flag"><Icon name={icons.flag}/>"{note}"</p> }
    if accepted_note(state) is some(note) { <p class="note accepted">"{note}"</p> }
    for forecast in desk.forecasts key forecast.machine.lane {
      if is_stopped_by(forecast, item) {
        <p class="note stops" data-urgency={urgency_of(forecast, desk.job.crew.lead).name}>
          <Icon name={icons.octagon_alert}/>
          "Stops {forecast.machine.name} {forecast.runway.from_now()}"
        </p>
      }
    }
    if state.status.next() is some(next) {
      <button
        class="forward ghost icon small"
        aria-label="Mark {name_of(item)} {next.name}"
        data-tip="Mark it all {next.name}"
        on.click={
          event.stop_propagation()
          move_card(item, next)
        }
      >
        <Icon name={icons.arrow_right}/>
      </button>
    }
  </div>
}

fn name_of(item: LaneCard) -> Text { stretch_name(item.lane, item.card.span, desk.job.units) }

fn move_card(item: LaneCard, to: Status) {
  from = item.card.state.status
  if can_move(from, to) {
    desk.change_cards(Edit { lanes: [item.lane], span: item.card.span, change: :move(from, to) })
  } else if from.next() is some(next) {
    toasts.show("That stretch has to be {next.name} first.", kind: :warning)
  } else {
    toasts.show("Built work can only go back to Requested, to be done again.", kind: :warning)
  }
}
