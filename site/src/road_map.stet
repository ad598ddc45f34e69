// The road from above, with a band of cards for each lane and the machines on top.
import widgets/range_slider { Range }
import ./art { MachineArt }
import ./card { Card, Status }
import ./desk
import ./forecast { Forecast }
import ./lane { Lane }
import ./look_ahead { LookAhead }
import ./outlook { awaited_lane, shortage, urgency_of }
import ./overlay
import ./road { Road }
import ./scale { Scale }
import ./track { Track }

const whole_road = Range { low: 0, high: 100 }

var zoom = whole_road

pub fn show_whole_road() { @zoom = whole_road }

pub view RoadMap() {
  live scale = Scale.zoomed(desk.job.road.span, @zoom.low, @zoom.high)

  <section class="map panel" aria-label="Map of the road">
    <LookAhead/>
    <div class="lanes" class.previewing={look_ahead.is_previewing}>
      <Ruler scale={@scale}/>
      for lane in Lane.all {
        if lane == :right_paving { <div class="centerline"></div> }
        <LaneRow
          lane={lane}
          road={look_ahead.shown.road}
          forecast={look_ahead.shown.forecasts.first_where(it => it.machine.lane == lane)}
          scale={@scale}
        />
      }
    </div>
    <footer>
      <Legend/>
      <div class="zoom">
        "Zoom"
        <range_slider.Slider
          aria-label="Zoom"
          low_label="Start of the map"
          high_label="End of the map"
          value={edit @zoom}
        />
      </div>
    </footer>
  </section>
}

view Ruler(scale: Scale) {
  <div class="ruler" aria-hidden="true">
    for tick in scale.ticks() {
      <span style.left="{scale.left(tick)}%">{desk.station(tick)}</span>
    }
  </div>
}

view LaneRow(lane: Lane, road: Road, forecast: Forecast?, scale: Scale) {
  <div class="lane" data-lane={lane.name}>
    <LaneName lane={lane}/>
    <Track lane={lane} scale={scale}>
      for card in road.strip(lane).cards key card.span.from {
        if not card.span.overlaps(scale.shown) { continue }
        is_on_board = not look_ahead.is_previewing or desk.job.road.strip(lane).cards.has(card)
        <Band card={card} is_on_board={is_on_board} scale={scale}/>
      }
      <Planned lane={lane} scale={scale}/>
      if forecast is some(found) { <Runway forecast={found} scale={scale}/> }
    </Track>
  </div>
}

view LaneName(lane: Lane) {
  machine = desk.job.machine_in(lane)

  <div class="name">
    <strong>{lane.label}</strong>
    <button
      class="plain"
      aria-label={
        if machine is some(it) { "Change {it.name}" } else { "Add a machine to {lane.label}" }
      }
      on.click={overlay.open(:machine(lane))}
    >
      if machine is some(it) {
        "{it.name}" <span class="wide-only">" · {desk.length(it.pace)}/day"</span>
      } else {
        "+ Add machine"
      }
    </button>
  </div>
}

// The keyboard finds the job's cards on the board, so it only stops here at those of a preview.
view Band(card: Card, is_on_board: Bool, scale: Scale) {
  shown = card.span.within(scale.shown)
  label = "{card.state.status.label}, {desk.range(card.span)}"

  <div
    class="band ground"
    class.flagged={card.state.is_flagged()}
    data-status={card.state.status.name}
    role="img"
    aria-label={label}
    tabindex={if is_on_board { none } else { 0 }}
    data-tip={label}
    style.left="{scale.left(shown.from)}%"
    style.width="{scale.width(shown)}%"
  >
    if card.state.revision > 1 and not card.state.is_flagged() {
      <span class="revision">"Rev {card.state.revision}"</span>
    }
  </div>
}

// Brackets for tomorrow's tasks, numbered as they are in the list.
view Planned(lane: Lane, scale: Scale) {
  for i, task in desk.plan.tasks key i {
    if task.lane != lane or not task.span.overlaps(scale.shown) { continue }
    shown = task.span.within(scale.shown)
    <div class="planned" style.left="{scale.left(shown.from)}%" style.width="{scale.width(shown)}%">
      <span class="task-number">"{i + 1}"</span>
    </div>
  }
}

// A machine, and a line from it to where it has to stop.
view Runway(forecast: Forecast, scale: Scale) {
  machine = forecast.machine
  way = machine.way_to(forecast.end).within(scale.shown)

  // The stall's flag flies away from the machine, unless that would take it off the map.
  room = if awaited_lane(forecast) is none { 10.0 } else { 20.0 }
  flips_beyond = if machine.heading == :up { 100.0 - room } else { room }

  <div
    class="rig"
    data-heading={machine.heading.name}
    data-urgency={urgency_of(forecast, desk.job.crew.lead).name}
  >
    <div
      class="runway"
      style.left="{scale.left(way.from)}%"
      style.width="{scale.width(way)}%"
    ></div>
    if forecast.stall is some(stall) and scale.shown.reaches(stall.station) {
      <div
        class="stall"
        class.for-ground={stall.need == :ground}
        class.flipped={scale.left(stall.station) > flips_beyond}
        style.left="{scale.left(stall.station)}%"
      >
        if stall.need == :ground {
          <span class="wide-only">"No {shortage(forecast)} {forecast.runway.from_now()}"</span>
        }
        <span class.narrow-only={stall.need == :ground}>
          if forecast.runway.work == 0 { "Stalled" } else { {forecast.runway.label()} }
        </span>
      </div>
    }
    if scale.shown.reaches(machine.position) {
      <div class="machine" style.left="{scale.left(machine.position)}%">
        <MachineArt layer={machine.lane.layer}/>
      </div>
    }
  </div>
}

view Legend() {
  <ul class="legend">
    for status in Status.all {
      <li><span class="ground" data-status={status.name}></span>{status.label}</li>
    }
    <li><span class="ground flagged" data-status="built"></span>"Flagged"</li>
    <li><span class="planned"></span>"Tomorrow"</li>
    <li><span class="pennant"></span>"No stakes"</li>
    <li><span class="pennant for-ground"></span>"No layer below"</li>
  </ul>
}
