// The road from above, with a band of cards for each lane and the machines on top.
import ./art { MachineArt }
import ./card { Card, Status }
import ./desk
import ./forecast { Forecast }
import ./lane { Lane }
import ./road { Road }
import ./scale { Scale }

pub view RoadMap() {
  live scale = Scale { shown: desk.job.road.span }

  <section class="map panel" aria-label="Map of the road">
    <div class="scroller">
      <div class="lanes">
        <Ruler scale={@scale}/>
        for lane in Lane.all {
          if lane == :right_paving { <div class="centerline"></div> }
          <LaneRow
            lane={lane}
            road={desk.job.road}
            forecast={desk.forecasts.first_where(it => it.machine.lane == lane)}
            scale={@scale}
          />
        }
      </div>
    </div>
    <footer><Legend/></footer>
  </section>
}

view Ruler(scale: Scale) {
  <div class="ruler" aria-hidden="true">
    for tick in scale.ticks() {
      <span style.left="{scale.left(tick)}%">{desk.station(tick)}</span>
    }
  </div>
}

view LaneRow(lane: Lane, road: Road, forecast: Forecast?, scale: Scale) {
  <div class="lane" data-lane={lane.name}>
    <div class="name"><small>{lane.side.label}</small>" {lane.layer.label}"</div>
    <div class="track">
      for card in road.strip(lane).within(scale.shown) key card.span.from {
        <Band card={card} scale={scale}/>
      }
      if forecast is some(found) { <Runway forecast={found} scale={scale}/> }
    </div>
  </div>
}

view Band(card: Card, scale: Scale) {
  <div
    class="band ground"
    class.flagged={card.state.is_flagged()}
    data-status={card.state.status.name}
    style.left="{scale.left(card.span.from)}%"
    style.width="{scale.width(card.span)}%"
  >
    if card.state.revision > 1 { <span class="revision">"Rev {card.state.revision}"</span> }
  </div>
}

// A machine, and a line from it to where it has to stop.
view Runway(forecast: Forecast, scale: Scale) {
  machine = forecast.machine
  way = machine.way_to(forecast.end).within(scale.shown)

  <div
    class="rig"
    data-heading={machine.heading.name}
    data-urgency={forecast.urgency(desk.job.crew.lead).name}
  >
    <div
      class="runway"
      style.left="{scale.left(way.from)}%"
      style.width="{scale.width(way)}%"
    ></div>
    if forecast.stall is some(stall) and scale.shown.reaches(stall.station) {
      <div
        class="stall"
        class.flipped={scale.left(stall.station) > 92.0}
        style.left="{scale.left(stall.station)}%"
      >
        <span>
          if forecast.runway.work == 0 { "Stalled" } else { {forecast.runway.label()} }
        </span>
      </div>
    }
    if scale.shown.reaches(machine.position) {
      <div class="machine" style.left="{scale.left(machine.position)}%">
        <MachineArt layer={machine.lane.layer}/>
      </div>
    }
  </div>
}

view Legend() {
  <ul class="legend">
    for status in Status.all {
      <li><span class="ground" data-status={status.name}></span>{status.label}</li>
    }
    <li><span class="ground flagged" data-status="built"></span>"Flagged"</li>
  </ul>
}
