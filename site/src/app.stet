import ./art { Logo }
import ./desk
import ./road_map { RoadMap }

view Page() {
  <div class="page">
    <header>
      <Logo/>
      <hgroup>
        <h1>{desk.job.name}</h1>
        <p>
          "Staking Ahead of Graders · {desk.range(desk.job.road.span)} · Rev {desk.job.road.revision()}"
        </p>
      </hgroup>
    </header>
    <main><RoadMap/></main>
  </div>
}
