// What damage or a design change would cost, and which machines its form asks about.
import ./forecast { Forecast, forecast_all, forecast_by_stakes, is_right_by_stakes }
import ./job { Job }
import ./lane { Lane }
import ./machine { Machine }
import ./moves { Answer, read_moves }
import ./road { Edit, Road }
import ./span { Station }

// A setback that's ready to be made, once `moves` are logged. `has_effect` goes by the road before
// them, so damage that a machine has since built over can still be entered, to log that move.
pub data Setback { made: Edit, moves: List<(Lane, Station)>, has_effect: Bool, cost: SetbackCost }

// `stakes` and `built` are the lengths within the setback, added up over its lanes.
pub data SetbackCost { stakes: Int, built: Int, stalls: List<Forecast> }

// Gives none if any of the answers is refused.
pub fn read_setback(job: Job, made: Edit, answers: [Answer]) -> Setback? {
  moves = try read_moves(job, answers)
  cost = cost_of_setback(job, made, moves)
  Setback { made, moves, has_effect: job.road.length_affected_by(made) > 0, cost }
}

// The cost is what it will be once the moves are logged.
fn cost_of_setback(job: Job, made: Edit, moves: [(Lane, Station)]) -> SetbackCost {
  // This copy's diary is thrown away, so any time will do.
  var logged = copy job
  if not logged.log_day(moves, Moment.epoch()) { panic("`read_moves` has checked each move") }
  SetbackCost {
    stakes: logged.road.length_of_stakes(made.lanes, made.span),
    built: logged.road.length_of(:built, made.lanes, made.span),
    stalls: sooner_stalls_on_any_layer(logged, made),
  }
}

// The forecasts, as they would then be, of the machines whose stall a change would bring forward.
// One may lose no stakes of its own, and just have to wait for a machine below that does.
pub fn sooner_stalls_on_any_layer(job: Job, made: Edit) -> List<Forecast> {
  before = forecast_all(job.road, job.machines)
  forecast_all(job.road.after(made), job.machines).filter(now => {
    before.any(was => was.machine.lane == now.machine.lane and now.runway.is_before(was.runway))
  })
}

// The machines that a setback would leave out of stakes sooner, in the order of the map. Each may
// have built to those stakes since it was last logged, so the form asks where it is.
pub fn machines_losing_stakes(job: Job, made: Edit) -> List<Machine> {
  job.machines
    .sorted_by(it => Int(it.lane))
    .filter(it => loses_stakes(forecast_by_stakes(job.road.strip(it.lane), it), made, job.road))
}

// Whether a setback to this road would bring forward a stall that's forecast by stakes alone.
fn loses_stakes(by_stakes: Forecast, made: Edit, road: Road) -> Bool {
  spec lane = by_stakes.machine.lane
  spec way = by_stakes.machine.way_to(by_stakes.end)

  proved require is_right_by_stakes(by_stakes, road.strip(lane))

  // That's just when the machine could have built to a stake that the setback takes away.
  claim if made.change is :damage | :redesign(_) and road.allows(made.change) {
    result == any foot in way.from..way.to {
      made.touches(lane, foot) and road.at(lane, foot)?.status == :checked
    }
  }

  machine = by_stakes.machine
  made.lanes.has(machine.lane)
    and forecast_by_stakes(road.strip(machine.lane).after(made.span, made.change), machine).end
      != by_stakes.end
}
