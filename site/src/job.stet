// Everything that the page saves: the road's cards, the machines, the crew and the diary.
import json { Json }
import ./diary { Entry }
import ./forecast { Forecast, forecast }
import ./lane { Lane }
import ./machine { Machine }
import ./plan { Crew, Plan, plan }
import ./road { Edit, Road }
import ./span { Span, Station }
import ./units { Units }

pub type Job {
  pub name: Text,
  pub readonly units: Units,
  pub readonly road: Road,
  pub readonly machines: List<Machine> = [],
  pub crew: Crew = Crew {},
  pub readonly diary: List<Entry> = [],
}
  claim every machine in @machines { @road.span.reaches(machine.position) }
  // allow(slow-guard): There are only six lanes, and the test stops at the first one that's shared.
  claim every j in 0..@machines.size {
    every i in 0..j { @machines[i].lane != @machines[j].lane }
  }

pub Job is Json

pub fn Job.new(name: Str, units: Units, span: Span) -> Job {
  require not span.is_empty()

  Job { name, units, road: Road(span) }
}

// Changes the cards, and notes it in the diary. A change that applies to nothing leaves no note.
pub fn Job.make(edit self, made: Edit, at: Moment, note: Str = "") {
  proved require @road.allows(made.change)
  claim @road == (old @road).after(made) and @machines == old @machines

  if @road.trimmed(made) is some(trimmed) {
    @diary.push(Entry { at, made: trimmed, length: @road.length_affected_by(made), note })
  }

  @road = @road.after(made)
}

pub fn Job.machine_in(self, lane: Lane) -> Machine? { @machines.first_where(it => it.lane == lane) }

// Puts a machine in its lane, in place of any that was there.
pub fn Job.place(edit self, machine: Machine) {
  require @road.span.reaches(machine.position)

  if @machines.find_where(it => it.lane == machine.lane) is some(at) {
    @machines[at] = machine
  } else {
    @machines.push(machine)
  }
}

pub fn Job.remove_machine(edit self, lane: Lane) {
  if @machines.find_where(it => it.lane == lane) is some(at) { _ = @machines.remove(at) }
}

pub fn Job.forecast_of(self, machine: Machine) -> Forecast {
  forecast(@road.strip(machine.lane), machine)
}

// They're in the order of the map.
pub fn Job.forecasts(self) -> List<Forecast> {
  @machines.sorted_by(machine => Int(machine.lane)).map(machine => @forecast_of(machine))
}

pub fn Job.plan(self) -> Plan { plan(@road, @machines, @crew, @units.spacing) }

// Records that a lane's machine has worked its way to a station, and built what it crossed.
// Returns false, and changes nothing, if that's behind it or beyond its checked stakes.
pub fn Job.drive(edit self, lane: Lane, to: Station, at: Moment) -> Bool {
  claim result or identical(self, old self)

  // A day's work never leaves an unbuilt foot behind the machine.
  claim if result and (old self).machine_in(lane) is some(machine) {
    every foot in min(machine.position, to)..max(machine.position, to) {
      @road.at(lane, foot)?.status == :built
    }
  }

  machine = @machine_in(lane) else return false
  if not machine.way_to(@forecast_of(machine).end).reaches(to) { return false }
  @make(
    Edit { lanes: [lane], span: machine.way_to(to), change: :move(:checked, :built) },
    at,
    note: machine.name,
  )
  @place(Machine { ..machine, position: to })
  true
}
