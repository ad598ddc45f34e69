// Runs drawn steps on a whole job, and on a slow model that keeps a note for every foot. The model
// is written from README.md, and calls none of the job's rules.
import json
import random
import ./card { Card, Change, State, Status }
import ./ends { cost_of_ends }
import ./forecast { Forecast, first_stall }
import ./ground { Obstacle, obstacle_to }
import ./helpers { advanced, saved_with }
import ./job { Job }
import ./lane { Lane, Side }
import ./machine { Heading, Machine }
import ./out_of_stakes { OutOfStakes, first_out_of_stakes }
import ./outlook { awaited_lane, forecasts_of, stall_after }
import ./plan { Crew, Lead, Task }
import ./road { Edit, LaneCard, Road }
import ./scene { look_ahead }
import ./setback { machines_losing_stakes, sooner_stalls_on_any_layer }
import ./sheet { plan_for }
import ./span { Span, Station }
import ./typed_range { TypedRange }
import ./units { Units }
import ./waiting { waiting_on_ground }

// Neither end is at a stake, in feet or in meters.
const start = 1013
const length = 420

type Offset = Int where 0 <= it <= length
type Slow = Int where 1 <= it <= 150

data Rig { offset: Offset, pace: Slow, heading: Heading }

type Setback = damage | redesign

type Step =
  | move(Lane, Offset, Offset, Status, Status)
  | build(Lane, Offset, Offset)
  | rework(Lane, Offset, Offset)
  | damage(Lane, Offset, Offset)
  | accept(Lane, Offset, Offset)
  | redesign(List<Lane>, Offset, Offset)
  | place(Lane, Rig)
  | remove(Lane)
  | drive(Lane, Offset)
  | drive_side(Side, Slow, Slow, Slow)
  | setback(Lane, Offset, Offset, Setback, Slow)
  | set_crew(Offset, Lead)
  | change_ends(Offset, Offset)

type Steps = List<Step> where it.size <= 12

// `feet` and `rigs` have an item for each lane. The road is just the feet between `from` and `to`.
type Model {
  feet: List<List<State>>,
  rigs: List<Rig?>,
  revision: Int = 1,
  from: Int = 0,
  to: Int = length,
}

fn model_after(was: State, change: Change) -> State {
  restarted = State { status: :requested, revision: was.revision }
  match change {
    :move(from, to) => {
      is_allowed =
        Int(to) == Int(from) + 1 or to == :requested or (from == :checked and to == :staked)
      if was.status == from and is_allowed { State { ..restarted, status: to } } else { was }
    }
    :damage => if was.status == :built { was } else { restarted }
    :accept => State { ..was, is_accepted: was.built_to is not none }
    :redesign(revision) if was.status == :built => State {
      ..was,
      revision,
      built_to: was.built_to else was.revision,
      is_accepted: false,
    }
    :redesign(revision) => State { ..restarted, revision }
  }
}

// Returns each lane and foot that it altered.
fn Model.change(edit self, lanes: [Lane], a: Int, b: Int, change: Change) -> List<(Int, Int)> {
  var altered = List<(Int, Int)>()
  for lane in lanes {
    for foot in min(a, b)..max(a, b) {
      if not (@from <= foot < @to) { continue }
      now = model_after(@feet[Int(lane)][foot], change)
      if now != @feet[Int(lane)][foot] { altered.push((Int(lane), foot)) }
      @feet[Int(lane)][foot] = now
    }
  }

  if not altered.is_empty() and change is :redesign(revision) { @revision = revision }
  altered
}

fn Model.change_ends(edit self, from: Int, to: Int) {
  for lane in Lane.all {
    for foot in 0..length {
      stays = @from <= foot < @to and from <= foot < to
      if not stays {
        @feet[Int(lane)][foot] = State { status: :requested, revision: @revision }
      }
    }

    if edit @rigs[Int(lane)] is some(rig) and not (from <= rig.offset <= to) {
      rig.offset = if (rig.offset - from).abs() < (rig.offset - to).abs() { from } else { to }
    }
  }

  (@from, @to) = (from, to)
}

fn lane_below(lane: Lane) -> Lane? {
  match lane {
    :left_subgrade | :right_subgrade => none
    :left_base => :left_subgrade
    :left_paving => :left_base
    :right_base => :right_subgrade
    :right_paving => :right_base
  }
}

fn Model.is_built(self, lane: Lane, foot: Int) -> Bool { @feet[Int(lane)][foot].status == :built }

fn Model.has_ground(self, lane: Lane, foot: Int) -> Bool {
  @is_built(lane_below(lane) else return true, foot)
}

// The lane whose foot is in the way of a change to this one.
fn Model.in_the_way(self, lane: Lane, foot: Int, change: Change) -> Lane? {
  status = @feet[Int(lane)][foot].status
  if status == :checked and change == :move(:checked, :built) and not @has_ground(lane, foot) {
    return lane_below(lane)
  }

  if status != :built or change != :move(:built, :requested) { return none }
  Lane.all.first_where(above => lane_below(above) == lane and @is_built(above, foot))
}

fn Model.obstacle(self, lane: Lane, a: Int, b: Int, change: Change) -> Obstacle? {
  for from in min(a, b)..max(a, b) {
    other = @in_the_way(lane, from, change) else continue
    var to = from
    while to < max(a, b) and @in_the_way(lane, to, change) is not none { to += 1 }
    span = Span.between(start + from, start + to)
    return Obstacle { lane: other, span, is_built: @is_built(other, from) }
  }

  none
}

fn Model.feet_ahead(self, rig: Rig) -> List<Int> {
  if rig.heading == :up {
    List.filled_by(@to - rig.offset, n => rig.offset + n)
  } else {
    List.filled_by(rig.offset - @from, n => rig.offset - 1 - n)
  }
}

// How far a machine can go, and how much it builds on the way.
fn Model.runway(self, lane: Lane, rig: Rig) -> (Int, Int) {
  var distance = 0, work = 0
  for foot in @feet_ahead(rig) {
    status = @feet[Int(lane)][foot].status
    if status is :requested | :staked { break }
    distance += 1
    if status == :checked { work += 1 }
  }

  (distance, work)
}

fn Rig.moved(self, distance: Int) -> Int {
  @offset + (if @heading == :up { distance } else { -distance })
}

// Logs each move from the bottom layer up. Returns false, and logs none, if one can't be made.
fn Model.log(edit self, distances: [(Lane, Int)]) -> Bool {
  var next = copy self
  for (lane, distance) in distances.sorted_by(it => Int(it.0.layer)) {
    rig = next.rigs[Int(lane)] else return false
    if distance > next.runway(lane, rig).0 { return false }
    for foot in @feet_ahead(rig)[..distance] {
      if not next.is_built(lane, foot) and not next.has_ground(lane, foot) { return false }
      next.feet[Int(lane)][foot].status = :built
    }

    next.rigs[Int(lane)] = Rig { ..rig, offset: rig.moved(distance) }
  }

  self = next
  true
}

// Where a machine gets to by building this much, on the ground that there is now.
fn Model.worked(self, lane: Lane, rig: Rig, work: Int) -> Int {
  var distance = 0, left = work
  for foot in @feet_ahead(rig) {
    if left == 0 { break }
    if not @is_built(lane, foot) {
      if @feet[Int(lane)][foot].status != :checked or not @has_ground(lane, foot) { break }
      left -= 1
    }

    distance += 1
  }

  rig.moved(distance)
}

// The model once every machine has worked for these tenths of a day, on this morning's ground.
fn Model.after_work(self, tenths: Int) -> Model {
  var next = copy self
  for lane in Lane.all {
    rig = @rigs[Int(lane)] else continue
    offset = @worked(lane, rig, rig.pace * tenths / 10)
    _ = next.change([lane], rig.offset, offset, :move(:checked, :built))
    next.rigs[Int(lane)] = Rig { ..rig, offset }
  }

  next
}

// How things stand on each morning, until nothing more moves or a hundred days have gone by.
fn Model.mornings(self) -> List<Model> {
  var mornings = [copy self].list()
  for day in 0..100 {
    next = mornings[day].after_work(10)
    if next.rigs == mornings[day].rigs { break }
    mornings.push(next)
  }

  mornings
}

data Stop { lane: Lane, from: Int, end: Int, work: Int, pace: Int, need: Text }

// Walks a machine on until it has to stop, and says where, after how much work, and what for. It
// sets off this many tenths of a day after the first morning.
fn Model.stall(self, lane: Lane, rig: Rig, mornings: [Model], tenths: Int) -> Stop {
  var distance = 0, work = 0, need = "nothing"
  for foot in @feet_ahead(rig) {
    status = @feet[Int(lane)][foot].status
    if status != :built {
      morning = mornings[min((rig.pace * tenths / 10 + work) / rig.pace, mornings.size - 1)]
      if not morning.has_ground(lane, foot) {
        need = "ground"
      } else if status != :checked {
        need = if status == :staked { "check" } else { "stakes" }
      }

      if need != "nothing" { break }
      work += 1
    }

    distance += 1
  }

  Stop {
    lane,
    from: start + rig.offset,
    end: start + rig.moved(distance),
    work,
    pace: rig.pace,
    need,
  }
}

fn Model.stalls(self) -> List<Stop> {
  mornings = @mornings()
  Lane.all.filter_map(lane => @stall(lane, try @rigs[Int(lane)], mornings, 0))
}

// Walks a machine on, waiting for a morning with ground wherever there's none, until it stands at a
// foot that isn't checked. `work` counts the waits too.
fn Model.out_of_stakes(self, lane: Lane, rig: Rig, mornings: [Model]) -> Stop? {
  var work = 0
  for distance, foot in @feet_ahead(rig) {
    status = @feet[Int(lane)][foot].status
    if status == :built { continue }
    while not mornings[min(work / rig.pace, mornings.size - 1)].has_ground(lane, foot) {
      if work / rig.pace >= mornings.size { return none }
      work = (work / rig.pace + 1) * rig.pace
    }

    if status != :checked {
      need = if status == :staked { "check" } else { "stakes" }
      (from, end) = (start + rig.offset, start + rig.moved(distance))
      return Stop { lane, from, end, work, pace: rig.pace, need }
    }

    work += 1
  }

  none
}

// Of those that tie, this gives the first on the map.
fn Model.first_out_of_stakes(self) -> Stop? {
  mornings = @mornings()
  stops = Lane.all.filter_map(lane => @out_of_stakes(lane, try @rigs[Int(lane)], mornings))
  stops.first_where(it => stops.all(other => it.work * other.pace <= other.work * it.pace))
}

fn stalls_in(forecasts: [Forecast]) -> List<Stop> {
  forecasts.map(it => Stop {
    lane: it.machine.lane,
    from: it.machine.position,
    end: it.end,
    work: it.runway.work,
    pace: it.runway.pace,
    need: it.stall?.need.name else "nothing",
  })
}

fn stop_of(out: OutOfStakes) -> Stop {
  Stop {
    lane: out.machine.lane,
    from: out.machine.position,
    end: out.station,
    work: out.time.work,
    pace: out.time.pace,
    need: out.need.name,
  }
}

// A foot that needs the crew. `work` is what the machine builds before the interval that it's in,
// and `is_waiting` is whether the machine's ground has ended by there.
data Need { lane: Lane, foot: Int, state: State, work: Int, pace: Int, is_waiting: Bool }

// An interval ends at each stake and each change of card, and where the machine stands.
fn Model.needs(self, lead: Int, spacing: Int) -> List<Need> {
  var needs = List<Need>()
  for lane in Lane.all {
    rig = @rigs[Int(lane)] else continue
    var work = 0, interval: (Int, State)? = none, work_at_interval = 0, is_waiting = false
    for foot in @feet_ahead(rig) {
      state = @feet[Int(lane)][foot]
      here = ((start + foot) / spacing, state)
      if interval != here { (interval, work_at_interval) = (here, work) }
      if state.status != :built and not @has_ground(lane, foot) { is_waiting = true }
      if state.status is :requested | :staked and work_at_interval < lead * rig.pace {
        needs.push(Need { lane, foot, state, work: work_at_interval, pace: rig.pace, is_waiting })
      }

      if state.status != :built { work += 1 }
    }
  }

  needs
}

fn feet_of(tasks: [Task]) -> List<(Int, Int)> {
  tasks.flat_map(
    task => List.filled_by(task.span.length(), n => (Int(task.lane), task.span.from - start + n))
  )
}

// The lines are in order of lane and station, and a new one starts only where the card changes.
fn expect_same_lines(lines: [LaneCard], needs: [Need]) {
  var due = List<LaneCard>()
  for it in needs.sorted_by(need => (Int(need.lane), need.foot)) {
    span = Span.between(start + it.foot, start + it.foot + 1)
    if edit due.last() is some(last)
        and (last.lane, last.card.span.to, last.card.state) == (it.lane, span.from, it.state) {
      last.card.span.to = span.to
    } else {
      due.push(LaneCard { lane: it.lane, card: Card { span, state: it.state } })
    }
  }

  expect lines == due
}

fn expect_same_plan(job: Job, model: Model) {
  spacing = if job.units == :feet { 50 } else { 20 }
  all_needs = model.needs(job.crew.lead, spacing)
  expect_same_lines(waiting_on_ground(job), all_needs.filter(it => it.is_waiting))
  needs = all_needs.filter(it => not it.is_waiting)
  plan = plan_for(job)
  listed = feet_of(plan.tasks)
  expect (listed + feet_of(plan.overflow)).sorted()
    == needs.map(it => (Int(it.lane), it.foot)).sorted()
  expect listed.size <= job.crew.capacity
  expect plan.overflow.is_empty() or listed.size > job.crew.capacity - spacing

  // Which of two intervals that tie goes first is left open.
  on_the_list = Set.of(listed)
  (taken, left) = (
    needs.filter(it => on_the_list.has((Int(it.lane), it.foot))),
    needs.filter(it => not on_the_list.has((Int(it.lane), it.foot))),
  )
  if plan.overflow.first()?.due is some(cutoff) {
    expect taken.all(it => it.work * cutoff.pace <= cutoff.work * it.pace)
    expect left.all(it => it.work * cutoff.pace >= cutoff.work * it.pace)
  }

  for tasks in [plan.tasks, plan.overflow] {
    for task in tasks {
      parts = needs.filter(it => it.lane == task.lane and task.span.has(start + it.foot))
      expect parts.all(it => it.state == task.state and it.pace == task.due.pace)
      expect parts.map(it => it.work).min() == task.due.work

      // A stretch is one task, and not a task for each interval.
      expect not tasks.any(
        it => it.lane == task.lane and it.state == task.state and it.span.from == task.span.to
      )
    }
  }
}

fn expect_same_cards(road: Road, model: Model) {
  expect road.span == Span.between(start + model.from, start + model.to)
  for lane in Lane.all {
    feet = road.strip(lane).cards.flat_map(card => List.filled(card.span.length(), card.state))
    expect feet == model.feet[Int(lane)][model.from..model.to]
  }
}

fn expect_same(job: Job, model: Model) {
  expect_same_cards(job.road, model)
  expect job.road.next_revision() == model.revision + 1
  expect stalls_in(forecasts_of(job)) == model.stalls()
  soonest = model.first_out_of_stakes()
  expect first_out_of_stakes(job).map(stop_of) == soonest

  // A first stall that's for stakes has no sentence after it, so it has to be the same one.
  if first_stall(forecasts_of(job)) is some(first) and awaited_lane(first) is none {
    expect stalls_in([first])[0] == soonest
  }

  for machine in job.machines {
    rig = model.rigs[Int(machine.lane)] else panic("the forecasts agree")
    expect job.offer(machine) == start + model.worked(machine.lane, rig, rig.pace)
  }

  expect_same_plan(job, model)
  expect_same_closing(job, model)
}

// The closing sentence's stall is the soonest that the model has within the lead.
fn expect_same_closing(job: Job, model: Model) {
  plan = plan_for(job)
  done = model.with_checked(plan.tasks)
  mornings = done.mornings()
  early = Lane.all
    .filter_map(lane => done.stall(lane, try done.rigs[Int(lane)], mornings, 0))
    .filter(it => it.need != "nothing" and it.work < job.crew.lead * it.pace)

  if stall_after(job, plan.tasks) is some(first) {
    expect early.has(stalls_in([first])[0])
    expect early.all(it => first.runway.work * it.pace <= it.work * first.runway.pace)
  } else {
    expect early.is_empty() and plan.overflow.is_empty()
  }
}

// Makes a change in both. The diary has to name each foot that it altered once, and no other.
fn make(edit job: Job, edit model: Model, lanes: [Lane], a: Int, b: Int, change: Change) {
  (before, entries) = (copy job.road, job.diary.size)
  made = Edit { lanes: lanes.list(), span: Span.between(start + a, start + b), change }
  if lanes is [lane] and model.obstacle(lane, a, b, change) is some(expected) {
    expect obstacle_to(job.road, made) == expected
    expect job.make(made, Clock.now()) fails Obstacle { .. }
    expect job.road == before and job.diary.size == entries
    return
  }

  altered = model.change(lanes, a, b, change)
  job.make(made, Clock.now())
  expect before.length_affected_by(made) == altered.size

  added = job.diary[entries..]
  expect added.flat_map(entry => feet_named(entry.made)).sorted() == altered.sorted()
  for i, entry in added {
    expect entry.made.change == change and entry.length == feet_named(entry.made).size > 0

    // An unbroken stretch is one entry, which has all the lanes where just that stretch changed.
    span = entry.made.span
    expect not added[..i].any(other => other.made.span == span)
    for lane in entry.made.lanes { expect not altered.has((Int(lane), span.to - start)) }
  }
}

fn feet_named(made: Edit) -> List<(Int, Int)> {
  made.lanes.flat_map(
    lane => List.filled_by(made.span.length(), n => (Int(lane), made.span.from - start + n))
  )
}

// Enters a setback in one lane. If that asks about its machine, the answer is this far on.
fn set_back(edit job: Job, edit model: Model, made: Edit, distance: Int) {
  (lane, a, b) = (made.lanes[0], made.span.from - start, made.span.to - start)
  rig = model.rigs[Int(lane)] else return
  var unasked = copy model
  _ = unasked.change([lane], a, b, made.change)
  is_asked = unasked.runway(lane, rig).1 < model.runway(lane, rig).1
  expect machines_losing_stakes(job, made).map(it => it.lane) == made.lanes.filter(_ => is_asked)
  if not is_asked { return }

  is_fair = model.log([(lane, distance)])
  expect job.log_and_make([(lane, start + rig.moved(distance))], made, Clock.now()) == is_fair
  if is_fair { _ = model.change([lane], a, b, made.change) }
}

fn log_day(edit job: Job, edit model: Model, distances: [(Lane, Int)]) {
  moves = distances.map(((lane, distance)) => {
    rig = model.rigs[Int(lane)] else Rig { offset: 0, pace: 1, heading: :up }
    (lane, Station(start + rig.moved(distance)))
  })

  expect job.log_day(moves, Clock.now()) == model.log(distances)
}

// The first flagged foot that isn't between these ends, with all the feet around it that match.
fn Model.flag_beyond(self, from: Int, to: Int) -> (Lane, Span)? {
  for lane in Lane.all {
    feet = @feet[Int(lane)]
    for foot in @from..@to {
      if feet[foot].built_to is none or feet[foot].is_accepted or from <= foot < to { continue }
      var first = foot, end = foot
      while first > @from and feet[first - 1] == feet[foot] { first -= 1 }
      while end < @to and feet[end] == feet[foot] { end += 1 }
      return (lane, Span.between(start + first, start + end))
    }
  }

  none
}

// The form refuses ends that share no foot with the road, or that would cut off a flag.
fn change_ends(edit job: Job, edit model: Model, from: Int, to: Int) {
  if max(from, model.from) >= min(to, model.to) { return }
  (before, was, ends) = (copy job, copy model, Span.between(start + from, start + to))
  reading = TypedRange.of(ends, job.units).read_ends(job.units, job.road)
  if model.flag_beyond(from, to) is some((lane, card)) {
    expect reading is :wrong(why) and why.contains("{lane.label} {job.units.range(card)}")
    return
  }

  expect reading == :valid(ends)
  model.change_ends(from, to)
  job.change_ends(ends)
  expect (job.name, job.units, job.crew, job.diary)
    == (before.name, before.units, before.crew, before.diary)

  cost = cost_of_ends(before, ends)
  gone = was.feet_not_in(model)
  lost = was.feet.flat_map(feet => gone.map(foot => feet[foot].status))
  expect (cost.added, cost.cut_off) == (model.feet_not_in(was).size, gone.size)
  expect cost.stakes == lost.count(status => status is :staked | :checked)
  expect cost.built == lost.count(status => status == :built)
  expect cost.moved
    == Lane.all
      .filter(lane => model.rigs[Int(lane)] != was.rigs[Int(lane)])
      .filter_map(lane => job.machine_in(lane))
}

fn Model.feet_not_in(self, other: Model) -> List<Int> {
  List.filled_by(@to - @from, n => @from + n).filter(foot => not (other.from <= foot < other.to))
}

fn take_step(edit job: Job, edit model: Model, step: Step) {
  match step {
    :move(lane, a, b, from, to) => make(edit job, edit model, [lane], a, b, :move(from, to))
    :build(lane, a, b) => make(edit job, edit model, [lane], a, b, :move(:checked, :built))
    :rework(lane, a, b) => make(edit job, edit model, [lane], a, b, :move(:built, :requested))
    :damage(lane, a, b) => make(edit job, edit model, [lane], a, b, :damage)
    :accept(lane, a, b) => make(edit job, edit model, [lane], a, b, :accept)
    :redesign(ticked, a, b) => {
      lanes = Lane.all.filter(lane => ticked.has(lane))
      make(edit job, edit model, lanes, a, b, :redesign(model.revision + 1))
    }
    :place(lane, drawn) => {
      // A machine can only be placed on the road, however short that has become.
      rig = Rig { ..drawn, offset: drawn.offset.clamp(model.from, model.to) }
      model.rigs[Int(lane)] = rig
      job.place(Machine {
        lane,
        name: "Rig",
        position: start + rig.offset,
        pace: rig.pace,
        heading: rig.heading,
      })
    }
    :remove(lane) => {
      model.rigs[Int(lane)] = none
      job.remove_machine(lane)
    }
    :drive(lane, distance) => log_day(edit job, edit model, [(lane, distance)])
    :drive_side(side, paving, base, subgrade) => {
      distances: List<(Lane, Int)> = [
        (Lane.at(side, :paving), paving),
        (Lane.at(side, :base), base),
        (Lane.at(side, :subgrade), subgrade),
      ]

      log_day(edit job, edit model, distances)
    }
    :setback(lane, a, b, kind, distance) => {
      change: Change = if kind == :damage { :damage } else { :redesign(model.revision + 1) }
      made = Edit { lanes: [lane], span: Span.between(start + a, start + b), change }
      set_back(edit job, edit model, made, distance)
    }
    :set_crew(spare, lead) => job.crew = Crew { capacity: 50 + spare, lead }
    :change_ends(a, b) => change_ends(edit job, edit model, min(a, b), max(a, b))
  }
}

// Drawn steps seldom get as far as building, so this starts with every status in every lane, three
// revisions, flagged and accepted work, and six machines that need more than the crew can do.
fn opening() -> List<Step> {
  var steps: List<Step> = [:set_crew(50, 3), :redesign(Lane.all.list(), 140, 300)]
  for n, lane in Lane.all {
    steps.push(:move(lane, 30 + n * 9, 380 - n * 7, :requested, :staked))
    steps.push(:move(lane, 90 + n * 5, 330 - n * 11, :staked, :checked))
    heading: Heading = if n % 2 == 0 { :up } else { :down }
    steps.push(:place(lane, Rig { offset: 130 + n * 25, pace: 45 + n * 13, heading }))
  }

  for lane in Lane.all.sorted_by(it => Int(it.layer)) {
    steps.push(:build(lane, 170, 245 - Int(lane.layer) * 6 - Int(lane.side) * 3))
  }

  steps + [:redesign([:left_base, :right_paving], 180, 210), :accept(:left_base, 200, 210)]
}

fn expect_same_through(steps: [Step], units: Units) {
  // The job was saved with some work built on nothing.
  var road = Road(Span.between(start, start + length))
  var model = Model {
    feet: List.filled(6, List.filled(length, State { status: :requested, revision: 1 })),
    rigs: List.filled(6, none),
  }

  for (lane, a, b) in [(Lane.left_paving, 305, 320), (Lane.right_base, 110, 125)] {
    road = advanced(road, lane, Span.between(start + a, start + b), :built)
    for foot in a..b { model.feet[Int(lane)][foot].status = :built }
  }

  var job = saved_with(road, units)
  for step in opening() { take_step(edit job, edit model, step) }
  expect job.road.revision() == 3 and not plan_for(job).overflow.is_empty()
  expect_same(job, model)
  for step in steps {
    take_step(edit job, edit model, step)
    expect_same(job, model)
  }

  expect json.try_decode<Job>(json.encode(job)) == job
}

test "a job agrees with a model that goes a foot at a time" (units: Units, steps: Steps) {
  set_time_limit(120s)
  expect_same_through(steps, units)
}

// Drawn steps seldom move the ends twice, which they have to for any road to be added.
test "a job whose ends keep moving agrees with the model" (units: Units, seed: u32, step: Step) {
  set_time_limit(120s)
  var rng = random.new(seed)

  // A flag stops most ends, so a lane's is usually accepted first.
  judged: List<Step> = Lane.all.filter(_ => rng.below(5) > 0).map(lane => :accept(lane, 0, length))
  moves: List<Step> =
    List.filled_by(4, _ => :change_ends(rng.below(length + 1), rng.below(length + 1)))
  expect_same_through(judged + moves[..2].list() + [step] + moves[2..].list(), units)
}

// Most of this road is ready, and the machines on a side mostly follow each other, so that they
// keep running short of ground. The slowest need more than a hundred days.
fn drawn_chase(seed: Int) -> (Job, Model) {
  var rng = random.new(seed)
  var road = Road(Span.between(start, start + length))
  var model = Model { feet: [], rigs: [] }
  (usual, paces) = (Heading.all[rng.below(2)], [3, 12, 60, 150][rng.below(4)])
  rarity = [3, 20, 40][rng.below(3)]
  for lane in Lane.all {
    heading = if rng.below(8) == 0 { Heading.all[rng.below(2)] } else { usual }
    done = ((2 - Int(lane.layer)) * 3 + rng.below(4)) * 10
    offset = if heading == :up { done } else { length - done }
    var feet = List<State>()
    while feet.size < length {
      is_behind = (feet.size < offset) == (heading == :up)
      status = if rng.below(rarity) == 0 {
        Status.all[rng.below(4)]
      } else if is_behind {
        :built
      } else {
        :checked
      }

      from = start + feet.size
      road = advanced(road, lane, Span.between(from, from + 10), status)
      feet.grow_by(10, State { status, revision: 1 })
    }

    model.feet.push(feet)
    model.rigs.push(
      if rng.below(10) == 0 { none } else { Rig { offset, pace: 1 + rng.below(paces), heading } }
    )
  }

  var job = saved_with(road, if seed % 2 == 0 { :feet } else { :meters })
  for lane in Lane.all {
    if model.rigs[Int(lane)] is some(rig) { take_step(edit job, edit model, :place(lane, rig)) }
  }

  job.crew = Crew { capacity: 50 + rng.below(100), lead: 1 + rng.below(10) }
  (job, model)
}

test "machines that wait for each other agree with the model" (seed: u32) {
  set_time_limit(120s)
  (job, model) = drawn_chase(seed)
  expect_same(job, model)
}

// The model once the crew has done these tasks.
fn Model.with_checked(self, tasks: [Task]) -> Model {
  var done = copy self
  for (lane, foot) in feet_of(tasks) { done.feet[lane][foot].status = :checked }
  done
}

type Tenths = Int where 0 <= it <= 50

test "a preview follows the model's days" (seed: u32, tenths: Tenths, is_list_done: Bool) {
  set_time_limit(120s)
  (job, model) = drawn_chase(seed)
  done = if is_list_done { plan_for(job).tasks } else { [] }
  mornings = model.with_checked(done).mornings()
  shown = mornings[min(tenths / 10, mornings.size - 1)].after_work(tenths % 10)
  scene = look_ahead(job, tenths, done)
  expect_same_cards(scene.road, shown)
  expect stalls_in(scene.forecasts)
    == Lane.all.filter_map(lane => shown.stall(lane, try shown.rigs[Int(lane)], mornings, tenths))
}

test "a setback's cost has each stall that the model moves, on any layer" (
  seed: u32,
  lane: Lane,
  a: Offset,
  b: Offset,
) {
  set_time_limit(120s)
  (job, model) = drawn_chase(seed)
  var after = copy model
  _ = after.change([lane], a, b, :damage)
  places = model.stalls().map(it => (it.lane, it.end))
  made = Edit { lanes: [lane], span: Span.between(start + a, start + b), change: :damage }
  expect stalls_in(sooner_stalls_on_any_layer(job, made))
    == after.stalls().filter(it => not places.has((it.lane, it.end)))
}
