// Holds routes to the signals. Judging a route changes nothing, since a push may yet be undone. The
// signals only hear of a route once it's kept.
part of planner

// A queue keeps this many steps back from an entrance, to leave room for those coming out.
const queue_gap = 3

// A route, and what it does at corridors that have signals.
data Plan {
  cells: Route,
  entered: List<Corridor> = [],
  // When the route steps into the last of those that it gets to.
  last_entry: Int? = none,
  // The entrance, after those, where the worker has to wait.
  closed: Cell? = none,
  // Whether the route stops short of the last corridor that it may enter.
  is_held_up: Bool = false,
  trespass: Trespass? = none,
}

// The first cell that a route should have kept off.
data Trespass {
  cell: Cell,
  // If the route steps back into a corridor that it came out of, the steps that brought it out.
  steps_out: Tick = 0,
}

// Judges each corridor on a route. The pusher is the one who displaced this worker, if anyone did.
simd fn Planner.judge(edit self, worker: Size, cells: Route, pusher: Size? = none) -> Plan {
  var plan = Plan { cells }
  target = @heading(worker, cells[0]) else return plan
  (scenery, on_target) = (@atlas.terrain.along(cells), ticks_on(cells, target.cell))
  until_target = on_target ^ (on_target -% 1)
  out = (scenery.junctions & until_target).trailing_zeros()
  if 0 < out <= horizon and (scenery.passages >> (out - 1)) & (scenery.in_open >> out) & 1 == 1 {
    plan.trespass =
      @needless_retreat(worker, cells, out, target, pusher).map(cell => Trespass { cell })
  }

  var ways = ways_in(scenery) & until_target
  while ways != 0 {
    tick = ways.trailing_zeros()
    if not @judge_way_in(edit plan, worker, target, tick, cells[tick - 1], cells[tick]) {
      return plan
    }

    ways &= ways - 1
  }

  // This looks past the route's end, to find a worker that's held up just short of an entrance.
  if on_target != 0 { return plan }
  var mouth = cells[horizon]
  for tick in horizon + 1..=horizon + queue_gap {
    at = @atlas.field_to(target).next_step(mouth) else break
    if @may_have_jobs() and @atlas.is_worked(at) { break }
    if @is_way_in(mouth, at) and not @judge_way_in(edit plan, worker, target, tick, mouth, at) {
      break
    }

    if at == target.cell { break }
    mouth = at
  }

  plan
}

// Adds one step into a passage to a plan, and returns whether to go on to those after it.
fn Planner.judge_way_in(
  edit self,
  edit plan: Plan,
  worker: Size,
  target: Goal,
  tick: Int,
  mouth: Cell,
  at: Cell,
) -> Bool {
  var corridor = @signaled_corridor(worker, mouth, at, plan.cells, tick) else return true

  // One that's held up keeps its part in a turn for as long as a push could still get it in.
  if tick > horizon {
    corridor.entry = @now + @gain_toward(target, plan.cells[0], at)
  }

  if tick <= horizon and not @goes_on(mouth, plan.cells, tick, target) {
    steps_out = plan.cells[..tick].find_last_where(cell => cell == at).map(last => last + 1) else 0
    plan.trespass = plan.trespass else Trespass { cell: at, steps_out }

    // The worker isn't coming to the corridors beyond a wrong one, so it mustn't queue for them.
    return plan.cells[tick..].has(mouth)
  }

  if @signals.allows(corridor, @counted_wait(worker, corridor, plan), @now) {
    plan.entered.push(corridor)
    plan.is_held_up = tick > horizon
    if not plan.is_held_up { plan.last_entry = corridor.entry }
    return true
  }

  plan.closed = at

  // A worker that was driven out over the entrance can't be kept off it.
  if tick <= horizon and ticks_on(plan.cells, at).trailing_zeros() == tick {
    plan.trespass = plan.trespass else Trespass { cell: at }
  }

  false
}

// Whether a route leads on from a mouth at a tick, by a shortest way. If not, it only uses the
// corridor to dodge, or takes a longer way round, which a later search would turn back from.
simd fn Planner.goes_on(self, mouth: Cell, cells: Route, tick: Tick, target: Goal) -> Bool {
  if @gain_toward(target, mouth, cells[tick]) != 1 { return false }
  stops = (ticks_on(cells, mouth) | ticks_on(cells, target.cell)) >> tick
  if stops != 0 { return cells[tick + stops.trailing_zeros()] == target.cell }
  @gain_toward(target, mouth, cells[horizon]) > 0
}

// Given the tick at which a route first comes out of a passage into the open, returns that mouth if
// it's backing out of a corridor, unless a pusher is driving it out.
fn Planner.needless_retreat(
  edit self,
  worker: Size,
  cells: Route,
  out: Tick,
  target: Goal,
  pusher: Size?,
) -> Cell? {
  (mouth, entrance) = (cells[out], cells[out - 1])
  if @gain_toward(target, mouth, entrance) != 1 { return none }
  corridor = try @signaled_corridor(worker, mouth, entrance, cells, 0)
  is_driven_out = pusher is some(driver)
    and @wants_step(driver, entrance, mouth)
    and @schedule.routes[driver].any(at => @trail[1..=corridor.length].has(at))
  if is_driven_out { none } else { mouth }
}

// Tells the signals of a plan that's kept. A worker only queues for the next corridor on its way.
fn Planner.announce(edit self, worker: Size, plan: Plan) {
  for corridor in plan.entered { @signals.enter(corridor, @now) }
  @agents[worker].last_entry = plan.last_entry
  match plan.entered {
    [] => @set_queue(worker, plan.closed)
    [next] if plan.is_held_up => @set_queue(worker, next.entrance, has_turn: true)
    [next, ..] => {
      @set_queue(worker, none)
      @agents[worker].end_wait_at(next.entry, @now)
    }
  }
}

// Returns how many steps of a worker's route take it into the corridors that it has booked. Others
// may be waiting for it there, so it doesn't change to another way unless this one is delayed.
fn Planner.promised_steps(self, worker: Size, cells: Route) -> Tick {
  target = @heading(worker, cells[0]) else return 0
  entry = @agents[worker].last_entry else return 0
  steps = Tick.of(entry - @now) else return 0
  if @gain_toward(target, cells[0], cells[steps]) == steps { steps } else { 0 }
}

fn Planner.set_queue(edit self, worker: Size, entrance: Cell?, has_turn: Bool = false) {
  if @agents[worker].queue is some(left) {
    @signals.leave_queue(left.entrance)
    @agents[worker].end_wait_at(@now + horizon, @now)
  }

  if entrance is some(joined) {
    @signals.join_queue(joined)
    @agents[worker].latest_wait = Wait { since: @agents[worker].wait_start(@now) else @now }
  }

  @agents[worker].queue = entrance.map(at => {
    Queue { entrance: at, since: @now - @waited_at(worker, at), has_turn }
  })
}

// A worker who's kept well back loses sight of its entrance, and only finds it again by a push.
// It has been waiting all along.
fn Planner.resume_wait(edit self, worker: Size, earlier: Queue) {
  if edit @agents[worker].queue is some(queue) and queue.entrance == earlier.entrance {
    queue.since = earlier.since
  }
}

fn Planner.waited_at(self, worker: Size, entrance: Cell) -> Int {
  queue = @agents[worker].queue else return 0
  if queue.entrance == entrance { @now - queue.since } else { 0 }
}

// How long a worker counts as having waited for a corridor that it comes to after those in a plan.
fn Planner.counted_wait(self, worker: Size, corridor: Corridor, plan: Plan) -> Int {
  here = @waited_at(worker, corridor.entrance)
  if not plan.entered.is_empty() { return here }
  in_all = @now - (@agents[worker].wait_start(@now) else @now)

  // A room at the far end gives up its turn to one who stays in this queue, so that gets more time.
  if corridor.leads_to_room { max(here, in_all / 2) } else { in_all }
}

// Whether a worker is waiting for a turn where others can get around it. One that's still in the
// corridor before has to press on, or it would block that one.
fn Planner.is_standing_by(self, worker: Size) -> Bool {
  @agents[worker].queue is some(queue) and not queue.has_turn and @is_in_open(@position(worker))
}

fn Planner.steps_to_queue(self, target: Goal, start: Cell, entrance: Cell) -> Tick {
  (@gain_toward(target, start, entrance) - queue_gap).clamp(0, horizon)
}

// A worker in a queue asks again as soon as the last of those who are booked has come out.
fn Planner.ticks_to_refresh(self, worker: Size) -> Int {
  entrance = @agents[worker].queue?.entrance else return refresh_period
  taken = @schedule.reserved.ticks_taken(entrance)
  if taken == 0 { refresh_period } else { min(taken.bit_width(), refresh_period) }
}
