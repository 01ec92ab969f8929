// Decides whose route is refreshed in each tick, and what it becomes.
part asking
part clearing
part corridors
part dead_ends
part deferring
part detours
part pockets
part pushing
part queuing
part scouting
part stepping
part waiting
part way_off
part working

import random
import ./agent { Agent, Errand, Queue, Wait }
import ./assignment { Assignment, Length, is_last_tick, is_tick_later, is_working }
import ./atlas { Atlas, Goal }
import ./cell { Cell, Side }
import ./draft { Draft }
import ./holdup { Holdup, Obstacle, Purpose, Scout, Scouting }
import ./patterns { modulus }
import ./progress { Patience }
import ./rank { Rank }
import ./reach { Reach }
import ./request { Request, ShutIn }
import ./right_of_way { Diversion }
import ./route { Route, Tick, Ticks, follows_on, horizon, one_step, step_count, ticks_on }
import ./schedule { Conflict, Schedule }
import ./signals { Corridor, Signals }
import ./site { Site }
import ./terrain { Scenery }
import ./way { Way, bypass }

// A route is extended long before it runs out, so that others see where the worker is going.
const refresh_period = 8

// A worker puts up with this many ticks of delay, which is enough to walk around someone.
const tolerated_delay = 2

// These are limits on a worker's ticks without headway. One that has stalled has seen a whole
// refresh come to nothing, and one that's floundering a whole route.
const stalled_after = refresh_period
const floundering_after = horizon

// An amount of planning.
pub data Work {
  // Searches for a route, each of which covers the next 31 ticks.
  searches: Size,
  // Cells whose distance to a goal is measured.
  cells: Size,
}

pub type News = arrived | stuck | started | finished

// What a search has to keep to, besides the reservations.
data Limits {
  // The route begins with these, and only then keeps off the barred cells.
  first_steps: List<Cell> = [],
  barred: List<Cell> = [],
  // An entrance where the worker has to wait. It then looks for a place in the queue, and not for
  // the goal, since the best way there without that entrance may be far round.
  closed: Cell? = none,
}

pub type Planner {
  pub readonly atlas: Atlas,
  pub readonly schedule: Schedule,
  pub readonly agents: List<Agent> = [],
  pub readonly jobs: List<Assignment?> = [],
  // Read this through `may_have_jobs` or `do_walkers_look_for_jobs`, to show why it matters.
  has_had_jobs: Bool = false,
  // These are by trip.
  holdups: Map<Size, Holdup> = Map(),
  // These are by the cell that the worker has yet to leave.
  pub readonly requests: Map<Cell, Request> = Map(),
  draft: Draft,
  signals: Signals = Signals(),
  // The clearings by their waiters' trips, and that trip for each of their cells.
  clearings: Map<Size, Clearing> = Map(),
  cleared_for: Map<Cell, Size> = Map(),
  // These four are scratch space.
  reach: Reach = Reach(),
  trail: List<Cell> = [],
  gains: List<i8?> = [],
  conflicts: List<Conflict> = [],
  // It only breaks ties, and has a fixed seed so that a game can be replayed.
  rng: random.Rng = random.new(0),
  now: Int = 0,
  next_in_turn: Size = 0,
  next_ticket: Size = 0,
  searches_allowed: Size = 0,
  searches_left: Size = 0,
}
  claim every method except [set_wall] { @atlas.floor == old @atlas.floor }
  claim every method except [plan] { @searches_left <= old @searches_left }
  // Every search is paid for.
  claim every method except [plan] {
    Reach.spread.calls.size <= old @searches_left - @searches_left
  }

// What holds between calls, besides the schedule's own claims: every worker has a route, and it
// keeps off the walls.
pub spec fn Planner.is_safe(self) -> Bool {
  @schedule.is_whole()
    and @schedule.is_on(@atlas.floor)
    and @atlas.floor.tiling.spans(@schedule.width, @schedule.height)
}

pub fn Planner.new(width: Side, height: Side) -> Planner {
  claim result.is_safe() and result.schedule.routes.is_empty()
  claim result.schedule.width == width and result.schedule.height == height

  Planner {
    atlas: Atlas(width, height),
    schedule: Schedule(width, height),
    draft: Draft(width, height),
  }
}

pub fn Planner.add(edit self, at: Cell) -> Size {
  proved require @is_safe() and at.is_on_map(@schedule.width, @schedule.height)
  claim @is_safe() and result == old @schedule.routes.size and @schedule.routes.size == result + 1
  claim @schedule.position(result) == at
  claim every worker in 0..result {
    @schedule.position(worker) == (old @schedule).position(worker)
  }

  @agents.push(Agent { trip: @take_ticket() })
  @jobs.push(none)
  @schedule.add(at, @atlas.floor)
}

// The last worker takes the removed one's number.
pub fn Planner.remove(edit self, worker: Size) {
  @end_job(worker)
  @requests.swap_remove(@position(worker))

  // Even one with no goal may be on an errand, and queuing for that.
  @end_errand(worker)
  @set_queue(worker, none)
  @set_goal(worker, none)
  @agents.swap_remove(worker)
  _ = @jobs.swap_remove(worker)
  @schedule.remove(worker)
}

pub fn Planner.set_wall(edit self, at: Cell, is_wall: Bool) {
  proved require @is_safe() and at.is_on_map(@schedule.width, @schedule.height)
  claim @is_safe() and @schedule.is_replan_of(old @schedule, @atlas.floor)
  claim every cell: Cell {
    if cell.is_on_map(@schedule.width, @schedule.height) {
      @atlas.floor.holds(cell)
        == if cell == at { not is_wall } else { (old @atlas.floor).holds(cell) }
    }
  }

  if is_wall { @schedule.vacate(at, @atlas.floor) }
  @atlas.set_wall(at, is_wall)
}

pub fn Planner.set_goal(edit self, worker: Size, cell: Cell?) {
  if cell == @agents[worker].goal?.cell { return }
  @begin_trip(worker, cell.map(at => Site(at)))
}

fn Planner.begin_trip(edit self, worker: Size, site: Site?) {
  @end_clearing(@agents[worker].trip)
  @end_holdup(@agents[worker].trip)
  if @agents[worker].held_for is none { @end_errand(worker) }
  @set_queue(worker, none)
  goal = site.map(wanted => @atlas.acquire(wanted, @sides_to_avoid(wanted)))
  if @agents[worker].goal is some(old_goal) { @atlas.release(old_goal) }
  trip = @take_ticket()
  @agents[worker].begin_trip(trip, goal)
}

// Refreshes the routes that are due, and returns the work that it did. Workers take turns, and the
// next call goes on from where the allowance ran out.
pub fn Planner.plan(edit self, allowance: Work) -> Work {
  proved require @schedule.is_whole()
  claim Reach.spread.calls.size <= result.searches <= allowance.searches
  claim result.cells <= allowance.cells
  claim if allowance.searches == 0 { @schedule.routes == old @schedule.routes }
  claim @schedule.is_whole() and @schedule.is_replan_of(old @schedule, @atlas.floor)
  claim @has_requests_of(old self)

  @update_clearings()
  @list_needed_fields()
  cells = @atlas.measure(allowance.cells)
  @searches_allowed = allowance.searches
  @searches_left = allowance.searches
  for _ in 0..@agents.size {
    invariant Reach.spread.calls.size <= allowance.searches - @searches_left

    invariant @schedule.is_whole() and @schedule.is_replan_of(old @schedule, @atlas.floor)

    if @searches_left == 0 { break }
    worker = if @next_in_turn < @agents.size { @next_in_turn } else { @next_in_turn % @agents.size }
    has_whole_allowance = @searches_left == allowance.searches
    if @do_walkers_look_for_jobs() { @mind_jobs(worker) }
    if @needs_route(worker) and not @is_refresh_put_off(worker) { @refresh(worker) }
    if not @requests.is_empty() { @mind_request(worker) }

    // One that was cut off by the end of the allowance has the first turn in the next tick.
    if @searches_left == 0 and not has_whole_allowance { break }
    @next_in_turn = worker + 1
  }

  @take_in_measurements()
  Work { searches: allowance.searches - @searches_left, cells }
}

// A worker that's on hold or on an errand needs its goal's field too, to count its headway by. One
// that's waiting for a job asks for that as it looks ahead.
fn Planner.list_needed_fields(edit self) {
  for worker, agent in @agents {
    if agent.due > @now { continue }
    at = @position(worker)
    if agent.errand is some(errand) { @atlas.add_need(errand.refuge, at) }
    if agent.goal is some(goal) and not agent.is_waiting { @atlas.add_need(goal, at) }
  }
}

// Until a way to the goal is known, no step is nearer or farther.
fn Planner.gain_toward(self, goal: Goal, from: Cell, to: Cell) -> Int {
  @atlas.field_to(goal).gain(from, to) else 0
}

pub fn Planner.position(self, worker: Size) -> Cell { @schedule.routes[worker][0] }

// Returns the worker's target, if the way to it is known.
fn Planner.heading(self, worker: Size, from: Cell) -> Goal? {
  target = try @agents[worker].target()
  if @atlas.field_to(target).covers(from) { target } else { none }
}

// A worker with nowhere to go only needs a route if it's still walking or queuing.
fn Planner.needs_route(self, worker: Size) -> Bool {
  if @agents[worker].due > @now { return false }
  at = @position(worker)
  @heading(worker, at) is not none
    or @schedule.routes[worker][horizon] != at
    or @agents[worker].queue is not none
}

fn Planner.refresh(edit self, worker: Size) {
  proved require @schedule.is_whole()
  claim @schedule.is_whole() and @schedule.is_replan_of(old @schedule, @atlas.floor)

  if @may_have_jobs() { @choose_side(worker) }
  before = @schedule.lift(worker)
  start = before[0]
  promised = before[1..=@promised_steps(worker, before)]
  var found = @polite_plan(worker, start, none, promised)
    else panic("the route that was lifted is still free")
  if found.trespass is not none {
    found = Plan { ..@judge(worker, before), closed: found.closed }
  }

  @schedule.book(worker, found.cells, @atlas.floor)
  earlier_queue = @agents[worker].queue
  @announce(worker, found)

  // One that's waiting for its field stays due, so that it sets off as soon as that's ready.
  heading = @heading(worker, start)
  if heading == @agents[worker].target() { @agents[worker].due = @now + @ticks_to_refresh(worker) }
  goal = heading else return
  delay = @delay_of(found.cells, goal)
  @rank_if_held_up(worker, delay)
  if delay > tolerated_delay { @push(worker, goal, delay) } else { @agents[worker].jams = 0 }
  if earlier_queue is some(earlier) { @resume_wait(worker, earlier) }
}

// A route may look clear each time that it's planned, and then be pushed aside.
fn Planner.rank_if_held_up(edit self, worker: Size, delay: Int) {
  if @agents[worker].rank is not none { return }
  if delay > tolerated_delay or @has_waited(worker, stalled_after) {
    @agents[worker].rank = Rank(@take_ticket())
  }
}

// Whether a worker has gone so many ticks without headway.
inline fn Planner.has_waited(self, worker: Size, ticks: Int) -> Bool {
  @agents[worker].progress.ticks_without_headway >= ticks
}

fn Planner.take_ticket(edit self) -> Size {
  @next_ticket += 1
  @next_ticket - 1
}

// How many ticks a route loses, against one with nobody in its way.
fn Planner.delay_of(self, cells: Route, goal: Goal) -> Int {
  field = @atlas.field_to(goal)
  if cells[1..].find(goal.cell) is some(index) { return index + 1 - field.ideal_gain(cells[0]) }

  // An end that's beyond the field is as bad as any can be.
  horizon - (field.gain(cells[0], cells[horizon]) else -horizon)
}

// Every search has to be granted here.
fn Planner.take_search(edit self) -> Bool {
  if @searches_left == 0 { return false }
  @searches_left -= 1
  true
}

// Finds the best route around everyone else's, for a worker whose own has been lifted. While that
// one trespasses, it bars the cell and searches again, which may not help.
fn Planner.polite_plan(
  edit self,
  worker: Size,
  start: Cell,
  pusher: Size? = none,
  promised: [Cell] = [],
) -> Plan? {
  var limits = Limits { first_steps: promised }
  var plan = try @polite_try(worker, start, pusher, limits)
  while plan.trespass is some(Trespass { cell, steps_out }) {
    invariant Reach.spread.calls.size <= old @searches_left - @searches_left

    // One that's about to try its push again needs the searches for that.
    if pusher is none and plan.closed is none and @agents[worker].jams > 0 { break }
    limits.barred.push(cell)
    limits.closed = plan.closed
    if steps_out > 0 or limits.first_steps.has(cell) {
      limits.first_steps = plan.cells[1..=steps_out]
    }

    plan = @polite_try(worker, start, pusher, limits) else break
  }

  plan
}

fn Planner.polite_try(
  edit self,
  worker: Size,
  start: Cell,
  pusher: Size?,
  limits: Limits,
) -> Plan? {
  heading = @heading(worker, start)
  if heading is some(goal) { @atlas.field_to(goal).prefetch_around(start) }
  visit = if limits.closed is none { heading?.cell } else { none }
  has_route = @take_search()
    and @atlas.search_without(
      limits.barred,
      free => @reach.spread(free, @schedule.reserved, start, visit, limits.first_steps),
    )
  if not has_route { return none }

  entrance = limits.closed else {
    best = @judge(worker, @route_toward(heading, horizon), pusher)
    best.closed else return best
  }

  target = heading else panic("only a worker with a heading finds a corridor closed")
  to_queue = @route_toward(target, @steps_to_queue(target, start, entrance))
  Plan { ..@judge(worker, to_queue, pusher), closed: entrance }
}

fn Planner.route_toward(edit self, heading: Goal?, stride: Tick) -> Route {
  end = @end_toward(heading, stride) else @nearest_end()
  @reach.trace(end, @schedule.reserved)
}

// Picks the end that's nearest to the goal, of those that are at most a stride away.
fn Planner.end_toward(edit self, heading: Goal?, stride: Tick) -> Cell? {
  field = @atlas.field_to(try heading)
  here = field.mark(@reach.start) else panic("a worker with a heading is on its field")
  @reach.best_end(stride, @rng.next(), corner => field.scores(corner, here))
}

fn Planner.nearest_end(edit self) -> Cell {
  @reach.soonest_end(@rng.next()) else panic("the spread lasted to the horizon")
}
