// Decides whose route is refreshed in each tick, and what it becomes.

import random
import ./agent { Agent, Errand, Queue, Wait }
import ./atlas { Atlas }
import ./cell { Cell, Side }
import ./draft { Draft }
import ./progress { Patience }
import ./rank { Rank }
import ./reach { Reach }
import ./route { Route, Tick, horizon, step_count }
import ./schedule { Schedule }
import ./signals { Corridor, Signals }

// A route is extended long before it runs out, so that others see where the worker is going.
const refresh_period = 8

// A worker puts up with this many ticks of delay, which is enough to walk around someone.
const tolerated_delay = 2

// An amount of planning.
pub data Work {
  // Searches for a route, each of which covers the next 31 ticks.
  searches: Size,
  // Cells whose distance to a goal is measured.
  cells: Size,
}

pub type News = arrived | stuck

// What a search has to keep to, besides the reservations.
data Limits {
  // The route begins with these, and only then keeps off the barred cells.
  first_steps: List<Cell> = [],
  barred: List<Cell> = [],
  // An entrance where the worker has to wait. It then looks for a place in the queue, and not for
  // the goal, since the best way there without that entrance may be far round.
  closed: Cell? = none,
}

pub type Planner {
  pub readonly atlas: Atlas,
  pub readonly schedule: Schedule,
  pub readonly agents: List<Agent> = [],
  draft: Draft,
  signals: Signals = Signals(),
  // The clearings by their waiters' trips, and that trip for each of their cells.
  clearings: Map<Size, Clearing> = Map(),
  cleared_for: Map<Cell, Size> = Map(),
  // These two are scratch space.
  reach: Reach = Reach(),
  trail: List<Cell> = [],
  // It only breaks ties, and has a fixed seed so that a game can be replayed.
  rng: random.Rng = random.new(0),
  now: Int = 0,
  next_in_turn: Size = 0,
  next_ticket: Size = 0,
  searches_allowed: Size = 0,
  searches_left: Size = 0,
}

pub fn Planner.new(width: Side, height: Side) -> Planner {
  Planner {
    atlas: Atlas(width, height),
    schedule: Schedule(width, height),
    draft: Draft(width, height),
  }
}

pub fn Planner.add(edit self, at: Cell) -> Size {
  @agents.push(Agent { trip: @take_ticket() })
  @schedule.add(at)
}

// The last worker takes the removed one's number.
pub fn Planner.remove(edit self, worker: Size) {
  // Even one with no goal may be on an errand, and queuing for that.
  @end_errand(worker)
  @set_queue(worker, none)
  @set_goal(worker, none)
  @agents.swap_remove(worker)
  @schedule.remove(worker)
}

pub fn Planner.set_wall(edit self, at: Cell, is_wall: Bool) {
  // A worker that's put there for a moment clears the cell of routes.
  if is_wall { @schedule.remove(@schedule.add(at)) }
  @atlas.set_wall(at, is_wall)
}

pub fn Planner.set_goal(edit self, worker: Size, goal: Cell?) {
  if goal == @agents[worker].goal { return }
  @end_clearing(@agents[worker].trip)
  if @agents[worker].held_for is none { @end_errand(worker) }
  @set_queue(worker, none)
  if goal is some(new_goal) { @atlas.acquire(new_goal) }
  if @agents[worker].goal is some(old_goal) { @atlas.release(old_goal) }
  trip = @take_ticket()
  @agents[worker].begin_trip(trip, goal)
}

// Refreshes the routes that are due, and returns the work that it did. Workers take turns, and the
// next call goes on from where the allowance ran out.
pub fn Planner.plan(edit self, allowance: Work) -> Work {
  @update_clearings()
  for worker in 0..@agents.size {
    if @agents[worker].due > @now { continue }
    for wanted in [@agents[worker].errand?.refuge, @agents[worker].goal] {
      if wanted is some(goal) { @atlas.request(goal, @position(worker)) }
    }
  }

  cells = @atlas.measure(allowance.cells)
  @searches_allowed = allowance.searches
  @searches_left = allowance.searches
  for _ in 0..@agents.size {
    if @searches_left == 0 { break }
    worker = @next_in_turn % @agents.size
    has_whole_allowance = @searches_left == allowance.searches
    if @needs_route(worker) { @refresh(worker) }

    // One that was cut off by the end of the allowance has the first turn in the next tick.
    if @searches_left == 0 and not has_whole_allowance { break }
    @next_in_turn = worker + 1
  }

  Work { searches: allowance.searches - @searches_left, cells }
}

// Moves everyone by one tick, and returns those who have just arrived or become stuck.
pub fn Planner.advance(edit self, patience: Patience) -> List<(Size, News)> {
  var news = List<(Size, News)>()
  for worker in 0..@agents.size {
    (from, to) = (@position(worker), @schedule.cells_at(1)[worker])
    @follow_errand(worker, from, to)
    goal = @agents[worker].goal else continue
    @catch_up(worker, goal, from, to)
    if to == goal {
      @set_goal(worker, none)
      news.push((worker, :arrived))
    } else if @agents[worker].record(@gain_toward(goal, from, to), patience) {
      news.push((worker, :stuck))
    }
  }

  @schedule.advance()
  @now += 1
  news
}

// Puts off the steps that the field can't measure, until it covers the worker again.
fn Planner.catch_up(edit self, worker: Size, goal: Cell, from: Cell, to: Cell) {
  field = @atlas.field_to(goal)
  edit state = @agents[worker]
  if field.covers(from) or @atlas.is_exhaustive(goal) {
    for (left, entered) in replace(edit state.unmeasured, []) {
      state.progress.count_late(field.gain(left, entered) else 0)
    }
  }

  if field.steps_from(from) is some(steps) { state.progress.measure(steps) }
  if from != to and field.gain(from, to) is none { state.unmeasured.push((from, to)) }
}

// Until a way to the goal is known, no step is nearer or farther.
fn Planner.gain_toward(self, goal: Cell, from: Cell, to: Cell) -> Int {
  @atlas.field_to(goal).gain(from, to) else 0
}

pub fn Planner.position(self, worker: Size) -> Cell { @schedule.cells_at(0)[worker] }

// Returns the worker's target, if the way to it is known.
fn Planner.heading(self, worker: Size, from: Cell) -> Cell? {
  target = try @agents[worker].target()
  if @atlas.field_to(target).covers(from) { target } else { none }
}

// A worker with nowhere to go only needs a route if it's still walking or queuing.
fn Planner.needs_route(self, worker: Size) -> Bool {
  if @agents[worker].due > @now { return false }
  at = @position(worker)
  @heading(worker, at) is not none
    or @schedule.cells_at(horizon)[worker] != at
    or @agents[worker].queue is not none
}

fn Planner.refresh(edit self, worker: Size) {
  before = @schedule.lift(worker)
  start = before[0]
  promised = before[1..=@promised_steps(worker, before)]
  var found = @polite_plan(worker, start, none, promised)
    else panic("the route that was lifted is still free")
  if found.trespass is not none {
    found = Plan { ..@judge(worker, before), closed: found.closed }
  }

  @schedule.book(worker, found.cells)
  earlier_queue = @agents[worker].queue
  @announce(worker, found)

  // One that's waiting for its field stays due, so that it sets off as soon as that's ready.
  heading = @heading(worker, start)
  if heading == @agents[worker].target() { @agents[worker].due = @now + @ticks_to_refresh(worker) }
  goal = heading else return
  delay = @delay_of(found.cells, goal)
  @rank_if_held_up(worker, delay)
  if delay > tolerated_delay { @push(worker, goal, delay) } else { @agents[worker].jams = 0 }
  if earlier_queue is some(earlier) { @resume_wait(worker, earlier) }
}

// A route may look clear each time that it's planned, and then be pushed aside.
fn Planner.rank_if_held_up(edit self, worker: Size, delay: Int) {
  if @agents[worker].rank is not none { return }
  if delay > tolerated_delay or @agents[worker].progress.ticks_without_headway >= refresh_period {
    @agents[worker].rank = Rank(@take_ticket())
  }
}

fn Planner.take_ticket(edit self) -> Size {
  @next_ticket += 1
  @next_ticket - 1
}

// How many ticks a route loses, against one with nobody in its way.
fn Planner.delay_of(self, cells: Route, goal: Cell) -> Int {
  field = @atlas.field_to(goal)
  if cells[1..].find(goal) is some(index) { return index + 1 - field.ideal_gain(cells[0]) }

  // An end that's beyond the field is as bad as any can be.
  horizon - (field.gain(cells[0], cells[horizon]) else -horizon)
}

// Every search has to be granted here.
fn Planner.take_search(edit self) -> Bool {
  if @searches_left == 0 { return false }
  @searches_left -= 1
  true
}

// Finds the best route around everyone else's, for a worker whose own has been lifted. While that
// one trespasses, it bars the cell and searches again, which may not help.
fn Planner.polite_plan(
  edit self,
  worker: Size,
  start: Cell,
  pusher: Size? = none,
  promised: [Cell] = [],
) -> Plan? {
  var limits = Limits { first_steps: promised }
  var plan = try @polite_try(worker, start, pusher, limits)
  while plan.trespass is some(Trespass { cell, steps_out }) {
    // One that's about to try its push again needs the searches for that.
    if pusher is none and plan.closed is none and @agents[worker].jams > 0 { break }
    limits.barred.push(cell)
    limits.closed = plan.closed
    if steps_out > 0 or limits.first_steps.has(cell) {
      limits.first_steps = plan.cells[1..=steps_out]
    }

    plan = @polite_try(worker, start, pusher, limits) else break
  }

  plan
}

fn Planner.polite_try(
  edit self,
  worker: Size,
  start: Cell,
  pusher: Size?,
  limits: Limits,
) -> Plan? {
  heading = @heading(worker, start)
  visit = if limits.closed is none { heading } else { none }
  has_route = @take_search()
    and @atlas.search_without(
      limits.barred,
      floor => @reach.spread(floor, @schedule.reserved, start, visit, limits.first_steps),
    )
  if not has_route { return none }

  entrance = limits.closed else {
    best = @judge(worker, @route_toward(heading, horizon), pusher)
    best.closed else return best
  }

  target = heading else panic("only a worker with a heading finds a corridor closed")
  to_queue = @route_toward(target, @steps_to_queue(target, start, entrance))
  Plan { ..@judge(worker, to_queue, pusher), closed: entrance }
}

fn Planner.route_toward(edit self, heading: Cell?, stride: Tick) -> Route {
  end = @end_toward(heading, stride) else @nearest_end()
  @reach.trace(end, @schedule.reserved, @schedule.reserved)
}

// Picks the end that's nearest to the goal, of those that are at most a stride away.
fn Planner.end_toward(edit self, heading: Cell?, stride: Tick) -> Cell? {
  ends = @atlas.field_to(try heading).nearest(@reach.start, @reach.ends_by(stride))
  @reach.pick(ends, @rng.next())
}

fn Planner.nearest_end(edit self) -> Cell {
  @reach.soonest_end(@reach.ends_by(horizon), @rng.next())
    else panic("the spread lasted to the horizon")
}

// Pushing: a worker that's held up takes its way through others, who are routed out of it.

// An idle worker walks this far to keep out of everyone's way. Beyond that it nudges a neighbor
// instead, or it might back all the way down a corridor whose mouth is crowded.
const longest_sidestep = 6

// A pusher has to have failed this often before it makes anyone trespass at a corridor.
const gentle_attempts = 6

type Push =
  // The worker has a better route, and everyone that it moved has a safe one.
  | done
  | no_better
  | out_of_searches
  | jammed(Jam)

// Of the workers that a push moved: the first that was hemmed in, and the one that had no way out.
data Jam { first: Size, trapped: Size }

// Looks for a route that's delayed less than the worker's present one, and if there's none, decides
// what to try next.
fn Planner.push(edit self, pusher: Size, goal: Cell, delay: Int) {
  if @is_standing_by(pusher) { return }
  outcome = @draft_push(pusher, goal, delay)
  has_met_senior = @draft.has_bystanders
  if outcome is :done { @draft.keep() } else { @draft.undo(edit @schedule) }

  has_given_way = outcome is :jammed(jam) and @give_way(pusher, goal, jam, has_met_senior)
  if outcome is :jammed(jam) { @clear_if_kept_out(pusher, jam, has_given_way) }
  should_retry = outcome is :out_of_searches | :jammed(_) and not has_given_way

  // Giving way always counts, or a worker could go on lending its rank for ever.
  is_excused = (has_met_senior or @is_standing_by(pusher)) and not has_given_way
  edit state = @agents[pusher]
  if outcome is :done {
    state.due = @now + min(state.stride(), refresh_period)
  } else if not is_excused {
    state.rank = state.rank?.after_failure()
  }

  state.jams = if should_retry { state.jams + 1 } else { 0 }
  if should_retry { state.due = @now + 1 }
}

fn Planner.draft_push(edit self, pusher: Size, goal: Cell, delay: Int) -> Push {
  booked = @schedule.route_of(pusher)
  origin = @draft.lift(edit @schedule, pusher)
  wanted = @wanted_plan(pusher, booked, goal) else return :out_of_searches
  if wanted.entered.is_empty() and wanted.closed is not none {
    // One that's booked to go another way isn't coming to this corridor.
    if @agents[pusher].last_entry is none { @set_queue(pusher, wanted.closed) }
    if @is_in_open(origin) { return :no_better }
  }

  if wanted.trespass is not none or @delay_of(wanted.cells, goal) >= delay { return :no_better }
  @draft.impose(edit @schedule, pusher, wanted.cells)

  var plans: List<(Size, Plan)> = [(pusher, wanted)]
  var first_hemmed_in: Size? = none
  while @draft.next_displaced() is some((worker, start)) {
    if @polite_plan(worker, start, pusher) is some(found)
        and found.trespass is none
        and not @is_long_sidestep(worker, found.cells) {
      @schedule.book(worker, found.cells)
      plans.push((worker, found))
      continue
    }

    // One that's hemmed in pushes in turn, with the pusher's rank, but only to get clear.
    first = first_hemmed_in else worker
    first_hemmed_in = first
    escape = @escape_plan(pusher, worker, start) else {
      return if @searches_left == 0 {
        :out_of_searches
      } else {
        :jammed(Jam { first, trapped: worker })
      }
    }

    @draft.impose(edit @schedule, worker, escape.cells)
    plans.push((worker, escape))

    // Behind a queue, getting clear often means stopping, and it may be in another corridor.
    if wanted.closed is not none { @agents[worker].due = @now + 1 }
  }

  for (worker, plan) in plans {
    // One that's moved too far aside to see its entrance is still waiting for it.
    is_waiting = worker != pusher and @is_standing_by(worker)
    waited_for = if is_waiting { @agents[worker].queue?.entrance } else { none }
    @announce(worker, Plan { ..plan, closed: plan.closed else waited_for })
  }

  :done
}

// Finds the pusher's own route. One that has to get through a passage to reach a queue only pushes
// as far as the queue.
fn Planner.wanted_plan(edit self, pusher: Size, booked: Route, goal: Cell) -> Plan? {
  stride = @agents[pusher].stride()
  whole = try @pushed_plan(pusher, booked, goal, stride)
  entrance = whole.closed else return whole
  if whole.entered.is_empty() and @is_in_open(booked[0]) { return whole }
  steps = @steps_to_queue(goal, booked[0], entrance).clamp(1, stride)
  Plan { ..try @pushed_plan(pusher, booked, goal, steps), closed: entrance }
}

// A push keeps to the corridors that the worker has booked, if it goes that far.
fn Planner.pushed_plan(edit self, pusher: Size, booked: Route, goal: Cell, stride: Tick) -> Plan? {
  promised = @promised_steps(pusher, booked)
  limits = Limits { first_steps: booked[1..=if promised <= stride { promised } else { 0 }] }
  @judge(pusher, try @forced_route(pusher, booked[0], goal, stride, limits))
}

fn Planner.escape_plan(edit self, pusher: Size, worker: Size, start: Cell) -> Plan? {
  first = @judge(worker, try @forced_route(pusher, start, none), pusher)
  Trespass { cell, steps_out } = first.trespass else return first
  if @rank_of(pusher).failures >= gentle_attempts { return first }
  limits = Limits { first_steps: first.cells[1..=steps_out], barred: [cell] }
  second =
    @forced_route(pusher, start, none, limits: limits).map(cells => @judge(worker, cells, pusher))
  if second is some(plan) and plan.trespass is none { return plan }

  // With no floor to make way on, one that has just come out of a corridor steps back in.
  if steps_out > 0 { first } else { none }
}

fn Planner.is_long_sidestep(self, worker: Size, cells: Route) -> Bool {
  @agents[worker].active_goal() is none and step_count(cells) > longest_sidestep
}

// A worker that's queuing, or has no way to its goal, steps aside however long it has waited.
fn Planner.may_move(self, pusher: Size, other: Size) -> Bool {
  @agents[pusher].outranks(@agents[other])
    or @is_standing_by(other)
    or @heading(other, @position(other)) is none
}

// Finds a route that only runs into workers whom the pusher may move. The boards don't say whose a
// reservation is, so each of the others is pinned when a route runs into it, for the next search.
fn Planner.forced_route(
  edit self,
  pusher: Size,
  start: Cell,
  heading: Cell?,
  stride: Tick = horizon,
  limits: Limits = Limits {},
) -> Route? {
  visit = if stride == horizon { heading } else { none }
  while @take_search()
      and @atlas.search_without(
        limits.barred,
        floor => @reach.spread(floor, @draft.pinned, start, visit, limits.first_steps),
      ) {
    end = @end_toward(heading, stride) else @end_toward_room()
    found = @reach.trace(end, @draft.pinned, @schedule.reserved)
    var is_allowed = true
    for tick in 1..=horizon {
      for obstacle in @schedule.obstacles(tick, found[tick - 1], found[tick]) {
        other = obstacle else continue
        if @may_move(pusher, other) { continue }
        is_allowed = false
        @draft.pin_bystander(@schedule, other)
      }
    }

    if is_allowed { return found }
  }

  none
}

// Picks the first place to stop on the way to the nearest cell that nobody is keeping. Whoever is
// there does the same, so in a crush a chain of workers each moves up by one.
fn Planner.end_toward_room(edit self) -> Cell {
  kept = @schedule.reserved.at(horizon).cells.window(@reach.start)
  var vacant = @reach.ends_by(horizon)
  for row, edit cells in vacant { cells &= ~kept.row(row) }
  room = @reach.soonest_end(vacant, @rng.next()) else return @nearest_end()
  way = @reach.trace(room, @draft.pinned, @schedule.reserved)
  way.first_where(at => @reach.has(horizon, at)) else panic("the room itself is an end")
}

// What to do when a push fails because those in the way have nowhere to go.

// An errand is dropped after this many ticks without headway, and given again if it's still needed.
const errand_patience = 2 * horizon

// If letting workers out of dead ends has failed this often, the pusher tries other things.
const dead_end_attempts = 3

// Someone who is cornered can't give way, so after a jam the pusher may have to. Returns whether it
// does.
fn Planner.give_way(edit self, pusher: Size, goal: Cell, jam: Jam, has_met_senior: Bool) -> Bool {
  is_early = @rank_of(pusher).failures < dead_end_attempts
  if is_early and @mouth_of_dead_end(@position(jam.trapped), @position(pusher)) is some(mouth) {
    // There may be no room to pass at the mouth, so later attempts send the worker farther.
    farther = if @rank_of(pusher).failures > 0 { @place_behind(mouth, goal) } else { none }
    @let_go_first(jam.trapped, @rank_of(pusher), farther else mouth)
    return true
  }

  // If even one step jams, with nobody to wait for, then the space ahead is full.
  if has_met_senior or @agents[pusher].stride() > 1 { return false }
  refuge = @place_behind(@position(pusher), goal) else return false
  @let_go_first(jam.first, @rank_of(pusher), refuge)
  true
}

// Lends a worker a rank just above a pusher's. If it has nowhere to go, it's sent to the refuge.
fn Planner.let_go_first(edit self, worker: Size, rank: Rank, refuge: Cell) {
  if @heading(worker, @position(worker)) is none {
    @atlas.acquire(refuge)
    @end_errand(worker)
    @agents[worker].errand = Errand { refuge }
  }

  @agents[worker].rank = rank.lent(@take_ticket())
  @agents[worker].due = @now
}

fn Planner.follow_errand(edit self, worker: Size, from: Cell, to: Cell) {
  refuge = @agents[worker].errand?.refuge else return
  gain = @gain_toward(refuge, from, to)
  if edit @agents[worker].errand is some(errand)
      and (to == refuge or errand.progress.record(gain, errand_patience)) {
    @end_errand(worker)
  }
}

fn Planner.end_errand(edit self, worker: Size) {
  errand = @agents[worker].errand.take() else return
  @atlas.release(errand.refuge)
  @agents[worker].rank = none
}

fn Planner.rank_of(self, pusher: Size) -> Rank {
  @agents[pusher].rank else panic("a pusher has a rank")
}

// Returns the junction where a dead end begins, if the cell is in one. It doesn't count if the
// pusher is deeper in, since then it's the pusher who has to come out first.
fn Planner.mouth_of_dead_end(edit self, at: Cell, pusher_at: Cell) -> Cell? {
  if @exit_count(at) > 2 { return none }
  var is_dead_end = @exit_count(at) == 1, mouth: Cell? = none
  for next in at.neighbors() {
    if not @atlas.floor.has(next) { continue }
    end = try @end_of_corridor(at, next)
    if @exit_count(end) == 1 { is_dead_end = not @trail.has(pusher_at) } else { mouth = end }
  }

  if is_dead_end { mouth } else { none }
}

// Picks a place that's up to three junctions farther from the goal. It's random so that, where one
// way of making room doesn't work, the next attempt is another.
fn Planner.place_behind(edit self, origin: Cell, goal: Cell) -> Cell? {
  var at = origin
  for _ in 0..=@rng.below(3) {
    ways = at.neighbors().filter(next => {
      @atlas.floor.has(next) and @atlas.field_to(goal).gain(at, next) != 1
    })

    way = @rng.choice(ways) else break
    at = try @end_of_corridor(at, way)
  }

  at
}

// What a search can't see, because a corridor may be far longer than the horizon.

// Following a corridor this far is charged as one search, which takes about as long.
const steps_per_search = 256

// Anything shorter is a doorway, where routes sort themselves out in the boards.
const shortest_signaled = 5

// A worker that's only waiting for its next refresh gets going again sooner than this.
const backed_up_after = 3 * refresh_period

// Whether a step leads from the open into a passage. A junction of corridors has no signals, since
// a queue there would block the others.
inline fn Planner.is_way_in(self, mouth: Cell, entrance: Cell) -> Bool {
  mouth != entrance
    and @exit_count(entrance) == 2
    and @exit_count(mouth) > 2
    and @atlas.floor.has(entrance)
    and @atlas.floor.has(mouth)
    and @is_in_open(mouth)
}

// Returns the corridor behind a way in that a walker takes at a tick, if its signals apply.
fn Planner.signaled_corridor(
  edit self,
  walker: Size,
  mouth: Cell,
  entrance: Cell,
  cells: Route,
  tick: Int,
) -> Corridor? {
  is_cut_off = @end_of_corridor(mouth, entrance) is none
  length = @trail.size - 2
  if length < shortest_signaled { return none }

  // One that's too long for any tick to follow is left to rank.
  if is_cut_off and @trail.size / steps_per_search >= @searches_allowed { return none }

  // Those who come the other way are inside now, or will enter before this worker is through.
  exit = @trail[length]
  var has_oncoming = false
  for index in 1..=length {
    worker = @draft.holder(@schedule, 0, @trail[index]) else continue
    if @is_backed_up(worker, [entrance, exit]) { return none }

    // If the walker queued for one who's waiting to let it by, neither would ever move.
    if @agents[worker].is_letting_by(@agents[walker]) { return none }
    has_oncoming = has_oncoming or @wants_step(worker, @trail[index], @trail[index - 1])
  }

  // A worker only slips in ahead of one if it walks straight through, and if the other won't be too
  // near to stop by its next refresh.
  through = if cells.get(tick + length) == @trail[length + 1] { tick + length } else { horizon }
  for later in 1..=max(through, 2 * refresh_period) {
    if has_oncoming { break }
    worker = @draft.holder(@schedule, later, exit) else continue
    has_oncoming = @wants_step(worker, exit, @trail[length - 1])
  }

  leads_to_room = @is_in_open(@trail[length + 1])
  Corridor { entrance, exit, length, leads_to_room, is_cut_off, has_oncoming, entry: @now + tick }
}

fn Planner.wants_step(self, worker: Size, from: Cell, to: Cell) -> Bool {
  @agents[worker].target() is some(target) and @gain_toward(target, from, to) == 1
}

// Whether a worker in a corridor has been brought to a stop by the queue for another one. The room
// between them is full, and two queues may be waiting for each other, so it's left to rank.
fn Planner.is_backed_up(self, worker: Size, ends: [Cell]) -> Bool {
  @agents[worker].queue is some(queue)
    and not ends.has(queue.entrance)
    and @agents[worker].progress.ticks_without_headway >= backed_up_after
}

// Follows a corridor from a first step to a junction or a dead end, and leaves the cells in
// `trail`, including the start and the end. Returns none if it's a ring, or the allowance runs out.
fn Planner.end_of_corridor(edit self, start: Cell, first: Cell) -> Cell? {
  @trail.clear()
  @trail.extend([start, first])
  var previous = start, at = first
  while @exit_count(at) == 2 {
    if at == start or (@trail.size % steps_per_search == 0 and not @take_search()) { return none }
    next = at.neighbors().first_where(other => other != previous and @atlas.floor.has(other))
      else panic("it has two exits")
    (previous, at) = (at, next)
    @trail.push(at)
  }

  at
}

fn Planner.exit_count(self, at: Cell) -> Size {
  at.neighbors().count(next => @atlas.floor.has(next))
}

// Whether a cell is part of a square of floor, where workers can walk around each other.
fn Planner.is_in_open(self, at: Cell) -> Bool {
  sides = at.neighbors()
  for side, next in sides {
    turn = (side + 1) % 4
    if [next, next.neighbors()[turn], sides[turn]].all(other => @atlas.floor.has(other)) {
      return true
    }
  }

  false
}

// Holds routes to the signals. Judging a route changes nothing, since a push may yet be undone. The
// signals only hear of a route once it's kept.

// A queue keeps this many steps back from an entrance, to leave room for those coming out.
const queue_gap = 3

// A route, and what it does at corridors that have signals.
data Plan {
  cells: Route,
  entered: List<Corridor> = [],
  // When the route steps into the last of those that it gets to.
  last_entry: Int? = none,
  // The entrance, after those, where the worker has to wait.
  closed: Cell? = none,
  // Whether the route stops short of the last corridor that it may enter.
  is_held_up: Bool = false,
  trespass: Trespass? = none,
}

// The first cell that a route should have kept off.
data Trespass {
  cell: Cell,
  // If the route steps back into a corridor that it came out of, the steps that brought it out.
  steps_out: Tick = 0,
}

// Judges each corridor on a route. The pusher is the one who displaced this worker, if anyone did.
fn Planner.judge(edit self, worker: Size, cells: Route, pusher: Size? = none) -> Plan {
  var plan = Plan { cells }, at = cells[0]
  target = @heading(worker, at) else return plan
  plan.trespass = @needless_retreat(worker, cells, target, pusher).map(cell => Trespass { cell })

  // This looks past the route's end, to find a worker that's held up just short of an entrance.
  for tick in 1..=horizon + queue_gap {
    if at == target { break }
    mouth = at
    at = cells.get(tick) else @atlas.field_to(target).next_step(mouth) else break
    if not @is_way_in(mouth, at) { continue }
    var corridor = @signaled_corridor(worker, mouth, at, cells, tick) else continue

    // One that's held up keeps its part in a turn for as long as a push could still get it in.
    if tick > horizon { corridor.entry = @now + @gain_toward(target, cells[0], at) }

    if tick <= horizon and not @goes_on(mouth, cells[tick..], target) {
      steps_out = cells[..tick].find_last_where(cell => cell == at).map(last => last + 1) else 0
      plan.trespass = plan.trespass else Trespass { cell: at, steps_out }

      // The worker isn't coming to the corridors beyond a wrong one, so it mustn't queue for them.
      if not cells[tick..].has(mouth) { break }
    } else if @signals.allows(corridor, @counted_wait(worker, corridor, plan), @now) {
      plan.entered.push(corridor)
      plan.is_held_up = tick > horizon
      if not plan.is_held_up { plan.last_entry = corridor.entry }
    } else {
      plan.closed = at

      // A worker that was driven out over the entrance can't be kept off it.
      if cells.find(at) == tick { plan.trespass = plan.trespass else Trespass { cell: at } }
      break
    }
  }

  plan
}

// Whether the rest of a route leads on from a mouth, by a shortest way. If not, it only uses the
// corridor to dodge, or takes a longer way round, which a later search would turn back from.
fn Planner.goes_on(self, mouth: Cell, rest: [Cell], target: Cell) -> Bool {
  if @gain_toward(target, mouth, rest[0]) != 1 { return false }
  if rest.first_where(at => at == mouth or at == target) is some(first) { return first == target }
  @gain_toward(target, mouth, rest[rest.size - 1]) > 0
}

// Returns the mouth where a route backs out of a corridor, unless a pusher is driving it out.
fn Planner.needless_retreat(
  edit self,
  worker: Size,
  cells: Route,
  target: Cell,
  pusher: Size?,
) -> Cell? {
  out = try cells.find_where(at => @exit_count(at) > 2)
  if out == 0 or cells[..out].has(target) { return none }
  (mouth, entrance) = (cells[out], cells[out - 1])
  if not (@is_way_in(mouth, entrance) and @gain_toward(target, mouth, entrance) == 1) {
    return none
  }

  corridor = try @signaled_corridor(worker, mouth, entrance, cells, 0)
  is_driven_out = pusher is some(driver)
    and @wants_step(driver, entrance, mouth)
    and @schedule.route_of(driver).any(at => @trail[1..=corridor.length].has(at))
  if is_driven_out { none } else { mouth }
}

// Tells the signals of a plan that's kept. A worker only queues for the next corridor on its way.
fn Planner.announce(edit self, worker: Size, plan: Plan) {
  for corridor in plan.entered { @signals.enter(corridor, @now) }
  @agents[worker].last_entry = plan.last_entry
  match plan.entered {
    [] => @set_queue(worker, plan.closed)
    [next] if plan.is_held_up => @set_queue(worker, next.entrance, has_turn: true)
    [next, ..] => {
      @set_queue(worker, none)
      @agents[worker].end_wait_at(next.entry, @now)
    }
  }
}

// Returns how many steps of a worker's route take it into the corridors that it has booked. Others
// may be waiting for it there, so it doesn't change to another way unless this one is delayed.
fn Planner.promised_steps(self, worker: Size, cells: Route) -> Tick {
  target = @heading(worker, cells[0]) else return 0
  entry = @agents[worker].last_entry else return 0
  steps = Tick.of(entry - @now) else return 0
  if @gain_toward(target, cells[0], cells[steps]) == steps { steps } else { 0 }
}

fn Planner.set_queue(edit self, worker: Size, entrance: Cell?, has_turn: Bool = false) {
  if @agents[worker].queue is some(left) {
    @signals.leave_queue(left.entrance)
    @agents[worker].end_wait_at(@now + horizon, @now)
  }

  if entrance is some(joined) {
    @signals.join_queue(joined)
    @agents[worker].latest_wait = Wait { since: @agents[worker].wait_start(@now) else @now }
  }

  @agents[worker].queue = entrance.map(at => {
    Queue { entrance: at, since: @now - @waited_at(worker, at), has_turn }
  })
}

// A worker who's kept well back loses sight of its entrance, and only finds it again by a push.
// It has been waiting all along.
fn Planner.resume_wait(edit self, worker: Size, earlier: Queue) {
  if edit @agents[worker].queue is some(queue) and queue.entrance == earlier.entrance {
    queue.since = earlier.since
  }
}

fn Planner.waited_at(self, worker: Size, entrance: Cell) -> Int {
  queue = @agents[worker].queue else return 0
  if queue.entrance == entrance { @now - queue.since } else { 0 }
}

// How long a worker counts as having waited for a corridor that it comes to after those in a plan.
fn Planner.counted_wait(self, worker: Size, corridor: Corridor, plan: Plan) -> Int {
  here = @waited_at(worker, corridor.entrance)
  if not plan.entered.is_empty() { return here }
  in_all = @now - (@agents[worker].wait_start(@now) else @now)

  // A room at the far end gives up its turn to one who stays in this queue, so that gets more time.
  if corridor.leads_to_room { max(here, in_all / 2) } else { in_all }
}

// Whether a worker is waiting for a turn where others can get around it. One that's still in the
// corridor before has to press on, or it would block that one.
fn Planner.is_standing_by(self, worker: Size) -> Bool {
  @agents[worker].queue is some(queue) and not queue.has_turn and @is_in_open(@position(worker))
}

fn Planner.steps_to_queue(self, target: Cell, start: Cell, entrance: Cell) -> Tick {
  (@gain_toward(target, start, entrance) - queue_gap).clamp(0, horizon)
}

// A worker in a queue asks again as soon as the last of those who are booked has come out.
fn Planner.ticks_to_refresh(self, worker: Size) -> Int {
  entrance = @agents[worker].queue?.entrance else return refresh_period
  for tick in reverse 0..=horizon {
    if @schedule.reserved.at(tick).cells.has(entrance) { return min(tick + 1, refresh_period) }
  }

  refresh_period
}

// Finds how much has to be cleared to let a worker to its goal in a dead end. That may have bends,
// alcoves, forks and small rooms, so it's searched outward until there's room to pass.

// This many spare cells are enough however many workers there are. A room that's larger isn't part
// of a dead end, even if it's full.
const ample_room = 32

data Pocket {
  // Every cell short of the mouth, which is the junction where there's room to pass.
  cells: Set<Cell>,
  // The cells from the back to the mouth and to the goal. A worker on any other isn't in the way.
  way: Set<Cell>,
  // Where those who come out go.
  refuge: Cell,
}

// A cell that the search has come to. `from` and `mouth` are the numbers of other visits: the one
// before it, and the latest junction that its way came out at.
data Visit { cell: Cell, steps: Size = 0, from: Size = 0, mouth: Size? = none }

// Returns none if the goal is elsewhere, there's nowhere to pass, or the allowance runs out.
fn Planner.pocket_around(edit self, cornered: Cell, goal: Cell) -> Pocket? {
  (visits, last) = try @search_for_room(@back_of_dead_end(cornered))
  mouth = try last.mouth
  cells = visits[..mouth].map(visit => visit.cell)
  var way = Set.of([visits[0].cell])
  for end in [mouth, try cells.find(goal)] {
    var index = end
    while index > 0 {
      way.add(visits[index].cell)
      index = visits[index].from
    }
  }

  refuge = if @is_in_open(visits[mouth].cell) { visits[mouth].cell } else { last.cell }
  Pocket { cells: Set.of(cells), way, refuge }
}

// Returns the last cell of the dead end where a worker is cornered, or else the worker's own. That
// can't be far, so this only looks as far as a corridor is followed for free.
fn Planner.back_of_dead_end(self, at: Cell) -> Cell {
  if @exit_count(at) != 2 { return at }
  for next in at.neighbors() {
    if not @atlas.floor.has(next) { continue }
    var previous = at, end = next
    for _ in 2..steps_per_search {
      if @exit_count(end) != 2 { break }
      onward = end.neighbors().first_where(other => other != previous and @atlas.floor.has(other))
      (previous, end) = (end, onward else panic("it has two exits"))
    }

    if @exit_count(end) == 1 { return end }
  }

  at
}

// Searches breadth first until the cells to the side of its way could hold twice the workers that
// it has passed, or there's no more floor. Returns its visits, and the one that it stopped at.
fn Planner.search_for_room(edit self, back: Cell) -> (List<Visit>, Visit)? {
  var visits: List<Visit> = [Visit { cell: back }]
  var seen = Set.of([back]), workers = 0, index = 0
  loop {
    here = visits[index]
    workers += Int(@schedule.holder(0, here.cell) is not none)
    for next in here.cell.neighbors() {
      if not @atlas.floor.has(next) or seen.has(next) { continue }
      seen.add(next)
      is_mouth = @exit_count(next) > 2 and not @is_in_open(here.cell)
      mouth: Size? = if is_mouth { visits.size } else { here.mouth }
      visits.push(Visit { cell: next, steps: here.steps + 1, from: index, mouth })
    }

    has_room = index - here.steps > min(2 * (workers + 1), ample_room)
    index += 1
    if has_room or index == visits.size { return (visits, here) }
    if index % steps_per_search == 0 and not @take_search() { return none }
  }
}

// Clears a dead end for a worker who's being kept out of it. Cornered workers go first, so without
// this, those who are given one trip after another in there would never come out.
//
// It goes by the order of trips, since ranks are lent and lost in just these jams.

// A clearing that hasn't worked in this many walks along its pocket, and this many horizons, is
// given up. Its waiter then lets the others work for as long again, since it may never get in.
const clearing_walks = 4

// While it lasts, later trips to the pocket are on hold. Those who have to leave borrow the rank.
data Clearing { pocket: Pocket, rank: Rank, deadline: Int }

// A pusher lets a cornered worker go first once. If it jams there again, it's being kept out.
fn Planner.clear_if_kept_out(edit self, pusher: Size, jam: Jam, has_given_way: Bool) {
  goal = @agents[pusher].goal else return
  is_first_time = has_given_way and @agents[pusher].clears_from is none
  if not is_first_time and not @agents[pusher].may_clear(@now) { return }
  found = @pocket_around(@position(jam.trapped), goal)
  if is_first_time {
    // In a very deep dead end, giving way leaves too little of the allowance to look.
    if found is not none or @searches_left == 0 { @agents[pusher].clears_from = @now }
  } else if take found is some(pocket) {
    @begin_clearing(@earliest_kept_out(pocket, pusher), pocket, @rank_of(pusher))
  }
}

// Only the front of a file jams, and one that's behind it may have been kept out for longer.
fn Planner.earliest_kept_out(self, pocket: Pocket, pusher: Size) -> Size {
  var earliest = pusher
  for worker, agent in @agents {
    if agent.trip >= @agents[earliest].trip or not agent.may_clear(@now) { continue }
    if agent.goal is some(goal) and pocket.cells.has(goal) { earliest = worker }
  }

  earliest
}

// Where pockets overlap, only the earliest trip has a clearing.
fn Planner.begin_clearing(edit self, waiter: Size, take pocket: Pocket, rank: Rank) {
  trip = @agents[waiter].trip
  rivals = Set.of(pocket.cells.filter_map(at => @cleared_for.get(at)))
  if rivals.any(rival => rival < trip) { return }
  for rival in rivals { @end_clearing(rival) }
  for at in pocket.cells { @cleared_for[at] = trip }

  ticks = clearing_walks * (pocket.cells.size + horizon)
  @agents[waiter].clears_from = @now + 2 * ticks
  @atlas.acquire(pocket.refuge)
  @clearings[trip] = Clearing { pocket, rank, deadline: @now + ticks }
}

fn Planner.end_clearing(edit self, trip: Size) {
  clearing = @clearings.swap_remove(trip) else return
  for at in clearing.pocket.cells { _ = @cleared_for.swap_remove(at) }
  @atlas.release(clearing.pocket.refuge)
}

// Brings the clearings and the holds up to date, before a tick's routes are planned.
fn Planner.update_clearings(edit self) {
  for worker in 0..@agents.size {
    if @agents[worker].held_for is some(trip) and not @is_still_held(worker, trip) {
      @end_hold(worker)
    }

    if @clearings.is_empty() or @agents[worker].held_for is not none { continue }
    if @has_clearing_failed(worker) { @end_clearing(@agents[worker].trip) }
    goal = @agents[worker].goal else continue
    if @cleared_for.get(goal) is some(trip) and trip < @agents[worker].trip {
      @hold_if_in_way(worker, trip)
    }
  }
}

// One that's between trips stays on hold.
fn Planner.is_still_held(self, worker: Size, trip: Size) -> Bool {
  goal = @agents[worker].goal else return @clearings.has(trip)
  @cleared_for.get(goal) == trip
}

fn Planner.has_clearing_failed(self, waiter: Size) -> Bool {
  clearing = @clearings.get(@agents[waiter].trip) else return false
  goal = @agents[waiter].goal else panic("a clearing ends with its trip")
  at = @position(waiter)
  is_walled_off = @atlas.is_exhaustive(goal) and not @atlas.field_to(goal).covers(at)
  is_walled_off or clearing.deadline <= @now
}

// A worker who's far off carries on until it's about to go in.
fn Planner.hold_if_in_way(edit self, worker: Size, trip: Size) {
  clearing = @clearings.get(trip) else panic("cells are only kept for a clearing")
  cells = @schedule.route_of(worker)
  steps = cells[..=refresh_period].find_where(at => clearing.pocket.way.has(at)) else return

  // It doesn't stop in a corridor if there's a room to wait in first.
  if not @is_in_open(cells[0]) and cells[..steps].any(at => @is_in_open(at)) { return }

  @agents[worker].held_for = trip
  @agents[worker].clears_from = @now
  @agents[worker].due = @now
  (rank, refuge) = (clearing.rank, clearing.pocket.refuge)
  if clearing.pocket.cells.has(cells[0]) { @let_go_first(worker, rank, refuge) }
}

fn Planner.end_hold(edit self, worker: Size) {
  @end_errand(worker)
  @agents[worker].held_for = none
  @agents[worker].due = @now
}
