// Gets workers off the cells that they're asked to leave. A request belongs to a cell and not to a
// trip, so orders and requests never cancel each other.
part of planner

// A worker that's booked to leave within this many ticks of being asked is left to do so.
const ticks_to_leave = 3

pub fn Planner.ask_off(edit self, at: Cell) {
  if @schedule.holder(0, at) is none or @requests.has(at) { return }
  ticket = @take_ticket()
  @requests[at] = Request { ticket, deadline: @now + ticks_to_leave }
}

// Ends the requests of those whose next step takes them off their cells.
pub fn Planner.end_requests(edit self) {
  claim every cell: Cell {
    @requests.has(cell)
      == ((old @requests).has(cell) and not is_left(cell, @schedule.routes, @schedule.routes.size))
  }

  if @requests.is_empty() { return }
  for worker, cells in @schedule.routes {
    if cells[1] == cells[0] or @requests.swap_remove(cells[0]) is none { continue }

    // One that was only dodging someone is booked to come back.
    if cells[horizon] == cells[0] { @agents[worker].due = @now }
  }
}

// Whether one of the first routes steps off a cell.
spec fn is_left(cell: Cell, routes: [Route], count: Int) -> Bool {
  any worker in 0..min(count, routes.size) {
    routes[worker][0] == cell and routes[worker][1] != cell
  }
}

pub spec fn Planner.has_requests_of(self, before: Planner) -> Bool {
  every cell: Cell { @requests.has(cell) == before.requests.has(cell) }
}

// Whether everyone has the goal, job, rank and stuck count that it had.
spec fn Planner.has_orders_of(self, before: Planner) -> Bool {
  @jobs == before.jobs and @agents.size == before.agents.size and every worker in 0..@agents.size {
    @agents[worker].goal == before.agents[worker].goal
      and @agents[worker].rank == before.agents[worker].rank
      and @agents[worker].progress == before.agents[worker].progress
  }
}

// Whether a worker has to take the next step that it's booked for.
fn Planner.is_stepping_off(self, worker: Size) -> Bool {
  not @requests.is_empty()
    and @requests.get(@position(worker)) is some(request)
    and request.deadline <= @now + 1
    and @schedule.routes[worker][1] != @position(worker)
}

fn Planner.is_refresh_put_off(self, worker: Size) -> Bool {
  not @requests.is_empty()
    and (@is_stepping_off(worker) or @requests.get(@position(worker))?.has_next_turn == true)
}

// Follows any refresh of the worker's own route, which may be all that it takes.
fn Planner.mind_request(edit self, worker: Size) {
  proved require @schedule.is_whole()
  claim @schedule.is_whole() and @schedule.is_replan_of(old @schedule, @atlas.floor)
  claim @has_orders_of(old self) and @has_requests_of(old self)

  at = @position(worker)
  request = @requests.get(at) else return
  in_time = @schedule.routes[worker][1..=max(request.deadline - @now, 1)]
  if @atlas.is_worked(at) or in_time.any(cell => cell != at) { return }
  if not @is_worth_looking(worker, request) { return }
  has_next_turn = @searches_left == 0
  match @way_off(worker, request.ticket) {
    :found(way) if way.trouble.wait == 0 => {
      @set_shut_in(at, none)
      if not way.trouble.meets_senior { @move_up(way.cells) }
    }
    :found(way) => @set_shut_in(at, ShutIn { seen_at: @now, way: way.cells })
    :no_room(cells) => for cell in cells { @set_shut_in(cell, ShutIn { seen_at: @now, way: [] }) }
    :out_of_searches => {}
  }

  if edit @requests.get(at) is some(kept) {
    kept.has_next_turn = has_next_turn
    if @schedule.routes[worker][1] != at { kept.deadline = @now + 1 }
  }
}

fn Planner.set_shut_in(edit self, at: Cell, take shut_in: ShutIn?) {
  if edit @requests.get(at) is some(request) { request.shut_in = shut_in }
}

// A request may wait for good, so one with no room costs no more than a walker does.
fn Planner.is_worth_looking(self, worker: Size, request: Request) -> Bool {
  seen_at = request.shut_in?.seen_at else return true
  at = @position(worker)
  seen_at + refresh_period <= @now
    or at.neighbors().any(next => @is_empty_floor(next))
    or (@jobs[worker] is some(job) and job.site.has(at))
}

// A worker steps off before it starts a job on its cell, unless it has just been found to be shut
// in. The job may be to dig itself out.
fn Planner.must_step_off_first(self, worker: Size, place: Cell, ticks: Int) -> Bool {
  request = @requests.get(place) else return false
  if place != @position(worker) { return false }
  shut_in = request.shut_in else return true
  shut_in.seen_at < @now or @would_prolong(shut_in, place, ticks)
}

// Without this, one job after another could keep a worker hemmed in for good.
fn Planner.is_kept_for_request(self, worker: Size, place: Cell, ticks: Int) -> Bool {
  own = @agents[worker].trip
  @requests.any((_, request) => {
    request.ticket < own
      and request.shut_in is some(shut_in)
      and @would_prolong(shut_in, place, ticks)
  })
}

fn Planner.would_prolong(self, shut_in: ShutIn, place: Cell, ticks: Int) -> Bool {
  shut_in.way.has(place) and @wait_on(shut_in.way) <= ticks
}

fn Planner.is_empty_floor(self, at: Cell) -> Bool {
  @atlas.floor.has(at) and not @schedule.reserved.has(0, at)
}

// Moves a file up by one cell, from its far end. Each worker after the first takes a search, and if
// those run out, the gap is that much nearer in the next tick.
fn Planner.move_up(edit self, cells: [Cell]) {
  proved require @schedule.is_whole()
  claim @schedule.is_whole() and @schedule.is_replan_of(old @schedule, @atlas.floor)
  claim @has_orders_of(old self)

  for index in 1..cells.size {
    if index > 1 and not @take_search() { return }
    (from, to) = (cells[index], cells[index - 1])
    worker = @schedule.holder(0, from) else panic("a file has no gaps")
    if @schedule.holder(1, to) is some(rival) { @halt(rival, @position(rival)) }
    @halt(worker, to)

    // One that doesn't go into a corridor keeps its place in any queue.
    if @judge_step(worker, from, to) is some(plan) and plan.last_entry is not none {
      @announce(worker, plan)
    }
  }
}

// Has a worker end this tick on a place, and stop there. It's routed again in the next tick, and so
// are those who are stopped for it.
fn Planner.halt(edit self, worker: Size, place: Cell) {
  proved require @schedule.is_whole()
  claim @schedule.is_whole() and @schedule.is_replan_of(old @schedule, @atlas.floor)
  claim @has_orders_of(old self)

  for stopped in @schedule.halt(worker, place, @atlas.floor) { @agents[stopped].due = @now + 1 }
  @agents[worker].due = @now + 1
}
