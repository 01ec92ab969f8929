// Routes many workers over a grid without collisions.
//
// Make a Crowd, add workers, give them goals or jobs, and call `tick` once for each step of the
// game. The same calls always give the same moves.

pub module

import ./core/assignment { Assignment, is_last_tick, is_tick_later, is_working }
import ./core/atlas { Atlas }
import ./core/cell { Cell }
import ./core/planner { News, Planner }
import ./core/progress
import ./core/reach { Reach }
import ./core/route { follows_on }
import ./core/site { Site }

// A map's width or height, from 1 to 65,472 cells.
pub type Side = cell.Side

// The north-west corner of the map is 0, 0.
pub data Point { x: Int, y: Int }

pub fn Point.new(x: Int, y: Int) -> Point { Point { x, y } }

// A crowd numbers its workers from 0 as they're added, and never uses a number twice.
pub data Worker { id: Size }

// A call that's refused changes nothing.
pub type Refusal = off_map(Point) | wall(Point) | occupied(Point) | unknown_worker(Worker)

Refusal is Shown {
  fn text(self) -> Text {
    match self {
      :off_map(point) => "{point.x}, {point.y} is off the map"
      :wall(point) => "{point.x}, {point.y} is a wall"
      :occupied(point) => "a worker is standing on {point.x}, {point.y}"
      :unknown_worker(worker) => "worker {worker.id} isn't in this crowd"
    }
  }
}

// A number of ticks, which is at least 1.
pub type Patience = progress.Patience

pub data Options {
  // A worker is stuck once it has gone this many ticks without getting nearer to its goal than it
  // has already been. Only its own steps gain or lose ground, and it never has more to make up than
  // its way is longer than the shortest that it has been.
  stuck_after: Patience = 100,
  // The most searches for a route that one tick may run.
  searches_per_tick: Size = 512,
  // The most cells that one tick may measure. A new goal takes about as many as are nearer to it
  // than its worker is, and the worker waits until that's done.
  cells_per_tick: Size = 200_000,
}

pub type Work = planner.Work

// A stuck worker keeps its goal and keeps trying. It isn't reported again until it has made
// headway. One with a job is reported as it starts and finishes, and not as arriving.
pub type Event = arrived(Worker) | stuck(Worker) | started(Worker) | finished(Worker)

// A job is done on its target, or on floor to the target's north, south, east or west.
pub type Target = on(Point) | beside(Point)

// A number of ticks, which is at least 1.
pub type Length = assignment.Length

// A job whose `ticks` is none has no end.
pub data Job { target: Target, ticks: Length? }

// Until a job starts, all its ticks are left.
pub data JobStatus { job: Job, has_started: Bool, ticks_left: Length? }

pub type Crowd {
  pub readonly width: Side,
  pub readonly height: Side,
  // These can be changed between ticks.
  pub options: Options,
  // The planning that the latest tick did.
  pub readonly last_work: Work = Work { searches: 0, cells: 0 },
  planner: Planner,
  // The core numbers its workers with no gaps. These lead from its numbers to ours, and back.
  members: List<Worker> = [],
  numbers: Map<Worker, Size> = Map(),
  next_id: Size = 0,
}
  claim @planner.is_safe()
  claim @planner.schedule.width == @width and @planner.schedule.height == @height
  claim @members.size == @planner.schedule.routes.size and @members.size == @planner.jobs.size
  claim every number, worker in @members { @numbers.get(worker) == number and worker.id < @next_id }
  claim every worker, number in @numbers { @members.get(number) == worker }
  claim every method except [add_wall, remove_wall] {
    @planner.atlas.floor == old @planner.atlas.floor
  }
  // Only a tick moves anyone.
  claim every method except [tick] {
    every worker, number in @numbers {
      if (old @numbers).get(worker) is some(before) {
        @planner.schedule.position(number) == (old @planner).schedule.position(before)
      }
    }
  }
  // Walls, and workers who come or go, change nobody else's job.
  claim every method except [tick, assign, send, stop] {
    every worker, number in @numbers {
      @planner.jobs[number]
        == if (old @numbers).get(worker) is some(before) {
          (old @planner.jobs)[before]
        } else {
          none
        }
    }
  }
  // No order or wall cancels a request to step off.
  claim every method except [tick, ask_off, remove] {
    identical(@planner.requests, old @planner.requests)
  }
  // A call that's refused changes nothing.
  claim every method except [tick] {
    if fails {
      identical(@planner, old @planner) and @members == old @members and @next_id == old @next_id
    }
  }

// However long two workers go without new plans, their routes keep them apart and on the floor.
pub proof fn waiting_is_safe(crowd: Crowd, a: Worker, b: Worker, ticks: Size) {
  require crowd.workers().has(a), crowd.workers().has(b)

  spec now = min(ticks, route.horizon)
  spec next = min(ticks + 1, route.horizon)

  claim crowd.has_floor_at(crowd.route(a)[now])
  claim if a != b {
    crowd.route(a)[now] != crowd.route(b)[now]
      and (crowd.route(a)[next] != crowd.route(b)[now]
        or crowd.route(b)[next] != crowd.route(a)[now])
  }
}

spec fn Crowd.is_on_map(self, point: Point) -> Bool {
  0 <= point.x < @width and 0 <= point.y < @height
}

spec fn Crowd.is_vacant(self, point: Point) -> Bool {
  every cells in @planner.schedule.routes { point_of(cells[0]) != point }
}

spec fn Crowd.has_floor_at(self, point: Point) -> Bool {
  @cell_at(point) is some(at) and @planner.atlas.floor.holds(at)
}

spec fn Crowd.is_asked_at(self, point: Point) -> Bool {
  @cell_at(point) is some(at) and @planner.requests.has(at)
}

spec fn Crowd.assignment(self, worker: Worker) -> Assignment? {
  try @planner.jobs.get(try @numbers.get(worker))
}

spec fn Crowd.has_jobs_of(self, before: Crowd, except: Worker) -> Bool {
  every worker, _ in @numbers {
    except == worker or @assignment(worker) == before.assignment(worker)
  }
}

spec fn steps_between(a: Point, b: Point) -> Int { (a.x - b.x).abs() + (a.y - b.y).abs() }

// Makes a map with no walls and no workers.
pub fn Crowd.new(width: Side, height: Side, options: Options = Options {}) -> Crowd {
  Crowd { width, height, options, planner: Planner(width, height) }
}

// Whether a worker could stand on a point: it's on the map, and isn't a wall.
pub fn Crowd.is_floor(self, point: Point) -> Bool {
  claim result == @has_floor_at(point)

  @cell_at(point) is some(at) and @planner.atlas.floor.has(at)
}

// Anyone who was going to cross the cell stops short of it, and is routed again.
pub fn Crowd.add_wall(edit self, point: Point) fails Refusal {
  claim succeeds == (@is_on_map(point) and (old self).is_vacant(point))
  claim if succeeds {
    every other: Point {
      @has_floor_at(other) == (other != point and (old self).has_floor_at(other))
    }
  }

  at = @cell_at(point) else fail :off_map(point)
  if @worker_at(point) is not none { fail :occupied(point) }
  @planner.set_wall(at, true)
}

pub fn Crowd.remove_wall(edit self, point: Point) fails Refusal {
  claim succeeds == @is_on_map(point)
  claim if succeeds {
    every other: Point {
      @has_floor_at(other) == (other == point or (old self).has_floor_at(other))
    }
  }

  at = @cell_at(point) else fail :off_map(point)
  @planner.set_wall(at, false)
}

// Adds an idle worker.
pub fn Crowd.add(edit self, point: Point) -> Worker fails Refusal {
  claim succeeds == (@has_floor_at(point) and (old self).is_vacant(point))
  claim if succeeds {
    @position(result) == point and not (old self).workers().has(result)
  }

  at = @floor_at(point)
  if @worker_at(point) is not none { fail :occupied(point) }
  worker = Worker { id: @next_id }
  @next_id += 1
  @numbers[worker] = @planner.add(at)
  @members.push(worker)
  worker
}

pub fn Crowd.remove(edit self, worker: Worker) fails Refusal {
  claim succeeds == (old self).workers().has(worker)
  claim every other: Worker {
    @workers().has(other) == (other != worker and (old self).workers().has(other))
  }

  claim if succeeds {
    every point: Point {
      @is_asked_at(point)
        == ((old self).is_asked_at(point) and point != (old self).position(worker))
    }
  }

  number = @number_of(worker)
  @planner.remove(number)
  _ = @numbers.swap_remove(worker)
  @members.swap_remove(number)
  if @members.get(number) is some(moved) { @numbers[moved] = number }
}

// Gives a worker a goal, in place of any goal or job. Once it ends a tick there, it has arrived and
// is idle again. Any number of workers may have the same goal.
pub fn Crowd.send(edit self, worker: Worker, goal: Point) fails Refusal {
  claim succeeds == (@workers().has(worker) and @has_floor_at(goal))
  claim if succeeds {
    @assignment(worker) is none and @has_jobs_of(old self, except: worker)
  }

  (number, at) = (@number_of(worker), @floor_at(goal))
  @planner.end_job(number)
  @planner.set_goal(number, at)
}

// Gives a worker a job, in place of any goal or other job. It walks there, and from the tick that
// it starts until the one that it finishes, nothing moves it. Then it's idle.
pub fn Crowd.assign(edit self, worker: Worker, job: Job) fails Refusal {
  claim succeeds
    == (@workers().has(worker) and match job.target {
      :on(point) => @has_floor_at(point)
      :beside(point) => @is_on_map(point)
    })

  claim @has_jobs_of(old self, except: worker)
  claim if succeeds {
    if (old self).job(worker)?.job == job {
      identical(@planner, old @planner)
    } else {
      @job(worker) == JobStatus { job, has_started: false, ticks_left: job.ticks }
    }
  }

  number = @number_of(worker)
  wanted = match job.target {
    :on(point) => Site(@floor_at(point))
    :beside(point) => Site(@cell_at(point) else fail :off_map(point), is_beside: true)
  }

  @planner.assign(number, wanted, job.ticks)
}

// Makes a worker idle. It stops at the nearest place where it's in nobody's way.
pub fn Crowd.stop(edit self, worker: Worker) fails Refusal {
  claim succeeds == @workers().has(worker)
  claim @assignment(worker) is none and @has_jobs_of(old self, except: worker)

  number = @number_of(worker)
  @planner.end_job(number)
  @planner.set_goal(number, none)
}

// Asks whoever is standing on a point to step off it, which it does as soon as it has room and
// isn't working. It keeps its goal or job. Nothing happens if nobody is there, and the cell isn't
// closed.
pub fn Crowd.ask_off(edit self, point: Point) fails Refusal {
  claim succeeds == @is_on_map(point)
  claim every other: Point {
    @is_asked_at(other)
      == ((old self).is_asked_at(other) or (other == point and not @is_vacant(point)))
  }

  claim @planner.agents == old @planner.agents
  claim if @is_vacant(point) or (old self).is_asked_at(point) { identical(@planner, old @planner) }

  @planner.ask_off(@cell_at(point) else fail :off_map(point))
}

// Plans within the allowance, and then moves each worker by at most one cell.
pub fn Crowd.tick(edit self) -> List<Event> {
  // No two workers end up on one cell, or swap places.
  claim every a in @workers() {
    every b in @workers() {
      a == b
        or (@position(a) != @position(b)
          and (@position(a), @position(b)) != ((old self).position(b), (old self).position(a)))
    }
  }

  // Nobody jumps, enters a wall or leaves the map.
  claim every worker in @workers() {
    steps_between((old self).position(worker), @position(worker)) <= 1
      and @has_floor_at(@position(worker))
  }

  claim @workers() == (old self).workers()

  // Nobody leaves a job, and each one counts down and is reported on time.
  claim every worker in @workers() {
    if is_working((old self).assignment(worker)) {
      @position(worker) == (old self).position(worker)
    }
  }

  claim every worker in @workers() { @has_counted_job(worker, old self, result) }

  // A request to step off lasts until its worker has left, and no longer.
  claim every cell, _ in @planner.requests { (old @planner.requests).has(cell) }
  claim every number, before in old @planner.schedule.routes {
    @planner.requests.has(before[0])
      == ((old @planner.requests).has(before[0]) and @planner.position(number) == before[0])
  }

  // It keeps to its allowance, and runs no search that it doesn't report.
  claim Reach.spread.calls.size <= @last_work.searches <= @options.searches_per_tick
  claim @last_work.cells <= @options.cells_per_tick and @options == old @options
  claim Atlas.measure.calls.size <= 1
  claim before Atlas.measure(_, cells) { cells == old @options.cells_per_tick }

  // The stuck counter is given the number of ticks that the caller chose.
  claim before Planner.advance(_, patience) { patience == old @options.stuck_after }

  // With no new plans, each worker follows its route, and then stays on its last cell.
  claim if @options.searches_per_tick == 0 {
    every number, cells in @planner.schedule.routes {
      follows_on(cells, (old @planner.schedule.routes)[number])
    }
  }

  allowance = Work { searches: @options.searches_per_tick, cells: @options.cells_per_tick }
  @last_work = @planner.plan(allowance)
  @planner.start_jobs(may_cut: allowance.searches > 0)
  @planner.end_requests()
  of_jobs = @planner.work()
  of_trips = @planner.advance(@options.stuck_after)
  (of_trips + of_jobs).map(((number, news)) => event_of(news, @members[number]))
}

spec fn Crowd.has_counted_job(self, worker: Worker, earlier: Crowd, events: [Event]) -> Bool {
  (before, after) = (earlier.assignment(worker), @assignment(worker))
  is_tick_later(after, before)
    and events.has(:started(worker)) == (is_working(after) and not is_working(before))
    and events.has(:finished(worker)) == is_last_tick(before)
}

fn event_of(news: News, worker: Worker) -> Event {
  match news {
    :arrived => :arrived(worker)
    :stuck => :stuck(worker)
    :started => :started(worker)
    :finished => :finished(worker)
  }
}

// Returns every worker, in no particular order.
pub fn Crowd.workers(self) -> [Worker] { @members }

pub fn Crowd.position(self, worker: Worker) -> Point fails Refusal {
  point_of(@planner.position(@number_of(worker)))
}

// Returns none if the worker is idle, or has a job.
pub fn Crowd.goal(self, worker: Worker) -> Point? fails Refusal {
  number = @number_of(worker)
  if @planner.jobs[number] is not none { return none }
  point_of(try @planner.agents[number].goal?.cell)
}

pub fn Crowd.job(self, worker: Worker) -> JobStatus? fails Refusal {
  claim succeeds == @workers().has(worker)
  claim if succeeds {
    (result is none) == (@assignment(worker) is none)
      and (result?.has_started == true) == is_working(@assignment(worker))
      and result?.ticks_left == @assignment(worker)?.ticks_left
  }

  status_of(try @planner.jobs[@number_of(worker)])
}

fn status_of(given: Assignment) -> JobStatus {
  point = point_of(given.site.cell)
  target: Target = if given.site.is_beside { :beside(point) } else { :on(point) }
  JobStatus {
    job: Job { target, ticks: given.ticks },
    has_started: given.stage is :working,
    ticks_left: given.ticks_left,
  }
}

pub fn Crowd.is_stuck(self, worker: Worker) -> Bool fails Refusal {
  @planner.agents[@number_of(worker)].progress.is_stuck
}

// Returns where a worker is, and where it's booked to be after each of the next 31 ticks. Unless
// it's given a new plan, it will do just that, and then wait on the last cell.
pub fn Crowd.route(self, worker: Worker) -> List<Point> fails Refusal {
  @planner.schedule.routes[@number_of(worker)].map(point_of)
}

pub fn Crowd.worker_at(self, point: Point) -> Worker? {
  claim every worker in @workers() { (result == worker) == (@position(worker) == point) }

  @members[try @planner.schedule.holder(0, try @cell_at(point))]
}

inline fn Crowd.number_of(self, worker: Worker) -> Size fails Refusal {
  claim if @numbers.get(worker) is some(number) { succeeds and result == number } else { fails }

  // Until workers are removed, the two numberings are the same.
  if @members.get(worker.id) == worker { return worker.id }
  @numbers.get(worker) else fail :unknown_worker(worker)
}

fn Crowd.cell_at(self, point: Point) -> Cell? {
  claim if result is some(at) {
    @is_on_map(point) and point_of(at) == point
  } else {
    not @is_on_map(point)
  }

  if 0 <= point.x < @width and 0 <= point.y < @height { Cell(point.x, point.y) } else { none }
}

fn Crowd.floor_at(self, point: Point) -> Cell fails Refusal {
  at = @cell_at(point) else fail :off_map(point)
  if not @is_floor(point) { fail :wall(point) }
  at
}

fn point_of(at: Cell) -> Point { Point(at.x(), at.y()) }
