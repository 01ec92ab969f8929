// Starts and ends jobs, and says how long they have left. While a worker is working, its cell is
// out of the free floor, so no search runs into it and nobody pushes it.
part of planner

// Stands for the ticks that a job with no end has left.
const for_good = Int.max_value()

// This only saves time. What it skips would find nothing to do before the first job, so any check
// of it could go without changing a move.
inline fn Planner.may_have_jobs(self) -> Bool { @has_had_jobs }

// This is a rule, and no check of it may go. From the first job on, walkers look ahead, which draws
// random numbers, takes searches and delays fields. A game without jobs must have none of that.
inline fn Planner.do_walkers_look_for_jobs(self) -> Bool { @has_had_jobs }

pub fn Planner.assign(edit self, worker: Size, site: Site, ticks: Length?) {
  if @jobs[worker] is some(job) and job.site == site and job.ticks == ticks { return }
  @end_job(worker)
  @begin_trip(worker, site)
  @jobs[worker] = Assignment { site, ticks, ticks_left: ticks }
  @has_had_jobs = true
}

// Ends any job that a worker has, and with it any trip there.
pub fn Planner.end_job(edit self, worker: Size) {
  job = @jobs[worker].take() else return
  if job.stage is :working { @atlas.set_worked(@position(worker), false) }
  @set_goal(worker, none)
}

fn Planner.ticks_left_at(self, at: Cell) -> Int {
  if not @atlas.is_worked(at) { return 0 }
  worker = @schedule.holder(horizon, at) else panic("a worker keeps the cell that it works on")
  @jobs[worker]?.ticks_left else for_good
}

// How long it will be until every job that's now on some cells is over.
fn Planner.wait_on(self, cells: [Cell]) -> Int {
  var longest = 0
  for at in cells { longest = max(longest, @ticks_left_at(at)) }
  longest
}

// Returns the cells of the jobs that have more than some ticks left.
fn Planner.worked_cells(self, ticks: Int = 0) -> List<Cell> {
  var cells = List<Cell>()
  if not @may_have_jobs() { return cells }
  for worker, job in @jobs {
    if job?.stage == :working and (job?.ticks_left else for_good) > ticks {
      cells.push(@position(worker))
    }
  }

  cells
}

// Comes between a tick's planning and its steps. A job may only cut routes short in a tick that's
// allowed some planning.
pub fn Planner.start_jobs(edit self, may_cut: Bool) {
  proved require @is_safe()
  claim @is_safe() and @schedule.is_replan_of(old @schedule, @atlas.floor)
  claim if not may_cut { @schedule.routes == old @schedule.routes }
  claim have_only_begun(@jobs, old @jobs)

  if not @may_have_jobs() { return }
  @follow_ways()
  for worker in 0..@jobs.size {
    invariant @is_safe() and @schedule.is_replan_of(old @schedule, @atlas.floor)
    invariant have_only_begun(@jobs, old @jobs)

    if not @is_ready_to_start(worker) { continue }
    place = @schedule.routes[worker][1]
    if @schedule.routes[worker][1..].any(at => at != place) {
      if not may_cut { continue }
      for stopped in @schedule.halt(worker, place, @atlas.floor) {
        (@agents[stopped].due, @agents[stopped].next_look) = (@now, @now)
        @agents[stopped].count_cut()
      }
    }

    @set_goal(worker, none)
    @atlas.set_worked(place, true)
    for _, edit holdup in @holdups {
      if edit holdup.way is some(way) { way.skirt(place, @atlas.free) }
    }

    if edit @jobs[worker] is some(job) { job.stage = :starting }
  }
}

spec fn have_only_begun(jobs: [Assignment?], before: [Assignment?]) -> Bool {
  jobs.size == before.size and every worker in 0..jobs.size {
    jobs[worker] == before[worker]
      or (before[worker] is some(job)
        and job.stage is :on_the_way
        and jobs[worker] == Assignment { ..job, stage: :starting })
  }
}

// One that's making way for another doesn't stop as it passes over its place.
fn Planner.is_ready_to_start(self, worker: Size) -> Bool {
  job = @jobs[worker] else return false
  (place, ticks) = (@schedule.routes[worker][1], job.ticks else for_good)
  job.stage is :on_the_way
    and job.site.has(place)
    and @agents[worker].errand is none
    and @agents[worker].held_for is none
    and not @must_defer(worker, place)
    and not @is_being_chosen(worker, place)
    and not @must_step_off_first(worker, place, ticks)
    and not @is_kept_for_request(worker, place, ticks)
}

// Counts a tick of each job, and returns those that start or finish in it.
pub fn Planner.work(edit self) -> List<(Size, News)> {
  claim @jobs.size == old @jobs.size and every entry in result { entry.0 < @jobs.size }
  claim every worker in 0..@jobs.size {
    @has_worked(
      worker,
      (old @jobs)[worker],
      result.has((worker, :started)),
      result.has((worker, :finished)),
    )
  }

  var news = List<(Size, News)>()
  for worker in 0..@jobs.size {
    invariant @jobs.size == old @jobs.size and every entry in news { entry.0 < worker }
    invariant every later in worker..@jobs.size { @jobs[later] == (old @jobs)[later] }

    if @work_at(worker) is some(event) { news.push((worker, event)) }
  }

  news
}

// Whether a tick of a worker's job has been counted and reported, and the worker is staying at it.
spec fn Planner.has_worked(
  self,
  worker: Size,
  before: Assignment?,
  starts: Bool,
  finishes: Bool,
) -> Bool {
  worker < @jobs.size
    and is_tick_later(@jobs[worker], before)
    and starts == (is_working(@jobs[worker]) and not is_working(before))
    and finishes == is_last_tick(before)
    and (not is_working(before)
      or (@schedule.routes.get(worker) is some(cells) and cells[1] == cells[0]))
}

inline fn Planner.work_at(edit self, worker: Size) -> News? {
  claim @has_worked(worker, (old @jobs)[worker], result == :started, result == :finished)
  claim @jobs == (old @jobs).with_item_at(worker, @jobs[worker])

  job = try @jobs[worker]
  match job.stage {
    :on_the_way => none
    :starting => {
      @jobs[worker] = Assignment { ..job, stage: :working }
      :started
    }
    :working => {
      if @schedule.routes[worker][1] != @position(worker) { panic("a worker is leaving its job") }
      rest = job.after_tick() else {
        @end_job(worker)
        return :finished
      }

      @jobs[worker] = rest
      none
    }
  }
}

// If every place is taken, a worker sets off for the nearest all the same.
fn Planner.sides_to_avoid(self, site: Site) -> List<Cell> {
  if not site.places().any(at => @atlas.free.has(at)) { return [] }
  site.places().filter(at => @atlas.is_worked(at))
}

// Once a route could reach it, a worker makes for the side that its field leads to.
fn Planner.choose_side(edit self, worker: Size) {
  if @jobs[worker]?.site.is_beside != true { return }
  var at = @position(worker)
  if edit @agents[worker].goal is some(goal) {
    for _ in 0..horizon { at = @atlas.field_to(goal).next_step(at) else break }
    if @atlas.site_of(goal).has(at) { goal.cell = at }
  }
}
