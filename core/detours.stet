// Takes walkers round jobs. Fields take no notice of jobs, or they'd all be stale on every tick. So
// each walker looks ahead, and one that finds a job in its way gets a field that keeps off them.
part of planner

// A walker takes no notice of a job that's farther off than this, and will be over when it's there.
const notice_steps = 2 * refresh_period

// The fewest ticks between one walker's tries at finding a better way.
const scouting_period = 2 * refresh_period

// Stands for the ticks that a job with no end has left.
const for_good = Int.max_value()

// A brief hindrance isn't worth going round.
type Hindrance = brief | lasting

fn Planner.mind_jobs(edit self, worker: Size) {
  goal = @agents[worker].goal else return
  trip = @agents[worker].trip
  has_news = @holdups.get(trip) is some(known) and @has_scouted(worker, known)
  if @agents[worker].next_look > @now and not has_news { return }

  // At an even pace, every look could fall between one job and the next.
  @agents[worker].next_look = @now + refresh_period - @rng.below(refresh_period / 2)
  var hindrance = @hindrance(worker, goal)
  var holdup = @holdups.swap_remove(trip) else {
    if hindrance is none and @atlas.avoided_by(goal).is_empty() { return }
    Holdup { shunned: @atlas.avoided_by(goal) }
  }

  @update_way(worker, goal, edit holdup)
  if @is_worth_scouting(worker, goal, holdup, hindrance) { @begin_scouting(goal, edit holdup) }
  if @has_scouted(worker, holdup) { @hear_scout(worker, goal, edit holdup) }
  if holdup.scout is some(scout) { @atlas.request(scout.goal, @position(worker)) }
  @holdups[trip] = holdup
}

fn Planner.end_holdup(edit self, trip: Size) {
  if @holdups.swap_remove(trip)?.scout is some(scout) { @atlas.release(scout.goal) }
}

// Looks along a worker's field as far as a route goes, and on to the end of a corridor that it's
// going to enter or is stalled in.
fn Planner.hindrance(edit self, worker: Size, goal: Goal) -> Hindrance? {
  stalled = @agents[worker].progress.ticks_without_headway
  var at = @position(worker), sees_through = stalled >= refresh_period, steps = 0
  var found: Hindrance? = none
  while @atlas.field_to(goal).next_step(at) is some(next) {
    invariant Reach.spread.calls.size <= old @searches_left - @searches_left

    steps += 1
    sees_through = sees_through or @exit_count(at) > 2
    if @atlas.is_worked(next) {
      if stalled >= scouting_period { return :lasting }
      if not @can_skirt(goal, at, next) {
        if @ticks_left_at(next) > steps + refresh_period { return :lasting }
        if steps <= notice_steps { found = :brief }
      }
    }

    at = next
    is_in_sight = steps < horizon or (sees_through and @exit_count(at) <= 2)
    if not is_in_sight or not @may_follow(steps) { break }
  }

  found
}

fn Planner.can_skirt(self, goal: Goal, from: Cell, worked: Cell) -> Bool {
  @atlas.field_to(goal).next_step(worked) is some(to)
    and bypass(from, worked, to, @atlas.free) is not none
}

// Following a field is charged as following a corridor is, but leaves a search for the route.
fn Planner.may_follow(edit self, steps_so_far: Size) -> Bool {
  steps_so_far % steps_per_search != 0 or (@searches_left > 1 and @take_search())
}

fn Planner.ticks_left_at(self, at: Cell) -> Int {
  if not @atlas.is_worked(at) { return 0 }
  worker = @schedule.holder(horizon, at) else panic("a worker keeps the cell that it works on")
  @jobs[worker]?.ticks_left else for_good
}

// How long it will be until every job that's now on a way is over.
fn Planner.wait_on(self, way: Way) -> Int {
  var longest = 0
  for at in way.cells { longest = max(longest, @ticks_left_at(at)) }
  longest
}

// Of two ways, the one that's free sooner is better, however long it is.
fn Planner.is_no_worse(self, way: Way, other: Way) -> Bool {
  (@wait_on(way), way.length()) <= (@wait_on(other), other.length())
}

// Follows a field, but skirts the jobs that it can. Returns none if it has no way on the floor.
fn Planner.trace_way(edit self, goal: Goal, from: Cell) -> Way? {
  var cells: List<Cell> = [from], at = from, steps = 0
  while @atlas.field_to(goal).next_step(at) is some(next) {
    invariant Reach.spread.calls.size <= old @searches_left - @searches_left

    if not @atlas.floor.has(next) { return none }
    if @atlas.is_worked(at)
        and bypass(cells[cells.size - 2], at, next, @atlas.free) is some(round) {
      _ = cells.pop()
      cells.extend(round)
    }

    // A bypass may already have been where the field goes next.
    if cells.get(cells.size - 2) == next { _ = cells.pop() } else { cells.push(next) }
    (at, steps) = (next, steps + 1)
    if not @may_follow(steps) { break }
  }

  Way(cells, try @atlas.field_to(goal).steps_from(at))
}

// Traces a way afresh if it's walled or running out, or its worker has strayed far from it.
fn Planner.update_way(edit self, worker: Size, goal: Goal, edit holdup: Holdup) {
  at = @position(worker)
  if holdup.way is some(way) and @is_usable(way) {
    if @atlas.field_to(goal).steps_from(at) is some(steps)
        and way.length() > steps + steps / 8
        and @trace_way(goal, at) is some(traced)
        and @is_no_worse(traced, way) {
      holdup.way = traced
    }
  } else {
    holdup.way = @trace_way(goal, at)
  }

  if holdup.awaited != @obstacle(holdup) { holdup.awaited = none }
}

fn Planner.is_usable(self, way: Way) -> Bool {
  (way.beyond == 0 or way.cells.size > steps_per_search / 2)
    and way.cells.all(at => @atlas.floor.has(at))
}

// Returns the first cell on a worker's way that it can't have.
fn Planner.obstacle(self, holdup: Holdup) -> Cell? {
  (try holdup.way).cells.last_where(at => @atlas.is_worked(at))
}

fn Planner.is_worth_scouting(
  self,
  worker: Size,
  goal: Goal,
  holdup: Holdup,
  hindrance: Hindrance?,
) -> Bool {
  if holdup.scout is not none or holdup.next_scouting > @now { return false }
  if holdup.awaited is not none { return holdup.scouted_edition != @atlas.free_edition }
  hindrance == :lasting
    or holdup.shunned.any(at => @atlas.free.has(at))
    or @is_leaving_field(worker, goal)
}

// A field has no distances where it kept off a job, though that may since have ended.
fn Planner.is_leaving_field(self, worker: Size, goal: Goal) -> Bool {
  not @atlas.avoided_by(goal).is_empty()
    and @atlas.is_measured(goal, @position(worker))
    and not @schedule.routes[worker].all(at => @atlas.field_to(goal).covers(at))
}

fn Planner.begin_scouting(edit self, goal: Goal, edit holdup: Holdup) {
  holdup.scout = Scout { goal: @acquire_round_jobs(@atlas.site_of(goal)), is_first_try: true }
  holdup.scouted_edition = @atlas.free_edition
}

// Acquires a field that keeps off the jobs that have at least some ticks left.
fn Planner.acquire_round_jobs(edit self, site: Site, least_ticks: Int = 1) -> Goal {
  var avoided = List<Cell>()
  if not @has_had_jobs { return @atlas.acquire_site(site) }
  for worker, job in @jobs {
    if job?.stage == :working and (job?.ticks_left else for_good) >= least_ticks {
      avoided.push(@position(worker))
    }
  }

  @atlas.acquire_site(site, avoided)
}

fn Planner.has_scouted(self, worker: Size, holdup: Holdup) -> Bool {
  holdup.scout is some(scout) and @atlas.is_measured(scout.goal, @position(worker))
}

// With no way round every job, a worker tries for one that will be free sooner than its own.
fn Planner.hear_scout(edit self, worker: Size, goal: Goal, edit holdup: Holdup) {
  scout = holdup.scout.take() else panic("it has scouted")
  (at, site) = (@position(worker), @atlas.site_of(goal))
  own = if @atlas.field_to(goal).covers(at) { holdup.way } else { none }
  if @trace_way(scout.goal, at) is some(found) and @is_no_worse(found, own else found) {
    return @change_course(worker, scout.goal, found, edit holdup)
  }

  @atlas.release(scout.goal)
  wait = own.map(way => @wait_on(way))
  if scout.is_first_try and wait != 0 {
    second = if wait is some(ticks) {
      @acquire_round_jobs(site, ticks)
    } else {
      @atlas.acquire_site(site)
    }

    holdup.scout = Scout { goal: second, is_first_try: false }
  } else {
    holdup.awaited = @obstacle(holdup)
    holdup.next_scouting = @now + scouting_period
  }
}

fn Planner.change_course(edit self, worker: Size, goal: Goal, take way: Way, edit holdup: Holdup) {
  holdup.shunned.retain(at => @atlas.is_worked(at))
  if @obstacle(holdup) is some(at) { holdup.shunned = [at] }
  (holdup.way, holdup.awaited) = (way, none)
  @atlas.release(@agents[worker].change_field(goal))
}
