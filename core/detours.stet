// Takes walkers round jobs. Fields take no notice of jobs, or they'd all be stale on every tick. So
// each walker looks ahead. One that finds a job in its way tries for a field that keeps off them
// (scouting.stet), waits if there's none (waiting.stet), and has later jobs start late
// (deferring.stet).
part of planner

// A walker takes no notice of a job that's farther off than this, and will be over when it's there.
const notice_steps = 2 * refresh_period

// After this many ticks without headway, a walker tries to go round any job that it sees, even one
// that's about to end or that it could skirt.
const impatient_after = 2 * refresh_period

// A brief hindrance isn't worth going round.
type Hindrance = brief | lasting

fn Planner.mind_jobs(edit self, worker: Size) {
  goal = @agents[worker].goal else return
  trip = @agents[worker].trip
  has_news = @holdups.get(trip) is some(known) and (@has_scouted(worker, known) or @is_woken(known))
  if @agents[worker].next_look > @now and not has_news { return }

  // At an even pace, every look could fall between one job and the next.
  @agents[worker].next_look = @now + refresh_period - @rng.below(refresh_period / 2)
  room = @room_needed(worker)
  var holdup = @holdups.swap_remove(trip) else {
    is_clear = room.is_empty() and @hindrance(worker, goal) is none
    if is_clear and @atlas.avoided_by(goal).is_empty() { return }
    @new_holdup(goal)
  }

  @update_kept_cells(worker, room, edit holdup)
  @reconsider(worker, goal, edit holdup)
  if holdup.scouting.scout is some(scout) { @atlas.add_need(scout.goal, @position(worker)) }
  holdup.watch.jobs = @jobs_to_watch(holdup)
  @set_waiting(worker, @should_wait(worker, holdup))
  @holdups[trip] = holdup
}

fn Planner.new_holdup(self, goal: Goal) -> Holdup {
  Holdup { site: @atlas.site_of(goal), scouting: Scouting { shunned: @atlas.avoided_by(goal) } }
}

fn Planner.reconsider(edit self, worker: Size, goal: Goal, edit holdup: Holdup) {
  // If one that has deferred kept its rank, it could drive the other back over its place.
  if holdup.is_deferring() and @agents[worker].errand is none { @agents[worker].rank = none }

  wants_side =
    holdup.site.is_beside and holdup.is_place_taken() and holdup.right_of_way.is_all_the_way()
  @update_way(worker, goal, edit holdup)
  @update_obstacle(worker, edit holdup)
  if @has_scouted(worker, holdup) and @hear_scout(worker, goal, edit holdup) { return }
  if @is_woken(holdup) {
    (holdup.scouting.next_try, holdup.watch.is_choosing) = (@now, wants_side)
  }

  // Nothing else keeps a waiting worker's field up to date.
  @atlas.add_need(goal, @position(worker))
  hindrance: Hindrance? = if holdup.has_no_way_round() {
    :lasting
  } else {
    @hindrance(worker, goal)
  }

  if hindrance is not none {
    holdup.take_right_of_way()
    if holdup.is_only_place_taken() { holdup.rule_out_way_round() }
  }

  if @is_worth_scouting(worker, goal, holdup, hindrance) { @begin_scouting(worker, edit holdup) }
  if holdup.scouting.scout is none { holdup.watch.is_choosing = false }
}

fn Planner.end_holdup(edit self, trip: Size) {
  if @holdups.swap_remove(trip)?.scouting.scout is some(scout) { @atlas.release(scout.goal) }
}

// Looks along a worker's field as far as a route goes, and on to the end of a corridor that it's
// going to enter or is standing in.
fn Planner.hindrance(edit self, worker: Size, goal: Goal) -> Hindrance? {
  is_impatient = @has_waited(worker, impatient_after)
  var at = @position(worker), steps = 0
  var sees_through = @has_waited(worker, stalled_after) and @schedule.routes[worker][1] == at
  var found: Hindrance? = none
  while @atlas.field_to(goal).next_step(at) is some(next) {
    steps += 1
    sees_through = sees_through or @exit_count(at) > 2
    if @atlas.is_worked(next) {
      if is_impatient { return :lasting }
      if not @can_skirt(goal, at, next) {
        if @ticks_left_at(next) > steps + refresh_period { return :lasting }
        if steps <= notice_steps { found = :brief }
      }
    }

    at = next
    is_in_sight = steps < horizon or (sees_through and @exit_count(at) <= 2)
    if not is_in_sight or not @may_follow(steps) { break }
  }

  if @atlas.free.has(at) and @must_defer(worker, at) { :lasting } else { found }
}

fn Planner.can_skirt(self, goal: Goal, from: Cell, worked: Cell) -> Bool {
  @atlas.field_to(goal).next_step(worked) is some(to)
    and bypass(from, worked, to, @atlas.free) is not none
}

// Following a field is charged as following a corridor is, but leaves a search for the route.
fn Planner.may_follow(edit self, steps_so_far: Size) -> Bool {
  steps_so_far % steps_per_search != 0 or (@searches_left > 1 and @take_search())
}

// Of two ways, the one that's free sooner is better, however long it is. An end that they share
// doesn't count.
fn Planner.is_no_worse(self, way: Way, other: Way) -> Bool {
  shared = Int(way.cells[0] == other.cells[0])
  (@wait_on(way.cells[shared..]), way.length()) <= (@wait_on(other.cells[shared..]), other.length())
}

// Follows a field, but skirts the jobs that it can. Returns none if it has no way on the floor.
fn Planner.trace_way(edit self, goal: Goal, from: Cell) -> Way? {
  var cells: List<Cell> = [from], at = from, steps = 0
  while @atlas.field_to(goal).next_step(at) is some(next) {
    if not @atlas.floor.has(next) { return none }
    if @atlas.is_worked(at)
        and bypass(cells[cells.size - 2], at, next, @atlas.free) is some(round) {
      _ = cells.pop()
      cells.extend(round)
    }

    // A bypass may already have been where the field goes next.
    if cells.get(cells.size - 2) == next { _ = cells.pop() } else { cells.push(next) }
    (at, steps) = (next, steps + 1)
    if not @may_follow(steps) { break }
  }

  Way(cells, try @atlas.field_to(goal).steps_from(at))
}

// Traces a way afresh if it's walled or running out, or its worker has strayed far from it.
fn Planner.update_way(edit self, worker: Size, goal: Goal, edit holdup: Holdup) {
  at = @position(worker)
  if holdup.way is some(way) and @is_usable(way) {
    if @atlas.field_to(goal).steps_from(at) is some(steps)
        and way.length() > steps + steps / 8
        and @trace_way(goal, at) is some(traced)
        and @is_no_worse(traced, way) {
      holdup.way = traced
    }
  } else {
    holdup.way = @trace_way(goal, at)
  }
}

fn Planner.is_usable(self, way: Way) -> Bool {
  (way.beyond == 0 or way.cells.size > steps_per_search / 2)
    and way.cells.all(at => @atlas.floor.has(at))
}
