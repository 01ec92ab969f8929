// Keeps one job after another from blocking anyone for good. A worker that jobs have held up gets
// right of way, and those on later trips don't start a job that would cut its way.
//
// Like clearings, this goes by the order of trips, so no two workers ever wait for each other.
part of planner

// Once jobs have cut a worker's route this often, later ones keep off it until the worker gets on.
const most_cuts = 3

// Whether a worker has a job, and an earlier trip has right of way over a place for it.
fn Planner.must_defer(self, worker: Size, place: Cell) -> Bool {
  job = @jobs[worker] else return false
  own = @agents[worker].trip
  job.site.has(place)
    and @holdups.any((trip, holdup) => trip < own and @bars(holdup, place, job.ticks else for_good))
}

// Those who have been waiting for any side of a target have first choice of one that comes free.
fn Planner.is_being_chosen(self, worker: Size, place: Cell) -> Bool {
  own = @agents[worker].trip
  @holdups.any((trip, holdup) => trip < own and holdup.watch.is_choosing and holdup.site.has(place))
}

// A job is let be if it can be skirted, or will be over before the way is free.
fn Planner.bars(self, holdup: Holdup, place: Cell, ticks: Int) -> Bool {
  if holdup.right_of_way.has_lapsed(@now) { return false }
  if holdup.right_of_way.keeps_free(place) { return true }
  end = holdup.right_of_way.end else return false
  way = holdup.way else return false
  index = way.cells.find(place) else return false
  if index + way.beyond < end or way.bypass_at(index, @atlas.free) is not none { return false }

  // One that's deferring itself only keeps its turn at its place.
  if index > 0 and holdup.is_deferring() { return false }
  wait = @wait_on(way.cells)
  wait < for_good and wait <= ticks
}

fn Planner.is_floundering(self, worker: Size) -> Bool {
  @has_waited(worker, floundering_after)
    and @agents[worker].active_goal() is some(goal)
    and @atlas.field_to(goal).covers(@position(worker))
}

// Takes in each worker's step in this tick, which may use up its right of way or leave it unused.
fn Planner.follow_ways(edit self) {
  for worker in 0..@agents.size {
    @keep_route_free_if_cut(worker)
    agent = @agents[worker]
    edit holdup = @holdups.get(agent.trip) else continue
    (from, to) = (@schedule.routes[worker][0], @schedule.routes[worker][1])
    if from != to { holdup.follow(to) }
    if agent.progress.ticks_without_headway == 0
        or (agent.is_waiting and not holdup.watch.is_choosing) {
      holdup.right_of_way.forget_unused_ticks()
    } else if holdup.right_of_way.count_unused_tick(@now, agent.progress.setback) {
      holdup.watch.is_choosing = false
    }
  }
}

// Short jobs on two ways can take turns at cutting a worker's route, with one way free whenever it
// looks.
fn Planner.keep_route_free_if_cut(edit self, worker: Size) {
  if @agents[worker].cut_count() < most_cuts { return }
  goal = @agents[worker].active_goal() else return
  edit holdup = @holdups.get_or_insert(@agents[worker].trip, @new_holdup(goal))
  holdup.right_of_way.keep_cut_route(@schedule.routes[worker][1..])
}

// Comes at each look. Cells only pile up while the worker is floundering, though a route that keeps
// being cut is kept free again later in the tick.
fn Planner.update_kept_cells(edit self, worker: Size, room: [Cell], edit holdup: Holdup) {
  if not @is_floundering(worker) { return holdup.right_of_way.release_kept_cells() }
  holdup.right_of_way.keep_room_to_pass(room)

  // Its pushes mustn't keep an even pace, or always share the allowance with a long look.
  @agents[worker].due = min(@agents[worker].due, @now + 1)
}

// Jobs that aren't on a worker's way may still leave it too little room to get past others. If so,
// this returns the cells that it's shut into, and those of the jobs around them that will end.
fn Planner.room_needed(edit self, worker: Size) -> List<Cell> {
  if @agents[worker].next_look_around > @now or not @is_floundering(worker) { return [] }
  var cells: List<Cell> = [@position(worker)]
  var seen = Set.of(cells), jobs = List<Cell>(), workers = 0, spare = 0, index = 0
  while cells.get(index) is some(at) {
    index += 1
    @agents[worker].next_look_around = @now + horizon + index
    workers += Int(@schedule.reserved.has(0, at))
    spare += Int(@exit_count(at) > 2)
    if is_room_to_pass(spare, workers) or not @may_follow(index) { return [] }
    for next in at.neighbors() {
      if not @atlas.floor.has(next) or seen.has(next) { continue }
      seen.add(next)
      match @ticks_left_at(next) {
        0 => cells.push(next)
        left => if left < for_good { jobs.push(next) }
      }
    }
  }

  if jobs.is_empty() or workers == 1 { [] } else { cells + jobs }
}
