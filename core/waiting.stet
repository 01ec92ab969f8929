// Finds what's holding a worker up, and has it wait there if it has no way round.
part of planner

// A worker stops to wait once it's this near the spot, since it would be there by its next look.
const waiting_steps = refresh_period

// A waiter passes over the jobs in front of one with no end. Otherwise each short job there would
// set it off again, to push others in vain.
fn Planner.update_obstacle(self, worker: Size, edit holdup: Holdup) {
  if @agents[worker].is_waiting and @endless_job_on(holdup.way) is some(cell) {
    holdup.keep_waiting_for(cell)
  } else {
    holdup.set_obstacle(if holdup.way is some(way) { @obstacle_on(worker, way) } else { none })
  }
}

fn Planner.endless_job_on(self, way: Way?) -> Cell? {
  (try way).cells.last_where(at => @ticks_left_at(at) == for_good)
}

fn Planner.obstacle_on(self, worker: Size, way: Way) -> Obstacle? {
  if way.cells.last_where(at => @atlas.is_worked(at)) is some(cell) {
    return Obstacle { cell, is_worked: true }
  }

  place = way.cells[0]
  if @must_defer(worker, place) { Obstacle { cell: place, is_worked: false } } else { none }
}

fn Planner.jobs_to_watch(self, holdup: Holdup) -> List<Cell> {
  obstacle = holdup.obstacle else return []
  cells: List<Cell> = if holdup.is_place_taken() { holdup.site.places() } else { [obstacle.cell] }
  cells.filter(at => @atlas.is_worked(at))
}

fn Planner.is_woken(self, holdup: Holdup) -> Bool {
  not holdup.watch.jobs.all(at => @atlas.is_worked(at))
}

// A worker with no way round walks up to its obstacle, or to the last room before that.
fn Planner.should_wait(self, worker: Size, holdup: Holdup) -> Bool {
  if not holdup.has_no_way_round() { return false }
  if @agents[worker].is_waiting or @has_waited(worker, stalled_after) { return true }
  approach = holdup.approach()
  spot = approach.find_where(at => @is_in_open(at)) else 0
  approach.size - 1 - spot <= waiting_steps
}

fn Planner.set_waiting(edit self, worker: Size, is_waiting: Bool) {
  if @agents[worker].is_waiting == is_waiting { return }
  if is_waiting {
    @end_clearing(@agents[worker].trip)
  } else if @agents[worker].held_for is none {
    @end_errand(worker)
  }

  (@agents[worker].is_waiting, @agents[worker].due) = (is_waiting, @now)
}
