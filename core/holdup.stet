// What's kept for a trip once a job has got in its way.
import ./atlas { Goal }
import ./cell { Cell }
import ./right_of_way { Diversion, RightOfWay }
import ./site { Site }
import ./way { Way }

// A scout's first try keeps off every job. If the worker's way was free when that began, it's only
// a renewal, to bring the worker's field up to date. A second try keeps off just the longest jobs.
pub type Purpose = way_round | renewal | second_try

// A field that's being measured, in case it has a better way.
pub data Scout {
  goal: Goal,
  purpose: Purpose,
  // How many times the walls had changed. A field that others share may not know of them all yet.
  wall_changes: Size,
}

// A worker's tries at finding a better way.
pub data Scouting {
  scout: Scout? = none,
  next_try: Int = 0,
  // While the free floor is at this edition, another scout would find nothing new.
  tried_edition: Size? = none,
  // The jobs that the worker has turned away from, whose ends may bring it back.
  shunned: List<Cell>,
}

// The first cell on a worker's way that it can't have, or for a waiter the first job with no end.
// If nobody is working there, it's the place for the worker's own job, where an earlier trip has
// right of way.
pub data Obstacle { cell: Cell, is_worked: Bool, has_no_way_round: Bool = false }

// What a worker that's held up is watching for.
pub data Watch {
  // The cells of the jobs whose ends it has to notice at once.
  jobs: List<Cell> = [],
  // Whether a place may have come free for it, and it has yet to settle on one.
  is_choosing: Bool = false,
}

pub data Holdup {
  site: Site,
  // It may go through jobs, but not through walls.
  way: Way? = none,
  obstacle: Obstacle? = none,
  scouting: Scouting,
  watch: Watch = Watch {},
  right_of_way: RightOfWay = RightOfWay(),
}

// There may be a way round an obstacle on another cell, so that has to be found out afresh.
pub fn Holdup.set_obstacle(edit self, obstacle: Obstacle?) {
  @obstacle = obstacle.map(found => {
    Obstacle { ..found, has_no_way_round: @has_no_way_round() and found.cell == @obstacle?.cell }
  })
}

// Has a waiter go on waiting, for a job with no end. That may not be the job that it stopped for,
// and then `set_obstacle` would forget that it has no way round, and set it off again.
pub fn Holdup.keep_waiting_for(edit self, cell: Cell) {
  @obstacle = Obstacle { cell, is_worked: true, has_no_way_round: @has_no_way_round() }
}

pub fn Holdup.has_no_way_round(self) -> Bool { @obstacle?.has_no_way_round == true }

pub fn Holdup.rule_out_way_round(edit self) {
  if edit @obstacle is some(found) { found.has_no_way_round = true }
}

pub fn Holdup.is_deferring(self) -> Bool { @obstacle?.is_worked == false }

pub fn Holdup.is_place_taken(self) -> Bool { @obstacle is some(found) and @site.has(found.cell) }

pub fn Holdup.is_only_place_taken(self) -> Bool { @is_place_taken() and not @site.is_beside }

// Returns the place that the worker is making for, unless it wants another side.
pub fn Holdup.kept_place(self) -> Cell? {
  if not @site.is_beside { return @site.cell }
  if @way is some(way) and way.beyond == 0 and not @is_place_taken() { way.cells[0] } else { none }
}

// Returns the cells from just short of the obstacle back to the worker.
pub fn Holdup.approach(self) -> [Cell] {
  way = @way else panic("an obstacle is on a way")
  obstacle = @obstacle else panic("it has one")
  way.cells[way.steps_left_at(obstacle.cell) - way.beyond + 1..]
}

pub fn Holdup.take_right_of_way(edit self) {
  if @way is some(way) and @obstacle is some(obstacle) {
    @right_of_way.extend_past(way.steps_left_at(obstacle.cell))
  }
}

pub fn Holdup.follow(edit self, to: Cell) {
  edit way = @way else return
  way.follow(to)
  @right_of_way.advance_to(way.length())
}

pub fn Holdup.change_way(edit self, take way: Way?, diversion: Diversion) {
  @right_of_way.change_course(diversion)
  if @obstacle is some(found) and found.is_worked and not @is_only_place_taken() {
    @scouting.shunned = [found.cell]
  }

  @way = way
  @set_obstacle(none)
}
