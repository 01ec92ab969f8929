// What's kept for a trip once a job has got in its way.
import ./atlas { Goal }
import ./cell { Cell }
import ./route { horizon }
import ./site { Site }
import ./way { Way }

// Jobs that come and go could lead a worker to and fro for good. So once they have changed its
// course this often, it has right of way all the way to its goal.
const most_diversions = 3

// With no room to pass, a right of way would hold up jobs for good. So it lapses once its worker
// has gone this many ticks without headway, for as long as it went unused. The patience doubles
// each time, so that a worker that can get through has the time in the end.
const first_patience = 4 * horizon

// One that has to back out of a dead end gets more time.
const ticks_per_lost_step = 4

// A field that's being measured, in case it has a better way. The first try keeps off every job.
// If the worker's way was free when it began, it's only to bring the worker's field up to date.
pub data Scout {
  goal: Goal,
  // How many times the walls had changed. A field that others share may not know of them all yet.
  wall_changes: Size,
  is_first_try: Bool,
  is_renewal: Bool = false,
}

// The first cell on a worker's way that it can't have, or for a waiter the first job with no end.
// If nobody is working there, it's the place for the worker's own job, where an earlier trip has
// right of way.
pub data Obstacle { cell: Cell, is_worked: Bool }

// How long a worker has had right of way without making headway, and the most ground it has lost.
pub data Unused { ticks: Size = 0, setback: Size = 0 }

pub data Holdup {
  site: Site,
  // It may go through jobs, but not through walls.
  way: Way? = none,
  obstacle: Obstacle? = none,
  has_no_way_round: Bool = false,
  scout: Scout? = none,
  next_scouting: Int = 0,
  // While the free floor is at this edition, another scout would find nothing new.
  scouted_edition: Size? = none,
  // The jobs that the worker has turned away from, whose ends may bring it back.
  shunned: List<Cell>,
  // The jobs whose ends it has to notice at once.
  watched: List<Cell> = [],
  // Whether a place may have come free for it, and it has yet to settle on one.
  is_choosing: Bool = false,
  diversions: Size = 0,
  // It has right of way up to where its way has this many steps left.
  right_of_way: Size? = none,
  // Cells that it needs kept free: its route if jobs keep cutting that, and any room that it needs
  // to get past the workers that jobs have shut in with it.
  room: Set<Cell> = Set(),
  unused: Unused = Unused {},
  patience: Size = first_patience,
  lapsed_until: Int = 0,
}

pub fn Holdup.set_obstacle(edit self, obstacle: Obstacle?) {
  if obstacle?.cell != @obstacle?.cell { @has_no_way_round = false }
  @obstacle = obstacle
}

pub fn Holdup.is_deferring(self) -> Bool { @obstacle?.is_worked == false }

pub fn Holdup.is_place_taken(self) -> Bool { @obstacle is some(found) and @site.has(found.cell) }

pub fn Holdup.is_only_place_taken(self) -> Bool { @is_place_taken() and not @site.is_beside }

// Returns the place that the worker is making for, unless it wants another side.
pub fn Holdup.kept_place(self) -> Cell? {
  if not @site.is_beside { return @site.cell }
  if @way is some(way) and way.beyond == 0 and not @is_place_taken() { way.cells[0] } else { none }
}

// Returns the cells from just short of the obstacle back to the worker.
pub fn Holdup.approach(self) -> [Cell] {
  way = @way else panic("an obstacle is on a way")
  obstacle = @obstacle else panic("it has one")
  way.cells[way.steps_left_at(obstacle.cell) - way.beyond + 1..]
}

// The right goes on past the obstacle, or its worker could take a step and block the way again.
pub fn Holdup.take_right_of_way(edit self) {
  if @way is some(way) and @obstacle is some(obstacle) {
    end = max(way.steps_left_at(obstacle.cell) - horizon, 0)
    @right_of_way = min(end, @right_of_way else end)
  }
}

pub fn Holdup.follow(edit self, to: Cell) {
  edit way = @way else return
  way.follow(to)
  if @right_of_way is some(end) and way.length() < end { @right_of_way = none }
}

pub fn Holdup.count_unused_tick(edit self, now: Int, setback: Size) {
  if now < @lapsed_until or (@right_of_way is none and @room.is_empty()) { return }
  @unused.ticks += 1
  @unused.setback = max(@unused.setback, setback)
  if @unused.ticks < @patience + ticks_per_lost_step * @unused.setback { return }
  (@lapsed_until, @patience, @unused) = (now + @unused.ticks, 2 * @patience, Unused {})
  @is_choosing = false
}

// One that has had no way at all has waited long enough, and one that goes to a side near by keeps
// its turn.
pub fn Holdup.change_way(edit self, take way: Way?, is_diversion: Bool, had_no_way: Bool) {
  is_next = had_no_way
    or @has_no_way_round
    or (@is_place_taken() and way is some(new) and new.length() <= horizon)
  @diversions = if is_next { most_diversions } else { @diversions + Int(is_diversion) }
  @right_of_way = if @diversions >= most_diversions { 0 } else { none }
  if @obstacle is some(found) and found.is_worked and not @is_only_place_taken() {
    @shunned = [found.cell]
  }

  @way = way
  @set_obstacle(none)
}
