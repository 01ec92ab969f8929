// The cells that a worker may keep later jobs off, and for how long. core/deferring.stet grants
// this right, and holds jobs to it.
import ./cell { Cell }
import ./route { horizon }

// A right that only ends when its way has no steps left.
const all_the_way = 0

// The right goes on past an obstacle, or its worker could take a step and block the way again.
const steps_past_obstacle = horizon

// Jobs that come and go could lead a worker to and fro for good. So once they have changed its
// course this often, it has right of way all the way to its goal.
const most_diversions = 3

// With no room to pass, a right of way would hold up jobs for good. So it lapses once its worker
// has gone this many ticks without headway, for as long as it went unused. The patience doubles
// each time, so that a worker that can get through has the time in the end.
const first_patience = 4 * horizon

// One that has to back out of a dead end gets more time.
const ticks_per_lost_step = 4

// How a change of course counts towards having right of way all the way to the goal.
pub type Diversion = uncounted | counted | final

// How long a worker has had right of way without making headway, and the most ground it has lost.
data Unused { ticks: Size = 0, setback: Size = 0 }

pub type RightOfWay {
  // It covers the worker's way up to where that has this many steps left.
  pub readonly end: Size? = none,
  diversions: Size = 0,
  // The cells that the worker needs, to get past others that jobs have shut in with it.
  room_to_pass: Set<Cell> = Set(),
  // The cells that it has been booked to cross, if jobs keep cutting its route.
  cut_route: Set<Cell> = Set(),
  unused: Unused = Unused {},
  patience: Size = first_patience,
  lapsed_until: Int = 0,
}

pub fn RightOfWay.new() -> RightOfWay { RightOfWay {} }

pub fn RightOfWay.is_all_the_way(self) -> Bool { @end == all_the_way }

pub fn RightOfWay.has_lapsed(self, now: Int) -> Bool { now < @lapsed_until }

// Extends the right past an obstacle, where the way has so many steps left.
pub fn RightOfWay.extend_past(edit self, steps_left: Size) {
  end = max(steps_left - steps_past_obstacle, all_the_way)
  @end = min(end, @end else end)
}

// Takes in that the worker's way now has so many steps left.
pub fn RightOfWay.advance_to(edit self, steps_left: Size) {
  if @end is some(end) and steps_left < end { @end = none }
}

pub fn RightOfWay.change_course(edit self, diversion: Diversion) {
  match diversion {
    :uncounted => {}
    :counted => @diversions += 1
    :final => @diversions = most_diversions
  }

  @end = if @diversions >= most_diversions { all_the_way } else { none }
}

// Whether a cell is kept free of any later job, whether or not it's on the worker's way.
pub fn RightOfWay.keeps_free(self, cell: Cell) -> Bool {
  @room_to_pass.has(cell) or @cut_route.has(cell)
}

pub fn RightOfWay.keep_room_to_pass(edit self, cells: [Cell]) { @room_to_pass.extend(cells) }

pub fn RightOfWay.keep_cut_route(edit self, cells: [Cell]) { @cut_route.extend(cells) }

pub fn RightOfWay.release_kept_cells(edit self) {
  @room_to_pass.clear()
  @cut_route.clear()
}

pub fn RightOfWay.forget_unused_ticks(edit self) { @unused = Unused {} }

// Returns whether the right lapses in this tick.
pub fn RightOfWay.count_unused_tick(edit self, now: Int, setback: Size) -> Bool {
  covers_nothing = @end is none and @room_to_pass.is_empty() and @cut_route.is_empty()
  if @has_lapsed(now) or covers_nothing { return false }
  @unused.ticks += 1
  @unused.setback = max(@unused.setback, setback)
  if @unused.ticks < @patience + ticks_per_lost_step * @unused.setback { return false }
  (@lapsed_until, @patience, @unused) = (now + @unused.ticks, 2 * @patience, Unused {})
  true
}
