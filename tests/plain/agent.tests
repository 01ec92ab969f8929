// What one worker wants, and how it has been getting on.
import ./cell { Cell }
import ./progress { Patience, Progress }
import ./rank { Rank }
import ./route { Tick, horizon }

// How many steps a worker tries to push through. A shorter push moves fewer others, so in a crush
// it may work where a long one jammed.
const strides: [Tick; 3] = [horizon, 4, 1]

// A walk that the planner orders, to get a worker out of the way. The caller never hears of it.
pub data Errand { refuge: Cell, progress: Progress = Progress() }

// A wait to enter a corridor. A worker whose turn has come may still be held up by others.
pub data Queue { entrance: Cell, since: Int, has_turn: Bool }

// A worker may try several queues, and set off for corridors that then close, before it gets into
// one. That's all one wait. It has no end while the worker is in a queue.
pub data Wait { since: Int, end: Int? = none }

pub data Agent {
  // A ticket that it takes whenever its goal changes.
  trip: Size,
  goal: Cell? = none,
  progress: Progress = Progress(),
  // The steps that it has taken beyond its field, which count once the field covers it again.
  unmeasured: List<(Cell, Cell)> = [],
  errand: Errand? = none,
  // The tick from which its route should be refreshed.
  due: Int = 0,
  rank: Rank? = none,
  queue: Queue? = none,
  latest_wait: Wait? = none,
  // The tick at which it steps into the last corridor that it's booked to enter.
  last_entry: Int? = none,
  // How many of its pushes have jammed since it last got through.
  jams: Size = 0,
  // Once it has been kept out of a dead end, the tick from which it may have that cleared.
  clears_from: Int? = none,
  // The earlier trip for which its own is on hold. Until that's over, it's moved like an idle one.
  held_for: Size? = none,
}

// A hold outlasts a trip, and so does the walk out, or each new trip would turn the worker back.
pub fn Agent.begin_trip(edit self, trip: Size, goal: Cell?) {
  (rank, jams) = if @errand is none { (none, 0) } else { (@rank, @jams) }
  self = Agent { trip, goal, held_for: @held_for, errand: @errand, rank, jams }
}

pub fn Agent.active_goal(self) -> Cell? {
  if @held_for is none { @goal } else { none }
}

pub fn Agent.may_clear(self, now: Int) -> Bool { @clears_from is some(tick) and tick <= now }

// Where it's trying to get to now.
pub fn Agent.target(self) -> Cell? { @errand?.refuge else @active_goal() }

pub fn Agent.stride(self) -> Tick { strides[@jams % strides.size] }

// Returns when the worker began to wait for a corridor, if it still is.
pub fn Agent.wait_start(self, now: Int) -> Int? {
  wait = try @latest_wait
  if wait.end is some(end) and end <= now { none } else { wait.since }
}

// Sets when its wait is over, unless it already is.
pub fn Agent.end_wait_at(edit self, end: Int, now: Int) {
  @latest_wait = @wait_start(now).map(since => Wait { since, end })
}

pub fn Agent.outranks(self, other: Agent) -> Bool {
  own = @rank else return false
  own.is_above(other.rank else return true)
}

// Whether the other has been lent this worker's rank, to go first.
pub fn Agent.is_letting_by(self, other: Agent) -> Bool {
  other.outranks(self) and other.rank?.waiting_since == @rank?.waiting_since
}

// Records a tick that took the worker `gain` steps nearer, and returns whether it has become stuck.
pub fn Agent.record(edit self, gain: Int, patience: Patience) -> Bool {
  is_newly_stuck = @progress.record(gain, patience)
  if @progress.ticks_without_headway == 0 and edit @rank is some(held) { held.failures = 0 }
  is_newly_stuck
}
