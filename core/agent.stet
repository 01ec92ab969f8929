// What one worker wants, and how it has been getting on.
import ./atlas { Goal }
import ./cell { Cell }
import ./field { Distances }
import ./progress { Patience, Progress }
import ./rank { Rank }
import ./route { Tick, horizon }

// How many steps a worker tries to push through. A shorter push moves fewer others, so in a crush
// it may work where a long one jammed.
const strides: [Tick; 3] = [horizon, 4, 1]

// A walk that the planner orders, to get a worker out of the way. The caller never hears of it.
pub data Errand { refuge: Goal, progress: Progress = Progress() }

// A wait to enter a corridor. A worker whose turn has come may still be held up by others.
pub data Queue { entrance: Cell, since: Int, has_turn: Bool }

pub data Agent {
  goal: Goal? = none,
  progress: Progress = Progress(),
  // The steps that it has taken beyond its field, which count once the field covers it again.
  unmeasured: List<(Cell, Cell)> = [],
  errand: Errand? = none,
  // The tick from which its route should be refreshed.
  due: Int = 0,
  rank: Rank? = none,
  queue: Queue? = none,
  // The tick at which it steps into the last corridor that it's booked to enter.
  last_entry: Int? = none,
  // How many of its pushes have jammed since it last got through.
  jams: Size = 0,
}

// Where it's trying to get to now.
pub fn Agent.target(self) -> Goal? { @errand?.refuge else @goal }

pub fn Agent.stride(self) -> Tick { strides[@jams % strides.size] }

pub fn Agent.outranks(self, other: Agent) -> Bool {
  own = @rank else return false
  own.is_above(other.rank else return true)
}

// Records a tick that took the worker `gain` steps nearer, and returns whether it has become stuck.
pub fn Agent.record(edit self, gain: Int, patience: Patience) -> Bool {
  is_newly_stuck = @progress.record(gain, patience)
  if @progress.ticks_without_headway == 0 and edit @rank is some(held) { held.failures = 0 }
  is_newly_stuck
}

// Counts the unmeasured steps. Any that are still beyond the field went out over its rim and came
// back to it, so they add up to nothing.
pub fn Agent.catch_up(edit self, distances: Distances) {
  for (from, to) in @unmeasured { @progress.count_late(distances.gain(from, to) else 0) }
  @unmeasured.clear()
}
