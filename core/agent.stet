// What one worker wants, and how it has been getting on.
import ./atlas { Goal }
import ./cell { Cell }
import ./field { Distances }
import ./progress { Patience, Progress }
import ./rank { Rank }
import ./route { Tick, horizon }

// How many steps a worker tries to push through. A shorter push moves fewer others, so in a crush
// it may work where a long one jammed.
const strides: [Tick; 3] = [horizon, 4, 1]

// A walk that the planner orders, to get a worker out of the way. The caller never hears of it.
pub data Errand { refuge: Goal, progress: Progress = Progress() }

// A wait to enter a corridor. A worker whose turn has come may still be held up by others.
pub data Queue { entrance: Cell, since: Int, has_turn: Bool }

// A worker may try several queues, and set off for corridors that then close, before it gets into
// one. That's all one wait. It has no end while the worker is in a queue.
pub data Wait { since: Int, end: Int? = none }

// How many times jobs have stopped a worker as they started, since its way was last shorter than
// ever. Headway wouldn't do, since one that's led to and fro by new fields keeps making some.
pub data Cuts { count: Size = 0, shortest: Int? = none }

pub data Agent {
  // A ticket that it takes whenever its goal changes.
  trip: Size,
  goal: Goal? = none,
  progress: Progress = Progress(),
  // The steps that it has taken beyond its field, which count once the field covers it again.
  unmeasured: List<(Cell, Cell)> = [],
  // The edition of its field that its way was last read from.
  edition: Size = 0,
  errand: Errand? = none,
  // The tick from which its route should be refreshed.
  due: Int = 0,
  // The ticks from which it should look for jobs in its way, and for jobs that shut it in.
  next_look: Int = 0,
  next_look_around: Int = 0,
  cuts: Cuts = Cuts {},
  rank: Rank? = none,
  queue: Queue? = none,
  latest_wait: Wait? = none,
  // The tick at which it steps into the last corridor that it's booked to enter.
  last_entry: Int? = none,
  // How many of its pushes have jammed since it last got through.
  jams: Size = 0,
  // Once it has been kept out of a dead end, the tick from which it may have that cleared.
  clears_from: Int? = none,
  // The earlier trip for which its own is on hold. Until that's over, it's moved like an idle one.
  held_for: Size? = none,
  // Whether it's waiting for a job to end, or to start its own. It's then moved like an idle one.
  is_waiting: Bool = false,
}

// A hold outlasts a trip, and so does the walk out, or each new trip would turn the worker back.
// Nor could it ever try a shorter push, if its jams were forgotten on every tick.
pub fn Agent.begin_trip(edit self, trip: Size, goal: Goal?) {
  (rank, jams) = if @errand is none { (none, 0) } else { (@rank, @jams) }
  self = Agent { trip, goal, held_for: @held_for, errand: @errand, rank, jams }
}

// Has the worker go on with its trip by another field, and returns the one that it had.
pub fn Agent.change_field(edit self, goal: Goal) -> Goal {
  (@edition, @due, @next_look) = (0, 0, 0)
  replace(edit @goal, goal) else panic("it's on a trip")
}

pub fn Agent.active_goal(self) -> Goal? {
  if @held_for is none and not @is_waiting { @goal } else { none }
}

pub fn Agent.may_clear(self, now: Int) -> Bool {
  @clears_from is some(tick) and tick <= now and not @is_waiting
}

// Where it's trying to get to now.
pub fn Agent.target(self) -> Goal? { @errand?.refuge else @active_goal() }

pub fn Agent.cut_count(self) -> Size {
  if @cuts.shortest == @progress.shortest { @cuts.count } else { 0 }
}

pub fn Agent.count_cut(edit self) {
  @cuts = Cuts { count: @cut_count() + 1, shortest: @progress.shortest }
}

pub fn Agent.stride(self) -> Tick { strides[@jams % strides.size] }

// Returns when the worker began to wait for a corridor, if it still is.
pub fn Agent.wait_start(self, now: Int) -> Int? {
  wait = try @latest_wait
  if wait.end is some(end) and end <= now { none } else { wait.since }
}

// Sets when its wait is over, unless it already is.
pub fn Agent.end_wait_at(edit self, end: Int, now: Int) {
  @latest_wait = @wait_start(now).map(since => Wait { since, end })
}

pub fn Agent.outranks(self, other: Agent) -> Bool {
  own = @rank else return false
  own.is_above(other.rank else return true)
}

// Whether the other has been lent this worker's rank, to go first.
pub fn Agent.is_letting_by(self, other: Agent) -> Bool {
  other.outranks(self) and other.rank?.waiting_since == @rank?.waiting_since
}

// Records a tick that took the worker `gain` steps nearer, and returns whether it has become stuck.
pub fn Agent.record(edit self, gain: Int, patience: Patience) -> Bool {
  // A worker keeps its place for the whole trip, and headway wipes out its failures.
  claim @rank?.waiting_since == (old @rank)?.waiting_since
  claim if gain > old @progress.setback and @rank is some(held) { held.failures == 0 }

  is_newly_stuck = @progress.record(gain, patience)
  if @progress.ticks_without_headway == 0 and edit @rank is some(held) { held.failures = 0 }
  is_newly_stuck
}

// Counts the unmeasured steps. Any that are still beyond the field went out over its rim and came
// back to it, so they add up to nothing.
pub fn Agent.catch_up(edit self, distances: Distances) {
  claim every lengths: List<Size> {
    every rim: Size {
      if goes_by(old @unmeasured, lengths, distances, rim) {
        has_counted(@progress, old @progress, lengths, old @unmeasured.size, rim)
      }
    }
  }

  for done, (from, to) in @unmeasured {
    invariant every lengths: List<Size> {
      every rim: Size {
        if goes_by(@unmeasured, lengths, distances, rim) {
          has_counted(@progress, old @progress, lengths, done, rim)
        }
      }
    }

    @progress.count_late(distances.gain(from, to) else 0)
  }

  @unmeasured.clear()
}

// Whether `lengths` has a worker's distances before and after each of some steps, and a field is
// right about them.
spec fn goes_by(steps: [(Cell, Cell)], lengths: [Size], distances: Distances, rim: Size) -> Bool {
  lengths.size == steps.size + 1 and every k in 0..steps.size {
    distances.is_right(steps[k].0, lengths[k], rim)
      and distances.is_right(steps[k].1, lengths[k + 1], rim)
      and (lengths[k] - lengths[k + 1]).abs() <= 1
  }
}

// The first steps of a walk are headway just if one of them ends nearer than the worker had been.
// Otherwise it has all the lost ground to make up.
spec fn has_counted(
  now: Progress,
  before: Progress,
  lengths: [Size],
  steps: Size,
  rim: Size,
) -> Bool {
  if steps >= lengths.size { return false }
  nearest = min(lengths[0], rim) - before.setback
  if any k in 0..=steps { lengths[k] < nearest } {
    return now.ticks_without_headway == 0 and not now.is_stuck
  }

  now.setback == min(lengths[steps], rim) - nearest
    and now.ticks_without_headway == before.ticks_without_headway
    and now.is_stuck == before.is_stuck
}
