// Tells when a worker is stuck. Only getting nearer to the goal than ever before counts as headway,
// so one that shuffles to and fro is as stuck as one that stands still.

pub type Patience = Int where it >= 1

pub type Progress {
  // The ground that the worker has lost by its own steps, and has yet to make up.
  pub readonly setback: Size,
  pub readonly ticks_without_headway: Size,
  pub readonly is_stuck: Bool,
  // How long its way is now, if that's known, and the shortest that it has been measured.
  pub readonly distance: Int? = none,
  pub readonly shortest: Int? = none,
}
  claim if @distance is some(steps) { @shortest is some(least) and @setback <= steps - least }

pub fn Progress.new() -> Progress {
  Progress { setback: 0, ticks_without_headway: 0, is_stuck: false }
}

// Whether this is what a tick with the given gain makes of an earlier state.
pub spec fn Progress.follows(self, before: Progress, gain: Int, patience: Patience) -> Bool {
  is_headway = gain > before.setback
  @setback == max(before.setback - gain, 0)
    and @ticks_without_headway == (if is_headway { 0 } else { before.ticks_without_headway + 1 })
    and @is_stuck == (not is_headway and (before.is_stuck or @ticks_without_headway >= patience))
}

// Records a tick that took the worker `gain` steps nearer, and returns whether to report it now.
pub fn Progress.record(edit self, gain: Int, patience: Patience) -> Bool {
  spec is_headway = gain > old @setback

  claim @setback == max(old @setback - gain, 0)
  claim @ticks_without_headway == if is_headway { 0 } else { old @ticks_without_headway + 1 }
  claim result == (@is_stuck and not old @is_stuck)

  // No report is missed or early, and none is repeated or withdrawn until there's headway.
  claim if @ticks_without_headway >= patience { @is_stuck }
  claim if result { @ticks_without_headway >= patience }
  claim if old @is_stuck { @is_stuck == not is_headway }

  // A step to nearer than ever is headway, whatever has happened to the walls.
  claim if old @distance is some(steps) and old @shortest is some(least) {
    @distance == steps - gain
      and @shortest == min(least, steps - gain)
      and (steps - gain >= least or (@ticks_without_headway == 0 and not @is_stuck))
  }

  if @distance is some(steps) and @shortest is some(least) {
    (@distance, @shortest) = (steps - gain, min(least, steps - gain))
  }

  if gain > @setback {
    (@setback, @ticks_without_headway, @is_stuck) = (0, 0, false)
    return false
  }

  @setback -= gain
  @ticks_without_headway += 1
  is_news = not @is_stuck and @ticks_without_headway >= patience
  if is_news { @is_stuck = true }
  is_news
}

// Counts a step of an earlier tick, whose gain wasn't known at the time. The way then has to be
// measured again.
pub fn Progress.count_late(edit self, gain: Int) {
  spec is_headway = gain > old @setback

  claim @setback == max(old @setback - gain, 0)
  claim @ticks_without_headway == if is_headway { 0 } else { old @ticks_without_headway }
  claim @is_stuck == (old @is_stuck and not is_headway) and @shortest == old @shortest

  @distance = none
  if gain > @setback {
    self = Progress { ..Progress(), shortest: @shortest }
  } else {
    @setback -= gain
  }
}

// Takes in a new measurement of the way. That can forgive lost ground, but it's never headway.
pub fn Progress.measure(edit self, steps: Size) {
  claim @distance == steps
  claim @ticks_without_headway == old @ticks_without_headway and @is_stuck == old @is_stuck
  claim if old @shortest is some(before) {
    @shortest == min(before, steps) and @setback == min(old @setback, max(steps - before, 0))
  } else {
    @shortest == steps - @setback and @setback == old @setback
  }

  least = min(@shortest else (steps - @setback), steps)
  (@distance, @shortest, @setback) = (steps, least, min(@setback, steps - least))
}
