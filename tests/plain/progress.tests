// Tells when a worker is stuck. Only getting nearer to the goal than ever before counts as headway,
// so one that shuffles to and fro is as stuck as one that stands still.

pub type Patience = Int where it >= 1

pub type Progress {
  // The ground that the worker has lost by its own steps, and has yet to make up.
  pub readonly setback: Size,
  pub readonly ticks_without_headway: Size,
  pub readonly is_stuck: Bool,
  // How long its way is now, if that's known, and the shortest that it has been measured.
  pub readonly way: Int? = none,
  pub readonly shortest: Int? = none,
}

pub fn Progress.new() -> Progress {
  Progress { setback: 0, ticks_without_headway: 0, is_stuck: false }
}

// Records a tick that took the worker `gain` steps nearer, and returns whether to report it now.
pub fn Progress.record(edit self, gain: Int, patience: Patience) -> Bool {
  if @way is some(steps) and @shortest is some(least) {
    (@way, @shortest) = (steps - gain, min(least, steps - gain))
  }

  if gain > @setback {
    (@setback, @ticks_without_headway, @is_stuck) = (0, 0, false)
    return false
  }

  @setback -= gain
  @ticks_without_headway += 1
  is_news = not @is_stuck and @ticks_without_headway >= patience
  if is_news { @is_stuck = true }
  is_news
}

// Counts a step of an earlier tick, whose gain wasn't known at the time. The way then has to be
// measured again.
pub fn Progress.count_late(edit self, gain: Int) {
  @way = none
  if gain > @setback {
    self = Progress { ..Progress(), shortest: @shortest }
  } else {
    @setback -= gain
  }
}

// Takes in a new measurement of the way. That can forgive lost ground, but it's never headway.
pub fn Progress.measure(edit self, steps: Size) {
  least = min(@shortest else (steps - @setback), steps)
  (@way, @shortest, @setback) = (steps, least, min(@setback, steps - least))
}
