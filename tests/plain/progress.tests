// Tells when a worker is stuck. Only getting nearer to the goal than ever before counts as headway,
// so one that shuffles to and fro is as stuck as one that stands still.

pub type Patience = Int where it >= 1

pub type Progress {
  // How many steps farther from its goal the worker is than the nearest that it has been.
  pub readonly setback: Size,
  pub readonly ticks_without_headway: Size,
  pub readonly is_stuck: Bool,
}

pub fn Progress.new() -> Progress {
  Progress { setback: 0, ticks_without_headway: 0, is_stuck: false }
}

// Records a tick that took the worker `gain` steps nearer, and returns whether to report it now.
pub fn Progress.record(edit self, gain: Int, patience: Patience) -> Bool {
  if gain > @setback {
    self = Progress()
    return false
  }

  @setback -= gain
  @ticks_without_headway += 1
  is_news = not @is_stuck and @ticks_without_headway >= patience
  if is_news { @is_stuck = true }
  is_news
}

// Counts a step of an earlier tick, whose gain wasn't known at the time.
pub fn Progress.count_late(edit self, gain: Int) {
  if gain > @setback { self = Progress() } else { @setback -= gain }
}
