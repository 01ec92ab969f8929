// Decides whose field is measured next. After each renewal, new trips get as many cells as it took,
// so neither queue can shut the other out.
import ./atlas { Goal }
import ./cell { Cell }

// A worker's need for a goal's field to cover its cell.
pub data Need { goal: Goal, from: Cell }

// A renewal's worker can steer by the old field meanwhile, and a new trip's has to wait.
pub type Urgency = renewal | new_trip

// Where a goal's need has got to. A goal has one at a time.
type Standing = unneeded | queued(Urgency) | in_hand

pub type Backlog {
  new_trips: Deque<Need> = Deque(),
  renewals: Deque<Need> = Deque(),
  // These are by the goals' numbers.
  standings: List<Standing> = [],
  // Every need that was added lately, including those whose goals already had one.
  latest: Deque<Need> = Deque(),
  // The queue whose turn it is.
  turn: Urgency = :new_trip,
  owed_to_new_trips: Size = 0,
}

pub fn Backlog.new() -> Backlog { Backlog {} }

pub fn Backlog.is_empty(self) -> Bool { @new_trips.is_empty() and @renewals.is_empty() }

// Makes room for one more number that a goal may have.
pub fn Backlog.add_number(edit self) { @standings.push(:unneeded) }

pub inline fn Backlog.add(edit self, need: Need, urgency: Urgency) {
  @latest.push_back(need)
  match @standings[need.goal.number] {
    :unneeded => {}
    // A renewal only reaches the worker who needed it, so it gives way to one who's beyond.
    :queued(:renewal) if urgency is :new_trip => remove_from(edit @renewals, need.goal)
    else => return
  }

  @standings[need.goal.number] = :queued(urgency)
  edit queue = if urgency is :renewal { @renewals } else { @new_trips }
  queue.push_back(need)
}

// Drops every need for a goal that nobody has any more.
pub fn Backlog.withdraw(edit self, goal: Goal) {
  if @standings[goal.number] is :unneeded { return }
  @standings[goal.number] = :unneeded
  remove_from(edit @new_trips, goal)
  remove_from(edit @renewals, goal)
  remove_from(edit @latest, goal)
}

fn remove_from(edit queue: Deque<Need>, goal: Goal) {
  queue.retain(need => need.goal.number != goal.number)
}

// Returns the need whose turn it is, which is then in hand.
pub fn Backlog.take_next(edit self) -> Need? {
  is_renewing = @new_trips.is_empty() or (@owed_to_new_trips == 0 and not @renewals.is_empty())
  need = try if is_renewing { @renewals.pop_front() } else { @new_trips.pop_front() }
  @turn = if is_renewing { :renewal } else { :new_trip }
  if is_renewing { @owed_to_new_trips = 0 }
  @standings[need.goal.number] = :in_hand
  need
}

// Counts cells that have gone on the need that was taken last.
pub fn Backlog.charge(edit self, cells: Size) {
  @owed_to_new_trips = max(@owed_to_new_trips + if @turn is :renewal { cells } else { -cells }, 0)
}

// If everyone gave up on a goal while it was in hand, and then someone took it up again, that need
// stays in its queue.
pub fn Backlog.finish(edit self, number: u32) {
  if @standings[number] is :in_hand { @standings[number] = :unneeded }
}

pub fn Backlog.take_latest(edit self) -> Deque<Need> { replace(edit @latest, Deque()) }

pub fn Backlog.forget_latest(edit self) { @latest.clear() }
