// What is known about the map: its floor, and a field for each goal that some worker has.
//
// Fields are measured on request, within an allowance. When a wall changes, the fields near it stay
// in use until their replacements are ready, so that building doesn't bring everyone to a halt.
import ./bitboard { Bitboard }
import ./cell { Cell, Side }
import ./field { Field }
import ./survey { Job, Survey }

pub type Atlas {
  pub readonly floor: Bitboard,
  survey: Survey,
  entries: Map<Cell, Entry> = Map(),
  job: Job? = none,
  is_job_stale: Bool = false,
  // The goals that are waiting for a survey. After each renewal, new trips get as many cells as it
  // took, so neither queue can shut the other out.
  needed: Deque<Request> = Deque(),
  renewals: Deque<Request> = Deque(),
  // Every request since the last call of `measure`. With cells to spare, they're all met.
  asked: List<Request> = [],
  is_renewing: Bool = false,
  owed_to_new_trips: Size = 0,
}

data Request { goal: Cell, from: Cell }

// Where a goal's request has got to. A goal has one at a time.
type Stage = unrequested | in_renewals | in_needed | in_hand

data Entry {
  field: Field,
  users: Size = 0,
  radius: Size = 0,
  is_exhaustive: Bool = false,
  is_stale: Bool = false,
  stage: Stage = :unrequested,
}

pub fn Atlas.new(width: Side, height: Side) -> Atlas {
  var floor = Bitboard(width, height)
  for y in 0..height {
    for x in 0..width { floor.add(Cell(x, y)) }
  }

  Atlas { floor, survey: Survey(width, height) }
}

pub fn Atlas.set_wall(edit self, cell: Cell, is_wall: Bool) {
  if @floor.has(cell) != is_wall { return }
  if is_wall { @floor.remove(cell) } else { @floor.add(cell) }
  @survey.set_wall(cell, is_wall)
  @is_job_stale = true
  for _, edit entry in @entries {
    if entry.field.area.has(cell) { entry.is_stale = true }
  }
}

// Runs a search on the floor, as it would be without some of its cells.
pub fn Atlas.search_without(edit self, barred: [Cell], search: fn(Bitboard) -> Bool) -> Bool {
  for cell in barred { @floor.remove(cell) }
  is_found = search(@floor)
  for cell in barred { @floor.add(cell) }
  is_found
}

// Workers with the same goal share a field, which is kept until the last of them releases it.
pub fn Atlas.acquire(edit self, goal: Cell) {
  @entries.get_or_insert(goal, Entry { field: Field.empty(goal) }).users += 1
}

pub fn Atlas.release(edit self, goal: Cell) {
  edit entry = @entry(goal)
  entry.users -= 1
  if entry.users > 0 { return }
  @asked.retain(request => request.goal != goal)
  if entry.stage is :in_renewals | :in_needed {
    @needed.retain(request => request.goal != goal)
    @renewals.retain(request => request.goal != goal)
  }

  _ = @entries.swap_remove(goal)
}

pub fn Atlas.field_to(self, goal: Cell) -> read Field { @entry(goal).field }

fn Atlas.entry(self, goal: Cell) -> edit Entry {
  @entries.get(goal) else panic("a goal is acquired before it's used")
}

pub fn Atlas.is_exhaustive(self, goal: Cell) -> Bool { @entry(goal).is_exhaustive }

// Asks for an up-to-date field that covers a cell, unless there's no way from there to the goal.
pub fn Atlas.request(edit self, goal: Cell, from: Cell) {
  entry = @entry(goal)
  is_usable = entry.is_exhaustive or entry.field.covers(from)
  if is_usable and not entry.is_stale { return }
  @asked.push(Request { goal, from })
  match @entry(goal).stage {
    :unrequested => {}
    // A renewal only reaches the worker who asked for it, so it gives way to one who's beyond.
    :in_renewals if not is_usable => @renewals.retain(request => request.goal != goal)
    else => return
  }

  @entry(goal).stage = if is_usable { :in_renewals } else { :in_needed }
  edit queue = if is_usable { @renewals } else { @needed }
  queue.push_back(Request { goal, from })
}

// Works on the requests, and returns how much of the allowance that took.
pub fn Atlas.measure(edit self, allowance: Size) -> Size {
  var left = allowance
  while left > 0 {
    before = left
    var job = @job.take() else @begin_job() else break
    if @survey.work(edit job, edit left) { @finish(job) } else { @job = job }
    @charge(before - left)
  }

  @asked.clear()
  allowance - left
}

fn Atlas.charge(edit self, cells: Size) {
  @owed_to_new_trips = max(@owed_to_new_trips + if @is_renewing { cells } else { -cells }, 0)
}

fn Atlas.begin_job(edit self) -> Job? {
  if @needed.is_empty() and @renewals.is_empty() {
    for request in replace(edit @asked, []).reversed() { @request(request.goal, request.from) }
  }

  @is_renewing = @needed.is_empty() or (@owed_to_new_trips == 0 and not @renewals.is_empty())
  request = try if @is_renewing { @renewals.pop_front() } else { @needed.pop_front() }
  if @is_renewing { @owed_to_new_trips = 0 }
  @entry(request.goal).stage = :in_hand
  @is_job_stale = false
  @survey.begin(request.goal, request.from, @entry(request.goal).radius)
}

fn Atlas.finish(edit self, take job: Job) {
  // Everyone may have given up on this goal since the job began.
  edit entry = @entries.get(job.field.goal) else return
  entry.radius = job.radius
  entry.is_exhaustive = job.is_exhaustive()
  entry.is_stale = @is_job_stale

  // If they did, and then someone took it up again, that request is still in the queue.
  is_queued = @needed.any(request => request.goal == job.field.goal)
  entry.stage = if is_queued { :in_needed } else { :unrequested }
  entry.field = take job.field
}
