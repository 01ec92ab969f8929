// Keeps its own account of who has been asked off a cell, and judges them from positions alone.
import crowds { Crowd, Point, Worker }

data Asked { at: Point, ticks: Int = 0 }

pub type Askings { pending: Map<Worker, Asked> }

pub fn Askings.new() -> Askings { Askings { pending: Map() } }

pub fn Askings.ask(edit self, edit crowd: Crowd, at: Point) {
  crowd.ask_off(at)
  if crowd.worker_at(at) is some(worker) { _ = @pending.get_or_insert(worker, Asked { at }) }
}

pub fn Askings.count_tick(edit self, crowd: Crowd) {
  @pending.retain((worker, asked) => crowd.worker_at(asked.at) == worker)
  for _, edit asked in @pending { asked.ticks += 1 }
}

// Returns the cells of those who are still there at least this many ticks after being asked.
pub fn Askings.waiting_for(self, ticks: Int) -> List<Point> {
  @pending.values().filter(asked => asked.ticks >= ticks).map(asked => asked.at)
}

// Returns the floor next to a point where nobody is working.
pub fn exits(crowd: Crowd, at: Point) -> List<Point> {
  [
    Point(at.x + 1, at.y),
    Point(at.x - 1, at.y),
    Point(at.x, at.y + 1),
    Point(at.x, at.y - 1),
  ].filter(next => crowd.is_floor(next) and not is_worked(crowd, next))
}

pub fn is_worked(crowd: Crowd, at: Point) -> Bool {
  crowd.worker_at(at) is some(worker) and crowd.job(worker)?.has_started == true
}

// Whether an empty cell can be reached from a point, past workers who aren't working.
pub fn has_room(crowd: Crowd, start: Point) -> Bool {
  var seen = Set<Point>(), queue = Deque.of([start])
  while queue.pop_front() is some(at) {
    if crowd.worker_at(at) is none { return true }
    if is_worked(crowd, at) or seen.has(at) { continue }
    seen.add(at)
    for next in exits(crowd, at) { queue.push_back(next) }
  }

  false
}
