import crowds { Crowd, Event, Options, Point, Worker }

// Builds a crowd from a drawing. # is a wall, a capital letter is a worker whose goal is the same
// letter in lower case, and * is an idle worker. Workers are numbered in reading order.
pub fn scene(drawing: Str, options: Options = Options {}) -> Crowd {
  lines = drawing.lines()
  var crowd = Crowd(lines[0].size, lines.size, options)
  var goals = Map<u8, Point>(), workers = List<(Worker, u8)>()
  for y, line in lines {
    for x, symbol in line.bytes {
      match symbol {
        '#' => crowd.add_wall(Point(x, y))
        'a'..='z' => goals[symbol] = Point(x, y)
        'A'..='Z' | '*' => workers.push((crowd.add(Point(x, y)), symbol.lower_ascii()))
        else => {}
      }
    }
  }

  for (worker, letter) in workers {
    if goals.get(letter) is some(goal) { crowd.send(worker, goal) }
  }

  crowd
}

// Builds a square room, with a dead end that runs east along its middle row.
pub fn room_with_dead_end(side: Int, depth: Int, options: Options = Options {}) -> Crowd {
  var crowd = Crowd(side + depth, side, options)
  for x in side..crowd.width {
    for y in 0..side {
      if y != side / 2 { crowd.add_wall(Point(x, y)) }
    }
  }

  crowd
}

pub fn positions(crowd: Crowd) -> List<Point> {
  crowd.workers().map(worker => crowd.position(worker))
}

// Runs one tick, and judges it by the rules in NOTES.md, from positions alone.
pub fn checked_tick(edit crowd: Crowd) -> List<Event> {
  before = positions(crowd)
  goals = crowd.workers().map(worker => crowd.goal(worker))
  events = crowd.tick()
  after = positions(crowd)
  expect Set.of(after).size == after.size
  var moves = Set<(Point, Point)>()
  for index, worker in crowd.workers() {
    (from, to) = (before[index], after[index])
    expect not moves.has((to, from))
    moves.add((from, to))
    expect (to.x - from.x).abs() + (to.y - from.y).abs() <= 1 and crowd.is_floor(to)
    expect events.has(:arrived(worker)) == (goals[index] == to)
    expect crowd.goal(worker) == if goals[index] == to { none } else { goals[index] }
  }

  expect crowd.last_work.searches <= crowd.options.searches_per_tick
  expect crowd.last_work.cells <= crowd.options.cells_per_tick
  events
}

// Returns how many ticks it takes for everyone to arrive, or none if that's over the limit.
pub fn ticks_to_finish(edit crowd: Crowd, limit: Int) -> Int? {
  for ticks in 0..=limit {
    if crowd.workers().all(worker => crowd.goal(worker) is none) { return ticks }
    _ = checked_tick(edit crowd)
  }

  none
}

pub fn plain_distance(crowd: Crowd, from: Point, goal: Point) -> Int? {
  var seen = Set<Point>(), queue = Deque.of([(from, 0)])
  while queue.pop_front() is some((at, steps)) {
    if at == goal { return steps }
    if not crowd.is_floor(at) or seen.has(at) { continue }
    seen.add(at)
    for (dx, dy) in [(1, 0), (-1, 0), (0, 1), (0, -1)] {
      queue.push_back((Point(at.x + dx, at.y + dy), steps + 1))
    }
  }

  none
}
