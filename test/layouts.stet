// Keeps workers busy for thousands of ticks on cramped maps, and fails if any move is unsafe or any
// trip drags on. Gridlocks that take a dozen workers to set up only show in runs this long.
import crowds { Crowd, Point }
import random

const ticks = 3000

pub table Layout | width: crowds.Side | height: crowds.Side | busy: Size | idle: Size
    | max_trip: Int {
  rooms     | 96  | 96  | 400 | 100 | 400
  doorway   | 21  | 11  | 70  | 10  | 400
  tunnel    | 100 | 11  | 30  | 5   | 1000
  mine      | 61  | 43  | 40  | 10  | 250
  deep_mine | 21  | 101 | 25  | 5   | 1000
  lanes     | 61  | 61  | 40  | 10  | 800
  warren    | 44  | 44  | 120 | 20  | 800
}

pub fn Layout.is_crush(self) -> Bool { self is :rooms | :doorway | :warren }

fn Layout.has_wall(self, x: Int, y: Int) -> Bool {
  match self {
    :rooms => (x % 16 == 0 and y % 16 != 8) or (y % 16 == 0 and x % 16 != 8)
    :doorway => x == 10 and y != 5
    :tunnel => 10 <= x < 90 and y != 5
    :mine => x % 2 == 1 and not 20 <= y < 23
    :deep_mine => x % 2 == 1 and not 49 <= y < 52
    // Small rooms, which the queues for their corridors can fill.
    :warren => (x % 13 >= 5 or y % 13 >= 5) and x % 13 != 2 and y % 13 != 2
    :lanes => x % 30 != 0 and y % 20 != 0
  }
}

// Returns the most ticks that any trip took, finished or not.
fn longest_trip(layout: Layout, seed: Int) -> Int {
  var crowd = Crowd(layout.width, layout.height), rng = random.new(seed), floor = List<Point>()
  for y in 0..crowd.height {
    for x in 0..crowd.width {
      if layout.has_wall(x, y) { crowd.add_wall(Point(x, y)) } else { floor.push(Point(x, y)) }
    }
  }

  var positions = rng.sample(floor, layout.busy + layout.idle)
  for point in positions {
    worker = crowd.add(point)
    if worker.id < layout.busy { crowd.send(worker, floor[rng.below(floor.size)]) }
  }

  var sent_at = List.filled(layout.busy, 0), longest = 0
  for tick in 1..=ticks {
    for sent in sent_at { longest = max(longest, tick - sent) }
    for event in crowd.tick() {
      :arrived(worker) = event else continue
      sent_at[worker.id] = tick
      crowd.send(worker, floor[rng.below(floor.size)])
    }

    positions = checked_positions(crowd, positions)
  }

  longest
}

fn checked_positions(crowd: Crowd, before: [Point]) -> List<Point> {
  after = crowd.workers().map(worker => crowd.position(worker))
  var came_from = Map<Point, Point>()
  for index, to in after {
    from = before[index]
    if came_from.has(to) { panic("two workers are on one cell") }
    if came_from.get(from) == to { panic("two workers swapped places") }
    if (to.x - from.x).abs() + (to.y - from.y).abs() > 1 { panic("a worker jumped") }
    if not crowd.is_floor(to) { panic("a worker left the floor") }
    came_from[to] = from
  }

  after
}

pub fn check_traffic(layout: Layout, seed: Int) {
  longest = longest_trip(layout, seed)
  if longest > layout.max_trip {
    panic("in {layout.name}, seed {seed}, a trip took {longest} ticks")
  }
}
