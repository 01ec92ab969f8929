// Walkers who find a job in their way, and have another.
import crowds { Point, Worker }
import random
import ./helpers { plain_distance }
import ./job_helpers { Shift, beside, on }

const a = Worker { id: 0 }
const b = Worker { id: 1 }
const c = Worker { id: 2 }

// A works in the near door, and B wants to get through. The other door is at the far end.
fn two_doors(height: Int, ticks: Int?) -> Shift {
  var shift = Shift(21, height, (x, y) => x == 10 and 0 < y < height - 1)
  _ = shift.hire(Point(10, 0), :work(on(10, 0, ticks)))
  shift.play_to(1)
  _ = shift.hire(Point(8, 0), :walk(Point(12, 0)))
  shift
}

test "a walker goes round a job however far, and isn't stuck" {
  height = each(41, 6, 700)
  var shift = two_doors(height, each(none, 5000))
  shift.crowd.options.stuck_after = each(60, 5)
  shift.crowd.options.searches_per_tick = each(512, 1)
  expect shift.sees_by(:arrived(b), 2 * height + 10) and shift.log.size == 2
}

test "it does so even if someone is working at its goal" {
  var shift = two_doors(41, 500)
  _ = shift.hire(Point(12, 0), :work(on(12, 0, each(none, 600))))
  shift.play_to(130)
  expect shift.crowd.position(b).x > 10 and shift.crowd.position(b).y <= 10
}

test "going round waits for the allowance" {
  var shift = two_doors(41, none)
  shift.play_to(2)
  shift.crowd.options.cells_per_tick = 0
  shift.play_to(150)
  expect shift.crowd.is_stuck(b) and shift.crowd.position(b) == Point(9, 0)
  shift.crowd.options.cells_per_tick = 20
  expect shift.sees_by(:arrived(b), 300)
}

test "a walker waits for a job that's nearly over, and turns back for one that ends" {
  (ticks, limit) = each((6, 18), (20, 55))
  var shift = two_doors(200, ticks)
  expect shift.sees_by(:arrived(b), limit)
}

test "crowds from both ends go round a job in a corridor" {
  var shift = Shift(24, 9, (x, y) => 6 <= x <= 17 and y != 1 and y != 7)
  shift.crowd.options.stuck_after = 60
  _ = shift.hire(Point(12, 1), :work(on(12, 1, none)))
  shift.play_to(1)
  for y in 0..=4 {
    for x in [0, 23] { _ = shift.hire(Point(x, y), :walk(Point(23 - x, y))) }
  }

  for id in 1..=10 { expect shift.sees_by(:arrived(Worker { id }), 300) }
}

test "a walker doesn't go into a long corridor that a job blocks" {
  var shift = Shift(160, 9, (x, y) => 6 <= x < 154 and y != 1 and y != 7)
  _ = shift.hire(Point(140, 1), :work(on(140, 1, none)))
  shift.play_to(1)
  expect shift.sees_by(:arrived(shift.hire(Point(0, 1), :walk(Point(159, 1)))), 175)
}

test "a walker goes round a long row of workers on open floor" {
  var shift = Shift(9, 50, (_, _) => false)
  for y in 0..49 { _ = shift.hire(Point(4, y), :work(on(4, y, none))) }
  shift.play_to(1)
  expect shift.sees_by(:arrived(shift.hire(Point(0, 0), :walk(Point(8, 0)))), 110)
}

test "a worker goes to a far side if the near one is taken, before or after it sets off" {
  var shift = Shift(21, 41, (x, y) => x == 10 and y < 40)
  _ = shift.hire(Point(9, 3), :work(beside(10, 0, none)))
  shift.play_to(each(0, 5))
  _ = shift.hire(Point(0, 0), :work(beside(10, 0, 5)))
  expect shift.sees_by(:started(b), 100) and shift.crowd.position(b) == Point(11, 0)
}

test "a walker that has no way takes the first door to come free" {
  var shift = two_doors(41, none)
  far = shift.hire(Point(10, 40), :work(on(10, 40, none)))
  shift.play_to(200)
  expect shift.crowd.is_stuck(b)
  if each(true, false) {
    shift.crowd.stop(each(a, far))
  } else {
    shift.crowd.remove_wall(Point(10, 30))
  }

  expect shift.sees_by(:arrived(b), 200 + 40 + 84)
}

test "a walker gets round the shortest of jobs, at a corridor's mouth" {
  var shift = Shift(19, 5, (x, y) => 5 <= x < 14 and y != 3 and (y != 0 or x < 9))
  _ = shift.hire_for_good(Point(14, 1), [:work(on(14, 1, each(1, 3, 7)))])
  _ = shift.hire_for_good(Point(10, 3), [:walk(Point(10, 3))])
  shift.play_to(each(1..9))
  expect shift.sees_by(:arrived(shift.hire(Point(14, 0), :walk(Point(10, 3)))), 80)
}

type Ground = rubble | rooms | aisles

// Draws a map with endless jobs on it, and a twin that has walls in their place.
fn random_works(ground: Ground, edit rng: random.Rng) -> (Shift, crowds.Crowd) {
  var shift = Shift(49, 22, (x, y) => match ground {
    :rubble => rng.chance(0.2)
    :rooms => (x % 12 > 4 or y % 9 > 3) and x % 12 != 2 and y % 9 != 1
    :aisles => x % 12 != 0 and y % 3 != 0
  })

  var walled = copy shift.crowd
  for _ in 0..rng.below(if ground is :rubble { 120 } else { 25 }) {
    at = any_floor(walled, edit rng)
    walled.add_wall(at)
    _ = shift.hire(at, :work(on(at.x, at.y, none)))
  }

  shift.play_to(1)
  (shift, walled)
}

fn any_floor(crowd: crowds.Crowd, edit rng: random.Rng) -> Point {
  loop {
    at = Point(rng.below(crowd.width), rng.below(crowd.height))
    if crowd.is_floor(at) { return at }
  }
}

test "a walker among jobs is stuck just if it has no way round" (ground: Ground, seed: u32) {
  set_time_limit(120s)
  var rng = random.new(seed)
  var (shift, walled) = random_works(ground, edit rng)
  (start, goal) = (any_floor(walled, edit rng), any_floor(walled, edit rng))
  shift.crowd.options.stuck_after = 41
  walker = shift.hire(start, :walk(goal))
  if plain_distance(walled, start, goal) is some(steps) {
    expect shift.sees_by(:arrived(walker), 3 * steps + 41) and not shift.log.has(:stuck(walker))
  } else {
    expect shift.sees_by(:stuck(walker), 300)
  }
}

test "a worker goes straight to the nearest side that's free" (seed: u32, taken: [Bool; 4]) {
  var rng = random.new(seed), shift = Shift(40, 20, (_, _) => rng.chance(0.25))
  target = Point(rng.below(40), rng.below(20))
  sides = [(1, 0), (0, 1), (-1, 0), (0, -1)].map(((dx, dy)) => Point(target.x + dx, target.y + dy))
  var walled = copy shift.crowd
  for index, at in sides {
    if not taken[index] or not walled.is_floor(at) { continue }
    walled.add_wall(at)
    _ = shift.hire(at, :work(on(at.x, at.y, none)))
  }

  shift.play_to(1)
  start = any_floor(walled, edit rng)
  worker = shift.hire(start, :work(beside(target.x, target.y, 5)))
  steps = sides
    .filter(at => walled.is_floor(at))
    .filter_map(at => plain_distance(walled, start, at))
    .min()
  expect shift.sees_by(:started(worker), 1 + max(steps else 100, 1)) == (steps is not none)
}

// A job fills the only door, and B is held up. Then another is opened, and C is sent after B.
fn new_door(side: Int, door: Int, ticks: Int?, opened_after: Int, cells_per_tick: Size) -> Shift {
  var shift = Shift(side, side, (x, y) => x == 5 and y > 0)
  shift.crowd.options.cells_per_tick = cells_per_tick
  for at in [Point(5, 0), Point(0, 0), Point(0, 1)] { _ = shift.crowd.add(at) }
  shift.crowd.assign(a, on(5, 0, ticks))
  shift.play_to(1)
  shift.crowd.send(b, Point(10, 0))
  shift.play_to(opened_after)
  shift.crowd.remove_wall(Point(5, door))
  shift.crowd.send(c, Point(10, 0))
  shift
}

test "two walkers with one goal both go round by a new door, whenever it's opened" {
  var shift = new_door(64, 5, each(none, 1000), each(1..=40), 1000)
  expect [b, c].all(one => shift.sees_by(:arrived(one), 100) and not shift.log.has(:stuck(one)))
}

test "so they do on a large map, with the default options" {
  set_time_limit(120s)
  var shift = new_door(1024, 1023, none, 5, 200_000)
  expect [b, c].all(one => shift.sees_by(:arrived(one), 2200))
}

test "whenever doors come and go, all who end up with a way round take it" (seed: u32) {
  set_time_limit(120s)
  var rng = random.new(seed), shift = Shift(16, 16, (x, y) => x == 5 and y > 0)
  shift.crowd.options.cells_per_tick = 16 << rng.below(5)
  _ = shift.hire(Point(5, 0), :work(on(5, 0, none)))
  var walkers = List<Worker>(), door = Point(5, 15)
  for change in 0..1 + 2 * rng.below(3) {
    for is_changed in [false, true] {
      shift.play_to(shift.now + 1 + rng.below(1 << rng.below(6)))
      while shift.crowd.worker_at(door) is not none { shift.play_to(shift.now + 1) }
      if is_changed and change % 2 == 0 {
        door.y = 1 + rng.below(15)
        shift.crowd.remove_wall(door)
      } else if is_changed {
        shift.crowd.add_wall(door)
      }

      start = Point(rng.below(5), rng.below(4))
      if shift.crowd.worker_at(start) is none {
        walkers.push(shift.hire(start, :walk(Point(10, 0))))
      }
    }
  }

  limit = shift.now + 300
  expect walkers.all(walker => shift.sees_by(:arrived(walker), limit))
}
