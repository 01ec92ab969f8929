// Workers who are given one trip after another, in and out of a dead end.
import crowds { Point, Worker }
import random
import ./helpers { room_with_dead_end }
import ./job_helpers { Order, Shift }

fn empty_mine(depth: Int) -> Shift { Shift { crowd: room_with_dead_end(5, depth) } }

fn Shift.face(self) -> Point { Point(@crowd.width - 1, 2) }

fn Shift.hire_walker(edit self, at: Point, stops: List<Point>) -> Worker {
  @hire_for_good(at, stops.map(stop => Order.walk(stop)))
}

fn Shift.hire_hauler(edit self) -> Worker { @hire_walker(Point(0, 0), [@face(), Point(0, 0)]) }

fn Shift.trips(self, worker: Worker) -> Int { @ends(worker).size }

fn Shift.longest_trip(self) -> Int {
  @crowd.workers().map(worker => @longest_gap(worker)).max() else 0
}

// Plays until a worker finishes the trip that it's on, and returns whether that's by a tick.
fn Shift.arrives_by(edit self, worker: Worker, limit: Int) -> Bool {
  before = @trips(worker)
  while @trips(worker) == before and @now < limit { @play_to(@now + 1) }
  @trips(worker) > before
}

const miner = Worker { id: 0 }

// One miner works the last five cells.
fn busy_mine(depth: Int) -> Shift {
  var mine = empty_mine(depth)
  _ = mine.hire_walker(mine.face(), [Point(depth, 2), mine.face()])
  mine
}

test "a busy miner lets a hauler to the face, and then carries on" {
  var mine = busy_mine(6)
  hauler = mine.hire_hauler()
  expect mine.arrives_by(hauler, 200)
  mine.crowd.stop(hauler)
  for _ in 0..10 { expect mine.arrives_by(miner, 400) }
}

test "so do two miners, in a deep dead end or one that they nearly fill" {
  (depth, near_end, limit) = each((30, Point(30, 2), 400), (3, Point(6, 2), 200))
  var mine = empty_mine(depth)
  _ = mine.hire_walker(mine.face(), [near_end, mine.face()])
  mate = mine.hire_walker(Point(depth + 3, 2), [mine.face(), near_end])
  hauler = mine.hire_hauler()
  expect mine.arrives_by(hauler, limit)
  mine.crowd.stop(hauler)
  expect mine.arrives_by(miner, 2 * limit) and mine.arrives_by(mate, 2 * limit)
}

test "a miner and a hauler who both keep going don't shut each other out" {
  var mine = busy_mine(6)
  _ = mine.hire_hauler()
  mine.play_to(3000)
  expect mine.longest_trip() <= 300
}

test "a miner who's alone is never turned out" {
  var mine = busy_mine(6)
  for tick in 1..=3000 {
    mine.play_to(tick)
    expect mine.crowd.position(miner).x >= 6 and mine.trips(miner) == tick / 4
  }
}

type Shape = straight | bent | alcove | forked | back_room

// The cells that a shape adds to a straight dead end, given a column that's in it.
fn Shape.extra_cells(self, x: Int, face: Point) -> List<Point> {
  match self {
    :straight => []
    :bent => [Point(face.x, 1), Point(face.x, 0)]
    :alcove => [Point(x, 1)]
    :forked => [Point(x, 1), Point(x, 0), Point(x, 3), Point(x, 4)]
    :back_room => [Point(face.x - 1, 3), Point(face.x, 3)]
  }
}

// Up to four miners work in one of several ways, and up to three haulers come and go.
fn random_mine(shape: Shape, depth: Int, edit rng: random.Rng) -> Shift {
  var mine = empty_mine(depth)
  face = mine.face()
  inside =
    List.filled_by(depth, x => Point(5 + x, 2)) + shape.extra_cells(6 + rng.below(depth - 1), face)
  for at in inside { mine.crowd.remove_wall(at) }
  for at in rng.sample(inside, 1 + rng.below(min(depth, 4))) {
    _ = mine.hire_walker(at, match rng.below(4) {
      0 => [at]
      1 => [Point(max(face.x - 4, 5), 2), face]
      2 => [face, Point(4, 2)]
      else => rng.sample(inside, 2)
    })
  }

  for y in 0..=rng.below(3) {
    goal = if rng.chance(0.5) { face } else { inside[rng.below(inside.size)] }
    _ = mine.hire_walker(Point(0, y), [goal, Point(0, y)])
  }

  mine
}

// This goes beyond what a route can see to the end of.
type Depth = Int where 2 <= it <= 40

test "nobody is kept out of a dead end for good" (shape: Shape, depth: Depth, seed: u32) {
  set_time_limit(120s)
  var rng = random.new(seed)
  var mine = random_mine(shape, depth, edit rng)

  // A trip may have to wait while each worker in turn goes in, comes out and goes in again.
  limit = (mine.crowd.workers().size + 2) * (4 * depth + 62)
  for worker in copy mine.crowd.workers() {
    while mine.trips(worker) < 3 { expect mine.arrives_by(worker, mine.now + limit) }
  }

  expect mine.longest_trip() <= limit
}

test "a hauler gets to the face however deep it is, and on a small allowance" {
  set_time_limit(120s)
  depth = each(1, 100, 600)
  var mine = busy_mine(depth)
  mine.crowd.options.searches_per_tick = each(16, 512)
  hauler = mine.hire_hauler()
  expect mine.arrives_by(hauler, 5 * depth + 150)
}

test "a miner comes out even if its goal changes on every tick" {
  var mine = busy_mine(20)
  hauler = mine.hire_hauler()
  while not mine.arrives_by(hauler, mine.now + 1) {
    expect mine.now < 300
    mine.crowd.send(miner, Point(22 + mine.now % 3, 2))
  }
}

// Plays until the miner has been brought ten cells out from where it works.
fn Shift.turn_miner_out(edit self) {
  while @crowd.position(miner).x > @face().x - 14 {
    expect @now < 500
    @play_to(@now + 1)
  }
}

type Departure = removed | stopped | sent_elsewhere | walled_off

test "a miner turns back once the hauler is no longer coming" {
  var mine = busy_mine(100)
  hauler = mine.hire_hauler()
  mine.turn_miner_out()
  turned_at = mine.crowd.position(miner)
  expect mine.crowd.goal(miner) is some(goal) and goal.x >= 100
  match each(Departure.all) {
    :removed => mine.crowd.remove(hauler)
    :stopped => mine.crowd.stop(hauler)
    :sent_elsewhere => mine.crowd.send(hauler, Point(0, 0))
    :walled_off => {
      mine.crowd.send(miner, Point(100, 2))
      mine.crowd.add_wall(mine.face())
    }
  }

  mine.play_to(mine.now + 9)
  expect mine.crowd.route(miner)[20].x > turned_at.x
}

test "a hauler who can't get in doesn't stop the work for good" {
  // There's no room at all, or one cell, which isn't enough.
  var mine = busy_mine(6)
  has_niche = each(false, true)
  for x in 0..5 {
    for y in [0, 1, 3, 4] { mine.crowd.add_wall(Point(x, y)) }
  }

  if has_niche { mine.crowd.remove_wall(Point(1, 1)) }
  hauler = mine.hire_walker(Point(3, 2), [mine.face()])
  for x in 0..3 { _ = mine.crowd.add(Point(x, 2)) }
  expect not mine.arrives_by(hauler, 1000)
  expect mine.trips(miner) >= if has_niche { 40 } else { 100 }
}

test "a miner in another branch isn't turned out" {
  var mine = busy_mine(20)
  for y in [0, 1] { mine.crowd.remove_wall(Point(8, y)) }
  neighbor = mine.hire_walker(Point(8, 0), [Point(8, 1), Point(8, 0)])
  hauler = mine.hire_hauler()
  while not mine.arrives_by(hauler, mine.now + 1) {
    expect mine.now < 200 and mine.crowd.position(neighbor).y < 2
  }
}

test "a worker who's sent to a dead end that's being cleared walks up to it, and waits outside" {
  var mine = empty_mine(100)
  for x in 5..40 { mine.crowd.remove_wall(Point(x, 1)) }
  _ = mine.hire_walker(mine.face(), [Point(100, 2), mine.face()])
  hauler = mine.hire_hauler()
  mine.turn_miner_out()
  latecomer = mine.hire_hauler()
  while not mine.arrives_by(hauler, mine.now + 1) {
    expect mine.now < 500 and mine.crowd.position(latecomer).x < 40
  }

  expect mine.crowd.position(latecomer).x >= 30
}
