import crowds { Point }
import random
import ./colony_helpers { Colony, Game, ring }
import ./helpers { checked_tick, scene }

// A trip is a start's x and y, and then a goal's. It's also tried with x and y exchanged.
fn ring_game(trips: [(Int, Int, Int, Int)]) -> Game {
  is_exchanged = each(false, true)
  Game(ring, trips.map(((x, y, to_x, to_y)) => {
    if is_exchanged { (Point(y, x), Point(to_y, to_x)) } else { (Point(x, y), Point(to_x, to_y)) }
  }))
}

test "two workers don't shuffle in and out of a room's two corridors" {
  var game = ring_game([(15, 0, 2, 15), (14, 13, 15, 1), (4, 13, 14, 13), (4, 4, 15, 3)])
  expect game.finishes_by(60) and game.turns_back == 0 and game.stuck_reports == 0
}

test "two workers who meet halfway round the ring get past each other" {
  var game = ring_game([(14, 1, 13, 16), (15, 3, 4, 3), (1, 0, 15, 13), (3, 16, 0, 1)])
  expect game.finishes_by(60) and game.turns_back == 0 and game.stuck_reports == 0
}

test "a worker waits for its turn in the room, and not up another corridor" {
  var game = ring_game([(3, 14, 1, 0), (0, 0, 2, 17)])
  expect game.finishes_by(32) and game.turns_back == 0
}

test "a waiting worker doesn't drive out one who's going the right way" {
  var game = ring_game([(14, 14, 1, 1), (3, 13, 1, 3), (17, 2, 13, 16)])
  expect game.finishes_by(34) and game.turns_back == 0
}

test "a worker doesn't wait at a corridor that nobody else uses" {
  var game = ring_game([(2, 15, 4, 2), (14, 16, 14, 3), (4, 2, 4, 14)])
  expect game.finishes_by(30) and game.turns_back == 0
  expect game.arrival(1) == 15
}

type Handful = Size where 2 <= it <= 10

// Faults here take an unlucky meeting, so each input plays several games. Returns how many waits
// had to be excused, which is hardly ever any.
fn expect_orderly_games(colony: Colony, workers: Handful, edit rng: random.Rng) -> Int {
  var excused = 0
  for _ in 0..5 {
    var game = Game(colony, colony.random_trips(edit rng, workers))
    expect game.finishes_by(200)
    expect game.turns_back == 0 and game.stuck_reports == 0
    expect game.unexcused_waits() == 0
    excused += game.needless_waits()
  }

  excused
}

test "workers on the ring all arrive, and don't turn back" (workers: Handful, seed: u32) {
  var rng = random.new(seed)
  _ = expect_orderly_games(ring, workers, edit rng)
}

test "so do workers among rooms and corridors of other sizes" (workers: Handful, seed: u32) {
  var rng = random.new(seed)
  colony = Colony {
    rooms_across: 2 + rng.below(2),
    side: 5 + rng.below(3),
    length: 5 + rng.below(8),
  }

  _ = expect_orderly_games(colony, workers, edit rng)
}

test "a busy colony of 16 rooms keeps finishing trips, and hardly anyone turns back" {
  set_time_limit(120s)
  colony = Colony { rooms_across: 4 }
  cells = colony.room_cells()
  var game = Game(colony, List.filled_by(30, i => (cells[13 * i], cells[(13 * i + 157) % 400])))
  var trips = List.filled(30, 0)
  for _ in 0..2000 {
    for worker in game.tick() {
      trips[worker.id] += 1
      game.crowd.send(worker, cells[(13 * worker.id + 157 * (trips[worker.id] + 1)) % 400])
    }
  }

  expect game.turns_back <= 20 and trips.sum() >= 1200
}

test "a worker with a small allowance moves an idle one aside, and doesn't go round" {
  var game = Game(ring, [(Point(4, 3), Point(4, 15))])
  game.crowd.options.searches_per_tick = each(3, 4, 512)
  _ = game.crowd.add(Point(2, 5))
  expect game.finishes_by(30) and game.turns_back == 0
}

test "a worker waits in the room, though a doorway leads to a longer way round" {
  rooms = """
    .....########.....
    .....########.....
    ..................
    .....########.....
    .....########.....

    """
  doorways = "##.############.##\n".repeat(each(1..=4))
  var crowd = scene(rooms + doorways + rooms)
  crowd.send(crowd.add(Point(4, 2)), Point(17, 2))
  waiter = crowd.add(Point(each(13..18), each(0, 1, 3)))
  crowd.send(waiter, Point(3, 3))
  for _ in 0..25 {
    _ = checked_tick(edit crowd)
    expect crowd.position(waiter).y < 5
  }

  expect crowd.goal(waiter) is none
}

test "nobody waits for a worker who then takes another way that's as short" {
  trips = [(Point(0, 4), Point(29, 28)), (Point(1, 26), Point(13, 13))]
  var game = Game(Colony { rooms_across: 3 }, trips)
  expect game.finishes_by(60) and game.needless_waits() == 0
}

test "a worker who has to move someone further on still comes by the way that it booked" {
  trips = [(25, 14, 1, 28), (2, 12, 13, 26), (12, 26, 2, 24)]
  colony = Colony { rooms_across: 3, length: 7 }
  var game = Game(colony, trips.map(((x, y, to_x, to_y)) => (Point(x, y), Point(to_x, to_y))))
  expect game.finishes_by(60) and game.needless_waits() == 0
}

// Others wait for a worker on the strength of its route.
test "a worker who's alone goes through every corridor that it books" (seed: u32) {
  var rng = random.new(seed)
  colony = Colony { rooms_across: 4, side: 3 + rng.below(10), length: 5 + rng.below(8) }
  var game = Game(colony, colony.random_trips(edit rng, 1))
  var booked = Set<Point>(), visited = Set<Point>()
  worker = game.crowd.workers()[0]
  while game.crowd.goal(worker) is not none {
    _ = game.tick()
    booked.extend(game.crowd.route(worker).map(at => colony.zone(at)))
    visited.add(colony.zone(game.crowd.position(worker)))
  }

  expect booked == visited and game.needless_waits() == 0
}

test "a worker who has set off another way round doesn't still queue for the first" {
  var rng = random.new(3_355_963_924)
  expect expect_orderly_games(ring, 10, edit rng) == 0
}

test "a worker soon stops waiting for one who was moved, and has gone the other way round" {
  var rng = random.new(1_090_960_854)
  expect expect_orderly_games(ring, 9, edit rng) == 1
}

test "a worker takes the long way round once a wall closes the short one" {
  var game = Game(ring, [(Point(2, 2), Point(2, 15))])
  for _ in 0..each(0, 5) { _ = game.tick() }
  game.crowd.add_wall(Point(2, 11))
  expect game.finishes_by(60)
}
