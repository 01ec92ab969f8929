// Workers who are given one trip after another, in and out of a dead end.
import crowds { Crowd, Point, Worker }
import ./helpers { checked_tick }

// A worker goes round its stops for ever.
data Beat { stops: List<Point>, trips: Int = 0, sent_at: Int = 0 }

type Mine { crowd: Crowd, beats: List<Beat> = [], now: Int = 0, longest_trip: Int = 0 }

// A room of 5 by 5, with a dead end that runs east along row 2.
fn Mine.new(depth: Int) -> Mine {
  var crowd = Crowd(5 + depth, 5)
  for x in 5..crowd.width {
    for y in [0, 1, 3, 4] { crowd.add_wall(Point(x, y)) }
  }

  Mine { crowd }
}

fn Mine.face(self) -> Point { Point(@crowd.width - 1, 2) }

fn Mine.hire(edit self, at: Point, take stops: List<Point>) -> Worker {
  worker = @crowd.add(at)
  @crowd.send(worker, stops[0])
  @beats.push(Beat { stops, sent_at: @now })
  worker
}

fn Mine.hire_hauler(edit self) -> Worker { @hire(Point(0, 0), [@face(), Point(0, 0)]) }

fn Mine.trips(self, worker: Worker) -> Int { @beats[worker.id].trips }

fn Mine.tick(edit self) {
  @now += 1
  for beat in @beats { @longest_trip = max(@longest_trip, @now - beat.sent_at) }
  for event in checked_tick(edit @crowd) {
    :arrived(worker) = event else continue
    edit beat = @beats[worker.id]
    beat.trips += 1
    beat.sent_at = @now
    @crowd.send(worker, beat.stops[beat.trips % beat.stops.size])
  }
}

// Plays until a worker finishes the trip that it's on, and returns whether that's by a tick.
fn Mine.arrives_by(edit self, worker: Worker, limit: Int) -> Bool {
  before = @trips(worker)
  while @trips(worker) == before and @now < limit { @tick() }
  @trips(worker) > before
}

const miner = Worker { id: 0 }

// One miner works the last five cells.
fn busy_mine(depth: Int) -> Mine {
  var mine = Mine(depth)
  _ = mine.hire(mine.face(), [Point(depth, 2), mine.face()])
  mine
}

test "a busy miner lets a hauler to the face, and then carries on" {
  var mine = busy_mine(6)
  hauler = mine.hire_hauler()
  expect mine.arrives_by(hauler, 200)
  mine.crowd.stop(hauler)
  for _ in 0..10 { expect mine.arrives_by(miner, 400) }
}

test "so do two miners, in a deep dead end or one that they nearly fill" {
  (depth, near_end, limit) = each((30, Point(30, 2), 400), (3, Point(6, 2), 200))
  var mine = Mine(depth)
  _ = mine.hire(mine.face(), [near_end, mine.face()])
  mate = mine.hire(Point(depth + 3, 2), [mine.face(), near_end])
  hauler = mine.hire_hauler()
  expect mine.arrives_by(hauler, limit)
  mine.crowd.stop(hauler)
  expect mine.arrives_by(miner, 2 * limit) and mine.arrives_by(mate, 2 * limit)
}

test "a miner and a hauler who both keep going don't shut each other out" {
  var mine = busy_mine(6)
  _ = mine.hire_hauler()
  for _ in 0..3000 { mine.tick() }
  expect mine.longest_trip <= 300
}

test "a miner who's alone is never turned out" {
  var mine = busy_mine(6)
  for tick in 1..=3000 {
    mine.tick()
    expect mine.crowd.position(miner).x >= 6 and mine.trips(miner) == tick / 4
  }
}
