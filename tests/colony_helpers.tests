// Sends workers through a square of rooms, where there's more than one way round, and says how they
// behaved, from positions alone.
import crowds { Crowd, Point, Worker }
import random
import ./helpers { checked_tick, plain_distance }

// A corridor runs from the middle of each room's side to the next room.
pub data Colony { rooms_across: Int, side: Int = 5, length: Int = 8 }

pub const ring = Colony { rooms_across: 2 }

fn Colony.width(self) -> Int { @rooms_across * (@side + @length) - @length }

fn Colony.is_in_room(self, at: Point) -> Bool {
  [at.x, at.y].all(along => along % (@side + @length) < @side)
}

fn Colony.is_floor(self, at: Point) -> Bool {
  @is_in_room(at) or [at.x, at.y].any(along => along % (@side + @length) == @side / 2)
}

// Returns every cell of the map, in reading order.
fn Colony.cells(self) -> List<Point> {
  List.filled_by(@width() * @width(), index => Point(index % @width(), index / @width()))
}

pub fn Colony.room_cells(self) -> List<Point> { @cells().filter(at => @is_in_room(at)) }

// Names the room or corridor that a cell is in.
pub fn Colony.zone(self, at: Point) -> Point { Point(@band(at.x), @band(at.y)) }

fn Colony.band(self, along: Int) -> Int {
  period = @side + @length
  along / period * 2 + Int(along % period >= @side)
}

// No two trips have the same start, or the same goal.
pub fn Colony.random_trips(self, edit rng: random.Rng, count: Size) -> List<(Point, Point)> {
  cells = @room_cells()
  (starts, goals) = (rng.sample(cells, count), rng.sample(cells, count))
  List.filled_by(count, index => (starts[index], goals[index]))
}

data Walker {
  at: Point,
  zones: Set<Point>,
  trip: (Point, Point),
  // How many ticks it stood still in each room.
  waited_in: Map<Point, Int> = Map(),
  arrival: Int? = none,
  // The room cell that it was last on.
  door: Point,
  // Whether it has been past a corridor's first cell since then, with a goal.
  has_gone_deep: Bool = false,
}

pub type Game {
  pub crowd: Crowd,
  colony: Colony,
  walkers: List<Walker> = [],
  now: Int = 0,
  pub readonly turns_back: Int = 0,
  pub readonly stuck_reports: Int = 0,
}

// Each trip is a start and a goal.
pub fn Game.new(colony: Colony, trips: [(Point, Point)]) -> Game {
  var crowd = Crowd(colony.width(), colony.width())
  for at in colony.cells() {
    if not colony.is_floor(at) { crowd.add_wall(at) }
  }

  for (from, to) in trips { crowd.send(crowd.add(from), to) }
  walkers = trips.map(((at, to)) => Walker {
    at,
    trip: (at, to),
    zones: Set.of([colony.zone(at)]),
    door: at,
  })

  Game { crowd, colony, walkers }
}

// Returns whether everyone arrives by a tick.
pub fn Game.finishes_by(edit self, limit: Int) -> Bool {
  while not @is_finished() and @now < limit { _ = @tick() }
  @is_finished()
}

fn Game.is_finished(self) -> Bool { @walkers.all(walker => walker.arrival is not none) }

pub fn Game.arrival(self, id: Size) -> Int? { @walkers[id].arrival }

// Counts the workers who stood still on their way, in a room where nobody else came.
pub fn Game.needless_waits(self) -> Int {
  @walkers.count(walker => walker.waited_in.any((zone, _) => @had_one_visitor(zone)))
}

// The same, but it allows 8 ticks for noticing that a worker who was delayed has changed its way.
pub fn Game.unexcused_waits(self) -> Int {
  @walkers.count(walker => walker.waited_in.any((zone, ticks) => {
    @had_one_visitor(zone) and (ticks > 8 or not @walkers.any(other => @was_diverted(other, zone)))
  }))
}

fn Game.had_one_visitor(self, zone: Point) -> Bool {
  @walkers.count(walker => walker.zones.has(zone)) == 1
}

// Whether a worker was delayed, and never came to a room that's on one of its shortest ways.
fn Game.was_diverted(self, walker: Walker, zone: Point) -> Bool {
  (from, to) = walker.trip
  steps = @distance(from, to)
  walker.arrival != steps
    and not walker.zones.has(zone)
    and @colony.room_cells()
      .any(at => @colony.zone(at) == zone and @distance(from, at) + @distance(at, to) == steps)
}

fn Game.distance(self, from: Point, to: Point) -> Int {
  plain_distance(@crowd, from, to) else panic("all the rooms are joined")
}

// Returns who arrived.
pub fn Game.tick(edit self) -> List<Worker> {
  has_goal = @crowd.workers().map(worker => @crowd.goal(worker) is not none)
  events = checked_tick(edit @crowd)
  @now += 1
  for id in 0..@walkers.size { @follow(id, has_goal[id]) }

  var arrived = List<Worker>()
  for event in events {
    match event {
      :arrived(worker) => arrived.push(worker)
      :stuck(_) => @stuck_reports += 1
      :started(_) | :finished(_) => panic("nobody has a job")
    }
  }

  for worker in arrived { @walkers[worker.id].arrival = @now }
  arrived
}

fn Game.follow(edit self, id: Size, has_goal: Bool) {
  to = @crowd.position(Worker { id })
  edit walker = @walkers[id]
  if to == walker.at and @colony.is_in_room(to) and @crowd.goal(Worker { id }) is not none {
    walker.waited_in.increment(@colony.zone(to))
  }

  walker.at = to
  walker.zones.add(@colony.zone(to))
  if @colony.is_in_room(to) {
    @turns_back += Int(walker.has_gone_deep and walker.door == to)
    (walker.door, walker.has_gone_deep) = (to, false)
  } else if has_goal and (to.x - walker.door.x).abs() + (to.y - walker.door.y).abs() > 1 {
    walker.has_gone_deep = true
  }
}
