// Sends crowds through a row of rooms and corridors, and says how they behaved, from positions
// alone.
import crowds { Crowd, Point, Worker }
import ./helpers { checked_tick }

// The rooms run from west to east, and a corridor along `row` joins each to the next. All points
// here are as if it weren't upright.
pub data Layout {
  length: Int,
  room_width: Int = 6,
  height: Int = 7,
  row: Int = 3,
  rooms: Int = 2,
  is_upright: Bool = false,
}

pub fn Layout.width(self) -> Int { @rooms * (@room_width + @length) - @length }

// Rooms and corridors are numbered together from the west, so the corridors are the odd zones.
fn Layout.zone(self, x: Int) -> Int {
  period = @room_width + @length
  x / period * 2 + Int(x % period >= @room_width)
}

fn Layout.turned(self, at: Point) -> Point {
  if @is_upright { Point(at.y, at.x) } else { at }
}

pub fn Layout.empty_crowd(self) -> Crowd {
  size = @turned(Point(@width(), @height))
  var crowd = Crowd(size.x, size.y)
  for x in 0..@width() {
    for y in 0..@height {
      if @zone(x) % 2 == 1 and y != @row { crowd.add_wall(@turned(Point(x, y))) }
    }
  }

  crowd
}

pub data Trip { from: Point, to: Point, sent_at: Int = 0 }

fn Trip.direction(self) -> Int { (@to.x - @from.x).sign() }

// Ten workers at each end change places.
pub fn Layout.two_crowds(self) -> List<Trip> {
  var trips = List<Trip>()
  for x in 0..2 {
    for y in 1..=5 {
      (west, east) = (Point(x, y), Point(@width() - 1 - x, y))
      trips.extend([Trip { from: west, to: east }, Trip { from: east, to: west }])
    }
  }

  trips
}

// A run of workers who enter the first corridor from one end.
data Turn { direction: Int, contested_since: Int? = none }

pub type Traffic {
  pub crowd: Crowd,
  layout: Layout,
  trips: List<Trip>,
  // For each worker, the corridor whose first cell it has been past, until it comes out.
  deep_in: List<Int?>,
  // Those who were stepping aside into a corridor when they were sent, until they come out.
  sent_inside: Set<Size> = Set(),
  turn: Turn = Turn { direction: 0 },
  now: Int = 0,
  pub readonly arrivals: List<Int>,
  // Ticks on which workers going opposite ways were in one corridor.
  pub readonly meetings: Int = 0,
  pub readonly retreats: Int = 0,
  pub readonly stuck_reports: Int = 0,
  pub readonly turns: Int = 0,
  // The most ticks that one end went on entering, while someone at the other wanted to.
  pub readonly longest_turn: Int = 0,
}

pub fn Traffic.new(layout: Layout, take trips: List<Trip>) -> Traffic {
  var crowd = layout.empty_crowd()
  for trip in trips { _ = crowd.add(layout.turned(trip.from)) }
  count = trips.size
  Traffic {
    crowd,
    layout,
    trips,
    deep_in: List.filled(count, none),
    arrivals: List.filled(count, 0),
  }
}

// Returns whether everyone arrives by a tick.
pub fn Traffic.finishes_by(edit self, limit: Int) -> Bool {
  while @arrivals.has(0) and @now < limit { _ = @tick() }
  not @arrivals.has(0)
}

// Each worker that arrives is at once sent back.
pub fn Traffic.shuttle(edit self, ticks: Int) {
  for _ in 0..ticks {
    for id in @tick() {
      @trips[id] = Trip { from: @trips[id].to, to: @trips[id].from, sent_at: @now }
    }
  }
}

fn Traffic.columns(self) -> List<Int> {
  List.filled_by(@trips.size, id => @layout.turned(@crowd.position(Worker { id })).x)
}

// Returns who arrived.
fn Traffic.tick(edit self) -> List<Size> {
  for id, trip in @trips {
    if trip.sent_at != @now { continue }
    next = @layout.turned(@crowd.route(Worker { id })[1])
    if @layout.zone(next.x) % 2 == 1 { @sent_inside.add(id) }
    @crowd.send(Worker { id }, @layout.turned(trip.to))
  }

  before = @columns()
  events = checked_tick(edit @crowd)
  after = @columns()
  @count_faults(after)
  @count_turns(before, after)
  @now += 1

  var arrived = List<Size>()
  for event in events {
    match event {
      :arrived(worker) => arrived.push(worker.id)
      :stuck(_) => @stuck_reports += 1
      :started(_) | :finished(_) => panic("nobody has a job")
    }
  }

  for id in arrived { @arrivals[id] += 1 }
  arrived
}

fn Traffic.is_walking(self, id: Size) -> Bool { @crowd.goal(Worker { id }) is not none }

fn Traffic.count_faults(edit self, columns: [Int]) {
  var flows = Set<(Int, Int)>()
  for id, x in columns {
    (zone, direction) = (@layout.zone(x), @trips[id].direction())
    if zone % 2 == 0 {
      @retreats += Int(@deep_in[id] == zone + direction)
      @deep_in[id] = none
      _ = @sent_inside.swap_remove(id)
    } else if @is_walking(id) and not @sent_inside.has(id) {
      flows.add((zone, direction))
      if @layout.zone(x - direction) == zone { @deep_in[id] = zone }
    }
  }

  @meetings += Int(flows.any(((zone, direction)) => flows.has((zone, -direction))))
}

fn Traffic.count_turns(edit self, before: [Int], after: [Int]) {
  var wanted = Set<Int>(), entered = Set<Int>()
  for id, x in after {
    if not @is_walking(id) { continue }
    direction = @trips[id].direction()
    if @layout.zone(x) + direction == 1 { wanted.add(direction) }
    if @layout.zone(x) == 1 and @layout.zone(before[id]) != 1 { entered.add(direction) }
  }

  for direction in entered {
    if direction != @turn.direction {
      @turn = Turn { direction }
      @turns += 1
    }

    if not wanted.has(-direction) { continue }
    since = @turn.contested_since else @now
    @turn.contested_since = since
    @longest_turn = max(@longest_turn, @now - since + 1)
  }
}
