import crowds { Crowd, Event, Options, Point, Worker }
import random
import ./helpers { checked_tick, room_with_dead_end, scene }
import ./stuck_helpers { Referee }

const first = Worker { id: 0 }
const second = Worker { id: 1 }

// Returns each event with its tick, counting from 1.
fn events_in(edit crowd: Crowd, ticks: Int) -> List<(Int, Event)> {
  var events = List<(Int, Event)>()
  for tick in 1..=ticks {
    for event in checked_tick(edit crowd) { events.push((tick, event)) }
  }

  events
}

test "a walled-in worker is reported once, on the chosen tick, and goes on when it's let out" {
  stuck_after = each(1, 7)
  var crowd = scene("A#.a", Options { stuck_after })
  expect events_in(edit crowd, 20) == [(stuck_after, :stuck(first))]
  expect crowd.is_stuck(first) and crowd.last_work.searches == 0 and crowd.last_work.cells == 0
  crowd.remove_wall(Point(1, 0))
  expect events_in(edit crowd, 1).is_empty() and not crowd.is_stuck(first)
  expect events_in(edit crowd, 20) == [(2, :arrived(first))]
}

test "neither a walking worker nor an idle one is stuck" {
  var crowd = scene("*A{".".repeat(199)}a", Options { stuck_after: 1 })
  expect events_in(edit crowd, 220) == [(200, :arrived(Worker { id: 1 }))]
}

test "a worker that gets no allowance is reported too" {
  var crowd = scene("A..a", Options { stuck_after: 5, searches_per_tick: 0 })
  expect events_in(edit crowd, 20) == [(5, :stuck(first))]
}

test "repeating an order doesn't put off the report, and a new goal starts the count again" {
  var crowd = scene("A#.a", Options { stuck_after: 5 })
  _ = events_in(edit crowd, 3)
  (goal, ticks) = each((Point(3, 0), 2), (Point(2, 0), 5))
  crowd.send(first, goal)
  expect events_in(edit crowd, 20) == [(ticks, :stuck(first))]
}

test "a lower `stuck_after` applies at once, and a higher one doesn't take a report back" {
  var crowd = scene("A#a")
  expect events_in(edit crowd, 20).is_empty()
  crowd.options.stuck_after = 5
  expect events_in(edit crowd, 10) == [(1, :stuck(first))]
  crowd.options.stuck_after = 1000
  expect events_in(edit crowd, 1070).is_empty() and crowd.is_stuck(first)
}

// The first worker drives the second out of the east end of a corridor, far beyond the distances
// that were measured for it.
fn driven_back(width: crowds.Side, options: Options) -> Crowd {
  var crowd = Crowd(width, 3, options)
  for x in 3..width - 3 {
    for y in [0, 2] { crowd.add_wall(Point(x, y)) }
  }

  crowd.send(crowd.add(Point(60, 1)), Point(width - 1, 1))
  crowd.send(crowd.add(Point(61, 1)), Point(55, 1))
  crowd
}

test "a worker that's driven back stays stuck until it's nearer than it began" {
  var crowd = driven_back(126, Options {})
  expect events_in(edit crowd, 126).has((100, :stuck(second)))
  expect crowd.position(second) == Point(61, 1) and crowd.is_stuck(second)
  _ = checked_tick(edit crowd)
  expect crowd.position(second) == Point(60, 1) and not crowd.is_stuck(second)
}

test "lost ground counts in full, however long it goes unmeasured" {
  (width, starved_until) = each((100, 0), (170, 0), (126, 50), (170, 150), (300, 280))
  stuck_after = each(1, 70)
  var crowd = driven_back(width, Options { stuck_after }), nearest = 6, waited = 0
  for tick in 1..1000 {
    events = checked_tick(edit crowd)
    if crowd.goal(second) is none { break }
    crowd.options.cells_per_tick = if tick < starved_until { 0 } else { 200_000 }
    at = crowd.position(second)
    distance = (at.x - 55).abs() + (at.y - 1).abs()
    waited = if distance < nearest { 0 } else { waited + 1 }
    nearest = min(nearest, distance)
    expect events.has(:stuck(second)) == (waited == stuck_after)
    expect crowd.is_stuck(second) == (waited >= stuck_after)
  }

  expect crowd.goal(second) is none
}

test "steps that are taken before a new goal is measured count once it is" {
  var crowd = scene("..........A{".".repeat(40)}a", Options { stuck_after: 3 })
  _ = checked_tick(edit crowd)
  crowd.send(first, Point(0, 0))
  crowd.options = Options { stuck_after: 3, searches_per_tick: 0, cells_per_tick: 0 }
  expect events_in(edit crowd, 10) == [(3, :stuck(first))]
  crowd.options = Options { stuck_after: 3 }
  expect events_in(edit crowd, 10).is_empty()
  expect crowd.position(first) == Point(11, 0) and crowd.is_stuck(first)
  expect events_in(edit crowd, 1).is_empty() and not crowd.is_stuck(first)
}

test "a worker that walks the long way round a new wall isn't stuck" {
  var crowd = scene("A.a{".".repeat(20)}\n.{"#".repeat(21)}.\n{".".repeat(23)}")
  crowd.options = Options { stuck_after: 2, searches_per_tick: 0 }
  _ = checked_tick(edit crowd)
  crowd.add_wall(Point(1, 0))
  crowd.options = Options { stuck_after: 2 }
  expect events_in(edit crowd, 50) == [(46, :arrived(first))]
}

test "a worker isn't stuck once a new door lets it step nearer than ever" {
  var crowd = scene("..A{".".repeat(17)}a\n.{"#".repeat(20)}\n{".".repeat(21)}")
  _ = checked_tick(edit crowd)
  crowd.send(first, Point(20, 2))
  crowd.options = Options { stuck_after: 3, searches_per_tick: 0 }
  expect events_in(edit crowd, 5) == [(3, :stuck(first))]
  crowd.remove_wall(Point(8, 1))
  expect crowd.position(first) == Point(8, 0) and crowd.is_stuck(first)
  crowd.options = Options { stuck_after: 3 }
  expect events_in(edit crowd, 1).is_empty()
  expect crowd.position(first) == Point(8, 1) and not crowd.is_stuck(first)
}

test "a worker that's led to and fro by two doors is making headway each time" {
  var crowd = scene("{".".repeat(10)}A{".".repeat(10)}\n{"#".repeat(20)}.\n{".".repeat(21)}")
  crowd.options = Options { stuck_after: 20 }
  crowd.send(first, Point(10, 2))
  var open = Point(20, 1), shut = Point(0, 1)
  for _ in 0..20 {
    expect events_in(edit crowd, 8).is_empty()
    swap(edit open, edit shut)
    crowd.remove_wall(open)
    crowd.add_wall(shut)
  }
}

// The distance to the east end of row 2, where row 1 is a wall with doors in some columns.
fn way_through(doors: [Int], at: Point, width: Int) -> Int {
  if at.y > 0 { return width - 1 - at.x + 2 - at.y }
  doors.map(x => (at.x - x).abs() + 2 + width - 1 - x).min() else panic("one door stays open")
}

// Doors open and shut near a worker. It often has no searches, and then follows its old route,
// which loses it ground. Its reports have to follow the rule in NOTES.md, on every tick.
fn expect_reports_by_measured_distances(width: crowds.Side, seed: Int) {
  var rng = random.new(seed), crowd = Crowd(width, 3, Options { stuck_after: 1 + rng.below(4) })
  for x in 1..width { crowd.add_wall(Point(x, 1)) }
  crowd.send(crowd.add(Point(width - 28, 0)), Point(width - 1, 0))
  _ = checked_tick(edit crowd)
  crowd.send(first, Point(width - 1, 2))
  crowd.options.searches_per_tick = 0

  var doors: List<Int> = [0], measured: List<Int> = [0]
  var shortest = Int.max_value(), lost = 0, waited = 0
  for _ in 0..60 {
    from = crowd.position(first)
    if rng.chance(0.3) {
      toggle_door(edit crowd, edit doors, from.x + rng.below(13) - 4)
    }

    if rng.chance(0.3) { crowd.options.searches_per_tick = 512 * rng.below(2) }
    events = checked_tick(edit crowd)
    if crowd.goal(first) is none { return }
    if crowd.last_work.cells > 0 { measured = doors }

    before = way_through(measured, from, width)
    after = way_through(measured, crowd.position(first), width)
    shortest = min(shortest, before)
    if after < shortest { expect not crowd.is_stuck(first) }

    lost = min(lost, before - shortest) + after - before
    waited = if lost < 0 { 0 } else { waited + 1 }
    (lost, shortest) = (max(lost, 0), min(shortest, after))
    expect crowd.is_stuck(first) == (waited >= crowd.options.stuck_after)
    expect events.has(:stuck(first)) == (waited == crowd.options.stuck_after)
  }
}

// Shuts the door that was opened last, or else opens one in a column.
fn toggle_door(edit crowd: Crowd, edit doors: List<Int>, column: Int) {
  if doors is [_, open] {
    if crowd.worker_at(Point(open, 1)) is not none { return }
    crowd.add_wall(Point(open, 1))
    doors.truncate(1)
  } else if 0 < column < crowd.width {
    crowd.remove_wall(Point(column, 1))
    doors.push(column)
  }
}

test "stuck reports go by the measured distances, as doors open and shut" (extra: u8, seed: u32) {
  expect_reports_by_measured_distances(30 + Int(extra), seed)
}

test "so they do when a door saves tens of thousands of steps" {
  set_time_limit(120s)
  expect_reports_by_measured_distances(each(8210, 20_000), each(0..6))
}

test "a worker that's sent on as it walks out of a dead end for another isn't stuck" {
  var crowd = room_with_dead_end(5, 160)
  crew = [150, 152, 138].map(x => crowd.add(Point(x, 2)))
  crowd.send(crew[1], Point(135, 2))
  crowd.send(crew[2], Point(146, 2))
  _ = checked_tick(edit crowd)
  crowd.send(crew[0], Point(143, 2))
  _ = events_in(edit crowd, 8)
  crowd.send(crew[1], Point(13, 2))
  events = events_in(edit crowd, 151).map(((_, event)) => event)
  expect events.has(:arrived(crew[1])) and not events.has(:stuck(crew[1]))
}

test "three workers who keep wanting the end of a dead end are reported just when it's due" {
  var game = Referee(room_with_dead_end(5, 6, Options { stuck_after: 1 }))
  (face, homes) = (Point(10, 2), [Point(8, 2), Point(8, 2), Point(0, 0)])
  game.send(game.crowd.add(face), homes[0])
  for at in [Point(9, 2), Point(0, 0)] { game.send(game.crowd.add(at), face) }
  for _ in 0..1500 {
    for event in game.tick() {
      :arrived(worker) = event else continue
      game.send(worker, if game.crowd.position(worker) == face { homes[worker.id] } else { face })
    }
  }
}

// Workers share a few goals, and get new ones as they arrive or on the way, and are asked off.
test "so are any workers, whenever they're sent and whoever shares their goals" (seed: u32) {
  set_time_limit(120s)
  var rng = random.new(seed)
  depth = 1 + rng.below(if rng.chance(0.5) { 10 } else { 80 })
  var game = Referee(room_with_dead_end(5, depth, Options { stuck_after: 1 + rng.below(3) }))
  floor = List.filled_by(5 + depth, x => Point(x, 2)) + [Point(0, 0)]
  goals = rng.sample(floor, 2) + [Point(4 + depth, 2)]
  crew = rng.sample(floor, 2 + rng.below(4)).map(at => game.crowd.add(at))
  for _ in 0..120 {
    for worker in crew {
      if game.crowd.goal(worker) is none or rng.chance(0.03) {
        game.send(worker, goals[rng.below(3)])
      }

      if rng.chance(0.01) { game.crowd.ask_off(game.crowd.position(worker)) }
    }

    _ = game.tick()
  }
}
