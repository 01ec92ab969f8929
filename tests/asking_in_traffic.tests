// Workers are asked off their cells while others are going by.
import crowds { Point, Worker }
import random
import ./asking_helpers { Askings, exits }
import ./helpers { checked_tick, positions, scene, ticks_to_finish }
import ./job_helpers { Shift, on }
import ./traffic_helpers { Layout, Traffic }

type Length = Int where 5 <= it <= 40

test "crowds keep their turns at a corridor, whoever is asked" (length: Length, seed: u32) {
  set_time_limit(120s)
  layout = Layout { length }
  var traffic = Traffic(layout, layout.two_crowds()), rng = random.new(seed), now = 1
  while not traffic.finishes_by(now) {
    now += 1
    expect now <= 5 * (length + 31)
    for worker in rng.sample(traffic.crowd.workers(), 3) {
      if traffic.crowd.goal(worker) is none { continue }
      traffic.crowd.ask_off(traffic.crowd.position(worker))
    }
  }

  expect traffic.meetings == 0 and traffic.retreats == 0 and traffic.longest_turn <= 31
}

test "a worker at a closed corridor has others make way in the room" {
  var crowd = scene("""
    ..*##########..
    ..*.a........A.
    ..*##########..
    """)

  waiter = Worker { id: 1 }
  _ = crowd.add(Point(1, 1))
  for _ in 0..2 { _ = checked_tick(edit crowd) }
  crowd.send(waiter, Point(14, 0))
  crowd.ask_off(Point(2, 1))
  _ = checked_tick(edit crowd)
  expect crowd.position(waiter) != Point(2, 1) and crowd.position(waiter).x <= 2
  expect ticks_to_finish(edit crowd, 100) is not none
}

test "a worker steps back out of a dead end that's full" {
  var crowd = scene("""
    ...######
    ...******
    ...######
    """)

  walker = Worker { id: 0 }
  crowd.send(walker, Point(8, 1))
  crowd.ask_off(Point(3, 1))
  _ = checked_tick(edit crowd)
  expect crowd.position(walker) == Point(2, 1) and crowd.goal(walker) == Point(8, 1)
}

test "a worker gets out of an alcove though a stream has no gaps" {
  var shift = Shift(60, 2, (x, y) => y == 1 and x != 5)
  idler = shift.crowd.add(Point(5, 1))
  var has_left = false

  // The five who are still to pass when it's asked have been held up before, so they may go first.
  for tick in 1..=18 {
    if tick == 11 { shift.crowd.ask_off(Point(5, 1)) }
    if shift.crowd.worker_at(Point(0, 0)) is none {
      _ = shift.hire(Point(0, 0), :walk(Point(55 - tick, 0)))
    }

    shift.play_to(tick)
    has_left = has_left or shift.crowd.position(idler) != Point(5, 1)
  }

  expect has_left and ticks_to_finish(edit shift.crowd, 100) is not none
}

test "a worker with an earlier wait isn't moved for a request, until it loses its rank" {
  var crowd = scene("*..")
  crowd.options.searches_per_tick = 2  // This is too few for the walker to move anyone.
  (idler, walker) = (Worker { id: 0 }, crowd.add(Point(1, 0)))
  crowd.send(walker, Point(0, 0))
  is_earlier = each(false, true)
  if is_earlier { _ = checked_tick(edit crowd) }
  crowd.ask_off(Point(0, 0))
  var ticks = 0
  while crowd.position(idler) == Point(0, 0) and ticks < 50 {
    _ = checked_tick(edit crowd)
    ticks += 1
  }

  expect (ticks > 3) == is_earlier and ticks < 50
}

fn points(pairs: [(Int, Int)]) -> List<Point> { pairs.map(((x, y)) => Point(x, y)) }

// The walker's one step turns a full ring of four, and the worker who's asked is next to that.
fn expect_both_done(starts: [Point], walls: [Point], keeps_asking: Bool) {
  var shift = Shift(12, 12, (x, y) => walls.has(Point(x, y))), askings = Askings()
  for at in starts { _ = shift.crowd.add(at) }
  walker = shift.crowd.worker_at(Point(1, 0)) else panic("it's one of the starts")
  shift.crowd.send(walker, Point(0, 0))
  askings.ask(edit shift.crowd, Point(0, 2))
  for tick in 1..=40 {
    shift.play_to(tick)
    askings.count_tick(shift.crowd)
    for at in askings.waiting_for(0) {
      if keeps_asking { askings.ask(edit shift.crowd, at) }
    }
  }

  expect askings.waiting_for(0).is_empty() and shift.log.keys() == [:arrived(walker)]
}

const corner_crowd = points([(0, 0), (1, 0), (0, 1), (1, 1), (0, 2), (1, 2), (0, 3), (2, 1)])

test "a request and a walker in a crowded corner don't freeze each other" {
  var starts = corner_crowd, rng = random.new(each(0..100))
  expect_both_done(starts, [], keeps_asking: false)
  rng.shuffle(edit starts)
  expect_both_done(starts, [], keeps_asking: each(false, true))
}

test "nor do they when the only way off is through the walker" {
  expect_both_done(corner_crowd[..5], corner_crowd[5..each(7, 8)], keeps_asking: each(false, true))
}

// Fills the corner of an open map with workers, and a few walls that shut nobody in.
fn packed_corner(edit rng: random.Rng) -> Shift {
  var shift = Shift(12, 12, (_, _) => false), cells = List<Point>()
  for y in 0..3 + rng.below(2) {
    for x in 0..2 + rng.below(2) { cells.push(Point(x, y)) }
  }

  rng.shuffle(edit cells)
  for at in cells {
    if at.x > 1 and at.y > 0 and rng.chance(0.3) {
      shift.crowd.add_wall(at)
    } else {
      _ = shift.crowd.add(at)
    }
  }

  shift
}

test "whoever is asked in a packed crowd leaves, and whoever has orders is done" (seed: u32) {
  set_time_limit(120s)
  var rng = random.new(seed)
  packed = packed_corner(edit rng)
  (crew, cells) = (packed.crowd.workers(), positions(packed.crowd))
  for asked in cells {
    var shift = copy packed, askings = Askings()
    walkers = rng.sample(crew, 1 + rng.below(2))
    for walker in walkers {
      to = rng.choice(exits(packed.crowd, cells[walker.id])) else panic("nobody is shut in")
      shift.give(walker, if rng.chance(0.7) { :walk(to) } else { :work(on(to.x, to.y, 3)) })
    }

    askings.ask(edit shift.crowd, asked)
    while not askings.waiting_for(0).is_empty() or walkers.any(one => shift.ends(one).is_empty()) {
      expect shift.now < 40
      shift.play_to(shift.now + 1)
      askings.count_tick(shift.crowd)
    }
  }
}
