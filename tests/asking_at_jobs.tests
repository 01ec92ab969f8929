// Workers are asked off their cells while they, or those around them, have jobs.
import crowds { Length, Point, Worker }
import random
import ./job_helpers { Shift, beside, on }

const corner = Point(0, 0)

// Asks at the corner, and returns the tick in which the worker there leaves it.
fn leaves_corner_by(edit shift: Shift, limit: Int) -> Int? {
  worker = try shift.crowd.worker_at(corner)
  shift.crowd.ask_off(corner)
  while shift.now < limit {
    shift.play_to(shift.now + 1)
    if shift.crowd.position(worker) != corner { return shift.now }
  }

  none
}

test "a worker steps off before it starts a job on that cell, and then comes back to it" {
  var shift = Shift(3, 3, (_, _) => false)
  shift.crowd.options.searches_per_tick = each(1, 512)
  cook = shift.hire(corner, :work(on(0, 0, Length.of(each(0, 1, 50)))))
  expect leaves_corner_by(edit shift, 3) is not none and shift.log.is_empty()
  expect shift.sees_by(:started(cook), shift.now + 1)
}

test "a job with no end doesn't start while a request waits for the allowance" {
  var shift = Shift(3, 3, (_, _) => false)
  shift.crowd.options.searches_per_tick = 0
  _ = shift.hire(corner, :work(on(0, 0, none)))
  expect leaves_corner_by(edit shift, 20) is none
  shift.crowd.options.searches_per_tick = 512
  expect leaves_corner_by(edit shift, 23) == 21
}

test "a builder whose side is walled up does its job from another" {
  var shift = Shift(3, 3, (_, _) => false)
  builder = shift.hire(corner, :work(beside(1, 0, 10)))
  expect leaves_corner_by(edit shift, 3) == 1
  shift.crowd.add_wall(corner)
  expect shift.sees_by(:finished(builder), 12)
}

test "a worker steps off between one job and the next" {
  var shift = Shift(3, 3, (_, _) => false)
  cook = shift.hire_for_good(corner, [:work(on(0, 0, 20))])
  shift.play_to(5)
  expect leaves_corner_by(edit shift, 100) == 22
  shift.play_to(50)
  expect shift.ends(cook) == [21, 43]
}

test "a worker whose job has no end steps off when it's stopped" {
  var shift = Shift(3, 3, (_, _) => false)
  guard = shift.hire(corner, :work(on(0, 0, none)))
  shift.play_to(1)
  expect leaves_corner_by(edit shift, 200) is none
  shift.crowd.stop(guard)
  shift.play_to(201)
  expect shift.crowd.position(guard) != corner
}

test "a worker that's walled in still digs itself out" {
  var shift = Shift(3, 1, (x, _) => x == 1)
  miner = shift.crowd.add(corner)
  expect leaves_corner_by(edit shift, each(0..10)) is none
  shift.crowd.assign(miner, beside(1, 0, 10))
  expect shift.sees_by(:finished(miner), shift.now + 11)
  shift.crowd.remove_wall(Point(1, 0))
  shift.play_to(shift.now + 1)
  expect shift.crowd.position(miner) != corner
}

test "jobs that overlap don't keep a worker hemmed in, and they go on afterwards" {
  var shift = Shift(8, 1, (_, _) => false)
  first = shift.crowd.add(corner)
  if each(false, true) {
    shift.crowd.assign(first, on(0, 0, 3))
    shift.rounds[first] = [:work(on(0, 0, 3))]
  }

  crew = [1, 2, 3].map(x => {
    shift.play_to(7 * x)
    shift.hire_for_good(Point(x, 0), [:work(on(x, 0, 30))])
  })

  asked_at = each(22..53)
  shift.play_to(asked_at)
  expect leaves_corner_by(edit shift, asked_at + 40) is not none
  left_at = shift.now
  shift.play_to(left_at + 60)
  expect crew.all(worker => shift.ends(worker).any(tick => tick > left_at))
}

test "short jobs go on while a worker is hemmed in by a long one" {
  var shift = Shift(8, 1, (_, _) => false)
  _ = shift.hire(Point(2, 0), :work(on(2, 0, Length.of(each(0, 500)))))
  crew = [0, 1].map(x => shift.hire_for_good(Point(x, 0), [:work(on(x, 0, 9))]))
  shift.play_to(1)
  expect leaves_corner_by(edit shift, 200) is none
  expect crew.all(worker => shift.ends(worker).size == 20)
}

// A house of 5 by 5 with a door.
fn house_walls() -> List<Point> {
  List
    .filled_by(25, k => Point(4 + k % 5, 4 + k / 5))
    .filter(at => (at.x is 4 | 8 or at.y is 4 | 8) and at != Point(6, 8))
}

test "ten builders finish a house, though they stand in its gaps" (seed: u32) {
  var shift = Shift(13, 13, (_, _) => false), rng = random.new(seed), plan = house_walls()
  rng.shuffle(edit plan)
  for x in 0..10 { _ = shift.crowd.add(Point(x, rng.below(13))) }
  var in_hand = Map<Worker, Point>(), ready = List<Point>()
  while house_walls().any(at => shift.crowd.is_floor(at)) {
    expect shift.now < 100
    for builder in copy shift.crowd.workers() {
      if shift.crowd.job(builder) is not none { continue }
      if in_hand.swap_remove(builder) is some(wall) { ready.push(wall) }
      wall = plan.pop() else continue
      shift.crowd.assign(builder, beside(wall.x, wall.y, 10))
      in_hand[builder] = wall
    }

    for at in ready {
      shift.crowd.add_wall(at) catch :occupied(_) { shift.crowd.ask_off(at) }
    }

    shift.play_to(shift.now + 1)
  }
}

test "on a map of one cell, a worker that's asked off still arrives, works and is reported" {
  var shift = Shift(1, 1, (_, _) => false)
  shift.crowd.options.stuck_after = 3
  worker = shift.crowd.add(Point(0, 0))
  shift.crowd.ask_off(Point(0, 0))
  shift.give(worker, :walk(Point(0, 0)))
  shift.play_to(1)
  shift.give(worker, :work(on(0, 0, 2)))
  shift.play_to(10)
  shift.give(worker, :work(beside(0, 0, 2)))
  shift.play_to(30)
  expect shift.ticks_of(:arrived(worker)) == [1] and shift.ticks_of(:stuck(worker)) == [13]
  expect shift.ticks_of(:started(worker)) == [2] and shift.ticks_of(:finished(worker)) == [4]
}
