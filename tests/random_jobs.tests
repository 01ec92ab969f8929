// Drawn crews go round their jobs and trips, mostly where they're in each other's way.
import crowds { Options, Point }
import random
import ./asking_helpers { Askings, exits }
import ./job_helpers { Order, Shift, beside, on }

type Layout = corridor | wide_corridor | two_corridors | dead_end | alcove | fork | back_room

// A room of 5 by 5 leads east by a passage of some length, to another or to a dead end.
fn Layout.has_floor(self, x: Int, y: Int, length: Int) -> Bool {
  (is_beyond, is_halfway) = (x >= 5 + length, x == 5 + length / 2)
  x < 5 or (y == 2 and not is_beyond) or match self {
    :corridor => is_beyond
    :wide_corridor => is_beyond or y == 1
    :two_corridors => is_beyond or y == 0
    :dead_end => false
    :alcove => is_halfway and y == 1
    :fork => is_halfway
    :back_room => y == 3 and x >= 3 + length and not is_beyond
  }
}

const longest_job = 30

fn random_order(at: Point, edit rng: random.Rng) -> Order {
  ticks = 1 + rng.below(if rng.chance(0.5) { 8 } else { longest_job })
  match rng.below(3) {
    0 => :walk(at)
    1 => :work(on(at.x, at.y, ticks))
    else => :work(beside(at.x + 1, at.y, ticks))
  }
}

fn random_shift(layout: Layout, length: Int, seed: Int) -> Shift {
  var shift = Shift(11 + length, 5, (x, y) => not layout.has_floor(x, y, length))
  var rng = random.new(seed)
  floor = List
    .filled_by(5 * (10 + length), k => Point(k / 5, k % 5))
    .filter(at => shift.crowd.is_floor(at))
  narrows = floor.filter(at => 4 <= at.x <= 5 + length)
  choices = [floor, narrows, rng.sample(narrows, 3)]
  for start in rng.sample(floor, 2 + rng.below(5)) {
    _ = shift.hire_for_good(start, List.filled_by(1 + rng.below(3), _ => {
      cells = choices[rng.below(3)]
      random_order(cells[rng.below(cells.size)], edit rng)
    }))
  }

  shift
}

// This is the limit for trips to a dead end, with time for a job in each worker's turn.
fn longest_wait(workers: Int, length: Int) -> Int {
  (workers + 2) * (4 * length + 62 + longest_job)
}

fn expect_all_served(layout: Layout, length: Int, seed: Int, options: Options = Options {}) {
  var shift = random_shift(layout, length, seed)
  shift.crowd.options = options
  crew = copy shift.crowd.workers()
  limit = longest_wait(crew.size, length)
  while shift.now < 300 or crew.any(worker => (shift.ends(worker).last() else 0) < 200) {
    shift.play_to(shift.now + 50)
    expect crew.all(worker => shift.longest_gap(worker) <= limit)
  }
}

// This goes beyond what a route can see to the end of.
type Length = Int where 1 <= it <= 45

test "jobs that end keep nobody waiting for good" (layout: Layout, length: Length, seed: u32) {
  set_time_limit(120s)
  expect_all_served(layout, length, seed)
}

test "nor do they on a small allowance" (layout: Layout, length: Length, seed: u32) {
  set_time_limit(120s)
  expect_all_served(layout, length, seed, Options { searches_per_tick: 16, cells_per_tick: 20 })
}

test "a worker that has made way doesn't use its rank to come back too soon" {
  expect_all_served(:two_corridors, 18, 7)
}

test "workers who are asked off all step off, and still get their turns" (
  layout: Layout,
  length: Length,
  seed: u32,
) {
  set_time_limit(120s)
  var shift = random_shift(layout, length, seed), rng = random.new(seed), askings = Askings()
  if rng.chance(0.5) {
    shift.crowd.options = Options { searches_per_tick: 16, cells_per_tick: 20 }
  }

  crew = copy shift.crowd.workers()
  limit = longest_wait(crew.size, length)
  while shift.now < 300 or crew.any(worker => (shift.ends(worker).last() else 0) < 200) {
    for worker in crew {
      if rng.chance(0.1) { askings.ask(edit shift.crowd, shift.crowd.position(worker)) }
    }

    shift.play_to(shift.now + 1)
    askings.count_tick(shift.crowd)
    expect askings.waiting_for(4 * longest_job).is_empty()
    expect crew.all(worker => shift.longest_gap(worker) <= limit)
  }
}

// Workers repeat very short jobs around a point, each from a tick of its own. The last is sent in.
fn expect_way_in(seed: Int) {
  var rng = random.new(seed), shift = Shift(9, 9, (_, _) => false)
  (center, ticks) = (Point(rng.below(3) / 2, rng.below(3) / 2), 1 + rng.below(3) / 2)
  for at in exits(shift.crowd, center) {
    job = if rng.chance(0.5) { on(at.x, at.y, ticks) } else { beside(center.x, center.y, ticks) }
    _ = shift.hire_for_good(at, [:work(job)])
    shift.play_to(shift.now + rng.below(3))
  }

  _ = shift.hire_for_good(Point(3 + rng.below(6), rng.below(9)), [
    random_order(center, edit rng),
    :walk(Point(8, 8)),
  ])

  shift.play_to(400)
  expect shift.crowd.workers().all(worker => shift.longest_gap(worker) <= 100)
}

test "very short jobs on every side of a place keep nobody out, in step or not" (seed: u32) {
  set_time_limit(120s)
  expect_way_in(seed)
}
