import crowds { Crowd, Job, Length, Options, Point, Target, Worker }
import random
import ./asking_helpers { Askings, exits, has_room, is_worked }
import ./helpers { checked_tick, positions }
import ./job_helpers { checked_job_tick }
import ./stuck_helpers { Referee }

fn random_point(crowd: Crowd, edit rng: random.Rng) -> Point {
  Point(rng.below(crowd.width), rng.below(crowd.height))
}

// The map is small, and anything from empty to full of walls and workers.
fn random_crowd(edit rng: random.Rng, options: Options) -> Crowd {
  var crowd = Crowd(1 + rng.below(12), 1 + rng.below(6), options)
  area = crowd.width * crowd.height
  for _ in 0..rng.below(1 + area / 2) { crowd.add_wall(random_point(crowd, edit rng)) }
  for _ in 0..=rng.below(area) {
    point = random_point(crowd, edit rng)
    if crowd.is_floor(point) and crowd.worker_at(point) is none { _ = crowd.add(point) }
  }

  crowd
}

fn random_call(edit crowd: Crowd, edit rng: random.Rng) {
  (point, goal) = (random_point(crowd, edit rng), random_point(crowd, edit rng))
  if crowd.worker_at(point) is some(worker) {
    match rng.below(8) {
      0 => crowd.remove(worker)
      1 => crowd.stop(worker)
      else => if crowd.is_floor(goal) { crowd.send(worker, goal) }
    }
  } else if not crowd.is_floor(point) {
    if rng.chance(0.3) { crowd.remove_wall(point) }
  } else if rng.chance(0.2) {
    crowd.add_wall(point)
  } else if rng.chance(0.2) {
    _ = crowd.add(point)
  }
}

test "whatever is called, moves are safe, and so are the routes that are left" (seed: u32) {
  var rng = random.new(seed), crowd = random_crowd(edit rng, Options {})
  for _ in 0..60 {
    for _ in 0..4 { random_call(edit crowd, edit rng) }
    crowd.options = Options { searches_per_tick: rng.below(40), cells_per_tick: rng.below(200) }
    _ = checked_tick(edit crowd)
  }

  crowd.options.searches_per_tick = 0
  routes = crowd.workers().map(worker => crowd.route(worker))
  for tick in 1..40 {
    _ = checked_tick(edit crowd)
    expect positions(crowd) == routes.map(cells => cells[min(tick, 31)])
  }
}

test "the same calls give the same moves" (seed: u32) {
  play = List.filled_by(2, _ => {
    var rng = random.new(seed), crowd = random_crowd(edit rng, Options { searches_per_tick: 30 })
    List.filled_by(20, _ => {
      random_call(edit crowd, edit rng)
      (crowd.tick(), positions(crowd))
    })
  })

  expect play[0] == play[1]
}

fn random_job(edit crowd: Crowd, edit rng: random.Rng) {
  worker = rng.choice(crowd.workers()) else return
  point = if rng.chance(0.2) {
    crowd.route(worker)[rng.below(3)]
  } else {
    random_point(crowd, edit rng)
  }

  target: Target = if crowd.is_floor(point) and rng.chance(0.5) {
    :on(point)
  } else {
    :beside(point)
  }

  crowd.assign(worker, Job { target, ticks: Length.of(rng.below(12)) })
}

// Returns each tick's events and positions.
fn play_with_jobs(seed: u32) -> List<(List<crowds.Event>, List<Point>)> {
  var rng = random.new(seed), crowd = random_crowd(edit rng, Options {})
  List.filled_by(80, _ => {
    random_call(edit crowd, edit rng)
    if rng.chance(0.5) { random_job(edit crowd, edit rng) }
    crowd.options = Options {
      stuck_after: 1 + rng.below(5),
      searches_per_tick: rng.below(1 << rng.below(7)),
      cells_per_tick: rng.below(200),
    }

    routes = crowd.workers().map(worker => crowd.route(worker))
    events = checked_job_tick(edit crowd)
    for index, worker in crowd.workers() {
      expect crowd.options.searches_per_tick > 0 or crowd.route(worker)[..31] == routes[index][1..]
    }

    (events, positions(crowd))
  })
}

test "whatever is called, jobs hold their workers, end on time and can be replayed" (seed: u32) {
  expect play_with_jobs(seed) == play_with_jobs(seed)
}

// Whether a worker had free floor next to it all through a tick. One that's going somewhere may
// have to keep to the signals at a corridor.
fn had_free_floor(before: Crowd, after: Crowd, at: Point) -> Bool {
  worker = before.worker_at(at) else panic("it was asked there")
  is_idle = before.goal(worker) is none and before.job(worker) is none
  not is_worked(before, at) and exits(before, at).any(next => {
    before.worker_at(next) is none
      and after.worker_at(next) is none
      and (is_idle or (exits(before, at).size == 2) == (exits(before, next).size == 2))
  })
}

fn expect_prompt_steps(seed: u32) {
  var rng = random.new(seed), crowd = random_crowd(edit rng, Options {}), askings = Askings()
  for _ in 0..60 {
    for _ in 0..2 { random_call(edit crowd, edit rng) }
    if rng.chance(0.3) { random_job(edit crowd, edit rng) }
    for _ in 0..2 { askings.ask(edit crowd, random_point(crowd, edit rng)) }
    before = crowd
    _ = checked_job_tick(edit crowd)
    askings.count_tick(crowd)
    if crowd.last_work.searches == crowd.options.searches_per_tick { continue }
    expect not askings.waiting_for(3).any(at => had_free_floor(before, crowd, at))
  }
}

test "whatever is called, a worker with free floor next to it steps off in 3 ticks" (seed: u32) {
  set_time_limit(120s)
  expect_prompt_steps(seed)
}

test "a worker that's following another off its cell isn't stopped for a third who's asked" {
  expect_prompt_steps(371)
}

test "a worker steps off after a tick whose whole allowance went on someone else" {
  expect_prompt_steps(4032)
}

test "whatever is called or allowed, nobody who has room is left on its cell" (seed: u32) {
  set_time_limit(120s)
  var rng = random.new(seed), crowd = random_crowd(edit rng, Options {}), askings = Askings()
  for _ in 0..60 {
    for _ in 0..2 { random_call(edit crowd, edit rng) }
    if rng.chance(0.3) { random_job(edit crowd, edit rng) }
    askings.ask(edit crowd, random_point(crowd, edit rng))
    crowd.options = Options {
      searches_per_tick: rng.below(1 << rng.below(7)),
      cells_per_tick: rng.below(200),
    }

    _ = checked_job_tick(edit crowd)
    askings.count_tick(crowd)
  }

  // Each earlier waiter that can't arrive takes 12 tries to lose its rank.
  var ticks_left = 100 * crowd.workers().size
  crowd.options = Options {}
  while askings.waiting_for(0).any(at => has_room(crowd, at)) {
    expect ticks_left > 0
    ticks_left -= 1
    _ = checked_job_tick(edit crowd)
    askings.count_tick(crowd)
  }
}

test "asking where nobody stands changes no move, event or work" (seed: u32) {
  play = [false, true].map(asks => {
    var rng = random.new(seed), crowd = random_crowd(edit rng, Options { searches_per_tick: 30 })
    List.filled_by(20, _ => {
      random_call(edit crowd, edit rng)
      point = random_point(crowd, edit rng)
      if asks and crowd.worker_at(point) is none { crowd.ask_off(point) }
      (crowd.tick(), positions(crowd), crowd.last_work)
    })
  })

  expect play[0] == play[1]
}

test "reports come exactly when a worker's best distance has stood for that long" (seed: u32) {
  var rng = random.new(seed)
  stuck_after = 1 + rng.below(6)
  var game = Referee(random_crowd(edit rng, Options { stuck_after, searches_per_tick: 30 }))
  for worker in copy game.crowd.workers() {
    goal = random_point(game.crowd, edit rng)
    if game.crowd.is_floor(goal) { game.send(worker, goal) }
  }

  for _ in 0..30 { _ = game.tick() }
}

test "so they do when workers are driven far back, and measuring lags behind" (seed: u32) {
  var rng = random.new(seed)
  width = 50 + rng.below(40)
  var game = Referee(Crowd(width, 3, Options { stuck_after: 1 + rng.below(60) }))
  for x in 0..width - 4 {
    for y in [0, 2] { game.crowd.add_wall(Point(x, y)) }
  }

  game.send(game.crowd.add(Point(5, 1)), Point(width - 1, 1))
  for x in 6..7 + rng.below(3) {
    game.send(game.crowd.add(Point(x, 1)), Point(rng.below(5), 1))
  }

  most = 1 << rng.below(10)
  for _ in 0..2 * width + 20 {
    _ = game.tick()
    game.crowd.options.cells_per_tick = rng.below(most)
  }
}
