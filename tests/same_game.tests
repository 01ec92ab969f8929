// Plays one game on the package and on its plain version, and expects the same of both: every
// event, every booked route and the work of every tick.
import crowds { Crowd, Options, Point, Worker }
import random
import ./helpers { checked_tick }
import ./plain/crowd as plain

type Terrain = open | rubble | rooms | corridors | winding

fn Terrain.has_wall(self, x: Int, y: Int, width: Int, edit rng: random.Rng) -> Bool {
  match self {
    :open => false
    :rubble => rng.chance(0.3)
    :rooms => (x % 9 == 0 and y % 9 != 4) or (y % 9 == 0 and x % 9 != 4)
    :corridors => (x % 13 >= 6 or y % 13 >= 6) and x % 13 != 2 and y % 13 != 2
    // Cells on either side of a wall are hundreds of steps apart.
    :winding => y % 3 == 2 and x != y / 3 % 2 * (width - 1)
  }
}

type Twins { fast: Crowd, slow: plain.Crowd, rng: random.Rng, built: List<Point> = [] }

fn Twins.new(terrain: Terrain, width: crowds.Side, height: crowds.Side, seed: Int) -> Twins {
  var twins = Twins {
    fast: Crowd(width, height),
    slow: plain.Crowd(width, height),
    rng: random.new(seed),
  }

  for y in 0..height {
    for x in 0..width {
      if terrain.has_wall(x, y, width, edit twins.rng) { twins.toggle_wall(Point(x, y)) }
    }
  }

  twins
}

fn plain_point(at: Point) -> plain.Point { plain.Point(at.x, at.y) }

fn plain_worker(worker: Worker) -> plain.Worker { plain.Worker { id: worker.id } }

fn Twins.any_point(edit self) -> Point { Point(@rng.below(@fast.width), @rng.below(@fast.height)) }

fn Twins.toggle_wall(edit self, at: Point) {
  expect @fast.worker_at(at)?.id == @slow.worker_at(plain_point(at))?.id
  if not @fast.is_floor(at) {
    @fast.remove_wall(at)
    @slow.remove_wall(plain_point(at))
  } else if @fast.worker_at(at) is none {
    @fast.add_wall(at)
    @slow.add_wall(plain_point(at))
  }
}

fn Twins.add_somewhere(edit self) {
  at = @any_point()
  if not @fast.is_floor(at) or @fast.worker_at(at) is not none { return }
  worker = @fast.add(at)
  expect @slow.add(plain_point(at)).id == worker.id
  if @rng.chance(0.8) { @send_somewhere(worker) }
}

// Some goals are near, so that their fields stop short of the map's edge, and some are shared.
fn Twins.send_somewhere(edit self, worker: Worker) {
  at = @fast.position(worker)
  for _ in 0..8 {
    goal = match @rng.below(4) {
      0 => Point(at.x + @rng.below(13) - 6, at.y + @rng.below(13) - 6)
      1 => @fast.goal(@rng.choice(@fast.workers()) else worker) else at
      else => @any_point()
    }

    if not @fast.is_floor(goal) { continue }
    @fast.send(worker, goal)
    @slow.send(plain_worker(worker), plain_point(goal))
    return
  }
}

fn Twins.set_options(edit self, options: Options) {
  Options { stuck_after, searches_per_tick, cells_per_tick } = options
  @fast.options = options
  @slow.options = plain.Options { stuck_after, searches_per_tick, cells_per_tick }
}

fn Twins.random_call(edit self) {
  worker = @rng.choice(@fast.workers()) else return @add_somewhere()
  match @rng.below(10) {
    0 => {
      @fast.remove(worker)
      @slow.remove(plain_worker(worker))
    }
    1 => {
      @fast.stop(worker)
      @slow.stop(plain_worker(worker))
    }
    2 => @add_somewhere()
    3 | 4 => @send_somewhere(worker)
    5 | 6 => if not @built.is_empty() { @toggle_wall(@built.swap_remove(@rng.below(@built.size))) }
    else => {
      // A wall on someone's way is likelier to matter.
      at = if @rng.chance(0.5) { @any_point() } else { @fast.route(worker)[@rng.below(32)] }
      @toggle_wall(at)
      @built.push(at)
    }
  }
}

fn Twins.tick(edit self) {
  events = checked_tick(edit @fast)
  expect @slow.tick() == events.map(event => match event {
    :arrived(worker) => plain.Event.arrived(plain_worker(worker))
    :stuck(worker) => plain.Event.stuck(plain_worker(worker))
    :started(_) | :finished(_) => panic("nobody has a job")
  })

  expect @fast.last_work.cells == @slow.last_work.cells
  expect @fast.last_work.searches == @slow.last_work.searches
  expect @fast.workers().map(plain_worker) == @slow.workers()
  for worker in @fast.workers() {
    expect @fast.route(worker).map(plain_point) == @slow.route(plain_worker(worker))
  }

  for event in events {
    if event is :arrived(worker) { @send_somewhere(worker) }
  }
}

fn Twins.play(edit self, workers: Size, ticks: Int, options: Options, is_steady: Bool) {
  for _ in 0..workers { @add_somewhere() }
  for _ in 0..ticks {
    @set_options(if is_steady { options } else { any_options_up_to(options, edit @rng) })
    while @rng.chance(0.4) { @random_call() }
    @tick()
  }
}

fn any_options_up_to(most: Options, edit rng: random.Rng) -> Options {
  Options {
    stuck_after: 1 + rng.below(most.stuck_after),
    searches_per_tick: rng.below(most.searches_per_tick + 1),
    cells_per_tick: rng.below(most.cells_per_tick + 1),
  }
}

test "a cramped game is the plain version's" (terrain: Terrain, seed: u32, is_steady: Bool) {
  var rng = random.new(seed)
  (width, height) = (1 + rng.below(36), 1 + rng.below(20))
  var twins = Twins(terrain, width, height, seed)
  options = Options { stuck_after: 20, searches_per_tick: 60, cells_per_tick: 1 + rng.below(3000) }
  twins.play(rng.below(60), 50, options, is_steady)
}

test "a wide game is the plain version's" (terrain: Terrain, seed: u32, is_steady: Bool) {
  var rng = random.new(seed)
  (long, short) = (60 + rng.below(120), 1 + rng.below(70))
  (width, height) = if rng.chance(0.7) { (long, short) } else { (short, long) }
  var twins = Twins(terrain, width, height, seed)
  options = Options { searches_per_tick: 30, cells_per_tick: width * height * (1 + rng.below(4)) }
  twins.play(12, 60, options, is_steady)
}

test "a colony with the default options plays the plain version's game" {
  var twins = Twins(each(Terrain.rooms, :corridors), 80, 80, 1)
  twins.play(150, 100, Options {}, true)
}
