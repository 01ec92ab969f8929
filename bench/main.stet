// Times the package on several kinds of map, and shows how well the traffic flows on each. Every
// worker that arrives is at once sent to a new random goal. Then some of the maps are played again
// with jobs in place of goals.
import crowds { Crowd, Job, Point, Worker }
import random

const ticks = 4000
const job_ticks = 40

table Scenario | width: crowds.Side | height: crowds.Side | busy: Size | idle: Size {
  colony       | 256                | 256                 | 500        | 100
  crowded      | 128                | 128                 | 1000       | 200
  building     | 256                | 256                 | 500        | 100
  warehouse    | 133                | 61                  | 300        | 50
  doorway      | 31                 | 15                  | 150        | 20
  tunnel       | 100                | 11                  | 30         | 5
  mine         | 61                 | 43                  | 40         | 10
}

fn Scenario.has_wall(self, x: Int, y: Int) -> Bool {
  match self {
    // Rooms, with a door one cell wide in each wall.
    :colony | :crowded | :building => (x % 16 == 0 and y % 16 != 8) or (y % 16 == 0 and x % 16 != 8)
    // Shelves, between aisles one cell wide.
    :warehouse => x % 12 != 0 and y % 3 != 0
    // Two packed rooms that share one door.
    :doorway => x == 15 and y != 7
    // Two rooms, joined by a corridor that's far longer than anyone can plan ahead.
    :tunnel => 10 <= x < 90 and y != 5
    // Dead ends that are 20 cells deep, on both sides of a gallery.
    :mine => x % 2 == 1 and not 20 <= y < 23
  }
}

// Half the workers do their jobs on the point, and half beside it.
fn order(edit crowd: Crowd, worker: Worker, point: Point, has_jobs: Bool) {
  if not has_jobs { return crowd.send(worker, point) }
  crowd.assign(worker, Job {
    target: if worker.id % 2 == 0 { :on(point) } else { :beside(point) },
    ticks: job_ticks,
  })
}

fn run(scenario: Scenario, has_jobs: Bool) -> List<Text> {
  var crowd = Crowd(scenario.width, scenario.height), rng = random.new(1), floor = List<Point>()
  for y in 0..crowd.height {
    for x in 0..crowd.width {
      if scenario.has_wall(x, y) { crowd.add_wall(Point(x, y)) } else { floor.push(Point(x, y)) }
    }
  }

  for index, point in rng.sample(floor, scenario.busy + scenario.idle) {
    worker = crowd.add(point)
    if index < scenario.busy {
      order(edit crowd, worker, floor[rng.below(floor.size)], has_jobs)
    }
  }

  var sent_at = List.filled(scenario.busy, 0), times = List<Duration>()
  var trips = 0, longest_trip = 0, stuck = 0, searches = 0
  for tick in 1..=ticks {
    if scenario is :building {
      toggle_wall(edit crowd, Point(16 * rng.below(16), 16 * rng.below(16) + 3))
    }

    start = Clock.monotonic()
    events = crowd.tick()
    times.push(Clock.monotonic() - start)
    searches += crowd.last_work.searches

    // Trips that haven't ended count too, so that a worker who never arrives shows up.
    for sent in sent_at { longest_trip = max(longest_trip, tick - sent) }
    for event in events {
      match event {
        :arrived(worker) | :finished(worker) => {
          trips += 1
          sent_at[worker.id] = tick
          order(edit crowd, worker, floor[rng.below(floor.size)], has_jobs)
        }
        :stuck(_) => stuck += 1
        :started(_) => {}
      }
    }
  }

  times.sort()
  (median, slow) = (times[ticks / 2].micros(), times[ticks * 99 / 100].micros())
  numbers = [crowd.workers().size, trips, longest_trip, stuck, searches / ticks, median, slow]
  numbers.map(number => "{number}")
}

fn toggle_wall(edit crowd: Crowd, point: Point) {
  if not crowd.is_floor(point) {
    crowd.remove_wall(point)
  } else if crowd.worker_at(point) is none {
    crowd.add_wall(point)
  }
}

fn print_row(name: Str, columns: [Text]) {
  Console.print("{name.pad_end(10)}{columns.map(column => column.pad_start(14)).join("")}")
}

fn main() {
  print_row("", [
    "workers", "trips", "longest trip", "stuck", "searches/tick", "median us", "99% us",
  ])
  for scenario in Scenario.all { print_row(scenario.name, run(scenario, has_jobs: false)) }
  Console.print("with jobs")
  for scenario in [Scenario.colony, :crowded, :building, :warehouse, :mine] {
    print_row(scenario.name, run(scenario, has_jobs: true))
  }
}
