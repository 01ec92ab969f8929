// Routes many workers over a grid without collisions.
//
// Make a Crowd, add workers, send them to goals, and call `tick` once for each step of the game.
// The same calls always give the same moves.

pub module

import ./core/atlas { Atlas }
import ./core/cell { Cell }
import ./core/schedule { Schedule }

// A map's width or height, from 1 to 65,472 cells.
pub type Side = cell.Side

// The north-west corner of the map is 0, 0.
pub data Point { x: Int, y: Int }

pub fn Point.new(x: Int, y: Int) -> Point { Point { x, y } }

// A crowd numbers its workers from 0 as they're added, and never uses a number twice.
pub data Worker { id: Size }

// A call that's refused changes nothing.
pub type Refusal = off_map(Point) | wall(Point) | occupied(Point) | unknown_worker(Worker)

Refusal is Shown {
  fn text(self) -> Text {
    match self {
      :off_map(point) => "{point.x}, {point.y} is off the map"
      :wall(point) => "{point.x}, {point.y} is a wall"
      :occupied(point) => "a worker is standing on {point.x}, {point.y}"
      :unknown_worker(worker) => "worker {worker.id} isn't in this crowd"
    }
  }
}

pub type Crowd {
  pub readonly width: Side,
  pub readonly height: Side,
  atlas: Atlas,
  schedule: Schedule,
  // The core numbers its workers with no gaps. These lead from its numbers to ours, and back.
  members: List<Worker> = [],
  numbers: Map<Worker, Size> = Map(),
  next_id: Size = 0,
}

// Makes a map with no walls and no workers.
pub fn Crowd.new(width: Side, height: Side) -> Crowd {
  Crowd { width, height, atlas: Atlas(width, height), schedule: Schedule(width, height) }
}

// Whether a worker could stand on a point: it's on the map, and isn't a wall.
pub fn Crowd.is_floor(self, point: Point) -> Bool {
  @cell_at(point) is some(at) and @atlas.floor.has(at)
}

// Anyone who was going to cross the cell stops short of it, and is routed again.
pub fn Crowd.add_wall(edit self, point: Point) fails Refusal {
  at = @cell_at(point) else fail :off_map(point)
  if @worker_at(point) is not none { fail :occupied(point) }

  // A worker that's put there for a moment clears the cell of routes.
  @schedule.remove(@schedule.add(at))
  @atlas.set_wall(at, true)
}

pub fn Crowd.remove_wall(edit self, point: Point) fails Refusal {
  at = @cell_at(point) else fail :off_map(point)
  @atlas.set_wall(at, false)
}

// Adds an idle worker.
pub fn Crowd.add(edit self, point: Point) -> Worker fails Refusal {
  at = @floor_at(point)
  if @worker_at(point) is not none { fail :occupied(point) }
  worker = Worker { id: @next_id }
  @next_id += 1
  @numbers[worker] = @schedule.add(at)
  @members.push(worker)
  worker
}

pub fn Crowd.remove(edit self, worker: Worker) fails Refusal {
  number = @number_of(worker)
  @schedule.remove(number)
  _ = @numbers.swap_remove(worker)
  @members.swap_remove(number)
  if @members.get(number) is some(moved) { @numbers[moved] = number }
}

// Returns every worker, in no particular order.
pub fn Crowd.workers(self) -> [Worker] { @members }

pub fn Crowd.position(self, worker: Worker) -> Point fails Refusal {
  point_of(@schedule.cells_at(0)[@number_of(worker)])
}

pub fn Crowd.worker_at(self, point: Point) -> Worker? {
  @members[try @schedule.holder(0, try @cell_at(point))]
}

fn Crowd.number_of(self, worker: Worker) -> Size fails Refusal {
  @numbers.get(worker) else fail :unknown_worker(worker)
}

fn Crowd.cell_at(self, point: Point) -> Cell? {
  if 0 <= point.x < @width and 0 <= point.y < @height { Cell(point.x, point.y) } else { none }
}

fn Crowd.floor_at(self, point: Point) -> Cell fails Refusal {
  at = @cell_at(point) else fail :off_map(point)
  if not @is_floor(point) { fail :wall(point) }
  at
}

fn point_of(at: Cell) -> Point { Point(at.x(), at.y()) }
