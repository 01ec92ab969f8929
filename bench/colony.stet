// Plays a colony game as an ordinary caller would, on a roomy map and then on a crowded one. The
// digest covers every event and position, and each tick's work, so two builds that print the same
// one have played the same game.
import crowds { Crowd, Point, Worker }
import random

const stockpile_count = 20
const ticks_per_wall = 10
const ticks_per_alarm = 2000

// The columns or the rows that a line of rooms takes up.
data Band { start: Int, end: Int }

// A gap of one cell is for a doorway, and a longer one is for a corridor.
fn bands(side: Int, edit rng: random.Rng) -> List<Band> {
  var found = List<Band>(), start = 1
  while start + 5 < side {
    end = min(start + 5 + rng.below(11), side - 1)
    found.push(Band { start, end })
    start = end + if rng.chance(0.5) { 1 } else { 5 + rng.below(16) }
  }

  found
}

// Returns the cells of a passage from one room to the next one east. If the two aren't joined, it's
// a dead end or nothing.
fn passage(from: Band, to: Band, row: Band, is_joined: Bool, edit rng: random.Rng) -> List<Point> {
  gap = to.start - from.end
  y = row.start + rng.below(row.end - row.start)
  length = if is_joined { gap } else if gap > 1 and rng.chance(0.5) { gap - 1 } else { 0 }
  List.filled_by(length, step => Point(from.end + step, y))
}

type Game {
  crowd: Crowd,
  rng: random.Rng,
  room_cells: List<Point>,
  stockpiles: List<Point>,
  built: List<Point> = [],
  digest: u64 = 0,
  trips: Int = 0,
}

fn Game.new(side: crowds.Side) -> Game {
  var crowd = Crowd(side, side), rng = random.new(side)
  var room_cells = List<Point>(), passages = List<Point>()
  (columns, rows) = (bands(side, edit rng), bands(side, edit rng))
  for j, row in rows {
    for i, column in columns {
      for y in row.start..row.end {
        for x in column.start..column.end { room_cells.push(Point(x, y)) }
      }

      // Each room is joined to the west or the north, and most to both, which makes the loops.
      prefers_west = j == 0 or (i > 0 and rng.chance(0.5))
      has_both = rng.chance(0.6)
      if i > 0 {
        passages.extend(passage(columns[i - 1], column, row, prefers_west or has_both, edit rng))
      }

      if j > 0 {
        turned = passage(rows[j - 1], row, column, not prefers_west or has_both, edit rng)
        passages.extend(turned.map(at => Point(at.y, at.x)))
      }
    }
  }

  for y in 0..side {
    for x in 0..side { crowd.add_wall(Point(x, y)) }
  }

  for at in room_cells { crowd.remove_wall(at) }
  for at in passages { crowd.remove_wall(at) }
  stockpiles = rng.sample(room_cells, stockpile_count)
  Game { crowd, rng, room_cells, stockpiles }
}

fn Game.any_room_cell(edit self) -> Point { @room_cells[@rng.below(@room_cells.size)] }

fn Game.send_somewhere(edit self, worker: Worker) {
  var goal = if @rng.chance(0.25) {
    @stockpiles[@rng.below(stockpile_count)]
  } else {
    @any_room_cell()
  }

  while not @crowd.is_floor(goal) { goal = @any_room_cell() }
  @crowd.send(worker, goal)
}

fn Game.build_or_demolish(edit self) {
  if not @built.is_empty() and @rng.chance(0.5) {
    @crowd.remove_wall(@built.swap_remove(@rng.below(@built.size)))
    return
  }

  var at = @any_room_cell()
  while not @crowd.is_floor(at) or @crowd.worker_at(at) is not none { at = @any_room_cell() }
  @crowd.add_wall(at)
  @built.push(at)
}

fn mixed(digest: u64, number: Int) -> u64 { (digest.rotate_left(5) ^ u64(number)) *% 0x1_0000_01b3 }

fn Game.play(edit self, workers: Size, ticks: Int) {
  busy = workers - workers / 6
  for at in @rng.sample(@room_cells, workers) {
    worker = @crowd.add(at)
    if worker.id < busy { @send_somewhere(worker) }
  }

  for tick in 1..=ticks {
    if tick % ticks_per_wall == 0 { @build_or_demolish() }
    if tick % ticks_per_alarm == 0 {
      for id in 0..workers { @send_somewhere(Worker { id }) }
    }

    for event in @crowd.tick() {
      match event {
        :arrived(worker) => {
          @trips += 1
          if worker.id < busy { @send_somewhere(worker) }
        }
        :stuck(worker) => @digest = mixed(@digest, worker.id)
        :started(_) | :finished(_) => {}
      }
    }

    @digest = mixed(mixed(@digest, @crowd.last_work.searches), @crowd.last_work.cells)
    for worker in @crowd.workers() {
      at = @crowd.position(worker)
      @digest = mixed(@digest, at.y * @crowd.width + at.x)
    }
  }
}

table Load | side: crowds.Side | workers: Size | ticks: Int {
  roomy    | 256               | 600           | 20_000
  crowded  | 128               | 1200          | 5000
}

// With no argument it plays both games, and with a game's name just that one.
fn main() {
  for load in Load.all {
    if Env.args() is [name] and name != load.name { continue }
    start = Clock.monotonic()
    var game = Game(load.side)
    game.play(load.workers, load.ticks)
    Console.print("{load.name}: {game.trips} trips, digest {game.digest.hex(16)}")
    Log.line("{load.name} took {Clock.monotonic() - start}")
  }
}
