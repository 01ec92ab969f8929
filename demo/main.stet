// Two pairs of workers change rooms through a corridor, where an idle one (*) is standing. Worker E
// wants a cell that's walled in.
import crowds { Crowd, Options, Point, Worker }

const plan = """
  ....#####....###
  .............#.#
  ....#####....###
  """

const names = "ABCDE*"

fn name_of(worker: Worker) -> Char { Char(names[worker.id]) }

fn draw(crowd: Crowd) {
  for y in 0..crowd.height {
    var line = "    "
    for x in 0..crowd.width {
      ground: Char = if crowd.is_floor(Point(x, y)) { '.' } else { '#' }
      line.push_char(crowd.worker_at(Point(x, y)).map(name_of) else ground)
    }

    Console.print(line)
  }
}

fn main() {
  var crowd = Crowd(16, 3, Options { stuck_after: 20 })
  for y, line in plan.lines() {
    for x, symbol in line.bytes {
      if symbol == '#' { crowd.add_wall(Point(x, y)) }
    }
  }

  for (x, y) in [(0, 0), (0, 2), (12, 0), (12, 2)] {
    crowd.send(crowd.add(Point(x, y)), Point(12 - x, y))
  }

  crowd.send(crowd.add(Point(12, 1)), Point(14, 1))
  _ = crowd.add(Point(6, 1))

  draw(crowd)
  for tick in 1..=28 {
    for event in crowd.tick() {
      match event {
        :arrived(worker) => Console.print("tick {tick}: {name_of(worker)} has arrived")
        :stuck(worker) => Console.print("tick {tick}: {name_of(worker)} is stuck")
        :started(_) | :finished(_) => {}
      }
    }

    if tick % 4 == 0 {
      Console.print("tick {tick}")
      draw(crowd)
    }
  }
}
