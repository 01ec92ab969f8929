// One worker goes west, against endless streams that come east along several corridors.
import crowds { Crowd, Point }
import ./helpers { checked_tick }

// The corridors run from column 12 to the east room. A passage down column 11 crosses them all.
data Streams {
  rows: List<Int>,
  length: Int,
  height: Int = 9,
  room_width: Int = 9,
  most_workers: Int = 21,
}

fn Streams.width(self) -> Int { 12 + @length + @room_width }

// Returns how many ticks the worker takes, or none if that's over the limit.
fn Streams.ticks_to_cross(self, from: Point, to: Point, limit: Int) -> Int? {
  var crowd = Crowd(@width(), @height)
  for x in 9..12 + @length {
    for y in 0..@height {
      if not @rows.has(y) and x != 11 { crowd.add_wall(Point(x, y)) }
    }
  }

  loner = crowd.add(from)
  for tick in 0..50 + limit {
    for y in @rows {
      if crowd.worker_at(Point(0, y)) is none and crowd.workers().size < @most_workers {
        crowd.send(crowd.add(Point(0, y)), Point(@length + 16, y))
      }
    }

    if tick == 50 { crowd.send(loner, to) }
    for event in checked_tick(edit crowd) {
      :arrived(worker) = event else continue
      if worker == loner { return tick - 49 }
      crowd.remove(worker)
    }
  }

  none
}

test "two streams from junctions don't shut out a worker who's between them" {
  streams = each(
    Streams { rows: [3, 5], length: 12 },
    Streams { rows: [3, 5], length: 20 },
    Streams { rows: [2, 6], length: 20, most_workers: 31 },
  )

  expect streams.ticks_to_cross(Point(streams.width() - 1, 4), Point(0, 4), 300) is not none
}
