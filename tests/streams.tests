// One worker goes west, against endless streams that come east along several corridors.
import crowds { Crowd, Point }
import random
import ./helpers { checked_tick }

// The corridors run from column 9 to the east room, and their length is counted from column 12.
data Streams {
  rows: List<Int>,
  length: Int,
  height: Int = 9,
  room_width: Int = 9,
  most_workers: Int = 21,
  // A passage comes this far down column 11, and makes a junction in each corridor that it crosses.
  passage: Int = 9,
  // If this is given, the streams set off one at a time, each for this many ticks.
  burst: Int? = none,
}

fn Streams.width(self) -> Int { 12 + @length + @room_width }

// Returns how many ticks the worker takes, or none if that's over the limit.
fn Streams.ticks_to_cross(self, from: Point, to: Point, limit: Int) -> Int? {
  var crowd = Crowd(@width(), @height)
  for x in 9..12 + @length {
    for y in 0..@height {
      if not @rows.has(y) and not (x == 11 and y < @passage) { crowd.add_wall(Point(x, y)) }
    }
  }

  loner = crowd.add(from)
  for tick in 0..50 + limit {
    for index, y in @rows {
      if @burst is some(ticks) and tick / ticks % @rows.size != index { continue }
      if crowd.worker_at(Point(0, y)) is none and crowd.workers().size < @most_workers {
        crowd.send(crowd.add(Point(0, y)), Point(@length + 16, y))
      }
    }

    if tick == 50 { crowd.send(loner, to) }
    for event in checked_tick(edit crowd) {
      :arrived(worker) = event else continue
      if worker == loner { return tick - 49 }
      crowd.remove(worker)
    }
  }

  none
}

test "two streams from junctions don't shut out a worker who's between them" {
  streams = each(
    Streams { rows: [3, 5], length: 12 },
    Streams { rows: [3, 5], length: 20 },
    Streams { rows: [2, 6], length: 20, most_workers: 31 },
  )

  expect streams.ticks_to_cross(Point(streams.width() - 1, 4), Point(0, 4), 300) is not none
}

type CorridorCount = Int where 1 <= it <= 5

test "no number of streams shuts a worker out" (corridors: CorridorCount, seed: u32) {
  set_time_limit(120s)
  var rng = random.new(seed), rows: List<Int> = [rng.below(4)]
  while rows.size < corridors {
    rows.push(rows[rows.size - 1] + 2 + rng.below(if rng.chance(0.3) { 12 } else { 3 }))
  }

  height = max(rows[corridors - 1] + 1 + rng.below(4), 7)
  streams = Streams {
    rows,
    length: 5 + rng.below(26),
    height,
    room_width: 5 + rng.below(8),
    most_workers: 1 + corridors * (5 + rng.below(8)),
    passage: if rng.chance(0.6) { height } else { rng.below(height) },
    burst: if rng.chance(0.3) { 5 + rng.below(40) } else { none },
  }

  // This allows for a doubled wait between rooms, and for being driven out and waiting again.
  limit = 4 * (2 * streams.length + 62) + streams.width()
  (from, to) = (Point(streams.width() - 1, rng.below(height)), Point(0, rng.below(height)))
  expect streams.ticks_to_cross(from, to, limit) is not none
}
