import random
import ./helpers { collide, floor_where, walk }

// The plain version goes a cell at a time, and looks at the routes and not at the boards.
fn plain_step(floor: Bitboard, routes: [Route], before: Set<Cell>, tick: Int) -> Set<Cell> {
  taken = Set.of(routes.map(other => other[tick]))
  moves = Set.of(routes.map(other => (other[tick - 1], other[tick])))
  var after = Set<Cell>()
  for from in before {
    for (dx, dy) in [(0, 0), (1, 0), (-1, 0), (0, 1), (0, -1)] {
      to = Cell(from.x() + dx, from.y() + dy)
      if floor.has(to) and not taken.has(to) and not moves.has((to, from)) { after.add(to) }
    }
  }

  after
}

fn wander(floor: Bitboard, start: Cell, edit rng: random.Rng) -> Route {
  var cells = standing_at(start)
  for tick in 1..=horizon {
    next = cells[tick].neighbors()[rng.below(4)]
    if floor.has(next) { cells[tick..].fill(next) }
  }

  cells
}

fn Reach.cell_count(self, tick: Tick) -> Int {
  var count = 0
  for tile in 0..window_tiles {
    if (@used[tick] >> tile) & 1 == 1 { count += @load(tick, tile).sum(row => row.count_ones()) }
  }

  count
}

test "the spread finds the plain version's cells, and a traced route is free" (seed: u16) {
  var rng = random.new(seed)
  var reach = Reach()
  var reserved = Reservations(100, 70)
  var routes = List<Route>()
  wall_share = each(0.0, 0.3)
  floor = floor_where(100, 70, (_, _) => not rng.chance(wall_share))
  for _ in 0..60 {
    cells = wander(floor, Cell(54 + rng.below(20), 25 + rng.below(20)), edit rng)
    if routes.any(other => collide(cells, other)) { continue }
    reserved.book(cells)
    routes.push(cells)
  }

  // The second search would show anything that the first left behind.
  for _ in 0..2 {
    start = Cell(58 + rng.below(12), 29 + rng.below(12))
    if reserved.has(0, start) { continue }
    lasts = reach.spread(floor, reserved, start, none)
    var expected = Set.of([start])
    for tick in 1..=horizon {
      expected = plain_step(floor, routes, expected, tick)
      expect expected.all(cell => reach.has(tick, cell))
      expect reach.cell_count(tick) == expected.size
      if expected.is_empty() { break }
    }

    expect lasts == not expected.is_empty()
    if not lasts { continue }
    end = reach.best_end(horizon, rng.next(), _ => [1; 64]) else panic("it lasts")
    traced = reach.trace(end, reserved)
    expect traced[0] == start and traced[horizon] == end
    expect not routes.any(other => collide(traced, other))
    for tick in 1..=horizon {
      expect floor.has(traced[tick])
      expect traced[tick] == traced[tick - 1] or traced[tick].neighbors().has(traced[tick - 1])
    }
  }
}

test "on open floor, the frame grows to hold a whole diamond from any cell of a tile" {
  set_time_limit(120s)
  (floor, reserved) = (floor_where(100, 100, (_, _) => true), Reservations(100, 100))
  var reach = Reach()
  for place in 0..tile_width * tile_height {
    start = Cell(32 + place % tile_width, 32 + place / tile_width)
    expect reach.spread(floor, reserved, start, none)
    for tick in 0..=horizon {
      expect reach.cell_count(tick) == 2 * tick * (tick + 1) + 1
      for (dx, dy) in [(tick, 0), (-tick, 0), (0, tick), (0, -tick)] {
        expect reach.has(tick, start.moved(dx, dy))
      }
    }
  }
}

test "a worker in a corridor ducks into a niche, and is lost without one" {
  has_niche = each(true, false)
  floor = floor_where(9, 2, (x, y) => y == 0 or (has_niche and x == 2))
  var reach = Reach(), reserved = Reservations(9, 2)
  reserved.book(walk(6, 0, "wwwwww"))
  expect reach.spread(floor, reserved, Cell(1, 0), none) == has_niche
  if has_niche {
    expect reach.trace(Cell(4, 0), reserved) == walk(1, 0, "es..nee")
  }
}

test "a worker steps on a goal that another will keep, but only if it can get away again" {
  floor = floor_where(20, 2, (x, y) => y == 0 or x == 3)
  (distance, can_visit) = each((15, true), (5, false))
  var reach = Reach(), reserved = Reservations(20, 2)
  reserved.book(walk(distance, 0, "w".repeat(distance)))
  expect reach.spread(floor, reserved, Cell(3, 1), Cell(0, 0))
  expect reach.trace(Cell(3, 1), reserved).has(Cell(0, 0)) == can_visit
}

test "a route begins with the steps that it's given, though there's a shorter one" {
  floor = floor_where(9, 3, (_, _) => true)
  var reach = Reach(), reserved = Reservations(9, 3)
  expect reach.spread(floor, reserved, Cell(0, 0), Cell(3, 1), walk(0, 0, "sse")[1..=3])
  expect reach.trace(Cell(3, 1), reserved)[..=3] == walk(0, 0, "sse")[..=3]
  expect reach.has(6, Cell(3, 1)) and not reach.has(5, Cell(3, 1))
}

test "the best end is any of those with the highest score, as luck has it" {
  floor = floor_where(100, 70, (_, _) => true)
  var reach = Reach()
  expect reach.spread(floor, Reservations(100, 70), Cell(62, 33), none)
  (near, far) = (Cell(64, 31), Cell(31, 33))
  scored = Map.of_pairs([(near, 9), (far, 9), (Cell(62, 34), 8), (Cell(30, 33), 10)])
  (tick, expected) = each((3, [Cell(62, 34)][..]), (4, [near][..]), (horizon, [near, far][..]))
  var chosen = Set<Cell?>()
  for luck in 0..64 {
    chosen.add(reach.best_end(tick, u64(luck), corner => {
      var scores = [u8(0); 64]
      for k in 0..64 {
        scores[k] = u8(scored.get(Cell(corner.x() + k % 8, corner.y() + k / 8)) else 0)
      }

      scores
    }))
  }

  expect chosen.size == expected.size and expected.all(cell => chosen.has(cell))
  expect reach.best_end(tick, 0, _ => [0; 64]) is none
}
