// Where one worker will be at each of the coming ticks.
import masks
import ./bitboard { Bitboard }
import ./cell { Cell, Side, margin }

// This is as far as a worker can walk from the center of a bitboard's window without leaving it.
pub const horizon = 31

// A number of ticks from now.
pub type Tick = Int where 0 <= it <= horizon

// It starts with the worker's present cell. The worker keeps the last cell for good, so every route
// ends in a safe place to wait.
pub type Route = [Cell; horizon + 1]

// A set of ticks, with a bit for each.
pub type Ticks = u32

pub inline fn take_first(edit ticks: Ticks) -> Int {
  claim if old ticks != 0 { has_bit32(old ticks, result) }
  claim every tick in 0..32 {
    has_bit32(ticks, tick) == (tick != result and has_bit32(old ticks, tick))
  }

  first = ticks.trailing_zeros()
  ticks &= ticks - 1
  first
}

pub inline fn standing_at(cell: Cell) -> Route { [cell; horizon + 1] }

pub fn one_step(from: Cell, to: Cell) -> Route {
  var cells = standing_at(to)
  cells[0] = from
  cells
}

// Vector code works on the packed cells of half a route at a time.
pub const lanes = 16

pub type Lanes = [u32; lanes]
pub type Half = Int where 0 <= it < 2

pub const no_lanes: Lanes = [0; lanes]

pub inline fn half_of(cells: Route, half: Half) -> Lanes {
  claim every k in 0..lanes { result[k] == cells[half * lanes + k].packed }

  var packed = no_lanes
  for k in 0..lanes { packed[k] = cells[half * lanes + k].packed }
  packed
}

// Returns where the step that ends at each tick begins. There's no step at tick 0.
pub inline fn half_before(cells: Route, half: Half) -> Lanes {
  claim every k in 0..lanes { result[k] == cells[max(half * lanes + k - 1, 0)].packed }

  (first, second) = (half_of(cells, 0), half_of(cells, 1))
  var packed = no_lanes
  if half == 0 {
    for k in 0..lanes {
      packed[k] = if k == 0 { first[0] } else { first[k - 1] }
    }
  } else {
    for k in 0..lanes {
      packed[k] = if k == 0 { first[lanes - 1] } else { second[k - 1] }
    }
  }

  packed
}

// Whether a route is what's left of another a tick later.
pub spec fn follows_on(cells: Route, before: Route) -> Bool {
  every tick in 0..32 { cells[tick] == before[min(tick + 1, horizon)] }
}

// Whether two workers would stand on one cell, or swap places.
pub spec fn would_collide(a: Route, b: Route) -> Bool {
  any tick in 0..32 {
    a[tick] == b[tick] or (tick > 0 and a[tick] == b[tick - 1] and b[tick] == a[tick - 1])
  }
}

// Makes a route what it will be a tick later.
pub inline fn advance(edit cells: Route) {
  claim follows_on(cells, old cells)

  cells.copy_items(1, 0, horizon)
}

// Returns the ticks at which two routes are the same, given each by its halves.
pub inline fn ticks_alike(a: fn(Half) -> Lanes, b: fn(Half) -> Lanes) -> Ticks {
  u32(lanes_alike(a(0), b(0))) | (u32(lanes_alike(a(1), b(1))) << lanes)
}

inline fn lanes_alike(a: Lanes, b: Lanes) -> u16 { masks.bitmask_x16(k => a[k] == b[k]) }

// Returns the ticks at which two routes are on one cell.
pub inline fn ticks_together(a: Route, b: Route) -> Ticks {
  ticks_alike(half => half_of(a, half), half => half_of(b, half))
}

// Returns the ticks that end with one route where the other has just been.
pub inline fn ticks_following(a: Route, b: Route) -> Ticks {
  claim every tick in 0..32 { has_bit32(result, tick) == (a[tick] == b[max(tick - 1, 0)]) }

  ticks_alike(half => half_of(a, half), half => half_before(b, half))
}

pub inline fn ticks_on(cells: Route, cell: Cell) -> Ticks {
  ticks_alike(half => half_of(cells, half), _ => [cell.packed; lanes])
}

// Returns the ticks that end with a step.
pub inline fn ticks_moving(cells: Route) -> Ticks {
  claim every tick in 0..32 {
    has_bit32(result, tick) == (tick > 0 and cells[tick] != cells[tick - 1])
  }

  ~ticks_following(cells, cells)
}

pub simd fn step_count(cells: Route) -> Size { ticks_moving(cells).count_ones() }

// Whether a route stays on the map, and moves at most one step in each tick.
pub spec fn is_walk(cells: Route, width: Side, height: Side) -> Bool {
  (every tick in 0..32 { cells[tick].is_on_map(width, height) })
    and every tick in 1..32 { cells[tick].steps_to(cells[tick - 1]) <= 1 }
}

pub spec fn keeps_to(cells: Route, floor: Bitboard) -> Bool {
  every tick in 0..32 { floor.holds(cells[tick]) }
}

pub inline fn check_walk(cells: Route, width: Side, height: Side) -> Bool {
  claim result == is_walk(cells, width, height)

  missteps(cells, 0, width, height) | missteps(cells, 1, width, height) == 0
}

inline fn missteps(cells: Route, half: Half, width: Side, height: Side) -> u16 {
  claim (result == 0) == every tick in half * lanes..(half + 1) * lanes {
    not is_misstep(cells[max(tick - 1, 0)].packed, cells[tick].packed, width, height)
  }

  (from, to) = (half_before(cells, half), half_of(cells, half))
  masks.bitmask_x16(k => is_misstep(from[k], to[k], width, height))
}

inline fn is_misstep(from: u32, to: u32, width: Side, height: Side) -> Bool {
  spec start = Cell { packed: from }
  spec end = Cell { packed: to }

  claim if not end.is_on_map(width, height) { result }
  claim if start.is_on_map(width, height) and end.is_on_map(width, height) {
    result == (end.steps_to(start) > 1)
  }

  gap = max(from, to) - min(from, to)
  (x, y) = ((to & 0xffff) -% margin, (to >> 16) -% margin)
  (x >= u32(width)) | (y >= u32(height)) | ((gap > 1) & (gap != 1 << 16))
}

pub inline fn check_floor(cells: Route, floor: Bitboard) -> Bool {
  claim result == keeps_to(cells, floor)

  var arrivals = ticks_moving(cells) | 1
  while arrivals != 0 {
    invariant every tick in 0..32 {
      has_bit32(arrivals, tick)
        or floor.holds(cells[tick])
        or (tick > 0 and cells[tick] == cells[tick - 1])
    }

    if not floor.has(cells[take_first(edit arrivals)]) { return false }
  }

  true
}
