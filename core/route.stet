// Where one worker will be at each of the coming ticks.
import masks
import ./cell { Cell }

// This is as far as a worker can walk from the center of a bitboard's window without leaving it.
pub const horizon = 31

// A number of ticks from now.
pub type Tick = Int where 0 <= it <= horizon

// It starts with the worker's present cell. The worker keeps the last cell for good, so every route
// ends in a safe place to wait.
pub type Route = [Cell; horizon + 1]

// A set of ticks, with a bit for each.
pub type Ticks = u32

pub inline fn standing_at(cell: Cell) -> Route { [cell; horizon + 1] }

// Vector code works on the packed cells of half a route at a time.
pub const lanes = 16

pub type Lanes = [u32; lanes]
pub type Half = Int where 0 <= it < 2

pub const no_lanes: Lanes = [0; lanes]

pub inline fn half_of(cells: Route, half: Half) -> Lanes {
  var packed = no_lanes
  for k in 0..lanes { packed[k] = cells[half * lanes + k].packed }
  packed
}

// Returns where the step that ends at each tick begins. There's no step at tick 0.
pub inline fn half_before(cells: Route, half: Half) -> Lanes {
  (first, second) = (half_of(cells, 0), half_of(cells, 1))
  var packed = no_lanes
  if half == 0 {
    for k in 0..lanes {
      packed[k] = if k == 0 { first[0] } else { first[k - 1] }
    }
  } else {
    for k in 0..lanes {
      packed[k] = if k == 0 { first[lanes - 1] } else { second[k - 1] }
    }
  }

  packed
}

// Makes a route what it will be a tick later.
pub inline fn advance(edit cells: Route) { cells.copy_items(1, 0, horizon) }

// Returns the ticks at which two routes are the same, given each by its halves.
pub inline fn ticks_alike(a: fn(Half) -> Lanes, b: fn(Half) -> Lanes) -> Ticks {
  u32(lanes_alike(a(0), b(0))) | (u32(lanes_alike(a(1), b(1))) << lanes)
}

inline fn lanes_alike(a: Lanes, b: Lanes) -> u16 { masks.bitmask_x16(k => a[k] == b[k]) }

// Returns the ticks at which two routes are on one cell.
pub inline fn ticks_together(a: Route, b: Route) -> Ticks {
  ticks_alike(half => half_of(a, half), half => half_of(b, half))
}

// Returns the ticks that end with one route where the other has just been.
pub inline fn ticks_following(a: Route, b: Route) -> Ticks {
  ticks_alike(half => half_of(a, half), half => half_before(b, half))
}

pub inline fn ticks_on(cells: Route, cell: Cell) -> Ticks {
  ticks_alike(half => half_of(cells, half), _ => [cell.packed; lanes])
}

// Returns the ticks that end with a step.
pub inline fn ticks_moving(cells: Route) -> Ticks { ~ticks_following(cells, cells) }

pub simd fn step_count(cells: Route) -> Size { ticks_moving(cells).count_ones() }
