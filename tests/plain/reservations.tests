// The rolling stack of bitboards, which says what is reserved at each tick but not by whom.
import ./bitboard { Bitboard }
import ./cell { Cell, Side }
import ./route { Route, Tick, horizon }

// What is reserved at one tick: the cells that are stood on, and the borders between cells that
// were crossed to get there. A crossing needs no direction, since two workers that crossed the same
// way would also share a cell.
pub data Layer { cells: Bitboard, east_borders: Bitboard, south_borders: Bitboard }

// The layers are a ring, so rolling forward moves no memory.
pub type Reservations { layers: List<Layer>, present: Tick }

pub fn Reservations.new(width: Side, height: Side) -> Reservations {
  empty = Bitboard(width, height)
  layer = Layer { cells: empty, east_borders: empty, south_borders: empty }
  Reservations { layers: List.filled(horizon + 1, layer), present: 0 }
}

pub inline fn Reservations.at(self, tick: Tick) -> edit Layer {
  @layers[(@present + tick) % (horizon + 1)]
}

// Every route passes through here, so a bug in planning is a panic and never a collision.
pub fn Reservations.book(edit self, route: Route) {
  for tick, to in route {
    from = route[max(tick - 1, 0)]
    edit layer = @at(tick)
    if not layer.allows(from, to) { panic("a route was booked across another") }
    layer.cells.add(to)
    if from != to { layer.borders(from, to).add(north_west(from, to)) }
  }
}

pub fn Reservations.cancel(edit self, route: Route) {
  for tick, to in route {
    from = route[max(tick - 1, 0)]
    edit layer = @at(tick)
    layer.cells.remove(to)
    if from != to { layer.borders(from, to).remove(north_west(from, to)) }
  }
}

// Moves on by one tick, given the first, second and last cell of every booked route. The present
// layer is emptied a bit at a time and reused as the last, so the map's size doesn't matter.
pub fn Reservations.roll(edit self, firsts: [Cell], seconds: [Cell], lasts: [Cell]) {
  require firsts.size == seconds.size

  for index, from in firsts {
    to = seconds[index]
    @at(0).cells.remove(from)
    if from != to { @at(1).borders(from, to).remove(north_west(from, to)) }
  }

  @present = (@present + 1) % (horizon + 1)
  for last in lasts { @at(horizon).cells.add(last) }
}

// Whether a worker may end this layer's tick with a step, or with a wait if the cells are the same.
pub inline fn Layer.allows(self, from: Cell, to: Cell) -> Bool {
  not @cells.has(to) and not @is_crossed(from, to)
}

pub inline fn Layer.is_crossed(self, from: Cell, to: Cell) -> Bool {
  from != to and @borders(from, to).has(north_west(from, to))
}

inline fn Layer.borders(self, from: Cell, to: Cell) -> edit Bitboard {
  if from.y() == to.y() { @east_borders } else { @south_borders }
}

// A border is recorded at the cell to its north or west.
inline fn north_west(a: Cell, b: Cell) -> Cell { Cell { packed: min(a.packed, b.packed) } }
