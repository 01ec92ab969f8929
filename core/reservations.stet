// The rolling stack of bitboards, which says what is reserved at each tick but not by whom.
//
// All the ticks of one tile are kept together, in a page, which a search reads straight through. A
// tile gets its page when a route first comes to it.
import ./bitboard { Tile, Tiling, empty_tile, is_in, put_in, take_from }
import ./cell { Cell, Side }
import ./route { Route, Tick, horizon }

// What is reserved at one tick: the cells that are stood on, and the borders between cells that
// were crossed to get there. A crossing needs no direction, since two workers that crossed the same
// way would also share a cell.
pub data Layer { cells: Tile, borders: [Tile; 2] }

// A border is recorded at the cell to its west or north, on one of these two boards.
pub const east = 0
pub const south = 1

// The layers are a ring, so rolling forward moves no memory.
pub type Page = [Layer; horizon + 1]

const empty_page: Page = [Layer { cells: empty_tile, borders: [empty_tile; 2] }; horizon + 1]

pub type Reservations {
  tiling: Tiling,
  // Each tile's page. Those that have none share page 0, which stays empty.
  pub readonly page_numbers: List<u32>,
  pub readonly pages: List<Page> = [empty_page],
  paged_tiles: List<u32> = [],
  present: Tick = 0,
}

pub fn Reservations.new(width: Side, height: Side) -> Reservations {
  tiling = Tiling(width, height)
  Reservations { tiling, page_numbers: List.filled(tiling.size(), u32(0)) }
}

// Returns where a tick's layer is in each page.
pub inline fn Reservations.slot(self, tick: Tick) -> Tick { (@present + tick) % (horizon + 1) }

// Returns the layer of the tile that a cell is in.
pub inline fn Reservations.layer(self, tick: Tick, cell: Cell) -> edit Layer {
  @pages[@page_numbers[@tiling.tile_of(cell)]][@slot(tick)]
}

pub inline fn Reservations.has(self, tick: Tick, cell: Cell) -> Bool {
  is_in(@layer(tick, cell).cells, cell)
}

pub inline fn Reservations.is_crossed(self, tick: Tick, from: Cell, to: Cell) -> Bool {
  at = north_west(from, to)
  from != to and is_in(@layer(tick, at).borders[side_between(from, to)], at)
}

// Whether a worker may end a tick with a step, or with a wait if the cells are the same.
pub inline fn Reservations.allows(self, tick: Tick, from: Cell, to: Cell) -> Bool {
  not @has(tick, to) and not @is_crossed(tick, from, to)
}

// Every route passes through here, so a bug in planning is a panic and never a collision.
pub fn Reservations.book(edit self, route: Route) {
  for tick, to in route {
    from = route[max(tick - 1, 0)]
    if @page_numbers[@tiling.tile_of(to)] == 0 { @add_page(@tiling.tile_of(to)) }
    if not @allows(tick, from, to) { panic("a route was booked across another") }
    put_in(edit @layer(tick, to).cells, to)
    at = north_west(from, to)
    if from != to {
      put_in(edit @layer(tick, at).borders[side_between(from, to)], at)
    }
  }
}

fn Reservations.add_page(edit self, tile: Size) {
  @page_numbers[tile] = u32(@pages.size)
  @pages.push(empty_page)
  @paged_tiles.push(u32(tile))
}

pub fn Reservations.cancel(edit self, route: Route) {
  for tick, to in route {
    take_from(edit @layer(tick, to).cells, to)
    @uncross(tick, route[max(tick - 1, 0)], to)
  }
}

inline fn Reservations.uncross(edit self, tick: Tick, from: Cell, to: Cell) {
  at = north_west(from, to)
  if from != to {
    take_from(edit @layer(tick, at).borders[side_between(from, to)], at)
  }
}

// Cancels every route.
pub fn Reservations.clear(edit self) {
  for tile in @paged_tiles { @page_numbers[tile] = 0 }
  @paged_tiles.clear()
  @pages.truncate(1)
}

// Moves on by one tick, given the first, second and last cell of every booked route. The present
// layer is emptied a bit at a time and reused as the last, so the map's size doesn't matter.
pub fn Reservations.roll(edit self, firsts: [Cell], seconds: [Cell], lasts: [Cell]) {
  require firsts.size == seconds.size

  for index, from in firsts {
    take_from(edit @layer(0, from).cells, from)
    @uncross(1, from, seconds[index])
  }

  @present = (@present + 1) % (horizon + 1)
  for last in lasts { put_in(edit @layer(horizon, last).cells, last) }
}

inline fn side_between(a: Cell, b: Cell) -> Int {
  if a.row() == b.row() { east } else { south }
}

inline fn north_west(a: Cell, b: Cell) -> Cell { Cell { packed: min(a.packed, b.packed) } }
