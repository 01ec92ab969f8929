// The rolling stack of bitboards, which says what is reserved at each tick but not by whom.
//
// All the ticks of one tile are kept together, in a page, which a search reads straight through. A
// tile gets its page when a route first comes to it.
import cpu/simd512
import ./bitboard { Tile, Tiling, bit_of, empty_tile, tile_height, tile_width }
import ./cell { Cell, Side }
import ./route {
  Half, Lanes, Route, Tick, Ticks, half_before, half_of, horizon, lanes, no_lanes, ticks_alike,
  ticks_moving,
}

// Each tick has a layer of three boards: the cells that are stood on, and the borders between cells
// that were crossed to get there, which are recorded at the cell to the west or north. A crossing
// needs no direction, since two workers that crossed the same way would also share a cell.
pub type Board = Int where 0 <= it < 3

pub const taken_cells = 0
pub const east_borders = 1
pub const south_borders = 2

const layer_size = 3 * tile_height
const page_size = (horizon + 1) * layer_size

// The layers are a ring, so rolling forward moves no memory.
pub type Page = [u32; page_size]

pub type Reservations {
  tiling: Tiling,
  // Each tile's page. Those that have none share page 0, which stays empty.
  pub readonly page_numbers: List<u32>,
  pub readonly pages: List<Page> = [[0; page_size]],
  paged_tiles: List<u32> = [],
  present: Tick = 0,
}

pub fn Reservations.new(width: Side, height: Side) -> Reservations {
  tiling = Tiling(width, height)
  Reservations { tiling, page_numbers: List.filled(tiling.size(), u32(0)) }
}

// Returns where a tick's layer is in each page.
pub inline fn Reservations.slot(self, tick: Tick) -> Tick { (@present + tick) % (horizon + 1) }

pub inline fn tile_in(page: Page, slot: Tick, board: Board) -> Tile {
  var rows = empty_tile
  for k in 0..tile_height { rows[k] = page[slot * layer_size + board * tile_height + k] }
  rows
}

pub inline fn Reservations.page_of(self, cell: Cell) -> edit Page {
  @pages[@page_numbers[@tiling.tile_of(cell)]]
}

inline fn Reservations.word(self, tick: Tick, board: Board, cell: Cell) -> edit u32 {
  @page_of(cell)[@slot(tick) * layer_size + board * tile_height + cell.row() % tile_height]
}

pub inline fn Reservations.has(self, tick: Tick, cell: Cell) -> Bool {
  @word(tick, taken_cells, cell) & bit_of(cell) != 0
}

// Whether anyone crosses the border between a cell and the one that's a step away.
pub inline fn Reservations.is_border_crossed(
  self,
  tick: Tick,
  cell: Cell,
  dx: Int,
  dy: Int,
) -> Bool {
  at = cell.moved(min(dx, 0), min(dy, 0))
  @word(tick, if dy == 0 { east_borders } else { south_borders }, at) & bit_of(at) != 0
}

// Returns the ticks at which a cell is taken.
pub fn Reservations.ticks_taken(self, cell: Cell) -> Ticks {
  page = @page_of(cell)
  (row, column) = (cell.row() % tile_height, cell.column() % tile_width)
  var slots: u32 = 0
  for slot in 0..=horizon {
    slots |= ((page[slot * layer_size + row] >> column) & 1) << slot
  }

  slots.rotate_right(@present)
}

// Where a route's bit is at each tick, on one kind of board.
data Bits {
  tiles: [u32; horizon + 1] = [0; horizon + 1],
  words: [u32; horizon + 1] = [0; horizon + 1],
  bits: [u32; horizon + 1] = [0; horizon + 1],
}

const counting: Lanes = [0, 1, 2, 3, 4, 5, 6, 7, 8, 9, 10, 11, 12, 13, 14, 15]

inline fn Reservations.locate(self, edit at: Bits, half: Half, cells: Lanes, boards: Lanes) {
  (columns, first, slot) = (u32(@tiling.columns), half * lanes, u32(@slot(half * lanes)))
  for k in 0..lanes {
    at.tiles[first + k] =
      (cells[k] >> 16) / tile_height * columns + (cells[k] & 0xffff) / tile_width
  }

  for k in 0..lanes {
    layer = (slot + counting[k]) % (horizon + 1) * layer_size
    at.words[first + k] = layer + boards[k] * tile_height + (cells[k] >> 16) % tile_height
  }

  for k in 0..lanes { at.bits[first + k] = u32(1) << (cells[k] % tile_width) }
}

// The borders only mean anything at the ticks when the route takes a step.
inline fn Reservations.locate_route(self, route: Route, edit cells: Bits, edit borders: Bits) {
  @locate_half(route, 0, edit cells, edit borders)
  @locate_half(route, 1, edit cells, edit borders)
}

inline fn Reservations.locate_half(
  self,
  route: Route,
  half: Half,
  edit cells: Bits,
  edit borders: Bits,
) {
  (from, to) = (half_before(route, half), half_of(route, half))
  var owners = no_lanes, boards = no_lanes
  for k in 0..lanes { owners[k] = min(from[k], to[k]) }
  for k in 0..lanes {
    boards[k] = if from[k] >> 16 == to[k] >> 16 { east_borders } else { south_borders }
  }

  @locate(edit cells, half, to, [taken_cells; lanes])
  @locate(edit borders, half, owners, boards)
}

inline fn Reservations.word_at(self, at: Bits, tick: Tick) -> edit u32 {
  @pages[@page_numbers[at.tiles[tick]]][at.words[tick]]
}

// The ticks at which a route would end on a taken cell, and would cross a border that another does.
pub data Clashes { cells: Ticks, borders: Ticks }

pub simd fn Reservations.clashes(self, route: Route) -> Clashes {
  simd512.enable()
  var cells = Bits {}, borders = Bits {}
  @locate_route(route, edit cells, edit borders)
  var on_cells: Ticks = 0, on_borders: Ticks = 0, steps = ticks_moving(route)
  for t in reverse 0..=horizon {
    on_cells = on_cells +% on_cells +% u32(Int(@word_at(cells, t) & cells.bits[t] != 0))
  }

  while steps != 0 {
    t = steps.trailing_zeros()
    on_borders |= u32(Int(@word_at(borders, t) & borders.bits[t] != 0)) << t
    steps &= steps - 1
  }

  Clashes { cells: on_cells, borders: on_borders }
}

// Every route passes through here, so a bug in planning is a panic and never a collision.
pub simd fn Reservations.book(edit self, route: Route) {
  simd512.enable()
  var shared: u32 = 0, steps = ticks_moving(route)
  if steps == 0 {
    shared = @book_standing(route[0])
  } else {
    var cells = Bits {}, borders = Bits {}
    @locate_route(route, edit cells, edit borders)
    var arrivals = 1 | ~ticks_alike(
      half => tile_corners(half_of(route, half)),
      half => tile_corners(half_before(route, half)),
    )
    while arrivals != 0 {
      @give_page(cells.tiles[arrivals.trailing_zeros()])
      arrivals &= arrivals - 1
    }

    shared = set_bits(edit @pages, @page_numbers, cells, borders, steps)
  }

  if shared != 0 { panic("a route was booked across another") }
}

inline fn tile_corners(cells: Lanes) -> Lanes {
  var corners = no_lanes
  for k in 0..lanes {
    corners[k] = cells[k] & ~u32(((tile_height - 1) << 16) | (tile_width - 1))
  }

  corners
}

// Returns any of the bits that were set already.
inline fn set_bits(
  edit pages: [Page],
  numbers: [u32],
  cells: Bits,
  borders: Bits,
  steps: Ticks,
) -> u32 {
  var shared: u32 = 0, left = steps
  for t in 0..=horizon {
    shared |= set(edit pages[numbers[cells.tiles[t]]][cells.words[t]], cells.bits[t])
  }

  while left != 0 {
    t = left.trailing_zeros()
    shared |= set(edit pages[numbers[borders.tiles[t]]][borders.words[t]], borders.bits[t])
    left &= left - 1
  }

  shared
}

inline fn set(edit word: u32, bit: u32) -> u32 { replace(edit word, word | bit) & bit }

inline fn Reservations.book_standing(edit self, cell: Cell) -> u32 {
  @give_page(@tiling.tile_of(cell))
  edit page = @page_of(cell)
  (row, bit) = (cell.row() % tile_height, bit_of(cell))
  var before: u32 = 0
  for slot in 0..=horizon {
    before |= page[slot * layer_size + row]
    page[slot * layer_size + row] |= bit
  }

  before & bit
}

inline fn Reservations.give_page(edit self, tile: Size) {
  if @page_numbers[tile] == 0 { @add_page(tile) }
}

fn Reservations.add_page(edit self, tile: Size) {
  @page_numbers[tile] = u32(@pages.size)
  @pages.push([0; page_size])
  @paged_tiles.push(u32(tile))
}

pub simd fn Reservations.cancel(edit self, route: Route) {
  simd512.enable()
  steps = ticks_moving(route)
  if steps == 0 { return @cancel_standing(route[0]) }
  var cells = Bits {}, borders = Bits {}
  @locate_route(route, edit cells, edit borders)
  clear_bits(edit @pages, @page_numbers, cells, borders, steps)
}

inline fn clear_bits(edit pages: [Page], numbers: [u32], cells: Bits, borders: Bits, steps: Ticks) {
  for t in 0..=horizon {
    pages[numbers[cells.tiles[t]]][cells.words[t]] &= ~cells.bits[t]
  }

  var left = steps
  while left != 0 {
    t = left.trailing_zeros()
    pages[numbers[borders.tiles[t]]][borders.words[t]] &= ~borders.bits[t]
    left &= left - 1
  }
}

inline fn Reservations.cancel_standing(edit self, cell: Cell) {
  edit page = @page_of(cell)
  (row, others) = (cell.row() % tile_height, ~bit_of(cell))
  for slot in 0..=horizon { page[slot * layer_size + row] &= others }
}

// Cancels every route.
pub fn Reservations.clear(edit self) {
  for tile in @paged_tiles { @page_numbers[tile] = 0 }
  @paged_tiles.clear()
  @pages.truncate(1)
}

// Moves on by one tick, given every booked route. The present layer is reused as the last.
pub simd fn Reservations.roll(edit self, routes: [Route]) {
  simd512.enable()
  if @pages.size <= 2 * routes.size { @roll_pages() } else { @roll_routes(routes) }
  @present = @slot(1)
}

inline fn Reservations.roll_pages(edit self) {
  (first, second, last) = (@slot(0), @slot(1), @slot(horizon))
  for edit page in @pages {
    kept = tile_in(page, last, taken_cells)
    for k in 0..tile_height { page[first * layer_size + k] = kept[k] }
    for k in tile_height..layer_size { page[second * layer_size + k] = 0 }
  }
}

// This goes a bit at a time, so that with few workers the map's size doesn't matter.
fn Reservations.roll_routes(edit self, routes: [Route]) {
  for route in routes {
    (from, to) = (route[0], route[1])
    @word(0, taken_cells, from) &= ~bit_of(from)
    at = north_west(from, to)
    if from != to { @word(1, borders_between(from, to), at) &= ~bit_of(at) }
  }

  for route in routes {
    @word(0, taken_cells, route[horizon]) |= bit_of(route[horizon])
  }
}

inline fn borders_between(a: Cell, b: Cell) -> Board {
  if a.row() == b.row() { east_borders } else { south_borders }
}

inline fn north_west(a: Cell, b: Cell) -> Cell { Cell { packed: min(a.packed, b.packed) } }
