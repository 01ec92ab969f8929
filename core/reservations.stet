// The rolling stack of bitboards, which says what is reserved at each tick but not by whom.
//
// All the ticks of one tile are kept together, in a page, which a search reads straight through. A
// tile gets its page when a route first comes to it.
part proofs/spots

import cpu/simd512
import ./bitboard { Tile, Tiling, bit_of, empty_tile, tile_height, tile_width }
import ./cell { Cell, Side }
import ./route {
  Half, Lanes, Route, Tick, Ticks, half_before, half_of, horizon, lanes, no_lanes, ticks_alike,
  take_first, ticks_moving,
}

// Each tick has a layer of three boards: the cells that are stood on, and the borders between cells
// that were crossed to get there, which are recorded at the cell to the west or north. A crossing
// needs no direction, since two workers that crossed the same way would also share a cell.
pub type Board = Int where 0 <= it < 3

pub const taken_cells = 0
pub const east_borders = 1
pub const south_borders = 2

const layer_size = 3 * tile_height
const page_size = (horizon + 1) * layer_size

// The layers are a ring, so rolling forward moves no memory.
pub type Page = [u32; page_size]

pub type Reservations {
  pub readonly tiling: Tiling,
  // Each tile's page. Those that have none share page 0, which stays empty.
  pub readonly page_numbers: List<u32>,
  pub readonly pages: List<Page> = [[0; page_size]],
  paged_tiles: List<u32> = [],
  present: Tick = 0,
}
  claim @page_numbers.size == @tiling.size() and @pages.size == @paged_tiles.size + 1
  // No two tiles share any other page.
  claim every tile, number in @page_numbers {
    number < @pages.size and (number == 0 or @paged_tiles[number - 1] == tile)
  }
  claim every word in 0..page_size { @pages[0][word] == 0 }

// Something that can be reserved: a cell or one of its borders, at a tick.
pub data Place { tick: Tick, board: Board, cell: Cell }

pub spec fn Place.at(self, tick: Tick) -> Place { Place { ..self, tick } }

pub spec fn stood_on(route: Route, tick: Tick) -> Place {
  Place { tick, board: taken_cells, cell: route[tick] }
}

// It only means anything if the route takes a step that ends at the tick.
pub spec fn crossed(route: Route, tick: Tick) -> Place {
  (from, to) = (route[max(tick - 1, 0)], route[tick])
  Place { tick, board: borders_between(from, to), cell: north_west(from, to) }
}

pub spec fn takes(route: Route, place: Place) -> Bool {
  opaque
  tick = place.tick
  place == stood_on(route, tick)
    or (tick > 0 and route[tick] != route[tick - 1] and place == crossed(route, tick))
}

pub spec fn fits(route: Route, tiling: Tiling) -> Bool {
  every tick in 0..=horizon { tiling.covers(route[tick]) }
}

pub spec fn Reservations.holds(self, place: Place) -> Bool {
  opaque

  claim if result { @tiling.covers(place.cell) }

  @tiling.covers(place.cell) and is_set(@pages, @page_numbers, spot_of(@tiling, @present, place))
}

// What's held a tick later. The last cells are kept, and no border is crossed to stay on them.
pub spec fn Reservations.will_hold(self, place: Place) -> Bool {
  place.can_be_rolled_to() and @holds(place.before_roll())
}

pub spec fn Place.can_be_rolled_to(self) -> Bool { @board == taken_cells or 0 < @tick < horizon }

pub spec fn Place.before_roll(self) -> Place { @at(min(@tick + 1, horizon)) }

pub fn Reservations.new(width: Side, height: Side) -> Reservations {
  claim result.tiling == Tiling(width, height)
  claim every place: Place { not result.holds(place) }

  tiling = Tiling(width, height)
  Reservations { tiling, page_numbers: List.filled(tiling.size(), u32(0)) }
}

// Returns where a tick's layer is in each page.
pub inline fn Reservations.slot(self, tick: Tick) -> Tick { (@present + tick) % (horizon + 1) }

pub inline fn tile_in(page: Page, slot: Tick, board: Board) -> Tile {
  claim every k in 0..tile_height {
    result[k] == page[slot * layer_size + board * tile_height + k]
  }

  var rows = empty_tile
  for k in 0..tile_height { rows[k] = page[slot * layer_size + board * tile_height + k] }
  rows
}

pub inline fn Reservations.page_of(self, cell: Cell) -> read Page {
  @pages[@page_numbers[@tiling.tile_of(cell)]]
}

inline fn Reservations.word(self, tick: Tick, board: Board, cell: Cell) -> u32 {
  @page_of(cell)[word_index(@slot(tick), board, cell)]
}

inline fn word_index(slot: Tick, board: Board, cell: Cell) -> Int {
  slot * layer_size + board * tile_height + cell.row() % tile_height
}

pub inline fn Reservations.has(self, tick: Tick, cell: Cell) -> Bool {
  claim if @tiling.covers(cell) { result == @holds(Place { tick, board: taken_cells, cell }) }

  @word(tick, taken_cells, cell) & bit_of(cell) != 0
}

// Whether anyone crosses the border between a cell and the one that's a step away.
pub inline fn Reservations.is_border_crossed(
  self,
  tick: Tick,
  cell: Cell,
  dx: Int,
  dy: Int,
) -> Bool {
  at = cell.moved(min(dx, 0), min(dy, 0))
  @word(tick, if dy == 0 { east_borders } else { south_borders }, at) & bit_of(at) != 0
}

// Returns the ticks at which a cell is taken.
pub fn Reservations.ticks_taken(self, cell: Cell) -> Ticks {
  claim if @tiling.covers(cell) {
    every tick in 0..32 {
      has_bit32(result, tick) == @holds(Place { tick, board: taken_cells, cell })
    }
  }

  page = @page_of(cell)
  (row, column) = (cell.row() % tile_height, cell.column() % tile_width)
  var slots: u32 = 0
  for slot in 0..horizon + 1 {
    invariant every k in 0..32 {
      has_bit32(slots, k) == (k < slot and has_bit32(page[k * layer_size + row], column))
    }

    slots |= ((page[slot * layer_size + row] >> column) & 1) << slot
  }

  proof turns_back(slots, @present)
  slots.rotate_right(@present)
}

// Where a route's bit is at each tick, on one kind of board.
data Bits {
  tiles: [u32; horizon + 1] = [0; horizon + 1],
  words: [u32; horizon + 1] = [0; horizon + 1],
  bits: [u32; horizon + 1] = [0; horizon + 1],
}

const counting: Lanes = [0, 1, 2, 3, 4, 5, 6, 7, 8, 9, 10, 11, 12, 13, 14, 15]

inline fn Reservations.locate(self, edit at: Bits, half: Half, cells: Lanes, boards: Lanes) {
  claim every k in 0..lanes {
    if boards[k] < 3 {
      at.points_to(half * lanes + k, spot_of(@tiling, @present, Place {
        tick: half * lanes + k,
        board: boards[k],
        cell: Cell { packed: cells[k] },
      }))
    }
  }

  claim every tick in 0..=horizon { tick / lanes == half or at.agrees_at(tick, old at) }

  (columns, first, slot) = (u32(@tiling.columns), half * lanes, u32(@slot(half * lanes)))
  for k in 0..lanes {
    at.tiles[first + k] =
      (cells[k] >> 16) / tile_height * columns + (cells[k] & 0xffff) / tile_width
  }

  for k in 0..lanes {
    layer = (slot + counting[k]) % (horizon + 1) * layer_size
    at.words[first + k] = layer + boards[k] * tile_height + (cells[k] >> 16) % tile_height
  }

  for k in 0..lanes { at.bits[first + k] = u32(1) << (cells[k] % tile_width) }
}

// The borders only mean anything at the ticks when the route takes a step.
inline fn Reservations.locate_route(self, route: Route, edit cells: Bits, edit borders: Bits) {
  claim every tick in 0..=horizon {
    cells.points_to(tick, spot_of(@tiling, @present, stood_on(route, tick)))
  }

  claim every tick in 0..=horizon {
    borders.points_to(tick, spot_of(@tiling, @present, crossed(route, tick)))
  }

  @locate_half(route, 0, edit cells, edit borders)
  @locate_half(route, 1, edit cells, edit borders)
}

inline fn Reservations.locate_half(
  self,
  route: Route,
  half: Half,
  edit cells: Bits,
  edit borders: Bits,
) {
  claim every tick in 0..=horizon {
    if tick / lanes == half {
      cells.points_to(tick, spot_of(@tiling, @present, stood_on(route, tick)))
        and borders.points_to(tick, spot_of(@tiling, @present, crossed(route, tick)))
    } else {
      cells.agrees_at(tick, old cells) and borders.agrees_at(tick, old borders)
    }
  }

  (from, to) = (half_before(route, half), half_of(route, half))
  var owners = no_lanes, boards = no_lanes
  for k in 0..lanes { owners[k] = min(from[k], to[k]) }
  for k in 0..lanes {
    boards[k] = if from[k] >> 16 == to[k] >> 16 { east_borders } else { south_borders }
  }

  prove every k in 0..lanes {
    boards[k] == crossed(route, half * lanes + k).board
      and owners[k] == crossed(route, half * lanes + k).cell.packed
  }

  @locate(edit cells, half, to, [taken_cells; lanes])
  @locate(edit borders, half, owners, boards)
}

inline fn Reservations.word_at(self, at: Bits, tick: Tick) -> u32 {
  @pages[@page_numbers[at.tiles[tick]]][at.words[tick]]
}

// The ticks at which a route would end on a taken cell, and would cross a border that another does.
pub data Clashes { cells: Ticks, borders: Ticks }

pub simd fn Reservations.clashes(self, route: Route) -> Clashes {
  claim if fits(route, @tiling) {
    every tick in 0..32 {
      has_bit32(result.cells, tick) == @holds(stood_on(route, tick))
    }
  }

  simd512.enable()
  var cells = Bits {}, borders = Bits {}
  @locate_route(route, edit cells, edit borders)
  var on_cells: Ticks = 0, on_borders: Ticks = 0, steps = ticks_moving(route)
  for t in reverse 0..horizon + 1 {
    invariant every k in t..32 {
      has_bit32(on_cells, k - t)
        == is_set(@pages, @page_numbers, spot_of(@tiling, @present, stood_on(route, k)))
    }

    on_cells = on_cells +% on_cells +% u32(Int(@word_at(cells, t) & cells.bits[t] != 0))
  }

  while steps != 0 {
    t = steps.trailing_zeros()
    on_borders |= u32(Int(@word_at(borders, t) & borders.bits[t] != 0)) << t
    steps &= steps - 1
  }

  Clashes { cells: on_cells, borders: on_borders }
}

// It panics if any place is held already, so a bug in planning is never a collision.
pub simd fn Reservations.book(edit self, route: Route) {
  claim if fits(route, @tiling) {
    every place: Place {
      @holds(place) == ((old self).holds(place) or takes(route, place))
    }
  }

  claim if fits(route, @tiling) {
    every place: Place { not ((old self).holds(place) and takes(route, place)) }
  }

  simd512.enable()
  steps = ticks_moving(route)
  shared = if steps == 0 { @book_standing(route[0]) } else { @book_walk(route, steps) }
  if shared != 0 { panic("a route was booked across another") }
  proof if steps == 0 { stays_put(route) }
}

// This and `book_standing` return any of the bits that were set already.
inline fn Reservations.book_walk(edit self, route: Route, steps: Ticks) -> u32 {
  proved require are_steps(steps, route)
  claim if fits(route, @tiling) {
    every place: Place {
      @holds(place) == ((old self).holds(place) or takes(route, place))
    }
  }

  claim if fits(route, @tiling) and result == 0 {
    every place: Place { not ((old self).holds(place) and takes(route, place)) }
  }

  var cells = Bits {}, borders = Bits {}
  @locate_route(route, edit cells, edit borders)
  @give_pages(route, cells)
  proof if fits(route, @tiling) {
    finds_what_it_takes(@tiling, @present, route, cells, borders, steps)
  }

  set_bits(edit @pages, @page_numbers, cells, borders, steps)
}

inline fn Reservations.give_pages(edit self, route: Route, cells: Bits) {
  proved require every tick in 0..=horizon { cells.tiles[tick] == @tiling.tile_of(route[tick]) }
  claim every tick in 0..=horizon { has_page(@page_numbers, @tiling.tile_of(route[tick])) }
  claim every place: Place { @holds(place) == (old self).holds(place) }

  var arrivals = ticks_arriving(route)
  while arrivals != 0 {
    invariant every tick in 0..32 {
      has_bit32(arrivals, tick)
        or has_page(@page_numbers, cells.tiles[tick])
        or (tick > 0 and share_a_tile(route[tick], route[tick - 1]))
    }

    @give_page(cells.tiles[take_first(edit arrivals)])
  }
}

// Returns the ticks at which a route comes to a tile.
inline fn ticks_arriving(route: Route) -> Ticks {
  claim every tick in 0..32 {
    has_bit32(result, tick) or (tick > 0 and share_a_tile(route[tick], route[tick - 1]))
  }

  1 | ~ticks_alike(
    half => tile_corners(half_of(route, half)),
    half => tile_corners(half_before(route, half)),
  )
}

inline fn tile_corners(cells: Lanes) -> Lanes {
  var corners = no_lanes
  for k in 0..lanes {
    corners[k] = cells[k] & ~u32(((tile_height - 1) << 16) | (tile_width - 1))
  }

  corners
}

// Returns any of the bits that were set already.
inline fn set_bits(
  edit pages: [Page],
  numbers: [u32],
  cells: Bits,
  borders: Bits,
  steps: Ticks,
) -> u32 {
  proved require is_paged(pages, numbers)
  proved require every t in 0..=horizon {
    has_page(numbers, cells.tiles[t]) and has_page(numbers, borders.tiles[t])
  }

  claim is_paged(pages, numbers)
  claim every spot: Spot {
    is_set(pages, numbers, spot)
      == (is_set(old pages, numbers, spot) or is_among(spot, cells, borders, steps, 0))
  }

  claim if result == 0 {
    every spot: Spot {
      not (is_set(old pages, numbers, spot) and is_among(spot, cells, borders, steps, 0))
    }
  }

  var shared: u32 = 0, left = steps
  for t in 0..horizon + 1 {
    invariant every spot: Spot {
      is_set(pages, numbers, spot)
        == (is_set(old pages, numbers, spot) or any k in 0..t { cells.has(k, spot) })
    }

    invariant if shared == 0 {
      every spot: Spot {
        every k in 0..t {
          not (is_set(old pages, numbers, spot) and cells.has(k, spot))
        }
      }
    }

    shared |= set(edit pages, numbers, cells.tiles[t], cells.words[t], cells.bits[t])
  }

  while left != 0 {
    invariant every k in 0..32 { has_bit32(steps, k) or not has_bit32(left, k) }
    invariant every spot: Spot {
      is_set(pages, numbers, spot)
        == (is_set(old pages, numbers, spot) or is_among(spot, cells, borders, steps, left))
    }

    invariant if shared == 0 {
      every spot: Spot {
        not (is_set(old pages, numbers, spot) and is_among(spot, cells, borders, steps, left))
      }
    }

    t = take_first(edit left)
    shared |= set(edit pages, numbers, borders.tiles[t], borders.words[t], borders.bits[t])
  }

  shared
}

inline fn set(edit pages: [Page], numbers: [u32], tile: Size, word: Int, bits: u32) -> u32 {
  proved require is_paged(pages, numbers) and has_page(numbers, tile)
  claim is_paged(pages, numbers)
  claim every spot: Spot {
    is_set(pages, numbers, spot)
      == (is_set(old pages, numbers, spot) or spot.is_in(tile, word, bits))
  }

  claim if result == 0 {
    every spot: Spot {
      not (is_set(old pages, numbers, spot) and spot.is_in(tile, word, bits))
    }
  }

  edit row = pages[numbers[tile]][word]
  replace(edit row, row | bits) & bits
}

inline fn Reservations.book_standing(edit self, cell: Cell) -> u32 {
  claim if @tiling.covers(cell) {
    every place: Place {
      @holds(place) == ((old self).holds(place) or place.is_on(cell))
    }
  }

  claim if result == 0 {
    every place: Place { not ((old self).holds(place) and place.is_on(cell)) }
  }

  @give_page(@tiling.tile_of(cell))
  set_in_every_layer(
    edit @pages[@page_numbers[@tiling.tile_of(cell)]],
    cell.row() % tile_height,
    bit_of(cell),
  )
}

inline fn set_in_every_layer(edit page: Page, row: Size, bit: u32) -> u32 {
  proved require row < tile_height
  claim every word in 0..page_size {
    page[word] == if word % layer_size == row { (old page)[word] | bit } else { (old page)[word] }
  }

  claim if result == 0 {
    every word in 0..page_size { word % layer_size != row or (old page)[word] & bit == 0 }
  }

  var before: u32 = 0
  for slot in 0..horizon + 1 {
    before |= page[slot * layer_size + row]
    page[slot * layer_size + row] |= bit
  }

  before & bit
}

inline fn Reservations.give_page(edit self, tile: Size) {
  if @page_numbers[tile] == 0 { @add_page(tile) }
}

fn Reservations.add_page(edit self, tile: Size) {
  proved require not has_page(@page_numbers, tile)
  claim every other: Int {
    has_page(@page_numbers, other) == (other == tile or has_page(old @page_numbers, other))
  }

  claim every place: Place { @holds(place) == (old self).holds(place) }

  @page_numbers[tile] = u32(@pages.size)
  @pages.push([0; page_size])
  @paged_tiles.push(u32(tile))
}

pub simd fn Reservations.cancel(edit self, route: Route) {
  claim if fits(route, @tiling) {
    every place: Place {
      @holds(place) == ((old self).holds(place) and not takes(route, place))
    }
  }

  simd512.enable()
  steps = ticks_moving(route)
  proof if steps == 0 { stays_put(route) }
  if steps == 0 { return @cancel_standing(route[0]) }
  var cells = Bits {}, borders = Bits {}
  @locate_route(route, edit cells, edit borders)
  proof if fits(route, @tiling) {
    finds_what_it_takes(@tiling, @present, route, cells, borders, steps)
  }

  clear_bits(edit @pages, @page_numbers, cells, borders, steps)
}

inline fn clear_bits(edit pages: [Page], numbers: [u32], cells: Bits, borders: Bits, steps: Ticks) {
  proved require is_paged(pages, numbers)
  claim is_paged(pages, numbers)
  claim every spot: Spot {
    is_set(pages, numbers, spot)
      == (is_set(old pages, numbers, spot) and not is_among(spot, cells, borders, steps, 0))
  }

  for t in 0..horizon + 1 {
    invariant every spot: Spot {
      is_set(pages, numbers, spot)
        == (is_set(old pages, numbers, spot) and not any k in 0..t { cells.has(k, spot) })
    }

    unset(edit pages, numbers, cells.tiles[t], cells.words[t], cells.bits[t])
  }

  var left = steps
  while left != 0 {
    invariant every k in 0..32 { has_bit32(steps, k) or not has_bit32(left, k) }
    invariant every spot: Spot {
      is_set(pages, numbers, spot)
        == (is_set(old pages, numbers, spot) and not is_among(spot, cells, borders, steps, left))
    }

    t = take_first(edit left)
    unset(edit pages, numbers, borders.tiles[t], borders.words[t], borders.bits[t])
  }
}

inline fn unset(edit pages: [Page], numbers: [u32], tile: Size, word: Int, bits: u32) {
  proved require is_paged(pages, numbers)
  claim is_paged(pages, numbers)
  claim every spot: Spot {
    is_set(pages, numbers, spot)
      == (is_set(old pages, numbers, spot) and not spot.is_in(tile, word, bits))
  }

  pages[numbers[tile]][word] &= ~bits
}

inline fn Reservations.cancel_standing(edit self, cell: Cell) {
  claim if @tiling.covers(cell) {
    every place: Place {
      @holds(place) == ((old self).holds(place) and not place.is_on(cell))
    }
  }

  unset_in_every_layer(
    edit @pages[@page_numbers[@tiling.tile_of(cell)]],
    cell.row() % tile_height,
    bit_of(cell),
  )
}

inline fn unset_in_every_layer(edit page: Page, row: Size, bit: u32) {
  proved require row < tile_height
  claim every word in 0..page_size {
    page[word] == if word % layer_size == row { (old page)[word] & ~bit } else { (old page)[word] }
  }

  for slot in 0..horizon + 1 { page[slot * layer_size + row] &= ~bit }
}

// Cancels every route.
pub fn Reservations.clear(edit self) {
  claim every place: Place { not @holds(place) }

  edit numbers = @page_numbers[..]
  for tile in @paged_tiles { numbers[tile] = 0 }

  @paged_tiles.clear()
  @pages.truncate(1)
}

// Moves on by one tick, given every booked route. The present layer is reused as the last.
pub simd fn Reservations.roll(edit self, routes: [Route]) {
  proved require every place: Place {
    @holds(place) == any route in routes { takes(route, place) }
  }

  claim every place: Place { @holds(place) == (old self).will_hold(place) }

  simd512.enable()
  if @pages.size <= 2 * routes.size { @roll_pages() } else { @roll_routes(routes) }
  @turn_ring()
}

inline fn Reservations.turn_ring(edit self) {
  claim every place: Place {
    @holds(place) == (old self).holds(place.at((place.tick + 1) % (horizon + 1)))
  }

  @present = @slot(1)
}

inline fn Reservations.roll_pages(edit self) {
  claim every place: Place { @holds(place) == (old self).holds_once_rolled(place) }

  roll_layers(edit @pages, @slot(0), @slot(1), @slot(horizon))
}

inline fn roll_layers(edit pages: [Page], first: Tick, second: Tick, last: Tick) {
  claim every number in 0..pages.size {
    is_rolled(pages[number], (old pages)[number], first, second, last)
  }

  for edit page in pages { roll_page(edit page, first, second, last) }
}

inline fn roll_page(edit page: Page, first: Tick, second: Tick, last: Tick) {
  claim is_rolled(page, old page, first, second, last)

  kept = tile_in(page, last, taken_cells)
  for k in 0..tile_height { page[first * layer_size + k] = kept[k] }
  for k in tile_height..layer_size { page[second * layer_size + k] = 0 }
}

// This goes a bit at a time, so that with few workers the map's size doesn't matter.
fn Reservations.roll_routes(edit self, routes: [Route]) {
  proved require every place: Place {
    @holds(place) == any route in routes { takes(route, place) }
  }

  claim every place: Place { @holds(place) == (old self).holds_once_rolled(place) }

  for done, route in routes {
    invariant every place: Place {
      @holds(place)
        == ((old self).holds(place)
          and not (place.is_past() and any k in 0..done { takes(routes[k], place) }))
    }

    (from, to) = (route[0], route[1])
    @free(Place { tick: 0, board: taken_cells, cell: from })
    if from != to {
      @free(Place { tick: 1, board: borders_between(from, to), cell: north_west(from, to) })
    }
  }

  for done, route in routes {
    invariant every place: Place {
      @holds(place)
        == if place.is_past() {
          any k in 0..done { place.is_on(routes[k][horizon]) }
        } else {
          (old self).holds(place)
        }
    }

    @keep(route[horizon])
  }
}

inline fn Reservations.free(edit self, freed: Place) {
  proved require @tiling.covers(freed.cell)
  claim every place: Place {
    @holds(place) == ((old self).holds(place) and place != freed)
  }

  Place { tick, board, cell } = freed
  word = word_index(@slot(tick), board, cell)
  unset(edit @pages, @page_numbers, @tiling.tile_of(cell), word, bit_of(cell))
}

// Puts a cell from the last layer in the present one too.
inline fn Reservations.keep(edit self, cell: Cell) {
  spec kept = Place { tick: 0, board: taken_cells, cell }

  proved require @holds(kept.at(horizon))
  claim every place: Place { @holds(place) == ((old self).holds(place) or place == kept) }

  word = word_index(@slot(0), taken_cells, cell)
  prove spot_of(@tiling, @present, kept).word == word
  _ = set(edit @pages, @page_numbers, @tiling.tile_of(cell), word, bit_of(cell))
}

inline fn borders_between(a: Cell, b: Cell) -> Board {
  if a.row() == b.row() { east_borders } else { south_borders }
}

inline fn north_west(a: Cell, b: Cell) -> Cell { Cell { packed: min(a.packed, b.packed) } }
