// The search in space and time. The cells that a worker can be on spread from each tick to the next
// by shifts, a tile at a time, and a route is then traced backward from the chosen end.
//
// Walls and other workers keep most spreads far smaller than they could be. So a spread only works
// on a frame of tiles, which stays in registers, and grows when the cells come to its edge.
part ends

import masks
import cpu/simd512
import ./bitboard {
  Bitboard, Tile, blocks_of, blocks_per_tile, empty_tile, has_any, has_cell, rows_down, rows_up,
  tile_height, tile_width,
}
import ./cell { Cell, margin }
import ./reservations { Reservations, east_borders, south_borders, taken_cells, tile_in }
import ./route { Route, Tick, horizon, standing_at }

// The window is the tiles around a worker that hold every cell within the margin's width of it.
const window_columns = 3
const window_rows = 5
const window_tiles = window_columns * window_rows
const window_width = window_columns * tile_width
const window_height = window_rows * tile_height

// The window's tiles are numbered down each column in turn.
type WindowTile = Int where 0 <= it < window_tiles

// A set of cells in the window, as the rows of one tile after another.
type Patch = [u32; window_tiles * tile_height]

// A rectangle of the window's tiles, which includes both ends of each range.
data Frame { left: FrameColumn, right: FrameColumn, top: FrameRow, bottom: FrameRow }

type FrameColumn = Int where 0 <= it < window_columns
type FrameRow = Int where 0 <= it < window_rows

// It's reused from one search to the next, and never cleared.
pub type Reach {
  pub readonly start: Cell = Cell(0, 0),
  // The window's north-west cell.
  corner: Cell = Cell(0, 0),
  // Where the worker can be at each tick.
  patches: Box<[Patch; horizon + 1]> = Box.of([[0; window_tiles * tile_height]; horizon + 1]),
  // A bit for each tile that a patch uses. The others hold whatever an earlier search left, except
  // that the tiles next to any cell of the following tick's patch are always valid.
  used: [u16; horizon + 1] = [0; horizon + 1],
  // Up to this tick, the worker's cell was given and not spread to.
  last_given: Tick = 0,
  given: Route = standing_at(Cell(0, 0)),
  // These two are scratch space.
  blocks: Box<[u64; 128]> = Box.of([0; 128]),
  scores: Box<[Scores; 128]> = Box.of([[0; 64]; 128]),
}

pub fn Reach.new() -> Reach { Reach {} }

// Finds where a worker can be at each tick, and returns false if it can't last to the horizon. If
// it can step on its goal at the first chance and still get clear, only those ways are kept. Any
// first steps, which have to be free of reservations, are taken as given.
pub simd fn Reach.spread(
  edit self,
  floor: Bitboard,
  reserved: Reservations,
  start: Cell,
  goal: Cell?,
  first_steps: [Cell] = [],
) -> Bool {
  simd512.enable()
  @start = start
  @corner = Cell(
    start.x() / tile_width * tile_width - margin,
    start.y() / tile_height * tile_height - margin,
  )

  @give(0, start)
  var is_goal_given = false
  for index, step in first_steps {
    @give(index + 1, step)
    is_goal_given = goal == step
    if is_goal_given { break }
  }

  (given, wanted) = (@last_given, if is_goal_given { none } else { goal })
  match @spread_from(given, @narrow(given, @given[given]), floor, reserved, wanted) {
    :lasts => true
    :at_goal(tick, frame) => {
      cell = goal else panic("the spread came to it")
      @spread_from(tick, @narrow(tick, cell), floor, reserved, none) is :lasts
        or @spread_from(tick - 1, frame, floor, reserved, none) is :lasts
    }
    :dies_out => {
      if not is_goal_given { return false }
      @last_given = given - 1
      frame = @narrow(given - 1, @given[given - 1])
      @spread_from(given - 1, frame, floor, reserved, none) is :lasts
    }
  }
}

inline fn Reach.give(edit self, tick: Tick, cell: Cell) {
  (x, y) = @place_of(cell)
  tile = x / tile_width * window_rows + y / tile_height
  @store(tick, tile, empty_tile)
  @patches[tick][word_of(x, y)] = u32(1) << (x % tile_width)
  @used[tick] = u16(1) << tile
  @given[tick] = cell
  @last_given = tick
}

// Leaves one cell in a tick's patch, and returns the frame that holds it and its neighbors.
inline fn Reach.narrow(edit self, tick: Tick, only: Cell) -> Frame {
  spec across = only.column() - old @corner.column()
  spec down = only.row() - old @corner.row()

  claim every word in 0..window_tiles * tile_height {
    if result.has_tile(word / tile_height) {
      @patches[tick][word]
        == if word == word_of(across, down) { 1 << (across % tile_width) } else { 0 }
    }
  }

  claim if 0 < across < window_width - 1 and 0 < down < window_height - 1 {
    result.surrounds(across, down)
  }

  (x, y) = @place_of(only)
  frame = Frame {
    left: max(x - 1, 0) / tile_width,
    right: min(x + 1, window_width - 1) / tile_width,
    top: max(y - 1, 0) / tile_height,
    bottom: min(y + 1, window_height - 1) / tile_height,
  }

  for column in [frame.left, frame.right] {
    for row in [frame.top, frame.bottom] { @store(tick, column * window_rows + row, empty_tile) }
  }

  prove every word in 0..window_tiles * tile_height {
    not frame.has_tile(word / tile_height) or @patches[tick][word] == 0
  }

  @patches[tick][word_of(x, y)] = u32(1) << (x % tile_width)
  @used[tick] = frame.tiles()
  frame
}

// Whether a frame has a cell of the window and all its neighbors, so that no step from it is lost.
spec fn Frame.surrounds(self, x: Int, y: Int) -> Bool {
  @left * tile_width < x < (@right + 1) * tile_width - 1
    and @top * tile_height < y < (@bottom + 1) * tile_height - 1
}

// The same, for every cell of the tiles that fill another frame.
spec fn Frame.surrounds_all<columns, rows>(
  self,
  cells: [[Tile; rows]; columns],
  filled: Frame,
) -> Bool {
  every c in 0..columns {
    every r in 0..rows {
      @surrounds_tile(cells[c][r], filled.left + c, filled.top + r)
    }
  }
}

spec fn Frame.surrounds_tile(self, tile: Tile, column: Int, row: Int) -> Bool {
  every y in 0..16 {
    every x in 0..32 {
      not has_cell(tile, x, y) or @surrounds(column * tile_width + x, row * tile_height + y)
    }
  }
}

spec fn Frame.has_tile(self, tile: Int) -> Bool {
  @left <= tile / window_rows <= @right and @top <= tile % window_rows <= @bottom
}

// Returns a bit for each of the frame's tiles.
inline fn Frame.tiles(self) -> u16 {
  claim every tile in 0..16 { ((result >> tile) & 1 == 1) == @has_tile(tile) }

  rows = (u32(2) << @bottom) - (u32(1) << @top)
  columns = (u32(1 << window_rows) << (@right * window_rows)) - (u32(1) << (@left * window_rows))
  u16((rows * 0b00001_00001_00001) & columns)
}

// Why a run of ticks in one frame ended.
data Stop { tick: Tick, is_empty: Bool, is_at_goal: Bool, grown: Frame }

// A spread that comes to the goal stops at that tick, and gives the frame that it came there in.
type Outcome = lasts | dies_out | at_goal(Tick, Frame)

// Spreads on from a tick whose cells are all inside a frame, and not on its edge.
simd fn Reach.spread_from(
  edit self,
  first: Tick,
  first_frame: Frame,
  floor: Bitboard,
  reserved: Reservations,
  goal: Cell?,
) -> Outcome {
  simd512.enable()
  goal_at = @bit_of(goal)
  var tick: Tick = first, frame = first_frame
  while tick < horizon {
    stop = match frame.right - frame.left {
      0 => @run_in_columns<1>(tick, frame, floor, reserved, goal_at)
      1 => @run_in_columns<2>(tick, frame, floor, reserved, goal_at)
      else => @run_in_columns<3>(tick, frame, floor, reserved, goal_at)
    }

    if stop.is_empty { return :dies_out }
    tick = stop.tick
    var added = stop.grown.tiles() & ~frame.tiles()
    while added != 0 {
      @store(tick - 1, added.trailing_zeros(), empty_tile)
      @store(tick, added.trailing_zeros(), empty_tile)
      added &= added - 1
    }

    if stop.is_at_goal { return :at_goal(tick, frame) }
    frame = stop.grown
  }

  :lasts
}

inline fn Reach.run_in_columns<columns>(
  edit self,
  first: Tick,
  frame: Frame,
  floor: Bitboard,
  reserved: Reservations,
  goal_at: (Word, u32),
) -> Stop {
  match frame.bottom - frame.top {
    0 => @run<columns, 1>(first, frame, floor, reserved, goal_at)
    1 => @run<columns, 2>(first, frame, floor, reserved, goal_at)
    2 => @run<columns, 3>(first, frame, floor, reserved, goal_at)
    3 => @run<columns, 4>(first, frame, floor, reserved, goal_at)
    else => @run<columns, 5>(first, frame, floor, reserved, goal_at)
  }
}

// Works out each tick's cells from those of the tick before, in a frame of the given size, until
// they come to its edge or the goal, or there are none.
inline fn Reach.run<columns, rows>(
  edit self,
  first: Tick,
  frame: Frame,
  floor: Bitboard,
  reserved: Reservations,
  goal_at: (Word, u32),
) -> Stop {
  require first < horizon
  require 0 <= frame.left <= window_columns - columns, 0 <= frame.top <= window_rows - rows

  origin = frame.left * window_rows + frame.top
  stride = Int(floor.tiling.columns)
  on_map = floor.tiling.tile_of(@corner) + frame.top * stride + frame.left
  tiles = frame.tiles()
  (goal_word, goal_bit) = within(tiles, goal_at)
  edit patches = @patches.value[..]
  var cells = [[empty_tile; rows]; columns], open = [[empty_tile; rows]; columns]
  var pages = [[u32(0); rows]; columns]
  for c in 0..columns {
    for r in 0..rows {
      word = (origin + c * window_rows + r) * tile_height
      for k in 0..tile_height { cells[c][r][k] = patches[first][word + k] }
      for k in 0..tile_height { open[c][r][k] = floor.tiles[on_map + r * stride + c][k] }
      pages[c][r] = reserved.page_numbers[on_map + r * stride + c]
    }
  }

  var last: Tick = horizon
  for before in first..horizon {
    tick: Tick = before + 1
    slot = reserved.slot(tick)
    edit patch = patches[tick]

    // The cells that can step east, and south.
    var eastward = [[empty_tile; rows]; columns], southward = [[empty_tile; rows]; columns]
    for c in 0..columns {
      for r in 0..rows {
        page = reserved.pages[pages[c][r]]
        taken = tile_in(page, slot, taken_cells)
        (east, south) = (tile_in(page, slot, east_borders), tile_in(page, slot, south_borders))
        here = cells[c][r]
        for k in 0..tile_height { eastward[c][r][k] = here[k] & ~east[k] }
        for k in 0..tile_height { southward[c][r][k] = here[k] & ~south[k] }
        above = if r > 0 { southward[c][r - 1] } else { empty_tile }
        from_north = rows_down(above, southward[c][r])
        from_south = rows_up(here, if r < rows - 1 { cells[c][r + 1] } else { empty_tile })
        from_west = if c > 0 { eastward[c - 1][r] } else { empty_tile }
        to_east = if c < columns - 1 { cells[c + 1][r] } else { empty_tile }
        var next = empty_tile
        for k in 0..tile_height {
          next[k] = spread_row(
            here: here[k],
            from_north: from_north[k],
            from_south: from_south[k] & ~south[k],
            from_west: from_west[k],
            to_east: to_east[k],
            crossed: east[k],
            free: open[c][r][k] & ~taken[k],
          )
        }

        word = (origin + c * window_rows + r) * tile_height
        for k in 0..tile_height { patch[word + k] = next[k] }
        cells[c][r] = next
      }
    }

    @used[tick] = tiles
    if has_any(on_edges(cells)) or not has_any(union(cells)) or patch[goal_word] & goal_bit != 0 {
      last = tick
      break
    }
  }

  grown = grown_around(frame, cells)
  is_at_goal = patches[last][goal_word] & goal_bit != 0
  Stop { tick: last, is_empty: not has_any(union(cells)), is_at_goal, grown }
}

// Adds a row or a column of tiles on each side that the cells have come to.
inline fn grown_around<columns, rows>(frame: Frame, cells: [[Tile; rows]; columns]) -> Frame {
  claim if frame.right == frame.left + columns - 1 and frame.bottom == frame.top + rows - 1 {
    result.surrounds_all(cells, frame)
  }

  Frame {
    left: frame.left - Int(column_meets(cells, 0, west_edge)),
    right: frame.right + Int(column_meets(cells, columns - 1, east_edge)),
    top: frame.top - Int(row_meets(cells, 0, north_edge)),
    bottom: frame.bottom + Int(row_meets(cells, rows - 1, south_edge)),
  }
}

inline fn column_meets<columns, rows>(
  cells: [[Tile; rows]; columns],
  column: Int,
  edge: Tile,
) -> Bool {
  claim result or every r in 0..rows {
    every k in 0..16 { cells[column][r][k] & edge[k] == 0 }
  }

  meets(column_union(cells, column), edge)
}

inline fn row_meets<columns, rows>(cells: [[Tile; rows]; columns], row: Int, edge: Tile) -> Bool {
  claim result or every c in 0..columns {
    every k in 0..16 { cells[c][row][k] & edge[k] == 0 }
  }

  meets(row_union(cells, row), edge)
}

// Whether no cell is in the outermost row or column of a frame's tiles.
spec fn keep_off_edges<columns, rows>(cells: [[Tile; rows]; columns]) -> Bool {
  (every c in 0..columns {
    cells[c][0][0] == 0 and cells[c][rows - 1][tile_height - 1] == 0
  })
    and every r in 0..rows {
      every y in 0..16 {
        not has_cell(cells[0][r], 0, y) and not has_cell(cells[columns - 1][r], 31, y)
      }
    }
}

spec fn includes(all: Tile, tile: Tile) -> Bool {
  every k in 0..16 { tile[k] & ~all[k] == 0 }
}

// These lay a frame's tiles over each other.
inline fn column_union<columns, rows>(cells: [[Tile; rows]; columns], column: Int) -> Tile {
  claim every r in 0..rows { includes(result, cells[column][r]) }

  var all = cells[column][0]
  for r in 1..rows {
    for k in 0..tile_height { all[k] |= cells[column][r][k] }
  }

  all
}

inline fn row_union<columns, rows>(cells: [[Tile; rows]; columns], row: Int) -> Tile {
  claim every c in 0..columns { includes(result, cells[c][row]) }

  var all = cells[0][row]
  for c in 1..columns {
    for k in 0..tile_height { all[k] |= cells[c][row][k] }
  }

  all
}

inline fn union<columns, rows>(cells: [[Tile; rows]; columns]) -> Tile {
  var all = column_union(cells, 0)
  for c in 1..columns {
    column = column_union(cells, c)
    for k in 0..tile_height { all[k] |= column[k] }
  }

  all
}

inline fn on_edges<columns, rows>(cells: [[Tile; rows]; columns]) -> Tile {
  claim if every k in 0..16 { result[k] == 0 } { keep_off_edges(cells) }

  (left, right) = (column_union(cells, 0), column_union(cells, columns - 1))
  (top, bottom) = (row_union(cells, 0), row_union(cells, rows - 1))
  var found = empty_tile
  for k in 0..tile_height {
    sides = (left[k] & west_edge[k]) | (right[k] & east_edge[k])
    found[k] = (sides | (top[k] & north_edge[k])) | (bottom[k] & south_edge[k])
  }

  found
}

const west_edge: Tile = [1; tile_height]
const east_edge: Tile = [1 << 31; tile_height]
const north_edge: Tile = full_row(0)
const south_edge: Tile = full_row(tile_height - 1)

fn full_row(row: Int) -> Tile {
  var tile = empty_tile
  tile[row] = u32.max_value()
  tile
}

inline fn meets(a: Tile, b: Tile) -> Bool {
  claim result == any k in 0..tile_height { a[k] & b[k] != 0 }

  masks.bitmask_x16(k => a[k] & b[k] != 0) != 0
}

// A bit of `crossed` closes the border between its column and the next. The row goes on in the
// tiles to either side, and `from_west` is those cells of the western one that may step east.
inline fn spread_row(
  here: u32,
  from_north: u32,
  from_south: u32,
  from_west: u32,
  to_east: u32,
  crossed: u32,
  free: u32,
) -> u32 {
  claim every x in 0..32 {
    has_bit(result, x)
      == (has_bit(free, x)
        and (has_bit(here, x)
          or has_bit(from_north, x)
          or has_bit(from_south, x)
          or (has_bit(here, x - 1) and not has_bit(crossed, x - 1))
          or has_bit(from_west, x + 31)
          or ((has_bit(here, x + 1) or has_bit(to_east, x - 31)) and not has_bit(crossed, x))))
  } by bits

  eastward = ((here & ~crossed) <<% 1) | (from_west >> 31)
  westward = ((here >> 1) | (to_east <<% 31)) & ~crossed
  (((here | from_north | eastward) | from_south) | westward) & free
}

spec fn has_bit(row: u32, column: Int) -> Bool { 0 <= column < 32 and (row >> column) & 1 == 1 }

inline fn Reach.load(self, tick: Tick, tile: WindowTile) -> Tile {
  var rows = empty_tile
  for k in 0..tile_height { rows[k] = @patches[tick][tile * tile_height + k] }
  rows
}

inline fn Reach.store(edit self, tick: Tick, tile: WindowTile, rows: Tile) {
  claim every word in 0..window_tiles * tile_height {
    @patches[tick][word]
      == if word / tile_height == tile {
        rows[word % tile_height]
      } else {
        (old @patches)[tick][word]
      }
  }

  edit patch = @patches[tick]
  for k in 0..tile_height { patch[tile * tile_height + k] = rows[k] }
}

type Word = Int where 0 <= it < window_tiles * tile_height

// Returns a cell's word and bit in a patch, with no bit if it's outside the window.
inline fn Reach.bit_of(self, cell: Cell?) -> (Word, u32) {
  (x, y) = @place_of(cell else return (0, 0))
  if not (0 <= x < window_width and 0 <= y < window_height) { return (0, 0) }
  (word_of(x, y), u32(1) << (x % tile_width))
}

// Drops the bit unless it's in one of the given tiles.
inline fn within(tiles: u16, at: (Word, u32)) -> (Word, u32) {
  (at.0, at.1 * u32((tiles >> (at.0 / tile_height)) & 1))
}

pub inline fn Reach.has(self, tick: Tick, cell: Cell) -> Bool {
  (word, bit) = within(@used[tick], @bit_of(cell))
  @patches[tick][word] & bit != 0
}

inline fn Reach.place_of(self, cell: Cell) -> (Int, Int) {
  (cell.column() - @corner.column(), cell.row() - @corner.row())
}

inline fn word_of(x: Int, y: Int) -> Word {
  require 0 <= x < window_width, 0 <= y < window_height

  x / tile_width * window_height + y
}

// Traces a route back from an end, through the reservations that the spread was given. It waits
// wherever it can, which going backward means that the worker sets off early and never puts off its
// steps from one refresh to the next.
pub fn Reach.trace(self, end: Cell, reserved: Reservations) -> Route {
  @trace_back(end, reserved, (_, _) => false)
}

// Like `trace`, but given a choice of steps it avoids the cells that are taken in `shunned` too.
pub fn Reach.trace_shunning(
  self,
  end: Cell,
  reserved: Reservations,
  shunned: Reservations,
) -> Route {
  @trace_back(end, reserved, (tick, cell) => shunned.has(tick, cell))
}

inline fn Reach.trace_back(
  self,
  end: Cell,
  reserved: Reservations,
  is_shunned: fn(Tick, Cell) -> Bool,
) -> Route {
  require @has(horizon, end)

  var cells = @given, to = end
  cells[horizon] = end
  var (x, y) = @place_of(end)
  for tick in reverse @last_given + 1..horizon {
    patch = @patches[tick]
    if not is_in(patch, x, y) {
      (dx, dy) = step_back(patch, x, y, (dx, dy) => {
        from = to.moved(dx, dy)
        if reserved.is_border_crossed(tick + 1, to, dx, dy) { return :barred }
        if is_shunned(tick, from) { :shunned } else { :clear }
      })

      (x, y, to) = (x + dx, y + dy, to.moved(dx, dy))
    }

    cells[tick] = to
  }

  cells
}

// Like `Reach.has`, for a cell that's on or next to one that the worker can be on a tick later.
inline fn is_in(patch: Patch, x: Int, y: Int) -> Bool {
  (patch[(x >> 5) * window_height + y] >> (x & 31)) & 1 == 1
}

// Whether a traced route may step back to a neighbor.
type Access = clear | shunned | barred

// Returns the step to a neighbor that's in the patch. It's the first that's clear, or else the last
// that's only shunned.
inline fn step_back(patch: Patch, x: Int, y: Int, access: fn(Int, Int) -> Access) -> (Int, Int) {
  (east, west) = (is_in(patch, x + 1, y), is_in(patch, x - 1, y))
  (south, north) = (is_in(patch, x, y + 1), is_in(patch, x, y - 1))

  // Every cell that's reached was reached from somewhere, so a lone neighbor needs no more tests.
  var possible = (0, 0)
  if east {
    if not (west | south | north) { return (1, 0) }
    match access(1, 0) {
      :clear => return (1, 0)
      :shunned => possible = (1, 0)
      :barred => {}
    }
  }

  if west {
    if not (east | south | north) { return (-1, 0) }
    match access(-1, 0) {
      :clear => return (-1, 0)
      :shunned => possible = (-1, 0)
      :barred => {}
    }
  }

  if south {
    if not (east | west | north) { return (0, 1) }
    match access(0, 1) {
      :clear => return (0, 1)
      :shunned => possible = (0, 1)
      :barred => {}
    }
  }

  if north and (possible == (0, 0) or access(0, -1) is not :barred) { return (0, -1) }
  if possible == (0, 0) {
    panic("every cell that's reached was reached from somewhere")
  }

  possible
}
