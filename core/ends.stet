// Chooses where a route ends, from the cells that a spread has left at the horizon.
part of reach

// A score for each cell of a block of 8 by 8, in reading order.
pub type Scores = [u8; 64]

// The window's blocks are numbered tile by tile.
type Block = Int where 0 <= it < 128

// Returns an end with the highest score, of those that the worker can be on at the given tick. One
// that scores 0 is never chosen. The scores of a block are asked for by its north-west cell.
pub simd fn Reach.best_end(edit self, tick: Tick, luck: u64, score: fn(Cell) -> Scores) -> Cell? {
  simd512.enable()
  var occupied: u64 = 0, occupied_after: u64 = 0, tiles = @used[tick] & @used[horizon]
  while tiles != 0 {
    tile = tiles.trailing_zeros()
    tiles &= tiles - 1
    blocks = blocks_of(both(@load(tick, tile), @load(horizon, tile)))
    var bits: u8 = 0
    for k in 0..blocks_per_tile { @blocks[tile * blocks_per_tile + k] = blocks[k] }
    for k in 0..blocks_per_tile {
      bits |= if blocks[k] != 0 { u8(1) << k } else { 0 }
    }

    placed = u64(bits) << (tile % 8 * blocks_per_tile)
    occupied |= if tile < 8 { placed } else { 0 }
    occupied_after |= if tile < 8 { 0 } else { placed }
  }

  var highest = [u8(0); 64], scored = [u8(0); 128], count = 0
  for half in 0..2 {
    var left = if half == 0 { occupied } else { occupied_after }
    while left != 0 {
      block = 64 * half + left.trailing_zeros()
      left &= left - 1
      var scores = score(@corner_of(block))
      cells = @blocks[block]
      for k in 0..64 {
        scores[k] = if (cells >> k) & 1 == 1 { scores[k] } else { 0 }
      }

      for k in 0..64 { highest[k] = max(highest[k], scores[k]) }
      @scores[count] = scores
      scored[count] = u8(block)
      count += 1
    }
  }

  var best: u8 = 0
  for k in 0..64 { best = max(best, highest[k]) }
  if best == 0 { return none }

  var draw = @draw(luck)
  for index in 0..count {
    var cells = masks.bitmask_x64(k => @scores[index][k] == best)
    while cells != 0 {
      draw.offer(@corner_of(scored[index]), cells.trailing_zeros() % 8, cells.trailing_zeros() / 8)
      cells &= cells - 1
    }
  }

  draw.winner()
}

inline fn both(a: Tile, b: Tile) -> Tile {
  var rows = empty_tile
  for k in 0..tile_height { rows[k] = a[k] & b[k] }
  rows
}

// How far each block's north-west cell is from the window's, as a packed cell.
const block_offsets: List<u32> = List.filled_by(128, block => {
  tile = block / blocks_per_tile
  x = tile / window_rows * tile_width + block % 4 * 8
  y = tile % window_rows * tile_height + block / 4 % 2 * 8
  Cell(x - margin, y - margin).packed
})

inline fn Reach.corner_of(self, block: Block) -> Cell {
  Cell { packed: @corner.packed + block_offsets[block] }
}

// Returns one of the ends that the worker can get to first.
pub simd fn Reach.soonest_end(self, luck: u64) -> Cell? {
  simd512.enable()
  @soonest(luck, tile => @load(horizon, tile))
}

// Like `soonest_end`, but leaves out the cells that anyone is keeping.
pub simd fn Reach.soonest_vacant_end(self, kept: Reservations, luck: u64) -> Cell? {
  simd512.enable()
  @soonest(luck, tile => {
    var rows = @load(horizon, tile)
    page = kept.page_of(@corner_of(tile * blocks_per_tile))
    taken = tile_in(page, kept.slot(horizon), taken_cells)
    for k in 0..tile_height { rows[k] &= ~taken[k] }
    rows
  })
}

inline fn Reach.soonest(self, luck: u64, ends_in: fn(WindowTile) -> Tile) -> Cell? {
  var draw = @draw(luck), with_ends: u16 = 0, left = @used[horizon]
  while left != 0 {
    with_ends |= u16(Int(has_any(ends_in(left.trailing_zeros())))) << left.trailing_zeros()
    left &= left - 1
  }

  if with_ends == 0 { return none }
  for tick in 0..=horizon {
    var tiles = @used[tick] & with_ends
    while tiles != 0 {
      tile = tiles.trailing_zeros()
      tiles &= tiles - 1
      found = both(@load(tick, tile), ends_in(tile))
      var rows = masks.bitmask_x16(k => found[k] != 0)
      while rows != 0 {
        row = rows.trailing_zeros()
        rows &= rows - 1
        var cells = found[row]
        while cells != 0 {
          draw.offer(@corner_of(tile * blocks_per_tile), cells.trailing_zeros(), row)
          cells &= cells - 1
        }
      }
    }

    if draw.winner() is some(end) { return end }
  }

  none
}

// Picks one of the cells that it's offered, so that no direction is favored. It takes the first in
// reading order from a lucky row and column, going round the square of 64 by 64 about the worker.
data Draw { first_column: Int, first_row: Int, best: u64 = u64.max_value() }

inline fn Reach.draw(self, luck: u64) -> Draw {
  Draw {
    first_column: @start.column() - margin + Int(luck / 64 % 64),
    first_row: @start.row() - margin + Int(luck % 64),
  }
}

inline fn Draw.offer(edit self, corner: Cell, x: Int, y: Int) {
  cell = Cell { packed: corner.packed + u32((y << 16) + x) }
  order = ((cell.row() - @first_row) & 63) * 64 + ((cell.column() - @first_column) & 63)
  @best = min(@best, (u64(order) << 32) | cell.packed)
}

inline fn Draw.winner(self) -> Cell? {
  if @best == u64.max_value() { none } else { Cell { packed: u32.wrap(@best) } }
}
