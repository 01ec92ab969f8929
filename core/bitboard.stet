// One bit for each cell of a map.
//
// The map is cut into tiles of 32 by 16 cells. A tile is one cache line and one vector, so a search
// works on whole tiles just as they're stored.
import masks
import ./cell { Cell, Side, margin }

pub const tile_width = 32
pub const tile_height = 16

// Bit 0 of a row is its westernmost cell.
pub type Tile = [u32; tile_height]

pub const empty_tile: Tile = [0; tile_height]

// Any place outside the tile counts as empty.
pub spec fn has_cell(tile: Tile, x: Int, y: Int) -> Bool {
  0 <= y < tile_height and has_bit32(tile[y], x)
}

pub inline fn has_any(tile: Tile) -> Bool {
  claim result == any k in 0..tile_height { tile[k] != 0 }

  masks.bitmask_x16(k => tile[k] != 0) != 0
}

// These move a tile's rows by one, and bring in the nearest row of the next tile.
pub inline fn rows_down(above: Tile, tile: Tile) -> Tile {
  claim result[0] == above[tile_height - 1]
    and every k in 1..tile_height { result[k] == tile[k - 1] }

  var moved = empty_tile
  for k in 0..tile_height {
    moved[k] = if k == 0 { above[tile_height - 1] } else { tile[k - 1] }
  }

  moved
}

pub inline fn rows_up(tile: Tile, below: Tile) -> Tile {
  claim result[tile_height - 1] == below[0]
    and every k in 0..tile_height - 1 { result[k] == tile[k + 1] }

  var moved = empty_tile
  for k in 0..tile_height {
    moved[k] = if k == tile_height - 1 { below[0] } else { tile[k + 1] }
  }

  moved
}

// A tile is 4 blocks of 8 by 8 wide, and 2 high.
pub const blocks_per_tile = 8

// Returns a word for each block of a tile, with a bit for each of its cells in reading order.
pub inline fn blocks_of(rows: Tile) -> [u64; blocks_per_tile] {
  claim every block in 0..8 {
    every place in 0..64 {
      has_bit(result[block], place)
        == has_cell(rows, block % 4 * 8 + place % 8, block / 4 * 8 + place / 8)
    }
  }

  var bytes = [u8(0); 64], moved = [u8(0); 64], blocks = [u64(0); blocks_per_tile]
  for k in 0..64 { bytes[k] = u8.wrap(rows[k / 4] >> (8 * (k % 4))) }
  for k in 0..64 { moved[k] = bytes[k / 32 * 32 + k % 8 * 4 + k / 8 % 4] }
  for k in 0..blocks_per_tile { blocks[k] = moved.load_le64(8 * k) }
  blocks
}

pub inline fn cell_count(tile: Tile) -> Size {
  var count: u32 = 0
  for k in 0..tile_height { count += u32(tile[k].count_ones()) }
  count
}

// How a map and its margin are cut up. Tiles are numbered in reading order.
pub data Tiling { columns: u16, rows: u16 }

pub fn Tiling.new(width: Side, height: Side) -> Tiling {
  claim result.spans(width, height)

  Tiling {
    columns: u16((width + 2 * margin).ceil_div(tile_width)),
    rows: u16((height + 2 * margin).ceil_div(tile_height)),
  }
}

pub fn Tiling.size(self) -> Size { Int(@columns) * @rows }

// Any other cell would be taken for one of these, or for none.
pub spec fn Tiling.covers(self, cell: Cell) -> Bool {
  cell.column() / tile_width < @columns and cell.row() / tile_height < @rows
}

pub spec fn Tiling.spans(self, width: Side, height: Side) -> Bool {
  width + 2 * margin <= @columns * tile_width and height + 2 * margin <= @rows * tile_height
}

pub inline fn Tiling.tile_of(self, cell: Cell) -> Size {
  cell.row() / tile_height * @columns + cell.column() / tile_width
}

pub spec fn Tiling.share_a_bit(self, a: Cell, b: Cell) -> Bool { @bit_for(a) == @bit_for(b) }

spec data Bit { tile: Int, row: Int, column: Int }

spec fn Tiling.bit_for(self, cell: Cell) -> Bit {
  Bit { tile: @tile_of(cell), row: cell.row() % tile_height, column: cell.column() % tile_width }
}

pub proof fn each_cell_has_its_own_bit(tiling: Tiling, a: Cell, b: Cell) {
  require tiling.covers(a), tiling.covers(b)
  claim tiling.tile_of(a) < tiling.size()
  claim tiling.share_a_bit(a, b) == (a == b)
}

pub inline fn bit_of(cell: Cell) -> u32 { u32(1) << (cell.column() % tile_width) }

pub type Bitboard { pub readonly tiling: Tiling, pub readonly tiles: List<Tile> }
  claim @tiles.size == @tiling.size()

pub fn Bitboard.new(width: Side, height: Side) -> Bitboard {
  tiling = Tiling(width, height)
  Bitboard { tiling, tiles: List.filled(tiling.size(), empty_tile) }
}

// Unlike `has`, this has an answer for every cell.
pub spec fn Bitboard.holds(self, cell: Cell) -> Bool {
  opaque
  @is_set(@tiling.bit_for(cell))
}

spec fn Bitboard.is_set(self, bit: Bit) -> Bool {
  0 <= bit.tile < @tiles.size
    and 0 <= bit.row < tile_height
    and has_bit32(@tiles[bit.tile][bit.row], bit.column)
}

pub inline fn Bitboard.has(self, cell: Cell) -> Bool {
  claim result == @holds(cell)

  @word(cell) & bit_of(cell) != 0
}

pub inline fn Bitboard.add(edit self, cell: Cell) {
  claim every bit: Bit {
    @is_set(bit) == ((old self).is_set(bit) or bit == @tiling.bit_for(cell))
  }

  @word(cell) |= bit_of(cell)
}

pub inline fn Bitboard.remove(edit self, cell: Cell) {
  claim every bit: Bit {
    @is_set(bit) == ((old self).is_set(bit) and bit != @tiling.bit_for(cell))
  }

  @word(cell) &= ~bit_of(cell)
}

pub inline fn Bitboard.add_all(edit self, cells: [Cell]) {
  claim every bit: Bit {
    @is_set(bit) == ((old self).is_set(bit) or any cell in cells { bit == @tiling.bit_for(cell) })
  }

  for cell in cells { @add(cell) }
}

pub inline fn Bitboard.remove_all(edit self, cells: [Cell]) {
  claim every bit: Bit {
    @is_set(bit)
      == ((old self).is_set(bit) and not any cell in cells { bit == @tiling.bit_for(cell) })
  }

  for cell in cells { @remove(cell) }
}

pub proof fn same_bits_make_the_same_board(a: Bitboard, b: Bitboard) {
  require a.tiling == b.tiling, a.tiles.size == b.tiles.size
  require every bit: Bit { a.is_set(bit) == b.is_set(bit) }
  claim a == b

  prove every tile in 0..a.tiles.size { a.tiles[tile] == b.tiles[tile] } by {
    prove every row in 0..tile_height { a.tiles[tile][row] == b.tiles[tile][row] } by {
      prove every column in 0..32 {
        has_bit32(a.tiles[tile][row], column) == has_bit32(b.tiles[tile][row], column)
      } by {
        prove a.is_set(Bit { tile, row, column }) == b.is_set(Bit { tile, row, column })
      }

      same_bits_make_the_same_row(a.tiles[tile][row], b.tiles[tile][row])
    }
  }
}

proof fn same_bits_make_the_same_row(a: u32, b: u32) {
  claim if every column in 0..32 { has_bit32(a, column) == has_bit32(b, column) } { a == b } by bits
}

inline fn Bitboard.word(self, cell: Cell) -> edit u32 {
  @tiles[@tiling.tile_of(cell)][cell.row() % tile_height]
}
