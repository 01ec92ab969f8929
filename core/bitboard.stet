// One bit for each cell of a map.
//
// The map is cut into tiles of 32 by 16 cells. A tile is one cache line and one vector, so a search
// works on whole tiles just as they're stored.
import ./cell { Cell, Side, margin }

pub const tile_width = 32
pub const tile_height = 16

// Bit 0 of a row is its westernmost cell.
pub type Tile = [u32; tile_height]

pub const empty_tile: Tile = [0; tile_height]

// How a map and its margin are cut up. Tiles are numbered in reading order.
pub data Tiling { columns: u16, rows: u16 }

pub fn Tiling.new(width: Side, height: Side) -> Tiling {
  Tiling {
    columns: u16((width + 2 * margin).ceil_div(tile_width)),
    rows: u16((height + 2 * margin).ceil_div(tile_height)),
  }
}

pub fn Tiling.size(self) -> Size { Int(@columns) * @rows }

pub inline fn Tiling.tile_of(self, cell: Cell) -> Size {
  cell.row() / tile_height * @columns + cell.column() / tile_width
}

pub inline fn bit_of(cell: Cell) -> u32 { u32(1) << (cell.column() % tile_width) }

pub type Bitboard { pub readonly tiling: Tiling, pub readonly tiles: List<Tile> }

pub fn Bitboard.new(width: Side, height: Side) -> Bitboard {
  tiling = Tiling(width, height)
  Bitboard { tiling, tiles: List.filled(tiling.size(), empty_tile) }
}

pub inline fn Bitboard.has(self, cell: Cell) -> Bool { @word(cell) & bit_of(cell) != 0 }

pub inline fn Bitboard.add(edit self, cell: Cell) { @word(cell) |= bit_of(cell) }

pub inline fn Bitboard.remove(edit self, cell: Cell) { @word(cell) &= ~bit_of(cell) }

inline fn Bitboard.word(self, cell: Cell) -> edit u32 {
  @tiles[@tiling.tile_of(cell)][cell.row() % tile_height]
}
