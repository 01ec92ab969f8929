// One bit for each cell of a map.
//
// The map is cut into strips that are 64 cells wide, and each strip is stored from top to bottom.
// So any 64 by 64 window is two runs of adjacent words, which vector code reads several rows at a
// time.
import ./cell { Cell, Side, margin }

pub const window_side = 64

// The row and the column of a window that its center cell is in.
pub const middle = 32

pub type Shift = Int where 0 <= it < 64

pub type Bitboard { words: List<u64>, strip_size: u32 }

// The square of a bitboard around one cell.
pub data Window { left: [u64], right: [u64], shift: Shift }
  where left.size == window_side and right.size == window_side

pub fn Bitboard.new(width: Side, height: Side) -> Bitboard {
  strip_size = height + 2 * margin
  strips = width.ceil_div(64) + 1
  Bitboard { words: List.filled(strips * strip_size, u64(0)), strip_size: u32(strip_size) }
}

pub inline fn Bitboard.has(self, cell: Cell) -> Bool { @words[@word_of(cell)] & bit_of(cell) != 0 }

pub inline fn Bitboard.add(edit self, cell: Cell) { @words[@word_of(cell)] |= bit_of(cell) }

pub inline fn Bitboard.remove(edit self, cell: Cell) { @words[@word_of(cell)] &= ~bit_of(cell) }

// The center has to be on the map.
pub inline fn Bitboard.window(self, center: Cell) -> Window {
  corner = Cell(center.x() - middle, center.y() - middle)
  left = @word_of(corner)
  right = left + @strip_size
  Window {
    left: @words[left..left + window_side],
    right: @words[right..right + window_side],
    shift: (corner.x() + margin) % 64,
  }
}

// Bit 0 of a row is its westernmost cell.
pub inline fn Window.row(self, row: Int) -> u64 {
  require 0 <= row < window_side

  splice(@left[row], @right[row], @shift)
}

// Returns 64 bits of two words that lie side by side, starting at a bit of the left one.
inline fn splice(left: u64, right: u64, shift: Shift) -> u64 {
  // The right word moves in two steps, since one shift can't be by 64.
  (left >> shift) | ((right <<% 1) <<% (63 - shift))
}

inline fn Bitboard.word_of(self, cell: Cell) -> Int {
  (cell.x() + margin) / 64 * @strip_size + cell.y() + margin
}

inline fn bit_of(cell: Cell) -> u64 { u64(1) << ((cell.x() + margin) % 64) }
