// Walking distances to one goal, which steer a route whose goal is beyond the horizon.
//
// A search only compares cells that are a few dozen steps apart, so a distance is kept modulo 128.
// That takes one byte for a cell, however long the walk is.
import ./bitboard { middle, window_side }
import ./cell { Cell }
import ./reach { Patch }
import ./route { Tick, horizon }

// A mark below this is a distance. Any other is a wall or a cell that wasn't measured.
pub const modulus = 128

pub data Area { left: Int, top: Int, width: Size, height: Size }

pub inline fn Area.has(self, cell: Cell) -> Bool {
  0 <= cell.x() - @left < @width and 0 <= cell.y() - @top < @height
}

// The marks cover the area row by row. They have `padding` more at each end, so that any row of a
// window can be read whole.
pub data Field { goal: Cell, area: Area, marks: List<u8> }

pub const padding = middle

pub fn Field.empty(goal: Cell) -> Field {
  Field { goal, area: Area { left: 0, top: 0, width: 0, height: 0 }, marks: [] }
}

pub fn Field.covers(self, cell: Cell) -> Bool { @mark(cell) is not none }

inline fn Field.mark(self, cell: Cell) -> u8? {
  if not @area.has(cell) { return none }
  mark = @marks[@index_of(cell)]
  if mark < modulus { mark } else { none }
}

inline fn Field.index_of(self, cell: Cell) -> Int {
  padding + (cell.y() - @area.top) * @area.width + cell.x() - @area.left
}

// How many steps nearer to the goal `to` is than `from`, if they're within one route of each other.
pub fn Field.gain(self, from: Cell, to: Cell) -> Int? {
  Int(biased_gain(try @mark(from), try @mark(to))) - bias
}

const bias = horizon + 1

inline fn biased_gain(from: u8, to: u8) -> u8 { (from -% to +% bias) & (modulus - 1) }

pub proof fn marks_lose_nothing(from: Size, to: Size) {
  require -horizon <= from - to <= horizon
  claim biased_gain(u8(from % modulus), u8(to % modulus)) == from - to + bias
}

// The gain of a route from a covered cell, with nobody in its way.
pub fn Field.ideal_gain(self, from: Cell) -> Tick {
  steps = Int(@mark(from) else panic("the cell is covered"))
  if steps >= horizon { return horizon }

  // The goal is either that many steps away or at least 128 more, and walking tells which.
  var at = from
  for _ in 0..steps {
    at = at.neighbors().first_where(next => @gain(at, next) == 1) else return horizon
  }

  if at == @goal { steps } else { horizon }
}

// Returns those cells of a patch that are nearest to the goal, leaving out any that aren't covered.
// It's a binary search on the gain, which compares a whole row of marks at a time.
pub simd fn Field.nearest(self, center: Cell, patch: Patch) -> Patch {
  here = @mark(center) else panic("the center is covered")
  corner = @index_of(center) - middle * @area.width - middle
  rows = span(@area.top - center.y() + middle, @area.height)
  columns = span(@area.left - center.x() + middle, @area.width)

  var kept = patch, is_found = false, low = 0, high = 2 * bias
  while high - low > 1 {
    least = (low + high) / 2
    var better = [u64(0); window_side], any_cell: u64 = 0
    for row in 0..window_side {
      if kept[row] == 0 or (rows >> row) & 1 == 0 { continue }
      at = corner + row * @area.width
      west = gaining(@marks[at..at + 32], here, u8(least))
      east = gaining(@marks[at + 32..at + 64], here, u8(least))
      better[row] = kept[row] & columns & (u64(west) | (u64(east) << 32))
      any_cell |= better[row]
    }

    if any_cell == 0 { high = least } else { (kept, is_found, low) = (better, true, least) }
  }

  if is_found { kept } else { [u64(0); window_side] }
}

// Returns a bit for each mark whose biased gain is at least the given one.
inline fn gaining(marks: [u8], here: u8, least: u8) -> u32 {
  require marks.size == 32

  var found: u32 = 0
  for k in 0..32 {
    gain = biased_gain(here, marks[k])
    found |= if (marks[k] < modulus) & (gain >= least) & (gain < 2 * bias) {
      u32(1) << k
    } else {
      0
    }
  }

  found
}

// Returns the bits of a window's side that a range overlaps. The range includes the middle.
fn span(first: Int, size: Size) -> u64 {
  all = u64.max_value()
  (all <<% max(first, 0)) & (all >> max(window_side - first - size, 0))
}
