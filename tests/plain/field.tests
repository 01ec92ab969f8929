// Walking distances to one goal, which steer a route whose goal is beyond the horizon.
//
// A search only compares cells that are a few dozen steps apart, so a distance is kept modulo 128.
// That takes one byte for a cell, however long the walk is.
import ./bitboard { middle, window_side }
import ./cell { Cell }
import ./reach { Patch, used_rows }
import ./route { Tick, horizon }

// A mark below this is a distance. Any other is a wall or a cell that wasn't measured.
pub const modulus = 128

pub data Area { left: Int, top: Int, width: Size, height: Size }

pub inline fn Area.has(self, cell: Cell) -> Bool {
  0 <= cell.x() - @left < @width and 0 <= cell.y() - @top < @height
}

// The marks cover the area row by row. They have `padding` more at each end, so that any row of a
// window can be read whole.
pub data Field {
  goal: Cell,
  area: Area,
  marks: List<u8>,
  // The whole distances, laid out like a survey's marks.
  steps: List<u32> = [],
  stride: Size = 0,
}

pub const padding = middle

pub fn Field.empty(goal: Cell) -> Field {
  Field { goal, area: Area { left: 0, top: 0, width: 0, height: 0 }, marks: [] }
}

pub fn Field.covers(self, cell: Cell) -> Bool { @mark(cell) is not none }

pub fn Field.steps_from(self, cell: Cell) -> Size? {
  if @covers(cell) { @steps[(cell.y() + 1) * @stride + cell.x()] } else { none }
}

inline fn Field.mark(self, cell: Cell) -> u8? {
  if not @area.has(cell) { return none }
  mark = @marks[@index_of(cell)]
  if mark < modulus { mark } else { none }
}

inline fn Field.index_of(self, cell: Cell) -> Int {
  padding + (cell.y() - @area.top) * @area.width + cell.x() - @area.left
}

// How many steps nearer to the goal `to` is than `from`, if they're within one route of each other.
pub fn Field.gain(self, from: Cell, to: Cell) -> Int? {
  Int(biased_gain(try @mark(from), try @mark(to))) - bias
}

const bias = horizon + 1

inline fn biased_gain(from: u8, to: u8) -> u8 { (from -% to +% bias) & (modulus - 1) }

pub fn Field.next_step(self, from: Cell) -> Cell? {
  from.neighbors().first_where(next => @gain(from, next) == 1)
}

// The gain of a route from a covered cell, with nobody in its way.
pub fn Field.ideal_gain(self, from: Cell) -> Tick {
  steps = Int(@mark(from) else panic("the cell is covered"))
  if steps >= horizon { return horizon }

  // The goal is either that many steps away or at least 128 more, and walking tells which.
  var at = from
  for _ in 0..steps { at = @next_step(at) else return horizon }

  if at == @goal { steps } else { horizon }
}

// Returns those cells of a patch that are nearest to the goal, leaving out any that aren't covered.
// It's a binary search on the gain, which compares a whole row of marks at a time.
pub simd fn Field.nearest(self, center: Cell, patch: Patch) -> Patch {
  here = @mark(center) else panic("the center is covered")
  corner = @index_of(center) - middle * @area.width - middle
  columns = span(@area.left - center.x() + middle, @area.width)

  // `rows` has a bit for each row that still has a candidate.
  var rows = span(@area.top - center.y() + middle, @area.height) & used_rows(patch)
  var low = 1, high = 2 * bias
  while high - low > 1 {
    least = (low + high) / 2
    var better: u64 = 0, left = rows
    while left != 0 {
      row = left.trailing_zeros()
      left &= left - 1
      cells = patch[row] & columns & @gaining(corner + row * @area.width, here, u8(least))
      better |= u64(Int(cells != 0)) << row
    }

    if better == 0 { high = least } else { (rows, low) = (better, least) }
  }

  var best = [u64(0); window_side]
  while rows != 0 {
    row = rows.trailing_zeros()
    rows &= rows - 1
    best[row] = patch[row] & columns & @gaining(corner + row * @area.width, here, u8(low))
  }

  best
}

// Returns a bit for each of 64 marks, which is set if its biased gain is at least the given one.
inline fn Field.gaining(self, at: Int, here: u8, least: u8) -> u64 {
  marks = @marks[at..at + window_side]
  var found: u64 = 0
  for k in 0..window_side {
    // A mark that isn't a distance keeps its top bit, which puts it out of range.
    gain = biased_gain(here, marks[k]) | (marks[k] & modulus)
    found |= if (gain >= least) & (gain < 2 * bias) { u64(1) << k } else { 0 }
  }

  found
}

// Returns the bits of a window's side that a range overlaps. The range includes the middle.
fn span(first: Int, size: Size) -> u64 {
  all = u64.max_value()
  (all <<% max(first, 0)) & (all >> max(window_side - first - size, 0))
}
