// Walking distances to one goal, which steer a route whose goal is beyond the horizon.
//
// A search only compares cells that are a few dozen steps apart, so a distance is kept modulo 128.
// That takes one byte for a cell, however long the walk is.
import ./cell { Cell }
import ./reach { Scores }
import ./route { Tick, horizon }

// A mark below this is a distance. Any other is a wall or a cell that wasn't measured.
pub const modulus = 128

pub data Area { left: Int, top: Int, width: Size, height: Size }

pub inline fn Area.has(self, cell: Cell) -> Bool {
  0 <= cell.x() - @left < @width and 0 <= cell.y() - @top < @height
}

// The marks cover the area row by row. They have `padding` more at each end, so that any row of a
// block can be read whole.
pub data Field { goal: Cell, area: Area, marks: List<u8> }

pub const padding = 8

pub fn Field.empty(goal: Cell) -> Field {
  Field { goal, area: Area { left: 0, top: 0, width: 0, height: 0 }, marks: [] }
}

pub fn Field.covers(self, cell: Cell) -> Bool { @mark(cell) is not none }

pub inline fn Field.mark(self, cell: Cell) -> u8? {
  if not @area.has(cell) { return none }
  mark = @marks[@index_of(cell)]
  if mark < modulus { mark } else { none }
}

inline fn Field.index_of(self, cell: Cell) -> Int {
  padding + (cell.y() - @area.top) * @area.width + cell.x() - @area.left
}

// How many steps nearer to the goal `to` is than `from`, if they're within one route of each other.
pub fn Field.gain(self, from: Cell, to: Cell) -> Int? {
  Int(biased_gain(try @mark(from), try @mark(to))) - bias
}

const bias = horizon + 1

inline fn biased_gain(from: u8, to: u8) -> u8 { (from -% to +% bias) & (modulus - 1) }

pub proof fn marks_lose_nothing(from: Size, to: Size) {
  require -horizon <= from - to <= horizon
  claim biased_gain(u8(from % modulus), u8(to % modulus)) == from - to + bias
}

pub fn Field.next_step(self, from: Cell) -> Cell? {
  from.neighbors().first_where(next => @gain(from, next) == 1)
}

// The gain of a route from a covered cell, with nobody in its way.
pub fn Field.ideal_gain(self, from: Cell) -> Tick {
  steps = Int(@mark(from) else panic("the cell is covered"))
  if steps >= horizon { return horizon }

  // The goal is either that many steps away or at least 128 more, and walking tells which.
  var at = from
  for _ in 0..steps { at = @next_step(at) else return horizon }

  if at == @goal { steps } else { horizon }
}

// Scores a block of cells by how much nearer to the goal they are than a cell with the given mark.
// One that isn't covered scores 0.
pub inline fn Field.scores(self, corner: Cell, here: u8) -> Scores {
  var marks = [u8(modulus); 64], scores = [u8(0); 64]
  (left, top) = (corner.x() - @area.left, corner.y() - @area.top)
  if not -8 < left < @area.width { return scores }
  for row in max(-top, 0)..min(@area.height - top, 8) {
    marks.store_le64(8 * row, @marks.load_le64(@index_of(corner) + row * @area.width))
  }

  (first, end) = (u8(max(-left, 0)), u8(min(@area.width - left, 8)))
  for k in 0..64 {
    // A mark that isn't a distance keeps its top bit, which puts it out of range.
    gain = biased_gain(here, marks[k]) | (marks[k] & modulus)
    scores[k] = if (gain < 2 * bias) & (u8(k % 8) >= first) & (u8(k % 8) < end) { gain } else { 0 }
  }

  scores
}
