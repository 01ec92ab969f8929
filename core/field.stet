// Walking distances to one goal, which steer a route whose goal is beyond the horizon.
import masks
import ./cell { Cell, margin }
import ./patterns {
  Block, Marks, Patterns, block_side, block_size, empty_block, modulus, no_distance, uncovered,
}
import ./reach { Scores }
import ./route { Tick, horizon }
import ./site { Site }

pub data Area { left: Int, top: Int, width: Size, height: Size }

pub inline fn Area.has(self, cell: Cell) -> Bool {
  0 <= cell.x() - @left < @width and 0 <= cell.y() - @top < @height
}

// A rectangle of blocks, counted from the outside of the map's margin.
pub data Extent { left: u16, top: u16, columns: u16, rows: u16 }

// Returns the blocks that an area overlaps.
pub fn Area.extent(self) -> Extent {
  (first, last) = (Cell(@left, @top), Cell(@left + @width - 1, @top + @height - 1))
  (left, top) = (first.column() / block_side, first.row() / block_side)
  Extent {
    left: u16(left),
    top: u16(top),
    columns: u16(last.column() / block_side + 1 - left),
    rows: u16(last.row() / block_side + 1 - top),
  }
}

pub fn Extent.size(self) -> Size { Int(@columns) * @rows }

// Blocks are numbered in reading order.
pub inline fn Extent.block_of(self, cell: Cell) -> Size? {
  (column, row) = (cell.column() / block_side - @left, cell.row() / block_side - @top)
  if 0 <= column < @columns and 0 <= row < @rows { row * @columns + column } else { none }
}

// Returns a block's north-west cell.
pub inline fn Extent.corner(self, column: Int, row: Int) -> Cell {
  Cell((@left + column) * block_side - margin, (@top + row) * block_side - margin)
}

pub inline fn place_in_block(cell: Cell) -> Int {
  cell.row() % block_side * block_side + cell.column() % block_side
}

// Distances are marked modulo this, which keeps them well clear of the marks that aren't distances.
pub const longest_exact = no_distance / 2

// How many cells a field covers, how far off the farthest of them are, and how many those are.
pub data Census { covered: Size = 0, farthest: Size = 0, at_farthest: Size = 0 }

// How a survey turns out. It's exhaustive if it covers every cell that the goal can be reached
// from.
pub data Findings { radius: Size, is_exhaustive: Bool, census: Census }

pub data Field {
  // Distances are to the nearest of its places.
  goal: Site,
  extent: Extent,
  blocks: List<Block>,
  // A wall that changes in here may change the field.
  area: Area,
  // Only a field that has the exact distances on one state of the map has this, and can be mended.
  census: Census? = none,
  // Only a field whose blocks aren't all exact has this. It has the distance of each cell that's a
  // multiple of 128 steps away, unless the cell's block is exact.
  milestones: Map<Cell, Size>? = none,
}

pub fn Field.empty(goal: Site) -> Field {
  Field {
    goal,
    extent: Extent { left: 0, top: 0, columns: 0, rows: 0 },
    blocks: [],
    area: Area { left: 0, top: 0, width: 0, height: 0 },
  }
}

pub inline fn Field.block_at(self, cell: Cell) -> Block {
  @blocks[@extent.block_of(cell) else return empty_block]
}

// Puts a block in place of the one that a cell is in, and returns whichever is left over.
pub fn Field.replace_block(edit self, cell: Cell, block: Block) -> Block {
  replace(edit @blocks[@extent.block_of(cell) else return block], block)
}

// Keeps the milestones of a block that may not be exact, given any cell of it.
pub simd fn Field.add_milestones(edit self, anchor: Cell, marks: Marks) {
  if @milestones is none { @milestones = Map() }
  corner = anchor.moved(-(anchor.column() % block_side), -(anchor.row() % block_side))
  var places = masks.bitmask_x64(k => (marks[k] < no_distance) & (marks[k] % modulus == 0))
  while places != 0 {
    place = places.trailing_zeros()
    places &= places - 1
    @add_milestone(corner.moved(place % block_side, place / block_side), marks[place])
  }
}

// A cell keeps the first distance that it's given, since its mark may have wrapped round.
pub fn Field.add_milestone(edit self, cell: Cell, steps: Size) {
  if @milestones is none { @milestones = Map() }
  if edit @milestones is some(known) and not known.has(cell) { known[cell] = steps }
}

// Changes the area, and with it the extent. Any blocks that this drops are released.
pub fn Field.set_area(edit self, area: Area, edit patterns: Patterns) {
  @area = area
  if area.extent() == @extent { return }
  extent = area.extent()
  var blocks = List.filled(extent.size(), empty_block)
  for index, block in @blocks {
    corner = @extent.corner(index % @extent.columns, index / @extent.columns)
    if extent.block_of(corner) is some(place) {
      blocks[place] = block
    } else {
      patterns.release(block)
    }
  }

  (@extent, @blocks) = (extent, blocks)
}

pub fn Field.release(take self, edit patterns: Patterns) {
  for block in @blocks { patterns.release(block) }
}

// A field, with the patterns that it takes to read it.
pub data Distances { field: read Field, patterns: read Patterns }

// A cell's distance modulo 128, or none if it isn't covered.
pub spec fn Distances.reading(self, cell: Cell) -> Int? {
  opaque

  claim if result is some(steps) { 0 <= steps < modulus }

  block = try @field.blocks.get(try @field.extent.block_of(cell))
  offset = (try @patterns.all.get(block.pattern()))[place_in_block(cell)]
  if offset == uncovered { none } else { (block.base + offset) % modulus }
}

// Whether the field is right about a cell that's this many steps from the goal, given that it
// should reach as far as its rim.
pub spec fn Distances.is_right(self, cell: Cell, steps: Int, rim: Int) -> Bool {
  @reading(cell) == if steps <= rim { steps % modulus } else { none }
}

pub inline fn Distances.covers(self, cell: Cell) -> Bool { @mark(cell) is not none }

// Returns a number that's equal to a cell's distance modulo 128.
pub inline fn Distances.mark(self, cell: Cell) -> u8? {
  claim @reading(cell) == if result is some(mark) { Int(mark) % modulus } else { none }

  block = @field.blocks[try @field.extent.block_of(cell)]
  offset = @patterns.all[block.pattern()][place_in_block(cell)]
  if offset == uncovered { none } else { u8.wrap(block.base) +% offset }
}

// How many steps nearer to the goal `to` is than `from`, if they're within one route of each other.
pub inline fn Distances.gain(self, from: Cell, to: Cell) -> Int? {
  claim (result is none) == (@reading(from) is none or @reading(to) is none)
  claim every before: Size {
    every after: Size {
      if @reading(from) == before % modulus
          and @reading(to) == after % modulus
          and (before - after).abs() <= horizon {
        result == before - after
      }
    }
  }

  Int(biased_gain(try @mark(from), try @mark(to))) - bias
}

const bias = horizon + 1

inline fn biased_gain(from: u8, to: u8) -> u8 { (from -% to +% bias) & (modulus - 1) }

pub proof fn marks_lose_nothing(from: Size, to: Size, from_mark: u8, to_mark: u8) {
  require -horizon <= from - to <= horizon
  require from_mark % modulus == from % modulus, to_mark % modulus == to % modulus
  claim biased_gain(from_mark, to_mark) == from - to + bias
}

pub fn Distances.next_step(self, from: Cell) -> Cell? {
  wanted = ((try @mark(from)) -% 1) % modulus
  neighbors = from.neighbors()
  var sides: u32 = 0
  for side in 0..4 {
    block = @field.block_at(neighbors[side])
    offset = @patterns.all[block.pattern()][place_in_block(neighbors[side])]
    is_nearer = (offset != uncovered) & ((u8.wrap(block.base) +% offset) % modulus == wanted)
    sides |= u32(Int(is_nearer)) << side
  }

  neighbors.get(sides.trailing_zeros())
}

// Returns a cell's whole distance, or none if it isn't covered.
pub fn Distances.steps_from(self, cell: Cell) -> Size? {
  to_milestone = Int(try @mark(cell)) % modulus
  milestones = @field.milestones else return @stored_steps(cell)
  var at = cell
  for _ in 0..to_milestone { at = @next_step(at) else panic("a field leads to its goal") }

  to_milestone + (milestones.get(at) else @stored_steps(at))
}

fn Distances.stored_steps(self, cell: Cell) -> Size {
  block = @field.block_at(cell)
  Int(block.base) + @patterns.all[block.pattern()][place_in_block(cell)]
}

// Starts to fetch what a cell's mark is read from.
pub inline fn Distances.prefetch(self, cell: Cell) {
  @patterns.all.prefetch(@field.block_at(cell).pattern())
}

// Starts to fetch the blocks that a route from a cell is likeliest to end in.
pub inline fn Distances.prefetch_around(self, center: Cell) {
  middle = @field.extent.block_of(center) else return
  for row in -3..=3 {
    @field.blocks.prefetch(middle + row * @field.extent.columns - 3)
    @field.blocks.prefetch(middle + row * @field.extent.columns + 3)
  }
}

// The gain of a route from a covered cell, with nobody in its way.
pub fn Distances.ideal_gain(self, from: Cell) -> Tick {
  steps = Int(@mark(from) else panic("the cell is covered")) % modulus
  if steps >= horizon { return horizon }

  // The goal is either that many steps away or at least 128 more, and walking tells which.
  var at = from
  for _ in 0..steps { at = @next_step(at) else return horizon }

  if @field.goal.has(at) { steps } else { horizon }
}

// Scores a block of cells by how much nearer to the goal they are than a cell with the given mark.
// One that isn't covered scores 0.
pub inline fn Distances.scores(self, corner: Cell, here: u8) -> Scores {
  block = @field.block_at(corner)
  offsets = @patterns.all[block.pattern()]
  var scores = [u8(0); block_size]
  for k in 0..block_size {
    gain = biased_gain(here -% u8.wrap(block.base), offsets[k])
    scores[k] = if (gain < 2 * bias) & (offsets[k] != uncovered) { gain } else { 0 }
  }

  scores
}
