// Measures a field by breadth-first search from its goal. The work can stop after any cell and go
// on in the next tick, and it goes no farther out than it's asked to.
import cpu/simd512
import ./cell { Cell, Side, margin }
import ./field { Area, Census, Field, Findings, longest_exact }
import ./patterns { Marks, Patterns, block_side, block_size, modulus, no_distance }
import ./route { horizon }
import ./site { Site }

const unmeasured = no_distance
const wall: u16 = u16.max_value()

// Floor that the sweep in hand treats as a wall.
const left_out: u16 = wall - 1

// Copying this many marks is charged as measuring one cell.
const copies_per_cell = 16

// Rings of these sizes are faster without branches. A smaller one isn't worth setting up for, and a
// larger one has long straight stretches, which branches predict.
const smallest_ragged_ring = 6
const largest_ragged_ring = 400

pub type Survey {
  width: Side,
  height: Side,
  // The whole map, with a wall around it that also fills out its last blocks. Between surveys,
  // every floor cell is unmeasured.
  marks: List<u16>,
  stride: u32,
  steps: Steps,
  // While there's a sweep, this has the changes that wait for its end. A field of two floors could
  // lead round in a circle.
  held_back: Map<Cell, Bool>? = none,
  // These hold positions in `marks`, and only grow. The sweep says how much of each is in use.
  frontier: List<u32> = [],
  next: List<u32> = [],
  // Scratch space, for the sides on which each cell found a neighbor, and for a row of blocks.
  fresh: List<u8> = [],
  band: List<Marks> = [],
}

// A field that's being measured. A survey has to finish one sweep before it begins the next.
pub type Sweep {
  pub field: Field,
  wanted: Cell?,
  pub readonly avoided: List<Cell>,
  // The sweep measures one horizon farther than this, so a worker that's pushed back stays covered.
  pub readonly radius: Size,
  distance: Size = 0,
  frontier_size: Size = 0,
  next_size: Size = 0,
  census: Census = Census {},
  // It's none until the measuring is done.
  rows_copied: Size? = none,
}

// Whether a finished sweep measured every cell that the goal can be reached from.
pub fn Sweep.is_exhaustive(self) -> Bool { @next_size == 0 }

pub fn Survey.new(width: Side, height: Side) -> Survey {
  stride = (width + 1).round_up(block_side)
  marks = List.filled(stride * (height.round_up(block_side) + 2), wall)
  var survey = Survey { width, height, marks, stride: u32(stride), steps: steps_for(stride) }
  for y in 0..height {
    at = survey.index_of(Cell(0, y))
    survey.marks[at..at + width].fill(unmeasured)
  }

  survey
}

// For each set of the sides north, west, east and south, what to add to a position to step there.
type Steps = [[u32; 4]; 16]

fn steps_for(stride: Int) -> Steps {
  var steps = [[u32(0); 4]; 16]
  for sides, edit listed in steps {
    var count = 0
    for side, step in [-stride, -1, 1, stride] {
      if (sides >> side) & 1 == 0 { continue }
      listed[count] = u32.wrap(step)
      count += 1
    }
  }

  steps
}

inline fn Survey.index_of(self, cell: Cell) -> Int { (cell.y() + 1) * @stride + cell.x() }

pub fn Survey.set_wall(edit self, cell: Cell, is_wall: Bool) {
  if edit @held_back is some(changes) {
    changes[cell] = is_wall
  } else {
    @marks[@index_of(cell)] = if is_wall { wall } else { unmeasured }
  }
}

// Begins a field that reaches the wanted cell, and goes out to at least the given radius.
pub fn Survey.begin(
  edit self,
  goal: Site,
  wanted: Cell,
  radius: Size,
  avoided: [Cell] = [],
) -> Sweep {
  @held_back = Map()
  @change_marks(avoided, from: unmeasured, to: left_out)
  var sweep = Sweep { field: Field.empty(goal), wanted, avoided, radius }
  for place in goal.places() {
    at = @index_of(place)
    if @marks[at] != unmeasured { continue }
    @marks[at] = 0
    @next.grow_to(sweep.next_size + 1, 0)
    @next[sweep.next_size] = u32(at)
    sweep.next_size += 1
  }

  sweep
}

fn Survey.change_marks(edit self, cells: [Cell], from: u16, to: u16) {
  for cell in cells {
    if @marks[@index_of(cell)] == from { @marks[@index_of(cell)] = to }
  }
}

// How many times a neighbor has been looked at. Measuring a cell looks at four.
pub spec fn looks() -> Int { add_if_new.calls.size + visit.calls.size }

// Works until the allowance, which is in cells, is used up. Returns true once the sweep is
// finished.
pub fn Survey.work(
  edit self,
  edit sweep: Sweep,
  edit patterns: Patterns,
  edit allowance: Size,
) -> Bool {
  claim allowance <= old allowance
  claim looks() <= 4 * (old allowance - allowance)

  while allowance > 0 {
    invariant looks() <= 4 * (old allowance - allowance)

    if sweep.rows_copied is some(row) {
      area = sweep.field.area
      rows_left = area.height - row
      rows = pay_for_rows(area, rows_left, edit allowance)
      sweep.rows_copied = row + rows
      @copy_blocks(edit sweep, edit patterns, area.top + row + rows, rows == rows_left)
      if rows == rows_left {
        if sweep.field.milestones is none and 0 < sweep.distance < longest_exact {
          sweep.field.census = sweep.census
        }

        @change_marks(sweep.avoided, from: left_out, to: unmeasured)
        changes = @held_back.take() else panic("there's a sweep")
        for cell, is_wall in changes { @set_wall(cell, is_wall) }
        return true
      }
    } else if sweep.frontier_size > 0 {
      count = min(sweep.frontier_size, allowance)
      batch = @frontier[sweep.frontier_size - count..sweep.frontier_size]
      mark = u16(sweep.distance % longest_exact)
      edit next = @next[sweep.next_size..]
      if smallest_ragged_ring <= count <= largest_ragged_ring {
        @fresh.grow_to(count, 0)
        edit fresh = @fresh[..count]
        sweep.next_size += expand_in_passes(
          edit @marks,
          @stride,
          @steps,
          batch,
          mark,
          edit fresh,
          edit next,
        )
      } else {
        sweep.next_size += expand(edit @marks, @stride, batch, mark, edit next)
      }

      sweep.frontier_size -= count
      allowance -= count
    } else {
      if sweep.next_size < smallest_ragged_ring {
        @hurry_through_small_rings(edit sweep, edit allowance)
      }

      if allowance > 0 { @end_ring(edit sweep) }
    }
  }

  false
}

// Returns how many rows of an area the allowance covers. The last may only be paid for in part.
fn pay_for_rows(area: Area, rows: Size, edit allowance: Size) -> Size {
  claim allowance <= old allowance

  cost = area.width.ceil_div(copies_per_cell)
  paid = min(allowance.ceil_div(cost), rows)
  allowance -= min(paid * cost, allowance)
  paid
}

// What's left to pay of the allowance that a survey would take.
pub type Bill { pub readonly area: Area, cells: Size, rows: Size }

// Returns the bill for a survey that would have the given findings.
pub fn Survey.bill(self, goal: Site, findings: Findings) -> Bill {
  Findings { radius: _, is_exhaustive, census } = findings
  area = @area_around(goal, census.farthest + Int(is_exhaustive) + 1)
  cells = census.covered - if is_exhaustive { 0 } else { census.at_farthest }
  Bill { area, cells, rows: area.height }
}

pub fn Bill.total(self) -> Size { @cells + @rows * @area.width.ceil_div(copies_per_cell) }

// Takes from the allowance just as `work` would, and returns true once all is paid.
pub fn Bill.pay(edit self, edit allowance: Size) -> Bool {
  claim allowance <= old allowance

  cells = min(@cells, allowance)
  @cells -= cells
  allowance -= cells
  @rows -= pay_for_rows(@area, @rows, edit allowance)
  @rows == 0
}

// Marks the unmeasured neighbors of some cells, lists them in `next`, and returns their number.
inline fn expand(
  edit marks: [u16],
  stride: u32,
  cells: [u32],
  mark: u16,
  edit next: [u32],
) -> Size {
  claim add_if_new.calls.size <= 4 * cells.size

  var count: Size = 0
  for cell in cells {
    add_if_new(edit marks, cell - stride, mark, edit next, edit count)
    add_if_new(edit marks, cell - 1, mark, edit next, edit count)
    add_if_new(edit marks, cell + 1, mark, edit next, edit count)
    add_if_new(edit marks, cell + stride, mark, edit next, edit count)
  }

  count
}

inline fn add_if_new(edit marks: [u16], at: u32, mark: u16, edit next: [u32], edit count: Size) {
  if marks[at] != unmeasured { return }
  marks[at] = mark
  next[count] = at
  count += 1
}

// The same without branches. Done in one pass, each mark would wait to see where the last cell was
// listed.
simd fn expand_in_passes(
  edit marks: [u16],
  stride: u32,
  steps: Steps,
  cells: [u32],
  mark: u16,
  edit fresh: [u8],
  edit next: [u32],
) -> Size {
  require fresh.size == cells.size
  claim visit.calls.size <= 4 * cells.size

  for index, cell in cells {
    (at, across) = (Int(cell), Int(stride))
    north = visit(edit marks, at - across, mark)
    west = visit(edit marks, at - 1, mark)
    east = visit(edit marks, at + 1, mark)
    south = visit(edit marks, at + across, mark)
    fresh[index] = north + 2 * west + 4 * east + 8 * south
  }

  var count: Size = 0
  for index, cell in cells {
    sides = fresh[index] % 16
    edit listed = next[count..count + 4]
    for k in 0..4 { listed[k] = cell +% steps[sides][k] }
    count += sides.count_ones()
  }

  count
}

// Returns 1 if the cell was unmeasured. No branch could predict that, so this always stores.
inline fn visit(edit marks: [u16], at: Int, mark: u16) -> u8 {
  found = marks[at]
  marks[at] = if found == unmeasured { mark } else { found }
  u8(Int(found == unmeasured))
}

// Does what `end_ring` and `expand` would in turn, for as long as the rings are small and nothing
// else happens. Along a corridor, going back to `work` for each would take most of the time.
fn Survey.hurry_through_small_rings(edit self, edit sweep: Sweep, edit allowance: Size) {
  claim allowance <= old allowance
  claim add_if_new.calls.size <= 4 * (old allowance - allowance)

  var ring = [u32(0); 4 * smallest_ragged_ring], next = [u32(0); 4 * smallest_ragged_ring]
  var size = sweep.next_size, distance = sweep.distance, census = sweep.census, left = allowance
  ring[..size].copy_from(@next[..size])

  // Position 0 is always a wall.
  wanted = sweep.wanted.map(cell => @index_of(cell)) else 0
  rim = if sweep.wanted is none { sweep.radius + horizon } else { Int.max_value() }
  last = min(rim, next_far_milestone(distance))
  stride = @stride
  edit marks = @marks[..]
  while 0 < size < smallest_ragged_ring
      and size <= left
      and distance < last
      and marks[wanted] >= no_distance {
    census = Census { covered: census.covered + size, farthest: distance, at_farthest: size }
    left -= size
    distance += 1
    size = expand(edit marks, stride, ring[..size], u16(distance % longest_exact), edit next)
    for index in 0..size { ring[index] = next[index] }
  }

  @next.grow_to(size, 0)
  @next[..size].copy_from(ring[..size])
  (sweep.next_size, sweep.distance, sweep.census, allowance) = (size, distance, census, left)
}

// Every cell at the sweep's distance has been marked, so it either goes one farther or starts to
// copy.
inline fn Survey.end_ring(edit self, edit sweep: Sweep) {
  if sweep.next_size > 0 {
    covered = sweep.census.covered + sweep.next_size
    sweep.census = Census { covered, farthest: sweep.distance, at_farthest: sweep.next_size }
  }

  if sweep.distance == next_far_milestone(sweep.distance) {
    for at in @next[..sweep.next_size] {
      sweep.field.add_milestone(Cell(at % @stride, Int(at / @stride) - 1), sweep.distance)
    }
  }

  if sweep.wanted is some(cell) and @marks[@index_of(cell)] < no_distance {
    sweep.wanted = none
    sweep.radius = max(sweep.radius, sweep.distance)
  }

  if sweep.next_size == 0 or (sweep.wanted is none and sweep.distance >= sweep.radius + horizon) {
    // The area takes in the walls that border the field too, since opening one would change it.
    area = @area_around(sweep.field.goal, sweep.distance + 1)
    sweep.field.area = area
    sweep.field.extent = area.extent()
    sweep.field.blocks.reserve_exact(area.extent().size())
    sweep.rows_copied = 0
    return
  }

  swap(edit @frontier, edit @next)
  @next.grow_to(4 * sweep.next_size, 0)
  (sweep.frontier_size, sweep.next_size) = (sweep.next_size, 0)
  sweep.distance += 1
}

// Once the marks have wrapped round, milestones have to be kept as they're measured.
inline fn next_far_milestone(distance: Size) -> Int {
  max(distance.round_up(modulus), longest_exact)
}

fn Survey.area_around(self, goal: Site, steps: Size) -> Area {
  (center, radius) = (goal.cell, steps + Int(goal.is_beside))
  (left, top) = (max(center.x() - radius, 0), max(center.y() - radius, 0))
  width = min(center.x() + radius + 1, @width) - left
  height = min(center.y() + radius + 1, @height) - top
  Area { left, top, width, height }
}

// Moves the rows of blocks that have been paid for into the field, and leaves their marks ready for
// the next sweep.
simd fn Survey.copy_blocks(
  edit self,
  edit sweep: Sweep,
  edit patterns: Patterns,
  first_unpaid: Int,
  is_last: Bool,
) {
  simd512.enable()
  extent = sweep.field.extent
  for row in sweep.field.blocks.size / extent.columns..extent.rows {
    top = (extent.top + row) * block_side - margin
    if top + block_side > first_unpaid and not is_last { return }
    first = @index_of(Cell(Int(extent.left) * block_side - margin, top))
    @band.grow_to(extent.columns, [0; block_size])
    edit band = @band[..extent.columns]
    for y in 0..block_side {
      edit line = @marks[first + y * @stride..][..band.size * block_side]
      for column, edit block in band {
        for x in 0..block_side { block[y * block_side + x] = line[column * block_side + x] }
      }

      for edit mark in line { mark = max(mark, unmeasured) }
    }

    if patterns.pack(band, edit sweep.field.blocks) { continue }
    for column, marks in band {
      sweep.field.add_milestones(extent.corner(column, row), marks)
    }
  }
}
