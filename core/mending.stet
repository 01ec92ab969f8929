// Brings a field up to date after walls have changed, by visiting only the cells whose distances
// change. The result is just what a new survey would give, in a small part of the time.
import masks
import cpu/simd512
import ./bitboard { Bitboard }
import ./cell { Cell, Side }
import ./field { Area, Census, Distances, Extent, Findings, longest_exact, place_in_block }
import ./patterns { Marks, block_side, block_size, no_distance, uncovered }
import ./route { horizon }

// Mending a cell takes about as long as surveying this many.
const cost_per_cell = 8

// Looking through this many blocks takes about as long as mending a cell.
const blocks_per_cell = 4

// Even a field of a few cells is worth this many visits.
const least_budget = 16

// What a field's survey would have been asked for.
pub data Order { wanted: Cell, radius: Size, was_exhaustive: Bool }

// A cell and its distance, packed so that they sort by the distance.
data Visit { packed: u64 }

inline fn Visit.new(cell: Cell, distance: u16) -> Visit {
  Visit { packed: (u64(distance) << 32) | cell.packed }
}

inline fn Visit.cell(self) -> Cell { Cell { packed: u32.wrap(@packed) } }

inline fn Visit.distance(self) -> u16 { u16.wrap(@packed >> 32) }

// It works on unpacked copies of the blocks that it comes to, and leaves the field as it was.
pub type Mender {
  // The map and one more block all round, and for each block its place in `sheets`, counted from 1.
  extent: Extent,
  places: List<u32>,
  pub readonly sheets: List<Marks> = [],
  // A cell of each sheet's block.
  pub readonly anchors: List<Cell> = [],
  census: Census = Census {},
  // How many more cells this repair may visit, and all of those in this tick.
  budget: Int = 0,
  tick_budget: Int = 0,
  // The rest are scratch space.
  doubtful: List<Cell> = [],
  lost: List<Cell> = [],
  seeds: List<Visit> = [],
  queue: List<Visit> = [],
}

pub fn Mender.new(width: Side, height: Side) -> Mender {
  extent = Area { left: -1, top: -1, width: width + 2, height: height + 2 }.extent()
  Mender { extent, places: List.filled(extent.size(), u32(0)) }
}

// A repair can cost far more than it's billed, as when a wall shuts a goal in and the whole of its
// field is lost. So a tick's repairs also have a limit of their own.
pub fn Mender.begin_tick(edit self, allowance: Size) { @tick_budget = budget_for(allowance) }

// The most distances that this tick's repairs can still change. One that runs out of budget first
// finishes with a cell and its four neighbors.
pub spec fn Mender.changes_left(self) -> Int { max(@tick_budget + 5, 0) }

fn budget_for(cells: Size) -> Int { least_budget + cells / cost_per_cell }

// Leaves the blocks that may have changed in `sheets`. The changes have to include every cell whose
// wall has come or gone since the field was measured. Returns none if it's better measured afresh.
pub fn Mender.mend(
  edit self,
  stale: Distances,
  floor: Bitboard,
  changes: [Cell],
  order: Order,
) -> Findings? {
  claim Mender.set.calls.size <= (old self).changes_left() - @changes_left()

  census = try stale.field.census
  budget = min(budget_for(census.covered), @tick_budget)
  if budget < changes.size { return none }
  @start(census, budget - changes.size)
  findings = @repair(stale, floor, changes, order)
  @tick_budget -= budget - @budget
  findings
}

simd fn Mender.repair(
  edit self,
  stale: Distances,
  floor: Bitboard,
  changes: [Cell],
  order: Order,
) -> Findings? {
  proved require @budget >= 0
  claim Mender.set.calls.size <= old @budget - @budget
  claim Mender.set.calls.size <= old @budget + changes.size + 5

  simd512.enable()
  if changes.any(cell => stale.field.goal.has(cell)) { return none }
  if not order.was_exhaustive and not stale.covers(order.wanted) { return none }
  limit = u16(if order.was_exhaustive { longest_exact - 1 } else { @census.farthest })
  @forget_cut_off(stale, floor, changes)
  for cell in changes { @seed(stale, floor, cell, limit) }
  for index in 0..@lost.size { @seed(stale, floor, @lost[index], limit) }
  @spread(stale, floor, limit)
  if @budget < 0 or (order.was_exhaustive and @census.farthest == limit) { return none }
  if @census.at_farthest == 0 { @recount_farthest(stale) }

  is_whole = @census.farthest < limit
  steps = @distance(stale, order.wanted)
  if steps >= no_distance {
    if not is_whole { return none }
    return Findings { radius: order.radius, is_exhaustive: true, census: @census }
  }

  radius = max(order.radius, steps)
  reach = radius + horizon
  if @census.farthest > reach or reach >= longest_exact { return none }
  if not is_whole and reach > limit {
    @seed_rim(stale, limit)
    @spread(stale, floor, u16(reach))
    if @budget < 0 { return none }
  }

  Findings { radius, is_exhaustive: @census.farthest < reach, census: @census }
}

fn Mender.start(edit self, census: Census, budget: Int) {
  for anchor in @anchors { @places[@block_of(anchor)] = 0 }
  @anchors.clear()
  @sheets.clear()
  @lost.clear()
  @doubtful.clear()
  @seeds.clear()
  @queue.clear()
  @census = census
  @budget = budget
}

// Forgets the distance of each new wall, and of each cell whose shortest ways all went through one.
inline fn Mender.forget_cut_off(edit self, stale: Distances, floor: Bitboard, changes: [Cell]) {
  claim Mender.set.calls.size <= old @budget - @budget
  claim @budget >= min(old @budget - changes.size, -1)

  for done, cell in changes {
    invariant Mender.set.calls.size <= old @budget - @budget <= done

    if not floor.has(cell) and stale.covers(cell) { @forget(stale, cell) }
  }

  while @budget >= 0 and @doubtful.pop() is some(cell) {
    invariant Mender.set.calls.size <= old @budget - @budget

    steps = @distance(stale, cell)
    if steps >= no_distance or @nearest_neighbor(stale, cell) < steps { continue }
    @forget(stale, cell)
    @lost.push(cell)
  }
}

inline fn Mender.forget(edit self, stale: Distances, cell: Cell) {
  steps = @distance(stale, cell)
  if steps >= no_distance { return }
  @set(stale, cell, no_distance)
  for next in cell.neighbors() {
    if @distance(stale, next) == steps + 1 { @doubtful.push(next) }
  }
}

inline fn Mender.nearest_neighbor(edit self, stale: Distances, cell: Cell) -> u16 {
  var least = no_distance
  for next in cell.neighbors() { least = min(least, @distance(stale, next)) }
  least
}

// A floor cell with no distance is at most one step beyond its nearest neighbor.
inline fn Mender.seed(edit self, stale: Distances, floor: Bitboard, cell: Cell, limit: u16) {
  if not floor.has(cell) or @distance(stale, cell) < no_distance { return }
  nearest = @nearest_neighbor(stale, cell)
  if nearest < limit { @seeds.push(Visit(cell, nearest + 1)) }
}

// A breadth-first search, which takes in each seed when it gets to that distance.
simd fn Mender.spread(edit self, stale: Distances, floor: Bitboard, limit: u16) {
  claim Mender.set.calls.size <= old @budget - @budget
  claim @budget >= min(old @budget, -5)

  simd512.enable()
  @seeds.sort_by(seed => seed.packed)
  var next_seed = 0, next_queued = 0
  while @budget >= 0 {
    invariant Mender.set.calls.size <= old @budget - @budget

    var visit = Visit { packed: u64.max_value() }
    if next_queued < @queue.size { visit = @queue[next_queued] }
    if next_seed < @seeds.size and @seeds[next_seed].distance() < visit.distance() {
      visit = @seeds[next_seed]
      next_seed += 1
      if @distance(stale, visit.cell()) <= visit.distance() { continue }
      @set(stale, visit.cell(), visit.distance())
    } else if next_queued < @queue.size {
      next_queued += 1
    } else {
      break
    }

    if visit.distance() >= limit { continue }
    steps = visit.distance() + 1
    for next in visit.cell().neighbors() {
      if not floor.has(next) or @distance(stale, next) <= steps { continue }
      @set(stale, next, steps)
      @queue.push(Visit(next, steps))
    }
  }

  @seeds.clear()
  @queue.clear()
}

// Queues the cells at the field's edge, so that it can grow.
simd fn Mender.seed_rim(edit self, stale: Distances, limit: u16) {
  simd512.enable()
  @budget -= stale.field.blocks.size / blocks_per_cell
  var rim = replace(edit @queue, [])
  @each_block(stale, (corner, marks) => {
    var found = masks.bitmask_x64(k => marks[k] == limit)
    while found != 0 {
      place = found.trailing_zeros()
      found &= found - 1
      rim.push(Visit(Cell(corner.x() + place % block_side, corner.y() + place / block_side), limit))
    }
  })

  @queue = rim
}

simd fn Mender.recount_farthest(edit self, stale: Distances) {
  simd512.enable()
  @budget -= stale.field.blocks.size / blocks_per_cell
  var most = [u16(0); block_size], farthest: u16 = 0, count: Size = 0
  @each_block(stale, (_, marks) => {
    for k in 0..block_size {
      most[k] = max(most[k], if marks[k] < no_distance { marks[k] } else { 0 })
    }
  })

  for k in 0..block_size { farthest = max(farthest, most[k]) }
  @each_block(
    stale,
    (_, marks) => count += masks.bitmask_x64(k => marks[k] == farthest).count_ones(),
  )
  (@census.farthest, @census.at_farthest) = (farthest, count)
}

// Visits the blocks as they are now, with their north-west cells.
inline fn Mender.each_block(self, stale: Distances, visit: fn(Cell, Marks)) {
  extent = stale.field.extent
  for row in 0..Int(extent.rows) {
    for column in 0..Int(extent.columns) {
      corner = extent.corner(column, row)
      if @places[@block_of(corner)] == 0 { visit(corner, unpacked(stale, corner)) }
    }
  }

  for index, at in @anchors {
    visit(Cell(at.x() - at.column() % block_side, at.y() - at.row() % block_side), @sheets[index])
  }
}

inline fn Mender.block_of(self, cell: Cell) -> Size {
  @extent.block_of(cell) else panic("it's on the map or beside it")
}

inline fn Mender.distance(self, stale: Distances, cell: Cell) -> u16 {
  place = @places[@block_of(cell)]
  if place != 0 { return @sheets[place - 1][place_in_block(cell)] }
  block = stale.field.block_at(cell)
  offset = stale.patterns.all[block.pattern()][place_in_block(cell)]
  if offset == uncovered { no_distance } else { block.base + offset }
}

inline fn Mender.set(edit self, stale: Distances, cell: Cell, steps: u16) {
  claim @budget == old @budget - 1

  block = @block_of(cell)
  if @places[block] == 0 {
    @sheets.push(unpacked(stale, cell))
    @anchors.push(cell)
    @places[block] = u32(@sheets.size)
  }

  before = replace(edit @sheets[@places[block] - 1][place_in_block(cell)], steps)
  @budget -= 1
  @census.covered += Int(steps < no_distance) - Int(before < no_distance)
  @census.at_farthest -= Int(before == @census.farthest)
  if @census.farthest < steps < no_distance { (@census.farthest, @census.at_farthest) = (steps, 0) }
  @census.at_farthest += Int(steps == @census.farthest)
}

inline fn unpacked(stale: Distances, cell: Cell) -> Marks {
  block = stale.field.block_at(cell)
  offsets = stale.patterns.all[block.pattern()]
  var marks = [no_distance; block_size]
  for k in 0..block_size {
    marks[k] = if offsets[k] == uncovered { no_distance } else { block.base +% u16(offsets[k]) }
  }

  marks
}
