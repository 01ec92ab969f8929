// Every worker's route, kept in step with the reservations. No two booked routes ever conflict.
//
// Workers are numbered from 0, with no gaps.
part proofs/collisions

import masks
import cpu/simd512
import ./bitboard { Bitboard }
import ./cell { Cell, Side }
import ./reservations { Place, Reservations, crossed, fits, stood_on, takes }
import ./route {
  Route, Tick, check_floor, check_walk, follows_on, horizon, is_walk, keeps_to, one_step,
  standing_at, ticks_following, ticks_together, would_collide,
}

// Stands for a worker whose route is lifted. It's in the margin, where no route goes.
const nowhere = Cell { packed: 0 }

// A scan compares this many tags between branches.
const tags_per_step = 128

pub type Schedule {
  pub readonly width: Side,
  pub readonly height: Side,
  pub readonly reserved: Reservations,
  pub readonly routes: List<Route> = [],
  // Where each worker stood when its route was last lifted.
  lifted_from: List<Cell> = [],
  // A column for each of the reservations' slots, with a tag for each worker's cell at that tick.
  // Finding who holds a cell is a vector scan of one. A match is only a hint, since a large map's
  // cells share tags, and a lifted route leaves its tags behind.
  tags: List<u16> = [],
  column_size: u32 = 0,
  // By a hash of a cell, the latest worker whose route ended there. In a crush that's usually its
  // holder, so it's tried before a scan.
  resting: List<u32> = [],
}
  claim @lifted_from.size == @routes.size and @reserved.tiling.spans(@width, @height)
  claim every cells in @routes {
    cells == standing_at(nowhere) or is_walk(cells, @width, @height)
  }
  claim are_apart(@routes)
  claim holds_just(@reserved, @routes)

pub spec fn is_lifted(cells: Route) -> Bool { cells[0] == nowhere }

spec fn are_apart(routes: [Route]) -> Bool {
  every a in 0..routes.size {
    every b in 0..routes.size {
      a == b
        or is_lifted(routes[a])
        or is_lifted(routes[b])
        or not would_collide(routes[a], routes[b])
    }
  }
}

spec fn holds_just(reserved: Reservations, routes: [Route]) -> Bool {
  every place: Place {
    reserved.holds(place) == any worker in 0..routes.size {
      not is_lifted(routes[worker]) and takes(routes[worker], place)
    }
  }
}

// Whether every worker has a route, and so a safe place to wait.
pub spec fn Schedule.is_whole(self) -> Bool {
  every cells in @routes { not is_lifted(cells) }
}

pub spec fn Schedule.is_on(self, floor: Bitboard) -> Bool {
  every cells in @routes { is_lifted(cells) or keeps_to(cells, floor) }
}

pub spec fn Schedule.position(self, worker: Int) -> Cell {
  if not 0 <= worker < min(@routes.size, @lifted_from.size) { return nowhere }
  if is_lifted(@routes[worker]) { @lifted_from[worker] } else { @routes[worker][0] }
}

pub spec fn Schedule.is_lift_of(self, before: Schedule, worker: Size) -> Bool {
  worker < before.routes.size
    and @routes == before.routes.with_item_at(worker, standing_at(nowhere))
    and every other in 0..@routes.size { @position(other) == before.position(other) }
}

// Planning moves nobody, and leads nobody into a wall.
pub spec fn Schedule.is_replan_of(self, before: Schedule, floor: Bitboard) -> Bool {
  @routes.size == before.routes.size
    and (every worker in 0..@routes.size { @position(worker) == before.position(worker) })
    and (@is_on(floor) or not before.is_on(floor))
}

inline fn tag_of(cell: Cell) -> u16 { u16.wrap(cell.packed ^ (cell.packed >> 8)) }

pub data Conflict { tick: Tick, worker: Size }

pub fn Schedule.new(width: Side, height: Side) -> Schedule {
  claim result.routes.is_empty() and result.width == width and result.height == height

  Schedule { width, height, reserved: Reservations(width, height) }
}

pub inline fn Schedule.has_route(self, worker: Size) -> Bool { @routes[worker][0] != nowhere }

// Adds a worker on a cell that nobody is standing on. Routes that would have crossed it are cut
// short, and then so are those that would run into the workers who stop. It needs no search, and it
// ends because each cut takes a step out of some route.
pub fn Schedule.add(edit self, cell: Cell, floor: Bitboard) -> Size {
  require not @reserved.has(0, cell)
  proved require @is_whole() and @is_on(floor) and cell.is_on_map(@width, @height)
  claim @is_whole() and @is_on(floor)
  claim result == old @routes.size and @routes.size == result + 1
  claim every tick in 0..32 { @routes[result][tick] == cell }
  claim every worker in 0..result { @position(worker) == (old self).position(worker) }

  added = @routes.size
  @routes.push(standing_at(nowhere))
  @lifted_from.push(cell)
  if @routes.size.round_up(tags_per_step) > @column_size { @widen_columns() }
  _ = @force_in(added, standing_at(cell), floor)
  added
}

// Has a worker stay on a place from the next tick on, which is its own cell or a neighbor that
// nobody else has then. Returns those who are stopped for that.
pub fn Schedule.halt(edit self, worker: Size, place: Cell, floor: Bitboard) -> List<Size> {
  proved require @is_whole()
  claim @is_whole() and @is_replan_of(old self, floor)

  @force_in(worker, one_step(@lift(worker)[0], place), floor)
}

// Books the one route that's missing, whose steps are free. Returns those who are stopped for it.
fn Schedule.force_in(edit self, forcer: Size, cells: Route, floor: Bitboard) -> List<Size> {
  proved require @is_waiting_for([], forcer)
  claim @is_whole() and @is_replan_of(old self, floor)
  claim @routes.get(forcer) == cells

  var unbooked = List<(Size, Route)>(), stopped = List<Size>()
  @cut_in(forcer, cells, floor, edit unbooked)

  // The latest cut is always on top, so the steps that a route keeps are still free when it's
  // popped. Any conflict is someone walking into the cell where it stops.
  while unbooked.pop() is some((worker, kept)) {
    // So once the list is empty, everyone has a route again.
    invariant @is_waiting_for(unbooked, none)

    @cut_in(worker, kept, floor, edit unbooked)
    stopped.push(worker)
  }

  if @routes[forcer] != cells { panic("a route was cut too late") }
  stopped
}

// Books a route, and lifts those in its way. They're listed as far as they're clear of it.
fn Schedule.cut_in(
  edit self,
  worker: Size,
  cells: Route,
  floor: Bitboard,
  edit unbooked: List<(Size, Route)>,
) {
  proved require @is_waiting_for(unbooked, worker)
  claim @is_waiting_for(unbooked, none) and @is_replan_of(old self, floor)

  while @first_conflict(cells) is some(conflict) {
    invariant @is_waiting_for(unbooked, worker) and @is_replan_of(old self, floor)

    unbooked.push((conflict.worker, stopped_before(@lift(conflict.worker), conflict.tick)))
  }

  @book(worker, cells, floor)
}

// Whether each worker that has no route is listed, or is the one in hand.
spec fn Schedule.is_waiting_for(self, unbooked: [(Size, Route)], in_hand: Size?) -> Bool {
  every worker in 0..@routes.size {
    not is_lifted(@routes[worker])
      or in_hand == worker
      or any entry in unbooked { entry.0 == worker }
  }
}

fn Schedule.widen_columns(edit self) {
  // The extra line keeps the columns from all falling in the same sets of the cache.
  @column_size = u32((@routes.size * 5 / 4).round_up(tags_per_step) + 32)
  @tags = List.filled((horizon + 1) * @column_size, u16(0))
  @resting = List.filled(4 * Int(@column_size), u32(0))
  for worker in 0..@routes.size { @tag(worker) }
}

inline fn Schedule.tag(edit self, worker: Size) {
  @resting[@resting_place(@routes[worker][horizon])] = u32(worker)
  edit tags = @tags[worker..]
  (present, stride, cells) = (@reserved.slot(0), Int(@column_size), @routes[worker])
  for tick in 0..=horizon {
    tags[(present + tick) % (horizon + 1) * stride] = tag_of(cells[tick])
  }
}

inline fn Schedule.resting_place(self, cell: Cell) -> Int {
  Int((u64(cell.packed *% 0x9e37_79b1) *% u64(@resting.size)) >> 32)
}

fn stopped_before(take cells: Route, tick: Tick) -> Route {
  last = cells[tick - 1]
  cells[tick..].fill(last)
  cells
}

// The last worker takes the removed one's number.
pub fn Schedule.remove(edit self, worker: Size) {
  spec last = old @routes.size - 1

  claim @routes.size == last
  claim every other in 0..last {
    @routes[other] == (old @routes)[if other == worker { last } else { other }]
  }

  _ = @lift(worker)
  @routes.swap_remove(worker)
  @lifted_from.swap_remove(worker)
  if worker < @routes.size { @tag(worker) }
}

// Cuts short every route that crosses a cell that nobody is standing on.
pub fn Schedule.vacate(edit self, cell: Cell, floor: Bitboard) {
  proved require @is_whole() and @is_on(floor) and cell.is_on_map(@width, @height)
  claim @is_whole() and @is_replan_of(old self, floor)
  claim every cells in @routes {
    every tick in 0..32 { cells[tick] != cell }
  }

  if @reserved.ticks_taken(cell) == 0 {
    prove every tick in 0..32 {
      every cells in @routes { cells[tick] != cell }
    } by {
      whoever_is_there_holds_it(self, tick, cell)
    }

    return
  }

  // A worker that's put there for a moment clears the cell of routes.
  added = @add(cell, floor)
  prove every worker in 0..added { not would_collide(@routes[worker], @routes[added]) }
  @remove(added)
}

// Takes a worker's route off the boards. It has to be given one again before the next tick.
pub simd fn Schedule.lift(edit self, worker: Size) -> Route {
  require @has_route(worker)
  claim result == (old @routes)[worker] and @is_lift_of(old self, worker)

  simd512.enable()
  @lifted_from[worker] = @routes[worker][0]
  proof nobody_shares_with(@routes, worker, @width, @height)
  @reserved.cancel(@routes[worker])
  replace(edit @routes[worker], standing_at(nowhere))
}

// Every route passes through here, so a bug in planning is a panic and never an unsafe move.
pub simd fn Schedule.book(edit self, worker: Size, cells: Route, floor: Bitboard) {
  require not @has_route(worker)
  claim @routes == (old @routes).with_item_at(worker, cells) and not is_lifted(cells)
  claim @is_replan_of(old self, floor)

  simd512.enable()
  if cells[0] != @lifted_from[worker] { panic("a route doesn't start where its worker stands") }
  if not check_walk(cells, @width, @height) { panic("a route jumps, or leaves the map") }
  if not check_floor(cells, floor) { panic("a route enters a wall") }
  @reserved.book(cells)
  proof a_free_route_hits_nobody(old @reserved, @routes, cells)
  @routes[worker] = cells
  @tag(worker)
}

// Returns the earliest place where a route that isn't booked runs into one that is.
fn Schedule.first_conflict(self, cells: Route) -> Conflict? {
  var conflicts = List<Conflict>()
  @list_conflicts(cells, edit conflicts)
  conflicts.first()
}

// Lists each worker that a route runs into, in order of when it first does. Of two at one tick, the
// one who will be on the cell comes before the one who will cross the other way.
pub simd fn Schedule.list_conflicts(self, cells: Route, edit conflicts: List<Conflict>) {
  simd512.enable()
  conflicts.clear()
  var clashes = @reserved.clashes(cells)
  while clashes.cells | clashes.borders != 0 {
    tick = (clashes.cells | clashes.borders).trailing_zeros()

    // One who crosses the other way ends up where the step began.
    at = if (clashes.cells >> tick) & 1 == 1 { cells[tick] } else { cells[tick - 1] }
    worker = @scan_for(tick, at)
    conflicts.push(Conflict { tick, worker })

    other = @routes[worker]
    together = ticks_together(cells, other)
    swaps = ticks_following(other, cells) & ticks_following(cells, other)
    clashes.cells &= ~together
    clashes.borders &= ~(swaps | (together & (together <<% 1)))
  }
}

pub inline fn Schedule.holder(self, tick: Tick, cell: Cell) -> Size? {
  claim if result is some(worker) { worker < @routes.size and @routes[worker][tick] == cell }
  claim if result is none and cell.is_on_map(@width, @height) {
    every cells in @routes { cells[tick] != cell }
  }

  if @reserved.has(tick, cell) { @holder_of_taken(tick, cell) } else { none }
}

simd fn Schedule.holder_of_taken(self, tick: Tick, cell: Cell) -> Size {
  simd512.enable()
  @scan_for(tick, cell)
}

inline fn Schedule.scan_for(self, tick: Tick, cell: Cell) -> Size {
  claim result < @routes.size and @routes[result][tick] == cell

  likeliest = @resting[@resting_place(cell)]
  if likeliest < @routes.size and @routes[likeliest][tick] == cell { return likeliest }

  column = @tags[@reserved.slot(tick) * @column_size..][..@routes.size.round_up(tags_per_step)]
  wanted = tag_of(cell)
  for first in 0..column.size by tags_per_step {
    tags = column[first..][..tags_per_step]
    var low = masks.bitmask_x64(k => tags[k] == wanted)
    var high = masks.bitmask_x64(k => tags[64 + k] == wanted)
    while low | high != 0 {
      worker = first + if low != 0 { low.trailing_zeros() } else { 64 + high.trailing_zeros() }
      if worker < @routes.size and @routes[worker][tick] == cell { return worker }
      if low != 0 { low &= low - 1 } else { high &= high - 1 }
    }
  }

  panic("somebody holds each cell that's taken")
}

// Moves every worker one tick along its route, and holds its last cell for one tick more.
pub simd fn Schedule.advance(edit self) {
  proved require @is_whole()
  claim @is_whole() and @routes.size == old @routes.size
  claim every worker in 0..@routes.size { follows_on(@routes[worker], (old @routes)[worker]) }

  simd512.enable()
  (first, last) = (@reserved.slot(0) * @column_size, @reserved.slot(horizon) * @column_size)
  @tags.copy_items(last, first, @routes.size)
  @reserved.roll(@routes)
  for edit cells in @routes { route.advance(edit cells) }
  proof roll_together(old @reserved, @reserved, old @routes, @routes)
}
