import random
import ./helpers { plain_distances }

const goal = Goal { cell: Cell(0, 0), number: 0 }
const near = Cell(2, 0)
const far = Cell(99, 0)
const plenty = 10_000

fn atlas_with_need() -> Atlas {
  var atlas = Atlas(100, 3)
  expect atlas.acquire(Site(goal.cell)) == goal
  atlas.add_need(goal, near)
  atlas
}

test "a shared field is measured once, and grows for a worker that's beyond it" {
  var atlas = atlas_with_need()
  expect atlas.measure(plenty) > 0 and not atlas.field_to(goal).covers(far)
  expect atlas.acquire(Site(goal.cell)) == goal
  atlas.add_need(goal, Cell(5, 1))
  expect atlas.measure(plenty) == 0
  atlas.add_need(goal, far)
  expect atlas.measure(plenty) > 0 and atlas.field_to(goal).covers(far)

  atlas.release(goal)
  expect atlas.field_to(goal).covers(near)
  atlas.release(goal)
  expect atlas.numbers.is_empty() and atlas.entries.all(entry => entry.field.blocks.is_empty())
}

test "with cells to spare, a shared field reaches all who asked, and isn't measured for each" {
  var atlas = Atlas(3000, 1)
  askers = List.filled_by(30, k => (atlas.acquire(Site(goal.cell)), Cell(100 * k, 0)))
  for (target, from) in askers { atlas.add_need(target, from) }
  expect atlas.measure(1_000_000) < 2 * 3000
  expect askers.all(((target, from)) => atlas.field_to(target).covers(from))
}

test "a new wall renews a field, even if it's built in the middle of the survey" {
  var atlas = atlas_with_need()
  _ = atlas.measure(each(20, plenty))
  atlas.set_wall(Cell(1, 0), true)
  _ = atlas.measure(plenty)
  expect atlas.field_to(goal).gain(near, Cell(3, 0)) == -1  // The stale field is still in use.
  atlas.add_need(goal, near)
  _ = atlas.measure(plenty)
  expect atlas.field_to(goal).ideal_gain(near) == 4
}

test "a goal that's walled in isn't measured again until a wall near it changes" {
  var atlas = atlas_with_need()
  for cell in [Cell(1, 0), Cell(0, 1)] { atlas.set_wall(cell, true) }
  _ = atlas.measure(plenty)
  atlas.set_wall(far, true)
  atlas.add_need(goal, near)
  expect atlas.measure(plenty) == 0 and not atlas.field_to(goal).covers(near)
  atlas.set_wall(Cell(1, 0), false)
  atlas.add_need(goal, near)
  expect atlas.measure(plenty) > 0 and atlas.field_to(goal).covers(near)
}

type Step = acquire(Bool) | release(Bool) | need(Bool, Bool) | measure(u8) | wall(Bool)

test "goals can come and go at any point in a survey" (steps: List<Step>) {
  var atlas = Atlas(100, 3), held = List<Goal>()
  for step in steps {
    match step {
      :acquire(which) => held.push(atlas.acquire(Site(Cell(0, Int(which)))))
      :release(which) => if held.find_where(one => one.cell.y() == Int(which)) is some(at) {
        atlas.release(held.remove(at))
      }
      :need(which, is_far) => if held.first_where(one => one.cell.y() == Int(which)) is some(one) {
        atlas.add_need(one, if is_far { far } else { near })
      }
      :measure(allowance) => _ = atlas.measure(allowance)
      :wall(is_wall) => atlas.set_wall(Cell(1, 0), is_wall)
    }
  }

  _ = atlas.measure(plenty)
  for target in held {
    atlas.add_need(target, far)
    _ = atlas.measure(plenty)
    expect atlas.field_to(target).covers(far)
  }

  expect atlas.numbers.size == Set.of(held.map(one => one.cell)).size
  expect atlas.numbers.size + atlas.vacancies.size == atlas.entries.size
}

// Checks a field against a plain search of the floor, and not against an earlier version's field.
fn Atlas.expect_true_field(self, floor: Set<Cell>, cells: [Cell], target: Goal, from: Cell) {
  site = @site_of(target)
  open = floor.difference(Set.of(@avoided_by(target)))
  (distances, measured) = (plain_distances(open, site.cell, site.is_beside), @field_to(target))
  rim = cells.filter(cell => measured.covers(cell)).filter_map(cell => distances.get(cell)).max()
    else 0
  needed = distances.get(from) else cells.size
  for cell in cells {
    expected = if distances.get(cell) is some(steps) and steps <= max(rim, needed) {
      steps
    } else {
      none
    }

    expect measured.mark(cell).map(mark => Int(mark) % 128) == expected.map(steps => steps % 128)
    expect measured.steps_from(cell) == expected
  }

  if measured.field.census is some(census) {
    for cell, steps in distances {
      block = measured.field.block_at(cell)
      offset = @patterns.all[block.pattern()][field.place_in_block(cell)]
      expect steps > rim or Int(block.base) + offset == steps
    }

    expect census.covered == distances.count((_, steps) => steps <= rim)
    expect census.farthest == rim
      and census.at_farthest == distances.count((_, steps) => steps == rim)
  }
}

// A count that's too low would let a pattern be reused under a field, and one too high is a leak.
fn Atlas.expect_blocks_counted(self) {
  var patterns = copy @patterns
  for entry in @entries { entry.field.release(edit patterns) }
  size = patterns.all.size
  var blocks = List<Block>()
  _ = patterns.pack(List.filled_by(size - 1, unlikely_marks), edit blocks)
  expect patterns.all.size == size
}

// No map has these distances, and they differ for each number.
fn unlikely_marks(number: Int) -> [u16; 64] {
  var marks = [u16(0); 64]
  (marks[0], marks[1]) = (u16(number % 200), u16(number / 200))
  marks
}

fn some_of(cells: [Cell], count: Size, edit rng: random.Rng) -> List<Cell> {
  List.filled_by(count, _ => cells[rng.below(cells.size)])
}

fn expect_true_fields(seed: u32, is_maze: Bool, is_beside: Bool = false, avoided: Size = 0) {
  var rng = random.new(seed)
  (width, height) = (1 + rng.below(150), 1 + rng.below(24))
  cells = List.filled_by(width * height, index => Cell(index % width, index / width))
  var atlas = Atlas(width, height), floor = Set<Cell>()
  wall_share = rng.float() * 0.4
  for cell in cells {
    (x, y) = (cell.x(), cell.y())
    is_wall = if is_maze {
      y % 4 == 3 and x != y / 4 % 2 * (width - 1)
    } else {
      rng.chance(wall_share)
    }

    if is_wall { atlas.set_wall(cell, true) } else { floor.add(cell) }
  }

  var trips = List.filled_by(3, _ => {
    site = Site(cells[rng.below(cells.size)], is_beside)
    (atlas.acquire(site, some_of(cells, avoided, edit rng)), cells[rng.below(cells.size)])
  })

  for _ in 0..5 {
    for _ in 0..rng.below(8) {
      cell = cells[rng.below(cells.size)]
      edit trip = trips[rng.below(trips.size)]
      match rng.below(8) {
        0 => {
          next = atlas.acquire(Site(cell, is_beside), some_of(cells, avoided, edit rng))
          atlas.release(replace(edit trip.0, next))
        }
        1 => trip.1 = cell
        2 | 3 => {
          atlas.add_need(trip.0, trip.1)
          _ = atlas.measure(rng.below(2 * cells.size))
        }
        else => {
          atlas.set_wall(cell, floor.has(cell))
          if floor.has(cell) { _ = floor.swap_remove(cell) } else { floor.add(cell) }
        }
      }
    }

    // The first round finishes whatever a change interrupted. A field that's shared takes one
    // need in each round.
    for _ in 0..=trips.size {
      for (target, from) in trips { atlas.add_need(target, from) }
      _ = atlas.measure(1_000_000)
    }

    for (target, from) in trips { atlas.expect_true_field(floor, cells, target, from) }
    atlas.expect_blocks_counted()
  }
}

test "fields come to the true distances, as walls and goals change" (seed: u32, is_maze: Bool) {
  expect_true_fields(seed, is_maze)
}

test "so does a stale field that's shared with a worker who's walled off" {
  expect_true_fields(286_037_731, false)
}

test "so do fields that lead to a cell's sides" (seed: u32, is_maze: Bool) {
  expect_true_fields(seed, is_maze, is_beside: true)
}

test "so do fields that keep off some cells" (seed: u32, is_beside: Bool, avoided: u8) {
  expect_true_fields(seed, false, is_beside, avoided)
}

test "a wall that's built on an avoided cell during a survey is there for the next" {
  var atlas = Atlas(100, 3)
  round = atlas.acquire(Site(goal.cell), [Cell(1, 0)])
  atlas.add_need(round, near)
  _ = atlas.measure(20)
  is_built = each(false, true)
  atlas.set_wall(Cell(1, 0), is_built)
  straight = atlas.acquire(Site(goal.cell))
  atlas.add_need(straight, near)
  while atlas.measure(20) > 0 {}
  expect atlas.field_to(round).steps_from(near) == 4
  expect atlas.field_to(straight).steps_from(near) == if is_built { 4 } else { 2 }
}

test "a field follows a cell's sides as they're walled and dug" {
  var atlas = Atlas(100, 3)
  target = atlas.acquire(Site(Cell(32, 0), is_beside: true))
  for (side, steps) in [
    (Cell(32, 0), 29),
    (Cell(31, 0), 31),
    (Cell(32, 1), 35),
    (Cell(31, 0), 29),
  ] {
    atlas.toggle_wall(side)
    atlas.add_need(target, near)
    _ = atlas.measure(plenty)
    expect atlas.field_to(target).steps_from(near) == steps
  }
}

// Measures from a map's north-west corner, and then again after each batch of cells is toggled.
fn expect_true_renewals(
  width: Side,
  height: Side,
  from: Cell,
  batches: [List<Cell>],
  is_wall: fn(Int, Int) -> Bool,
) {
  cells = List.filled_by(width * height, index => Cell(index % width, index / width))
  var atlas = Atlas(width, height), floor = Set.of(cells)
  target = atlas.acquire(Site(Cell(0, 0)))
  for batch in [cells.filter(cell => is_wall(cell.x(), cell.y()))] + batches {
    for cell in batch {
      atlas.set_wall(cell, floor.has(cell))
      if floor.has(cell) { _ = floor.swap_remove(cell) } else { floor.add(cell) }
    }

    atlas.add_need(target, from)
    allowance = each(500, 1_000_000)
    while atlas.measure(allowance) > 0 {}
    atlas.expect_true_field(floor, cells, target, from)
    atlas.expect_blocks_counted()
  }
}

test "a field isn't mended once a block has cells that are hundreds of steps apart" {
  // This leaves 0, 7 open only to the far side of the wall.
  batches: List<List<Cell>> = [[Cell(1, 7), Cell(0, 6), Cell(0, 8)], [Cell(1, 8), Cell(1, 9)]]
  wall_row = each(8, 4)
  expect_true_renewals(150, 16, Cell(0, 15), batches, (x, y) => y == wall_row and x < 149)
}

test "nor is one whose distances are too long to be exact" {
  set_time_limit(120s)
  width = field.longest_exact + 100
  expect_true_renewals(width, 1, Cell(width - 9, 0), [[Cell(width - 5, 0)]], (_, _) => false)
}

test "a field that shrinks gives up its blocks" {
  expect_true_renewals(70, 24, Cell(69, 0), [[Cell(40, 0)]], (x, y) => x >= 24 and y > 0)
}

test "a field is right after more changes than are remembered" {
  changes = [Cell(198, 0)] + List.filled(each(254, 256, 600), Cell(50, 50))
  expect_true_renewals(200, 60, Cell(199, 59), [changes], (_, _) => false)
}

fn Atlas.toggle_wall(edit self, cell: Cell) { @set_wall(cell, @floor.has(cell)) }

type Column = Int where 1 <= it < 300
type Allowance = Size where 20 <= it <= 2000

test "everyone who keeps asking is served, though walls keep changing" (
  columns: [Column; 4],
  allowance: Allowance,
) {
  var atlas = Atlas(300, 3)
  users = columns.map(x => (atlas.acquire(Site(goal.cell)), Cell(x, 0)))

  // A field of the whole map takes fewer than 1,000 cells, and each user may need one of its own.
  for _ in 0..users.size * 1000.ceil_div(allowance) {
    atlas.toggle_wall(Cell(0, 2))
    for (target, from) in users { atlas.add_need(target, from) }
    _ = atlas.measure(allowance)
  }

  for (target, from) in users { expect atlas.field_to(target).covers(from) }
}

test "new trips and renewals share the allowance evenly" (seed: u32, allowance: Allowance) {
  var atlas = Atlas(3000, 3), rng = random.new(seed)
  travelers = List.filled_by(2, y => (atlas.acquire(Site(Cell(2999, y))), Cell(0, 0)))
  for (target, from) in travelers { atlas.add_need(target, from) }
  renewal = atlas.measure(1_000_000) / travelers.size
  var newcomers =
    List.filled_by(rng.below(100), x => (atlas.acquire(Site(Cell(x, 0))), Cell(rng.below(300), 0)))

  var for_newcomers = 0, for_travelers = 0
  while not newcomers.is_empty() {
    atlas.toggle_wall(Cell(0, 2))
    for (target, from) in travelers + newcomers { atlas.add_need(target, from) }
    cells = atlas.measure(allowance)
    newcomers.retain(((target, from)) => not atlas.is_measured(target, from))
    renewed =
      travelers.count(((target, _)) => atlas.entry(target).measured_at == atlas.change_count)
    for_travelers += renewed * renewal
    for_newcomers += cells - renewed * renewal

    // A renewal's cells count for the newcomers until it's finished.
    expect (for_newcomers - for_travelers).abs() <= 3 * renewal
  }
}

// The two sides of the wall are too far apart for a block to be exact.
test "whole distances are right along a hairpin, however its field comes about" {
  set_time_limit(120s)
  (width, allowance) = each((300, 100), (300, plenty), (8300, 5000))
  var atlas = Atlas(width, 3)
  for x in 1..width - 1 { atlas.set_wall(Cell(x, 1), true) }
  expect atlas.acquire(Site(goal.cell)) == goal
  for is_shut in [false, true] {
    atlas.set_wall(Cell(0, 1), is_shut)
    atlas.add_need(goal, Cell(width - 1, 2))
    while atlas.measure(allowance) > 0 {}
    atlas.add_need(goal, Cell(0, 2))
    while atlas.measure(allowance) > 0 {}
    for x in 0..width by 7 {
      expect atlas.field_to(goal).steps_from(Cell(x, 0)) == x
      expect atlas.field_to(goal).steps_from(Cell(x, 2))
        == if is_shut { 2 * width - x } else { x + 2 }
    }
  }
}

test "a repair that leaves a block inexact keeps its whole distances" {
  var atlas = Atlas(300, 9)
  for x in 0..299 { atlas.set_wall(Cell(x, 6), true) }
  for x in 0..299 { atlas.set_wall(Cell(x, 7), true) }
  expect atlas.acquire(Site(goal.cell)) == goal
  for is_wall in [true, false] {
    atlas.set_wall(Cell(95, 7), is_wall)
    atlas.add_need(goal, Cell(0, 8))
    _ = atlas.measure(plenty)
  }

  expect not atlas.mender.sheets.is_empty() and atlas.field_to(goal).field.census is none
  expect atlas.field_to(goal).steps_from(Cell(95, 7)) == 512
}

test "a wall that's built on a measured cell leaves the distances beyond it readable" {
  var atlas = Atlas(300, 3)
  for x in 0..299 { atlas.set_wall(Cell(x, 1), true) }
  expect atlas.acquire(Site(goal.cell)) == goal
  atlas.add_need(goal, Cell(0, 2))
  _ = atlas.measure(100)
  atlas.set_wall(Cell(50, 0), true)
  _ = atlas.measure(plenty)
  expect atlas.field_to(goal).steps_from(far) == 99
  atlas.add_need(goal, far)
  _ = atlas.measure(plenty)
  expect atlas.field_to(goal).steps_from(far) is none
}
