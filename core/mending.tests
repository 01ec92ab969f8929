import random
import ./atlas { Atlas }
import ./site { Site }
import /tests/plain/atlas as plain
import /tests/plain/cell as plain_cell

fn twin_of(cell: Cell) -> plain_cell.Cell { plain_cell.Cell(cell.x(), cell.y()) }

type Twins { fast: Atlas, slow: plain.Atlas, width: Side, height: Side, rng: random.Rng }

fn Twins.any_cell(edit self) -> Cell { Cell(@rng.below(@width), @rng.below(@height)) }

fn Twins.set_wall(edit self, cell: Cell, is_wall: Bool) {
  @fast.set_wall(cell, is_wall)
  @slow.set_wall(twin_of(cell), is_wall)
}

test "a renewed field is the plain version's, at the same cost" (seed: u32, is_sliced: Bool) {
  var rng = random.new(seed)
  (width, height) = (1 + rng.below(100), 1 + rng.below(12))
  (fast, slow) = (Atlas(width, height), plain.Atlas(width, height))
  var twins = Twins { fast, slow, width, height, rng }
  wall_share = twins.rng.float() * 0.4
  for _ in 0..width * height {
    twins.set_wall(twins.any_cell(), twins.rng.chance(wall_share))
  }

  goal = twins.any_cell()
  var from = twins.any_cell()
  held = twins.fast.acquire(Site(goal))
  twins.slow.acquire(twin_of(goal))
  for _ in 0..30 {
    for _ in 0..twins.rng.below(5) {
      twins.set_wall(twins.any_cell(), twins.rng.chance(wall_share))
    }

    if twins.rng.chance(0.5) {
      from = Cell((from.x() + twins.rng.below(9) - 4).clamp(0, width - 1), twins.rng.below(height))
    }

    twins.fast.add_need(held, from)
    twins.slow.request(twin_of(goal), twin_of(from))
    allowance = if is_sliced { twins.rng.below(2 * width * height) } else { 10_000 }
    expect twins.fast.measure(allowance) == twins.slow.measure(allowance)
    (field, model) = (twins.fast.field_to(held), twins.slow.field_to(twin_of(goal)))
    expect field.field.area.width == model.area.width
    for y in 0..height {
      for x in 0..width {
        expect field.gain(goal, Cell(x, y)) == model.gain(twin_of(goal), twin_of(Cell(x, y)))
        expect field.covers(Cell(x, y)) == model.covers(twin_of(Cell(x, y)))
      }
    }
  }
}

test "a wall that only changes a few distances is mended in a few blocks" {
  var atlas = Atlas(100, 100), mender = Mender(100, 100)
  (goal, from, wall) = (atlas.acquire(Site(Cell(0, 0))), Cell(99, 99), Cell(90, 0))
  atlas.add_need(goal, from)
  _ = atlas.measure(100_000)
  atlas.set_wall(wall, true)
  order = Order { wanted: from, radius: 198, was_exhaustive: true }
  mender.begin_tick(100_000)
  mended = mender.mend(atlas.field_to(goal), atlas.floor, [wall], order)
  expect mended?.census == Census { covered: 9999, farthest: 198, at_farthest: 1 }
  expect mender.sheets.size == 2
}

test "repairs that come to nothing use up the tick's budget, and then aren't tried" {
  var atlas = Atlas(100, 100), mender = Mender(100, 100)
  (goal, from, walls) = (atlas.acquire(Site(Cell(0, 0))), Cell(99, 99), [Cell(1, 0), Cell(0, 1)])
  atlas.add_need(goal, from)
  _ = atlas.measure(100_000)
  for wall in walls { atlas.set_wall(wall, true) }
  order = Order { wanted: from, radius: 198, was_exhaustive: true }
  mender.begin_tick(20_000)
  for _ in 0..100 {
    expect mender.mend(atlas.field_to(goal), atlas.floor, walls, order) is none
  }

  expect -10 <= mender.tick_budget < walls.size
}
