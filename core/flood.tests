import random
import ./helpers { floor_where, plain_distances }
import ./survey { Survey }

// Whether the first 256 rings or more have fewer than 3 cells each, so that a flood gives up.
fn is_long_and_narrow(floor: Bitboard, width: Size, height: Size, goal: Site) -> Bool {
  cells = List.filled_by(width * height, index => Cell(index % width, index / width))
  open = Set.of(cells.filter(cell => floor.has(cell)))
  distances = plain_distances(open, goal.cell, goal.is_beside).values()
  for rings in 256..=(distances.max() else 0) by 8 {
    if distances.count(steps => steps <= rings + 8) < 3 * rings { return true }
  }

  false
}

test "a flood finds just what a survey does, and bills the same" (seed: u32, is_maze: Bool) {
  var rng = random.new(seed)
  (width, height) = (1 + rng.below(110), 1 + rng.below(60))
  var floor = Bitboard(width, height), survey = Survey(width, height), patterns = Patterns()
  wall_share = rng.float() * 0.4
  for y in 0..height {
    for x in 0..width {
      is_wall = if is_maze {
        y % 5 == 4 and x != y / 5 % 2 * (width - 1)
      } else {
        rng.chance(wall_share)
      }

      survey.set_wall(Cell(x, y), is_wall)
      if not is_wall { floor.add(Cell(x, y)) }
    }
  }

  // A later flood would show anything that an earlier one left behind.
  var flood = Flood(floor)
  for is_beside in [false, true, false, true, false] {
    goal = Site(Cell(rng.below(width), rng.below(height)), is_beside)
    wanted = if rng.chance(0.3) { goal.cell } else { Cell(rng.below(width), rng.below(height)) }
    radius = rng.below(20)
    var sweep = survey.begin(goal, wanted, radius), left: Size = 1_000_000
    expect survey.work(edit sweep, edit patterns, edit left)
    flood.begin_tick(1_000_000)
    findings = flood.run(floor, goal, wanted, radius, 1_000_000) else {
      expect not goal.places().any(place => floor.has(place))
        or is_long_and_narrow(floor, width, height, goal)
      continue
    }

    bill = survey.bill(goal, findings)
    expect bill.total() == 1_000_000 - left
    expect findings.radius == sweep.radius and findings.is_exhaustive == sweep.is_exhaustive()
    expect flood.field(floor, goal, findings.census, bill.area, edit patterns) == sweep.field
    if findings.census.covered > 1 {
      expect flood.run(floor, goal, wanted, radius, findings.census.covered - 1) is none
    }
  }
}

test "a way that's too long to be exact, or long and narrow, is left to a survey" {
  (length, lanes, is_flooded) = each(
    (longest_exact - 50, 4, true),
    (longest_exact + 50, 4, false),
    (200, 1, true),
    (400, 1, false),
  )
  var floor = Bitboard(length, lanes)
  for x in 0..length {
    for y in 0..lanes { floor.add(Cell(x, y)) }
  }

  var flood = Flood(floor)
  flood.begin_tick(1_000_000)
  findings = flood.run(floor, Site(Cell(0, 0)), Cell(length - 1, 0), 0, 1_000_000)
  expect findings?.radius == if is_flooded { length - 1 } else { none }
}

test "floods that come to nothing use up the tick's budget, and the next tick has its own" {
  floor = floor_where(100, 100, (_, _) => true)
  (goal, wanted) = (Site(Cell(0, 0)), Cell(99, 99))
  var flood = Flood(floor)
  flood.begin_tick(10_000)
  for _ in 0..100 { expect flood.run(floor, goal, wanted, 0, 5000) is none }
  expect flood.run(floor, goal, wanted, 0, 10_000) is none
  flood.begin_tick(10_000)
  expect flood.run(floor, goal, wanted, 0, 10_000)?.census
    == Census { covered: 10_000, farthest: 198, at_farthest: 1 }
}
