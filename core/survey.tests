import random
import ./field { Distances }
import ./helpers { plain_distances }

data Measured { sweep: Sweep, patterns: Patterns }

fn Measured.field(self) -> Distances { Distances { field: @sweep.field, patterns: @patterns } }

fn Survey.measure(edit self, goal: Cell, wanted: Cell, slice: Size) -> Measured {
  var sweep = @begin(Site(goal), wanted, 0), patterns = Patterns()
  loop {
    var allowance = slice
    if @work(edit sweep, edit patterns, edit allowance) { return Measured { sweep, patterns } }
  }
}

test "a field agrees with plain distances, however its work is sliced" (seed: u16, is_maze: Bool) {
  var rng = random.new(seed), survey = Survey(90, 21), floor = Set<Cell>()
  for y in 0..21 {
    for x in 0..90 {
      // The maze winds to and fro for a thousand steps.
      is_wall = if is_maze { y % 2 == 1 and x != y / 2 % 2 * 89 } else { rng.chance(0.3) }
      survey.set_wall(Cell(x, y), is_wall)
      if not is_wall { floor.add(Cell(x, y)) }
    }
  }

  for slice in [1, 37, 100_000] {
    [goal, start] = rng.sample(floor.keys(), 2) else panic("there's plenty of floor")
    measured = survey.measure(goal, start, slice)
    distances = plain_distances(floor, goal)
    distance = distances.get(start) else {
      expect measured.sweep.is_exhaustive() and not measured.field().covers(start)
      continue
    }

    expect measured.field().ideal_gain(start) == min(distance, 31)
    for cell, steps in plain_distances(floor, start) {
      if steps > 31 { continue }
      gain = distance - (distances.get(cell) else panic("it's joined to the start"))
      expect measured.field().gain(start, cell) == gain
      if rng.chance(0.1) { expect score_of(measured.field(), start, cell) == gain + 32 }
    }
  }
}

fn score_of(field: Distances, start: Cell, cell: Cell) -> u8 {
  here = field.mark(start) else panic("the start is covered")
  field.scores(Cell(cell.x() / 8 * 8, cell.y() / 8 * 8), here)[cell.y() % 8 * 8 + cell.x() % 8]
}

test "a short trip on a large map measures only its surroundings" {
  var survey = Survey(1000, 1000)
  measured = survey.measure(Cell(500, 500), Cell(505, 500), 100_000)
  expect measured.sweep.field.area == Area { left: 463, top: 463, width: 75, height: 75 }
  expect not measured.sweep.is_exhaustive()
}

test "a goal inside a wall can't be reached from anywhere" {
  var survey = Survey(3, 1)
  survey.set_wall(Cell(0, 0), true)
  measured = survey.measure(Cell(0, 0), Cell(1, 0), 10)
  expect measured.sweep.is_exhaustive() and not measured.field().covers(Cell(1, 0))
}

// A mixture of two floors could have steps that lead round in a circle.
test "a field has the distances of the floor as it was when measuring began" (seed: u16) {
  var rng = random.new(seed), survey = Survey(12, 12), patterns = Patterns()
  cells = List.filled_by(12 * 12, index => Cell(index % 12, index / 12))
  var floor = Set.of(cells)
  for _ in 0..3 {
    [goal, start] = rng.sample(floor.keys(), 2) else panic("there's plenty of floor")
    distances = plain_distances(floor, goal)
    var sweep = survey.begin(Site(goal), start, cells.size)
    loop {
      cell = cells[rng.below(cells.size)]
      survey.set_wall(cell, floor.has(cell))
      if floor.has(cell) { _ = floor.swap_remove(cell) } else { floor.add(cell) }
      var allowance: Size = rng.below(16)
      if survey.work(edit sweep, edit patterns, edit allowance) { break }
    }

    measured = Distances { field: sweep.field, patterns }
    for cell in cells { expect measured.steps_from(cell) == distances.get(cell) }
  }
}
