import ./helpers { floor_where }

fn along_row() -> Way { Way(List.filled_by(5, x => Cell(x, 1)), 0) }

test "a way always leads on from its worker" {
  var way = along_row()
  for (x, y, length) in [(1, 1, 3), (1, 0, 4), (2, 0, 5), (2, 1, 2), (1, 1, 3)] {
    way.follow(Cell(x, y))
    expect way.length() == length and way.cells.last() == Cell(x, y)
  }
}

test "a way is taken round a cell just if there's floor on one side of it" (walls: [Bool; 6]) {
  var way = along_row()
  free = floor_where(5, 3, (x, y) => y == 1 or not (1 <= x <= 3 and walls[y / 2 * 3 + x - 1]))
  way.skirt(Cell(2, 1), free)
  expect way.cells.has(Cell(2, 1)) == (walls[..3].has(true) and walls[3..].has(true))
  for index in 1..way.cells.size {
    expect way.cells[index].neighbors().has(way.cells[index - 1]) and free.has(way.cells[index])
  }
}
