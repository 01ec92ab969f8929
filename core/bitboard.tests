import random

test "a window shows the cells around its center, across strips and past the edges" (seed: u8) {
  width = each(1, 64, 65, 150)
  var rng = random.new(seed), board = Bitboard(width, 40), model = Set<(Int, Int)>()
  for _ in 0..300 {
    (x, y) = (rng.below(width), rng.below(40))
    if rng.chance(0.7) {
      board.add(Cell(x, y))
      model.add((x, y))
    } else {
      board.remove(Cell(x, y))
      _ = model.swap_remove((x, y))
    }

    expect board.has(Cell(x, y)) == model.has((x, y))
  }

  for (x, y) in [(0, 0), (width - 1, 39), (rng.below(width), rng.below(40))] {
    window = board.window(Cell(x, y))
    for row in 0..64 {
      for column in 0..64 {
        expect ((window.row(row) >> column) & 1 == 1) == model.has((x + column - 32, y + row - 32))
      }
    }
  }
}

test "the far corner of the widest and of the tallest map has a window" {
  (width, height) = each((cell.max_side, 1), (1, cell.max_side))
  var board = Bitboard(width, height)
  corner = Cell(width - 1, height - 1)
  board.add(corner)
  expect board.window(corner).row(middle) == 1 << middle
  expect corner.neighbors().all(neighbor => not board.has(neighbor))
}
