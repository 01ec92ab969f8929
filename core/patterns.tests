import random

// There are few enough kinds that some come up again. The last ones are too far apart to be exact.
fn any_marks(edit rng: random.Rng) -> Marks {
  var marks = [no_distance + u16(rng.below(2)); block_size]
  base = rng.below(1000)
  for place in 0..rng.below(4) {
    marks[21 * place] = u16(base + rng.below(3) * 127 + rng.below(2))
  }

  marks
}

fn is_narrow(marks: Marks) -> Bool {
  distances = marks.filter(mark => mark < no_distance)
  (distances.max() else 0) - (distances.min() else 0) < 255
}

test "blocks keep their distances as others come and go, and share what they can" (seed: u16) {
  var rng = random.new(seed), patterns = Patterns(), held = List<(Block, Marks)>()
  for _ in 0..200 {
    if held.is_empty() or rng.chance(0.6) {
      marks = any_marks(edit rng)
      var blocks = List<Block>()
      expect patterns.pack([marks], edit blocks) == is_narrow(marks)
      held.push((blocks[0], marks))
    } else {
      patterns.release(held.swap_remove(rng.below(held.size)).0)
    }
  }

  for (block, marks) in held {
    for k, offset in patterns.all[block.pattern()] {
      expect (offset == uncovered) == (marks[k] >= no_distance)
      if offset == uncovered { continue }
      error = Int(block.base) + offset - marks[k]
      expect if is_narrow(marks) { error == 0 } else { error % modulus == 0 }
    }
  }

  numbers = Set.of(held.map(((block, _)) => block.pattern()))
  expect Set.of(numbers.map(number => patterns.all[number])).size == numbers.size
  for (block, _) in held { patterns.release(block) }
  expect patterns.chains.all(first => first == 0)
}
