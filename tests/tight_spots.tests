import crowds { Point }
import ./helpers { scene, ticks_to_finish }

// On each of these maps two workers can always change order, so every case has an answer.
test "two workers solve every arrangement on the smallest maps that have room to pass" {
  drawing = each(".....\n#.###", "....\n..##", "...\n.#.\n...")
  empty = scene(drawing)
  floor = List.filled_by(15, index => Point(index % 5, index / 5)).filter(at => empty.is_floor(at))
  start = floor[each(0..6)]
  for goal in floor {
    for other_start in floor.filter(at => at != start) {
      for other_goal in 0..=floor.size {
        var crowd = copy empty
        crowd.send(crowd.add(start), goal)
        other = crowd.add(other_start)

        // In the last case, the other worker is idle.
        if floor.get(other_goal) is some(point) { crowd.send(other, point) }
        expect ticks_to_finish(edit crowd, 60) is not none
      }
    }
  }
}
