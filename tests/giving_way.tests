import crowds { Point, Worker }
import ./helpers { positions, scene, ticks_to_finish }

test "an idle worker leaves a doorway in time, so the other doesn't lose a tick" {
  var crowd = scene("""
    ...#...
    A..*..a
    ...#...
    """)

  expect ticks_to_finish(edit crowd, 20) == 6
}

test "an idle worker in the open is walked around and left alone" {
  var crowd = scene("""
    A..*..a
    .......
    """)

  expect ticks_to_finish(edit crowd, 20) == 8 and positions(crowd)[1] == Point(3, 0)
}

test "a file of idle workers walks out of a corridor that's longer than the horizon" {
  wall = "#".repeat(80)
  var crowd = scene("{wall}...\nA.****{".".repeat(76)}a\n{wall}...")
  expect ticks_to_finish(edit crowd, 200) == 82
}

test "a worker gets through a room that's nearly full of idle ones" {
  var crowd = scene("""
    #.*****#.
    #******#.
    A*******a
    #******#.
    #*****.#.
    """)

  expect ticks_to_finish(edit crowd, 30) is not none
}

test "everyone who shares a goal gets a turn on it" {
  var crowd = scene("""
    ****.....
    ****.....
    ****.....
    """)

  for id in 0..12 { crowd.send(Worker { id }, Point(7, 1)) }
  expect ticks_to_finish(edit crowd, 100) is not none
}
