import crowds { Point }
import random
import ./traffic_helpers { Layout, Traffic, Trip }

// This runs from the shortest corridor that has turns to one that no route can see through.
type Length = Int where 5 <= it <= 40

fn random_layout(edit rng: random.Rng, length: Length, rooms: Int = 2) -> Layout {
  (room_width, height) = (5 + rng.below(6), 5 + rng.below(6))
  Layout { length, room_width, height, row: rng.below(height), rooms, is_upright: rng.chance(0.5) }
}

// Up to a number of workers cross from each end room to the other, filling at most a third of it.
fn random_trips(edit rng: random.Rng, layout: Layout, most: Int) -> List<Trip> {
  area = layout.room_width * layout.height
  west = List.filled_by(area, index => Point(index / layout.height, index % layout.height))
  east = west.map(at => Point(layout.width() - 1 - at.x, at.y))
  var trips = List<Trip>()
  for (home, away) in [(west, east), (east, west)] {
    goals = rng.sample(away, 1 + rng.below(min(most, area / 3)))
    for index, from in rng.sample(home, goals.size) { trips.push(Trip { from, to: goals[index] }) }
  }

  rng.shuffle(edit trips)
  trips
}

fn expect_one_turn_each(length: Length, seed: u32) {
  var rng = random.new(seed)
  layout = random_layout(edit rng, length)
  var traffic = Traffic(layout, random_trips(edit rng, layout, 10))
  if rng.chance(0.5) { traffic.crowd.options.searches_per_tick = 16 }
  expect traffic.finishes_by(2 * length + 100)
  expect traffic.meetings == 0 and traffic.retreats == 0 and traffic.turns == 2
}

test "small crowds that meet at a corridor take one turn each" (length: Length, seed: u32) {
  expect_one_turn_each(length, seed)
}

test "a worker who could just slip through ahead of the other crowd doesn't split both" {
  expect_one_turn_each(5, each(8_323_079, 2_757_668_324))
}

test "a worker who's held up just short of the entrance doesn't lose its end's turn" {
  expect_one_turn_each(5, each(770, 8_388_613))
}

fn expect_streams_take_turns(length: Length, seed: u32) {
  var rng = random.new(seed)
  layout = random_layout(edit rng, length)
  trips = random_trips(edit rng, layout, 24).map(trip => Trip { ..trip, sent_at: rng.below(60) })
  var traffic = Traffic(layout, trips)
  expect traffic.finishes_by(60 + 5 * (length + 31))
  expect traffic.meetings == 0 and traffic.retreats == 0 and traffic.longest_turn <= 31
}

test "streams take turns of 31 ticks at most, whenever they set off" (length: Length, seed: u32) {
  expect_streams_take_turns(length, seed)
}

test "a worker who's sent as it steps aside into the corridor drives nobody back" {
  expect_streams_take_turns(30, 1_432_342_918)
}

test "a worker who has just come out makes way in the room, and not back in the corridor" {
  expect_streams_take_turns(40, 3_033_987_196)
}

test "the far end's turn still ends when a whole queue has been moved aside" {
  expect_streams_take_turns(40, 2_427_203_916)
}

fn expect_passing_in_a_room(length: Length, seed: u32) {
  var rng = random.new(seed)
  rooms = 3 + rng.below(2)
  layout = random_layout(edit rng, length, rooms)
  var traffic = Traffic(layout, random_trips(edit rng, layout, 8))
  expect traffic.finishes_by(layout.width() + 2 * length + 80)
  expect traffic.meetings == 0 and traffic.retreats == 0
}

test "crowds pass in a room, where a route crosses several corridors" (length: Length, seed: u32) {
  expect_passing_in_a_room(length, seed)
}

test "a worker whose route stops inside doesn't slip in ahead of an oncoming one" {
  expect_passing_in_a_room(13, 1_059_697_835)
}
